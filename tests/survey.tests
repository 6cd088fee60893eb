import heapshift { Field, Heap, Kind, Layout, NotMeasured, Rule, Survey }
import random
import ./exact
import ./masts { marked_masts, measured_masts, to_unsigned, unsigned_types }
import ./refusals { try_upgrade }

fn summaries(survey: Survey) -> List<Text> { survey.summaries.map(summary => "{summary}") }

fn listed(survey: Survey) -> List<Text> {
  survey.listed.map(found => {
    "{found.type_name}[{found.row}].{found.field} = {found.value} as {found.kind.name}"
  })
}

test "a survey counts each live value that won't fit once, and lists the first of them" {
  (heap, masts) = measured_masts()
  limit = each(0, 1, 3, 10, Int.max_value())
  survey = heap.survey(limit)
  expect survey.count == 3
  expect summaries(survey) == ["Mast.wind: 3 won't fit in u16, from -999 to -1"]
  expect survey.listed.map(found => found.object) == [masts[0], masts[2], masts[3]][..min(limit, 3)]
  expect listed(survey) == [-1, -999, -1][..min(limit, 3)].map(n => "Mast[0].wind = {n} as u16")
}

test "a survey judges the numbers as they are now, and leaves the measurement" {
  var (heap, masts) = measured_masts()
  for found in heap.survey(10).listed { heap.set(found.object, found.field, :int(0), found.row) }
  expect heap.survey(10) == Survey { count: 0, summaries: [], listed: [] }

  heap.set(masts[1], "wind", :int(-4))
  expect heap.survey(10).listed.map(found => found.object) == [masts[1]]
  expect try_upgrade(edit heap)
    == "can't convert the Mast at farm[3].mast: wind is -4, which doesn't fit in u16"

  heap.set(masts[1], "wind", :int(7))
  heap.upgrade()
  expect heap.survey(10) fails NotMeasured {}
}

test "a survey needs a current measurement" {
  var (heap, masts) = marked_masts()
  expect heap.survey(0) fails NotMeasured {}

  _ = heap.measure(unsigned_types, to_unsigned)
  heap.link(try heap.root("farm"), "mast", masts[1])
  expect heap.survey(0) fails NotMeasured {}
}

test "summaries are in the old layouts' order, and values in the order of their refusals" {
  var heap = Heap([
    Layout("A", [Field("x", :i8), Field("gone", :i8), Field("y", :u64)]),
    Layout("B", [Field("z", :f32)]),
  ])

  (b, a) = (heap.allocate("B"), heap.allocate("A", rows: 2))
  heap.set_root("a", a)
  heap.set_root("b", b)
  heap.set(b, "z", :float(-F64.infinity()))
  for row in 0..2 {
    heap.set(a, "x", :int(-1 - row), row)
    heap.set(a, "gone", :int(-1), row)
    heap.set(a, "y", :int([i128(u64.max_value()), 128][row]), row)
  }

  types = [Layout("B", [Field("z", :i64)]), Layout("C", [Field("w", :i8), Field("x", :u8)])]
  _ = heap.measure(types, [
    :rename_type("A", "C"),
    :rename("A", "y", "w"),
    :drop("A", "gone"),
    :convert("A", "x"),
    :convert("A", "y"),
    :convert("B", "z"),
  ])

  expect summaries(heap.survey(0)) == [
    "A.x: 2 won't fit in u8, from -2 to -1",
    "A.y: 2 won't fit in i8, from 128 to 18446744073709551615",
    "B.z: 1 won't fit in i64, from -Infinity to -Infinity",
  ]

  expect listed(heap.survey(4)) == [
    "B[0].z = -Infinity as i64",
    "A[0].y = 18446744073709551615 as i8",
    "A[0].x = -1 as u8",
    "A[1].y = 128 as i8",
  ]
}

test "a survey takes no time over rows that have no fields" {
  var heap = Heap([Layout("Empty", [])])
  expect heap.measure(heap.layouts(), []).live_objects == 0 and heap.survey(1).count == 0

  for i in 0..100 {
    heap.set_root("{i}", heap.allocate("Empty", u32.max_value()))
  }

  expect heap.measure(heap.layouts(), []).live_objects == 100 and heap.survey(1).count == 0
}

// Arrays of any length have two fields, which swap places, and are converted, scaled and replaced.
// Their values are 0 but for a few, or most, that are at some kind's limits.
test "a survey finds just the values that won't fit, wherever in an array they are" {
  var rng = random.new(each(0..200))
  kinds = Kind.all.filter(kind => kind is not :ref)
  (from, to) = (kinds[rng.below(kinds.size)], kinds[rng.below(kinds.size)])
  (factor, edges) = ([1, 1, 10][rng.below(3)], exact.edges_of(from))
  marker: exact.Real? = if rng.chance(0.5) { edges[rng.below(edges.size)] } else { none }
  var heap = Heap([Layout("T", [Field("a", from), Field("b", from)])])
  var expected = List<Text>(), bad = Map<Text, List<exact.Real>>()
  for i in 0..4 {
    array = heap.allocate("T", u32([1, 9, 10, 63, 64, 65, 128, 300][rng.below(8)]))
    heap.set_root("{i}", array)
    density = [0.01, 0.2, 1.0][rng.below(3)]
    for row in 0..heap.rows(array) {
      for field in ["b", "a"] {
        if not rng.chance(density) { continue }
        real = edges[rng.below(edges.size)]
        heap.set(array, field, exact.number_of(real, from), row)
        is_replaced = marker.map(exact.without_signed_zero) == exact.without_signed_zero(real)
        if is_replaced or exact.stored(exact.times(real, factor), to) is not none { continue }
        expected.push("{array.offset()} {row} {field} {exact.number_of(real, from)}")
        bad.get_or_insert(field, []).push(real)
      }
    }
  }

  var rules = List<Rule>()
  for field in ["a", "b"] {
    rules.push(:scale("T", field, factor))
    if from != to { rules.push(:convert("T", field)) }
    if marker is some(real) {
      rules.push(:replace("T", field, exact.number_of(real, from), :int(0)))
    }
  }

  _ = heap.measure([Layout("T", [Field("b", to), Field("a", to)])], rules)
  for limit in [0, 1, rng.below(100), 10_000] {
    survey = heap.survey(limit)
    expect survey.count == expected.size and survey.summaries.size == bad.size
    expect survey.listed.map(one => "{one.object.offset()} {one.row} {one.field} {one.value}")
      == expected.first_items(limit)
    for summary in survey.summaries {
      ranks = bad[summary.field.value].map(exact.rank).sorted()
      expect summary.count == ranks.size
      expect exact.rank(exact.value_of(summary.lowest)) == ranks.first()
      expect exact.rank(exact.value_of(summary.highest)) == ranks.last()
    }
  }
}

test "values are listed in full where a small part of the heap has them all" {
  var heap = Heap([Layout("T", [Field("x", :i64)])])
  arrays = [u32(70_000), 500, 70_000, 500].map(rows => heap.allocate("T", rows))
  for i, array in arrays { heap.set_root("{i}", array) }
  for i in 0..1000 {
    heap.set(arrays[1 + i / 500 * 2], "x", :int(-1 - i), i % 500)
  }

  _ = heap.measure([Layout("T", [Field("x", :u8)])], [:convert("T", "x")])
  limit = each(499, 500, 700, 1000)
  expect listed(heap.survey(limit)) == List.filled_by(limit, i => "T[{i % 500}].x = {-1 - i} as u8")
}
