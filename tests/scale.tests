import heapshift { BadRules, Field, Heap, Kind, Layout, NotMeasured, Number, Ref, Rule }
import ./columns { array_of, values_in }
import ./masts { unsigned_types }
import ./refusals { try_upgrade }

const to_u16 = Rule.convert("Mast", "wind")

// Returns the heap, and its Masts A, B and C. The first two Turbines share A.
fn shared_masts() -> (Heap, List<Ref>) {
  var heap = Heap([unsigned_types[0], Layout("Mast", [Field("wind", :i16)])])
  turbines = heap.allocate("Turbine", rows: 4)
  heap.set_root("farm", turbines)
  masts = List.filled_by(3, _ => heap.allocate("Mast"))
  for i, wind in [7, -1, 12] { heap.set(masts[i], "wind", :int(wind)) }
  for row, i in [0, 0, 1, 2] { heap.link(turbines, "mast", masts[i], row) }
  (heap, masts)
}

test "a field can be renamed, widened and scaled at once, at no cost" {
  var heap = array_of("Turbine", Field("kwh", :u32), [:int(4_000_000_000)])
  types = [Layout("Turbine", [Field("wh", :u64)])]
  rules: List<Rule> = [:rename("Turbine", "kwh", "wh"), :widen("Turbine", "kwh")]
  cost = heap.measure(types, rules)
  expect (cost.new_heap_bytes, cost.live_objects, cost.dead_objects, cost.fields) == (24, 1, 0, 1)
  expect heap.measure(types, rules + [Rule.scale("Turbine", "kwh", 1000)]) == cost
  heap.upgrade()
  expect values_in(heap, "wh") == "4000000000000"
}

test "a field that keeps its kind is scaled by that update alone" {
  var heap = array_of("Timer", Field("delay", :u16), [:int(0), :int(2), :int(1000)])
  updates: List<List<Rule>> = [[:scale("Timer", "delay", 60)], [], [:scale("Timer", "delay", 1)]]
  for rules in updates {
    _ = heap.measure(heap.layouts(), rules)
    heap.upgrade()
    expect heap.upgrade() fails NotMeasured {}
    expect values_in(heap, "delay") == "0 120 60000"
  }
}

test "a shared value is scaled once, as it is at the pause, unless it's replaced" {
  var (heap, masts) = shared_masts()
  _ = heap.measure(unsigned_types, [
    to_u16,
    :scale("Mast", "wind", 10),
    :replace("Mast", "wind", :int(-1), :int(65_535)),
    :replace("Mast", "wind", :int(70), :int(1)),
  ])

  heap.set(masts[2], "wind", :int(30))
  expect heap.survey(10).count == 0
  heap.upgrade()
  turbines = try heap.root("farm")
  for row, wind in [70, 70, 65_535, 300] {
    expect heap.get(try heap.follow(turbines, "mast", row), "wind") == :int(wind)
  }

  expect heap.follow(turbines, "mast", 0) == heap.follow(turbines, "mast", 1)
}

test "a fraction can be scaled to a whole number" {
  var heap = array_of("Probe", Field("heat", :f32), [:float(21.5), :float(-0.5), :float(40.0)])
  types = [Layout("Probe", [Field("heat", :i16)])]
  _ = heap.measure(types, [:convert("Probe", "heat"), :scale("Probe", "heat", 10)])
  heap.upgrade()
  expect values_in(heap, "heat") == "215 -5 400"
}

test "a NaN and an infinity stay as they are" {
  powers = [1.5, -0.25, F64.nan(), -F64.infinity()].map(power => Number.float(power))
  var heap = array_of("Sample", Field("power", :f64), powers)
  _ = heap.measure(heap.layouts(), [:scale("Sample", "power", 1000)])
  heap.upgrade()
  expect values_in(heap, "power") == "1500 -250 NaN {-F64.infinity()}"
}

test "a value is scaled once, however often the upgrade is tried" {
  var heap = Heap([Layout("Meter", [Field("kwh", :u32), Field("level", :i8)])])
  meter = heap.allocate("Meter")
  heap.set_root("meter", meter)
  heap.set(meter, "kwh", :int(5))
  heap.set(meter, "level", :int(-1))
  types = [Layout("Meter", [Field("kwh", :u32), Field("level", :u8)])]
  _ = heap.measure(types, [:scale("Meter", "kwh", 1000), :convert("Meter", "level")])
  for _ in 0..each(1, 3) {
    expect try_upgrade(edit heap)
      == "can't convert the Meter at meter: level is -1, which doesn't fit in u8"
    expect heap.get(meter, "kwh") == :int(5)
  }

  heap.set(meter, "level", :int(0))
  heap.upgrade()
  expect heap.get(try heap.root("meter"), "kwh") == :int(5000)
}

test "a product only has to fit the new kind" {
  var heap = array_of("Clock", Field("uptime", :u8), [:int(3)])
  types = [Layout("Clock", [Field("uptime", :u64)])]
  _ = heap.measure(types, [:widen("Clock", "uptime"), :scale("Clock", "uptime", 1_000_000_000)])
  heap.upgrade()
  expect values_in(heap, "uptime") == "3000000000"
}

test "any f32 can be scaled by up to 500 million if it's widened" (bits: u32) {
  var heap = array_of("T", Field("x", :f32), [:float(F64(F32.from_bits(bits)))])
  types = [Layout("T", [Field("x", :f64)])]
  _ = heap.measure(types, [:widen("T", "x"), :scale("T", "x", each(10, 499_999_999))])
  expect try_upgrade(edit heap) == "upgraded"
}

test "a product that would wrap, round or overflow stops the upgrade" {
  (kind, value) = each<(Kind, Number)>(
    (:u16, :int(6554)),
    (:i64, :int(-922_337_203_685_477_581)),
    (:f32, :float(16_777_215.0)),
    (:f64, :float(0.1)),
    (:f64, :float(1e308)),
  )

  var heap = array_of("T", Field("x", kind), [:int(1), value])
  before = copy heap.bytes()
  _ = heap.measure(heap.layouts(), [:scale("T", "x", 10)])
  expect heap.survey(10).listed.map(found => (found.row, found.value)) == [(1, value)]
  expect try_upgrade(edit heap)
    == "can't convert the T at all: x in row 1 is {value}, "
      + "which doesn't fit in {kind.name} when scaled by 10"
  expect heap.bytes() == before
}

test "a survey gives scaled values in the old unit, which is how a rule replaces them" {
  var (heap, _) = shared_masts()
  var rules: List<Rule> = [to_u16, :scale("Mast", "wind", 9000)]
  _ = heap.measure(unsigned_types, rules)
  survey = heap.survey(10)
  expect survey.summaries.map(summary => "{summary}")
    == ["Mast.wind: 2 won't fit in u16 when scaled by 9000, from -1 to 12"]

  for found in survey.listed {
    rules.push(:replace("Mast", "wind", found.value, :int(65_535)))
  }

  _ = heap.measure(unsigned_types, rules)
  expect try_upgrade(edit heap) == "upgraded"
}

test "a rule to scale is refused if its factor is out of range" {
  var (heap, _) = shared_masts()
  rule = Rule.scale("Mast", "wind", each(0, -1, 1_000_000_001))
  expect heap.measure(unsigned_types, [to_u16, rule]) fails BadRules.bad_factor(rule)
}

test "a rule to scale is refused if its field is wrong" {
  var (heap, _) = shared_masts()
  rule = each<Rule>(
    :scale("Turbine", "mast", 10),
    :scale("Turbine", "mast", 1),
    :scale("Mast", "gust", 10),
    :scale("Vane", "wind", 10),
  )

  expect heap.measure(unsigned_types, [to_u16, rule]) fails BadRules.mismatch(rule)
}

test "a rule to scale is refused if its field is new or dropped" {
  var (heap, _) = shared_masts()
  (name, fields, rules) = each<(Text, List<Text>, List<Rule>)>(
    ("gust", ["wind", "gust"], [:add("Mast", "gust", :int(1))]),
    ("gust", ["gust"], [:rename("Mast", "wind", "gust")]),
    ("wind", [], [:drop("Mast", "wind")]),
    ("wind", ["wind"], [:drop("Mast", "wind"), :add("Mast", "wind", :int(1))]),
  )

  types = [unsigned_types[0], Layout("Mast", fields.map(field => Field(field, :i16)))]
  rule = Rule.scale("Mast", name, 10)
  expect heap.measure(types, rules + [rule]) fails BadRules.mismatch(rule)
}

test "a field can't be scaled twice, or change its kind by scaling" {
  var (heap, _) = shared_masts()
  first = Rule.scale("Mast", "wind", each(10, 2, 1))
  second = Rule.scale("Mast", "wind", 2)
  expect heap.measure(heap.layouts(), [first, second]) fails BadRules.conflict(second)
  expect "{BadRules.conflict(second)}"
    == "the rule \"scale Mast.wind by 2\" conflicts with an earlier one"
  expect heap.measure(unsigned_types, [first]) fails BadRules.changed_kind("Mast", "wind")
}
