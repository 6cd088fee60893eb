// Takes one value through a whole upgrade, for every pair of number kinds.
import heapshift { BadAccess, Field, Heap, Kind, Layout, Rule, Unconvertible }
import random
import ./exact { Real, number_kinds }
import ./raw_heaps { RawHeap }

// Loads an object that has these bits in its last row, with zeros in any rows before it.
fn heap_with(bits: u64, kind: Kind, rows: u32) -> Heap {
  size = exact.size_of(kind)
  var raw = RawHeap()
  raw.roots["t"] = raw.add(0, rows, (edit bytes) => {
    bytes.grow_by((rows - 1) * size, 0)
    bytes.extend(bits.le_bytes()[..size])
  })

  raw.load([Layout("T", [Field("x", kind)])])
}

// Records and arrays are copied by different code, so `rows` is 1 or more.
fn expect_exact(bits: u64, from: Kind, to: Kind, rows: u32, factor: Int = 1) {
  value = exact.real_of(bits, from)
  expected = exact.stored(exact.times(value, factor), to)
  var rules = List<Rule>()
  if from != to { rules.push(:convert("T", "x")) }
  if factor != 1 { rules.push(:scale("T", "x", factor)) }
  var heap = heap_with(bits, from, rows)
  _ = heap.measure([Layout("T", [Field("x", to)])], rules)
  heap.upgrade() catch Unconvertible(problem) {
    expect expected is none
    expect problem.reason is :does_not_fit(misfit)
      and exact.value_of(misfit.value) == value
      and (misfit.row, misfit.kind) == (rows - 1, to)
    expect heap.bytes() == heap_with(bits, from, rows).bytes()
    return
  }

  size = exact.size_of(to)
  var word = [u8(0); 8]
  word[..size].copy_from(heap.bytes()[16 + (rows - 1) * size..][..size])
  expect exact.real_of(word.load_le64(0), to) == expected
}

test "a value at any kind's limits arrives exactly, or stops the upgrade" {
  from = each(number_kinds)
  to = each(number_kinds.filter(kind => kind != from))
  for value in exact.edges_of(from) {
    for rows in [u32(1), 3] { expect_exact(try exact.bits_of(value, from), from, to, rows) }
  }
}

test "a scaled value at any kind's limits arrives exactly, or stops the upgrade" {
  from = each(number_kinds)
  factor = each(2, 3, 1000, 1_000_000_000)
  for value in exact.edges_of(from) + exact.edges_before_scaling(from, factor) {
    for to in number_kinds {
      for rows in [u32(1), 3] {
        expect_exact(try exact.bits_of(value, from), from, to, rows, factor)
      }
    }
  }
}

test "any bits arrive exactly, or stop the upgrade" (seed: Int) {
  var rng = random.new(seed)
  for from in number_kinds {
    // With few bits set, a value is more likely to fit.
    raw = (rng.next() >> rng.below(64)) <<% rng.below(64)
    to = try rng.choice(number_kinds.filter(kind => kind != from))
    expect_exact(raw >> (64 - 8 * exact.size_of(from)), from, to, u32(1 + rng.below(2)))
  }
}

// Cutting off the low bits of the first would leave an infinity.
test "a NaN stays a NaN, whatever its sign and payload" {
  (bits, from): (u64, Kind) = each(
    (0x7ff0_0000_0000_0001, Kind.f64),
    (0xffff_ffff_ffff_ffff, Kind.f64),
    (0x7f80_0001, Kind.f32),
    (0xffff_ffff, Kind.f32),
  )

  expect exact.real_of(bits, from) == Real.nan
  expect_exact(bits, from, each(number_kinds.filter(kind => kind != from)), each(1, 2))
}

test "`set` stores a value at any kind's limits exactly, or refuses it" {
  kind = each(number_kinds)
  var heap = heap_with(0, kind, 1)
  object = try heap.root("t")
  for given_as in [Kind.i64, Kind.u64, Kind.f64] {
    for value in exact.edges_of(given_as) {
      number = exact.number_of(value, given_as)
      if exact.stored(value, kind) is some(expected) {
        heap.set(object, "x", number)
        expect exact.value_of(heap.get(object, "x")) == expected
      } else {
        expect heap.set(object, "x", number) fails BadAccess.does_not_fit(_, _)
      }
    }
  }
}
