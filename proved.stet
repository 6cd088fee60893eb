// Laws about integers, stated against the textbook ranges and two's complement, and about new
// addresses. Nothing imports this file, and its definitions share nothing with the code that they
// judge.
import ./memory { Address, Memory, null }
import ./numbers { Integer, IntegerCast, Kind }
import ./planning { Plan }
import ./survivors { Survivors }

// How many values an integer kind has. It's 0 for the other kinds.
spec fn value_count(kind: Kind) -> Int {
  match kind {
    :u8 | :i8 => 256
    :u16 | :i16 => 65_536
    :u32 | :i32 => 4_294_967_296
    :u64 | :i64 => 4_294_967_296 * 4_294_967_296
    :f32 | :f64 | :ref => 0
  }
}

spec fn is_signed(kind: Kind) -> Bool { kind is :i8 | :i16 | :i32 | :i64 }

spec fn fits(kind: Kind, value: Int) -> Bool {
  if is_signed(kind) {
    -value_count(kind) <= 2 * value < value_count(kind)
  } else {
    0 <= value < value_count(kind)
  }
}

spec fn meaning(kind: Kind, bits: Int) -> Int {
  if is_signed(kind) and 2 * bits >= value_count(kind) { bits - value_count(kind) } else { bits }
}

// Changing a field's integer kind keeps its value, and is refused exactly when it doesn't fit.
pub proof fn a_cast_never_truncates(from: Kind, to: Kind, bits: u64) {
  require value_count(to) > 0, bits < value_count(from)

  claim match IntegerCast(from, to).apply(bits) {
    some(cast) => cast < value_count(to) and meaning(to, cast) == meaning(from, bits)
    none => not fits(to, meaning(from, bits))
  } by {
    cast = IntegerCast(from, to)
    prove Int(bits ^ cast.sign_bit) - cast.sign_bit == meaning(from, bits)
    extended = (bits ^ cast.sign_bit) -% cast.sign_bit
    prove (extended & cast.mask) == extended % value_count(to) by { cases to }
  }
}

// The copier skips the cast for a widening that only adds zeros, which keeps the value too.
pub proof fn adding_zeros_keeps_the_value(from: Kind, to: Kind, bits: u64) {
  require from.only_gains_zeros(to), bits <= from.mask()

  claim bits < value_count(from) and bits < value_count(to)
  claim meaning(to, bits) == meaning(from, bits)
}

// Storing an integer keeps its value, and is refused exactly when it doesn't fit.
pub proof fn storing_never_truncates(kind: Kind, value: Integer) {
  require value_count(kind) > 0

  claim match kind.encode(:int(value)) {
    some(bits) => bits < value_count(kind) and meaning(kind, bits) == value
    none => not fits(kind, value)
  }
}

pub proof fn reading_gives_the_value(kind: Kind, bits: u64) {
  require bits < value_count(kind)

  claim kind.decode(bits) is some(:int(value)) and value == meaning(kind, bits)
}

// No two live objects are merged or overlap, and none becomes null or lies outside the new heap.
// `Heap.measure` proves the first `require` of each plan that it makes.
pub proof fn each_survivor_has_its_own_place(plan: Plan, memory: Memory, a: Address, b: Address) {
  spec heap = plan.survivors(memory.bytes)

  require plan.is_right_for(memory), heap.has(a), heap.has(b), null < a <= b

  claim if plan.forwarding.new_address(a) returns start {
    start != null and 8 * (start + heap.needs(a).words) <= plan.cost.new_heap_bytes
  }

  claim if plan.forwarding.new_address(a) returns start
      and plan.forwarding.new_address(b) returns later {
    a == b or start + heap.needs(a).words <= later
  }

  if a < b { totals_only_grow(heap, a + 1, b) }
  totals_only_grow(heap, a + 1, 64 * heap.live.size)
}

proof fn totals_only_grow(heap: Survivors, from: Int, to: Int) {
  require from <= to
  claim heap.before(from).words <= heap.before(to).words
}
