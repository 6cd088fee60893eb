// Laws about integers and new addresses. Nothing imports this file.
import ./graphs { graph_of, is_set }
import ./meanings { fits, meaning, value_count }
import ./memory { Address, Memory, null }
import ./numbers { Integer, Kind }
import ./planning { Plan, totals_only_grow }

// The copier skips the cast for a widening that only adds zeros, which keeps the value too.
pub proof fn adding_zeros_keeps_the_value(from: Kind, to: Kind, bits: u64) {
  require from.only_gains_zeros(to), bits <= from.mask()

  claim bits < value_count(from) and bits < value_count(to)
  claim meaning(to, bits) == meaning(from, bits)
}

// Storing an integer keeps its value, and is refused exactly when it doesn't fit.
pub proof fn storing_never_truncates(kind: Kind, value: Integer) {
  require value_count(kind) > 0

  claim match kind.encode(:int(value)) {
    some(bits) => bits < value_count(kind) and meaning(kind, bits) == value
    none => not fits(kind, value)
  }
}

pub proof fn reading_gives_the_value(kind: Kind, bits: u64) {
  require bits < value_count(kind)

  claim kind.decode(bits) is some(:int(value)) and value == meaning(kind, bits)
}

// No two live objects are merged or overlap, and none becomes null or lies outside the new heap.
// `Heap.measure` proves the first `require` of each plan that it makes.
pub proof fn each_survivor_has_its_own_place(plan: Plan, memory: Memory, a: Address, b: Address) {
  spec heap = plan.survivors(memory.bytes)

  require plan.is_right_for(memory), heap.has(a), heap.has(b), null < a <= b

  claim if plan.forwarding.new_address(a) returns start {
    start != null and 8 * (start + heap.needs(a).words) <= plan.cost.new_heap_bytes
  }

  claim if plan.forwarding.new_address(a) returns start
      and plan.forwarding.new_address(b) returns later {
    a == b or start + heap.needs(a).words <= later
  }

  if a < b { totals_only_grow(heap, a + 1, b) }
  totals_only_grow(heap, a + 1, 64 * heap.live.size)
}

// No reference is left dangling, and sharing and cycles survive: whichever live object has a
// reference that's kept, its target is live too, and the reference becomes that target's place.
pub proof fn a_reference_follows_its_target(
  plan: Plan,
  memory: Memory,
  parent: Address,
  child: Address,
) {
  spec heap = plan.survivors(memory.bytes)
  spec graph = graph_of(memory, plan.migration)

  require plan.is_right_for(memory), graph.has_survivors(plan.live)
  require heap.has(parent), graph.links(parent, child)

  claim heap.has(child)
  claim plan.forwarding.target(child) is some(moved) and moved == heap.new_address(child)

  // The parent can be reached, so its child can, and the child's place is within the new heap.
  prove graph.reaches(parent) by { prove is_set(plan.live, parent) }
  totals_only_grow(heap, child + 1, 64 * heap.live.size)
}
