// Laws about numbers, new addresses and surveys. Nothing imports this file.
import ./failures { Unconvertible }
import ./graphs { graph_of, is_set }
import ./layouts { Slot }
import ./meanings { converted, fits, meaning, scaled, updated, value_count }
import ./memory { Address, Memory, null }
import ./numbers { Integer, Kind, Number }
import ./planning { Plan, totals_only_grow }
import ./rules { Mapping, Rule, are_replaced, are_scaled, factor_by, replaces }
import ./surveys { Survey }

// The copier skips the cast for a widening that only adds zeros, which keeps the value too.
pub proof fn adding_zeros_keeps_the_value(from: Kind, to: Kind, bits: u64) {
  require from.only_gains_zeros(to), bits <= from.mask()

  claim bits < value_count(from) and bits < value_count(to)
  claim meaning(to, bits) == meaning(from, bits)
}

// Storing an integer keeps its value, and is refused exactly when it doesn't fit.
pub proof fn storing_never_truncates(kind: Kind, value: Integer) {
  require value_count(kind) > 0

  claim match kind.encode(:int(value)) {
    some(bits) => bits < value_count(kind) and meaning(kind, bits) == value
    none => not fits(kind, value)
  }
}

pub proof fn reading_gives_the_value(kind: Kind, bits: u64) {
  require bits < value_count(kind)

  claim kind.decode(bits) is some(:int(value)) and value == meaning(kind, bits)
}

// Whether two of a field's bit patterns are the same number. This is written from IEEE 754: apart
// from its sign, a zero has no bits set, and a NaN's are above an infinity's.
spec fn are_same_number(kind: Kind, a: u64, b: u64) -> Bool {
  if kind is not :f32 | :f64 { return a == b }
  sign = if kind is :f32 { 2_147_483_648 } else { 2_147_483_648 * 4_294_967_296 }
  infinity = if kind is :f32 { 255 * 8_388_608 } else { 2047 * 4_503_599_627_370_496 }
  a == b or a % sign == 0 and b % sign == 0 or a % sign > infinity and b % sign > infinity
}

// If a rule names the value that has these bits, returns what it says that the value becomes.
spec fn replacement_by(rule: Rule, type_name: Str, field: Slot, bits: u64) -> Number? {
  :replace(name, old_name, from, to) = rule else return none
  named = try field.kind.encode(from)
  if name == type_name and old_name == field.name and are_same_number(field.kind, named, bits) {
    to
  } else {
    none
  }
}

proof fn canonical_bits_match(kind: Kind, a: u64, b: u64) {
  require a <= kind.mask(), b <= kind.mask()
  claim (kind.canonical(a) == kind.canonical(b)) == are_same_number(kind, a, b)
}

proof fn a_rule_matches_by_number(
  rule: Rule,
  type_name: Str,
  field: Slot,
  kind: Kind,
  bits: u64,
  new_bits: u64,
) {
  require bits <= field.kind.mask()
  claim replaces(rule, type_name, field, kind, field.kind.canonical(bits), new_bits)
    == (replacement_by(rule, type_name, field, bits) is some(to) and kind.encode(to) == new_bits)

  if rule is :replace(_, _, from, _) and field.kind.encode(from) is some(named) {
    canonical_bits_match(field.kind, named, bits)
  }
}

// A value is replaced just as a rule for that very value says, and any other is treated as it would
// be with no such rules. `Heap.measure` proves the first `require` for each type that it keeps.
pub proof fn only_a_named_value_is_replaced(
  type_name: Str,
  after: [Slot],
  mapping: Mapping,
  rules: [Rule],
  i: Size,
  field: Slot,
  bits: u64,
) {
  require are_replaced(type_name, after, mapping.sources, mapping.adjustments, rules)
  require i < mapping.sources.size, mapping.sources[i] == :field(field), bits <= field.kind.mask()

  spec kind = after[i].kind
  spec adjustment = mapping.adjustment_for(i)
  spec arrives = updated(field.kind, kind, adjustment, bits)
  claim every rule in rules {
    if replacement_by(rule, type_name, field, bits) is some(to)
        and kind.encode(to) is some(new_bits) {
      arrives == new_bits
    }
  }

  claim arrives == scaled(field.kind, kind, adjustment.factor(), bits)
    or any rule in rules { replacement_by(rule, type_name, field, bits) is not none }

  key = field.kind.canonical(bits)
  prove every rule in rules {
    every new_bits: u64 {
      replaces(rule, type_name, field, kind, key, new_bits)
        == (replacement_by(rule, type_name, field, bits) is some(to)
          and kind.encode(to) == new_bits)
    }
  } by {
    a_rule_matches_by_number(rule, type_name, field, kind, bits, new_bits)
  }

  prove every new_bits: u64 {
    (adjustment.replacement(key) == new_bits)
      == any rule in rules { replaces(rule, type_name, field, kind, key, new_bits) }
  }

  prove every rule in rules {
    if replacement_by(rule, type_name, field, bits) is some(to)
        and kind.encode(to) is some(new_bits) {
      replaces(rule, type_name, field, kind, key, new_bits)
        and adjustment.replacement(key) == new_bits
    }
  }

  if adjustment.replacement(key) is some(new_bits) {
    prove any rule in rules { replaces(rule, type_name, field, kind, key, new_bits) }
  }
}

// A field that no rule scales is only converted. An integer that's scaled into an integer kind
// arrives as its value times the rule's factor, and is refused exactly when that doesn't fit.
// `Heap.measure` proves the first `require` for each type that it keeps.
pub proof fn a_value_is_scaled_once(
  type_name: Str,
  mapping: Mapping,
  rules: [Rule],
  i: Size,
  field: Slot,
  kind: Kind,
  bits: u64,
) {
  require are_scaled(type_name, mapping.sources, mapping.adjustments, rules)
  require i < mapping.sources.size, mapping.sources[i] == :field(field), bits <= field.kind.mask()

  spec arrives = scaled(field.kind, kind, mapping.adjustment_for(i).factor(), bits)
  claim arrives == converted(field.kind, kind, bits)
    or any rule in rules { factor_by(rule, type_name, field) is not none }

  claim every rule in rules {
    if factor_by(rule, type_name, field) is some(factor)
        and value_count(field.kind) > 0
        and value_count(kind) > 0 {
      product = meaning(field.kind, bits) * factor
      match arrives {
        some(new_bits) => new_bits < value_count(kind) and meaning(kind, new_bits) == product
        none => not fits(kind, product)
      }
    }
  }
}

// No two live objects are merged or overlap, and none becomes null or lies outside the new heap.
// `Heap.measure` proves the first `require` of each plan that it makes.
pub proof fn each_survivor_has_its_own_place(plan: Plan, memory: Memory, a: Address, b: Address) {
  spec heap = plan.survivors(memory.bytes)

  require plan.is_right_for(memory), heap.has(a), heap.has(b), null < a <= b

  claim if plan.forwarding.new_address(a) returns start {
    start != null and 8 * (start + heap.needs(a).words) <= plan.cost.new_heap_bytes
  }

  claim if plan.forwarding.new_address(a) returns start
      and plan.forwarding.new_address(b) returns later {
    a == b or start + heap.needs(a).words <= later
  }

  if a < b { totals_only_grow(heap, a + 1, b) }
  totals_only_grow(heap, a + 1, 64 * heap.live.size)
}

// No reference is left dangling, and sharing and cycles survive: whichever live object has a
// reference that's kept, its target is live too, and the reference becomes that target's place.
pub proof fn a_reference_follows_its_target(
  plan: Plan,
  memory: Memory,
  parent: Address,
  child: Address,
) {
  spec heap = plan.survivors(memory.bytes)
  spec graph = graph_of(memory, plan.migration)

  require plan.is_right_for(memory), graph.has_survivors(plan.live)
  require heap.has(parent), graph.links(parent, child)

  claim heap.has(child)
  claim plan.forwarding.target(child) is some(moved) and moved == heap.new_address(child)

  // The parent can be reached, so its child can, and the child's place is within the new heap.
  prove graph.reaches(parent) by { prove is_set(plan.live, parent) }
  totals_only_grow(heap, child + 1, 64 * heap.live.size)
}

// If nothing changes after a survey, the upgrade succeeds if it counted nothing, and otherwise is
// refused for the first value that it lists. `Heap.survey` proves the first `require`, and
// `Heap.upgrade` the second.
pub proof fn a_survey_foretells_the_upgrade(
  plan: Plan,
  memory: Memory,
  limit: Int,
  survey: Survey,
  refusal: Unconvertible?,
) {
  spec misfits = plan.misfits(memory.bytes)

  require limit >= 0, survey.is_for(misfits, limit)
  require match refusal {
    some(problem) => problem.is_for_first(memory, plan.migration, misfits)
    none => misfits.is_empty()
  }

  claim (survey.count == 0) == (refusal is none)
  claim if limit > 0 and refusal is some(problem) {
    survey.listed.first() is some(first)
      and problem.path.leads_to(memory, plan.migration, first.object.address)
      and problem.reason is :does_not_fit(misfit)
      and misfit.row == first.row
      and misfit.field == first.field
  }
}
