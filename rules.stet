// Checks an update's rules against the old and new layouts, and works out where each new field's
// value comes from. Types and fields are matched by name, and every other difference between two
// matched types needs a rule, so that a slip in a layout can't silently lose or reset a field.
import ./adjustments { Adjustment }
import ./layouts { Schema, Shape, Slot }
import ./numbers { Factor, Kind, Number, max_factor }

part proofs/rules

// A rule starts with a type's old name. Next comes a field's old name, unless the field is new.
pub type Rule =
  | rename_type(Text, Text)
  | rename(Text, Text, Text)
  | add(Text, Text, Number)  // A new number field, and the value that it starts with.
  | add_ref(Text, Text)      // A new reference field, which starts as null.
  | widen(Text, Text)        // A number field whose new kind has more bytes.
  | convert(Text, Text)      // A number field whose kind changes in any way.
  | drop(Text, Text)
  | replace(Text, Text, Number, Number)  // One old value of a number field, and what it becomes.
  | scale(Text, Text, Int)               // A number field, and the factor for its other values.

// Types are named as they were before the update, and so are fields that aren't new.
pub type BadRules =
  | mismatch(Rule)
  | bad_factor(Rule)
  | bad_value(Rule, BadValue)
  | conflict(Rule)
  | lost_field(Text, Text)
  | unfilled_field(Text, Text)
  | changed_kind(Text, Text)

// A rule's old, new or starting value that its kind can't hold. For a float kind, `nearest` is what
// rounding would make of it, unless that's an infinity.
pub data BadValue { value: Number, kind: Kind, nearest: Number? }

Rule is Shown {
  fn text(self) -> Text {
    match self {
      :rename_type(name, new_name) => "rename {name} to {new_name}"
      :rename(name, field, new_field) => "rename {name}.{field} to {new_field}"
      :add(name, field, number) => "add {name}.{field} as {number}"
      :add_ref(name, field) => "add {name}.{field} as null"
      :widen(name, field) => "widen {name}.{field}"
      :convert(name, field) => "convert {name}.{field}"
      :drop(name, field) => "drop {name}.{field}"
      :replace(name, field, from, to) => "replace {from} by {to} in {name}.{field}"
      :scale(name, field, factor) => "scale {name}.{field} by {factor}"
    }
  }
}

BadRules is Shown {
  fn text(self) -> Text {
    match self {
      :mismatch(rule) => "the rule \"{rule}\" doesn't match the old and new layouts"
      :bad_factor(rule) => "the rule \"{rule}\" needs a factor from 1 to {max_factor.with_commas()}"
      :bad_value(rule, BadValue { value, kind, nearest }) =>
        "the rule \"{rule}\" has {value}, which doesn't fit in {kind.name}"
          + (nearest.map(number => "; the nearest is {number}") else "")
      :conflict(rule) => "the rule \"{rule}\" conflicts with an earlier one"
      :lost_field(name, field) => "{name}.{field} would be lost, but no rule drops it"
      :unfilled_field(name, field) => "{name}.{field} is new, but no rule adds it"
      :changed_kind(name, field) => "{name}.{field} changes kind, but no rule widens or converts it"
    }
  }
}

// Where a new field's value comes from: an old field, or the same bits in every row.
pub type Source = field(Slot) | constant(u64)

// What an old type becomes. It has a source for each of the new type's fields, in their order, and
// by their positions, the adjustments of those that have any.
pub data Mapping { type_id: u32, sources: List<Source>, adjustments: Map<Int, Adjustment> }

pub inline fn Mapping.adjustment_for(self, position: Int) -> Adjustment {
  @adjustments.get(position) else Adjustment()
}

// There's a mapping for each old type, by its id. It's none if the update removes that type.
pub data Migration { schema: Schema, mappings: List<Mapping?> }

// Whether the rules allow a new field to get its value from this source.
spec fn is_allowed(before: Shape, slot: Slot, source: Source, rules: [Rule]) -> Bool {
  match source {
    :constant(bits) => any rule in rules { adds(rule, before.name, slot, bits) }
    :field(field) => before.slots.has(field)
      and (field.name == slot.name
        or any rule in rules { renames(rule, before.name, field.name, slot.name) })
      and not (any rule in rules { renames_otherwise(rule, before.name, field.name, slot.name) })
      and (field.kind == slot.kind or any rule in rules { converts(rule, before.name, field.name) })
      and not any rule in rules { drops(rule, before.name, field.name) }
  }
}

spec fn adds(rule: Rule, type_name: Str, slot: Slot, bits: u64) -> Bool {
  match rule {
    :add(name, field, number) =>
      name == type_name and field == slot.name and slot.kind.encode(number) == bits
    :add_ref(name, field) =>
      name == type_name and field == slot.name and slot.kind is :ref and bits == 0
    else => false
  }
}

spec fn renames(rule: Rule, type_name: Str, old_name: Str, new_name: Str) -> Bool {
  rule is :rename(name, from, to) and name == type_name and from == old_name and to == new_name
}

spec fn renames_otherwise(rule: Rule, type_name: Str, old_name: Str, new_name: Str) -> Bool {
  rule is :rename(name, from, to) and name == type_name and from == old_name and to != new_name
}

spec fn converts(rule: Rule, type_name: Str, old_name: Str) -> Bool {
  rule is :widen(name, field) | :convert(name, field) and name == type_name and field == old_name
}

spec fn drops(rule: Rule, type_name: Str, old_name: Str) -> Bool {
  rule is :drop(name, field) and name == type_name and field == old_name
}

// Whether no field of a type is made up, changed or lost, unless a rule says so.
spec fn obeys(before: Shape, after: Shape, sources: [Source], rules: [Rule]) -> Bool {
  sources.size == after.slots.size
    and (every i, source in sources { is_allowed(before, after.slots[i], source, rules) })
    and every field in before.slots {
      sources.has(:field(field)) or any rule in rules { drops(rule, before.name, field.name) }
    }
}

// Whether a rule says that the old value with these canonical bits gets these new ones.
pub spec fn replaces(
  rule: Rule,
  type_name: Str,
  field: Slot,
  kind: Kind,
  old_bits: u64,
  new_bits: u64,
) -> Bool {
  rule is :replace(name, old_name, from, to)
    and name == type_name
    and old_name == field.name
    and field.kind.encode(from) is some(bits)
    and field.kind.canonical(bits) == old_bits
    and kind.encode(to) == new_bits
}

// Whether each field that's kept has just the replacements that the rules give it.
pub spec fn are_replaced(
  type_name: Str,
  after: [Slot],
  sources: [Source],
  adjustments: Map<Int, Adjustment>,
  rules: [Rule],
) -> Bool {
  sources.size == after.size and every i, source in sources {
    if source is :field(field) {
      every old_bits: u64 {
        every new_bits: u64 {
          (adjustments.get(i)?.replacement(old_bits) == new_bits) == any rule in rules {
            replaces(rule, type_name, field, after[i].kind, old_bits, new_bits)
          }
        }
      }
    }
  }
}

// If a rule scales this field, returns its factor.
pub spec fn factor_by(rule: Rule, type_name: Str, field: Slot) -> Int? {
  :scale(name, old_name, factor) = rule else return none
  if name == type_name and old_name == field.name { factor } else { none }
}

// Whether each field that's kept has the factor that the rules give it, or 1 if they give none.
pub spec fn are_scaled(
  type_name: Str,
  sources: [Source],
  adjustments: Map<Int, Adjustment>,
  rules: [Rule],
) -> Bool {
  every i, source in sources {
    if source is :field(field) {
      factor = adjustments.get(i)?.factor() else 1
      (factor == 1 or any rule in rules { factor_by(rule, type_name, field) == factor })
        and every rule in rules {
          if factor_by(rule, type_name, field) is some(given) { given == factor }
        }
    }
  }
}

// Whether each new field has a source, and no reference becomes a number or a number a reference.
pub spec fn keeps_links_apart(after: [Slot], sources: [Source]) -> Bool {
  sources.size == after.size and every i, source in sources {
    if source is :field(field) { (field.kind is :ref) == (after[i].kind is :ref) }
  }
}

spec fn may_become(old_name: Str, new_name: Str, rules: [Rule]) -> Bool {
  (old_name == new_name or any rule in rules {
    rule is :rename_type(from, to) and from == old_name and to == new_name
  })
    and every rule in rules {
      if rule is :rename_type(from, to) and from == old_name { to == new_name }
    }
}

// Whether no rule renames a type, and its name is gone or has been given to another.
spec fn is_removed(name: Str, after: Schema, rules: [Rule]) -> Bool {
  not (any rule in rules { rule is :rename_type(from, _) and from == name })
    and ((every shape in after.shapes { shape.name != name })
      or any rule in rules { rule is :rename_type(_, to) and to == name })
}

spec fn are_distinct(successors: [u32?]) -> Bool {
  every j in 0..successors.size {
    every i in 0..j { successors[i] is none or successors[i] != successors[j] }
  }
}

// Whether each type that isn't removed has its name or the one that a rule gave it, and obeys the
// rules, and no two are merged.
pub spec fn Migration.obeys(self, before: Schema, rules: [Rule]) -> Bool {
  @is_sound_for(before.shapes) and every id, shape in before.shapes {
    if @mappings[id] is some(mapping) {
      after = @schema.shapes[mapping.type_id]
      may_become(shape.name, after.name, rules)
        and obeys(shape, after, mapping.sources, rules)
        and are_replaced(shape.name, after.slots, mapping.sources, mapping.adjustments, rules)
        and are_scaled(shape.name, mapping.sources, mapping.adjustments, rules)
        and every other in 0..id { @mappings[other]?.type_id != mapping.type_id }
    } else {
      is_removed(shape.name, @schema, rules)
    }
  }
}

// This is as much of that as the copier relies on.
pub spec fn Migration.is_sound_for(self, before: [Shape]) -> Bool {
  @mappings.size == before.size and every kept in @mappings {
    if kept is some(mapping) {
      mapping.type_id < @schema.shapes.size
        and keeps_links_apart(@schema.shapes[mapping.type_id].slots, mapping.sources)
    }
  }
}

pub fn Migration.new(before: Schema, take after: Schema, rules: [Rule]) -> Migration {
  claim if succeeds {
    result.obeys(before, rules) and identical(result.schema, after)
  }

  successors = match_types(before, after, rules)
  var rules_by_type = List.filled(before.shapes.size, List<Rule>())
  for at, rule in rules {
    invariant every id, list in rules_by_type { are_for(before.shapes[id].name, list, rules[..at]) }

    id = before.id_of(rule.type_name()) else fail BadRules.mismatch(rule)
    if successors[id] is none { fail BadRules.mismatch(rule) }
    rules_by_type[id].push(rule)
  }

  mappings = List.filled_by(before.shapes.size, id => successors[id].map(type_id => {
    sources = match_fields(before.shapes[id], after.shapes[type_id], rules_by_type[id])
    adjustments =
      match_values(before.shapes[id].name, sources, after.shapes[type_id].slots, rules_by_type[id])
    proof other_types_rules_are_ignored(
      before.shapes[id],
      after.shapes[type_id],
      sources,
      adjustments,
      rules_by_type[id],
      rules,
    )
    Mapping { type_id, sources, adjustments }
  }))

  Migration { schema: after, mappings }
}

fn Rule.type_name(self) -> Str {
  match self {
    :rename_type(name, _) | :rename(name, _, _) | :add(name, _, _) | :add_ref(name, _) => name
    :widen(name, _) | :convert(name, _) | :drop(name, _) | :replace(name, _, _, _) => name
    :scale(name, _, _) => name
  }
}

// Returns each old type's new id, if it has one.
fn match_types(before: Schema, after: Schema, rules: [Rule]) -> List<u32?> {
  claim if succeeds {
    result.size == before.shapes.size and every id, successor in result {
      if successor is some(new_id) {
        new_id < after.shapes.size
          and may_become(before.shapes[id].name, after.shapes[new_id].name, rules)
      } else {
        is_removed(before.shapes[id].name, after, rules)
      }
    }
  }

  claim if succeeds { are_distinct(result) }

  var successors = List<u32?>.filled(before.shapes.size, none), taken = Set<u32>()
  for at, rule in rules {
    invariant every id, shape in before.shapes {
      is_renamed_by(rules[..at], shape.name, successors[id], after)
    }

    invariant are_distinct(successors) and are_taken(successors, taken, rules[..at], after)

    :rename_type(name, new_name) = rule else continue
    id = before.id_of(name) else fail BadRules.mismatch(rule)
    new_id = after.id_of(new_name) else fail BadRules.mismatch(rule)
    if successors[id] is not none or not taken.add(new_id) { fail BadRules.conflict(rule) }
    successors[id] = new_id
  }

  spec renamed = successors
  for id, shape in before.shapes {
    invariant successors.size == renamed.size and every i, successor in successors {
      name = before.shapes[i].name
      if i >= id or renamed[i] is not none {
        successor == renamed[i]
      } else if successor is some(new_id) {
        new_id < after.shapes.size and after.shapes[new_id].name == name and not taken.has(new_id)
      } else {
        is_removed(name, after, rules)
      }
    }

    new_id = after.id_of(shape.name) else continue
    if successors[id] is none and not taken.has(new_id) { successors[id] = new_id }
  }

  successors
}

fn match_fields(before: Shape, after: Shape, rules: [Rule]) -> List<Source> {
  proved require every rule in rules { rule.type_name() == before.name }
  claim if succeeds {
    obeys(before, after, result, rules)
      and keeps_links_apart(after.slots, result)
      and share_no_field(result)
  }

  var sources = Map<Text, Source>()  // By new name.
  var used = Set<Text>()             // The old fields that a rule has renamed or dropped.
  for at, rule in rules {
    invariant are_given(before, after, sources, rules[..at]), is_one_to_one(sources)
    invariant every _, source in sources {
      if source is :field(field) { used.has(field.name) }
    }

    invariant every name in used { is_settled(before, name, sources, rules[..at]) }
    invariant every earlier in rules[..at] {
      if earlier is :drop(_, name) | :rename(_, name, _) { used.has(name) }
    }

    if old_name_given_up(rule) is some(field) {
      if before.slot(field) is none { fail BadRules.mismatch(rule) }
      if not used.add(field) { fail BadRules.conflict(rule) }
    }

    (field, source) = source_given(rule, before, after) else continue
    if sources.has(field) { fail BadRules.conflict(rule) }
    sources[field] = source
  }

  new_names = Set.of(after.slots.map(slot => slot.name))
  for at, slot in before.slots {
    invariant are_given(before, after, sources, rules), is_one_to_one(sources)
    invariant every _, source in sources {
      if source is :field(field) { used.has(field.name) or before.slots[..at].has(field) }
    }

    invariant every name in used { is_settled(before, name, sources, rules) }
    invariant every field in before.slots[..at] { is_settled(before, field.name, sources, rules) }

    if used.has(slot.name) { continue }
    if not new_names.has(slot.name) or sources.has(slot.name) {
      fail BadRules.lost_field(before.name, slot.name)
    }

    sources[slot.name] = :field(slot)
  }

  ordered = after.slots.map(slot => {
    copy (sources.get(slot.name) else fail BadRules.unfilled_field(before.name, slot.name))
  })

  prove ordered.size == after.slots.size
  prove every i, slot in after.slots { sources.get(slot.name) == ordered[i] }
  check_kinds(before.name, ordered, after.slots, rules)
  ordered
}

fn old_name_given_up(rule: Rule) -> Str? {
  if rule is :rename(_, field, _) | :drop(_, field) { field } else { none }
}

// If a rule fills a new field, returns that field's name and its source.
fn source_given(rule: Rule, before: Shape, after: Shape) -> (Text, Source)? {
  claim if succeeds {
    match result {
      some((name, :field(field))) => rule is :rename(_, from, to)
        and field.name == from
        and name == to
        and before.slots.has(field)
        and any slot in after.slots { slot.name == name }
      some((name, :constant(bits))) => any slot in after.slots {
        slot.name == name and adds(rule, rule.type_name(), slot, bits)
      }
      none => rule is not :rename(_, _, _)
    }
  }

  match rule {
    :rename(_, field, new_field) => {
      slot = before.slot(field) else fail BadRules.mismatch(rule)
      if after.slot(new_field) is none { fail BadRules.mismatch(rule) }
      (new_field, :field(slot))
    }
    :add(_, field, number) => {
      slot = after.slot(field) else fail BadRules.mismatch(rule)
      (field, :constant(bits_in_rule(rule, number, slot.kind)))
    }
    :add_ref(_, field) => {
      if after.slot(field)?.kind != :ref { fail BadRules.mismatch(rule) }
      (field, :constant(0))
    }
    :rename_type(_, _) | :widen(_, _) | :convert(_, _) | :drop(_, _) => none
    :replace(_, _, _, _) | :scale(_, _, _) => none
  }
}

// Returns the bits that one of a rule's values has in a field of this kind.
fn bits_in_rule(rule: Rule, value: Number, kind: Kind) -> u64 {
  if kind is :ref { fail BadRules.mismatch(rule) }
  kind.encode(value)
    else fail BadRules.bad_value(rule, BadValue { value, kind, nearest: kind.nearest(value) })
}

// Checks that the fields whose kind changes are just those that have a rule for it.
fn check_kinds(type_name: Str, sources: [Source], new_slots: [Slot], rules: [Rule]) {
  proved require sources.size == new_slots.size,
    every rule in rules { rule.type_name() == type_name }
  proved require share_no_field(sources)

  claim if succeeds {
    every i, source in sources {
      if source is :field(slot) and slot.kind != new_slots[i].kind {
        slot.kind != :ref
          and new_slots[i].kind != :ref
          and any rule in rules { converts(rule, type_name, slot.name) }
      }
    }
  }

  var changes = Map<Text, (Slot, Slot)>()
  for i, source in sources {
    invariant every j in 0..i {
      if sources[j] is :field(slot) and slot.kind != new_slots[j].kind {
        changes.get(slot.name) == (slot, new_slots[j])
      }
    }

    if source is :field(slot) and slot.kind != new_slots[i].kind {
      changes[slot.name] = (slot, new_slots[i])
    }
  }

  var allowed = Set<Text>()
  for rule in rules {
    invariant every name in allowed {
      changes.get(name) is some((from, to))
        and from.kind != :ref
        and to.kind != :ref
        and any other in rules { converts(other, type_name, name) }
    }

    :widen(_, field) | :convert(_, field) = rule else continue
    (from, to) = changes.get(field) else fail BadRules.mismatch(rule)
    if from.kind is :ref or to.kind is :ref { fail BadRules.mismatch(rule) }
    if rule is :widen(_, _) and to.kind.size <= from.kind.size { fail BadRules.mismatch(rule) }
    if not allowed.add(field) { fail BadRules.conflict(rule) }
  }

  for field, _ in changes {
    if not allowed.has(field) { fail BadRules.changed_kind(type_name, field) }
  }
}

// Returns what the rules replace and scale, by each new field's position.
fn match_values(
  type_name: Str,
  sources: [Source],
  new_slots: [Slot],
  rules: [Rule],
) -> Map<Int, Adjustment> {
  proved require sources.size == new_slots.size, share_no_field(sources)
  proved require every rule in rules { rule.type_name() == type_name }
  claim if succeeds { are_replaced(type_name, new_slots, sources, result, rules) }
  claim if succeeds { are_scaled(type_name, sources, result, rules) }

  var adjustments = Map<Int, Adjustment>()
  if not rules.any(rule => rule is :replace(_, _, _, _) | :scale(_, _, _)) { return adjustments }

  var kept = Map<Text, (Size, Kind)>()  // Each kept field's new position and old kind, by old name.
  for i, source in sources {
    invariant are_kept(kept, sources[..i])

    if source is :field(slot) { kept[slot.name] = (i, slot.kind) }
  }

  var scaled = Set<Int>()  // A factor of 1 leaves no other trace.
  for at, rule in rules {
    invariant are_replaced(type_name, new_slots, sources, adjustments, rules[..at])
    invariant are_scaled(type_name, sources, adjustments, rules[..at])
    invariant every i, source in sources {
      if source is :field(slot) and not scaled.has(i) {
        every earlier in rules[..at] { factor_by(earlier, type_name, slot) is none }
      }
    }

    :replace(_, field, _, _) | :scale(_, field, _) = rule else continue
    (i, kind) = kept.get(field) else fail BadRules.mismatch(rule)
    edit adjustment = adjustments.get_or_insert(i, Adjustment())
    if rule is :replace(_, _, from, to) {
      old_bits = kind.canonical(bits_in_rule(rule, from, kind))
      new_bits = bits_in_rule(rule, to, new_slots[i].kind)
      if adjustment.replacement(old_bits) is not none { fail BadRules.conflict(rule) }
      adjustment.replace(old_bits, new_bits)
    } else if rule is :scale(_, _, factor) {
      if kind is :ref { fail BadRules.mismatch(rule) }
      adjustment.scale(Factor.of(factor) else fail BadRules.bad_factor(rule))
      if not scaled.add(i) { fail BadRules.conflict(rule) }
    }
  }

  adjustments
}
