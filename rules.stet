// Checks an update's rules against the old and new layouts, and works out where each new field's
// value comes from. Types and fields are matched by name, and every other difference between two
// matched types needs a rule, so that a slip in a layout can't silently lose or reset a field.
import ./adjustments { Adjustment }
import ./layouts { Schema, Shape, Slot }
import ./numbers { Factor, Kind, Number, max_factor }

part obedience, proofs/rules

// A rule starts with a type's old name. Next comes a field's old name, unless the field is new.
pub type Rule =
  | rename_type(Text, Text)
  | rename(Text, Text, Text)
  | add(Text, Text, Number)  // A new number field, and the value that it starts with.
  | add_ref(Text, Text)      // A new reference field, which starts as null.
  | widen(Text, Text)        // A number field whose new kind has more bytes.
  | convert(Text, Text)      // A number field whose kind changes in any way.
  | drop(Text, Text)
  | replace(Text, Text, Number, Number)  // One old value of a number field, and what it becomes.
  | scale(Text, Text, Int)               // A number field, and the factor for its other values.

// Types are named as they were before the update, and so are fields that aren't new.
pub type BadRules =
  | mismatch(Rule)
  | bad_factor(Rule)
  | bad_value(Rule, BadValue)
  | conflict(Rule)
  | lost_field(Text, Text)
  | unfilled_field(Text, Text)
  | changed_kind(Text, Text)

// A rule's old, new or starting value that its kind can't hold. For a float kind, `nearest` is what
// rounding would make of it, unless that's an infinity.
pub data BadValue { value: Number, kind: Kind, nearest: Number? }

Rule is Shown {
  fn text(self) -> Text {
    match self {
      :rename_type(name, new_name) => "rename {name} to {new_name}"
      :rename(name, field, new_field) => "rename {name}.{field} to {new_field}"
      :add(name, field, number) => "add {name}.{field} as {number}"
      :add_ref(name, field) => "add {name}.{field} as null"
      :widen(name, field) => "widen {name}.{field}"
      :convert(name, field) => "convert {name}.{field}"
      :drop(name, field) => "drop {name}.{field}"
      :replace(name, field, from, to) => "replace {from} by {to} in {name}.{field}"
      :scale(name, field, factor) => "scale {name}.{field} by {factor}"
    }
  }
}

BadRules is Shown {
  fn text(self) -> Text {
    match self {
      :mismatch(rule) => "the rule \"{rule}\" doesn't match the old and new layouts"
      :bad_factor(rule) => "the rule \"{rule}\" needs a factor from 1 to {max_factor.with_commas()}"
      :bad_value(rule, BadValue { value, kind, nearest }) =>
        "the rule \"{rule}\" has {value}, which doesn't fit in {kind.name}"
          + (nearest.map(number => "; the nearest is {number}") else "")
      :conflict(rule) => "the rule \"{rule}\" conflicts with an earlier one"
      :lost_field(name, field) => "{name}.{field} would be lost, but no rule drops it"
      :unfilled_field(name, field) => "{name}.{field} is new, but no rule adds it"
      :changed_kind(name, field) => "{name}.{field} changes kind, but no rule widens or converts it"
    }
  }
}

// Where a new field's value comes from: an old field, or the same bits in every row.
pub type Source = field(Slot) | constant(u64)

// What an old type becomes. It has a source for each of the new type's fields, in their order, and
// by their positions, the adjustments of those that have any.
pub data Mapping { type_id: u32, sources: List<Source>, adjustments: Map<Int, Adjustment> }

pub inline fn Mapping.adjustment_for(self, position: Int) -> Adjustment {
  @adjustments.get(position) else Adjustment()
}

// There's a mapping for each old type, by its id. It's none if the update removes that type.
pub data Migration { schema: Schema, mappings: List<Mapping?> }

pub fn Migration.new(before: Schema, take after: Schema, rules: [Rule]) -> Migration {
  claim if succeeds {
    result.obeys(before, rules) and identical(result.schema, after)
  }

  successors = match_types(before, after, rules)
  var rules_by_type = List.filled(before.shapes.size, List<Rule>())
  for at, rule in rules {
    invariant every id, list in rules_by_type { are_for(before.shapes[id].name, list, rules[..at]) }

    id = before.id_of(rule.type_name()) else fail BadRules.mismatch(rule)
    if successors[id] is none { fail BadRules.mismatch(rule) }
    rules_by_type[id].push(rule)
  }

  mappings = List.filled_by(before.shapes.size, id => successors[id].map(type_id => {
    sources = match_fields(before.shapes[id], after.shapes[type_id], rules_by_type[id])
    adjustments =
      match_values(before.shapes[id].name, sources, after.shapes[type_id].slots, rules_by_type[id])
    proof other_types_rules_are_ignored(
      before.shapes[id],
      after.shapes[type_id],
      sources,
      adjustments,
      rules_by_type[id],
      rules,
    )
    Mapping { type_id, sources, adjustments }
  }))

  Migration { schema: after, mappings }
}

fn Rule.type_name(self) -> Str {
  match self {
    :rename_type(name, _) | :rename(name, _, _) | :add(name, _, _) | :add_ref(name, _) => name
    :widen(name, _) | :convert(name, _) | :drop(name, _) | :replace(name, _, _, _) => name
    :scale(name, _, _) => name
  }
}

// Returns each old type's new id, if it has one.
fn match_types(before: Schema, after: Schema, rules: [Rule]) -> List<u32?> {
  claim if succeeds {
    result.size == before.shapes.size and every id, successor in result {
      if successor is some(new_id) {
        new_id < after.shapes.size
          and may_become(before.shapes[id].name, after.shapes[new_id].name, rules)
      } else {
        is_removed(before.shapes[id].name, after, rules)
      }
    }
  }

  claim if succeeds { are_distinct(result) }

  var successors = List<u32?>.filled(before.shapes.size, none), taken = Set<u32>()
  for at, rule in rules {
    invariant every id, shape in before.shapes {
      is_renamed_by(rules[..at], shape.name, successors[id], after)
    }

    invariant are_distinct(successors) and are_taken(successors, taken, rules[..at], after)

    :rename_type(name, new_name) = rule else continue
    id = before.id_of(name) else fail BadRules.mismatch(rule)
    new_id = after.id_of(new_name) else fail BadRules.mismatch(rule)
    if successors[id] is not none or not taken.add(new_id) { fail BadRules.conflict(rule) }
    successors[id] = new_id
  }

  spec renamed = successors
  for id, shape in before.shapes {
    invariant successors.size == renamed.size and every i, successor in successors {
      name = before.shapes[i].name
      if i >= id or renamed[i] is not none {
        successor == renamed[i]
      } else if successor is some(new_id) {
        new_id < after.shapes.size and after.shapes[new_id].name == name and not taken.has(new_id)
      } else {
        is_removed(name, after, rules)
      }
    }

    new_id = after.id_of(shape.name) else continue
    if successors[id] is none and not taken.has(new_id) { successors[id] = new_id }
  }

  successors
}

fn match_fields(before: Shape, after: Shape, rules: [Rule]) -> List<Source> {
  proved require every rule in rules { rule.type_name() == before.name }
  claim if succeeds {
    obeys(before, after, result, rules)
      and keeps_links_apart(after.slots, result)
      and share_no_field(result)
  }

  var sources = Map<Text, Source>()  // By new name.
  var used = Set<Text>()             // The old fields that a rule has renamed or dropped.
  for at, rule in rules {
    invariant are_given(before, after, sources, rules[..at]), is_one_to_one(sources)
    invariant every _, source in sources {
      if source is :field(field) { used.has(field.name) }
    }

    invariant every name in used { is_settled(before, name, sources, rules[..at]) }
    invariant every earlier in rules[..at] {
      if earlier is :drop(_, name) | :rename(_, name, _) { used.has(name) }
    }

    if old_name_given_up(rule) is some(field) {
      if before.slot(field) is none { fail BadRules.mismatch(rule) }
      if not used.add(field) { fail BadRules.conflict(rule) }
    }

    (field, source) = source_given(rule, before, after) else continue
    if sources.has(field) { fail BadRules.conflict(rule) }
    sources[field] = source
  }

  new_names = Set.of(after.slots.map(slot => slot.name))
  for at, slot in before.slots {
    invariant are_given(before, after, sources, rules), is_one_to_one(sources)
    invariant every _, source in sources {
      if source is :field(field) { used.has(field.name) or before.slots[..at].has(field) }
    }

    invariant every name in used { is_settled(before, name, sources, rules) }
    invariant every field in before.slots[..at] { is_settled(before, field.name, sources, rules) }

    if used.has(slot.name) { continue }
    if not new_names.has(slot.name) or sources.has(slot.name) {
      fail BadRules.lost_field(before.name, slot.name)
    }

    sources[slot.name] = :field(slot)
  }

  ordered = after.slots.map(slot => {
    copy (sources.get(slot.name) else fail BadRules.unfilled_field(before.name, slot.name))
  })

  prove ordered.size == after.slots.size
  prove every i, slot in after.slots { sources.get(slot.name) == ordered[i] }
  check_kinds(before.name, ordered, after.slots, rules)
  ordered
}

fn old_name_given_up(rule: Rule) -> Str? {
  if rule is :rename(_, field, _) | :drop(_, field) { field } else { none }
}

// If a rule fills a new field, returns that field's name and its source.
fn source_given(rule: Rule, before: Shape, after: Shape) -> (Text, Source)? {
  claim if succeeds {
    match result {
      some((name, :field(field))) => rule is :rename(_, from, to)
        and field.name == from
        and name == to
        and before.slots.has(field)
        and any slot in after.slots { slot.name == name }
      some((name, :constant(bits))) => any slot in after.slots {
        slot.name == name and adds(rule, rule.type_name(), slot, bits)
      }
      none => rule is not :rename(_, _, _)
    }
  }

  match rule {
    :rename(_, field, new_field) => {
      slot = before.slot(field) else fail BadRules.mismatch(rule)
      if after.slot(new_field) is none { fail BadRules.mismatch(rule) }
      (new_field, :field(slot))
    }
    :add(_, field, number) => {
      slot = after.slot(field) else fail BadRules.mismatch(rule)
      (field, :constant(bits_in_rule(rule, number, slot.kind)))
    }
    :add_ref(_, field) => {
      if after.slot(field)?.kind != :ref { fail BadRules.mismatch(rule) }
      (field, :constant(0))
    }
    :rename_type(_, _) | :widen(_, _) | :convert(_, _) | :drop(_, _) => none
    :replace(_, _, _, _) | :scale(_, _, _) => none
  }
}

// Returns the bits that one of a rule's values has in a field of this kind.
fn bits_in_rule(rule: Rule, value: Number, kind: Kind) -> u64 {
  if kind is :ref { fail BadRules.mismatch(rule) }
  kind.encode(value)
    else fail BadRules.bad_value(rule, BadValue { value, kind, nearest: kind.nearest(value) })
}

// Checks that the fields whose kind changes are just those that have a rule for it.
fn check_kinds(type_name: Str, sources: [Source], new_slots: [Slot], rules: [Rule]) {
  proved require sources.size == new_slots.size,
    every rule in rules { rule.type_name() == type_name }
  proved require share_no_field(sources)

  claim if succeeds {
    every i, source in sources {
      if source is :field(slot) and slot.kind != new_slots[i].kind {
        slot.kind != :ref
          and new_slots[i].kind != :ref
          and any rule in rules { converts(rule, type_name, slot.name) }
      }
    }
  }

  var changes = Map<Text, (Slot, Slot)>()
  for i, source in sources {
    invariant every j in 0..i {
      if sources[j] is :field(slot) and slot.kind != new_slots[j].kind {
        changes.get(slot.name) == (slot, new_slots[j])
      }
    }

    if source is :field(slot) and slot.kind != new_slots[i].kind {
      changes[slot.name] = (slot, new_slots[i])
    }
  }

  var allowed = Set<Text>()
  for rule in rules {
    invariant every name in allowed {
      changes.get(name) is some((from, to))
        and from.kind != :ref
        and to.kind != :ref
        and any other in rules { converts(other, type_name, name) }
    }

    :widen(_, field) | :convert(_, field) = rule else continue
    (from, to) = changes.get(field) else fail BadRules.mismatch(rule)
    if from.kind is :ref or to.kind is :ref { fail BadRules.mismatch(rule) }
    if rule is :widen(_, _) and to.kind.size <= from.kind.size { fail BadRules.mismatch(rule) }
    if not allowed.add(field) { fail BadRules.conflict(rule) }
  }

  for field, _ in changes {
    if not allowed.has(field) { fail BadRules.changed_kind(type_name, field) }
  }
}

// An old field that's kept, at this new position. `is_scaled` is there to catch a second rule,
// since a factor of 1 leaves no trace in an adjustment.
type KeptField { position: Size, old_kind: Kind, kind: Kind, is_scaled: Bool = false }

// Returns what the rules replace and scale, by each new field's position. It takes the rules in one
// pass, so that the first bad one is reported, whichever sort it is.
fn match_values(
  type_name: Str,
  sources: [Source],
  new_slots: [Slot],
  rules: [Rule],
) -> Map<Int, Adjustment> {
  proved require sources.size == new_slots.size, share_no_field(sources)
  proved require every rule in rules { rule.type_name() == type_name }
  claim if succeeds { are_replaced(type_name, new_slots, sources, result, rules) }
  claim if succeeds { are_scaled(type_name, sources, result, rules) }

  var adjustments = Map<Int, Adjustment>()
  if not rules.any(rule => rule is :replace(_, _, _, _) | :scale(_, _, _)) { return adjustments }

  var kept = kept_fields(sources, new_slots)
  for at, rule in rules {
    invariant are_replaced(type_name, new_slots, sources, adjustments, rules[..at])
    invariant are_scaled(type_name, sources, adjustments, rules[..at])
    invariant are_kept(kept, sources, new_slots), are_scalings_noted(kept, rules[..at])

    :replace(_, name, _, _) | :scale(_, name, _) = rule else continue
    edit field = kept.get(name) else fail BadRules.mismatch(rule)
    edit adjustment = adjustments.get_or_insert(field.position, Adjustment())
    if rule is :replace(_, _, from, to) { field.replace(rule, from, to, edit adjustment) }
    if rule is :scale(_, _, factor) { field.scale(rule, factor, edit adjustment) }
  }

  adjustments
}

// Returns them by their old names.
fn kept_fields(sources: [Source], new_slots: [Slot]) -> Map<Text, KeptField> {
  claim are_kept(result, sources, new_slots)

  var kept = Map<Text, KeptField>()
  for position, source in sources {
    :field(slot) = source else continue
    kept[slot.name] = KeptField { position, old_kind: slot.kind, kind: new_slots[position].kind }
  }

  kept
}

fn KeptField.replace(self, rule: Rule, from: Number, to: Number, edit adjustment: Adjustment) {
  old_bits = @old_kind.canonical(bits_in_rule(rule, from, @old_kind))
  new_bits = bits_in_rule(rule, to, @kind)
  if adjustment.replacement(old_bits) is not none { fail BadRules.conflict(rule) }
  adjustment.replace(old_bits, new_bits)
}

fn KeptField.scale(edit self, rule: Rule, factor: Int, edit adjustment: Adjustment) {
  if @old_kind is :ref { fail BadRules.mismatch(rule) }
  checked = Factor.of(factor) else fail BadRules.bad_factor(rule)
  if @is_scaled { fail BadRules.conflict(rule) }
  @is_scaled = true
  adjustment.scale(checked)
}
