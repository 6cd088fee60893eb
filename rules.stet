// Checks an update's rules against the old and new layouts, and works out where each new field's
// value comes from. Types and fields are matched by name, and every other difference between two
// matched types needs a rule, so that a slip in a layout can't silently lose or reset a field.
import ./layouts { Schema, Shape, Slot }
import ./numbers { Number }

// A rule starts with a type's old name. Next comes a field's old name, unless the field is new.
pub type Rule =
  | rename_type(Text, Text)
  | rename(Text, Text, Text)
  | add(Text, Text, Number)  // A new number field, and the value that it starts with.
  | add_ref(Text, Text)      // A new reference field, which starts as null.
  | widen(Text, Text)        // A number field whose new kind has more bytes.
  | convert(Text, Text)      // A number field whose kind changes in any way.
  | drop(Text, Text)

// Types are named as they were before the update, and so are fields that aren't new.
pub type BadRules =
  | mismatch(Rule)
  | conflict(Rule)
  | lost_field(Text, Text)
  | unfilled_field(Text, Text)
  | changed_kind(Text, Text)

Rule is Shown {
  fn text(self) -> Text {
    match self {
      :rename_type(name, new_name) => "rename {name} to {new_name}"
      :rename(name, field, new_field) => "rename {name}.{field} to {new_field}"
      :add(name, field, number) => "add {name}.{field} as {number}"
      :add_ref(name, field) => "add {name}.{field} as null"
      :widen(name, field) => "widen {name}.{field}"
      :convert(name, field) => "convert {name}.{field}"
      :drop(name, field) => "drop {name}.{field}"
    }
  }
}

BadRules is Shown {
  fn text(self) -> Text {
    match self {
      :mismatch(rule) => "the rule \"{rule}\" doesn't match the old and new layouts"
      :conflict(rule) => "the rule \"{rule}\" conflicts with an earlier one"
      :lost_field(name, field) => "{name}.{field} would be lost, but no rule drops it"
      :unfilled_field(name, field) => "{name}.{field} is new, but no rule adds it"
      :changed_kind(name, field) => "{name}.{field} changes kind, but no rule widens or converts it"
    }
  }
}

// Where a new field's value comes from: an old field, or the same bits in every row.
pub type Source = field(Slot) | constant(u64)

// What an old type becomes. It has a source for each of the new type's fields, in their order.
pub data Mapping { type_id: u32, sources: List<Source> }

// There's a mapping for each old type, by its id. It's none if the update removes that type.
pub data Migration { schema: Schema, mappings: List<Mapping?> }

pub fn Migration.new(before: Schema, take after: Schema, rules: [Rule]) -> Migration {
  successors = match_types(before, after, rules)
  var rules_by_type = List.filled(before.shapes.size, List<Rule>())
  for rule in rules {
    id = before.id_of(rule.type_name()) else fail BadRules.mismatch(rule)
    if successors[id] is none { fail BadRules.mismatch(rule) }
    rules_by_type[id].push(rule)
  }

  mappings = List.filled_by(before.shapes.size, id => successors[id].map(type_id => {
    sources = match_fields(before.shapes[id], after.shapes[type_id], rules_by_type[id])
    Mapping { type_id, sources }
  }))

  Migration { schema: after, mappings }
}

fn Rule.type_name(self) -> Str {
  match self {
    :rename_type(name, _) | :rename(name, _, _) | :add(name, _, _) | :add_ref(name, _) => name
    :widen(name, _) | :convert(name, _) | :drop(name, _) => name
  }
}

// Returns each old type's new id, if it has one.
fn match_types(before: Schema, after: Schema, rules: [Rule]) -> List<u32?> {
  var successors = List<u32?>.filled(before.shapes.size, none), taken = Set<u32>()
  for rule in rules {
    :rename_type(name, new_name) = rule else continue
    id = before.id_of(name) else fail BadRules.mismatch(rule)
    new_id = after.id_of(new_name) else fail BadRules.mismatch(rule)
    if successors[id] is not none or not taken.add(new_id) { fail BadRules.conflict(rule) }
    successors[id] = new_id
  }

  for id, shape in before.shapes {
    new_id = after.id_of(shape.name) else continue
    if successors[id] is none and not taken.has(new_id) { successors[id] = new_id }
  }

  successors
}

fn match_fields(before: Shape, after: Shape, rules: [Rule]) -> List<Source> {
  var sources = Map<Text, Source>()  // By new name.
  var used = Set<Text>()             // The old fields that a rule has renamed or dropped.
  for rule in rules {
    if old_name_given_up(rule) is some(field) {
      if before.slot(field) is none { fail BadRules.mismatch(rule) }
      if not used.add(field) { fail BadRules.conflict(rule) }
    }

    (field, source) = source_given(rule, before, after) else continue
    if sources.has(field) { fail BadRules.conflict(rule) }
    sources[field] = source
  }

  for slot in before.slots {
    if used.has(slot.name) { continue }
    if after.slot(slot.name) is none or sources.has(slot.name) {
      fail BadRules.lost_field(before.name, slot.name)
    }

    sources[slot.name] = :field(slot)
  }

  ordered = after.slots.map(slot => {
    copy (sources.get(slot.name) else fail BadRules.unfilled_field(before.name, slot.name))
  })

  check_kinds(before.name, ordered, after.slots, rules)
  ordered
}

fn old_name_given_up(rule: Rule) -> Str? {
  if rule is :rename(_, field, _) | :drop(_, field) { field } else { none }
}

// If a rule fills a new field, returns that field's name and its source.
fn source_given(rule: Rule, before: Shape, after: Shape) -> (Text, Source)? {
  match rule {
    :rename(_, field, new_field) => {
      slot = before.slot(field) else fail BadRules.mismatch(rule)
      if after.slot(new_field) is none { fail BadRules.mismatch(rule) }
      (new_field, :field(slot))
    }
    :add(_, field, number) => {
      slot = after.slot(field) else fail BadRules.mismatch(rule)
      (field, :constant(slot.kind.encode(number) else fail BadRules.mismatch(rule)))
    }
    :add_ref(_, field) => {
      if after.slot(field)?.kind != :ref { fail BadRules.mismatch(rule) }
      (field, :constant(0))
    }
    :rename_type(_, _) | :widen(_, _) | :convert(_, _) | :drop(_, _) => none
  }
}

// Checks that the fields whose kind changes are just those that have a rule for it.
fn check_kinds(type_name: Str, sources: [Source], new_slots: [Slot], rules: [Rule]) {
  var changes = Map<Text, (Slot, Slot)>()
  for i, source in sources {
    if source is :field(slot) and slot.kind != new_slots[i].kind {
      changes[slot.name] = (slot, new_slots[i])
    }
  }

  var allowed = Set<Text>()
  for rule in rules {
    :widen(_, field) | :convert(_, field) = rule else continue
    (from, to) = changes.get(field) else fail BadRules.mismatch(rule)
    if from.kind is :ref or to.kind is :ref { fail BadRules.mismatch(rule) }
    if rule is :widen(_, _) and to.kind.size <= from.kind.size { fail BadRules.mismatch(rule) }
    if not allowed.add(field) { fail BadRules.conflict(rule) }
  }

  for field, _ in changes {
    if not allowed.has(field) { fail BadRules.changed_kind(type_name, field) }
  }
}
