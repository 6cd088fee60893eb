// What it means for a migration to obey the rules, for claims to use. This reads the rules for
// itself, and shares no code with the checker in rules.stet.
part of rules

// Whether the rules allow a new field to get its value from this source.
spec fn is_allowed(before: Shape, slot: Slot, source: Source, rules: [Rule]) -> Bool {
  match source {
    :constant(bits) => any rule in rules { adds(rule, before.name, slot, bits) }
    :field(field) => before.slots.has(field)
      and (field.name == slot.name
        or any rule in rules { renames(rule, before.name, field.name, slot.name) })
      and not (any rule in rules { renames_otherwise(rule, before.name, field.name, slot.name) })
      and (field.kind == slot.kind or any rule in rules { converts(rule, before.name, field.name) })
      and not any rule in rules { drops(rule, before.name, field.name) }
  }
}

spec fn adds(rule: Rule, type_name: Str, slot: Slot, bits: u64) -> Bool {
  match rule {
    :add(name, field, number) =>
      name == type_name and field == slot.name and slot.kind.encode(number) == bits
    :add_ref(name, field) =>
      name == type_name and field == slot.name and slot.kind is :ref and bits == 0
    else => false
  }
}

spec fn renames(rule: Rule, type_name: Str, old_name: Str, new_name: Str) -> Bool {
  rule is :rename(name, from, to) and name == type_name and from == old_name and to == new_name
}

spec fn renames_otherwise(rule: Rule, type_name: Str, old_name: Str, new_name: Str) -> Bool {
  rule is :rename(name, from, to) and name == type_name and from == old_name and to != new_name
}

spec fn converts(rule: Rule, type_name: Str, old_name: Str) -> Bool {
  rule is :widen(name, field) | :convert(name, field) and name == type_name and field == old_name
}

spec fn drops(rule: Rule, type_name: Str, old_name: Str) -> Bool {
  rule is :drop(name, field) and name == type_name and field == old_name
}

// Whether no field of a type is made up, changed or lost, unless a rule says so.
spec fn obeys(before: Shape, after: Shape, sources: [Source], rules: [Rule]) -> Bool {
  sources.size == after.slots.size
    and (every i, source in sources { is_allowed(before, after.slots[i], source, rules) })
    and every field in before.slots {
      sources.has(:field(field)) or any rule in rules { drops(rule, before.name, field.name) }
    }
}

// Whether a rule says that the old value with these canonical bits gets these new ones.
pub spec fn replaces(
  rule: Rule,
  type_name: Str,
  field: Slot,
  kind: Kind,
  old_bits: u64,
  new_bits: u64,
) -> Bool {
  rule is :replace(name, old_name, from, to)
    and name == type_name
    and old_name == field.name
    and field.kind.encode(from) is some(bits)
    and field.kind.canonical(bits) == old_bits
    and kind.encode(to) == new_bits
}

// Whether each field that's kept has just the replacements that the rules give it.
pub spec fn are_replaced(
  type_name: Str,
  after: [Slot],
  sources: [Source],
  adjustments: Map<Int, Adjustment>,
  rules: [Rule],
) -> Bool {
  sources.size == after.size and every i, source in sources {
    if source is :field(field) {
      every old_bits: u64 {
        every new_bits: u64 {
          (adjustments.get(i)?.replacement(old_bits) == new_bits) == any rule in rules {
            replaces(rule, type_name, field, after[i].kind, old_bits, new_bits)
          }
        }
      }
    }
  }
}

// If a rule scales this field, returns its factor.
pub spec fn factor_by(rule: Rule, type_name: Str, field: Slot) -> Int? {
  :scale(name, old_name, factor) = rule else return none
  if name == type_name and old_name == field.name { factor } else { none }
}

// Whether each field that's kept has the factor that the rules give it, or 1 if they give none.
pub spec fn are_scaled(
  type_name: Str,
  sources: [Source],
  adjustments: Map<Int, Adjustment>,
  rules: [Rule],
) -> Bool {
  every i, source in sources {
    if source is :field(field) {
      factor = adjustments.get(i)?.factor() else 1
      (factor == 1 or any rule in rules { factor_by(rule, type_name, field) == factor })
        and every rule in rules {
          if factor_by(rule, type_name, field) is some(given) { given == factor }
        }
    }
  }
}

// Whether each new field has a source, and no reference becomes a number or a number a reference.
pub spec fn keeps_links_apart(after: [Slot], sources: [Source]) -> Bool {
  sources.size == after.size and every i, source in sources {
    if source is :field(field) { (field.kind is :ref) == (after[i].kind is :ref) }
  }
}

spec fn may_become(old_name: Str, new_name: Str, rules: [Rule]) -> Bool {
  (old_name == new_name or any rule in rules {
    rule is :rename_type(from, to) and from == old_name and to == new_name
  })
    and every rule in rules {
      if rule is :rename_type(from, to) and from == old_name { to == new_name }
    }
}

// Whether no rule renames a type, and its name is gone or has been given to another.
spec fn is_removed(name: Str, after: Schema, rules: [Rule]) -> Bool {
  not (any rule in rules { rule is :rename_type(from, _) and from == name })
    and ((every shape in after.shapes { shape.name != name })
      or any rule in rules { rule is :rename_type(_, to) and to == name })
}

spec fn are_distinct(successors: [u32?]) -> Bool {
  every j in 0..successors.size {
    every i in 0..j { successors[i] is none or successors[i] != successors[j] }
  }
}

// Whether each type that isn't removed has its name or the one that a rule gave it, and obeys the
// rules, and no two are merged.
pub spec fn Migration.obeys(self, before: Schema, rules: [Rule]) -> Bool {
  @is_sound_for(before.shapes) and every id, shape in before.shapes {
    if @mappings[id] is some(mapping) {
      after = @schema.shapes[mapping.type_id]
      may_become(shape.name, after.name, rules)
        and obeys(shape, after, mapping.sources, rules)
        and are_replaced(shape.name, after.slots, mapping.sources, mapping.adjustments, rules)
        and are_scaled(shape.name, mapping.sources, mapping.adjustments, rules)
        and every other in 0..id { @mappings[other]?.type_id != mapping.type_id }
    } else {
      is_removed(shape.name, @schema, rules)
    }
  }
}

// This is as much of that as the copier relies on.
pub spec fn Migration.is_sound_for(self, before: [Shape]) -> Bool {
  @mappings.size == before.size and every kept in @mappings {
    if kept is some(mapping) {
      mapping.type_id < @schema.shapes.size
        and keeps_links_apart(@schema.shapes[mapping.type_id].slots, mapping.sources)
    }
  }
}
