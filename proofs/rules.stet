// Why matching fields by name obeys the rules.
part of rules

// Whether `chosen` has just those of the rules that are about this type.
spec fn are_for(type_name: Str, chosen: [Rule], rules: [Rule]) -> Bool {
  (every rule in chosen {
    rule.type_name() == type_name and any other in rules { identical(other, rule) }
  })
    and every rule in rules {
      if rule.type_name() == type_name {
        any other in chosen { identical(other, rule) }
      }
    }
}

proof fn other_types_rules_are_ignored(
  before: Shape,
  after: Shape,
  sources: [Source],
  adjustments: Map<Int, Adjustment>,
  chosen: [Rule],
  rules: [Rule],
) {
  require are_for(before.name, chosen, rules), obeys(before, after, sources, chosen)
  require are_replaced(before.name, after.slots, sources, adjustments, chosen)
  require are_scaled(before.name, sources, adjustments, chosen)
  claim obeys(before, after, sources, rules)
  claim are_replaced(before.name, after.slots, sources, adjustments, rules)
  claim are_scaled(before.name, sources, adjustments, rules)
}

// Whether the rules so far allow each of these sources, apart from its kind.
spec fn are_given(before: Shape, after: Shape, sources: Map<Text, Source>, rules: [Rule]) -> Bool {
  every name, source in sources {
    match source {
      :constant(bits) => any slot in after.slots {
        slot.name == name and any rule in rules { adds(rule, before.name, slot, bits) }
      }
      :field(field) => before.slots.has(field)
        and (any slot in after.slots { slot.name == name })
        and (field.name == name
          or any rule in rules { renames(rule, before.name, field.name, name) })
        and not (any rule in rules { renames_otherwise(rule, before.name, field.name, name) })
        and not any rule in rules { drops(rule, before.name, field.name) }
    }
  }
}

spec fn share_a_field(a: Source, b: Source) -> Bool {
  a is :field(first) and b is :field(second) and first.name == second.name
}

spec fn share_no_field(sources: [Source]) -> Bool {
  every j in 0..sources.size {
    every i in 0..j { not share_a_field(sources[i], sources[j]) }
  }
}

// Whether `kept` has the position and kinds of old fields among these sources.
spec fn are_kept(kept: Map<Text, KeptField>, sources: [Source], new_slots: [Slot]) -> Bool {
  every name, field in kept {
    field.position < min(sources.size, new_slots.size)
      and sources[field.position] is :field(slot)
      and slot.name == name
      and slot.kind == field.old_kind
      and new_slots[field.position].kind == field.kind
  }
}

spec fn are_scalings_noted(kept: Map<Text, KeptField>, rules: [Rule]) -> Bool {
  every rule in rules {
    if rule is :scale(_, name, _) { kept.get(name) is some(field) and field.is_scaled }
  }
}

spec fn is_one_to_one(sources: Map<Text, Source>) -> Bool {
  every name, source in sources {
    every other_name, other in sources { name == other_name or not share_a_field(source, other) }
  }
}

// Whether an old field has been dropped, or given to a new one.
spec fn is_settled(before: Shape, name: Str, sources: Map<Text, Source>, rules: [Rule]) -> Bool {
  (any rule in rules { drops(rule, before.name, name) })
    or any _, source in sources { source is :field(field) and field.name == name }
}

// Whether a type has a successor just if these rules rename it, and that's the one that they name.
spec fn is_renamed_by(rules: [Rule], name: Str, successor: u32?, after: Schema) -> Bool {
  match successor {
    some(id) => id < after.shapes.size and may_become(name, after.shapes[id].name, rules)
    none => not any rule in rules { rule is :rename_type(from, _) and from == name }
  }
}

// Whether `taken` has each successor so far, and only types that these rules rename another to.
spec fn are_taken(successors: [u32?], taken: Set<u32>, rules: [Rule], after: Schema) -> Bool {
  (every successor in successors {
    if successor is some(id) { taken.has(id) }
  })
    and every id in taken {
      id < after.shapes.size
        and any rule in rules { rule is :rename_type(_, to) and to == after.shapes[id].name }
    }
}
