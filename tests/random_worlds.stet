// Random heaps and updates, in the model's terms.
import heapshift { Field, Kind, Layout, Number, Rule }
import random { Rng }
import ./exact { Real, number_kinds }
import ./model { Object, Origin, Successor, Update, Value, World }

fn number_kind(edit rng: Rng) -> Kind { number_kinds[rng.below(number_kinds.size)] }

pub fn any_kind(edit rng: Rng) -> Kind {
  if rng.chance(0.35) { :ref } else { number_kind(edit rng) }
}

// Returns a number that the kind holds. With `is_extreme`, it's at the limit of some kind.
pub fn number_for(edit rng: Rng, kind: Kind, is_extreme: Bool) -> Real {
  if not is_extreme { return exact.whole(rng.below(128)) }
  loop {
    if exact.stored(exact.edges[rng.below(exact.edges.size)], kind) is some(real) { return real }
  }
}

// A few arrays are long enough to span the copier's batches.
fn row_count(edit rng: Rng) -> Int {
  if rng.chance(0.7) { return 1 }
  if rng.chance(0.03) { rng.between(120, 300) } else { rng.below(6) }
}

// In a large heap, one extreme number in thirty would stop nearly every upgrade, so they're rarer
// there. It also has more roots, and a share of its links go to neighbors.
pub fn random_world(edit rng: Rng, count: Int) -> World {
  types = List.filled_by(1 + rng.below(4), t => {
    Layout("T{t}", List.filled_by(rng.below(8), i => Field("f{i}", any_kind(edit rng))))
  })

  extremes = [0.0, min(0.03, 2.0 / F64(count)), 0.5][rng.below(3)]
  near = [0.0, 0.5, 0.99][rng.below(3)]
  objects = List.filled_by(count, index => {
    type_index = rng.below(types.size)
    rows = List.filled_by(row_count(edit rng), _ => {
      types[type_index].fields.map(field => {
        if field.kind is not :ref {
          is_extreme = rng.chance(extremes)
          return Value.number(number_for(edit rng, field.kind, is_extreme))
        }

        target = if rng.chance(near) { index + rng.between(-2, 8) } else { rng.below(count) }
        if rng.chance(0.85) { Value.link(target.floor_mod(count)) } else { Value.null }
      })
    })

    Object { type_index, rows }
  })

  root_count = 1 + rng.below(3 + count / 100)
  roots = Map.of_pairs(List.filled_by(root_count, i => ("root{i}", rng.below(count))))
  World { types, objects, roots }
}

// Changes some of a type's fields, and adds the rules for that. The tag makes new names unique.
fn random_fields(
  edit rng: Rng,
  layout: Layout,
  tag: Str,
  edit rules: List<Rule>,
) -> List<(Field, Origin)> {
  rate = [0.0, 0.1, 0.3][rng.below(3)]
  var fields = List<(Field, Origin)>()
  for i, field in layout.fields {
    if rng.chance(rate) {
      rules.push(:drop(layout.name, field.name))
      continue
    }

    name = if rng.chance(rate) { field.name + tag } else { copy field.name }
    kind = if field.kind != :ref and rng.chance(2.0 * rate) {
      number_kind(edit rng)
    } else {
      field.kind
    }

    if name != field.name { rules.push(:rename(layout.name, field.name, name)) }
    if kind.size > field.kind.size {
      rules.push(:widen(layout.name, field.name))
    } else if kind != field.kind {
      rules.push(:convert(layout.name, field.name))
    }

    fields.push((Field(name, kind), :old_field(i)))
  }

  while rng.chance(rate) {
    field = Field("new{fields.size}{tag}", any_kind(edit rng))
    var value = Value.null
    if field.kind is :ref {
      rules.push(:add_ref(layout.name, field.name))
    } else {
      real = number_for(edit rng, field.kind, true)
      rules.push(:add(layout.name, field.name, exact.number_of(real, field.kind)))
      value = :number(real)
    }

    fields.insert(rng.below(fields.size + 1), (field, :initial(value)))
  }

  if rng.chance(0.3) { rng.shuffle(edit fields) }
  fields
}

pub fn random_update(edit rng: Rng, types: [Layout], tag: Str) -> (Update, List<Rule>) {
  var update = Update { types: [], successors: List.filled(types.size, none) }
  var order = List.filled_by(types.size, i => i), rules = List<Rule>()
  rng.shuffle(edit order)
  for index in order {
    if rng.chance(0.05) { continue }
    layout = types[index]
    name = if rng.chance(0.2) { layout.name + tag } else { copy layout.name }
    if name != layout.name { rules.push(:rename_type(layout.name, name)) }
    fields = random_fields(edit rng, layout, tag, edit rules)
    origins = fields.map(((_, origin)) => origin)
    update.successors[index] = Successor { type_index: update.types.size, origins }
    update.types.push(Layout(name, fields.map(((field, _)) => field)))
  }

  rng.shuffle(edit rules)
  (update, rules)
}

// Gives a number as an integer or as a float, if it can be either.
fn any_spelling(edit rng: Rng, real: Real) -> Number {
  kinds = [Kind.i64, Kind.u64, Kind.f64].filter(kind => exact.stored(real, kind) == real)
  exact.number_of(real, kinds[rng.below(kinds.size)])
}

// Has an update replace a few or many values in some of the number fields that it keeps.
pub fn add_replacements(
  edit rng: Rng,
  types: [Layout],
  edit update: Update,
  edit rules: List<Rule>,
) {
  rate = [0.0, 0.2, 0.8][rng.below(3)]
  for index, layout in types {
    edit successor = update.successors[index] else continue
    for i in 0..successor.origins.size {
      :old_field(field) = successor.origins[i] else continue
      Field { name, kind } = layout.fields[field]
      if kind is :ref or not rng.chance(rate) { continue }
      for _ in 0..[1, 3, 60][rng.below(3)] {
        from = number_for(edit rng, kind, rng.chance(0.5))
        to = number_for(
          edit rng,
          update.types[successor.type_index].fields[i].kind,
          rng.chance(0.5),
        )
        key = (field, exact.without_signed_zero(from))
        if successor.replacements.has(key) { continue }
        successor.replacements[key] = to
        rules.push(
          :replace(layout.name, name, any_spelling(edit rng, from), any_spelling(edit rng, to))
        )
      }
    }
  }

  rng.shuffle(edit rules)
}

// Has an update scale some of the number fields that it keeps. Nearly every factor leaves room for
// the numbers that aren't extreme, or no large heap would be upgraded.
pub fn add_factors(edit rng: Rng, types: [Layout], edit update: Update, edit rules: List<Rule>) {
  rate = [0.0, 0.2, 0.8][rng.below(3)]
  for index, layout in types {
    edit successor = update.successors[index] else continue
    for i in 0..successor.origins.size {
      :old_field(field) = successor.origins[i] else continue
      if layout.fields[field].kind is :ref or not rng.chance(rate) { continue }
      factor = [1, 2, 10, 1000, 1_000_000_000, 1 + rng.below(1 << rng.below(30))][rng.below(6)]
      kind = update.types[successor.type_index].fields[i].kind
      if exact.stored(exact.whole(127 * factor), kind) is none and rng.chance(0.97) { continue }
      successor.factors[field] = factor
      rules.push(:scale(layout.name, layout.fields[field].name, factor))
    }
  }

  rng.shuffle(edit rules)
}
