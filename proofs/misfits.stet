// Why objects that were copied had none, and why a column has the same ones as its rows.
part of misfits

proof fn a_copied_value_fits(
  upgrade: Upgrade,
  recipes: [Recipe?],
  place: Place,
  space: [u8],
  start: Int,
) {
  spec misfits = Misfits { bytes: upgrade.heap.bytes, recipes, live: upgrade.heap.live }

  require are_recipes(recipes, upgrade.shapes, upgrade.heap.migration)
  require upgrade.is_copy(place.object, space, start)

  claim not misfits.has(place)

  if misfits.has(place)
      and misfits.recipe_of(place.object) is some(recipe)
      and upgrade.succession(place.object) is some(types) {
    prove upgrade.original().is_row(
      8 * place.object + 8 + place.row * types.before.row_size,
      types.after,
      types.mapping,
      space,
      start + 8 + place.row * types.after.row_size,
    )
  }
}

pub proof fn copied_values_fit(
  upgrade: Upgrade,
  recipes: [Recipe?],
  from: Int,
  to: Int,
  space: [u8],
  origin: Int,
) {
  spec misfits = Misfits { bytes: upgrade.heap.bytes, recipes, live: upgrade.heap.live }

  require are_recipes(recipes, upgrade.shapes, upgrade.heap.migration)
  require upgrade.has_copies(from, to, space, origin)

  claim not misfits.are_in(from, to)

  prove every place: Place {
    if from <= place.object < to and upgrade.heap.has(place.object) { not misfits.has(place) }
  } by {
    a_copied_value_fits(
      upgrade,
      recipes,
      place,
      space,
      8 * (upgrade.heap.new_address(place.object) - origin),
    )
  }
}

proof fn a_column_has_its_rows(bytes: [u8], recipe: Recipe, top: Place, values: [u64], found: u64) {
  require 8 * top.object + 8 <= bytes.size, top.column < recipe.row.conversions.size

  spec conversion = recipe.row.conversions[top.column]
  spec first = 8 * top.object + top.row * recipe.old_row_size + conversion.from

  require values.size == min(bytes.load_le32(8 * top.object + 4) - top.row, 64)
  require every k, bits in values {
    bits == bits_at(bytes, first + k * recipe.old_row_size, conversion.field.kind.size)
  }

  require conversion.are_refused(values, found)

  claim are_misfit_rows(bytes, recipe, top, found)
}
