// Why objects that were copied had none.
part of misfits

proof fn a_copied_value_fits(
  upgrade: Upgrade,
  recipes: [Recipe?],
  place: Place,
  space: [u8],
  start: Int,
) {
  spec misfits = Misfits { bytes: upgrade.heap.bytes, recipes, live: upgrade.heap.live }

  require are_recipes(recipes, upgrade.shapes, upgrade.heap.migration)
  require upgrade.is_copy(place.object, space, start)

  claim not misfits.has(place)

  if misfits.has(place)
      and misfits.recipe_of(place.object) is some(recipe)
      and upgrade.succession(place.object) is some(types) {
    prove upgrade.original().is_row(
      8 * place.object + 8 + place.row * types.before.row_size,
      types.after,
      types.mapping,
      space,
      start + 8 + place.row * types.after.row_size,
    )
  }
}

pub proof fn copied_values_fit(
  upgrade: Upgrade,
  recipes: [Recipe?],
  from: Int,
  to: Int,
  space: [u8],
  origin: Int,
) {
  spec misfits = Misfits { bytes: upgrade.heap.bytes, recipes, live: upgrade.heap.live }

  require are_recipes(recipes, upgrade.shapes, upgrade.heap.migration)
  require upgrade.has_copies(from, to, space, origin)

  claim not misfits.are_in(from, to)

  prove every place: Place {
    if from <= place.object < to and upgrade.heap.has(place.object) { not misfits.has(place) }
  } by {
    a_copied_value_fits(
      upgrade,
      recipes,
      place,
      space,
      8 * (upgrade.heap.new_address(place.object) - origin),
    )
  }
}
