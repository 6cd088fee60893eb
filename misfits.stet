// Finds the values that won't fit, one at a time. A refusal and a survey both look for them here,
// so they find the same ones in the same order.
import ./meanings { a_field_fits_its_kind, bits_at, updated }
import ./memory { Address, Memory, header_at, load_bits, start_of }
import ./recipes { Conversion, Recipe }

// A value that's converted: its object, its row, and a position in its recipe's conversions. Those
// are in the new layout's order, so places are in the order in which upgrades refuse them.
pub data Place { object: Address, row: u32 = 0, step: Size = 0 }

// Whether an object with this recipe has a value here that doesn't fit, and that no rule replaces.
pub spec fn Place.is_misfit(self, bytes: [u8], recipe: Recipe) -> Bool {
  if 8 * @object + 8 > bytes.size or @row >= bytes.load_le32(8 * @object + 4) { return false }
  step = recipe.row.conversions.get(@step) else return false
  at = 8 * @object + @row * recipe.old_row_size + step.from
  updated(step.field.kind, step.kind, step.replacements, bits_at(bytes, at, step.field.kind.size))
    is none
}

pub inline fn Place.next(self) -> Place { Place { ..self, step: @step + 1 } }

pub inline fn recipe_at(bytes: [u8], recipes: [Recipe?], object: Address) -> read Recipe {
  from recipes

  recipes[header_at(bytes, object).type_id]
    else panic("a plan has no live object of a removed type")
}

pub inline fn Place.bits(self, bytes: [u8], recipe: Recipe) -> u64 {
  step = recipe.row.conversions[@step]
  load_bits(bytes, start_of(@object) + @row * recipe.old_row_size + step.from, step.field.kind.size)
}

// Returns the first place in an object, from `start` on, whose value won't fit.
pub inline fn next_misfit(bytes: [u8], recipe: Recipe, start: Place) -> Place? {
  claim if result is some(found) {
    found.object == start.object and found.is_misfit(bytes, recipe)
  }

  steps = recipe.row.conversions[..]

  // A type with no fields can have billions of rows in one word.
  if steps.is_empty() { return none }

  rows = header_at(bytes, start.object).rows
  var place = start
  while place.row < rows {
    while place.step < steps.size {
      if steps[place.step].refuses(place.bits(bytes, recipe)) { return place }
      place.step += 1
    }

    place = Place { object: place.object, row: place.row + 1 }
  }

  none
}
