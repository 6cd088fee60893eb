// Says which values won't fit, and in what order, for both a refusal and a survey.
import ./copies { Upgrade }
import ./meanings { bits_at, updated }
import ./memory { Address, bit_of, block_words, header_at }
import ./recipes { Recipe, are_recipes }

part proofs/misfits

// A value that's converted. Its `column` is a position in its recipe's conversions. Those are in
// the new layout's order, so places are in the order in which upgrades refuse them.
pub data Place { object: Address, row: u32 = 0, column: Size = 0 }

pub spec fn Place.is_before(self, other: Place) -> Bool {
  @object < other.object
    or @object == other.object
      and (@row < other.row or @row == other.row and @column < other.column)
}

// Whether an object with this recipe has a value here that doesn't fit, and that no rule replaces.
pub spec fn Place.is_misfit(self, bytes: [u8], recipe: Recipe) -> Bool {
  opaque

  claim if result {
    8 * @object + 8 <= bytes.size
      and @row < bytes.load_le32(8 * @object + 4)
      and @column < recipe.row.conversions.size
      and recipe.row.can_refuse
  }

  if 8 * @object + 8 > bytes.size or @row >= bytes.load_le32(8 * @object + 4) { return false }
  conversion = recipe.row.conversions.get(@column) else return false
  bits = bits_at(
    bytes,
    8 * @object + @row * recipe.old_row_size + conversion.from,
    conversion.field.kind.size,
  )
  updated(conversion.field.kind, conversion.kind, conversion.adjustment, bits) is none
}

// The values that won't fit in a heap's live objects.
pub spec data Misfits { bytes: List<u8>, recipes: List<Recipe?>, live: List<u64> }

pub spec fn Misfits.is_live(self, object: Int) -> Bool {
  0 <= object < 64 * @live.size and has_bit(@live[object / 64], object % 64)
}

spec fn Misfits.recipe_of(self, object: Int) -> Recipe? {
  if not 0 <= 8 * object <= @bytes.size - 8 { return none }
  if @bytes.load_le32(8 * object) < @recipes.size {
    @recipes[@bytes.load_le32(8 * object)]
  } else {
    none
  }
}

pub spec fn Misfits.has(self, place: Place) -> Bool {
  @is_live(place.object)
    and @recipe_of(place.object) is some(recipe)
    and place.is_misfit(@bytes, recipe)
}

// Whether any is in an object with one of these addresses.
pub spec fn Misfits.are_in(self, from: Int, to: Int) -> Bool {
  any place: Place { from <= place.object < to and @has(place) }
}

pub spec fn Misfits.is_empty(self) -> Bool { not @are_in(0, 64 * @live.size) }

// Whether one is at this place, and is in the field with this old name.
pub spec fn Misfits.has_named(self, place: Place, field: Str) -> Bool {
  @has(place)
    and @recipe_of(place.object) is some(recipe)
    and recipe.row.conversions.get(place.column) is some(conversion)
    and conversion.field.name == field
}

// Whether the first of them is in this object, row and field.
pub spec fn Misfits.start_with(self, object: Address, row: u32, field: Str) -> Bool {
  any place: Place {
    place.object == object
      and place.row == row
      and @has_named(place, field)
      and every other: Place {
        if other.is_before(place) { not @has(other) }
      }
  }
}

pub inline fn recipe_at(bytes: [u8], recipes: [Recipe?], object: Address) -> read Recipe {
  from recipes

  recipes[header_at(bytes, object).type_id]
    else panic("a plan has no live object of a removed type")
}

pub inline fn Place.bits(self, bytes: [u8], recipe: Recipe) -> u64 {
  recipe.row.conversions[@column].old_bits(bytes, recipe.row_origin(@object, @row))
}

inline fn Place.is_refused(self, bytes: [u8], recipe: Recipe) -> Bool {
  proved require 8 * @object + 8 <= bytes.size, @row < bytes.load_le32(8 * @object + 4)
  claim result == @is_misfit(bytes, recipe)

  recipe.row.conversions[@column].refuses(@bits(bytes, recipe))
}

// Returns the first misfit in the blocks `from..to`. It goes over them one value at a time.
pub fn first_misfit(bytes: [u8], recipes: [Recipe?], live: [u64], from: Size, to: Size) -> Place? {
  spec misfits = Misfits { bytes, recipes, live }
  claim if result is some(found) { misfits.has(found) and found.object < 64 * to }
  claim every other: Place {
    if 64 * from <= other.object < 64 * to and misfits.has(other) {
      result is some(found) and not other.is_before(found)
    }
  }

  for word in from * block_words..to * block_words {
    // The objects so far have none, so the next one found is the first.
    invariant not misfits.are_in(64 * from, word)

    object = u32(word)
    if live[object / block_words] & bit_of(object) == 0 { continue }
    if first_misfit_in(bytes, recipe_at(bytes, recipes, object), object) is some(place) {
      return place
    }
  }

  none
}

inline fn first_misfit_in(bytes: [u8], recipe: Recipe, object: Address) -> Place? {
  claim if result is some(found) { found.object == object and found.is_misfit(bytes, recipe) }
  claim every other: Place {
    if other.object == object and other.is_misfit(bytes, recipe) {
      result is some(found) and not other.is_before(found)
    }
  }

  columns = recipe.row.conversions.size

  // A type with no fields can have billions of rows in one word.
  if columns == 0 { return none }

  for row in 0..header_at(bytes, object).rows {
    for column in 0..columns {
      place = Place { object, row: u32(row), column }
      if place.is_refused(bytes, recipe) { return place }
    }
  }

  none
}

// A strip has one column's bits in this many rows, so that a u64 has a bit for each.
pub const strip_rows = 64

pub type Strip = [u64; strip_rows]

// Whether `found` has a bit for just the misfits in the 64 rows from `top` down.
pub spec fn are_misfit_rows(bytes: [u8], recipe: Recipe, top: Place, found: u64) -> Bool {
  (every k in 0..64 {
    if has_bit(found, k) {
      u32.of(top.row + k) is some(row) and Place { ..top, row }.is_misfit(bytes, recipe)
    }
  })
    and every place: Place {
      if place.object == top.object
          and place.column == top.column
          and 0 <= place.row - top.row < 64
          and place.is_misfit(bytes, recipe) {
        has_bit(found, place.row - top.row)
      }
    }
}

// Reads a strip from `top` down, and returns a bit for each row whose value won't fit. In a long
// array this is quicker than going by rows, since it chooses how to convert just once.
pub inline fn misfit_rows(bytes: [u8], recipe: Recipe, top: Place, edit strip: Strip) -> u64 {
  claim are_misfit_rows(bytes, recipe, top, result)

  conversion = recipe.row.conversions[top.column]
  count = Size(min(Int(header_at(bytes, top.object).rows) - top.row, strip_rows))
  (first, stride) = (recipe.row_origin(top.object, top.row), recipe.old_row_size)
  for k in 0..count { strip[k] = conversion.old_bits(bytes, first + k * stride) }

  found = conversion.refused_among(strip[..count])
  proof a_column_has_its_rows(bytes, recipe, top, strip[..count], found)
  found
}
