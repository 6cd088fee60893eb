// Why a recipe writes what each field should get.
part of recipes

pub spec fn Piece.is_within(self, size: Int) -> Bool {
  @size is 1 | 2 | 4 | 8 | 16 | 32 and @to + @size <= size
}

pub spec fn Piece.covers(self, at: Int) -> Bool { @to <= at < @to + @size }

// Whether a piece writes what this byte should get. Any value will do if a later write replaces it.
pub spec fn Piece.writes(self, at: Int, byte: Byte) -> Bool {
  i = at - @to
  0 <= i < min(@size, widest_piece) and match byte {
    :moved(from) => @keep[i] == 0xff and @fill[i] == 0 and @from + i == from
    :fixed(value) => @keep[i] == 0 and @fill[i] == value
    :later(_) => true
  }
}

// Whether the last of the pieces to cover a byte writes what it should get.
pub spec fn leaves(pieces: [Piece], at: Int, byte: Byte) -> Bool {
  claim if byte is :later(_) { result }

  if byte is :later(_) { return true }
  last = pieces.last() else return false
  if last.covers(at) { last.writes(at, byte) } else { leaves(pieces[..pieces.size - 1], at, byte) }
}

spec fn is_blank_piece(piece: Piece) -> Bool {
  every k in 0..widest_piece { piece.keep[k] == 0 and piece.fill[k] == 0 }
}

// Whether all the moved bytes in a range come from the same distance away.
spec fn share_a_shift(bytes: [Byte], start: Int, end: Int, shift: Int) -> Bool {
  0 <= start and end <= bytes.size and every at in start..end {
    if bytes[at] is :moved(from) { from == at + shift }
  }
}

pub spec fn is_part(
  byte: Byte,
  from: Int,
  old_kind: Kind,
  kind: Kind,
  adjustment: Adjustment,
  index: Int,
) -> Bool {
  byte is :later(part)
    and part.from == from
    and part.old_kind == old_kind
    and part.kind == kind
    and (old_kind is :ref or identical(part.adjustment, adjustment))
    and part.index == index
}

// Whether the bytes from `to` on are all that one field becomes.
pub spec fn are_parts(
  bytes: [Byte],
  to: Int,
  from: Int,
  old_kind: Kind,
  kind: Kind,
  adjustment: Adjustment,
) -> Bool {
  0 <= to <= bytes.size - kind.size and every at in to..to + kind.size {
    is_part(bytes[at], from, old_kind, kind, adjustment, at - to)
  }
}

pub spec fn Link.covers(self, at: Int) -> Bool { @to <= at < @to + 4 }

// Whether the links and conversions write just the bytes that the pieces leave for later.
pub spec fn fill_the_rest(links: [Link], conversions: [Conversion], bytes: [Byte]) -> Bool {
  (every link in links {
    are_parts(bytes, link.to, link.from, :ref, :ref, Adjustment())
  })
    and (every conversion in conversions {
      conversion.is_sound()
        and are_parts(
          bytes, conversion.to, conversion.from, conversion.field.kind, conversion.kind,
          conversion.adjustment,
        )
    })
    and every at, byte in bytes {
      if byte is :later(_) {
        (any link in links { link.covers(at) })
          or any conversion in conversions { conversion.covers(at) }
      }
    }
}

spec fn differ_only_in(before: [Byte], after: [Byte], to: Int, size: Int) -> Bool {
  after.size == before.size
    and every at, byte in after { to <= at < to + size or identical(byte, before[at]) }
}

pub spec fn is_constant(bytes: [Byte], to: Int, size: Int, bits: u64) -> Bool {
  0 <= to <= bytes.size - size and size <= 8 and every at in to..to + size {
    bytes[at] is :fixed(value) and value == byte_of(bits, at - to)
  }
}

spec fn is_blank(bytes: [Byte], to: Int, size: Int) -> Bool {
  0 <= to <= bytes.size - size and every at in to..to + size { bytes[at] is :fixed(0) }
}

spec fn only_moves(from: Kind, to: Kind, adjustment: Adjustment) -> Bool {
  from != :ref and adjustment.is_empty() and (from == to or from.only_gains_zeros(to))
}

// Whether a field's bytes, in a row that begins at `start`, come from its source.
spec fn has_field(
  bytes: [Byte],
  start: Int,
  slot: Slot,
  source: Source,
  adjustment: Adjustment,
) -> Bool {
  to = start + slot.offset
  match source {
    :constant(bits) => is_constant(bytes, to, slot.kind.size, bits)
    :field(field) if only_moves(field.kind, slot.kind, adjustment) => 0
        <= to
        <= bytes.size - slot.kind.size
      and every at in to..to + slot.kind.size {
        if at - to < field.kind.size {
          bytes[at] is :moved(from) and from == 8 + field.offset + at - to
        } else {
          bytes[at] is :fixed(0)
        }
      }
    :field(field) => are_parts(bytes, to, 8 + field.offset, field.kind, slot.kind, adjustment)
  }
}

pub spec fn has_fields(bytes: [Byte], start: Int, after: Shape, mapping: Mapping) -> Bool {
  mapping.sources.size == after.slots.size and every i, slot in after.slots {
    has_field(bytes, start, slot, mapping.sources[i], mapping.adjustment_for(i))
  }
}

spec fn is_of(conversion: Conversion, field: Slot, slot: Slot, adjustment: Adjustment) -> Bool {
  conversion.field == field
    and conversion.from == 8 + field.offset
    and conversion.kind == slot.kind
    and identical(conversion.adjustment, adjustment)
}

// Whether each conversion is of a field that the update keeps.
spec fn come_from(conversions: [Conversion], after: Shape, mapping: Mapping) -> Bool {
  mapping.sources.size == after.slots.size and every conversion in conversions {
    any i in 0..after.slots.size {
      mapping.sources[i] is :field(field)
        and is_of(conversion, field, after.slots[i], mapping.adjustment_for(i))
    }
  }
}

pub spec fn Recipe.is_for(self, before: Shape, after: Shape, mapping: Mapping) -> Bool {
  @type_id == mapping.type_id
    and (@old_row_size, @new_row_size) == (before.row_size, after.row_size)
    and @record_words == 1 + (after.row_size + 7) / 8
    and @record.bytes.size == 8 * @record_words
    and is_constant(@record.bytes, 0, 8, u64(mapping.type_id) | (u64(1) << 32))
    and has_fields(@record.bytes, 8, after, mapping)
    and come_from(@row.conversions, after, mapping)
    and @row.bytes.size == after.row_size
    and has_fields(@row.bytes, 0, after, mapping)
    and if @is_verbatim {
      before.row_size == after.row_size
        and every at, byte in @row.bytes { byte is :moved(from) and from == 8 + at }
    }
}

pub spec fn are_recipes(recipes: [Recipe?], before: [Shape], migration: Migration) -> Bool {
  recipes.size == before.size
    and recipes.size == migration.mappings.size
    and every id, found in recipes {
      if found is some(recipe) {
        migration.mappings[id] is some(mapping)
          and mapping.type_id < migration.schema.shapes.size
          and recipe.is_for(before[id], migration.schema.shapes[mapping.type_id], mapping)
      }
    }
}

pub spec fn are_rising(ids: [u32]) -> Bool {
  every j in 0..ids.size {
    every i in 0..j { ids[i] < ids[j] }
  }
}

pub spec fn are_numbered(recipes: [Recipe?], live_types: [u32]) -> Bool {
  every id, found in recipes {
    if found is some(recipe) {
      every number, live in live_types { (live == id) == (number == recipe.number) }
    }
  }
}

// Whether a new byte has what it should, when offsets in the old heap count from `from`.
pub spec fn Byte.is_right(self, original: Original, from: Int, value: u8) -> Bool {
  match self {
    :moved(at) => value == byte_at(original.bytes, from + at)
    :fixed(constant) => value == constant
    :later(part) => 0 <= part.index < 8
      and original.new_bits(from + part.from, part.old_kind, part.kind, part.adjustment)
        is some(bits)
      and value == byte_of(bits, part.index)
  }
}

pub spec fn are_right(bytes: [Byte], original: Original, from: Int, space: [u8], to: Int) -> Bool {
  0 <= to <= space.size - bytes.size
    and every at, byte in bytes { byte.is_right(original, from, space[to + at]) }
}

proof fn right_bytes_make_a_field(
  bytes: [Byte],
  start: Int,
  slot: Slot,
  source: Source,
  adjustment: Adjustment,
  original: Original,
  from: Int,
  space: [u8],
  to: Int,
) {
  require has_field(bytes, start, slot, source, adjustment),
    are_right(bytes, original, from, space, to)
  claim original.bits_from(source, adjustment, from + 8, slot.kind) is some(bits)
    and holds(space, to + start + slot.offset, slot.kind.size, bits)

  if source is :field(field) and only_moves(field.kind, slot.kind, adjustment) {
    at = from + 8 + field.offset
    adding_zeros_converts(field.kind, slot.kind, bits_at(original.bytes, at, field.kind.size))

    // The old bits are the old bytes, with zeros above them.
    bytes_of_a_field(original.bytes, at, field.kind.size)
  }
}

pub proof fn right_bytes_make_a_row(
  bytes: [Byte],
  start: Int,
  after: Shape,
  mapping: Mapping,
  original: Original,
  from: Int,
  space: [u8],
  to: Int,
) {
  require has_fields(bytes, start, after, mapping), are_right(bytes, original, from, space, to)
  claim original.is_row(from + 8, after, mapping, space, to + start)

  prove every i, slot in after.slots {
    original.bits_from(mapping.sources[i], mapping.adjustment_for(i), from + 8, slot.kind)
        is some(bits)
      and holds(space, to + start + slot.offset, slot.kind.size, bits)
  } by {
    right_bytes_make_a_field(
      bytes,
      start,
      slot,
      mapping.sources[i],
      mapping.adjustment_for(i),
      original,
      from,
      space,
      to,
    )
  }
}
