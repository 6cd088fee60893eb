// What it means for the new heap to have a true copy of an object, for claims to use. This reads
// the heap's format for itself, and shares no code with the recipes or the copier. Padding is left
// out.
import ./forwarding { Forwarding }
import ./layouts { Shape }
import ./meanings { bits_at, converted, holds }
import ./numbers { Kind }
import ./rules { Mapping, Migration, Source }

// The old heap's bytes, and each live object's new address.
pub spec data Original { bytes: List<u8>, forwarding: Forwarding }

// What the old field at this offset becomes, or none if it doesn't fit.
pub spec fn Original.new_bits(self, at: Int, from: Kind, to: Kind) -> u64? {
  bits = bits_at(@bytes, at, from.size)
  if from is :ref { @forwarding.target(bits) } else { converted(from, to, bits) }
}

pub spec fn Original.bits_from(self, source: Source, old_row: Int, kind: Kind) -> u64? {
  match source {
    :constant(bits) => bits
    :field(field) => @new_bits(old_row + field.offset, field.kind, kind)
  }
}

// Whether each field of a new row has just what its source gives it.
pub spec fn Original.is_row(
  self,
  old_row: Int,
  after: Shape,
  sources: [Source],
  space: [u8],
  new_row: Int,
) -> Bool {
  opaque

  sources.size == after.slots.size and every i, slot in after.slots {
    @bits_from(sources[i], old_row, slot.kind) is some(bits)
      and holds(space, new_row + slot.offset, slot.kind.size, bits)
  }
}

// Whether `space` has, from `start` on, the new header and every row of the object at an address.
pub spec fn Original.is_object(
  self,
  object: Int,
  before: Shape,
  after: Shape,
  mapping: Mapping,
  space: [u8],
  start: Int,
) -> Bool {
  if not 0 <= 8 * object <= @bytes.size - 8 { return false }
  rows = @bytes.load_le32(8 * object + 4)
  holds(space, start, 8, u64(mapping.type_id) | (u64(rows) << 32)) and every row in 0..rows {
    @is_row(
      8 * object + 8 + row * before.row_size,
      after,
      mapping.sources,
      space,
      start + 8 + row * after.row_size,
    )
  }
}

// The same, by the shapes that its type has before and after an update.
pub spec fn Original.is_copy(
  self,
  object: Int,
  shapes: [Shape],
  migration: Migration,
  space: [u8],
  start: Int,
) -> Bool {
  opaque

  if not 0 <= 8 * object <= @bytes.size - 8 { return false }
  type_id = @bytes.load_le32(8 * object)
  type_id < min(shapes.size, migration.mappings.size)
    and migration.mappings[type_id] is some(mapping)
    and mapping.type_id < migration.schema.shapes.size
    and @is_object(
      object,
      shapes[type_id],
      migration.schema.shapes[mapping.type_id],
      mapping,
      space,
      start,
    )
}
