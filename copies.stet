// What it means for the new heap to have a true copy of an object, for claims to use. This reads
// the heap's format for itself, and shares no code with the recipes or the copier. Padding is left
// out.
import ./adjustments { Adjustment }
import ./forwarding { Forwarding }
import ./layouts { Shape }
import ./meanings { bits_at, holds, updated }
import ./numbers { Kind }
import ./rules { Mapping, Source }
import ./survivors { Survivors }

// The old heap's bytes, and each live object's new address.
pub spec data Original { bytes: List<u8>, forwarding: Forwarding }

// What the old field at this offset becomes, or none if it doesn't fit.
pub spec fn Original.new_bits(self, at: Int, from: Kind, to: Kind, adjustment: Adjustment) -> u64? {
  bits = bits_at(@bytes, at, from.size)
  if from is :ref { @forwarding.target(bits) } else { updated(from, to, adjustment, bits) }
}

pub spec fn Original.bits_from(
  self,
  source: Source,
  adjustment: Adjustment,
  old_row: Int,
  kind: Kind,
) -> u64? {
  match source {
    :constant(bits) => bits
    :field(field) => @new_bits(old_row + field.offset, field.kind, kind, adjustment)
  }
}

// Whether each field of a new row has just what its source gives it.
pub spec fn Original.is_row(
  self,
  old_row: Int,
  after: Shape,
  mapping: Mapping,
  space: [u8],
  new_row: Int,
) -> Bool {
  opaque

  mapping.sources.size == after.slots.size and every i, slot in after.slots {
    @bits_from(mapping.sources[i], mapping.adjustment_for(i), old_row, slot.kind) is some(bits)
      and holds(space, new_row + slot.offset, slot.kind.size, bits)
  }
}

// An old type, and what the update makes of it.
pub spec data Succession { before: Shape, after: Shape, mapping: Mapping }

// Whether `space` has, from `start` on, the new header and every row of the object at an address.
pub spec fn Original.is_object(
  self,
  object: Int,
  types: Succession,
  space: [u8],
  start: Int,
) -> Bool {
  if not 0 <= 8 * object <= @bytes.size - 8 { return false }
  Succession { before, after, mapping } = types
  rows = @bytes.load_le32(8 * object + 4)
  holds(space, start, 8, u64(mapping.type_id) | (u64(rows) << 32)) and every row in 0..rows {
    @is_row(
      8 * object + 8 + row * before.row_size,
      after,
      mapping,
      space,
      start + 8 + row * after.row_size,
    )
  }
}

// The live objects, their old types and the table of their new addresses.
pub spec data Upgrade { heap: Survivors, shapes: List<Shape>, forwarding: Forwarding }

pub spec fn Upgrade.original(self) -> Original {
  Original { bytes: @heap.bytes, forwarding: @forwarding }
}

pub spec fn Upgrade.succession(self, object: Int) -> Succession? {
  if not 0 <= 8 * object <= @heap.bytes.size - 8 { return none }
  type_id = @heap.bytes.load_le32(8 * object)
  if type_id >= min(@shapes.size, @heap.migration.mappings.size) { return none }
  mapping = try @heap.migration.mappings[type_id]
  if mapping.type_id >= @heap.migration.schema.shapes.size { return none }
  Succession {
    before: @shapes[type_id],
    after: @heap.migration.schema.shapes[mapping.type_id],
    mapping,
  }
}

pub spec fn Upgrade.is_copy(self, object: Int, space: [u8], start: Int) -> Bool {
  opaque

  @succession(object) is some(types) and @original().is_object(object, types, space, start)
}

// Whether each live object in a range of old addresses has a true copy at its new address.
// `space` is the new heap from the address `origin` on.
pub spec fn Upgrade.has_copies(self, from: Int, to: Int, space: [u8], origin: Int) -> Bool {
  every object in from..to {
    if @heap.has(object) {
      @is_copy(object, space, 8 * (@heap.new_address(object) - origin))
    }
  }
}
