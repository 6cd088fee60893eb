// The references that an update keeps. Those in dropped fields are never followed.
import ./layouts { Slot }
import ./memory { Address, Memory, first_row_of, header_at, null, start_of, word_size }
import ./rules { Migration }

// A record with up to this many references is read with no branch that depends on its type.
pub const quick_links = 4

// The references of an old type that are in its new layout too. `quick` has the first few offsets
// from the object's start, and then zeros.
pub type Outline { row_size: Size, kept: List<Slot>, quick: [Size; quick_links] }

pub fn outlines_of(memory: Memory, migration: Migration) -> List<Outline> {
  List.filled_by(memory.schema.shapes.size, id => {
    var kept = List<Slot>(), quick: [Size; quick_links] = [0; quick_links]
    if migration.mappings[id] is some(mapping) {
      for source in mapping.sources {
        if source is :field(slot) and slot.kind is :ref { kept.push(slot) }
      }
    }

    for i, slot in kept.first_items(quick_links) { quick[i] = word_size + slot.offset }
    Outline { row_size: memory.schema.shapes[id].row_size, kept, quick }
  })
}

// Calls visit with the row, field and target of each kept reference that isn't null.
pub inline fn each_target(
  bytes: [u8],
  outlines: [Outline],
  address: Address,
  visit: fn(u32, Slot, Address),
) {
  header = header_at(bytes, address)
  outline = outlines[header.type_id]
  if outline.kept.is_empty() { return }

  var row_start = first_row_of(address)
  for row in 0..header.rows {
    for slot in outline.kept {
      target = bytes.load_le32(row_start + slot.offset)
      if target != null { visit(u32(row), slot, target) }
    }

    row_start += outline.row_size
  }
}

// Writes the kept references of some objects, in order, from `targets[count]` on, and returns the
// new count. Nulls may be among them. `targets` grows if it has to.
pub inline fn gather(
  bytes: [u8],
  outlines: [Outline],
  objects: [Address],
  edit targets: List<Address>,
) -> Size {
  var count: Size = 0
  for address in objects {
    header = header_at(bytes, address)
    outline = outlines[header.type_id]
    if (header.rows == 1)
        & (outline.kept.size <= quick_links)
        & (count + quick_links <= targets.size) {
      edit room = targets[count..count + quick_links]
      for k in 0..quick_links {
        room[k] = bytes.load_le32(start_of(address) + outline.quick[k])
      }

      count += outline.kept.size
      continue
    }

    targets.grow_to(count + outline.kept.size * header.rows + quick_links, null)
    each_target(bytes, outlines, address, (_, _, target) => {
      targets[count] = target
      count += 1
    })
  }

  count
}

// Starts to load an object, as far as most objects' references go.
pub inline fn prefetch_object(bytes: [u8], address: Address) {
  bytes.prefetch(start_of(address))
  bytes.prefetch(start_of(address) + 32)
}
