// Checks a heap that arrives as bytes. The collector relies on all that's checked here.
import bitset { BitSet }
import parallel
import ./bitmaps { each_bit }
import ./layouts { Schema }
import ./memory { Address, Memory, first_row_of, header_at, max_words, null, object_words }
import ./memory { Grain, block_words, start_of, word_size }

// Each number is the offset of the header or the field at fault.
pub type BadImage =
  | bad_size
  | unknown_type(Int)
  | cut_short(Int)
  | bad_reference(Int)
  | bad_root(Text)

BadImage is Shown {
  fn text(self) -> Text {
    match self {
      :bad_size => "a heap is a whole number of 8-byte words, from one word up to 32 GiB"
      :unknown_type(at) => "the object at byte {at} has a type that isn't in the layouts"
      :cut_short(at) => "the object at byte {at} runs past the end of the heap"
      :bad_reference(at) => "the reference at byte {at} doesn't lead to the start of an object"
      :bad_root(name) => "the root {name} doesn't lead to the start of an object"
    }
  }
}

// Each root is given as an offset in the bytes.
pub fn load(take schema: Schema, take bytes: List<u8>, root_offsets: Map<Text, Int>) -> Memory {
  if bytes.size % word_size != 0 or not 1 <= bytes.size / word_size <= max_words {
    fail BadImage.bad_size
  }

  starts = find_objects(schema, bytes)
  check_references(schema, bytes, starts)
  var roots = Map<Text, Address>()
  for name, offset in root_offsets {
    if offset % word_size != 0 or not starts.has(offset / word_size) {
      fail BadImage.bad_root(name)
    }

    roots[name] = u32(offset / word_size)
  }

  objects = starts.count()
  Memory { schema, bytes, roots, starts, objects }
}

fn find_objects(schema: Schema, bytes: [u8]) -> BitSet {
  var starts = BitSet(), word = 1
  while word < bytes.size / word_size {
    address = u32(word)
    bytes.prefetch(start_of(address) + 2048)
    header = header_at(bytes, address)
    shape = schema.shapes.get(header.type_id) else fail BadImage.unknown_type(start_of(address))
    size = object_words(shape.row_size, header.rows)
    if size > bytes.size / word_size - word { fail BadImage.cut_short(start_of(address)) }
    starts.add(address)
    word += size
  }

  starts
}

// Fails at the first bad reference, though it checks the heap's parts on all cores.
fn check_references(schema: Schema, bytes: [u8], starts: BitSet) {
  links = schema.shapes.map(shape => shape.slots.filter(slot => slot.kind is :ref))
  size = Grain {}.part_blocks
  parallel.each_index(starts.key().size.ceil_div(size), part => {
    for i, bits in starts.key().chunk_up_to(part, size) {
      each_bit(bits, position => {
        address = u32((part * size + i) * block_words + position)
        header = header_at(bytes, address)

        // A type with no fields can have billions of rows in one word.
        if links[header.type_id].is_empty() { return }

        row_size = schema.shapes[header.type_id].row_size
        for row in 0..header.rows {
          for slot in links[header.type_id] {
            at = first_row_of(address) + row * row_size + slot.offset
            target = bytes.load_le32(at)
            if target != null and not starts.has(target) { fail BadImage.bad_reference(at) }
          }
        }
      })
    }
  })
}
