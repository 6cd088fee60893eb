// Writes a heap's bytes directly, for tests that need exact bits, or too many values to `set`.
import heapshift { Heap, Layout }

pub data RawHeap { bytes: List<u8>, roots: Map<Text, Int> }

pub fn RawHeap.new() -> RawHeap { RawHeap { bytes: List.filled(8, u8(0)), roots: Map() } }

// Adds an object, and returns its offset. `add_rows` appends the bytes of its rows.
pub fn RawHeap.add(edit self, type_id: u32, rows: Int, add_rows: fn(edit List<u8>)) -> Int {
  offset = @bytes.size
  @bytes.put_le32(type_id)
  @bytes.put_le32(u32(rows))
  add_rows(edit @bytes)
  @bytes.grow_to(@bytes.size.round_up(8), 0)
  offset
}

pub fn RawHeap.load(self, types: [Layout]) -> Heap { Heap.load(types, @bytes, @roots) }

// Appends a reference to the object at this offset.
pub fn put_reference(edit bytes: List<u8>, offset: Int) { bytes.put_le32(u32(offset / 8)) }
