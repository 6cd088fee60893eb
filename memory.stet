// The simulated heap's format. Everything is little-endian, and counted in words of 8 bytes.
//
// Word 0 is unused, so that the address 0 can mean null. Objects follow it with no gaps, each as:
//
//   4 bytes   its type's id
//   4 bytes   how many rows it has, which is 1 for a plain record
//   the rows  each with all the type's fields, and then padding up to a whole word
//
// A reference is 4 bytes, and holds the number of the word where its target starts.
import bitset { BitSet }
import ./layouts { Schema, Shape }
import ./meanings { bits_at, holds }
import ./numbers { Kind, Width }

pub const word_size = 8
pub const null: Address = 0

// This is all that a reference can reach, which is 32 GiB.
pub const max_words = 1 << 32

// Side tables cover the heap in blocks, so that a u64 has a bit for each word of one.
pub const block_words = 64

pub type Address = u32

// Refers to an object until the next upgrade moves it. After that it's refused, so find the object
// again from a root. Use it only with the heap that it came from.
pub type Ref { internal address: Address, internal generation: Int }

Ref is Equal

// Where the object starts in its heap's bytes.
pub fn Ref.offset(self) -> Int { start_of(@address) }

// How work is divided among cores. It changes no answer but `table_bytes`. Only tests set it.
pub data Grain {
  part_blocks: Size = 1024,   // A core takes this much of the heap at a time.
  parts_at_once: Size = 256,  // A refusal can't stop the other cores, so they're given this many.
  stripe_shift: Int = 16,     // The heap is marked in stripes of `1 << stripe_shift` words.
  worth_sharing: Size = 256,  // Fewer objects than this are read on one core.
  least_mail: Size = 16_384,  // In any heap, a round of marking may mail this many references.
}

pub data Memory {
  schema: Schema,
  bytes: List<u8>,
  roots: Map<Text, Address>,
  starts: BitSet,  // The address of each object.
  objects: Size = 0,
  is_all_live: Bool = false,  // Whether it's known that every object can be reached from a root.
}

pub fn Memory.new(take schema: Schema) -> Memory {
  Memory { schema, bytes: List.filled(word_size, u8(0)), roots: Map(), starts: BitSet() }
}

pub fn Memory.words(self) -> Size { @bytes.size / word_size }

pub fn Memory.blocks(self) -> Size { @words().ceil_div(block_words) }

pub fn Memory.shape_at(self, address: Address) -> read Shape {
  @schema.shapes[header_at(@bytes, address).type_id]
}

// Adds an object whose fields are all zero, or returns none if no reference could reach all of it.
pub fn Memory.allocate(edit self, header: Header) -> Address? {
  address = @words()
  words = object_words(@schema.shapes[header.type_id].row_size, header.rows)
  if words > max_words - address { return none }

  @bytes.put_le64(header.bits())
  @bytes.grow_by((words - 1) * word_size, 0)
  @starts.add(address)
  @objects += 1
  u32(address)
}

// Whether the byte at this offset is in a field of this kind, in one row of an object.
pub spec fn is_in_field(memory: Memory, object: Address, row: Int, kind: Kind, at: Int) -> Bool {
  start = 8 * object
  if not memory.starts.has(object) or start + 8 > memory.bytes.size { return false }
  header = header_at(memory.bytes, object)
  shape = memory.schema.shapes.get(header.type_id) else return false
  within = at - (start + 8 + row * shape.row_size)
  0 <= row < header.rows
    and any slot in shape.slots { slot.kind == kind and 0 <= within - slot.offset < kind.size }
}

// Whether two heaps have the same layouts, objects and roots, and differ only in number fields.
pub spec fn only_numbers_differ(before: Memory, after: Memory) -> Bool {
  identical(before, Memory { ..after, bytes: before.bytes })
    and after.bytes.size == before.bytes.size
    and every at in 0..before.bytes.size {
      after.bytes[at] == before.bytes[at] or any object: Address {
        any row: Int {
          any kind: Kind { kind != :ref and is_in_field(before, object, row, kind, at) }
        }
      }
    }
}

pub data Header { type_id: u32, rows: u32 }

pub inline fn Header.bits(self) -> u64 { u64(@type_id) | (u64(@rows) << 32) }

pub inline fn header_at(bytes: [u8], address: Address) -> Header {
  claim 8 * address + 8 <= bytes.size
  claim result.type_id == bytes.load_le32(8 * address)
  claim result.rows == bytes.load_le32(8 * address + 4)

  bits = bytes.load_le64(start_of(address))
  Header { type_id: u32.wrap(bits), rows: u32(bits >> 32) }
}

// These two return offsets in bytes.
pub inline fn start_of(address: Address) -> Int { Int(address) * word_size }

pub inline fn first_row_of(address: Address) -> Int { start_of(address) + word_size }

// The size of an object, with its header.
pub inline fn object_words(row_size: Size, rows: u32) -> Int {
  1 + (row_size * rows + word_size - 1) / word_size
}

// An address's bit, in the word that covers its block.
pub inline fn bit_of(address: Address) -> u64 { u64(1) << (address % block_words) }

// Sets that bit, and returns true if it was clear.
pub inline fn set_bit(edit word: u64, address: Address) -> Bool {
  claim result != has_bit(old word, address % 64)
  claim every k in 0..64 {
    has_bit(word, k) == (k == address % 64 or has_bit(old word, k))
  }

  was_clear = word & bit_of(address) == 0
  word |= bit_of(address)
  was_clear
}

// For a pass over the live objects in order, starts to load a block that it will soon reach.
pub inline fn prefetch_block(bytes: [u8], live: [u64], current: Int) {
  block = current + 8
  if block >= live.size or live[block] == 0 { return }
  for line in 0..8 { bytes.prefetch(block * block_words * word_size + 64 * line) }
}

// Reads a field of any width without a branch, by loading the 8 bytes that end where it does. They
// always exist, since a header comes before every field.
pub inline fn load_bits(bytes: [u8], at: Int, size: Width) -> u64 {
  claim result == bits_at(bytes, at, size)

  bytes.load_le64(at + size - 8) >> (64 - 8 * size)
}

pub inline fn store_bits(edit bytes: [u8], at: Int, size: Width, bits: u64) {
  claim bytes.size == old bytes.size, holds(bytes, at, size, bits)
  claim every k in 0..bytes.size { at <= k < at + size or bytes[k] == old bytes[k] }

  match size {
    1 => bytes[at] = u8(bits)
    2 => bytes.store_le16(at, u16(bits))
    4 => bytes.store_le32(at, u32(bits))
    else => bytes.store_le64(at, bits)
  }
}
