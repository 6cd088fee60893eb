// Each live object's new address.
//
// A copying collector usually leaves a forwarding address in each object that it moves, but that
// would spoil the old heap. So the addresses are kept in a table, which is laid out so that
// following a reference costs one cache miss.
import ./memory { Address, block_words, null, word_size }

// Covers the live objects that start in one block of the old heap. `base` is the first one's new
// address. Each one's new size in words is written in unary, in the bits between its own old
// address and the next one's, where a bit is worth one word in `ones` and two in `twos`. So an
// object's distance from `base` is found by counting the bits below it.
//
// That leaves room for an object to triple. If one outgrows it, the block is *listed* instead: its
// addresses are in a list, starting at position `base`, and `ones` has one bit for each object.
pub type Block { ones: u64 = 0, twos: u64 = 0, base: u32 = 0, is_listed: Bool = false }

const block_bytes = 24
const address_bytes = 4

pub fn empty_blocks(count: Size) -> List<Block> { List.filled(count, Block {}) }

// Lays out a block's live objects from the address `base`. `size_of` is given each one's position
// in the block, in order. Returns false if the block has to be listed.
pub inline fn Block.pack<E>(
  edit self,
  live: u64,
  base: Address,
  size_of: fn(Int) -> Int fails E,
) -> Bool fails E {
  var left = live, ones: u64 = 0, twos: u64 = 0, fits = true
  loop {
    position = left.trailing_zeros()
    size = size_of(position)
    left &= left - 1
    if left == 0 { break }

    room = left.trailing_zeros() - position
    doubles = min(size / 2, room)
    singles = size - 2 * doubles
    if singles > room {
      fits = false
      continue
    }

    twos |= low_bits(doubles) <<% position
    ones |= low_bits(singles) <<% position
  }

  self = Block { ones, twos, base }
  fits
}

// Makes this a listed block, whose addresses start at this position in the list.
pub fn Block.list_from(edit self, live: u64, position: Size) {
  self = Block { ones: live, base: u32(position), is_listed: true }
}

// Blocks are first laid out as if their part of the heap were all of it. This moves one to its
// place.
pub inline fn Block.shift(edit self, words_before: Size, listed_before: Size) {
  @base = u32(@base + if @is_listed { listed_before } else { words_before })
}

inline fn low_bits(count: Int) -> u64 { (u64(1) << count) - 1 }

pub data Forwarding { blocks: List<Block>, listed: List<Address> }

pub fn Forwarding.size_in_bytes(self) -> Int {
  @blocks.size * block_bytes + @listed.size * address_bytes
}

// Takes the old address of a live object, or null.
pub inline fn Forwarding.new_address(self, address: Address) -> Address {
  block = @blocks[address / block_words]
  below = low_bits(address % block_words)
  at = Int(block.base) + (block.ones & below).count_ones() + 2 * (block.twos & below).count_ones()
  found = if block.is_listed { @listed[at] } else { u32(at) }
  found * u32(address != null)
}

// Starts to load what `new_address` will read.
pub inline fn Forwarding.prefetch(self, address: Address) {
  @blocks.prefetch(address / block_words)
}
