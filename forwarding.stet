// Each live object's new address.
//
// A copying collector usually leaves a forwarding address in each object that it moves, but that
// would spoil the old heap. So the addresses are kept in a table, which is laid out so that
// following a reference reads one cache line, and has no entry for each object.
import ./memory { Address, block_words, null }

// Covers the live objects that start in one block of the old heap. `base` is the first one's new
// address.
//
// The block has 32 digits, one for each pair of its words. An object's new size is spread over the
// digits from its own up to the next object's, so an object's distance from `base` is the sum of
// the digits before it. A digit is three bits, which are kept apart so that they can be counted:
// those worth 1 and 2 are the halves of `low`, and those worth 4 are `fours`.
//
// That leaves room for an object of two words or more to double. If one has no room, the block is
// *listed* instead: its addresses are in a list, from position `base` on, and `low` has a bit for
// each word where one of its objects starts.
pub type Block { low: u64 = 0, fours: u32 = 0, base: u32 = 0 }

const block_bytes = 16
const address_bytes = 4
const largest_digit = 7

// No object comes after the last digit, so `fours` has this value only in a listed block.
const listed_mark = u32.max_value()

// A size, as it's written from the first digit on.
type Spread { low: u64, fours: u32, digits: u32 }

// The last of these takes all 32 digits, which no object has room for.
const spreads: List<Spread> = List.filled_by(31 * largest_digit + 2, size => spread_of(size))

fn spread_of(size: Int) -> Spread {
  var spread = Spread { low: 0, fours: 0, digits: u32(size.ceil_div(largest_digit)) }
  for i in 0..spread.digits {
    digit = u32(min(size - i * largest_digit, largest_digit))
    spread.low |= (u64(digit & 1) | (u64((digit >> 1) & 1) << 32)) << i
    spread.fours |= (digit >> 2) << i
  }

  spread
}

pub fn empty_blocks(count: Size) -> List<Block> { List.filled(count, Block {}) }

// Lays out a block's live objects from the address `base`. `size_of` is given each one's position
// in the block, in order. Returns false if the block has to be listed.
pub inline fn Block.pack<E>(
  edit self,
  live: u64,
  base: Address,
  size_of: fn(Int) -> Int fails E,
) -> Bool fails E {
  var left = live, low: u64 = 0, fours: u32 = 0, fits = true
  loop {
    position = left.trailing_zeros()
    size = size_of(position)
    left &= left - 1
    if left == 0 { break }

    spread = spreads[min(size, spreads.size - 1)]
    digit = position / 2
    if digit + spread.digits > left.trailing_zeros() / 2 {
      fits = false
      continue
    }

    low |= spread.low << digit
    fours |= spread.fours << digit
  }

  self = Block { low, fours, base }
  fits
}

// Makes this a listed block, whose addresses start at this position in the list.
pub fn Block.list_from(edit self, live: u64, position: Size) {
  self = Block { low: live, fours: listed_mark, base: u32(position) }
}

// Blocks are first laid out as if their part of the heap were all of it. This moves one to its
// place.
pub inline fn Block.shift(edit self, words_before: Size, listed_before: Size) {
  @base = u32(@base + if @fours == listed_mark { listed_before } else { words_before })
}

pub data Forwarding { blocks: List<Block>, listed: List<Address> }

pub fn Forwarding.size_in_bytes(self) -> Int {
  @blocks.size * block_bytes + @listed.size * address_bytes
}

// Takes the old address of a live object, or null.
pub inline fn Forwarding.new_address(self, address: Address) -> Address {
  block = @blocks[address / block_words]
  position = address % block_words
  found = if block.fours == listed_mark {
    @listed[Int(block.base) + (block.low & ((u64(1) << position) - 1)).count_ones()]
  } else {
    before = (u32(1) << (position / 2)) - 1
    ones = (u32.wrap(block.low) & before).count_ones()
    twos = (u32(block.low >> 32) & before).count_ones()
    block.base + u32(ones + 2 * twos + 4 * (block.fours & before).count_ones())
  }

  found * u32(address != null)
}

// Starts to load what `new_address` will read.
pub inline fn Forwarding.prefetch(self, address: Address) {
  @blocks.prefetch(address / block_words)
}
