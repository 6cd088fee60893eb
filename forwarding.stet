// Each live object's new address.
//
// A copying collector usually leaves a forwarding address in each object that it moves, but that
// would spoil the old heap. So the addresses are kept in a table, which is laid out so that
// following a reference reads one cache line, and has no entry for each object.
import ./bitmaps { rank }
import ./memory { Address, block_words, null }

part proofs/forwarding

// Covers the live objects that start in one block of the old heap. `base` is the first one's new
// address.
//
// The block has 32 digits, one for each pair of its words. An object's new size is spread over the
// digits from its own up to the next object's, so an object's distance from `base` is the sum of
// the digits before it. A digit is three bits, which are kept apart so that they can be counted:
// those worth 1 and 2 are the halves of `low`, and those worth 4 are `fours`.
//
// That leaves room for an object of two words or more to double. If one has no room, the block is
// *listed* instead: its addresses are in a list, from position `base` on, and `low` has a bit for
// each word where one of its objects starts.
pub type Block { low: u64 = 0, fours: u32 = 0, base: u32 = 0 }

const block_bytes = 16
const address_bytes = 4
const largest_digit = 7

// No object comes after the last digit, so `fours` has this value only in a listed block.
const listed_mark = u32.max_value()

// A size, as it's written from the first digit on.
type Spread { low: u64, fours: u32, digits: u32 }

// The last spread is for this size and any larger. It takes all 32 digits, which no object has room
// for.
const too_large = 31 * largest_digit + 1

// The build tests this `where`, so the proofs needn't follow `spread_of`.
type Spreads { by_size: List<Spread> }
  where by_size.size == too_large + 1
    and by_size[too_large].digits == 32
    and every size in 0..too_large { by_size[size].holds(size) }

const spreads = Spreads { by_size: List.filled_by(too_large + 1, size => spread_of(size)) }

fn Spread.holds(self, size: Int) -> Bool {
  (ones, twos) = (u32.wrap(@low), u32(@low >> 32))
  @digits < 32
    and (ones | twos | @fours) >> @digits == 0
    and ones.count_ones() + 2 * twos.count_ones() + 4 * @fours.count_ones() == size
}

fn spread_of(size: Int) -> Spread {
  var spread = Spread { low: 0, fours: 0, digits: u32(size.ceil_div(largest_digit)) }
  for i in 0..spread.digits {
    digit = u32(min(size - i * largest_digit, largest_digit))
    spread.low |= (u64(digit & 1) | (u64((digit >> 1) & 1) << 32)) << i
    spread.fours |= (digit >> 2) << i
  }

  spread
}

pub fn empty_blocks(count: Size) -> List<Block> { List.filled(count, Block {}) }

pub spec fn Block.is_listed(self) -> Bool { @fours == listed_mark }

// For the object at this position, its new address, or in a listed block, where that's listed.
pub spec fn Block.entry(self, position: Int) -> Int {
  opaque

  require 0 <= position < 64

  @base + if @is_listed() { rank(@low, position) } else { digit_sum(@low, @fours, position / 2) }
}

// Whether the block gives the object at this position this new address.
pub spec fn Block.gives(self, listed: [Address], position: Int, address: Int) -> Bool {
  require 0 <= position < 64

  entry = @entry(position)
  if @is_listed() {
    0 <= entry < listed.size and listed[entry] == address
  } else {
    entry == address
  }
}

// Whether the digits are still unused from this position's on.
pub spec fn Block.is_open_at(self, position: Int) -> Bool {
  opaque

  require 0 <= position < 64

  is_clear_from(@low, @fours, position / 2)
}

// Starts a block whose first live object gets this address.
pub inline fn Block.new(base: Address) -> Block {
  claim not result.is_listed()
  claim every position in 0..64 {
    result.is_open_at(position) and result.entry(position) == base
  }

  Block { base }
}

// Puts the object at `next` just after the one at `position`, whose new size is given. Returns
// false if the digits between them can't hold that size, and so the block has to be listed.
pub inline fn Block.pack(edit self, position: Int, size: Size, next: Int) -> Bool {
  proved require 0 <= position < next < 64
  claim if result and (old self).is_open_at(position) {
    not @is_listed()
      and @is_open_at(next)
      and @entry(next) == (old self).entry(position) + size
      and every earlier in 0..=position { @entry(earlier) == (old self).entry(earlier) }
  }

  spread = spreads.by_size[min(size, too_large)]
  digit = position / 2
  if digit + spread.digits > next / 2 { return false }

  proof if @is_open_at(position) { adding_digits(@low, @fours, spread, digit, next / 2) }
  @low |= spread.low << digit
  @fours |= spread.fours << digit
  true
}

// Makes a listed block, whose addresses start at this index in the list.
pub fn Block.listed_from(live: u64, index: Size) -> Block {
  claim result.is_listed()
  claim every position in 0..64 { result.entry(position) == index + rank(live, position) }

  Block { low: live, fours: listed_mark, base: u32(index) }
}

// Blocks are first laid out as if their part of the heap were all of it. This moves one to its
// place.
pub inline fn Block.shift(edit self, words_before: Size, listed_before: Size) {
  claim @is_shifted(old self, words_before, listed_before)

  @base = u32(@base + if @fours == listed_mark { listed_before } else { words_before })
}

pub spec fn Block.is_shifted(self, from: Block, words_before: Int, listed_before: Int) -> Bool {
  @is_listed() == from.is_listed() and every position in 0..64 {
    @entry(position)
      == from.entry(position) + if @is_listed() { listed_before } else { words_before }
  }
}

pub data Forwarding { blocks: List<Block>, listed: List<Address> }

pub fn Forwarding.size_in_bytes(self) -> Int {
  @blocks.size * block_bytes + @listed.size * address_bytes
}

// Whether the table takes an old address to this new one.
pub spec fn Forwarding.leads(self, from: Int, to: Int) -> Bool {
  0 <= from < 64 * @blocks.size and @blocks[from / 64].gives(@listed, from % 64, to)
}

// What a reference becomes, if the table has an entry for it.
pub spec fn Forwarding.target(self, from: Int) -> u64? {
  opaque

  claim if from == null {
    result == 0
  } else {
    every to: Address { @leads(from, to) == (result == u64(to)) }
  }

  if from == null { return 0 }
  if not 0 <= from < 64 * @blocks.size { return none }
  block = @blocks[from / 64]
  entry = block.entry(from % 64)
  if not block.is_listed() { return u64.of(entry) }
  if 0 <= entry < @listed.size { u64(@listed[entry]) } else { none }
}

// Takes the old address of a live object, or null.
pub inline fn Forwarding.new_address(self, address: Address) -> Address {
  claim if address == null { result == null } else { @leads(address, result) }
  claim @target(address) == u64(result)

  block = @blocks[address / block_words]
  position = address % block_words
  found = if block.fours == listed_mark {
    @listed[Int(block.base) + (block.low & ((u64(1) << position) - 1)).count_ones()]
  } else {
    before = (u32(1) << (position / 2)) - 1
    ones = (u32.wrap(block.low) & before).count_ones()
    twos = (u32(block.low >> 32) & before).count_ones()
    block.base + u32(ones + 2 * twos + 4 * (block.fours & before).count_ones())
  }

  found * u32(address != null)
}

// Starts to load what `new_address` will read.
pub inline fn Forwarding.prefetch(self, address: Address) {
  @blocks.prefetch(address / block_words)
}
