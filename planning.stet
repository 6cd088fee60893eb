// Measures an upgrade, and gives each live object its new address. Since they're all known before
// the pause, the copy needs no search, and each part of the heap can be copied by itself.
import parallel
import ./failures { unconvertible }
import ./forwarding { Block, Forwarding, empty_blocks }
import ./memory { Address, Grain, Memory, block_words, header_at, max_words, object_words }
import ./memory { each_bit, prefetch_block, word_size }
import ./rules { Migration }
import ./tracing { find_live }

// What an upgrade takes. The old heap, the new one and the tables are all in memory during the
// pause. The work is counted in objects and fields.
pub data Cost {
  new_heap_bytes: Int,
  table_bytes: Int,
  live_objects: Int,
  dead_objects: Int,
  fields: Int,  // In the new layouts, over all rows of all live objects.
}

Cost is Shown {
  fn text(self) -> Text {
    "{@live_objects.with_noun("object", "objects")} with {@fields.with_noun("field", "fields")} "
      + "to copy, {@dead_objects} to collect, "
      + "{@new_heap_bytes} bytes of new heap and {@table_bytes} of tables"
  }
}

pub data TooLarge {}

TooLarge is Shown {
  fn text(self) -> Text {
    "the new heap would be larger than the 32 GiB that references can reach"
  }
}

// A plan holds for as long as the heap's objects, references and roots stay as they were. It
// doesn't depend on any number field.
pub data Plan {
  migration: Migration,
  live: List<u64>,  // For each block, a bit for each word that starts a live object.
  forwarding: Forwarding,
  grain: Grain,
  part_bounds: List<Int>,  // Where each part starts in the new heap's bytes, and the last one ends.
  cost: Cost,
}

pub fn Plan.first_block(self, part: Int) -> Int { min(part * @grain.part_blocks, @live.size) }

// What each row of an old type will take.
type Footprint { row_size: Size, fields: Size }

// What the live objects in one part of the heap will take. The count stops early at an object whose
// type is removed, or once it's past what a heap can hold.
type Tally {
  words: Int = 0,
  objects: Size = 0,
  fields: Int = 0,
  listed: List<Address> = [],
  removed: Address? = none,
}

type Removed { address: Address }

pub fn Plan.new(memory: Memory, take migration: Migration, grain: Grain = Grain {}) -> Plan {
  live = find_live(memory, migration, grain)
  footprints = footprints_of(migration)
  size = grain.part_blocks
  var blocks = empty_blocks(live.size), tallies = List.filled(live.size.ceil_div(size), Tally {})
  parallel.each_index(tallies.size, k => {
    tallies[k] = lay_out(memory.bytes, footprints, live, k * size, edit blocks.chunk_up_to(k, size))
  })

  var words = 1, listed = List<Address>(), part_bounds = List<Int>(), listed_before = List<Size>()
  listed.reserve_exact(tallies.sum(tally => tally.listed.size))
  part_bounds.reserve_exact(tallies.size + 1)
  for tally in tallies {
    if tally.words > max_words - words { fail TooLarge {} }
    if tally.removed is some(at) { fail unconvertible(memory, migration, at, :type_removed) }
    part_bounds.push(words * word_size)
    listed_before.push(listed.size)
    for address in tally.listed { listed.push(u32(words + address)) }
    words += tally.words
  }

  part_bounds.push(words * word_size)
  blocks.parallel_chunks(size, (first, edit part) => {
    k = first / size
    if tallies[k].objects == 0 { return }
    for edit block in part { block.shift(part_bounds[k] / word_size, listed_before[k]) }
  })

  forwarding = Forwarding { blocks, listed }
  live_objects = tallies.sum(tally => tally.objects)
  cost = Cost {
    new_heap_bytes: words * word_size,
    table_bytes: forwarding.size_in_bytes()
      + (live.size + part_bounds.size + start_words(part_bounds, grain)) * word_size,
    live_objects,
    dead_objects: memory.objects - live_objects,
    fields: tallies.sum(tally => tally.fields),
  }

  Plan { migration, live, forwarding, grain, part_bounds, cost }
}

// How many blocks of the new heap these of its bytes are in.
pub fn blocks_between(from: Size, to: Size) -> Int {
  if from == to { return 0 }
  (to / word_size).ceil_div(block_words) - from / word_size / block_words
}

// The pause marks where the new objects start, in a word for each block. The parts that it copies
// at once have words of their own too, until they're merged.
fn start_words(part_bounds: [Int], grain: Grain) -> Int {
  by_part = List.filled_by(part_bounds.size - 1, k => {
    blocks_between(part_bounds[k], part_bounds[k + 1])
  })

  at_once = by_part.chunks(grain.parts_at_once).map(parts => parts.sum()).max() else 0
  blocks_between(0, part_bounds[part_bounds.size - 1]) + at_once
}

fn footprints_of(migration: Migration) -> List<Footprint?> {
  migration.mappings.map(mapping => {
    shape = migration.schema.shapes[(try mapping).type_id]
    Footprint { row_size: shape.row_size, fields: shape.slots.size }
  })
}

// Fills in the blocks of one part, as if its objects started at address 0.
simd fn lay_out(
  bytes: [u8],
  footprints: [Footprint?],
  live: [u64],
  first_block: Size,
  edit blocks: [Block],
) -> Tally {
  var words = 0, objects = 0, fields = 0, listed = List<Address>()
  for i, edit block in blocks {
    number = first_block + i
    prefetch_block(bytes, live, number)
    bits = live[number]
    if bits == 0 { continue }
    if words >= max_words { return Tally { words: max_words } }

    base = words
    fits = pack(
      bytes,
      footprints,
      number,
      bits,
      edit block,
      edit words,
      edit fields,
    ) catch removed {
      return Tally { words, removed: removed.address }
    }

    objects += bits.count_ones()
    if not fits {
      if words > max_words { return Tally { words } }
      block = Block.listed_from(bits, listed.size)
      list_addresses(bytes, footprints, number, bits, base, edit listed)
    }
  }

  Tally { words, objects, fields, listed }
}

// Lays out a block's live objects from the address `words`, and adds them to the totals. Returns
// false if the block has to be listed.
inline fn pack(
  bytes: [u8],
  footprints: [Footprint?],
  number: Size,
  live: u64,
  edit block: Block,
  edit words: Int,
  edit fields: Int,
) -> Bool fails Removed {
  var left = live, packed = Block(u32(words)), fits = true
  loop {
    position = left.trailing_zeros()
    address = u32(number * block_words + position)
    header = header_at(bytes, address)
    footprint = footprints[header.type_id] else fail Removed { address }
    size = object_words(footprint.row_size, header.rows)
    words += size
    fields += footprint.fields * header.rows
    left &= left - 1
    if left == 0 { break }
    if not packed.pack(position, size, left.trailing_zeros()) { fits = false }
  }

  block = packed
  fits
}

fn list_addresses(
  bytes: [u8],
  footprints: [Footprint?],
  block: Int,
  live: u64,
  base: Size,
  edit listed: List<Address>,
) {
  var next = base
  each_bit(live, position => {
    header = header_at(bytes, u32(block * block_words + position))
    footprint = footprints[header.type_id] else panic("the block was just measured")
    listed.push(u32(next))
    next += object_words(footprint.row_size, header.rows)
  })
}
