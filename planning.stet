// Measures an upgrade, and gives each live object its new address.
//
// A copying collector usually leaves a forwarding address in each object that it moves, but that
// would spoil the old heap. So the addresses go in a table, in the objects' order, and an object's
// place there is the number of live objects before it. Since they're all known before the pause,
// the copy is one pass in address order, with no search.
import bitset { BitSet }
import ./failures { unconvertible }
import ./memory { Address, Memory, header_at, max_words, null, object_words, start_of, word_size }
import ./rules { Migration }
import ./tracing { find_live }

// What an upgrade takes. The old heap, the new one and the tables are all in memory during the
// pause. The work is counted in objects and fields.
pub data Cost {
  new_heap_bytes: Int,
  table_bytes: Int,
  live_objects: Int,
  dead_objects: Int,
  fields: Int,  // In the new layouts, over all rows of all live objects.
}

Cost is Shown {
  fn text(self) -> Text {
    "{@live_objects.with_noun("object", "objects")} with {@fields.with_noun("field", "fields")} "
      + "to copy, {@dead_objects} to collect, "
      + "{@new_heap_bytes} bytes of new heap and {@table_bytes} of tables"
  }
}

pub data TooLarge {}

TooLarge is Shown {
  fn text(self) -> Text {
    "the new heap would be larger than the 32 GiB that references can reach"
  }
}

// Covers 64 words of the old heap, with a bit for each that starts a live object. The count sits
// beside the bits so that a lookup touches one cache line here.
type Block { live: u64, live_before: u32 }

const block_bytes = 16
const address_bytes = 4

pub type Forwarding { blocks: List<Block>, new_addresses: List<Address> }

// Takes the old address of a live object, or null.
pub inline fn Forwarding.new_address(self, address: Address) -> Address {
  if address == null { null } else { @new_addresses[@live_before(address)] }
}

// Starts to load what `new_address` will read.
pub inline fn Forwarding.prefetch(self, address: Address) {
  @new_addresses.prefetch(@live_before(address))
}

inline fn Forwarding.live_before(self, address: Address) -> Int {
  block = @blocks[address / 64]
  earlier = block.live & ((u64(1) << (address % 64)) - 1)
  Int(block.live_before) + earlier.count_ones()
}

// Calls visit with each live object's old and new address, in ascending order.
pub inline fn Forwarding.each_move<E>(self, visit: fn(Address, Address) fails E) fails E {
  var moved = 0
  for i, block in @blocks {
    var left = block.live
    while left != 0 {
      visit(u32(i * 64 + left.trailing_zeros()), @new_addresses[moved])
      left &= left - 1
      moved += 1
    }
  }
}

// A plan holds for as long as the heap's objects, references and roots stay as they were. It
// doesn't depend on any number field.
pub data Plan { migration: Migration, forwarding: Forwarding, new_starts: BitSet, cost: Cost }

pub fn Plan.new(memory: Memory, take migration: Migration) -> Plan {
  live = find_live(memory, migration)
  var new_addresses = List<Address>(), words = 1, fields = 0
  new_addresses.reserve_exact(live.count())
  for word in live.iter() {
    address = u32(word)
    header = header_at(memory.bytes, address)
    mapping = migration.mappings[header.type_id]
      else fail unconvertible(memory, migration, address, :type_removed)

    shape = migration.schema.shapes[mapping.type_id]
    size = object_words(shape.row_size, header.rows)
    if size > max_words - words { fail TooLarge {} }
    new_addresses.push(u32(words))
    words += size
    fields += shape.slots.size * header.rows
  }

  blocks = blocks_of(live)
  new_starts = set_of(new_addresses)
  cost = Cost {
    new_heap_bytes: words * word_size,
    table_bytes: blocks.size * block_bytes
      + new_addresses.size * address_bytes
      + new_starts.key().size * word_size,
    live_objects: new_addresses.size,
    dead_objects: memory.starts.count() - new_addresses.size,
    fields,
  }

  Plan { migration, forwarding: Forwarding { blocks, new_addresses }, new_starts, cost }
}

fn blocks_of(live: BitSet) -> List<Block> {
  var count = 0
  live.key().map(bits => {
    block = Block { live: bits, live_before: u32(count) }
    count += bits.count_ones()
    block
  })
}

fn set_of(ascending: [Address]) -> BitSet {
  last = ascending.last() else return BitSet()
  var words = List.filled(last / 64 + 1, u64(0))
  for address in ascending { words[address / 64] |= u64(1) << (address % 64) }
  BitSet.of_words(words)
}
