// Measures an upgrade, and gives each live object its new address. Since they're all known before
// the pause, the copy needs no search, and each part of the heap can be copied by itself.
import parallel
import ./bitmaps { is_rest, lowest_bit, rank, rank_counts_the_rest, without_lowest_bit }
import ./copies { Upgrade }
import ./failures { Unconvertible, unconvertible }
import ./forwarding { Block, Forwarding, empty_blocks }
import ./graphs { graph_of }
import ./memory { Address, Grain, Memory, block_words, header_at, max_words, object_words }
import ./memory { prefetch_block, word_size }
import ./misfits { Misfits }
import ./paths { path_bytes, search_bytes }
import ./recipes { Recipe, are_numbered, are_recipes, are_rising, recipes_for }
import ./rules { Migration }
import ./survivors { Survivors, Totals }
import ./tracing { find_live }

part proofs/planning

// What an upgrade takes. The old heap, the new one and the tables are all in memory during the
// pause. The work is counted in objects and fields.
pub data Cost {
  new_heap_bytes: Int,
  table_bytes: Int,
  live_objects: Int,
  dead_objects: Int,
  fields: Int,  // In the new layouts, over all rows of all live objects.
}

Cost is Shown {
  fn text(self) -> Text {
    "{@live_objects.with_noun("object", "objects")} with {@fields.with_noun("field", "fields")} "
      + "to copy, {@dead_objects} to collect, "
      + "{@new_heap_bytes} bytes of new heap and {@table_bytes} of tables"
  }
}

pub data TooLarge {}

TooLarge is Shown {
  fn text(self) -> Text {
    "the new heap would be larger than the 32 GiB that references can reach"
  }
}

// A plan holds for as long as the heap's objects, references and roots stay as they were. It
// doesn't depend on any number field.
pub data Plan {
  migration: Migration,
  recipes: List<Recipe?>,  // Made ahead, since the pause mustn't do work that no cost counts.
  live: List<u64>,         // For each block, a bit for each word that starts a live object.
  forwarding: Forwarding,
  grain: Grain,
  part_bounds: List<Int>,  // Where each part starts in the new heap's bytes, and the last one ends.
  cost: Cost,

  // The old types that have live objects. What's kept for each type in each part goes by this list,
  // so that other types cost nothing there.
  live_types: List<u32>,
}

// Whether a live object's header has the byte at this offset.
pub fn Plan.has_header_at(self, at: Size) -> Bool {
  claim result == (at / 8 < 64 * @live.size and has_bit(@live[at / 8 / 64], at / 8 % 64))

  word = at / word_size
  (@live[word / block_words] >> (word % block_words)) & 1 == 1
}

pub fn Plan.first_block(self, part: Int) -> Int { min(part * @grain.part_blocks, @live.size) }

// What each row of an old type will take.
type Footprint { row_size: Size, fields: Size }

// What the live objects in one part of the heap will take. The count stops early at an object whose
// type is removed, or once it's past what a heap can hold.
type Subtotal {
  words: Int = 0,
  objects: Size = 0,
  fields: Int = 0,
  listed: List<Address> = [],
  types: List<u32> = [],  // Their old types, which may repeat.
  removed: Address? = none,
}

// Gathers the types in a part, in time that doesn't depend on how many the layouts have. `latest`
// has one more than the last id with each remainder, which keeps most repeats out.
type TypesMet { ids: List<u32> = [], latest: [u32; 1024] = [0; 1024] }

inline fn TypesMet.add(edit self, id: u32) {
  edit latest = @latest[id % 1024]
  if latest == id + 1 { return }
  latest = id + 1
  @ids.push(id)
}

// Where all the live objects go, and what they take. `words` includes the new heap's unused one.
type Placement {
  forwarding: Forwarding,
  part_bounds: List<Int>,
  words: Int,
  objects: Size,
  fields: Int,
  live_types: List<u32>,
}

type Removed { address: Address }

pub spec fn Plan.survivors(self, bytes: [u8]) -> Survivors {
  Survivors { bytes, migration: @migration, live: @live }
}

pub spec fn Plan.misfits(self, bytes: [u8]) -> Misfits {
  Misfits { bytes, recipes: @recipes, live: @live }
}

pub spec fn Plan.upgrade_of(self, memory: Memory) -> Upgrade {
  Upgrade { heap: @survivors(memory.bytes), shapes: memory.schema.shapes, forwarding: @forwarding }
}

// Whether a plan's recipes, addresses and cost are right for the objects that it takes to be live.
pub spec fn Plan.is_right_for(self, memory: Memory) -> Bool {
  heap = @survivors(memory.bytes)
  all = heap.all()
  all.removed == 0
    and are_recipes(@recipes, memory.schema.shapes, @migration)
    and are_numbered(@recipes, @live_types)
    and @has_bounds_for(heap)
    and 1 + all.words <= 1 << 32
    and @cost.new_heap_bytes == 8 * (1 + all.words)
    and @cost.live_objects == all.objects
    and @cost.dead_objects == memory.objects - all.objects
    and @cost.fields == all.fields
    and every address in 0..64 * @live.size {
      if heap.has(address) { @forwarding.leads(address, heap.new_address(address)) }
    }
}

// Whether a plan's live objects are just those that can be reached. That isn't proved where the
// trace is skipped.
pub spec fn Plan.has_traced(self, memory: Memory) -> Bool {
  graph = graph_of(memory, @migration)
  graph.has_survivors(@live) or memory.is_all_live and graph.drops_no_link()
}

pub fn Plan.new(memory: Memory, take migration: Migration, grain: Grain = Grain {}) -> Plan {
  proved require migration.is_sound_for(memory.schema.shapes)
  claim if succeeds {
    result.has_traced(memory)
      and result.is_right_for(memory)
      and identical(result.migration, migration)
  }

  claim if fails Unconvertible(problem) { problem.is_true(memory, migration) }

  live = find_live(memory, migration, grain)
  spec heap = Survivors { bytes: memory.bytes, migration, live }
  placement = place_objects(
    memory.bytes,
    footprints_of(migration),
    live,
    grain.part_blocks,
    proof_only(heap),
  ) catch Removed(removed) {
    // Its tables are freed by now. README.md's room counts on the path's search having that memory.
    fail unconvertible(memory, migration, live, removed.address, :type_removed)
  }

  cost = placement.cost(memory.objects, grain)
  Placement { forwarding, part_bounds, live_types, .. } = take placement
  recipes = recipes_for(memory.schema.shapes, migration, live_types)
  Plan { migration, recipes, live, live_types, forwarding, grain, part_bounds, cost }
}

// Gives each live object its new address, by laying out each part and then joining them in order.
fn place_objects(
  bytes: [u8],
  footprints: [Footprint?],
  live: [u64],
  size: Size,
  heap: ProofOnly<Survivors>,
) -> Placement fails Removed | TooLarge {
  proved require heap.bytes == bytes, heap.live == live, are_footprints(footprints, heap.migration)
  claim if succeeds { result.is_right_for(heap, size) }
  claim if fails Removed(removed) { heap.is_removed(removed.address) }

  var (blocks, subtotals) = lay_out_parts(bytes, footprints, live, size, heap)
  var words = 1, listed = List<Address>(), part_bounds = List<Int>(), listed_before = List<Size>()
  listed.reserve_exact(subtotals.sum(subtotal => subtotal.listed.size))
  part_bounds.reserve_exact(subtotals.size + 1)
  for k in 0..subtotals.size {
    invariant 1 <= words <= max_words, part_bounds.size == k, listed_before.size == k
    invariant add_up(
      heap,
      0,
      min(k * size, live.size),
      words - 1,
      subtotals[..k].sum(part => part.objects),
      subtotals[..k].sum(part => part.fields),
    )
    invariant every j in 0..k {
      is_joined(heap, j * size, subtotals[j], part_bounds[j], listed_before[j], listed)
    }

    subtotal = subtotals[k]
    if subtotal.words > max_words - words { fail TooLarge {} }
    if subtotal.removed is some(address) { fail Removed { address } }

    part_bounds.push(words * word_size)
    listed_before.push(listed.size)
    add_shifted(subtotal.listed, words, edit listed)
    words += subtotal.words
  }

  part_bounds.push(words * word_size)
  spec unshifted = blocks
  shift_parts(edit blocks, size, subtotals, part_bounds, listed_before)
  prove every number in 0..live.size {
    is_laid_out(heap, 0, 1, number, blocks[number], listed)
  } by {
    k = number / size
    shifting_a_block(
      heap,
      k * size,
      number,
      subtotals[k],
      unshifted[number],
      blocks[number],
      part_bounds[k],
      listed_before[k],
      listed,
    )
  }

  Placement {
    forwarding: Forwarding { blocks, listed },
    part_bounds,
    words,
    objects: subtotals.sum(subtotal => subtotal.objects),
    fields: subtotals.sum(subtotal => subtotal.fields),
    live_types: types_in(subtotals, footprints.size),
  }
}

// Of this many types, returns those that any part has, in order.
fn types_in(subtotals: [Subtotal], count: Size) -> List<u32> {
  claim are_rising(result)

  var is_met = List.filled(count, false)
  for subtotal in subtotals {
    for id in subtotal.types { is_met[id] = true }
  }

  List.filled_by(count, id => u32(id)).filter(id => is_met[id])
}

// Lays out each part of `size` blocks by itself.
fn lay_out_parts(
  bytes: [u8],
  footprints: [Footprint?],
  live: [u64],
  size: Size,
  heap: ProofOnly<Survivors>,
) -> (List<Block>, List<Subtotal>) {
  proved require heap.bytes == bytes, heap.live == live, are_footprints(footprints, heap.migration)
  claim size > 0, result.0.size == live.size, result.1.size == live.size.ceil_div(size)
  claim every k, subtotal in result.1 {
    is_subtotal(heap, k * size, min(k * size + size, live.size), subtotal, result.0)
  }

  var blocks = empty_blocks(live.size)
  var subtotals = List.filled(live.size.ceil_div(size), Subtotal {})
  parallel.each_index(subtotals.size, k => {
    subtotals[k] =
      lay_out(bytes, footprints, live, k * size, edit blocks.chunk_up_to(k, size), heap)
  })

  (blocks, subtotals)
}

fn add_shifted(addresses: [Address], words: Int, edit listed: List<Address>) {
  claim listed.size == old listed.size + addresses.size, (old listed).is_prefix_of(listed)
  claim every i, address in addresses { listed[old listed.size + i] == words + address }

  for address in addresses { listed.push(u32(words + address)) }
}

// Moves each part's blocks to their place.
fn shift_parts(
  edit blocks: [Block],
  size: Size,
  subtotals: [Subtotal],
  part_bounds: [Int],
  listed_before: [Size],
) {
  proved require size > 0, subtotals.size == blocks.size.ceil_div(size)
  proved require part_bounds.size > subtotals.size, listed_before.size == subtotals.size
  claim every i, block in blocks {
    subtotals[i / size].objects == 0
      or block.is_shifted((old blocks)[i], part_bounds[i / size] / 8, listed_before[i / size])
  }

  blocks.parallel_chunks(size, (first, edit part) => {
    k = first / size
    if subtotals[k].objects == 0 { return }
    for edit block in part { block.shift(part_bounds[k] / word_size, listed_before[k]) }
  })
}

// How many blocks of the new heap these of its bytes are in.
pub fn blocks_between(from: Size, to: Size) -> Int {
  if from == to { return 0 }
  (to / word_size).ceil_div(block_words) - from / word_size / block_words
}

fn Placement.cost(self, old_objects: Size, grain: Grain) -> Cost {
  Cost {
    new_heap_bytes: @words * word_size,
    table_bytes: @table_bytes(grain),
    live_objects: @objects,
    dead_objects: old_objects - @objects,
    fields: @fields,
  }
}

// The most that the pause holds beside the two heaps, however it ends. A refusal frees the new heap
// and its starts before it searches, and all of the search but its queue before it makes the path.
fn Placement.table_bytes(self, grain: Grain) -> Int {
  blocks = @forwarding.blocks.size
  planned = @forwarding.size_in_bytes() + (blocks + @part_bounds.size) * word_size
  copying = start_words(@part_bounds, grain) * word_size
  refusing = max(search_bytes(blocks, @objects), path_bytes(@objects, @words))
  planned + max(copying, refusing - @words * word_size)
}

// The pause marks where the new objects start, in a word for each block. The parts that it copies
// at once have words of their own too, until they're merged.
fn start_words(part_bounds: [Int], grain: Grain) -> Int {
  by_part = List.filled_by(part_bounds.size - 1, k => {
    blocks_between(part_bounds[k], part_bounds[k + 1])
  })

  at_once = by_part.chunks(grain.parts_at_once).map(parts => parts.sum()).max() else 0
  blocks_between(0, part_bounds[part_bounds.size - 1]) + at_once
}

fn footprints_of(migration: Migration) -> List<Footprint?> {
  claim are_footprints(result, migration)

  migration.mappings.map(mapping => {
    shape = migration.schema.shapes[(try mapping).type_id]
    Footprint { row_size: shape.row_size, fields: shape.slots.size }
  })
}

// Fills in the blocks of one part, as if its objects started at address 0.
simd fn lay_out(
  bytes: [u8],
  footprints: [Footprint?],
  live: [u64],
  first_block: Size,
  edit blocks: [Block],
  heap: ProofOnly<Survivors>,
) -> Subtotal {
  proved require heap.bytes == bytes, heap.live == live, are_footprints(footprints, heap.migration)
  claim if result.removed is some(address) { heap.is_removed(address) }
  claim if result.removed is none and result.words < max_words {
    result.words >= 0
      and add_up(
        heap,
        first_block,
        first_block + blocks.size,
        result.words,
        result.objects,
        result.fields,
      )
      and every i, block in blocks {
        is_laid_out(heap, first_block, 0, first_block + i, block, result.listed)
      }
      and (result.objects > 0 or every i in 0..blocks.size { live[first_block + i] == 0 })
  }

  var words = 0, objects = 0, fields = 0, listed = List<Address>(), types = TypesMet {}
  for i, edit block in blocks {
    invariant add_up(heap, first_block, first_block + i, words, objects, fields)
    invariant every j in 0..i {
      is_laid_out(heap, first_block, 0, first_block + j, blocks[j], listed)
    }

    invariant objects > 0 or objects == 0 and every j in 0..i { live[first_block + j] == 0 }

    number = first_block + i
    prefetch_block(bytes, live, number)
    bits = live[number]
    proof first_object(heap, number)
    if bits == 0 { continue }
    if words >= max_words { return Subtotal { words: max_words } }

    base = words
    fits = pack(
      bytes,
      footprints,
      number,
      bits,
      edit block,
      edit words,
      edit fields,
      edit types,
      heap,
    ) catch removed {
      return Subtotal { words, removed: removed.address }
    }

    objects += bits.count_ones()
    if not fits {
      if words > max_words { return Subtotal { words } }
      block = Block.listed_from(bits, listed.size)
      list_addresses(bytes, footprints, number, bits, base, edit listed, heap)
    }

    prove is_laid_out(heap, first_block, 0, number, block, listed)
  }

  Subtotal { words, objects, fields, listed, types: take types.ids }
}

// Returns the new size of the object at this address, in words and in fields.
inline fn measure_object(
  bytes: [u8],
  footprints: [Footprint?],
  address: Address,
  heap: ProofOnly<Survivors>,
) -> (Int, Int) fails Removed {
  proved require heap.bytes == bytes, are_footprints(footprints, heap.migration)
  claim if fails removed { heap.is_removed(removed.address) }
  claim if succeeds {
    heap.needs(address) == Totals { words: result.0, objects: 1, fields: result.1 }
  }

  header = header_at(bytes, address)
  footprint = footprints[header.type_id] else fail Removed { address }
  (object_words(footprint.row_size, header.rows), footprint.fields * header.rows)
}

// Lays out a block's live objects from the address `words`, and adds them to the totals. Returns
// false if the block has to be listed.
inline fn pack(
  bytes: [u8],
  footprints: [Footprint?],
  number: Size,
  live: u64,
  edit block: Block,
  edit words: Int,
  edit fields: Int,
  edit types: TypesMet,
  heap: ProofOnly<Survivors>,
) -> Bool fails Removed {
  proved require heap.bytes == bytes, are_footprints(footprints, heap.migration)
  proved require number < heap.live.size, heap.live[number] == live, live != 0
  claim words >= old words
  claim if fails removed { heap.is_removed(removed.address) }
  claim if succeeds {
    add_up(heap, number, number + 1, words - old words, live.count_ones(), fields - old fields)
  }

  claim if succeeds and result {
    not block.is_listed() and is_laid_out(heap, number, old words, number, block, [])
  }

  var left = live, packed = Block(u32(words)), fits = true
  proof first_object(heap, number)
  loop {
    spec at = left.trailing_zeros()

    invariant heap.before(64 * number + at) == heap.before(64 * number).plus(Totals {
      words: words - old words,
      objects: live.count_ones() - left.count_ones(),
      fields: fields - old fields,
    })

    invariant if fits {
      not packed.is_listed()
        and packed.is_open_at(at)
        and packed.entry(at) == words
        and every k in 0..=at {
          if has_bit(live, k) {
            packed.entry(k) == old words + words_from(heap, number, number, k)
          }
        }
    }

    proof next_object(heap, number, left)
    position = left.trailing_zeros()
    address = u32(number * block_words + position)
    (size, count) = measure_object(bytes, footprints, address, heap)
    types.add(header_at(bytes, address).type_id)
    words += size
    fields += count
    left &= left - 1
    if left == 0 { break }
    if not packed.pack(position, size, left.trailing_zeros()) { fits = false }
  }

  block = packed
  fits
}

fn list_addresses(
  bytes: [u8],
  footprints: [Footprint?],
  number: Size,
  live: u64,
  base: Size,
  edit listed: List<Address>,
  heap: ProofOnly<Survivors>,
) {
  proved require heap.bytes == bytes, are_footprints(footprints, heap.migration)
  proved require number < heap.live.size, heap.live[number] == live
  claim (old listed).is_prefix_of(listed)
  claim every k in 0..64 {
    if has_bit(live, k) {
      index = old listed.size + rank(live, k)
      index < listed.size and listed[index] == base + words_from(heap, number, number, k)
    }
  }

  var left = live, next = base
  proof first_object(heap, number)
  while left != 0 {
    spec at = left.trailing_zeros()

    invariant is_rest(left, live, at), (left == 0) == (at == 64), (old listed).is_prefix_of(listed)
    invariant listed.size == old listed.size + live.count_ones() - left.count_ones()
    invariant next == base + words_from(heap, number, number, at)
    invariant every k in 0..at {
      if has_bit(live, k) {
        index = old listed.size + rank(live, k)
        index < listed.size and listed[index] == base + words_from(heap, number, number, k)
      }
    }

    proof next_object(heap, number, left)
    proof rank_counts_the_rest(left, live, at)
    address = u32(number * block_words + left.trailing_zeros())
    (size, _) = measure_object(bytes, footprints, address, heap) catch _ {
      panic("the block was just measured")
    }

    listed.push(u32(next))
    next += size
    left &= left - 1
  }
}
