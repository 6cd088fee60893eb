// Why the parts' subtotals and blocks add up to the whole heap's.
part of planning

spec fn are_footprints(footprints: [Footprint?], migration: Migration) -> Bool {
  footprints.size == migration.mappings.size and every id, footprint in footprints {
    if footprint is some(found) {
      migration.mappings[id] is some(mapping)
        and migration.schema.shapes.get(mapping.type_id) is some(shape)
        and found.row_size == shape.row_size
        and found.fields == shape.slots.size
    } else {
      migration.mappings[id] is none
    }
  }
}

// The words that the live objects take, from a block's start up to a position in a later one.
spec fn words_from(heap: Survivors, first: Int, block: Int, position: Int) -> Int {
  heap.before(64 * block + position).words - heap.before(64 * first).words
}

// Whether a block is right, for addresses that count from `origin` at the block `first`.
spec fn is_laid_out(
  heap: Survivors,
  first: Int,
  origin: Int,
  number: Int,
  block: Block,
  listed: [Address],
) -> Bool {
  0 <= number < heap.live.size and every position in 0..64 {
    if has_bit(heap.live[number], position) {
      block.gives(listed, position, origin + words_from(heap, first, number, position))
    }
  }
}

// Whether these are the totals from the start of one block to the start of another.
spec fn add_up(
  heap: Survivors,
  first: Int,
  end: Int,
  words: Int,
  objects: Int,
  fields: Int,
) -> Bool {
  heap.before(64 * end) == heap.before(64 * first).plus(Totals { words, objects, fields })
}

proof fn dead_words_add_nothing(heap: Survivors, block: Int, from: Int, to: Int) {
  require 0 <= block < heap.live.size, 0 <= from <= to <= 64
  require every k in from..to { not has_bit(heap.live[block], k) }
  decreases to - from
  claim heap.before(64 * block + to) == heap.before(64 * block + from)

  if from < to { dead_words_add_nothing(heap, block, from, to - 1) }
}

// A walk over a block's live objects starts at the first of them.
pub proof fn first_object(heap: Survivors, block: Int) {
  require 0 <= block < heap.live.size

  spec bits = heap.live[block]
  claim is_rest(bits, bits, bits.trailing_zeros())
  claim heap.before(64 * block + bits.trailing_zeros()) == heap.before(64 * block)
  claim (bits == 0) == (bits.trailing_zeros() == 64)
  claim every k in 0..bits.trailing_zeros() { not has_bit(bits, k) }

  dead_words_add_nothing(heap, block, 0, bits.trailing_zeros())
}

// Each turn of that walk passes just one object.
pub proof fn next_object(heap: Survivors, block: Int, left: u64) {
  require 0 <= block < heap.live.size, left != 0
  require is_rest(left, heap.live[block], left.trailing_zeros())

  spec position = left.trailing_zeros()
  spec rest = left & (left - 1)
  spec next = rest.trailing_zeros()
  claim position < next, (rest == 0) == (next == 64), is_rest(rest, heap.live[block], next)
  claim rest.count_ones() == left.count_ones() - 1
  claim every k in position + 1..next { not has_bit(heap.live[block], k) }
  claim heap.before(64 * block + next)
    == heap.before(64 * block + position).plus(heap.needs(64 * block + position))

  without_lowest_bit(left)
  lowest_bit(rest)
  prove position < next
  dead_words_add_nothing(heap, block, position + 1, next)
}

// Whether a part's subtotal and blocks are right, unless its count stopped early.
spec fn is_subtotal(
  heap: Survivors,
  first: Int,
  end: Int,
  subtotal: Subtotal,
  blocks: [Block],
) -> Bool {
  if subtotal.removed is some(address) { return heap.is_removed(address) }
  if subtotal.words < max_words {
    0 <= first <= end <= min(blocks.size, heap.live.size)
      and add_up(heap, first, end, subtotal.words, subtotal.objects, subtotal.fields)
      and subtotal.words >= 0
      and every number in first..end {
        is_laid_out(heap, first, 0, number, blocks[number], subtotal.listed)
          and (subtotal.objects > 0 or heap.live[number] == 0)
      }
  }
}

// Whether a part has its place in the new heap, and its listed addresses in the whole list.
spec fn is_joined(
  heap: Survivors,
  first: Int,
  subtotal: Subtotal,
  bound: Int,
  start: Int,
  listed: [Address],
) -> Bool {
  subtotal.removed is none
    and subtotal.words < max_words
    and bound == 8 * heap.new_address(64 * first)
    and 0 <= start <= listed.size - subtotal.listed.size
    and every i, address in subtotal.listed { listed[start + i] == bound / 8 + address }
}

proof fn shifting_a_block(
  heap: Survivors,
  first: Int,
  number: Int,
  subtotal: Subtotal,
  before: Block,
  after: Block,
  bound: Int,
  start: Int,
  listed: [Address],
) {
  require is_laid_out(heap, first, 0, number, before, subtotal.listed)
  require is_joined(heap, first, subtotal, bound, start, listed)
  require heap.live[number] == 0 or after.is_shifted(before, bound / 8, start)
  claim is_laid_out(heap, 0, 1, number, after, listed)
}

// Whether the addresses, bounds and totals are right, for parts of `size` blocks.
spec fn Placement.is_right_for(self, heap: Survivors, size: Int) -> Bool {
  heap.all() == Totals { words: @words - 1, objects: @objects, fields: @fields }
    and @words <= 1 << 32
    and are_rising(@live_types)
    and size > 0
    and @part_bounds.size == heap.live.size.ceil_div(size) + 1
    and (every part, bound in @part_bounds {
      bound == 8 * heap.new_address(64 * min(part * size, heap.live.size))
    })
    and every address in 0..64 * heap.live.size {
      if heap.has(address) { @forwarding.leads(address, heap.new_address(address)) }
    }
}

pub proof fn totals_only_grow(heap: Survivors, from: Int, to: Int) {
  require from <= to
  claim heap.before(from).words <= heap.before(to).words
}

pub spec fn first_word(plan: Plan, part: Int) -> Int {
  64 * min(part * plan.grain.part_blocks, plan.live.size)
}

// Whether each part of the old heap has the bounds in the new one that its objects need.
pub spec fn Plan.has_bounds_for(self, heap: Survivors) -> Bool {
  size = @grain.part_blocks
  size > 0
    and @part_bounds.size == @live.size.ceil_div(size) + 1
    and every part, bound in @part_bounds {
      bound == 8 * heap.new_address(64 * min(part * size, @live.size))
    }
}

// Whether two heaps have the same header at each address that a plan takes to be live.
spec fn have_same_headers(a: Survivors, b: Survivors) -> Bool {
  a.live == b.live
    and identical(a.migration, b.migration)
    and a.bytes.size == b.bytes.size
    and every at in 0..a.bytes.size { a.bytes[at] == b.bytes[at] or not a.has(at / 8) }
}

proof fn totals_depend_on_headers(a: Survivors, b: Survivors, address: Int) {
  require have_same_headers(a, b)
  decreases address
  claim a.before(address) == b.before(address)

  if address > 0 {
    totals_depend_on_headers(a, b, address - 1)
    object = address - 1
    if a.has(object) {
      if 8 * object + 8 <= a.bytes.size {
        prove every at in 8 * object..8 * object + 8 { a.bytes[at] == b.bytes[at] }
      }
    }
  }
}

pub proof fn a_plan_depends_on_headers(plan: Plan, before: Memory, after: Memory) {
  spec a = plan.survivors(before.bytes)
  spec b = plan.survivors(after.bytes)

  require plan.is_right_for(before), before.objects == after.objects, have_same_headers(a, b)
  require identical(before.schema, after.schema)

  claim plan.is_right_for(after)

  prove every address in 0..=64 * plan.live.size { a.before(address) == b.before(address) } by {
    totals_depend_on_headers(a, b, address)
  }
}
