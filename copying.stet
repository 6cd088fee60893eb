// The pause: copies each live object into its new shape. It only reads the old heap, so abandoning
// the copy takes nothing more than dropping it.
//
// Each part of the heap is copied by itself, on any core. Its records are gathered in batches by
// type, and each step of a recipe is done for a whole batch. That makes each inner loop short, with
// no choice to make in it, and lets its cache misses overlap.
import bitset { BitSet }
import parallel
import ./failures { Misfit, Unconvertible, unconvertible }
import ./forwarding { Forwarding }
import ./memory { Address, Header, Memory, block_words, first_row_of, header_at, load_bits }
import ./memory { object_words, prefetch_block, start_of, store_bits, word_size }
import ./planning { Plan, blocks_between }
import ./recipes { Conversion, Piece, Recipe, Steps, recipes_for, widen_float, widest_piece }

// These many rows should stay in the first-level cache from one step to the next.
const batch_size = 64
const array_batch_size = 512

// A record's old address, and its distance in words from the start of its part of the new heap.
type Move { from: Address = 0, to: u32 = 0 }
type Batch { count: Size = 0, moves: [Move; batch_size] = [Move {}; batch_size] }

// A value didn't fit, somewhere in this part.
type PartRefused { part: Int }
type Refused {}

// Returns the upgraded heap's bytes, and the address of each object in it.
pub fn copy_live(memory: Memory, plan: Plan) -> (List<u8>, BitSet) fails Unconvertible {
  proved require plan.migration.is_sound_for(memory.schema.shapes)
  claim if succeeds { result.0.size == plan.cost.new_heap_bytes }

  recipes = recipes_for(memory.schema.shapes, plan.migration)
  var space = List.filled(plan.cost.new_heap_bytes, u8(0))
  var starts = List.filled(blocks_between(0, space.size), u64(0))
  for first in 0..plan.part_bounds.size - 1 by plan.grain.parts_at_once {
    bounds = plan.part_bounds[first..].first_items(plan.grain.parts_at_once + 1)
    starts_by_part = parallel.map_parts(edit space, bounds, (k, edit to) => {
      part = first + k
      copy_part(memory.bytes, plan, recipes, part, edit to) catch _ { fail PartRefused { part } }
    }) catch refused {
      space = []  // The search for a path needs memory of its own.
      fail first_misfit(memory, plan, recipes, refused.part)
    }

    for k, bits in starts_by_part {
      block = bounds[k] / word_size / block_words
      for i, edit word in starts[block..block + bits.size] { word |= bits[i] }
    }
  }

  (space, BitSet.of_words(starts))
}

// Returns a bit for each new object's address, from the block where the part starts.
simd fn copy_part(
  bytes: [u8],
  plan: Plan,
  recipes: [Recipe?],
  part: Int,
  edit space: [u8],
) -> List<u64> fails Refused {
  if space.is_empty() { return [] }

  live = plan.live[..]
  start = plan.part_bounds[part]
  skipped = start / word_size % block_words
  var starts = List.filled(blocks_between(start, start + space.size), u64(0))
  var batches = List.filled(recipes.size, Batch {}), to: Size = 0
  for block in plan.first_block(part)..plan.first_block(part + 1) {
    prefetch_block(bytes, live, block)
    var left = live[block]
    while left != 0 {
      object = u32(block * block_words + left.trailing_zeros())
      left &= left - 1
      header = header_at(bytes, object)
      recipe = recipes[header.type_id] else panic("a plan has no live object of a removed type")
      starts[(skipped + to) / block_words] |= u64(1) << ((skipped + to) % block_words)
      space.prefetch(to * word_size + 512)
      if header.rows != 1 {
        end = to + object_words(recipe.new_row_size, header.rows)
        copy_array(
          bytes,
          plan.forwarding,
          recipe,
          object,
          edit space[to * word_size..end * word_size],
        )
        to = end
        continue
      }

      edit batch = batches[header.type_id]
      batch.moves[batch.count] = Move { from: object, to: u32(to) }
      batch.count += 1
      to += recipe.record_words
      if batch.count == batch_size {
        copy_records(bytes, plan.forwarding, recipe.record, batch.moves, edit space)
        batch.count = 0
      }
    }
  }

  for id, batch in batches {
    if batch.count > 0 and recipes[id] is some(recipe) {
      copy_records(bytes, plan.forwarding, recipe.record, batch.moves[..batch.count], edit space)
    }
  }

  starts
}

simd fn copy_records(
  bytes: [u8],
  forwarding: Forwarding,
  steps: Steps,
  moves: [Move],
  edit space: [u8],
) fails Refused {
  convert(bytes, forwarding, steps, edit space, moves.size, i => {
    (start_of(moves[i].from), start_of(moves[i].to))
  })
}

// `space` is the new object's bytes.
simd fn copy_array(
  bytes: [u8],
  forwarding: Forwarding,
  recipe: Recipe,
  object: Address,
  edit space: [u8],
) fails Refused {
  rows = header_at(bytes, object).rows
  old_size = recipe.old_row_size
  new_size = recipe.new_row_size
  space.store_le64(space.size - word_size, 0)  // The padding after the last row.
  space.store_le64(0, Header { type_id: recipe.type_id, rows }.bits())

  // Rows that have lost all their fields take no work, however many there are.
  if new_size == 0 { return }
  if recipe.is_verbatim {
    from = first_row_of(object)
    size = new_size * rows
    space[word_size..word_size + size].copy_from(bytes[from..from + size])
    return
  }

  for first in 0..Int(rows) by array_batch_size {
    from = start_of(object) + first * old_size
    to = word_size + first * new_size
    convert(bytes, forwarding, recipe.row, edit space, min(rows - first, array_batch_size), i => {
      (from + i * old_size, to + i * new_size)
    })
  }
}

// Does the steps for `count` rows. `place` gives a row's offsets in `bytes` and in `space`.
inline fn convert(
  bytes: [u8],
  forwarding: Forwarding,
  steps: Steps,
  edit space: [u8],
  count: Size,
  place: fn(Size) -> (Size, Size),
) fails Refused {
  for link in steps.links {
    from = link.from
    for i in 0..count { forwarding.prefetch(bytes.load_le32(place(i).0 + from)) }
  }

  for piece in steps.pieces {
    match piece.size {
      1 => carry<1>(bytes, piece, edit space, count, place)
      2 => carry<2>(bytes, piece, edit space, count, place)
      4 => carry<4>(bytes, piece, edit space, count, place)
      8 => carry<8>(bytes, piece, edit space, count, place)
      16 => carry<16>(bytes, piece, edit space, count, place)
      else => carry<widest_piece>(bytes, piece, edit space, count, place)
    }
  }

  for step in steps.conversions {
    match step.change {
      :cast(cast) => change(bytes, step, edit space, count, place, bits => cast.apply(bits))
      :widen_float => change(bytes, step, edit space, count, place, bits => widen_float(bits))
      :convert => change(bytes, step, edit space, count, place, bits => step.apply(bits))
    }
  }

  for link in steps.links {
    from = link.from
    to = link.to
    for i in 0..count {
      (old_row, new_row) = place(i)
      space.store_le32(new_row + to, forwarding.new_address(bytes.load_le32(old_row + from)))
    }
  }
}

inline fn carry<n>(
  bytes: [u8],
  piece: Piece,
  edit space: [u8],
  count: Size,
  place: fn(Size) -> (Size, Size),
) {
  from = piece.from
  to = piece.to
  var keep = [u8(0); n], fill = [u8(0); n]
  for k in 0..n { (keep[k], fill[k]) = (piece.keep[k], piece.fill[k]) }
  for i in 0..count {
    (old_row, new_row) = place(i)
    source = bytes[old_row + from..old_row + from + n]
    edit target = space[new_row + to..new_row + to + n]
    var lanes = [u8(0); n]
    for k in 0..n { lanes[k] = (source[k] & keep[k]) | fill[k] }
    for k in 0..n { target[k] = lanes[k] }
  }
}

inline fn change(
  bytes: [u8],
  step: Conversion,
  edit space: [u8],
  count: Size,
  place: fn(Size) -> (Size, Size),
  apply: fn(u64) -> u64?,
) fails Refused {
  (from, old_size, to, new_size) = (step.from, step.field.kind.size, step.to, step.kind.size)
  for i in 0..count {
    (old_row, new_row) = place(i)
    bits = apply(load_bits(bytes, old_row + from, old_size)) else fail Refused {}
    store_bits(edit space, new_row + to, new_size, bits)
  }
}

// Goes over a part that was refused, one value at a time, to find the first that doesn't fit.
fn first_misfit(memory: Memory, plan: Plan, recipes: [Recipe?], part: Int) -> Unconvertible {
  for word in plan.first_block(part) * block_words..plan.first_block(part + 1) * block_words {
    if (plan.live[word / block_words] >> (word % block_words)) & 1 == 0 { continue }
    if misfit_in(memory.bytes, recipes, u32(word)) is some(misfit) {
      return unconvertible(memory, plan.migration, u32(word), :does_not_fit(misfit))
    }
  }

  panic("a part is only refused for a value that doesn't fit")
}

fn misfit_in(bytes: [u8], recipes: [Recipe?], object: Address) -> Misfit? {
  header = header_at(bytes, object)
  recipe = recipes[header.type_id] else panic("a plan has no live object of a removed type")
  if recipe.row.conversions.is_empty() { return none }

  for row in 0..header.rows {
    for step in recipe.row.conversions {
      at = start_of(object) + row * recipe.old_row_size + step.from
      bits = load_bits(bytes, at, step.field.kind.size)
      if step.apply(bits) is none {
        value = step.value_of(bits)
        return Misfit { field: step.field.name, row: u32(row), value, kind: step.kind }
      }
    }
  }

  none
}
