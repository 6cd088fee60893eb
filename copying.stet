// The pause: copies each live object into its new shape. It only reads the old heap, so abandoning
// the copy takes nothing more than dropping it.
//
// Each part of the heap is copied by itself, on any core. Its records are gathered in batches by
// type, and each of a recipe's writes is done for a whole batch. That makes each inner loop short,
// with no choice to make in it, and lets its cache misses overlap.
import bitset { BitSet }
import parallel
import ./adjustments { Adjustment }
import ./bitmaps { is_rest }
import ./conversions { Conversion }
import ./copies { Original, Succession, Upgrade }
import ./failures { Unconvertible, misfit_at, unconvertible }
import ./forwarding { Forwarding }
import ./meanings { a_field_fits_its_kind, byte_at, holds, loading_four_bytes, updated }
import ./memory { Address, Header, Memory, block_words, first_row_of, header_at, load_bits }
import ./memory { object_words, prefetch_block, start_of, store_bits, word_size }
import ./misfits { copied_values_fit, first_misfit }
import ./numbers { Kind }
import ./planning { Plan, blocks_between, first_object, first_word, next_object }
import ./planning { totals_only_grow }
import ./recipes { Piece, Recipe, Writes, widest_piece }
import ./recipes { Link, are_numbered, are_recipes, are_right, leaves, right_bytes_make_a_row }

part proofs/writes, proofs/copying

// These many rows should stay in the first-level cache from one write to the next.
const batch_size = 64
const array_batch_size = 512

// A record's old address, and its distance in words from the start of its part of the new heap.
type Move { from: Address = 0, to: u32 = 0 }
type Batch { count: Size = 0, moves: [Move; batch_size] = [Move {}; batch_size] }

// A value didn't fit, somewhere in this part.
type PartRefused { part: Int }
type Refused {}

// Returns the upgraded heap's bytes, and the address of each object in it.
pub fn copy_live(memory: Memory, plan: Plan) -> (List<u8>, BitSet) fails Unconvertible {
  spec upgrade = plan.upgrade_of(memory)
  spec misfits = plan.misfits(memory.bytes)
  proved require plan.migration.is_sound_for(memory.schema.shapes), plan.is_right_for(memory)
  claim if succeeds {
    result.0.size == plan.cost.new_heap_bytes
      and upgrade.has_copies(0, 64 * plan.live.size, result.0, 0)
  }

  claim if fails problem { problem.is_true(memory, plan.migration) }
  claim if succeeds { misfits.is_empty() }
  claim if fails problem { problem.is_for_first(memory, plan.migration, misfits) }

  var space = List.filled(plan.cost.new_heap_bytes, u8(0))
  var starts = List.filled(blocks_between(0, space.size), u64(0))
  var first: Size = 0
  bounds = plan.part_bounds[..]
  while first < bounds.size - 1 {
    // The parts so far have their copies, which later parts leave alone.
    invariant first < bounds.size
      and upgrade.has_copies(0, first_word(plan, first), space[..bounds[first]], 0)
    invariant not misfits.are_in(0, first_word(plan, first))

    end = min(first + plan.grain.parts_at_once, bounds.size - 1)
    spec before = space
    starts_by_part = copy_parts(
      memory.bytes,
      plan,
      first,
      end,
      edit space[bounds[first]..bounds[end]],
      proof_only(upgrade),
    ) catch refused {
      // The cost counts on the path, and the search for it, having this memory.
      space = []
      starts = []
      (from, to) = (plan.first_block(refused.part), plan.first_block(refused.part + 1))
      place = first_misfit(memory.bytes, plan.recipes, plan.live, from, to)
        else panic("a part is only refused for a value that doesn't fit")

      // The earlier parts were copied, so the first misfit in this one is the first of all.
      misfit = misfit_at(memory, plan.recipes, place, proof_only(plan.migration))
      fail unconvertible(memory, plan.migration, plan.live, place.object, :does_not_fit(misfit))
    }

    proof joining_copies(
      upgrade,
      0,
      first_word(plan, first),
      first_word(plan, end),
      0,
      before[..bounds[first]],
      space[bounds[first]..bounds[end]],
      space[..bounds[end]],
    )
    for k, bits in starts_by_part {
      block = bounds[first + k] / word_size / block_words
      for i, edit word in starts[block..block + bits.size] { word |= bits[i] }
    }

    first = end
  }

  (space, BitSet.of_words(starts))
}

// Copies the parts `first..end` on all cores, into the `space` that's theirs. This divides them by
// hand, since a proof can't follow `parallel.map_parts`.
fn copy_parts(
  bytes: [u8],
  plan: Plan,
  first: Size,
  end: Size,
  edit space: [u8],
  upgrade: ProofOnly<Upgrade>,
) -> List<List<u64>> fails PartRefused {
  require first < end
  decreases end - first
  spec origin = upgrade.heap.new_address(first_word(plan, first))
  proved require is_ready(upgrade, bytes, plan), end < plan.part_bounds.size
  proved require space.size == plan.part_bounds[end] - plan.part_bounds[first]
  claim if succeeds {
    upgrade.has_copies(first_word(plan, first), first_word(plan, end), space, origin)
      and not plan.misfits(bytes).are_in(first_word(plan, first), first_word(plan, end))
  }

  claim if fails refused {
    first <= refused.part < end
      and not plan.misfits(bytes).are_in(first_word(plan, first), first_word(plan, refused.part))
  }

  if end == first + 1 {
    starts = copy_part(bytes, plan, first, edit space, upgrade) catch _ {
      fail PartRefused { part: first }
    }

    proof copied_values_fit(
      upgrade,
      plan.recipes,
      first_word(plan, first),
      first_word(plan, end),
      space,
      origin,
    )
    return [starts]
  }

  middle = (first + end) / 2
  cut = plan.part_bounds[middle] - plan.part_bounds[first]
  var (starts, later) = space.edit_split(
    cut,
    (edit front, edit back) => parallel.both_complete(
      () => copy_parts(bytes, plan, first, middle, edit front, upgrade),
      () => copy_parts(bytes, plan, middle, end, edit back, upgrade),
    ),
  )

  proof joining_copies(
    upgrade,
    first_word(plan, first),
    first_word(plan, middle),
    first_word(plan, end),
    origin,
    space[..cut],
    space[cut..],
    space,
  )
  starts.append(later)
  starts
}

// Returns a bit for each new object's address, from the block where the part starts.
simd fn copy_part(
  bytes: [u8],
  plan: Plan,
  part: Size,
  edit space: [u8],
  upgrade: ProofOnly<Upgrade>,
) -> List<u64> fails Refused {
  spec job = Job {
    upgrade,
    recipes: plan.recipes,
    live_types: plan.live_types,
    from: first_word(plan, part),
    to: first_word(plan, part + 1),
  }

  proved require is_ready(upgrade, bytes, plan), part + 1 < plan.part_bounds.size
  proved require space.size == plan.part_bounds[part + 1] - plan.part_bounds[part]
  claim if succeeds { upgrade.has_copies(job.from, job.to, space, job.origin()) }

  proof if space.is_empty() { an_empty_part_has_no_objects(job) }
  if space.is_empty() { return [] }

  (live, recipes) = (plan.live[..], plan.recipes[..])
  start = plan.part_bounds[part]
  skipped = start / word_size % block_words
  var starts = List.filled(blocks_between(start, start + space.size), u64(0))
  var batches = List.filled(plan.live_types.size, Batch {}), to: Size = 0
  for block in plan.first_block(part)..plan.first_block(part + 1) {
    invariant job.has_reached(64 * block, batches, space) and 8 * to == job.offset(64 * block)

    prefetch_block(bytes, live, block)
    var left = live[block]
    proof first_object(upgrade.heap, block)
    proof skipping_dead_words(job, block, 0, left.trailing_zeros(), batches, space)
    while left != 0 {
      spec at = left.trailing_zeros()

      invariant is_rest(left, live[block], at) and (left == 0) == (at == 64)
      invariant job.has_reached(64 * block + at, batches, space)
        and 8 * to == job.offset(64 * block + at)

      proof next_object(upgrade.heap, block, left)
      object = u32(block * block_words + left.trailing_zeros())
      left &= left - 1
      starts[(skipped + to) / block_words] |= u64(1) << ((skipped + to) % block_words)
      space.prefetch(to * word_size + 512)
      to += copy_object(
        bytes,
        plan.forwarding,
        recipes,
        object,
        to,
        edit batches,
        edit space,
        proof_only(job),
      )
      proof skipping_dead_words(job, block, at + 1, left.trailing_zeros(), batches, space)
    }
  }

  for number, id in plan.live_types {
    invariant every batch in batches[..number] { batch.count == 0 }

    if batches[number].count == 0 { continue }
    flush(
      bytes,
      plan.forwarding,
      recipes,
      id,
      edit batches,
      edit space,
      proof_only(job),
      proof_only(job.to),
    )
  }

  proof after_every_object(job, batches, space)
  starts
}

// Copies an array to the word `to`, or adds a record to its type's batch. Returns its new size.
inline fn copy_object(
  bytes: [u8],
  forwarding: Forwarding,
  recipes: [Recipe?],
  object: Address,
  to: Size,
  edit batches: [Batch],
  edit space: [u8],
  job: ProofOnly<Job>,
) -> Size fails Refused {
  proved require job.is_on(bytes, forwarding, recipes), job.has_reached(object, batches, space)
  proved require object < job.to, job.upgrade.heap.has(object), 8 * to == job.offset(object)
  claim if succeeds {
    job.has_reached(object + 1, batches, space) and result == job.upgrade.heap.needs(object).words
  }

  header = header_at(bytes, object)
  recipe = recipes[header.type_id] else panic("a plan has no live object of a removed type")
  if header.rows != 1 {
    words = object_words(recipe.new_row_size, header.rows)
    spec before = space
    copy_array(
      bytes,
      forwarding,
      recipe,
      object,
      edit space[to * word_size..(to + words) * word_size],
      proof_only(job.types(object)),
    )
    proof after_an_array(job, object, batches, before, space)
    return words
  }

  edit batch = batches[recipe.number]
  batch.moves[batch.count] = Move { from: object, to: u32(to) }
  batch.count += 1
  is_full = batch.count == batch_size
  if is_full {
    flush(
      bytes,
      forwarding,
      recipes,
      header.type_id,
      edit batches,
      edit space,
      job,
      proof_only(object + 1),
    )
  }

  recipe.record_words
}

// Copies the records in one type's batch, and empties it.
simd fn flush(
  bytes: [u8],
  forwarding: Forwarding,
  recipes: [Recipe?],
  id: Size,
  edit batches: [Batch],
  edit space: [u8],
  job: ProofOnly<Job>,
  reached: ProofOnly<Int>,
) fails Refused {
  proved require job.is_on(bytes, forwarding, recipes), job.has_reached(reached, batches, space)
  claim if succeeds {
    job.has_reached(reached, batches, space)
      and recipes[id] is some(recipe)
      and is_emptied(old batches, batches, recipe.number)
  }

  recipe = recipes[id] else panic("a batch's type has a recipe")
  moves = batches[recipe.number].moves[..batches[recipe.number].count]
  spec rows = rows_of(moves, recipe.record.bytes.size)
  proof a_batch_is_apart(job, reached, id, recipe, batches, space)
  write_rows(bytes, forwarding, recipe.record, edit space, moves.size, i => {
    (start_of(moves[i].from), start_of(moves[i].to))
  }, proof_only(rows))

  batches[recipe.number].count = 0
  proof after_a_batch(job, reached, id, recipe, old batches, batches, old space, space)
}

// `space` is the new object's bytes.
simd fn copy_array(
  bytes: [u8],
  forwarding: Forwarding,
  recipe: Recipe,
  object: Address,
  edit space: [u8],
  types: ProofOnly<Succession>,
) fails Refused {
  spec original = Original { bytes, forwarding }
  proved require recipe.is_for(types.before, types.after, types.mapping)
  proved require 8 * object + 8 <= bytes.size,
    space.size >= 8 + bytes.load_le32(8 * object + 4) * recipe.new_row_size
  claim if succeeds { original.is_object(object, types, space, 0) }

  rows = header_at(bytes, object).rows
  old_size = recipe.old_row_size
  new_size = recipe.new_row_size
  space.store_le64(space.size - word_size, 0)  // The padding after the last row.
  store_bits(edit space, 0, word_size, Header { type_id: recipe.type_id, rows }.bits())
  spec headed = space

  // Rows that have lost all their fields take no work, however many there are, so both ways skip
  // them.
  if recipe.is_verbatim and new_size > 0 {
    from = first_row_of(object)
    size = new_size * rows
    space[word_size..word_size + size].copy_from(bytes[from..from + size])

    // Each byte of such a row only moves, so one copy does them all.
    proof verbatim_rows(original, object, recipe, rows, space)
  } else if new_size > 0 {
    var first = 0
    while first < rows {
      // The header stays, and the rows so far are done.
      invariant 0 <= first <= rows, space.size == headed.size, space[..8] == headed[..8]
      invariant have_rows(original, object, recipe, first, space)

      from = start_of(object) + first * old_size
      to = word_size + first * new_size
      count = min(rows - first, array_batch_size)
      spec batch = rows_in_turn(from, old_size, to, new_size, count)
      spec before = space
      proof rows_in_turn_are_apart(from, old_size, first, new_size, count, rows, space.size)
      write_rows(bytes, forwarding, recipe.row, edit space, count, i => {
        (from + i * old_size, to + i * new_size)
      }, proof_only(batch))

      proof more_rows(original, object, recipe, first, count, before, space)
      first += count
    }
  }

  proof rows_make_an_object(original, object, types, recipe, rows, space)
}

// Does the writes for `count` rows. `place` gives a row's offsets in `bytes` and in `space`.
inline fn write_rows(
  bytes: [u8],
  forwarding: Forwarding,
  writes: Writes,
  edit space: [u8],
  count: Size,
  place: fn(Size) -> (Size, Size),
  rows: ProofOnly<Rows>,
) fails Refused {
  spec original = Original { bytes, forwarding }
  proved require rows.size == writes.bytes.size, rows.are_apart(count, space.size)
  proved require every i in 0..count {
    if place(i) returns (from, to) { from == rows.from[i] and to == rows.to[i] }
  }

  claim if succeeds { rows.are_written(writes, original, old space, space) }

  for link in writes.links {
    from = link.from
    for i in 0..count { forwarding.prefetch(bytes.load_le32(place(i).0 + from)) }
  }

  proof before_any_write(rows, writes, original, space)
  for done, piece in writes.pieces {
    invariant rows.are_done(writes, done, 0, 0, original, old space, space)

    spec before = space
    match piece.size {
      1 => carry<1>(bytes, piece, edit space, count, place, rows)
      2 => carry<2>(bytes, piece, edit space, count, place, rows)
      4 => carry<4>(bytes, piece, edit space, count, place, rows)
      8 => carry<8>(bytes, piece, edit space, count, place, rows)
      16 => carry<16>(bytes, piece, edit space, count, place, rows)
      else => carry<widest_piece>(bytes, piece, edit space, count, place, rows)
    }

    proof after_a_piece(rows, writes, done, original, old space, before, space)
  }

  source: ProofOnly<Original> = proof_only(original)
  for done, conversion in writes.conversions {
    invariant rows.are_done(writes, writes.pieces.size, done, 0, original, old space, space)

    spec before = space

    // For speed, a field with no adjustment gets a loop that doesn't look for one.
    if conversion.adjustment.is_empty() {
      conversion.change.specialize(change => {
        convert_field(bytes, conversion, edit space, count, place, rows, source, bits => {
          conversion.new_bits_by(change, bits)
        })
      })
    } else {
      convert_field(bytes, conversion, edit space, count, place, rows, source, bits => {
        conversion.new_bits(bits)
      })
    }

    proof after_a_conversion(rows, writes, done, original, old space, before, space)
  }

  for done, link in writes.links {
    invariant rows.are_done(
      writes,
      writes.pieces.size,
      writes.conversions.size,
      done,
      original,
      old space,
      space,
    )

    redirect(bytes, forwarding, link, edit space, count, place, rows)
  }
}

inline fn carry<n>(
  bytes: [u8],
  piece: Piece,
  edit space: [u8],
  count: Size,
  place: fn(Size) -> (Size, Size),
  rows: ProofOnly<Rows>,
) {
  proved require piece.size == n, piece.is_within(rows.size), rows.are_apart(count, space.size)
  proved require every i in 0..count {
    if place(i) returns (from, to) { from == rows.from[i] and to == rows.to[i] }
  }

  claim rows.change_only(count, piece.to, n, old space, space)
  claim rows.have_piece(count, bytes, piece, space)

  from = piece.from
  to = piece.to
  var keep = [u8(0); n], fill = [u8(0); n]
  for k in 0..n { (keep[k], fill[k]) = (piece.keep[k], piece.fill[k]) }
  for i in 0..count {
    // The rows so far have this piece, and nothing else has changed.
    invariant rows.change_only(i, piece.to, n, old space, space)
    invariant rows.have_piece(i, bytes, piece, space)

    spec before = space
    (old_row, new_row) = place(i)
    mask<n>(
      bytes[old_row + from..old_row + from + n],
      keep,
      fill,
      edit space[new_row + to..new_row + to + n],
    )
    proof one_more_row(rows, i, to, n, old space, before, space)
  }
}

inline fn mask<n>(source: [u8], keep: [u8; n], fill: [u8; n], edit target: [u8]) {
  proved require source.size == n, target.size == n
  claim every k in 0..n { target[k] == (source[k] & keep[k]) | fill[k] }

  var lanes = [u8(0); n]
  for k in 0..n { lanes[k] = (source[k] & keep[k]) | fill[k] }
  for k in 0..n { target[k] = lanes[k] }
}

inline fn convert_field(
  bytes: [u8],
  conversion: Conversion,
  edit space: [u8],
  count: Size,
  place: fn(Size) -> (Size, Size),
  rows: ProofOnly<Rows>,
  original: ProofOnly<Original>,
  apply: fn(u64) -> u64?,
) fails Refused {
  proved require original.bytes == bytes,
    conversion.is_sound(),
    conversion.to + conversion.kind.size <= rows.size,
    rows.are_apart(count, space.size)
  proved require every i in 0..count {
    if place(i) returns (from, to) { from == rows.from[i] and to == rows.to[i] }
  }

  proved require every bits: u64 {
    if bits <= conversion.field.kind.mask() and apply(bits) returns found {
      found == updated(conversion.field.kind, conversion.kind, conversion.adjustment, bits)
    }
  }

  claim if succeeds {
    rows.change_only(count, conversion.to, conversion.kind.size, old space, space)
      and rows.have_field(
        count, original, conversion.from, conversion.field.kind, conversion.to, conversion.kind,
        conversion.adjustment, space,
      )
  }

  (from, old_size, to, new_size) =
    (conversion.from, conversion.field.kind.size, conversion.to, conversion.kind.size)
  for i in 0..count {
    // The rows so far have this field.
    invariant rows.have_field(
      i, original, from, conversion.field.kind, to, conversion.kind, conversion.adjustment, space,
    )

    (old_row, new_row) = place(i)
    proof a_field_fits_its_kind(bytes, old_row + from, conversion.field.kind)
    bits = apply(load_bits(bytes, old_row + from, old_size)) else fail Refused {}
    spec before = space
    store_bits(edit space, new_row + to, new_size, bits)
    proof one_more_row(rows, i, to, new_size, old space, before, space)
  }
}

inline fn redirect(
  bytes: [u8],
  forwarding: Forwarding,
  link: Link,
  edit space: [u8],
  count: Size,
  place: fn(Size) -> (Size, Size),
  rows: ProofOnly<Rows>,
) {
  spec original = Original { bytes, forwarding }
  proved require link.to + 4 <= rows.size, rows.are_apart(count, space.size)
  proved require every i in 0..count {
    if place(i) returns (from, to) { from == rows.from[i] and to == rows.to[i] }
  }

  claim rows.change_only(count, link.to, 4, old space, space)
  claim rows.have_field(count, original, link.from, :ref, link.to, :ref, Adjustment(), space)

  from = link.from
  to = link.to
  for i in 0..count {
    (old_row, new_row) = place(i)
    target = bytes.load_le32(old_row + from)
    proof loading_four_bytes(bytes, old_row + from)
    spec before = space
    store_bits(edit space, new_row + to, 4, forwarding.new_address(target))
    proof one_more_row(rows, i, to, 4, old space, before, space)
  }
}
