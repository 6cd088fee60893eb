// Why copying objects in batches, and parts side by side, gives each live object a true copy.
part of copying

// Whether these first rows of an array have their bytes.
spec fn have_rows(
  original: Original,
  object: Int,
  recipe: Recipe,
  count: Int,
  space: [u8],
) -> Bool {
  every row in 0..count {
    are_right(
      recipe.row.bytes,
      original,
      8 * object + row * recipe.old_row_size,
      space,
      8 + row * recipe.new_row_size,
    )
  }
}

proof fn verbatim_rows(original: Original, object: Int, recipe: Recipe, count: Int, space: [u8]) {
  spec size = recipe.new_row_size

  require recipe.old_row_size == size, recipe.row.bytes.size == size, 8 + count * size <= space.size
  require every at, byte in recipe.row.bytes { byte is :moved(from) and from == 8 + at }
  require every at in 8..8 + count * size { space[at] == byte_at(original.bytes, 8 * object + at) }

  claim have_rows(original, object, recipe, count, space)
}

proof fn rows_in_turn_are_apart(
  from: Int,
  old_size: Int,
  first: Int,
  size: Int,
  count: Int,
  total: Int,
  room: Int,
) {
  require size >= 0, first >= 0, count >= 0, first + count <= total, 8 + total * size <= room
  claim rows_in_turn(from, old_size, 8 + first * size, size, count).are_apart(count, room)
}

proof fn more_rows(
  original: Original,
  object: Int,
  recipe: Recipe,
  first: Int,
  count: Int,
  before: [u8],
  after: [u8],
) {
  spec (old_size, size) = (recipe.old_row_size, recipe.new_row_size)
  spec batch = rows_in_turn(8 * object + first * old_size, old_size, 8 + first * size, size, count)

  require first >= 0, count >= 0, recipe.row.bytes.size == size, before.size >= 8
  require have_rows(original, object, recipe, first, before),
    batch.are_written(recipe.row, original, before, after)

  claim have_rows(original, object, recipe, first + count, after), after[..8] == before[..8]

  prove every row in 0..first + count {
    are_right(recipe.row.bytes, original, 8 * object + row * old_size, after, 8 + row * size)
  } by {
    if row < first {} else { prove batch.from[row - first] == 8 * object + row * old_size }
  }
}

proof fn rows_make_an_object(
  original: Original,
  object: Int,
  types: Succession,
  recipe: Recipe,
  count: u32,
  space: [u8],
) {
  require recipe.is_for(types.before, types.after, types.mapping),
    have_rows(original, object, recipe, count, space)
  require 0 <= 8 * object <= original.bytes.size - 8,
    count == original.bytes.load_le32(8 * object + 4)
  require holds(space, 0, 8, u64(recipe.type_id) | (u64(count) << 32))
  claim original.is_object(object, types, space, 0)

  prove every row in 0..count {
    original.is_row(
      8 * object + 8 + row * types.before.row_size,
      types.after,
      types.mapping,
      space,
      8 + row * types.after.row_size,
    )
  } by {
    right_bytes_make_a_row(
      recipe.row.bytes,
      0,
      types.after,
      types.mapping,
      original,
      8 * object + row * recipe.old_row_size,
      space,
      8 + row * recipe.new_row_size,
    )
  }
}

// Whether `size` bytes are the same in two places.
spec fn are_same(a: [u8], a_start: Int, b: [u8], b_start: Int, size: Int) -> Bool {
  0 <= a_start <= a.size - size
    and 0 <= b_start <= b.size - size
    and every at in b_start..b_start + size { b[at] == a[at - b_start + a_start] }
}

// A copy stays true wherever its own bytes are, whatever is around them.
proof fn a_copy_is_its_bytes(
  upgrade: Upgrade,
  object: Int,
  a: [u8],
  a_start: Int,
  b: [u8],
  b_start: Int,
) {
  require upgrade.is_copy(object, a, a_start),
    are_same(a, a_start, b, b_start, 8 * upgrade.heap.needs(object).words)
  claim upgrade.is_copy(object, b, b_start)

  if upgrade.succession(object) is some(types) {
    count = upgrade.heap.bytes.load_le32(8 * object + 4)
    size = types.after.row_size

    prove every row in 0..count {
      upgrade.original().is_row(
        8 * object + 8 + row * types.before.row_size,
        types.after,
        types.mapping,
        b,
        b_start + 8 + row * size,
      )
    }
  }
}

spec fn is_ready(upgrade: Upgrade, bytes: [u8], plan: Plan) -> Bool {
  identical(upgrade.heap, plan.survivors(bytes))
    and identical(upgrade.forwarding, plan.forwarding)
    and plan.has_bounds_for(upgrade.heap)
    and are_recipes(plan.recipes, upgrade.shapes, plan.migration)
    and are_numbered(plan.recipes, plan.live_types)
}

// The copying of one part, whose old addresses are `from..to`.
spec data Job {
  upgrade: Upgrade,
  recipes: List<Recipe?>,
  live_types: List<u32>,
  from: Int,
  to: Int,
}

spec fn Job.is_on(self, bytes: [u8], forwarding: Forwarding, recipes: [Recipe?]) -> Bool {
  identical(@upgrade.original(), Original { bytes, forwarding })
    and identical(@recipes, recipes)
    and are_recipes(@recipes, @upgrade.shapes, @upgrade.heap.migration)
    and are_numbered(@recipes, @live_types)
}

spec fn Job.origin(self) -> Int { @upgrade.heap.new_address(@from) }

// Where an object goes, in the part's own bytes.
spec fn Job.offset(self, object: Int) -> Int { 8 * (@upgrade.heap.new_address(object) - @origin()) }

spec fn Job.is_copied(self, object: Int, space: [u8]) -> Bool {
  @upgrade.is_copy(object, space, @offset(object))
}

spec fn Job.is_record(self, object: Int, id: Int) -> Bool {
  bytes = @upgrade.heap.bytes
  @upgrade.heap.has(object)
    and 8 * object + 8 <= bytes.size
    and bytes.load_le32(8 * object) == id
    and bytes.load_le32(8 * object + 4) == 1
}

// Whether a batch has records of its type that were reached, in order, with their places.
spec fn Job.is_batch(self, reached: Int, id: Int, batch: Batch) -> Bool {
  batch.count <= batch_size
    and (every i in 0..batch.count {
      move = batch.moves[i]
      @from <= move.from < reached
        and @is_record(move.from, id)
        and 8 * move.to == @offset(move.from)
    })
    and every j in 0..batch.count {
      every i in 0..j { batch.moves[i].from < batch.moves[j].from }
    }
}

spec fn Batch.has(self, object: Int) -> Bool {
  any i in 0..min(@count, batch_size) { @moves[i].from == object }
}

// Whether each live object before this address is copied, or is waiting in a batch.
spec fn Job.has_reached(self, reached: Int, batches: [Batch], space: [u8]) -> Bool {
  opaque

  @from <= reached <= @to
    and space.size == @offset(@to)
    and batches.size == @live_types.size
    and (every number, batch in batches { @is_batch(reached, @live_types[number], batch) })
    and every object in @from..reached {
      if @upgrade.heap.has(object) {
        @is_copied(object, space) or any batch in batches { batch.has(object) }
      }
    }
}

// A live object's place ends before that of any later one starts.
proof fn places_are_in_order(job: Job, object: Int, later: Int) {
  require job.upgrade.heap.has(object), job.from <= object < later
  claim 0 <= job.offset(object),
    job.offset(object) + 8 * job.upgrade.heap.needs(object).words <= job.offset(later)

  totals_only_grow(job.upgrade.heap, job.from, object)
}

proof fn an_empty_part_has_no_objects(job: Job) {
  require job.offset(job.to) == 0
  claim every object in job.from..job.to { not job.upgrade.heap.has(object) } by {
    places_are_in_order(job, object, job.to)
  }
}

proof fn skipping_dead_words(
  job: Job,
  block: Int,
  from: Int,
  to: Int,
  batches: [Batch],
  space: [u8],
) {
  require 0 <= block < job.upgrade.heap.live.size, 0 <= from <= to <= 64, 64 * block + 64 <= job.to
  require job.has_reached(64 * block + from, batches, space)
  require every k in from..to { not has_bit(job.upgrade.heap.live[block], k) }
  claim job.has_reached(64 * block + to, batches, space)
}

spec fn Job.types(self, object: Int) -> Succession {
  require @upgrade.succession(object) is not none

  @upgrade.succession(object) else never
}

proof fn after_an_array(job: Job, object: Int, batches: [Batch], before: [u8], after: [u8]) {
  spec start = job.offset(object)
  spec end = start + 8 * job.upgrade.heap.needs(object).words

  require job.has_reached(object, batches, before), object < job.to, job.upgrade.heap.has(object)
  require 0 <= start, end <= after.size, differ_only_in(before, after, start, end)
  require job.upgrade.succession(object) is some(types)
    and job.upgrade.original().is_object(object, types, after[start..end], 0)

  claim job.has_reached(object + 1, batches, after)

  a_copy_is_its_bytes(job.upgrade, object, after[start..end], 0, after, start)
  prove every earlier in job.from..object {
    if job.upgrade.heap.has(earlier) and job.is_copied(earlier, before) {
      job.is_copied(earlier, after)
    }
  } by {
    places_are_in_order(job, earlier, object)
    a_copy_is_its_bytes(
      job.upgrade,
      earlier,
      before,
      job.offset(earlier),
      after,
      job.offset(earlier),
    )
  }
}

spec fn Job.has_recipe(self, id: Int, recipe: Recipe) -> Bool {
  are_recipes(@recipes, @upgrade.shapes, @upgrade.heap.migration)
    and 0 <= id < @recipes.size
    and @recipes[id] is some(found)
    and identical(found, recipe)
    and recipe.number < @live_types.size
    and @live_types[recipe.number] == id
}

proof fn a_record_has_its_size(job: Job, object: Int, id: Int, recipe: Recipe) {
  require job.has_recipe(id, recipe), job.is_record(object, id)
  claim 8 * job.upgrade.heap.needs(object).words == recipe.record.bytes.size
}

proof fn a_batch_is_apart(
  job: Job,
  reached: Int,
  id: Int,
  recipe: Recipe,
  batches: [Batch],
  space: [u8],
) {
  require job.has_reached(reached, batches, space),
    job.has_recipe(id, recipe),
    recipe.number < batches.size,
    batches[recipe.number].count <= batch_size

  spec moves = batches[recipe.number].moves[..batches[recipe.number].count]
  spec size = recipe.record.bytes.size
  claim rows_of(moves, size).are_apart(moves.size, space.size)

  prove every move in moves { 8 * move.to + size <= space.size } by {
    places_are_in_order(job, move.from, job.to)
  }

  prove every j in 0..moves.size {
    every i in 0..j { 8 * moves[i].to + size <= 8 * moves[j].to }
  } by {
    a_record_has_its_size(job, moves[i].from, id, recipe)
  }
}

spec fn is_emptied(before: [Batch], after: [Batch], number: Int) -> Bool {
  after.size == before.size and every other, batch in after {
    if other == number { batch.count == 0 } else { identical(batch, before[other]) }
  }
}

proof fn right_bytes_make_a_record(job: Job, object: Int, id: Int, recipe: Recipe, space: [u8]) {
  spec original = job.upgrade.original()

  require job.has_recipe(id, recipe), job.is_record(object, id)
  require are_right(recipe.record.bytes, original, 8 * object, space, job.offset(object))

  claim job.is_copied(object, space)

  types = job.types(object)
  right_bytes_make_a_row(
    recipe.record.bytes,
    8,
    types.after,
    types.mapping,
    original,
    8 * object,
    space,
    job.offset(object),
  )

  prove original.is_object(object, types, space, job.offset(object))
}

// Copying a batch leaves alone each copy that isn't in it.
proof fn a_batch_spares_others(
  job: Job,
  reached: Int,
  id: Int,
  recipe: Recipe,
  batch: Batch,
  object: Int,
  before: [u8],
  after: [u8],
) {
  require job.has_recipe(id, recipe),
    job.is_batch(reached, id, batch),
    before.size == job.offset(job.to)

  spec moves = batch.moves[..batch.count]
  spec rows = rows_of(moves, recipe.record.bytes.size)

  require after.size == before.size,
    every at in 0..after.size { rows.cover(at) or after[at] == before[at] }
  require job.from <= object < job.to,
    job.upgrade.heap.has(object),
    not batch.has(object),
    job.is_copied(object, before)

  claim job.is_copied(object, after)

  start = job.offset(object)
  end = start + 8 * job.upgrade.heap.needs(object).words
  places_are_in_order(job, object, job.to)
  prove every i in 0..moves.size { rows.to[i] + rows.size <= start or end <= rows.to[i] } by {
    other = batch.moves[i].from
    a_record_has_its_size(job, other, id, recipe)
  }

  a_copy_is_its_bytes(job.upgrade, object, before, start, after, start)
}

proof fn after_a_batch(
  job: Job,
  reached: Int,
  id: Int,
  recipe: Recipe,
  full: [Batch],
  emptied: [Batch],
  before: [u8],
  after: [u8],
) {
  require job.has_reached(reached, full, before),
    job.has_recipe(id, recipe),
    recipe.number < full.size,
    full[recipe.number].count <= batch_size

  spec moves = full[recipe.number].moves[..full[recipe.number].count]
  spec rows = rows_of(moves, recipe.record.bytes.size)

  require rows.are_written(recipe.record, job.upgrade.original(), before, after),
    is_emptied(full, emptied, recipe.number)

  claim job.has_reached(reached, emptied, after)

  prove every i in 0..moves.size { job.is_copied(full[recipe.number].moves[i].from, after) } by {
    right_bytes_make_a_record(job, moves[i].from, id, recipe, after)
  }

  prove every object in job.from..reached {
    if job.upgrade.heap.has(object) {
      job.is_copied(object, after) or any batch in emptied { batch.has(object) }
    }
  } by {
    if not full[recipe.number].has(object) and job.is_copied(object, before) {
      a_batch_spares_others(job, reached, id, recipe, full[recipe.number], object, before, after)
    }
  }
}

proof fn after_every_object(job: Job, batches: [Batch], space: [u8]) {
  require job.has_reached(job.to, batches, space), every batch in batches { batch.count == 0 }
  claim job.upgrade.has_copies(job.from, job.to, space, job.origin())
}

// The copies of two ranges of objects, side by side, are those of both.
proof fn joining_copies(
  upgrade: Upgrade,
  from: Int,
  middle: Int,
  to: Int,
  origin: Int,
  front: [u8],
  back: [u8],
  both: [u8],
) {
  spec heap = upgrade.heap

  require from <= middle <= to, origin <= heap.new_address(from), both == front + back
  require front.size == 8 * (heap.new_address(middle) - origin),
    both.size == 8 * (heap.new_address(to) - origin)
  require upgrade.has_copies(from, middle, front, origin)
  require upgrade.has_copies(middle, to, back, heap.new_address(middle))

  claim upgrade.has_copies(from, to, both, origin) by {
    prove every object in from..to {
      if heap.has(object) {
        upgrade.is_copy(object, both, 8 * (heap.new_address(object) - origin))
      }
    } by {
      start = 8 * (heap.new_address(object) - origin)
      if object < middle {
        totals_only_grow(heap, object + 1, middle)
        a_copy_is_its_bytes(upgrade, object, front, start, both, start)
      } else {
        totals_only_grow(heap, middle, object)
        totals_only_grow(heap, object + 1, to)
        a_copy_is_its_bytes(upgrade, object, back, start - front.size, both, start)
      }
    }
  }
}
