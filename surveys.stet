// Counts and lists the values that would stop an upgrade, without trying it.
//
// All cores count, and mark each object that has such a value. One core then lists values from the
// marked objects, so nothing is kept for a value that isn't listed.
import parallel
import ./failures { when_scaled }
import ./memory { Address, Memory, Ref, block_words, header_at, prefetch_block, set_bit }
import ./misfits { Misfits, Place, next_misfit, recipe_at }
import ./numbers { Kind, Number }
import ./planning { Plan, lowest_bit, without_lowest_bit }
import ./recipes { Recipe }

// All of one field's values that won't fit in its new kind, once they're scaled by `factor`. The
// lowest and highest are in the old unit, and a NaN counts as the highest.
pub data Summary {
  type_name: Frozen<Text>,
  field: Frozen<Text>,
  kind: Kind,
  count: Int,
  lowest: Number,
  highest: Number,
  factor: Int = 1,
}

Summary is Shown {
  fn text(self) -> Text {
    "{@type_name}.{@field}: {@count} won't fit in {@kind.name}{when_scaled(@factor)}, "
      + "from {@lowest} to {@highest}"
  }
}

// One value that won't fit in its field's new kind, as the heap has it.
pub data Finding {
  object: Ref,
  type_name: Frozen<Text>,
  field: Frozen<Text>,
  row: u32,
  value: Number,
  kind: Kind,
}

// `count` is of all the values that won't fit, and `listed` has the first of them. Types and fields
// have their old names, which are shared, so a long one takes no more room than a short one.
pub data Survey { count: Int, summaries: List<Summary>, listed: List<Finding> }

// Whether a list that isn't empty starts with the first of these misfits.
spec fn starts_right(listed: [Finding], misfits: Misfits) -> Bool {
  if listed.first() is some(first) {
    misfits.start_with(first.object.address, first.row, first.field)
  }
}

// Whether a survey counted nothing just if there are no misfits, and lists the first one first.
internal spec fn Survey.is_for(self, misfits: Misfits, limit: Int) -> Bool {
  (@count == 0) == misfits.is_empty()
    and @listed.size == min(limit, @count)
    and starts_right(@listed, misfits)
}

// Whether these marks, for the blocks from `first` on, are on just the objects that have a misfit.
spec fn are_marks(misfits: Misfits, first: Int, marks: [u64]) -> Bool {
  every i, bits in marks { is_mark(misfits, first + i, bits) }
}

spec fn is_mark(misfits: Misfits, block: Int, bits: u64) -> Bool {
  every k in 0..64 {
    has_bit(bits, k) == misfits.are_in(64 * block + k, 64 * block + k + 1)
  }
}

proof fn none_before_the_first_mark(misfits: Misfits, block: Int, bits: u64) {
  require is_mark(misfits, block, bits), not misfits.are_in(0, 64 * block)
  claim not misfits.are_in(0, 64 * block + bits.trailing_zeros())

  lowest_bit(bits)
}

// Whether a count and its marks agree with the misfits in their blocks.
spec fn is_counted(misfits: Misfits, first: Int, marks: [u64], count: Int) -> Bool {
  are_marks(misfits, first, marks)
    and count >= 0
    and (count > 0) == misfits.are_in(64 * first, 64 * (first + marks.size))
}

// One field's misfits so far. The extremes are as `Kind.to_ordinal` gives them.
type Tally { count: Int = 0, lowest: u64 = u64.max_value(), highest: u64 = 0 }

inline fn Tally.add(edit self, more: Tally) {
  @count += more.count
  @lowest = min(@lowest, more.lowest)
  @highest = max(@highest, more.highest)
}

// The misfits in some parts of the heap. An old type that has any has a tally for each conversion.
type Census { count: Int = 0, by_type: List<List<Tally>> }

inline fn Census.add(edit self, type_id: Int, steps: Size, step: Size, more: Tally) {
  edit tallies = @by_type[type_id]
  if tallies.is_empty() { tallies = List.filled(steps, Tally {}) }
  tallies[step].add(more)
}

// `generation` is the heap's, for the references that are listed.
pub fn survey(memory: Memory, plan: Plan, limit: Int, generation: Int) -> Survey {
  claim if plan.is_right_for(memory) { result.is_for(plan.misfits(memory.bytes), limit) }

  // The cost has room for these marks, since a refusal's search takes as many.
  var marks = List.filled(plan.live.size, u64(0))
  census = count_parts(memory.bytes, plan, 0, plan.part_bounds.size - 1, edit marks)
  Survey {
    count: census.count,
    summaries: summaries_of(census, memory, plan.recipes),
    listed: list_marked(memory, plan, marks, min(limit, census.count), generation),
  }
}

// Counts the parts `first..end` on all cores, and sets the `marks` that are theirs. Halves are
// joined as they finish, since a census for every part might not fit in the measured memory.
fn count_parts(bytes: [u8], plan: Plan, first: Size, end: Size, edit marks: [u64]) -> Census {
  require first < end
  decreases end - first
  require marks.size == plan.first_block(end) - plan.first_block(first)
  claim is_counted(plan.misfits(bytes), plan.first_block(first), marks, result.count)

  if end == first + 1 {
    return count_blocks(bytes, plan, plan.first_block(first), edit marks)
  }

  middle = (first + end) / 2
  var (census, later) = marks.edit_split(
    plan.first_block(middle) - plan.first_block(first),
    (edit front, edit back) => parallel.both_complete(
      () => count_parts(bytes, plan, first, middle, edit front),
      () => count_parts(bytes, plan, middle, end, edit back),
    ),
  )

  census.count += later.count
  for type_id, tallies in later.by_type {
    for step, tally in tallies { census.add(type_id, tallies.size, step, tally) }
  }

  census
}

// Counts as many blocks as there are `marks`, from the `first`.
simd fn count_blocks(bytes: [u8], plan: Plan, first: Size, edit marks: [u64]) -> Census {
  spec misfits = plan.misfits(bytes)
  claim is_counted(misfits, first, marks, result.count)

  (live, recipes) = (plan.live[..], plan.recipes[..])
  var census = Census { by_type: List.filled(recipes.size, []) }
  for i in 0..marks.size {
    prefetch_block(bytes, live, first + i)
    marks[i] =
      count_block(bytes, recipes, first + i, live[first + i], edit census, proof_only(misfits))
  }

  census
}

// Counts a block's live objects, and returns its marks.
inline fn count_block(
  bytes: [u8],
  recipes: [Recipe?],
  block: Size,
  live: u64,
  edit census: Census,
  misfits: ProofOnly<Misfits>,
) -> u64 {
  proved require misfits.bytes == bytes, identical(misfits.recipes, recipes)
  proved require block < misfits.live.size, misfits.live[block] == live
  claim is_mark(misfits, block, result), census.count >= old census.count
  claim (census.count > old census.count) == misfits.are_in(64 * block, 64 * block + 64)

  var left = live, marks: u64 = 0
  while left != 0 {
    invariant every k in 0..64 {
      if has_bit(left, k) {
        has_bit(live, k) and not has_bit(marks, k)
      } else {
        has_bit(marks, k) == misfits.are_in(64 * block + k, 64 * block + k + 1)
      }
    }

    invariant census.count >= old census.count
    invariant (census.count > old census.count) == any k in 0..64 { has_bit(marks, k) }

    proof lowest_bit(left)
    proof without_lowest_bit(left)
    object = u32(block * block_words + left.trailing_zeros())
    left &= left - 1
    if count_object(bytes, recipes, object, edit census, misfits) {
      _ = set_bit(edit marks, object)
    }
  }

  marks
}

// Returns whether the object has any misfit.
inline fn count_object(
  bytes: [u8],
  recipes: [Recipe?],
  object: Address,
  edit census: Census,
  misfits: ProofOnly<Misfits>,
) -> Bool {
  proved require misfits.bytes == bytes,
    identical(misfits.recipes, recipes),
    misfits.is_live(object)
  claim result == misfits.are_in(object, object + 1)
  claim census.count >= old census.count, result == (census.count > old census.count)

  type_id = header_at(bytes, object).type_id
  recipe = recipe_at(bytes, recipes, object)
  steps = recipe.row.conversions[..]
  var start = Place { object }, count = 0
  while next_misfit(bytes, recipe, start) is some(place) {
    invariant if count == 0 {
      start == Place { object }
    } else {
      misfits.are_in(object, object + 1)
    }

    ordinal = steps[place.step].field.kind.to_ordinal(place.bits(bytes, recipe))
    census.add(type_id, steps.size, place.step, Tally {
      count: 1,
      lowest: ordinal,
      highest: ordinal,
    })

    count += 1
    start = place.next()
  }

  census.count += count
  count > 0
}

fn summaries_of(census: Census, memory: Memory, recipes: [Recipe?]) -> List<Summary> {
  var summaries = List<Summary>()
  summaries.reserve_exact(census.by_type.sum(tallies => tallies.count(tally => tally.count > 0)))
  for type_id, tallies in census.by_type {
    steps = recipes[type_id]?.row.conversions else continue
    in_old_order = List.filled_by(tallies.size, k => k).sorted_by(k => steps[k].field.offset)
    for k in in_old_order {
      (step, tally) = (steps[k], tallies[k])
      if tally.count == 0 { continue }
      summaries.push(Summary {
        type_name: memory.schema.shapes[type_id].name,
        field: step.field.name,
        kind: step.kind,
        count: tally.count,
        lowest: step.value_of(step.field.kind.from_ordinal(tally.lowest)),
        highest: step.value_of(step.field.kind.from_ordinal(tally.highest)),
        factor: step.adjustment.factor(),
      })
    }
  }

  summaries
}

// Returns the first `count` misfits of the marked objects.
fn list_marked(
  memory: Memory,
  plan: Plan,
  marks: [u64],
  count: Size,
  generation: Int,
) -> List<Finding> {
  spec misfits = plan.misfits(memory.bytes)
  proved require are_marks(misfits, 0, marks)
  claim result.size == count, starts_right(result, misfits)

  bytes = memory.bytes[..]
  var listed = List<Finding>()
  if count == 0 { return listed }

  listed.reserve_exact(count)
  for block in 0..marks.size {
    invariant starts_right(listed, misfits),
      if listed.is_empty() { not misfits.are_in(0, 64 * block) }

    prefetch_block(bytes, marks, block)
    var left = marks[block]

    // Without this, the proof takes a long search.
    proof if listed.is_empty() { none_before_the_first_mark(misfits, block, left) }
    while left != 0 {
      invariant if listed.is_empty() { left == marks[block] and not misfits.are_in(0, 64 * block) }

      object = u32(block * block_words + left.trailing_zeros())
      left &= left - 1
      recipe = recipe_at(bytes, plan.recipes, object)
      var start = Place { object }
      while next_misfit(bytes, recipe, start) is some(place) {
        invariant starts_right(listed, misfits), start.object == object
        invariant if listed.is_empty() {
          start == Place { object }
            and misfits.are_in(object, object + 1)
            and not misfits.are_in(0, object)
        }

        step = recipe.row.conversions[place.step]
        listed.push(Finding {
          object: Ref { address: object, generation },
          type_name: memory.shape_at(object).name,
          field: step.field.name,
          row: place.row,
          value: step.value_of(place.bits(bytes, recipe)),
          kind: step.kind,
        })

        if listed.size == count { return listed }
        start = place.next()
      }
    }
  }

  panic("each value that was counted is in a marked object")
}
