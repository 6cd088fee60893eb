// Why a survey counts something just if there's a misfit, and lists the first one first.
part of surveys

// The count of one part, which starts at the address `from`.
spec data Sweep { misfits: Misfits, from: Int }

spec fn Sweep.is_on(self, bytes: [u8], recipe: Recipe, object: Address) -> Bool {
  @misfits.bytes == bytes and every place: Place {
    if place.object == object { @misfits.has(place) == place.is_misfit(bytes, recipe) }
  }
}

// Whether a trail that isn't empty starts with the first misfit from this address on.
spec fn starts_first(trail: Trail, misfits: Misfits, from: Int) -> Bool {
  if trail.size > 0 {
    misfits.has(trail.first) and every other: Place {
      if from <= other.object and other.is_before(trail.first) { not misfits.has(other) }
    }
  }
}

// Whether a count and its trail are right for the misfits before this object, row and column.
spec fn Scanner.has_reached_column(self, sweep: Sweep, object: Int, row: Int, column: Int) -> Bool {
  sweep.from <= object
    and @part.count >= 0
    and (@part.trail.size > 0) == (@part.count > 0 and @quota > 0)
    and starts_first(@part.trail, sweep.misfits, sweep.from)
    and (@part.count > 0) == any place: Place {
      sweep.misfits.has(place)
        and (sweep.from <= place.object < object
          or place.object == object
            and (place.row < row or place.row == row and place.column < column))
    }
}

spec fn Scanner.has_reached(self, sweep: Sweep, object: Int, row: Int) -> Bool {
  @has_reached_column(sweep, object, row, 0)
}

// Whether this is the first part that has a misfit, from this address on.
spec fn PartTally.is_first(self, plan: Plan, bytes: [u8], from: Int) -> Bool {
  misfits = plan.misfits(bytes)
  @count > 0
    and not misfits.are_in(from, first_word(plan, @number))
    and starts_first(@trail, misfits, from)
}

// Whether a census is right for the parts `first..end`.
spec fn Census.is_for(self, plan: Plan, bytes: [u8], first: Int, end: Int) -> Bool {
  from = first_word(plan, first)
  (every part in @parts { part.count > 0 })
    and (@parts.size > 0) == plan.misfits(bytes).are_in(from, first_word(plan, end))
    and if @parts.size > 0 { @parts[0].is_first(plan, bytes, from) }
}

spec fn is_union(masks: [u64], all: u64) -> Bool {
  every k in 0..64 {
    has_bit(all, k) == any column in 0..masks.size { has_bit(masks[column], k) }
  }
}

// Whether these are the misfit rows of the first conversions, and `all` has those of any of them.
spec fn are_masks(bytes: [u8], recipe: Recipe, top: Place, masks: [u64], all: u64) -> Bool {
  is_union(masks, all) and every column: Size {
    if column < masks.size {
      are_misfit_rows(bytes, recipe, Place { ..top, column }, masks[column])
    }
  }
}

// Whether a trail kept its first place, or else starts with the first that the masks have.
spec fn has_noted(
  top: Place,
  masks: [u64],
  all: u64,
  quota: Int,
  before: Trail,
  after: Trail,
) -> Bool {
  if before.size > 0 { return after.size > 0 and after.first == before.first }
  if all == 0 or quota <= 0 { return after.size == 0 }
  (first, k) = (after.first, all.trailing_zeros())
  after.size > 0
    and first.object == top.object
    and first.row == top.row + k
    and first.column < masks.size
    and has_bit(masks[first.column], k)
    and every column in 0..first.column { not has_bit(masks[column], k) }
}

proof fn after_some_rows(
  sweep: Sweep,
  recipe: Recipe,
  top: Place,
  masks: [u64],
  all: u64,
  before: Scanner,
  after: Scanner,
) {
  spec bytes = sweep.misfits.bytes

  require sweep.is_on(bytes, recipe, top.object), before.has_reached(sweep, top.object, top.row)
  require masks.size == recipe.row.conversions.size, are_masks(bytes, recipe, top, masks, all)
  require after.quota == before.quota
  require after.part.count >= before.part.count,
    (after.part.count > before.part.count) == (all != 0)
  require has_noted(top, masks, all, before.quota, before.part.trail, after.part.trail)

  claim after.has_reached(sweep, top.object, top.row + 64)

  lowest_bit(all)
}
