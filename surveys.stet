// Counts and lists the values that would stop an upgrade, without trying it.
//
// All cores count, and note where the first values of each part of the heap are. One core then
// lists values from those notes, and doesn't search for them again.
import parallel
import ./bitmaps { is_rest, lowest_bit, without_lowest_bit }
import ./failures { when_scaled }
import ./memory { Address, Memory, Ref, block_words, header_at, prefetch_block }
import ./misfits { Strip, Misfits, Place, are_misfit_rows, strip_rows, misfit_rows, recipe_at }
import ./numbers { Kind, Number }
import ./planning { Plan, first_word }
import ./recipes { Recipe }
import ./trails { Trail }

part proofs/surveys

// An object with fewer rows than this, or wider ones, is quicker to read a row at a time.
const fewest_column_rows = 10
const widest_column_row = 1000

// All of one field's values that won't fit in its new kind, once they're scaled by `factor`. The
// lowest and highest are in the old unit, and a NaN counts as the highest.
pub data Summary {
  type_name: Frozen<Text>,
  field: Frozen<Text>,
  kind: Kind,
  count: Int,
  lowest: Number,
  highest: Number,
  factor: Int = 1,
}

Summary is Shown {
  fn text(self) -> Text {
    "{@type_name}.{@field}: {@count} won't fit in {@kind.name}{when_scaled(@factor)}, "
      + "from {@lowest} to {@highest}"
  }
}

// One value that won't fit in its field's new kind, as the heap has it.
pub data Finding {
  object: Ref,
  type_name: Frozen<Text>,
  field: Frozen<Text>,
  row: u32,
  value: Number,
  kind: Kind,
}

// `count` is of all the values that won't fit, and `listed` has the first of them. Types and fields
// have their old names, which are shared, so a long one takes no more room than a short one.
pub data Survey { count: Int, summaries: List<Summary>, listed: List<Finding> }

// Whether a list that isn't empty starts with the first of these misfits.
spec fn starts_right(listed: [Finding], misfits: Misfits) -> Bool {
  if listed.first() is some(first) {
    misfits.start_with(first.object.address, first.row, first.field)
  }
}

// Whether a survey counted nothing just if there are no misfits, and lists the first one first.
internal spec fn Survey.is_for(self, misfits: Misfits, limit: Int) -> Bool {
  (@count == 0) == misfits.is_empty()
    and @listed.size == min(limit, @count)
    and starts_right(@listed, misfits)
}

// One field's misfits so far. The extremes are as `Kind.to_ordinal` gives them.
type FieldTally { count: Int = 0, lowest: u64 = u64.max_value(), highest: u64 = 0 }

inline fn FieldTally.add(edit self, more: FieldTally) {
  @count += more.count
  @lowest = min(@lowest, more.lowest)
  @highest = max(@highest, more.highest)
}

inline fn tally_of(kind: Kind, strip: Strip, chosen: u64) -> FieldTally {
  var lowest = u64.max_value(), highest: u64 = 0
  for k in chosen.trailing_zeros()..strip_rows - chosen.leading_zeros() {
    ordinal = kind.to_ordinal(strip[k])
    is_chosen = (chosen >> k) & 1 == 1
    lowest = min(lowest, if is_chosen { ordinal } else { u64.max_value() })
    highest = max(highest, if is_chosen { ordinal } else { 0 })
  }

  FieldTally { count: chosen.count_ones(), lowest, highest }
}

// Each field's tally, by its recipe's number and its column. A type has none until it has a misfit.
type FieldTallies { by_type: List<List<FieldTally>> }

inline fn FieldTallies.add(edit self, number: Int, columns: Size, column: Size, more: FieldTally) {
  edit tallies = @by_type[number]
  if tallies.is_empty() { tallies = List.filled(columns, FieldTally {}) }
  tallies[column].add(more)
}

// One part's misfits so far, and the places of the first of them.
type PartTally { number: Size, count: Int = 0, trail: Trail = Trail() }

// Each misfit is tallied twice: by its field for the summaries, and by its part of the heap for the
// list. Only the parts that have any are kept, in order.
type Census { fields: FieldTallies, parts: List<PartTally> }

// `generation` is the heap's, for the references that are listed.
pub fn survey(memory: Memory, plan: Plan, limit: Int, generation: Int) -> Survey {
  claim if plan.is_right_for(memory) { result.is_for(plan.misfits(memory.bytes), limit) }

  var census = count_parts(memory.bytes, plan, 0, plan.part_bounds.size - 1, limit)
  count = census.parts.sum(part => part.count)
  wanted = min(limit, count)
  keep_wanted(memory.bytes, plan, wanted, edit census.parts)
  Survey {
    count,
    summaries: summaries_of(census.fields, memory, plan),
    listed: list_parts(memory, plan, census.parts, wanted, generation),
  }
}

// Counts the parts `first..end` on all cores. Halves are joined as they finish, since a census for
// every part might not fit in the measured memory.
fn count_parts(bytes: [u8], plan: Plan, first: Size, end: Size, limit: Int) -> Census {
  require first < end
  decreases end - first
  claim result.is_for(plan, bytes, first, end)

  if end == first + 1 {
    return count_part(bytes, plan, first, quota_of(plan, first, limit))
  }

  middle = (first + end) / 2
  var (census, later) = parallel.both_complete(
    () => count_parts(bytes, plan, first, middle, limit),
    () => count_parts(bytes, plan, middle, end, limit),
  )

  census.parts.append(later.parts.take())
  for number, tallies in later.fields.by_type {
    for column, tally in tallies { census.fields.add(number, tallies.size, column, tally) }
  }

  census
}

// How many places a part notes. It can't know how many the earlier parts will list, and noting the
// whole limit in each would be slow. So it notes eight times its share, or one for every 256 bytes
// if that's more. A part that needed more is counted again, but that's at most a quarter of the
// heap, and 256 bytes for each value that's listed.
fn quota_of(plan: Plan, part: Size, limit: Int) -> Int {
  if limit == 0 { return 0 }
  bytes_per_place = (plan.cost.new_heap_bytes / 8 / limit).clamp(1, 256)
  min(limit, (plan.part_bounds[part + 1] - plan.part_bounds[part]).ceil_div(bytes_per_place))
}

// Goes over one part and tallies its misfits. It notes the places of the first `quota`.
type Scanner {
  quota: Int,
  fields: FieldTallies,
  part: PartTally,

  // These are scratch space for `add_columns`: a strip, and each column's misfit rows.
  strip: Strip = [0; strip_rows],
  masks: List<u64> = [],
}

simd fn count_part(bytes: [u8], plan: Plan, number: Size, quota: Int) -> Census {
  spec sweep = Sweep { misfits: plan.misfits(bytes), from: first_word(plan, number) }
  claim result.is_for(plan, bytes, number, number + 1)

  (live, recipes) = (plan.live[..], plan.recipes[..])
  untallied = FieldTallies { by_type: List.filled(plan.live_types.size, []) }
  var scanner = Scanner { quota, fields: untallied, part: PartTally { number } }
  for block in plan.first_block(number)..plan.first_block(number + 1) {
    // Something has been counted just if the earlier blocks have a misfit, and the first is noted.
    invariant scanner.has_reached(sweep, 64 * block, 0)

    prefetch_block(bytes, live, block)
    scanner.add_block(bytes, recipes, block, live[block], proof_only(sweep))
  }

  Scanner { fields, part, .. } = take scanner
  Census { fields, parts: if part.count > 0 { [part] } else { [] } }
}

inline fn Scanner.add_block(
  edit self,
  bytes: [u8],
  recipes: [Recipe?],
  block: Size,
  live: u64,
  sweep: ProofOnly<Sweep>,
) {
  proved require sweep.misfits.bytes == bytes, identical(sweep.misfits.recipes, recipes)
  proved require block < sweep.misfits.live.size, sweep.misfits.live[block] == live
  proved require @has_reached(sweep, 64 * block, 0)
  claim @has_reached(sweep, 64 * block + 64, 0)

  var left = live
  while left != 0 {
    spec at = left.trailing_zeros()

    invariant is_rest(left, live, at),
      (left == 0) == (at == 64),
      @has_reached(sweep, 64 * block + at, 0)

    proof lowest_bit(left)
    proof without_lowest_bit(left)
    object = u32(block * block_words + left.trailing_zeros())
    left &= left - 1
    proof lowest_bit(left)
    recipe = recipe_at(bytes, recipes, object)

    // This also skips a type with no fields, which can have billions of rows in one word.
    if not recipe.row.can_refuse { continue }

    rows = header_at(bytes, object).rows
    if rows == 1 {
      @add_row(bytes, recipe, object, 0, sweep)
    } else if rows < fewest_column_rows or recipe.old_row_size > widest_column_row {
      @add_rows(bytes, recipe, object, sweep)
    } else {
      @add_columns(bytes, recipe, object, sweep)
    }
  }
}

simd fn Scanner.add_rows(
  edit self,
  bytes: [u8],
  recipe: Recipe,
  object: Address,
  sweep: ProofOnly<Sweep>,
) {
  proved require sweep.is_on(bytes, recipe, object), @has_reached(sweep, object, 0)
  claim @has_reached(sweep, object + 1, 0)

  for row in 0..header_at(bytes, object).rows { @add_row(bytes, recipe, object, u32(row), sweep) }
}

inline fn Scanner.add_row(
  edit self,
  bytes: [u8],
  recipe: Recipe,
  object: Address,
  row: u32,
  sweep: ProofOnly<Sweep>,
) {
  proved require sweep.is_on(bytes, recipe, object), @has_reached(sweep, object, row)
  proved require 8 * object + 8 <= bytes.size, row < bytes.load_le32(8 * object + 4)
  claim @has_reached(sweep, object, row + 1)

  conversions = recipe.row.conversions[..]
  origin = recipe.row_origin(object, row)
  for column, conversion in conversions {
    invariant @has_reached_column(sweep, object, row, column)

    place = Place { object, row, column }
    bits = conversion.old_bits(bytes, origin)
    is_misfit = conversion.refuses(bits)
    prove is_misfit == place.is_misfit(bytes, recipe)
    if not is_misfit { continue }
    ordinal = conversion.field.kind.to_ordinal(bits)
    @fields.add(recipe.number, conversions.size, column, FieldTally {
      count: 1,
      lowest: ordinal,
      highest: ordinal,
    })

    @part.count += 1
    if @part.trail.size < @quota { @part.trail.add(place, conversions.size) }
  }
}

simd fn Scanner.add_columns(
  edit self,
  bytes: [u8],
  recipe: Recipe,
  object: Address,
  sweep: ProofOnly<Sweep>,
) {
  proved require sweep.is_on(bytes, recipe, object), @has_reached(sweep, object, 0)
  claim @has_reached(sweep, object + 1, 0)

  rows = header_at(bytes, object).rows
  conversions = recipe.row.conversions[..]
  var row = 0
  @masks.grow_to(conversions.size, 0)
  while row < rows {
    top = Place { object, row: u32(row) }
    var bad_rows: u64 = 0, count = 0
    for column in 0..conversions.size {
      // Each column so far has its mask, and `bad_rows` is their union.
      invariant are_masks(bytes, recipe, top, @masks[..column], bad_rows)

      found = misfit_rows(bytes, recipe, Place { ..top, column }, edit @strip)
      @masks[column] = found
      if found == 0 { continue }
      bad_rows |= found
      count += found.count_ones()
      @fields.add(
        recipe.number,
        conversions.size,
        column,
        tally_of(conversions[column].field.kind, @strip, found),
      )
    }

    spec before = self
    @part.count += count
    note_rows(top, @masks[..conversions.size], bad_rows, @quota, edit @part.trail)
    proof after_some_rows(sweep, recipe, top, @masks[..conversions.size], bad_rows, before, self)
    row += strip_rows
  }
}

// Adds the misfits of some columns to a trail, a row at a time, until it has its quota.
inline fn note_rows(top: Place, masks: [u64], bad_rows: u64, quota: Int, edit trail: Trail) {
  proved require is_union(masks, bad_rows)
  claim has_noted(top, masks, bad_rows, quota, old trail, trail)

  var left = bad_rows
  while left != 0 and trail.size < quota {
    k = left.trailing_zeros()
    left &= left - 1
    for column, mask in masks {
      invariant if trail.size == 0 {
        old trail.size == 0
          and k == bad_rows.trailing_zeros()
          and every j in 0..column { not has_bit(masks[j], k) }
      } else {
        has_noted(top, masks, bad_rows, quota, old trail, trail)
      }

      if (mask >> k) & 1 == 1 and trail.size < quota {
        trail.add(Place { ..top, row: u32(top.row + k), column }, masks.size)
      }
    }
  }
}

fn summaries_of(fields: FieldTallies, memory: Memory, plan: Plan) -> List<Summary> {
  var summaries = List<Summary>()
  summaries.reserve_exact(fields.by_type.sum(tallies => tallies.count(tally => tally.count > 0)))
  for number, tallies in fields.by_type {
    type_id = plan.live_types[number]
    conversions = plan.recipes[type_id]?.row.conversions else panic("a live type has a recipe")
    in_old_order = List.filled_by(tallies.size, k => k).sorted_by(k => conversions[k].field.offset)
    for k in in_old_order {
      (conversion, tally) = (conversions[k], tallies[k])
      if tally.count == 0 { continue }
      summaries.push(Summary {
        type_name: memory.schema.shapes[type_id].name,
        field: conversion.field.name,
        kind: conversion.kind,
        count: tally.count,
        lowest: conversion.value_of(conversion.field.kind.from_ordinal(tally.lowest)),
        highest: conversion.value_of(conversion.field.kind.from_ordinal(tally.highest)),
        factor: conversion.adjustment.factor(),
      })
    }
  }

  summaries
}

// Cuts the parts' counts down to the first `wanted` misfits, and sees that their trails have those.
fn keep_wanted(bytes: [u8], plan: Plan, wanted: Size, edit parts: [PartTally]) {
  proved require if parts.size > 0 { parts[0].is_first(plan, bytes, 0) }
  claim if parts.size > 0 and wanted > 0 { parts[0].is_first(plan, bytes, 0) }

  var left = Int(wanted)
  for edit part in parts {
    part.count = min(part.count, left)
    left -= part.count
  }

  parts.parallel_each((_, edit part) => {
    if part.trail.size < part.count {
      part.trail = count_part(bytes, plan, part.number, part.count).parts[0].trail
    }
  })
}

// Returns the first `count` misfits of these parts.
fn list_parts(
  memory: Memory,
  plan: Plan,
  parts: [PartTally],
  count: Size,
  generation: Int,
) -> List<Finding> {
  spec misfits = plan.misfits(memory.bytes)
  proved require if parts.size > 0 and count > 0 { parts[0].is_first(plan, memory.bytes, 0) }
  claim result.size == count, starts_right(result, misfits)

  var listed = List<Finding>()
  if count == 0 { return listed }

  listed.reserve_exact(count)
  for i, part in parts {
    invariant starts_right(listed, misfits), listed.is_empty() == (i == 0)

    list_trail(memory, plan, part.trail, part.count, generation, edit listed)
    if listed.size == count { return listed }
  }

  panic("each value that was counted is in one of the parts")
}

// Adds the values at a trail's first `count` places.
fn list_trail(
  memory: Memory,
  plan: Plan,
  trail: Trail,
  count: Size,
  generation: Int,
  edit listed: List<Finding>,
) {
  spec misfits = plan.misfits(memory.bytes)
  require count <= trail.size
  proved require starts_right(listed, misfits),
    if listed.is_empty() { starts_first(trail, misfits, 0) }
  claim listed.size == old listed.size + count, starts_right(listed, misfits)

  bytes = memory.bytes[..]
  var place = trail.first, at = 0
  for i in 0..count {
    invariant listed.size == old listed.size + i,
      starts_right(listed, misfits),
      i > 0 or place == trail.first

    recipe = recipe_at(bytes, plan.recipes, place.object)
    conversion = recipe.row.conversions[place.column]
    listed.push(Finding {
      object: Ref { address: place.object, generation },
      type_name: memory.shape_at(place.object).name,
      field: conversion.field.name,
      row: place.row,
      value: conversion.value_of(place.bits(bytes, recipe)),
      kind: conversion.kind,
    })

    if i + 1 < count {
      place = trail.after(place, recipe.row.conversions.size, edit at)
    }
  }
}
