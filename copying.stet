// The pause: copies each live object into its new shape. It only reads the old heap, so abandoning
// the copy takes nothing more than dropping it.
//
// Rows are gathered in batches by type, and a batch is converted one field at a time. That makes
// each inner loop short, with no choice to make in it, and lets its cache misses overlap.
import bitset { BitSet }
import ./failures { Misfit, Unconvertible, unconvertible }
import ./forwarding { Forwarding }
import ./layouts { Shape, Slot }
import ./memory { Address, Header, Memory, first_row_of, header_at, load_bits, start_of }
import ./memory { store_bits }
import ./numbers { IntegerCast, Kind, Number, Width }
import ./planning { Plan }
import ./rules { Mapping }

// A batch's rows should stay in the first-level cache from one field to the next.
const batch_size = 128

// Where a field is in its row.
type Span { offset: Size, size: Width }

type Change =
  | keep
  | forward
  | cast(IntegerCast)
  | widen_float
  | convert(Kind, Kind)  // Any other change to or from a float.

// Carries a field from the old row to the new one.
type Move { from: Span, to: Span, change: Change }

// How to convert one old type.
type Recipe {
  type_id: u32,
  old_row_size: Size,
  new_row_size: Size,
  moves: List<Move>,
  constants: List<(Span, u64)>,  // The new heap starts as zeros, so these leave zeros out.
  is_verbatim: Bool,             // Whether its rows can be copied as they are.
}

// A row's offsets in the old and new heaps, and the old object that it's part of.
type Row { from: Size, to: Size, object: Address }

// A value that didn't fit.
type Refused { row: Row, move: Move }

fn Recipe.new(before: Shape, after: Shape, mapping: Mapping) -> Recipe {
  var moves = List<Move>(), constants = List<(Span, u64)>()
  var is_verbatim = before.slots.size == after.slots.size
  for i, source in mapping.sources {
    slot = after.slots[i]
    match source {
      :constant(bits) => {
        is_verbatim = false
        if bits != 0 { constants.push((span_of(slot), bits)) }
      }
      :field(old_slot) => {
        change = change_between(old_slot.kind, slot.kind)
        if change is not :keep or old_slot.offset != slot.offset { is_verbatim = false }
        add_move(edit moves, Move { from: span_of(old_slot), to: span_of(slot), change })
      }
    }
  }

  Recipe {
    type_id: mapping.type_id,
    old_row_size: before.row_size,
    new_row_size: after.row_size,
    moves,
    constants,
    is_verbatim,
  }
}

fn span_of(slot: Slot) -> Span { Span { offset: slot.offset, size: slot.kind.size } }

fn change_between(from: Kind, to: Kind) -> Change {
  if from is :ref { return :forward }
  if from == to { return :keep }
  if from is :f32 and to is :f64 { return :widen_float }
  if from.is_integer() and to.is_integer() { return :cast(IntegerCast(from, to)) }
  :convert(from, to)
}

// Unchanged fields that are neighbors in both layouts are moved together, if one store can do it.
fn add_move(edit moves: List<Move>, move: Move) {
  if edit moves.last() is some(last) and last.change is :keep and move.change is :keep {
    size = last.from.size + move.from.size
    if size is 2 | 4 | 8 and touches(last.from, move.from) and touches(last.to, move.to) {
      last.from.size = size
      last.to.size = size
      return
    }
  }

  moves.push(move)
}

fn touches(first: Span, second: Span) -> Bool { first.offset + first.size == second.offset }

// Returns the upgraded heap's bytes, and the address of each object in it.
pub fn copy_live(memory: Memory, plan: Plan) -> (List<u8>, BitSet) fails Unconvertible {
  recipes = List.filled_by(memory.schema.shapes.size, id => {
    plan.migration.mappings[id].map(mapping => {
      Recipe(memory.schema.shapes[id], plan.migration.schema.shapes[mapping.type_id], mapping)
    })
  })

  var space = List.filled(plan.cost.new_heap_bytes, u8(0)), starts = BitSet()
  copy_objects(memory.bytes, plan, recipes, edit space, edit starts) catch refused {
    fail explain(memory, plan, refused)
  }

  (space, starts)
}

fn copy_objects(bytes: [u8], plan: Plan, recipes: [Recipe?], edit space: [u8], edit starts: BitSet)
    fails Refused {
  forwarding = plan.forwarding
  var batches = List.filled(recipes.size, List<Row>())
  for word in BitSet.of_words(plan.live).iter() {
    object = u32(word)
    new_address = forwarding.new_address(object)
    starts.add(new_address)
    header = header_at(bytes, object)
    recipe = recipes[header.type_id] else panic("a plan has no live object of a removed type")
    space.store_le64(start_of(new_address), Header { ..header, type_id: recipe.type_id }.bits())
    var from = first_row_of(object), to = first_row_of(new_address)
    if recipe.is_verbatim {
      size = recipe.old_row_size * header.rows
      space[to..to + size].copy_from(bytes[from..from + size])
      continue
    }

    // Rows that have lost all their fields take no work, however many there are.
    if recipe.new_row_size == 0 { continue }
    edit batch = batches[header.type_id]
    for _ in 0..header.rows {
      batch.push(Row { from, to, object })
      if batch.size == batch_size {
        convert_rows(bytes, forwarding, recipe, batch, edit space)
        batch.clear()
      }

      from += recipe.old_row_size
      to += recipe.new_row_size
    }
  }

  for id, batch in batches {
    if recipes[id] is some(recipe) { convert_rows(bytes, forwarding, recipe, batch, edit space) }
  }
}

fn convert_rows(bytes: [u8], forwarding: Forwarding, recipe: Recipe, rows: [Row], edit space: [u8])
    fails Refused {
  for (span, bits) in recipe.constants {
    for row in rows {
      store_bits(edit space, row.to + span.offset, span.size, bits)
    }
  }

  for move in recipe.moves {
    match move.change {
      :keep => move.apply(bytes, rows, edit space, bits => bits)
      :forward => {
        for row in rows {
          forwarding.prefetch(bytes.load_le32(row.from + move.from.offset))
        }

        move.apply(bytes, rows, edit space, bits => u64(forwarding.new_address(u32(bits))))
      }
      :cast(cast) => move.apply(bytes, rows, edit space, bits => cast.apply(bits))
      :widen_float =>
        move.apply(bytes, rows, edit space, bits => F64(F32.from_bits(u32(bits))).bits())
      :convert(from, to) =>
        move.apply(bytes, rows, edit space, bits => to.encode(number_in(bits, from)))
    }
  }
}

inline fn Move.apply(self, bytes: [u8], rows: [Row], edit space: [u8], change: fn(u64) -> u64?)
    fails Refused {
  from = @from
  to = @to
  for row in rows {
    bits = change(load_bits(bytes, row.from + from.offset, from.size))
      else fail Refused { row, move: self }

    store_bits(edit space, row.to + to.offset, to.size, bits)
  }
}

fn number_in(bits: u64, kind: Kind) -> Number {
  kind.decode(bits) else panic("no rule converts a reference")
}

fn explain(memory: Memory, plan: Plan, refused: Refused) -> Unconvertible {
  Refused { row, move } = refused
  mapping = plan.migration.mappings[header_at(memory.bytes, row.object).type_id]
    else panic("a plan has no live object of a removed type")

  shape = memory.shape_at(row.object)
  old_slot = slot_at(shape, move.from)
  misfit = Misfit {
    field: old_slot.name,
    row: u32((row.from - first_row_of(row.object)) / shape.row_size),
    value: number_in(
      load_bits(memory.bytes, row.from + move.from.offset, move.from.size),
      old_slot.kind,
    ),
    kind: slot_at(plan.migration.schema.shapes[mapping.type_id], move.to).kind,
  }

  unconvertible(memory, plan.migration, row.object, :does_not_fit(misfit))
}

fn slot_at(shape: Shape, span: Span) -> read Slot {
  from shape

  shape.slots.first_where(slot => slot.offset == span.offset) else panic("a move starts at a field")
}
