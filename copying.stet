// The pause: copies each live object into its new shape. It only reads the old heap, so abandoning
// the copy takes nothing more than dropping it.
import hint
import ./failures { Misfit, Unconvertible, unconvertible }
import ./layouts { Shape, Slot }
import ./memory { Address, Header, Memory, first_row_of, header_at, load_bits, start_of, word_size }
import ./numbers { IntegerCast, Kind, Number, Width }
import ./planning { Plan }
import ./rules { Mapping }

type Change =
  | keep
  | forward
  | constant(u64)
  | cast(IntegerCast)
  | convert(Kind, Kind)  // At least one of them is a float.

// Reads `size` bytes at `from` in the old row, changes them, and writes at `to` in the new one.
type Action { from: Int, size: Width, to: Size, change: Change }

// How to convert one old type. The actions are in the order of the new fields.
type Recipe {
  type_id: u32,
  old_row_size: Size,
  new_row_size: Size,
  actions: List<Action>,
  is_verbatim: Bool,  // Whether its rows can be copied as they are.
}

fn Recipe.new(before: Shape, after: Shape, mapping: Mapping) -> Recipe {
  var actions = List<Action>(), is_verbatim = before.slots.size == after.slots.size
  for i, source in mapping.sources {
    slot = after.slots[i]
    action = match source {
      // The old row may be empty, so this reads the byte before it, and ignores that.
      :constant(bits) => Action { from: -1, size: 1, to: slot.offset, change: :constant(bits) }
      :field(old_slot) => field_action(old_slot, slot)
    }

    if action.change is not :keep or action.from != action.to { is_verbatim = false }
    if edit actions.last() is some(last) and can_merge(last, action) {
      last.size += action.size
    } else {
      actions.push(action)
    }
  }

  Recipe {
    type_id: mapping.type_id,
    old_row_size: before.row_size,
    new_row_size: after.row_size,
    actions,
    is_verbatim,
  }
}

fn field_action(from: Slot, to: Slot) -> Action {
  change: Change = if from.kind is :ref {
    :forward
  } else if from.kind == to.kind {
    :keep
  } else if from.kind.is_integer() and to.kind.is_integer() {
    :cast(IntegerCast(from.kind, to.kind))
  } else {
    :convert(from.kind, to.kind)
  }

  Action { from: from.offset, size: from.kind.size, to: to.offset, change }
}

// Unchanged fields that are neighbors in both layouts are moved together, up to a word at a time.
fn can_merge(first: Action, second: Action) -> Bool {
  first.change is :keep
    and second.change is :keep
    and first.size + second.size <= word_size
    and second.from == first.from + first.size
    and second.to == first.to + first.size
}

// Returns the upgraded heap's bytes.
pub fn copy_live(memory: Memory, plan: Plan) -> List<u8> fails Unconvertible {
  recipes = List.filled_by(memory.schema.shapes.size, id => {
    plan.migration.mappings[id].map(mapping => {
      Recipe(memory.schema.shapes[id], plan.migration.schema.shapes[mapping.type_id], mapping)
    })
  })

  // Every field is written as a whole word, whatever its width. Writes go in ascending order, so
  // the extra zeros only land on padding, on what's yet to be written, or on this spare word.
  var space = List.filled(plan.cost.new_heap_bytes + word_size, u8(0))
  copy_objects(memory, plan, recipes, edit space)
  space.truncate(plan.cost.new_heap_bytes)
  space
}

fn copy_objects(memory: Memory, plan: Plan, recipes: [Recipe?], edit space: [u8]) {
  bytes = memory.bytes[..]
  plan.forwarding.each_move((address, new_address) => {
    header = header_at(bytes, address)
    recipe = recipes[header.type_id] else panic("a plan has no live object of a removed type")
    space.store_le64(start_of(new_address), Header { ..header, type_id: recipe.type_id }.bits())
    var from = first_row_of(address), to = first_row_of(new_address)
    if recipe.is_verbatim {
      size = recipe.old_row_size * header.rows
      space[to..to + size].copy_from(bytes[from..from + size])
      return
    }

    // Rows that have lost all their fields take no work, however many there are.
    if recipe.actions.is_empty() { return }
    for row in 0..header.rows {
      for action in recipe.actions {
        bits = load_bits(bytes, from + action.from, action.size)
        changed: u64? = match action.change {
          :keep => bits
          :forward => u64(plan.forwarding.new_address(u32(bits)))
          :constant(value) => value
          :cast(cast) => cast.apply(bits)
          :convert(from_kind, to_kind) => convert(bits, from_kind, to_kind)
        }

        word = changed else fail misfit(memory, plan, address, u32(row), action, bits)
        space.store_le64(to + action.to, word)
      }

      from += recipe.old_row_size
      to += recipe.new_row_size
    }
  })
}

fn convert(bits: u64, from: Kind, to: Kind) -> u64? { to.encode(number_in(bits, from)) }

fn number_in(bits: u64, kind: Kind) -> Number {
  kind.decode(bits) else panic("no rule converts a reference")
}

fn misfit(
  memory: Memory,
  plan: Plan,
  address: Address,
  row: u32,
  action: Action,
  bits: u64,
) -> Unconvertible {
  hint.no_inline()
  mapping = plan.migration.mappings[header_at(memory.bytes, address).type_id]
    else panic("a plan has no live object of a removed type")

  from = slot_at(memory.shape_at(address), action.from)
  to = slot_at(plan.migration.schema.shapes[mapping.type_id], action.to)
  found = Misfit { field: from.name, row, value: number_in(bits, from.kind), kind: to.kind }
  unconvertible(memory, plan.migration, address, :does_not_fit(found))
}

fn slot_at(shape: Shape, offset: Int) -> read Slot {
  shape.slots.first_where(slot => slot.offset == offset) else panic("an action starts at a field")
}
