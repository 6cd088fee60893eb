// An upgrade done in the plainest way on the heap's own bytes, which the tuned code is compared
// with. Unlike tests/model.stet, it fixes which path is reported and what becomes of padding.
import ./failures { Misfit, Reason, Unconvertible }
import ./layouts { Shape, Slot }
import ./memory { Address, Header, Memory, first_row_of, header_at, load_bits, null }
import ./memory { object_words, start_of, store_bits }
import ./rules { Mapping, Migration }
import ./paths { ObjectPath, Step }

// How a breadth-first search first reached an object.
type Arrival = root(Text) | from(Address, Step)

fn search(memory: Memory, migration: Migration) -> Map<Address, Arrival> {
  var arrivals = Map<Address, Arrival>(), queue = Deque<Address>()
  for name, address in memory.roots {
    if arrivals.has(address) { continue }
    arrivals[address] = :root(name)
    queue.push_back(address)
  }

  while queue.pop_front() is some(address) {
    Header { type_id, rows } = header_at(memory.bytes, address)
    mapping = migration.mappings[type_id] else continue
    for row in 0..rows {
      for source in mapping.sources {
        :field(slot) = source else continue
        if slot.kind != :ref { continue }
        target = u32(field_bits(memory, address, row, slot))
        if target == null or arrivals.has(target) { continue }
        arrivals[target] = :from(address, Step { field: slot.name, row: u32(row), rows })
        queue.push_back(target)
      }
    }
  }

  arrivals
}

pub fn live_objects(memory: Memory, migration: Migration) -> List<Address> {
  search(memory, migration).keys().sorted()
}

pub fn path_to(memory: Memory, migration: Migration, goal: Address) -> ObjectPath {
  arrivals = search(memory, migration)
  var steps = List<Step>(), at = goal
  loop {
    match arrivals[at] {
      :root(root) => return ObjectPath { root, steps: steps.reversed() }
      :from(parent, step) => {
        steps.push(step)
        at = parent
      }
    }
  }
}

fn field_bits(memory: Memory, address: Address, row: Int, slot: Slot) -> u64 {
  at = first_row_of(address) + row * memory.shape_at(address).row_size + slot.offset
  load_bits(memory.bytes, at, slot.kind.size)
}

fn report(memory: Memory, migration: Migration, at: Address, reason: Reason) -> Unconvertible {
  Unconvertible {
    path: path_to(memory, migration, at),
    type_name: memory.shape_at(at).name,
    reason,
  }
}

// A type with no references and no change keeps even the padding in its rows.
fn keeps_padding(before: Shape, after: Shape, mapping: Mapping) -> Bool {
  for i, source in mapping.sources {
    :field(slot) = source else return false
    if slot.kind == :ref or slot.kind != after.slots[i].kind { return false }
    if slot.offset != after.slots[i].offset or not mapping.adjustment_for(i).is_empty() {
      return false
    }
  }

  before.slots.size == after.slots.size
}

// Returns the new heap's bytes, and each survivor's new address by its old one.
pub fn upgraded(memory: Memory, migration: Migration) -> (List<u8>, Map<Address, Address>) {
  var moves = Map<Address, Address>(), words = 1
  for address in live_objects(memory, migration) {
    header = header_at(memory.bytes, address)
    mapping =
      migration.mappings[header.type_id] else fail report(memory, migration, address, :type_removed)

    moves[address] = u32(words)
    words += object_words(migration.schema.shapes[mapping.type_id].row_size, header.rows)
  }

  var space = List.filled(8 * words, u8(0))
  for address, _ in moves { copy_object(memory, migration, moves, address, edit space) }
  (space, moves)
}

fn copy_object(
  memory: Memory,
  migration: Migration,
  moves: Map<Address, Address>,
  address: Address,
  edit space: [u8],
) {
  Header { type_id, rows } = header_at(memory.bytes, address)
  mapping = migration.mappings[type_id] else panic("it was given an address")
  shape = migration.schema.shapes[mapping.type_id]
  space.store_le64(start_of(moves[address]), Header { type_id: mapping.type_id, rows }.bits())
  to = first_row_of(moves[address])
  if keeps_padding(memory.shape_at(address), shape, mapping) {
    for i in 0..rows * shape.row_size { space[to + i] = memory.bytes[first_row_of(address) + i] }
    return
  }

  for row in 0..rows {
    for i, Slot { kind, offset, .. } in shape.slots {
      bits = match mapping.sources[i] {
        :constant(bits) => bits
        :field(slot) => {
          found = field_bits(memory, address, row, slot)
          factor = mapping.adjustment_for(i).factor()
          match slot.kind.decode(found) {
            none => if found == null { 0 } else { u64(moves[u32(found)]) }
            some(_)
              if mapping.adjustment_for(i).replacement(slot.kind.canonical(found)) is some(bits) =>
                bits
            some(_) if kind == slot.kind and factor == 1 => found
            some(value) => kind.encode_product(value, factor) else {
              misfit = Misfit { field: slot.name, row: u32(row), value, kind, factor }
              fail report(memory, migration, address, :does_not_fit(misfit))
            }
          }
        }
      }

      store_bits(edit space, to + row * shape.row_size + offset, kind.size, bits)
    }
  }
}
