// Random heaps for comparing the tuned code with plain.tests. They're made as bytes, so padding is
// dirty and floats may be any NaN, as in a heap that was loaded.
import random { Rng }
import ./layouts { Field, Layout, Schema }
import ./memory { Address, Header, Memory, first_row_of, header_at, null, start_of, store_bits }
import ./rules { Migration }
import ./tests/random_worlds { add_factors, add_replacements, any_kind, random_update }

fn random_types(edit rng: Rng) -> List<Layout> {
  List.filled_by(1 + rng.below(5), t => {
    count = rng.below(if rng.chance(0.3) { 24 } else { 5 })
    Layout("T{t}", List.filled_by(count, i => Field("f{i}", any_kind(edit rng))))
  })
}

fn row_count(edit rng: Rng) -> u32 {
  u32(
    if rng.chance(0.85) {
      1
    } else {
      rng.below(if rng.chance(0.02) { 700 } else { 5 })
    }
  )
}

// Fills an object with noise, and then gives it sound references and, mostly, small numbers.
fn fill(edit rng: Rng, edit memory: Memory, objects: [Address], index: Int, noise: F64) {
  address = objects[index]
  end = objects.get(index + 1).map(next => start_of(next)) else memory.bytes.size
  for at in first_row_of(address)..end by 8 { memory.bytes.store_le64(at, rng.next()) }
  shape = copy memory.shape_at(address)
  for row in 0..header_at(memory.bytes, address).rows {
    for slot in shape.slots {
      bits = if slot.kind == :ref {
        target = if rng.chance(0.5) { index + rng.between(-2, 4) } else { rng.below(objects.size) }
        u64(if rng.chance(0.9) { objects.get(target) else null } else { null })
      } else {
        if rng.chance(noise) { continue }
        slot.kind.encode(:int(rng.below(128))) else panic("every kind holds it")
      }

      at = first_row_of(address) + row * shape.row_size + slot.offset
      store_bits(edit memory.bytes, at, slot.kind.size, bits)
    }
  }
}

pub fn sample(seed: Int) -> (Memory, Migration) {
  var rng = random.new(seed)
  types = random_types(edit rng)
  var memory = Memory(Schema(types))
  objects = List.filled_by(1 + rng.below(if rng.chance(0.1) { 1500 } else { 300 }), _ => {
    header = Header { type_id: u32(rng.below(types.size)), rows: row_count(edit rng) }
    memory.allocate(header) else panic("it's small")
  })

  noise = [0.0, 0.0, 0.01, 0.5][rng.below(4)]
  for index in 0..objects.size { fill(edit rng, edit memory, objects, index, noise) }
  for i in 0..1 + rng.below(12) { memory.roots["root{i}"] = objects[rng.below(objects.size)] }
  var (update, rules) = random_update(edit rng, types, "_new")
  add_replacements(edit rng, types, edit update, edit rules)
  add_factors(edit rng, types, edit update, edit rules)
  migration = Migration(memory.schema, Schema(update.types), rules)
  (memory, migration)
}
