import ./memory { Grain }
import ./layouts { Field, Layout, Schema }
import ./plain
import ./rules { Migration, Rule }
import ./samples { sample }
import ./tests/refusals { words_of }

fn upgraded(memory: Memory, migration: Migration, grain: Grain) -> (List<u8>, BitSet) {
  copy_live(memory, Plan(memory, migration, grain))
}

fn expect_as_plain(seed: Int) {
  (memory, migration) = sample(seed)
  expect_same(memory, migration)
}

fn expect_same(memory: Memory, migration: Migration) {
  grain = each(Grain {}, Grain { part_blocks: 2, parts_at_once: 3 })
  (bytes, moves) = plain.upgraded(memory, migration) catch Unconvertible(problem) {
    expect words_of(() => upgraded(memory, migration, grain)) == "{problem}"
    return
  }

  (space, starts) = upgraded(memory, migration, grain)
  expect space == bytes and starts.list() == moves.values().map(address => Int(address))
}

test "the copy is the plain one, byte for byte" (seed: Int) { expect_as_plain(seed) }

test "the copy is the plain one for a fixed set of heaps" { expect_as_plain(each(0..150)) }

// Sizes go from well within a forwarding block's digits to past all of them.
test "objects can grow by any amount" {
  added = List.filled_by(each(1, 5, 6, 7, 13, 215, 216, 217), i => Field("new{i}", :u64))
  fields = [Field("next", :ref)]
  var memory = Memory(Schema([Layout("Small", fields)]))
  objects = List.filled_by(70, i => {
    memory.allocate(Header {
      type_id: 0,
      rows: if i == 30 { 130 } else { [u32(1), 1, 3, 1, 1][i % 5] },
    }) else panic("it's small")
  })

  // A third of them are garbage, which leaves room after the others.
  live = List.filled_by(46, i => objects[i + i / 2])
  for i in 1..live.size { memory.bytes.store_le32(first_row_of(live[i]), live[i - 1]) }
  memory.roots["last"] = live[live.size - 1]
  rules = added.map(field => Rule.add("Small", field.name, :int(7)))
  expect_same(memory, Migration(memory.schema, Schema([Layout("Small", fields + added)]), rules))
}
