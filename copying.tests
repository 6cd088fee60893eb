import ./memory { Grain }
import ./plain
import ./rules { Migration }
import ./samples { sample }

fn upgraded(memory: Memory, migration: Migration) -> (List<u8>, BitSet) {
  copy_live(memory, Plan(memory, migration, Grain { part_blocks: 2, parts_at_once: 3 }))
}

fn refusal(memory: Memory, migration: Migration) -> Text {
  _ = upgraded(memory, migration) catch Unconvertible(problem) { return "{problem}" }
  "upgraded"
}

fn expect_as_plain(seed: Int) {
  (memory, migration) = sample(seed)
  (bytes, moves) = plain.upgraded(memory, migration) catch Unconvertible(problem) {
    expect refusal(memory, migration) == "{problem}"
    return
  }

  (space, starts) = upgraded(memory, migration)
  expect space == bytes and starts.list() == moves.values().map(address => Int(address))
}

test "the copy is the plain one, byte for byte" (seed: Int) { expect_as_plain(seed) }

test "the copy is the plain one for a fixed set of heaps" { expect_as_plain(each(0..150)) }
