import ./memory { Grain }
import ./plain
import ./rules { Migration }
import ./samples { sample }

fn upgraded(memory: Memory, migration: Migration) -> List<u8> {
  copy_live(memory, Plan(memory, migration, Grain { part_blocks: 2 })).0
}

fn expect_as_plain(seed: Int) {
  (memory, migration) = sample(seed)
  (bytes, _) = plain.upgraded(memory, migration) catch Unconvertible(_) {
    expect upgraded(memory, migration) fails Unconvertible { .. }
    return
  }

  expect upgraded(memory, migration) == bytes
}

test "the copy is the plain one, byte for byte" (seed: Int) { expect_as_plain(seed) }

test "the copy is the plain one for a fixed set of heaps" { expect_as_plain(each(0..150)) }
