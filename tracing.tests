import bitset { BitSet }
import ./layouts { Field, Layout, Schema }
import ./memory { Header, first_row_of }
import ./paths { path_to }
import ./plain
import ./samples { sample }

const old_types: List<Layout> = [Layout("Node", [Field("next", :ref), Field("spare", :ref)])]

// Each item lists an object's `next` and `spare` for each row. They count objects from 1, and 0 is
// null. The first object is the root.
fn graph(objects: [List<Int>]) -> Memory {
  var memory = Memory(Schema(old_types))
  addresses = objects.map(targets => {
    memory.allocate(Header { type_id: 0, rows: u32(targets.size / 2) }) else panic("it's small")
  })

  for i, targets in objects {
    for k, target in targets {
      if target == 0 { continue }
      memory.bytes.store_le32(first_row_of(addresses[i]) + 4 * k, addresses[target - 1])
    }
  }

  memory.roots["top"] = addresses[0]
  memory
}

fn keep_all() -> Migration { Migration(Schema(old_types), Schema(old_types), []) }

fn drop_spare() -> Migration {
  new_types = [Layout("Node", [Field("next", :ref)])]
  Migration(Schema(old_types), Schema(new_types), [:drop("Node", "spare")])
}

fn live_list(memory: Memory, migration: Migration) -> List<Size> {
  (worth_sharing, least_mail) = each((1, 1 << 20), (8, 1 << 20), (1000, 1), (1, 1), (8, 300))
  grain = Grain { stripe_shift: 6, worth_sharing, least_mail }
  BitSet.of_words(find_live(memory, migration, grain)).list()
}

fn path_to_last(memory: Memory, migration: Migration) -> Text {
  last = u32(memory.starts.last() else panic("there's a root"))
  "{path_to(memory, migration, last, memory.objects)}"
}

test "a dropped field keeps nothing alive" {
  memory = graph([[2, 3], [1, 0], [4, 2], [0, 0], [1, 5]])
  addresses = memory.starts.list()
  expect live_list(memory, keep_all()) == addresses[..4]
  expect live_list(memory, drop_spare()) == addresses[..2]
}

test "a path is a shortest one through fields that are kept" {
  memory = graph([[2, 4], [0, 0, 3, 0], [4, 0], [1, 0]])
  expect path_to_last(memory, keep_all()) == "top.spare"
  expect path_to_last(memory, drop_spare()) == "top.next[1].next.next"
}

test "the path to a root's object is the root's name" {
  expect path_to_last(graph([[1, 1]]), keep_all()) == "top"
}

test "a long chain's path is short to read" {
  chain = List.filled_by(5000, i => [(i + 2) % 5001, 0].list())
  expect path_to_last(graph(chain), keep_all()) == "top.next*4999"
}

fn expect_as_plain(seed: Int) {
  (memory, migration) = sample(seed)
  live = plain.live_objects(memory, migration)
  expect live_list(memory, migration) == live.map(address => Int(address))
  for goal in [live[0], live[live.size / 2], live[live.size - 1]] {
    path = plain.path_to(memory, migration, goal)
    for worth_sharing in [1, 8, 1000] {
      // With these counts, the readers have no room, run out of it, and have plenty.
      for count in [0, live.size, 1 << 14] {
        expect path_to(memory, migration, goal, count, Grain { worth_sharing }) == path
      }
    }
  }
}

test "the live objects and the paths are the plain search's" (seed: Int) { expect_as_plain(seed) }

test "they're the plain search's for a fixed set of heaps" { expect_as_plain(each(0..100)) }
