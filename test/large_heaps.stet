// Upgrades large heaps of four shapes, checks the results and prints the times. The argument is
// the number of rows in each heap, which is a million by default.
import heapshift { Field, Heap, Layout, Number, Ref, Rule, Unconvertible }
import random
import ../tests/scripts { argument }

const old_types: List<Layout> = [
  Layout("Node", [
    Field("id", :i32),
    Field("rpm", :u16),
    Field("flags", :u8),
    Field("wind", :f32),
    Field("left", :ref),
    Field("right", :ref),
    Field("spare", :ref),
  ]),
]

const new_types: List<Layout> = [
  Layout("Node", [
    Field("id", :u64),
    Field("speed", :u16),
    Field("flags", :u8),
    Field("wind", :f64),
    Field("left", :ref),
    Field("right", :ref),
    Field("limit", :u16),
  ]),
]

const changes: List<Rule> = [
  :widen("Node", "id"),
  :widen("Node", "wind"),
  :rename("Node", "rpm", "speed"),
  :drop("Node", "spare"),
  :add("Node", "limit", :int(1800)),
]

type Graph = chain | tree | scattered | array

fn wind_of(id: Int) -> Number { :float(F64(id % 1000) / 8.0) }

// Every node is live. An array is one object, with a row for each node.
fn build(graph: Graph, count: Int) -> (Heap, List<(Ref, Int)>) {
  var heap = Heap(old_types), rng = random.new(1)
  var nodes = if graph is :array {
    array = heap.allocate("Node", u32(count))
    List.filled_by(count, row => (array, row))
  } else {
    List.filled_by(count, _ => (heap.allocate("Node"), 0))
  }

  if graph is :scattered { rng.shuffle(edit nodes) }
  for id, (node, row) in nodes {
    heap.set(node, "id", :int(id), row)
    heap.set(node, "wind", wind_of(id), row)
    for side in ["left", "right"] {
      heap.link(node, side, nodes.get(child_of(graph, id, side))?.0, row)
    }
  }

  heap.set_root("top", nodes[0].0)
  (heap, nodes)
}

// A chain's nodes all refer back to the first one, as well as on to the next.
fn child_of(graph: Graph, id: Int, side: Str) -> Int {
  match graph {
    :chain => if side == "left" { id + 1 } else { 0 }
    :tree | :scattered => 2 * id + if side == "left" { 1 } else { 2 }
    :array => 0
  }
}

// Walks the upgraded heap in the order of its ids, and checks each node.
fn verify(heap: Heap, graph: Graph, count: Int) {
  var nodes: List<Ref> = [heap.root("top") else panic("the root is lost")]
  for id in 0..count {
    (node, row) = if graph is :array { (nodes[0], id) } else { (nodes[id], 0) }
    if heap.get(node, "id", row) != :int(id)
        or heap.get(node, "wind", row) != wind_of(id)
        or heap.get(node, "limit", row) != :int(1800) {
      panic("node {id} has a wrong number")
    }

    for side in ["left", "right"] {
      child = child_of(graph, id, side)
      found = heap.follow(node, side, row)
      if child == nodes.size and child < count {
        nodes.push(found else panic("node {child} is lost"))
      } else if found != nodes.get(child) {
        panic("node {id} has a wrong link")
      }
    }
  }

  if heap.object_count() != nodes.size { panic("the heap has extra objects") }
}

// Spoils one node, checks that the upgrade is refused, mends it, and returns how long that took.
fn time_refusal(edit heap: Heap, node: Ref, row: Int) -> Duration {
  id = heap.get(node, "id", row)
  heap.set(node, "id", :int(-1), row)
  before = copy heap.bytes()
  start = Clock.monotonic()
  heap.upgrade() catch Unconvertible(problem) {
    elapsed = Clock.monotonic() - start
    if heap.bytes() != before { panic("a failed upgrade changed the heap") }
    if heap.object_at(problem.path) != node { panic("the path leads to another object") }
    heap.set(node, "id", id, row)
    return elapsed
  }

  panic("-1 was accepted as a u64")
}

fn main() {
  count = argument(0, 1_000_000)
  if count < 1 { panic("the argument is a number of rows") }
  for graph in Graph.all {
    var (heap, nodes) = build(graph, count)
    old_size = heap.bytes().size
    start = Clock.monotonic()
    cost = heap.measure(new_types, changes)
    measuring = Clock.monotonic() - start
    refusal = time_refusal(edit heap, nodes[count - 1].0, nodes[count - 1].1)
    pause_start = Clock.monotonic()
    heap.upgrade()
    pause = Clock.monotonic() - pause_start
    verify(heap, graph, count)
    Console.print(
      "{graph.name.pad_end(9)} {old_size >> 20} to {cost.new_heap_bytes >> 20} MiB, "
        + "tables {cost.table_bytes >> 20} MiB: measure {measuring.ms()} ms, "
        + "pause {pause.ms()} ms, refusal {refusal.ms()} ms"
    )
  }
}
