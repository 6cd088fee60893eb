// Compares a measured cost with what the runtime says that the pause holds. Each upgrade has to
// finish in the memory that was reported, and each fixed heap's has to run out with a little less.
// So the log shows stopped tasks.
import heapshift { Field, Heap, Layout, Rule }
import ../tests/alarms { alarm_trial }
import ../tests/drawn_trials { drawn_list, drawn_tree, node_fields, spoil }
import ../tests/rooms { Trial, allowance, pause_fits }

// With this many, each table that has an entry for every block is at least twice the allowance.
const objects = 1_000_000

// `grown` objects outgrow the forwarding table's digits, and `collected` ones aren't traced again.
type Form = records | garbage | array | rooted | grown | collected | many_types

// Types that a large program would have, though this heap has none of their objects.
fn other_types(count: Int, fields: Int) -> List<Layout> {
  List.filled_by(count, t => Layout("T{t}", List.filled_by(fields, i => Field("f{i}", :u32))))
}

fn reordered(types: [Layout]) -> List<Layout> {
  types.map(layout => Layout(layout.name, layout.fields.reversed()))
}

fn build(form: Form) -> Trial {
  others = other_types(if form is :many_types { 1000 } else { 0 }, 40)
  var heap = Heap(others + [Layout("Node", node_fields)])
  var last = heap.allocate("Node", if form is :array { u32(2 * objects) } else { 1 })
  for i in 1..if form is :array { 1 } else { objects } {
    next = heap.allocate("Node")
    if form is :garbage and i % 2 == 0 { continue }
    if form is :rooted and i % 10 == 0 { heap.set_root("root{i}", next) }
    heap.link(next, "next", last)
    last = next
  }

  heap.set_root("last", last)
  if form is :collected {
    // The last blocks then have no object's start.
    heap.set_root("tail", heap.allocate("Node", 1000))
    _ = heap.measure(heap.layouts(), [])
    heap.upgrade()
  }

  added = List.filled_by(if form is :grown { 9 } else { 1 }, i => Field("new{i}", :u64))
  rules = added.map(field => Rule.add("Node", field.name, :int(0)))
  Trial { heap, types: reordered(others) + [Layout("Node", node_fields + added)], rules }
}

// One live object among many dead ones.
fn refused_among_garbage() -> Trial {
  var heap = Heap([Layout("Node", node_fields)])
  nodes = List.filled_by(objects, _ => heap.allocate("Node"))
  heap.set_root("only", nodes[0])
  var trial = Trial { types: heap.layouts(), heap, rules: [] }
  spoil(edit trial, nodes[0])
  trial
}

// Enough arrays to be searched on all cores, whose rows all lead to one object.
fn refused_behind_arrays() -> Trial {
  var heap = Heap([Layout("Node", node_fields)])
  goal = heap.allocate("Node")
  for i in 0..300 {
    array = heap.allocate("Node", 5000)
    for row in 0..5000 { heap.link(array, "next", goal, row) }
    heap.set_root("array{i}", array)
  }

  var trial = Trial { types: heap.layouts(), heap, rules: [] }
  spoil(edit trial, goal)
  trial
}

fn check_drawn(trial: Trial, name: Str) {
  if not pause_fits(trial, allowance(trial)) {
    Console.print(name)
    panic("a drawn heap's pause holds more than its cost")
  }
}

fn main() {
  for form in Form.all {
    trial = build(form)
    spare = allowance(trial)
    if not pause_fits(trial, spare) { panic("{form.name}: the pause holds more than its cost") }
    if pause_fits(trial, -spare) { panic("{form.name}: the pause holds less than its cost") }
    Console.print("{form.name}: as measured")
  }

  for trial in [refused_among_garbage(), refused_behind_arrays()] {
    if not pause_fits(trial, allowance(trial)) { panic("a refusal holds more than the cost") }
  }

  // Here the cost is the search's, and then the path's, since the copy would take less.
  for trial in [refused_among_garbage(), alarm_trial(objects, ["next"], ["next"])] {
    if pause_fits(trial, -allowance(trial)) { panic("a refusal holds less than the cost") }
  }

  for seed in 0..100 {
    check_drawn(drawn_tree(seed), "heap {seed}")
    check_drawn(drawn_list(seed), "list {seed}")
  }
}
