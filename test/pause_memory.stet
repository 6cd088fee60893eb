// Compares a measured cost with what the runtime says that the pause holds. Each upgrade has to
// finish in the memory that was reported, and each fixed heap's has to run out with a little less.
// So the log shows stopped tasks.
import heapshift { Field, Heap, Layout, Ref, Rule, Unconvertible }
import random { Rng }
import runtime
import tasks
import ../tests/random_worlds { any_kind, random_update }

// This covers what NOTES.md says that a cost leaves out, and the allocator's rounding. Each table
// of these heaps that has an entry for every block is at least twice as large.
fn allowance(trial: Trial) -> Int {
  types = trial.heap.layouts()
  always = (64 << 10) + 600 * types.size
  if not trial.is_refused { return always }

  var heap = copy trial.heap
  _ = heap.measure(trial.types, trial.rules)
  problem = refusal_of(edit heap) else panic("it has a value that won't fit")
  links = types.sum(layout => layout.fields.count(field => field.kind is :ref))
  always + 100 * links + 50 * problem.path.steps.size
}

const objects = 1_000_000
const node_fields: List<Field> = [Field("next", :ref), Field("x", :u32)]

// `grown` objects outgrow the forwarding table's digits, and `collected` ones aren't traced again.
type Form = records | garbage | array | rooted | grown | collected | many_types

// A heap, and the update that it's about to get.
data Trial { heap: Heap, types: List<Layout>, rules: List<Rule>, is_refused: Bool = false }

// Narrows `x` in the last type, which is Node, and gives this node a value that won't fit.
fn Trial.spoil(edit self, node: Ref) {
  @heap.set(node, "x", :int(1 << 31))
  @types[@types.size - 1].fields[1].kind = :i32
  @rules.push(:convert("Node", "x"))
  @is_refused = true
}

// Types that a large program would have, though this heap has none of their objects.
fn other_types(count: Int, fields: Int) -> List<Layout> {
  List.filled_by(count, t => Layout("T{t}", List.filled_by(fields, i => Field("f{i}", :u32))))
}

fn reordered(types: [Layout]) -> List<Layout> {
  types.map(layout => Layout(layout.name, layout.fields.reversed()))
}

fn build(form: Form) -> Trial {
  others = other_types(if form is :many_types { 1000 } else { 0 }, 40)
  var heap = Heap(others + [Layout("Node", node_fields)])
  var last = heap.allocate("Node", if form is :array { u32(2 * objects) } else { 1 })
  for i in 1..if form is :array { 1 } else { objects } {
    next = heap.allocate("Node")
    if form is :garbage and i % 2 == 0 { continue }
    if form is :rooted and i % 10 == 0 { heap.set_root("root{i}", next) }
    heap.link(next, "next", last)
    last = next
  }

  heap.set_root("last", last)
  if form is :collected {
    // The last blocks then have no object's start.
    heap.set_root("tail", heap.allocate("Node", 1000))
    _ = heap.measure(heap.layouts(), [])
    heap.upgrade()
  }

  added = List.filled_by(if form is :grown { 9 } else { 1 }, i => Field("new{i}", :u64))
  rules = added.map(field => Rule.add("Node", field.name, :int(0)))
  Trial { heap, types: reordered(others) + [Layout("Node", node_fields + added)], rules }
}

// One live object among many dead ones.
fn refused_among_garbage() -> Trial {
  var heap = Heap([Layout("Node", node_fields)])
  nodes = List.filled_by(objects, _ => heap.allocate("Node"))
  heap.set_root("only", nodes[0])
  var trial = Trial { types: heap.layouts(), heap, rules: [] }
  trial.spoil(nodes[0])
  trial
}

// Enough arrays to be searched on all cores, whose rows all lead to one object.
fn refused_behind_arrays() -> Trial {
  var heap = Heap([Layout("Node", node_fields)])
  goal = heap.allocate("Node")
  for i in 0..300 {
    array = heap.allocate("Node", 5000)
    for row in 0..5000 { heap.link(array, "next", goal, row) }
    heap.set_root("array{i}", array)
  }

  var trial = Trial { types: heap.layouts(), heap, rules: [] }
  trial.spoil(goal)
  trial
}

// Draws few or many types, narrow or wide, and an update for them.
fn drawn_types(edit rng: Rng) -> Trial {
  (count, width) = ([1, 30, 300][rng.below(3)], [4, 40, 400][rng.below(3)])
  types = List.filled_by(count, t => {
    Layout("T{t}", List.filled_by(rng.below(width), i => Field("f{i}", any_kind(edit rng))))
  })

  (update, rules) = random_update(edit rng, types, "_new")
  var heap = Heap(types + [Layout("Node", node_fields)])
  for index, layout in types {
    if update.successors[index] is none or rng.chance(0.5) { continue }
    heap.set_root(layout.name, heap.allocate(layout.name, u32(rng.below(3))))
  }

  Trial { heap, types: update.types + [Layout("Node", node_fields)], rules }
}

// Adds a tree of records or arrays, among any amount of garbage. The root has a row for each of its
// children, and every other row leads to a new child or to the root. Half the time, the last child
// can't be converted.
fn drawn(seed: Int) -> Trial {
  var rng = random.new(seed)
  var trial = drawn_types(edit rng)
  edit heap = trial.heap
  rows = [1, 3, 400][rng.below(3)]
  garbage = [0.0, 0.5, 0.999][rng.below(3)]
  root = heap.allocate("Node", u32([1, 300, 100_000][rng.below(3)]))
  heap.set_root("tree", root)
  var vacancies = List.filled_by(heap.rows(root), row => (root, row)), filled = 0
  for _ in 0..rng.below(400_000 / rows) {
    node = heap.allocate("Node", u32(rows))
    if rng.chance(garbage) { continue }
    (parent, row) = vacancies[filled]
    filled += 1
    heap.link(parent, "next", node, row)
    for own in 0..rows { vacancies.push((node, own)) }
  }

  for (node, row) in vacancies[filled..] { heap.link(node, "next", root, row) }
  if rng.chance(0.5) { trial.spoil(vacancies[vacancies.size - 1].0) }
  trial
}

fn memory_left() -> Int {
  runtime.read(:memory_left) else panic("the call has a limit")
}

// What `measure` keeps about the layouts and rules, which is the same for an empty heap.
fn kept_for_layouts(trial: Trial) -> Int {
  var empty = Heap(trial.heap.layouts())
  before = memory_left()
  _ = empty.measure(trial.types, trial.rules)
  kept = before - memory_left()
  empty.upgrade()
  kept
}

fn refusal_of(edit heap: Heap) -> Unconvertible? {
  heap.upgrade() catch Unconvertible(problem) { return problem }
  none
}

// Whether the pause fits in the old heap's memory, the cost's, and this many bytes more.
fn fits(trial: Trial, spare: Int) -> Bool {
  tasks.isolated(limits: tasks.Limits { memory: 256 << 20 }, () => {
    var heap = copy trial.heap
    kept = kept_for_layouts(trial)
    before = memory_left() - kept
    cost = heap.measure(trial.types, trial.rules)
    ballast = List.filled(before - cost.new_heap_bytes - cost.table_bytes - spare, u8(0))
    if (refusal_of(edit heap) is not none) != trial.is_refused { panic("it ended the wrong way") }
    ballast.sum() == 0
  }) catch tasks.StopReport(stop) {
    if stop.reason is not :memory { panic("{stop}") }
    false
  }
}

fn main() {
  for form in Form.all {
    trial = build(form)
    spare = allowance(trial)
    if not fits(trial, spare) { panic("{form.name}: the pause holds more than its cost") }
    if fits(trial, -spare) { panic("{form.name}: the pause holds less than its cost") }
    Console.print("{form.name}: as measured")
  }

  for trial in [refused_among_garbage(), refused_behind_arrays()] {
    if not fits(trial, allowance(trial)) { panic("a refusal holds more than the cost") }
  }

  // Here the cost is the search's, since the copy would take less.
  sparse = refused_among_garbage()
  if fits(sparse, -allowance(sparse)) { panic("a refusal holds less than the cost") }

  for seed in 0..100 {
    trial = drawn(seed)
    if not fits(trial, allowance(trial)) {
      Console.print("seed {seed}")
      panic("a drawn heap's pause holds more than its cost")
    }
  }
}
