// Large random heaps of Nodes, each with an update, for checking that calls fit in their memory.
import heapshift { Field, Heap, Layout, Ref, Rule }
import random { Rng }
import ./random_worlds { any_kind, random_update }
import ./rooms { Trial }

pub const node_fields: List<Field> = [Field("next", :ref), Field("x", :u32)]

// Narrows `x` in the last type, which is Node, and gives this node a value that won't fit.
pub fn spoil(edit trial: Trial, node: Ref) {
  trial.heap.set(node, "x", :int(1 << 31))
  trial.types[trial.types.size - 1].fields[1].kind = :i32
  trial.rules.push(:convert("Node", "x"))
  trial.is_refused = true
}

// Draws few or many types, narrow or wide, and an update for them.
fn drawn_types(edit rng: Rng) -> Trial {
  (count, width) = ([1, 30, 300][rng.below(3)], [4, 40, 400][rng.below(3)])
  types = List.filled_by(count, t => {
    Layout("T{t}", List.filled_by(rng.below(width), i => Field("f{i}", any_kind(edit rng))))
  })

  (update, rules) = random_update(edit rng, types, "_new")
  var heap = Heap(types + [Layout("Node", node_fields)])
  for index, layout in types {
    if update.successors[index] is none or rng.chance(0.5) { continue }
    heap.set_root(layout.name, heap.allocate(layout.name, u32(rng.below(3))))
  }

  Trial { heap, types: update.types + [Layout("Node", node_fields)], rules }
}

// Adds a tree of records or arrays, among any amount of garbage. The root has a row for each of its
// children, and every other row leads to a new child or to the root. Half the time, the last child
// can't be converted.
pub fn drawn_tree(seed: Int) -> Trial {
  var rng = random.new(seed)
  var trial = drawn_types(edit rng)
  edit heap = trial.heap
  rows = [1, 3, 400][rng.below(3)]
  garbage = [0.0, 0.5, 0.999][rng.below(3)]
  root = heap.allocate("Node", u32([1, 300, 100_000][rng.below(3)]))
  heap.set_root("tree", root)
  var vacancies = List.filled_by(heap.rows(root), row => (root, row)), filled = 0
  for _ in 0..rng.below(400_000 / rows) {
    node = heap.allocate("Node", u32(rows))
    if rng.chance(garbage) { continue }
    (parent, row) = vacancies[filled]
    filled += 1
    heap.link(parent, "next", node, row)
    for own in 0..rows { vacancies.push((node, own)) }
  }

  for (node, row) in vacancies[filled..] { heap.link(node, "next", root, row) }
  if rng.chance(0.5) { spoil(edit trial, vacancies[vacancies.size - 1].0) }
  trial
}

// Draws a list of any length, whose last object can't be converted. Its links are often as small as
// an object with a reference can be, or become so, which leaves the least room for the path. Its
// steps take any field and row, its fields' names may be huge, and it may hold many empty objects.
pub fn drawn_list(seed: Int) -> Trial {
  var rng = random.new(seed)
  letters = [1, 40, 200_000][rng.below(3)]
  links = List.filled_by([1, 2, 5][rng.below(3)], i => Field("{i}".pad_start(letters, 'n'), :ref))
  dropped = List.filled_by([0, 4][rng.below(2)], i => Field("old{i}", :u64))
  others = [Layout("Empty", []), Layout("Node", node_fields)]
  var heap = Heap([Layout("Link", links + dropped)] + others)

  // Following a field by a huge name is slow, so those lists are shorter.
  length = rng.between(1, min(1 << rng.between(8, 19), 400_000_000 / letters))
  most_rows = [1, 1, 2, 9][rng.below(4)]
  goal = heap.allocate("Node")
  var first = goal
  for _ in 0..length {
    link = heap.allocate("Link", u32(rng.between(1, most_rows)))
    heap.link(link, links[rng.below(links.size)].name, first, rng.below(heap.rows(link)))
    first = link
  }

  heap.set_root("list", first)
  shelf = heap.allocate("Node", u32([0, 0, length][rng.below(3)]))
  for row in 0..heap.rows(shelf) { heap.link(shelf, "next", heap.allocate("Empty"), row) }
  heap.set_root("shelf", shelf)

  rules = dropped.map(field => Rule.drop("Link", field.name))
  var trial = Trial { heap, types: [Layout("Link", links)] + others, rules }
  spoil(edit trial, goal)
  trial
}
