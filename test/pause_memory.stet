// Compares a measured cost with what the runtime says that the pause holds. Each upgrade has to
// finish in the memory that was reported, and each fixed heap's has to run out with a little less.
// So the log shows stopped tasks. Surveys, and paths that are asked for, get the same room.
import heapshift { Cost, Field, Heap, Layout, Ref, Rule, Unconvertible }
import random { Rng }
import ../tests/alarms { add_alarms }
import ../tests/random_worlds { any_kind, random_update }
import ../tests/raw_heaps { RawHeap }
import ../tests/refusals { refusal_of }
import ../tests/rooms { Trial, allowance, in_measured_room, pause_fits }
import ../tests/scripts { insist }

// With this many, each table that has an entry for every block is at least twice the allowance.
const objects = 1_000_000
const node_fields: List<Field> = [Field("next", :ref), Field("x", :u32)]

// `grown` objects outgrow the forwarding table's digits, and `collected` ones aren't traced again.
type Form = records | garbage | array | rooted | grown | collected | many_types

// Narrows `x` in the last type, which is Node, and gives this node a value that won't fit.
fn spoil(edit trial: Trial, node: Ref) {
  trial.heap.set(node, "x", :int(1 << 31))
  trial.types[trial.types.size - 1].fields[1].kind = :i32
  trial.rules.push(:convert("Node", "x"))
  trial.is_refused = true
}

// Types that a large program would have, though this heap has none of their objects.
fn other_types(count: Int, fields: Int) -> List<Layout> {
  List.filled_by(count, t => Layout("T{t}", List.filled_by(fields, i => Field("f{i}", :u32))))
}

fn reordered(types: [Layout]) -> List<Layout> {
  types.map(layout => Layout(layout.name, layout.fields.reversed()))
}

fn build(form: Form) -> Trial {
  others = other_types(if form is :many_types { 1000 } else { 0 }, 40)
  var heap = Heap(others + [Layout("Node", node_fields)])
  var last = heap.allocate("Node", if form is :array { u32(2 * objects) } else { 1 })
  for i in 1..if form is :array { 1 } else { objects } {
    next = heap.allocate("Node")
    if form is :garbage and i % 2 == 0 { continue }
    if form is :rooted and i % 10 == 0 { heap.set_root("root{i}", next) }
    heap.link(next, "next", last)
    last = next
  }

  heap.set_root("last", last)
  if form is :collected {
    // The last blocks then have no object's start.
    heap.set_root("tail", heap.allocate("Node", 1000))
    _ = heap.measure(heap.layouts(), [])
    heap.upgrade()
  }

  added = List.filled_by(if form is :grown { 9 } else { 1 }, i => Field("new{i}", :u64))
  rules = added.map(field => Rule.add("Node", field.name, :int(0)))
  Trial { heap, types: reordered(others) + [Layout("Node", node_fields + added)], rules }
}

// One live object among many dead ones.
fn refused_among_garbage() -> Trial {
  var heap = Heap([Layout("Node", node_fields)])
  nodes = List.filled_by(objects, _ => heap.allocate("Node"))
  heap.set_root("only", nodes[0])
  var trial = Trial { types: heap.layouts(), heap, rules: [] }
  spoil(edit trial, nodes[0])
  trial
}

// Enough arrays to be searched on all cores, whose rows all lead to one object.
fn refused_behind_arrays() -> Trial {
  var heap = Heap([Layout("Node", node_fields)])
  goal = heap.allocate("Node")
  for i in 0..300 {
    array = heap.allocate("Node", 5000)
    for row in 0..5000 { heap.link(array, "next", goal, row) }
    heap.set_root("array{i}", array)
  }

  var trial = Trial { types: heap.layouts(), heap, rules: [] }
  spoil(edit trial, goal)
  trial
}

// Draws few or many types, narrow or wide, and an update for them.
fn drawn_types(edit rng: Rng) -> Trial {
  (count, width) = ([1, 30, 300][rng.below(3)], [4, 40, 400][rng.below(3)])
  types = List.filled_by(count, t => {
    Layout("T{t}", List.filled_by(rng.below(width), i => Field("f{i}", any_kind(edit rng))))
  })

  (update, rules) = random_update(edit rng, types, "_new")
  var heap = Heap(types + [Layout("Node", node_fields)])
  for index, layout in types {
    if update.successors[index] is none or rng.chance(0.5) { continue }
    heap.set_root(layout.name, heap.allocate(layout.name, u32(rng.below(3))))
  }

  Trial { heap, types: update.types + [Layout("Node", node_fields)], rules }
}

// Adds a tree of records or arrays, among any amount of garbage. The root has a row for each of its
// children, and every other row leads to a new child or to the root. Half the time, the last child
// can't be converted.
fn drawn(seed: Int) -> Trial {
  var rng = random.new(seed)
  var trial = drawn_types(edit rng)
  edit heap = trial.heap
  rows = [1, 3, 400][rng.below(3)]
  garbage = [0.0, 0.5, 0.999][rng.below(3)]
  root = heap.allocate("Node", u32([1, 300, 100_000][rng.below(3)]))
  heap.set_root("tree", root)
  var vacancies = List.filled_by(heap.rows(root), row => (root, row)), filled = 0
  for _ in 0..rng.below(400_000 / rows) {
    node = heap.allocate("Node", u32(rows))
    if rng.chance(garbage) { continue }
    (parent, row) = vacancies[filled]
    filled += 1
    heap.link(parent, "next", node, row)
    for own in 0..rows { vacancies.push((node, own)) }
  }

  for (node, row) in vacancies[filled..] { heap.link(node, "next", root, row) }
  if rng.chance(0.5) { spoil(edit trial, vacancies[vacancies.size - 1].0) }
  trial
}

// Draws a list of any length, whose last object can't be converted. Its links are often as small as
// an object with a reference can be, or become so, which leaves the least room for the path. Its
// steps take any field and row, its fields' names may be huge, and it may hold many empty objects.
fn drawn_list(seed: Int) -> Trial {
  var rng = random.new(seed)
  letters = [1, 40, 200_000][rng.below(3)]
  links = List.filled_by([1, 2, 5][rng.below(3)], i => Field("{i}".pad_start(letters, 'n'), :ref))
  dropped = List.filled_by([0, 4][rng.below(2)], i => Field("old{i}", :u64))
  others = [Layout("Empty", []), Layout("Node", node_fields)]
  var heap = Heap([Layout("Link", links + dropped)] + others)

  // Following a field by a huge name is slow, so those lists are shorter.
  length = rng.between(1, min(1 << rng.between(8, 19), 400_000_000 / letters))
  most_rows = [1, 1, 2, 9][rng.below(4)]
  goal = heap.allocate("Node")
  var first = goal
  for _ in 0..length {
    link = heap.allocate("Link", u32(rng.between(1, most_rows)))
    heap.link(link, links[rng.below(links.size)].name, first, rng.below(heap.rows(link)))
    first = link
  }

  heap.set_root("list", first)
  shelf = heap.allocate("Node", u32([0, 0, length][rng.below(3)]))
  for row in 0..heap.rows(shelf) { heap.link(shelf, "next", heap.allocate("Empty"), row) }
  heap.set_root("shelf", shelf)

  rules = dropped.map(field => Rule.drop("Link", field.name))
  var trial = Trial { heap, types: [Layout("Link", links)] + others, rules }
  spoil(edit trial, goal)
  trial
}

// A list of Alarms that have these references, and whose `code` becomes a u32. The last row of the
// last Alarm has this code.
fn alarm_trial(count: Int, links: [Str], ways: [Str], rows: Int = 1, code: Int = -1) -> Trial {
  fields = links.map(name => Field(name, :ref))
  var heap = Heap([Layout("Alarm", fields + [Field("code", :i32)])])
  last = add_alarms(edit heap, count, ways, rows)
  heap.set(last, "code", :int(code), rows - 1)
  types = [Layout("Alarm", fields + [Field("code", :u32)])].list()
  Trial { heap, types, rules: [:convert("Alarm", "code")], is_refused: code < 0 }
}

// What a list of Alarms may take beyond its cost.
const alarms_allowance = 64 << 10

// Returns the cost and the refusal of a list of Alarms, which has to name the last one.
fn refused_alarms(trial: Trial) -> (Cost, Unconvertible) {
  in_measured_room(trial, alarms_allowance, (edit heap, cost) => {
    problem = refusal_of(edit heap) else panic("-1 was accepted as a u32")
    insist(heap.bytes() == trial.heap.bytes(), "a refusal leaves the heap as it was")
    found = heap.object_at(problem.path) else panic("the path leads nowhere")
    code = heap.get(found, "code", heap.rows(found) - 1)
    insist(code == :int(-1), "the path finds the last Alarm")
    (cost, problem)
  })
}

fn check_a_short_list() {
  trial = alarm_trial(3000, ["next", "other"], ["next"])
  (cost, problem) = refused_alarms(trial)
  insist((cost.new_heap_bytes, cost.table_bytes) == (72_008, 5656), "3,000 Alarms have their cost")
  insist(
    "{problem}"
      == "can't convert the Alarm at alarms.next*2999: code is -1, which doesn't fit in u32",
    "3,000 Alarms have their refusal",
  )

  size = in_measured_room(trial, alarms_allowance, (edit heap, _) => {
    path = refusal_of(edit heap)?.path else panic("-1 was accepted as a u32")
    heap.set(heap.object_at(path) else panic("the path leads nowhere"), "code", :int(7))
    heap.upgrade()
    insist(heap.object_at(path) is not none, "the path still leads to an Alarm")
    heap.bytes().size
  })

  insist(size == 72_008, "3,000 Alarms upgrade once they're mended")
}

fn check_a_long_name() {
  name = "previous_alarm_in_this_turbines_history"
  (cost, problem) = refused_alarms(alarm_trial(objects, [name, "other"], [name]))
  insist("{problem.path}" == "alarms.{name}*999999", "a long name is in the path")
  insist(cost.new_heap_bytes == 24_000_008, "an Alarm with two references takes 24 bytes")
  insist(cost.table_bytes <= 9_875_656, "a path adds at most 8 bytes for each Alarm")
}

fn check_steps_that_alternate() {
  (_, problem) = refused_alarms(alarm_trial(objects, ["next", "other"], ["next", "other"]))
  insist(problem.path.steps.size == 999_999, "a path has every step")
  insist("{problem.path}" == "alarms" + ".next.other".repeat(499_999) + ".next", "steps alternate")
}

fn check_small_alarms() {
  (cost, problem) = refused_alarms(alarm_trial(objects, ["next"], ["next"]))
  insist(cost.new_heap_bytes == 16_000_008, "an Alarm with one reference takes 16 bytes")
  insist("{problem.path}" == "alarms.next*999999", "small Alarms have their path")

  sound = alarm_trial(objects, ["next"], ["next"], code: 0)
  survivors = in_measured_room(sound, alarms_allowance, (edit heap, _) => {
    heap.upgrade()
    heap.object_count()
  })

  insist(survivors == objects, "every small Alarm survives")
}

fn check_a_list_of_arrays() {
  (_, problem) = refused_alarms(alarm_trial(100_000, ["next", "other"], ["next"], rows: 3))
  insist(problem.path.steps.size == 99_999, "a path has a step for each array")
  path = "alarms" + "[0].next[1].next[2].next".repeat(33_333)
  insist(
    "{problem}"
      == "can't convert the Alarm at {path}: code in row 2 is -1, which doesn't fit in u32",
    "a refusal names each row",
  )
}

// A report has its own copy of its root's name, its type's and its misfit's, and just one of each.
fn check_the_names_in_a_report() {
  name = "n".repeat(1 << 20)
  var heap = Heap([Layout(name, [Field(name, :i32)])])
  object = heap.allocate(name)
  heap.set(object, name, :int(-1))
  heap.set_root(name, object)
  types = [Layout(name, [Field(name, :u32)])].list()
  trial = Trial { heap, types, rules: [:convert(name, name)], is_refused: true }
  insist(
    pause_fits(trial, allowance(trial) + 3 * name.size),
    "a report copies only its three names",
  )
}

fn check_a_survey_of_alarms() {
  var trial = alarm_trial(objects, ["next"], ["next"])
  var alarm = trial.heap.root("alarms") else panic("the list has a root"), first = List<Ref>()
  while trial.heap.follow(alarm, "next") is some(next) {
    trial.heap.set(alarm, "code", :int(-1))
    if first.size < 100 { first.push(alarm) }
    alarm = next
  }

  (survey, path) = in_measured_room(trial, alarms_allowance, (edit heap, _) => {
    (heap.survey(100), heap.path_to(alarm) else panic("the last Alarm survives"))
  })

  insist(survey.count == objects, "a survey counts every Alarm")
  insist(survey.listed.map(found => found.object) == first, "a survey lists the first 100")
  insist("{path}" == "alarms.next*999999", "the last Alarm has its path")

  var unlimited = copy trial.heap
  _ = unlimited.measure(trial.types, trial.rules)
  insist(unlimited.survey(100) == survey, "a survey is the same on all cores")

  trial.rules.push(:replace("Alarm", "code", :int(-1), :int(0)))
  size = in_measured_room(trial, alarms_allowance, (edit heap, _) => {
    heap.upgrade()
    heap.bytes().size
  })

  insist(size == 16_000_008, "one upgrade replaces every code")
}

// What README.md says that a survey may take beyond the cost.
const bytes_per_finding = 80
const bytes_per_converted_field = 500

// Returns objects that each have a root. All their fields have one signed kind, and hold -1.
fn all_minus_one(layout: Layout, count: Int, rows: Int) -> Heap {
  size = rows * layout.fields.sum(field => field.kind.size)
  var raw = RawHeap()
  for i in 0..count {
    raw.roots["{i}"] = raw.add(0, rows, (edit bytes) => bytes.grow_by(size, 0xff))
  }

  raw.load([layout])
}

// Surveys objects of one type, whose every value is a -1 that has to become a u8. It doesn't get
// the new heap's room, which would hide a few copies of a name.
fn check_a_survey(layout: Layout, count: Int, limit: Int, more_rules: [Rule] = []) {
  width = layout.fields.size
  trial = Trial {
    heap: all_minus_one(layout, count, rows: 1),
    types: [Layout(layout.name, layout.fields.map(field => Field(field.name, :u8)))],
    rules: layout.fields.map(field => Rule.convert(layout.name, field.name)) + more_rules,
  }

  new_heap_bytes = count * (8 + width.round_up(8))
  spare = bytes_per_converted_field * width + bytes_per_finding * limit - new_heap_bytes
  survey = in_measured_room(trial, allowance(trial) + spare, (edit heap, _) => heap.survey(limit))
  insist(survey.summaries.size == width and survey.listed.size == limit, "every field is bad")
}

// The first has names that are too long to copy, and the others have many fields in many parts.
fn check_large_surveys() {
  name = "n".repeat(1 << 20)
  check_a_survey(Layout(name, [Field(name, :i64)]), 50_000, 50_000)
  wide = Layout("Wide", List.filled_by(2000, i => Field("f{i}", :i64)))
  check_a_survey(wide, 2000, 0)
  check_a_survey(wide, 2000, 0, wide.fields.map(field => Rule.scale("Wide", field.name, 10)))
}

// Each value is bad, and has just one byte of the new heap's room for a note of its place.
fn check_a_survey_of_bytes(arrays: Int, rows: u32) {
  trial = Trial {
    heap: all_minus_one(Layout("Byte", [Field("x", :i8)]), arrays, rows),
    types: [Layout("Byte", [Field("x", :u8)])],
    rules: [:convert("Byte", "x")],
  }

  for limit in [1, 70_000] {
    spare = allowance(trial) + bytes_per_finding * limit
    listed = in_measured_room(trial, spare, (edit heap, _) => heap.survey(limit).listed.size)
    insist(listed == limit, "every byte is bad")
  }
}

fn check_drawn(trial: Trial, name: Str) {
  in_measured_room(trial, allowance(trial), (edit heap, _) => {
    survey = heap.survey(10)
    insist(survey.count == Int(trial.is_refused), "a survey of {name} finds what was spoiled")
    for found in survey.listed {
      insist(heap.path_to(found.object) is not none, "it has a path")
    }
  })

  if not pause_fits(trial, allowance(trial)) {
    Console.print(name)
    panic("a drawn heap's pause holds more than its cost")
  }
}

fn main() {
  for form in Form.all {
    trial = build(form)
    spare = allowance(trial)
    if not pause_fits(trial, spare) { panic("{form.name}: the pause holds more than its cost") }
    if pause_fits(trial, -spare) { panic("{form.name}: the pause holds less than its cost") }
    Console.print("{form.name}: as measured")
  }

  for trial in [refused_among_garbage(), refused_behind_arrays()] {
    if not pause_fits(trial, allowance(trial)) { panic("a refusal holds more than the cost") }
  }

  // Here the cost is the search's, and then the path's, since the copy would take less.
  for trial in [refused_among_garbage(), alarm_trial(objects, ["next"], ["next"])] {
    if pause_fits(trial, -allowance(trial)) { panic("a refusal holds less than the cost") }
  }

  check_a_short_list()
  check_a_long_name()
  check_steps_that_alternate()
  check_small_alarms()
  check_a_list_of_arrays()
  check_the_names_in_a_report()
  check_a_survey_of_alarms()
  check_large_surveys()
  check_a_survey_of_bytes(1, 70_000)
  check_a_survey_of_bytes(16, 530_000)
  check_a_survey_of_bytes(70_000, 1)

  for seed in 0..100 {
    check_drawn(drawn(seed), "heap {seed}")
    check_drawn(drawn_list(seed), "list {seed}")
  }
}
