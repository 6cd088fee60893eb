// Checks that measuring gives a cost or a refusal with just the room that README.md states.
import heapshift { Cost, Field, Heap, Layout, Ref, Rule, Unconvertible }
import runtime
import tasks

// A heap, and the update that it's about to be measured for.
data Trial { heap: Heap, types: List<Layout>, rules: List<Rule> = [] }

type Answer = cost(Cost) | refusal(Text)

// This is README.md's table.
fn Trial.stated_room(self) -> Int {
  var names = List<Text>()
  for layout in @heap.layouts() + @types {
    names.push(layout.name)
    for field in layout.fields { names.push(field.name) }
  }

  1_000_000
    + @heap.bytes().size / 4
    + 24 * @heap.object_count()
    + 4 * @heap.root_names().size
    + names.sum(name => 2000 + 10 * name.size)
    + @rules.sum(rule => 2000 + 10 * letters_in(rule))
}

fn letters_in(rule: Rule) -> Int {
  match rule {
    :rename(a, b, c) => a.size + b.size + c.size
    :rename_type(a, b) | :add(a, b, _) | :add_ref(a, b) | :widen(a, b) => a.size + b.size
    :convert(a, b) | :drop(a, b) | :replace(a, b, _, _) | :scale(a, b, _) => a.size + b.size
  }
}

fn Trial.measure(edit self) -> Answer {
  cost = @heap.measure(@types, @rules) catch Unconvertible(problem) { return :refusal("{problem}") }

  :cost(cost)
}

// Returns none if measuring runs out of memory.
fn Trial.in_stated_room(self) -> Answer? {
  room = @stated_room()
  tasks.isolated(limits: tasks.Limits { memory: 512 << 20 }, () => {
    var trial = copy self
    left = runtime.read(:memory_left) else panic("the call has a limit")
    ballast = List.filled(left - room, u8(0))
    answer: Answer? = trial.measure()
    if ballast.last() != 0 { panic("this keeps the ballast until measuring is over") }
    answer
  }) catch tasks.StopReport(stop) {
    if stop.reason is not :memory { panic("{stop}") }
    none
  }
}

fn insist(holds: Bool, rule: Str) {
  if not holds { panic("it's not true that {rule}") }
}

fn check_cost(trial: Trial, live_objects: Int, new_heap_bytes: Int) {
  insist(trial.stated_room() < 32_000_000, "the room is under 32 MB")
  some(:cost(cost)) = trial.in_stated_room() else panic("there's no cost in the stated room")
  insist((cost.live_objects, cost.new_heap_bytes) == (live_objects, new_heap_bytes), "it's right")
}

const alarm: Layout = Layout("Alarm", [Field("next", :ref), Field("code", :i32)])
const note: Layout = Layout("Note", [])
const sample: Layout = Layout("Sample", [Field("wind", :i16)])
const index: Layout = Layout("Index", [Field("log", :ref)])

// Returns the last of them.
fn add_alarms(edit heap: Heap, count: Int) -> Ref {
  var last = heap.allocate("Alarm")
  heap.set_root("alarms", last)
  for _ in 1..count {
    next = heap.allocate("Alarm")
    heap.link(last, "next", next)
    last = next
  }

  last
}

fn check_a_list() {
  var heap = Heap([alarm, note])
  last = add_alarms(edit heap, 1_000_000)
  check_cost(Trial { heap, types: [alarm, note] }, 1_000_000, 16_000_008)

  heap.link(last, "next", heap.allocate("Note"))
  refusal = "can't convert the Note at alarms.next*1000000: the update has no such type"
  insist(Trial { heap, types: [alarm] }.in_stated_room() == :refusal(refusal), "a Note is refused")
}

// Each Sample has this many rows of the index.
fn indexed(samples: Int, rows: Int) -> Trial {
  var heap = Heap([sample, index])
  logs = heap.allocate("Index", u32(samples * rows))
  heap.set_root("logs", logs)
  for i in 0..samples {
    log = heap.allocate("Sample")
    for row in 0..rows { heap.link(logs, "log", log, i * rows + row) }
  }

  Trial { heap, types: [sample, index] }
}

// Enough other roots to have the cores share the work.
fn check_many_references() {
  var trial = indexed(1, 2_000_000)
  for i in 0..300 { trial.heap.set_root("{i}", trial.heap.allocate("Sample")) }
  check_cost(trial, 302, 8_004_832)
}

fn main() {
  check_a_list()
  check_cost(indexed(1_000_000, 1), 1_000_001, 20_000_016)
  check_many_references()
}
