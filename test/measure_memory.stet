// Checks that measuring gives a cost or a refusal with just the room that README.md states.
import heapshift { Cost, Field, Heap, Layout, Rule, Unconvertible }
import random { Rng }
import tasks
import ../tests/alarms { add_alarms, alarm }
import ../tests/random_worlds { add_factors, add_replacements, any_kind, random_update }
import ../tests/raw_heaps { RawHeap, put_reference }
import ../tests/rooms { Trial, insist_out_of_memory, memory_left, with_ballast }
import ../tests/scripts { insist }

type Answer = cost(Cost) | refusal(Text)

// This is README.md's table.
fn stated_room(trial: Trial) -> Int {
  var names = List<Text>()
  for layout in trial.heap.layouts() + trial.types {
    names.push(layout.name)
    for field in layout.fields { names.push(field.name) }
  }

  1_000_000
    + trial.heap.bytes().size / 2
    + 20 * trial.heap.object_count()
    + 4 * trial.heap.root_names().size
    + names.sum(name => 1000 + 10 * name.size)
    + trial.rules.sum(rule => 1000 + 10 * letters_in(rule))
}

fn letters_in(rule: Rule) -> Int {
  match rule {
    :rename(a, b, c) => a.size + b.size + c.size
    :rename_type(a, b) | :add(a, b, _) | :add_ref(a, b) | :widen(a, b) => a.size + b.size
    :convert(a, b) | :drop(a, b) | :replace(a, b, _, _) | :scale(a, b, _) => a.size + b.size
  }
}

fn measure(edit trial: Trial) -> Answer {
  cost = trial.heap.measure(trial.types, trial.rules) catch Unconvertible(problem) {
    return :refusal("{problem}")
  }

  :cost(cost)
}

// Returns none if measuring runs out of memory.
fn in_stated_room(trial: Trial) -> Answer? {
  room = stated_room(trial)
  tasks.isolated(limits: tasks.Limits { memory: 512 << 20 }, () => {
    var own = copy trial
    answer: Answer? = with_ballast(memory_left() - room, () => measure(edit own))
    answer
  }) catch tasks.StopReport(stop) {
    insist_out_of_memory(stop)
    none
  }
}

fn check_cost(trial: Trial, live_objects: Int, new_heap_bytes: Int) {
  insist(stated_room(trial) < 32_000_000, "the room is under 32 MB")
  some(:cost(cost)) = in_stated_room(trial) else panic("there's no cost in the stated room")
  insist((cost.live_objects, cost.new_heap_bytes) == (live_objects, new_heap_bytes), "it's right")
}

const note: Layout = Layout("Note", [])
const sample: Layout = Layout("Sample", [Field("wind", :i16)])
const index: Layout = Layout("Index", [Field("log", :ref)])

fn check_a_list() {
  var heap = Heap([alarm, note])
  last = add_alarms(edit heap, 1_000_000)
  check_cost(Trial { heap, types: [alarm, note] }, 1_000_000, 16_000_008)

  heap.link(last, "next", heap.allocate("Note"))
  refusal = "can't convert the Note at alarms.next*1000000: the update has no such type"
  insist(in_stated_room(Trial { heap, types: [alarm] }) == :refusal(refusal), "a Note is refused")
}

// Each Sample has this many rows of the index.
fn indexed(samples: Int, rows: Int) -> Trial {
  var heap = Heap([sample, index])
  logs = heap.allocate("Index", u32(samples * rows))
  heap.set_root("logs", logs)
  for i in 0..samples {
    log = heap.allocate("Sample")
    for row in 0..rows { heap.link(logs, "log", log, i * rows + row) }
  }

  Trial { heap, types: [sample, index] }
}

// Enough other roots to have the cores share the work.
fn check_many_references() {
  var trial = indexed(1, 2_000_000)
  for i in 0..300 { trial.heap.set_root("{i}", trial.heap.allocate("Sample")) }
  check_cost(trial, 302, 8_004_832)
}

fn one_of(edit rng: Rng, choices: [Int]) -> Int { choices[rng.below(choices.size)] }

// Where a drawn heap's references lead: to any object, to a few, down a tree, or to a layer of
// objects further on, so that each round of a search sends all its work to another place.
type Aim = anywhere | few | tree | layers

// Draws records or arrays that are nothing but references, with few or many roots. Half the time
// they grow too much for the forwarding table, and half the time the last leads to a removed type.
fn drawn_graph(seed: Int) -> Trial {
  var rng = random.new(seed)
  links = List.filled_by(one_of(edit rng, [1, 2, 4, 5, 60]), i => Field("f{i}", :ref))
  rows = one_of(edit rng, [1, 1, 3, 100, 2000])
  (width, aim) = (rows * links.size, Aim.all[rng.below(Aim.all.size)])
  words = 1 + width.ceil_div(2)
  count = one_of(edit rng, [70_000, 400_000, 1_200_000]).ceil_div(words)
  raw = raw_graph(edit rng, count, rows, width, aim)
  added = List.filled_by(one_of(edit rng, [0, 9]), i => Field("new{i}", :u64))
  var types = [Layout("Node", links + added)].list()
  if rng.chance(0.5) { types.push(note) }
  Trial {
    heap: raw.load([Layout("Node", links), note]),
    types,
    rules: added.map(field => Rule.add("Node", field.name, :int(0))),
  }
}

// Returns `count` objects with `width` references each, and then a Note.
fn raw_graph(edit rng: Rng, count: Int, rows: Int, width: Int, aim: Aim) -> RawHeap {
  size = 8 + (4 * width).round_up(8)
  rooted = one_of(edit rng, [1, 300, 100_000])
  var raw = RawHeap()
  for i in 0..count {
    offset = raw.add(0, rows, (edit bytes) => {
      for k in 0..width {
        target = match aim {
          :anywhere => rng.below(count + 1)
          :few => if k < 2 { 2 * i + k + 1 } else { k % 3 }
          :tree => width * i + k + 1
          :layers => i + count.ceil_div(18) + k % 300
        }

        put_reference(edit bytes, 8 + size * min(target, count))
      }
    })

    if i < rooted { raw.roots["{i}"] = offset }
  }

  _ = raw.add(1, 1, (edit _) => {})
  raw
}

// Draws an empty heap whose layouts and rules are large in one way.
fn drawn_layouts(seed: Int) -> Trial {
  var rng = random.new(seed)
  (count, width, letters) =
    [(5000, 0, 1), (5000, 1, 1), (500, 9, 1), (3, 1100, 1), (3, 3, 500_000)][seed % 5]
  types = List.filled_by(count, t => {
    fields = List.filled_by(width, i => Field("f{i}".pad_end(letters, '_'), any_kind(edit rng)))
    Layout("T{t}".pad_end(letters, '_'), fields)
  })

  var (update, rules) = random_update(edit rng, types, "_new")
  add_replacements(edit rng, types, edit update, edit rules)
  add_factors(edit rng, types, edit update, edit rules)
  Trial { heap: Heap(types), types: update.types, rules }
}

// The longest path that its objects allow, beside the largest table of addresses.
fn grown_list() -> Trial {
  var heap = Heap([alarm, note])
  last = add_alarms(edit heap, 1_000_000)
  heap.link(last, "next", heap.allocate("Note"))
  added = List.filled_by(9, i => Field("new{i}", :u64))
  rules = added.map(field => Rule.add("Alarm", field.name, :int(0)))
  Trial { heap, types: [Layout("Alarm", alarm.fields + added)], rules }
}

// Whether the stated room gives the answer that all cores do with no limit.
fn fits(take trial: Trial, name: Str) -> Bool {
  limited = in_stated_room(trial)
  if limited == measure(edit trial) { return true }
  Console.print("{name} doesn't fit")
  false
}

fn check_drawn_heaps() {
  var verdicts = [fits(grown_list(), "the grown list")].list()
  for seed in 0..80 { verdicts.push(fits(drawn_graph(seed), "graph {seed}")) }
  for seed in 0..10 { verdicts.push(fits(drawn_layouts(seed), "layouts {seed}")) }
  misses = verdicts.count(verdict => not verdict)
  if misses > 0 {
    panic("{misses} of {verdicts.size} heaps need more than the stated room")
  }
}

fn main() {
  check_drawn_heaps()
  check_a_list()
  check_cost(indexed(1_000_000, 1), 1_000_001, 20_000_016)
  check_many_references()
}
