// Finds the way from a root to a live object, for the report of a refusal.
import ./bitmaps { each_bit }
import ./graphs { Graph, graph_of }
import ./memory { Address, Grain, Memory, bit_of, block_words, header_at, set_bit }
import ./memory { word_size }
import ./outlines { Outline, each_target, few_lists, outlines_of, prefetch_object, prefetch_onward }
import ./outlines { are_outlines }
import ./rules { Migration }

// How many places ahead in a list something is fetched, so that cache misses overlap.
const lookahead = 48

// The queue is read in waves of at most this many objects, which are shared among this many
// readers.
const wave_size = 1 << 15
const readers = 16

// A reader keeps at most this many of the targets that it finds in a wave.
const most_per_reader = 1 << 14

// A field in one row of an object that has `rows` rows.
pub data Step { field: Frozen<Text>, row: u32, rows: u32 }

const step_bytes = 16

Step is Shown {
  fn text(self) -> Text {
    if @rows == 1 { ".{@field}" } else { "[{@row}].{@field}" }
  }
}

// The references to follow from a root, by their names in the old layouts.
pub data ObjectPath { root: Text, steps: List<Step> }

// A step that's repeated is written once with a count, as in "alarms.next*5000".
ObjectPath is Shown {
  fn text(self) -> Text {
    var text = copy @root
    for run in @steps.chunks_by(step => step) {
      text.add(if run.size == 1 { "{run[0]}" } else { "{run[0]}*{run.size}" })
    }

    text
  }
}

// Whether a step leads from one object to another, by a reference that the update keeps.
spec fn Step.leads(self, graph: Graph, from: Address, to: Address) -> Bool {
  @rows == graph.rows(from)
    and @row < @rows
    and to != 0
    and any slot in graph.kept(graph.type_of(from)) {
      slot.name == @field and graph.target(from, @row, slot) == to
    }
}

spec fn lead(steps: [Step], graph: Graph, from: Address, to: Address) -> Bool {
  first = steps.first() else return from == to
  any next: Address {
    first.leads(graph, from, next) and lead(steps[1..], graph, next, to)
  }
}

// Whether a path leads from its root to this object.
internal spec fn ObjectPath.leads_to(
  self,
  memory: Memory,
  migration: Migration,
  goal: Address,
) -> Bool {
  memory.roots.get(@root) is some(start) and lead(@steps, graph_of(memory, migration), start, goal)
}

// An object that a search has reached, and the position in its queue of the one that led there.
// A root's object is its own parent.
type Visit { address: Address, parent: u32 }

const visit_bytes = 8

// What a reader found in its share of a wave. It had no room to finish the objects at the positions
// `unread..end` in the queue.
type Reading { visits: List<Visit> = [], unread: Size = 0, end: Size = 0 }

fn room_per_reader(live_objects: Size) -> Size { min(live_objects / readers, most_per_reader) }

// The most that a search's tables hold, in a heap of this many blocks.
pub fn search_bytes(blocks: Size, live_objects: Size) -> Int {
  blocks * word_size + (live_objects + readers * room_per_reader(live_objects)) * visit_bytes
}

// The most that a path and the queue that it's read from hold, if the new heap would have this many
// words. Each live object takes a word of it, and one that a step leaves takes another at least,
// for the reference that it keeps.
pub fn path_bytes(live_objects: Size, new_words: Size) -> Int {
  // In the new heap's room, a path needs at most 8 bytes more for each live object.
  claim result <= 8 * new_words + 8 * live_objects

  most_steps = min(live_objects, new_words - live_objects)
  live_objects * visit_bytes + most_steps * step_bytes
}

// Returns a shortest path to a live object. This is a second search, so that an upgrade that
// succeeds doesn't pay to remember how it reached each object. `live_objects` sizes its tables.
pub fn path_to(
  memory: Memory,
  migration: Migration,
  goal: Address,
  live_objects: Size,
  grain: Grain = Grain {},
) -> ObjectPath {
  spec graph = graph_of(memory, migration)
  claim result.leads_to(memory, migration, goal)

  outlines = outlines_of(memory, migration)
  queue = search(memory, outlines, goal, live_objects, grain)
  var steps = List<Step>()
  var at = queue.find_last_where(visit => visit.address == goal) else panic("it was seen")
  steps.reserve_exact(depth_of(queue, at))
  while queue[at].parent != at {
    invariant 0 <= at < queue.size and lead(steps.reversed(), graph, queue[at].address, goal)

    parent = queue[at].parent
    step = step_between(
      memory.bytes,
      outlines,
      queue[parent].address,
      queue[at].address,
      proof_only(graph),
    )
    prove (steps + [step]).reversed() == [step] + steps.reversed()
    steps.push(step)
    at = parent
  }

  steps.reverse()
  for root, address in memory.roots {
    if address == queue[at].address { return ObjectPath { root, steps } }
  }

  panic("an object with no parent is a root's")
}

// How many steps lead from a root to the object at this position.
fn depth_of(queue: [Visit], position: Int) -> Int {
  var at = position, depth = 0
  while queue[at].parent != at { (at, depth) = (queue[at].parent, depth + 1) }
  depth
}

// Searches breadth first until it has seen the goal, and returns its queue. All cores read a wave's
// objects, but one adds what they found, in order, so the queue is that of a plain search. Having
// the readers skip what's been seen is slower, since `seen` then moves from core to core.
simd fn search(
  memory: Memory,
  outlines: [Outline],
  goal: Address,
  live_objects: Size,
  grain: Grain,
) -> List<Visit> {
  bytes = memory.bytes[..]
  var seen = List.filled(memory.blocks(), u64(0)), queue = List<Visit>(), next: Size = 0
  var readings = List.filled(readers, Reading {})
  room = room_per_reader(live_objects)
  queue.reserve_exact(live_objects)
  for _, address in memory.roots {
    if set_bit(edit seen[address / block_words], address) {
      queue.push(Visit { address, parent: u32(queue.size) })
    }
  }

  while seen[goal / block_words] & bit_of(goal) == 0 {
    if queue.size - next < grain.worth_sharing {
      read_alone(bytes, outlines, next, edit seen, edit queue)
      next += 1
      continue
    }

    wave = queue[next..].first_items(wave_size)
    readings.parallel_each((k, edit reading) => {
      (start, end) = (wave.size * k / readers, wave.size * (k + 1) / readers)
      reading.read(bytes, outlines, wave[start..end], next + start, room)
    })

    next += wave.size
    for reading in readings {
      add_unseen(reading.visits, edit seen, edit queue)
      for parent in reading.unread..reading.end {
        read_alone(bytes, outlines, parent, edit seen, edit queue)
      }
    }
  }

  queue
}

// Adds the unseen targets of the object at this position in the queue.
inline fn read_alone(
  bytes: [u8],
  outlines: [Outline],
  parent: Size,
  edit seen: [u64],
  edit queue: List<Visit>,
) {
  from = queue[parent].address
  each_target(bytes, outlines, from, (_, _, address) => {
    if set_bit(edit seen[address / block_words], address) {
      prefetch_object(bytes, address)
      if queue.size - parent <= few_lists { prefetch_onward(bytes, from, address) }
      queue.push(Visit { address, parent: u32(parent) })
    }
  })
}

// Finds the objects that these parents lead to, until it has `room` of them.
// `first` is the first parent's position in the queue.
simd fn Reading.read(
  edit self,
  bytes: [u8],
  outlines: [Outline],
  parents: [Visit],
  first: Size,
  room: Size,
) {
  var visits = @visits.take(), finished: Size = 0
  visits.clear()
  visits.reserve_exact(room)
  for soon in parents.first_items(lookahead) { prefetch_object(bytes, soon.address) }
  for i, parent in parents {
    if parents.get(i + lookahead) is some(soon) { prefetch_object(bytes, soon.address) }
    each_target(bytes, outlines, parent.address, (_, _, address) => {
      if visits.size < room { visits.push(Visit { address, parent: u32(first + i) }) }
    })

    if visits.size == room { break }
    finished = i + 1
  }

  self = Reading { visits, unread: first + finished, end: first + parents.size }
}

// Whether an object is new can't be predicted, so that's kept as a bit and not branched on.
simd fn add_unseen(visits: [Visit], edit seen: [u64], edit queue: List<Visit>) {
  for first in 0..visits.size by 64 {
    rest = visits[first..]
    var fresh: u64 = 0
    for k, visit in rest.first_items(64) {
      if rest.get(k + lookahead) is some(soon) { seen.prefetch(soon.address / block_words) }
      fresh |= u64(set_bit(edit seen[visit.address / block_words], visit.address)) << k
    }

    each_bit(fresh, k => queue.push(rest[k]))
  }
}

fn step_between(
  bytes: [u8],
  outlines: [Outline],
  parent: Address,
  child: Address,
  graph: ProofOnly<Graph>,
) -> Step {
  proved require are_outlines(outlines, bytes, graph)
  claim result.leads(graph, parent, child)

  rows = header_at(bytes, parent).rows
  var found: Step? = none
  each_target(bytes, outlines, parent, (row, slot, target) => {
    invariant if found is some(step) { step.leads(graph, parent, child) }

    if target == child and found is none { found = Step { field: slot.name, row, rows } }
  })

  found else panic("a parent refers to its child")
}
