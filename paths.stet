// Finds the way from a root to a live object, for the report of a refusal.
import bitset { BitSet }
import ./memory { Address, Memory, header_at, start_of }
import ./outlines { Outline, each_target, outlines_of }
import ./rules { Migration }

// How many places ahead in the queue an object is fetched, so that cache misses overlap.
const lookahead = 16

// A field in one row of an object that has `rows` rows.
pub data Step { field: Text, row: u32, rows: u32 }

Step is Shown {
  fn text(self) -> Text {
    if @rows == 1 { ".{@field}" } else { "[{@row}].{@field}" }
  }
}

// The references to follow from a root, by their names in the old layouts.
pub data ObjectPath { root: Text, steps: List<Step> }

// A step that's repeated is written once with a count, as in "alarms.next*5000".
ObjectPath is Shown {
  fn text(self) -> Text {
    var text = copy @root
    for run in @steps.chunks_by(step => step) {
      text.add(if run.size == 1 { "{run[0]}" } else { "{run[0]}*{run.size}" })
    }

    text
  }
}

// An object that a search has reached, and the position in its queue of the one that led there.
// A root's object is its own parent.
type Visit { address: Address, parent: u32 }

// Returns a shortest path to a live object. This is a second search, so that an upgrade that
// succeeds doesn't pay to remember how it reached each object.
pub fn path_to(memory: Memory, migration: Migration, goal: Address) -> ObjectPath {
  outlines = outlines_of(memory, migration)
  var seen = BitSet(), queue = List<Visit>(), next = 0
  for _, address in memory.roots {
    if seen.add(address) { queue.push(Visit { address, parent: u32(queue.size) }) }
  }

  while queue[next].address != goal {
    if queue.get(next + lookahead) is some(soon) { memory.bytes.prefetch(start_of(soon.address)) }
    each_target(memory.bytes, outlines, queue[next].address, (_, _, target) => {
      if seen.add(target) { queue.push(Visit { address: target, parent: u32(next) }) }
    })

    next += 1
  }

  var steps = List<Step>(), at = next
  while queue[at].parent != at {
    parent = queue[at].parent
    steps.push(step_between(memory.bytes, outlines, queue[parent].address, queue[at].address))
    at = parent
  }

  steps.reverse()
  for root, address in memory.roots {
    if address == queue[at].address { return ObjectPath { root, steps } }
  }

  panic("an object with no parent is a root's")
}

fn step_between(bytes: [u8], outlines: [Outline], parent: Address, child: Address) -> Step {
  rows = header_at(bytes, parent).rows
  var found: Step? = none
  each_target(bytes, outlines, parent, (row, slot, target) => {
    if target == child and found is none { found = Step { field: slot.name, row, rows } }
  })

  found else panic("a parent refers to its child")
}
