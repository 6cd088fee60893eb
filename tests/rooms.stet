// Makes a call with only so much memory free, as the runtime counts it. The call runs on one core,
// in a task with a limit, and ballast takes up all but the room that it should need.
import heapshift { Cost, Heap, Layout, Rule }
import runtime
import tasks
import ./refusals { refusal_of }

// A heap, and the update that it's about to get. `is_refused` says how `upgrade` should end.
pub data Trial { heap: Heap, types: List<Layout>, rules: List<Rule> = [], is_refused: Bool = false }

pub fn memory_left() -> Int {
  runtime.read(:memory_left) else panic("the call has a limit")
}

pub fn with_ballast<R, E>(size: Int, work: fn() -> R fails E) -> R fails E {
  ballast = List.filled(size, u8(0))
  outcome = work()
  if ballast.last() != 0 { panic("this keeps the ballast until the work is over") }
  outcome
}

// Any other reason for a task to stop is a bug.
pub fn insist_out_of_memory(stop: tasks.StopReport) {
  if stop.reason is not :memory { panic("{stop}") }
}

// This covers what NOTES.md says that a cost leaves out, and the allocator's rounding.
pub fn allowance(trial: Trial) -> Int {
  types = trial.heap.layouts()
  always = (64 << 10) + 600 * types.size
  links = types.sum(layout => layout.fields.count(field => field.kind is :ref))
  if trial.is_refused { always + 100 * links } else { always }
}

// What `measure` keeps about the layouts and rules, which is the same for an empty heap.
fn kept_for_layouts(trial: Trial) -> Int {
  var empty = Heap(trial.heap.layouts())
  before = memory_left()
  _ = empty.measure(trial.types, trial.rules)
  kept = before - memory_left()
  empty.upgrade()
  kept
}

// Measures a copy of the heap, and calls `pause` with only the old heap's memory, the cost's, and
// this many bytes more.
pub fn in_measured_room<R: Copy + Owned, E: Copy>(
  trial: Trial,
  spare: Int,
  pause: fn(edit Heap, Cost) -> R fails E,
) -> R {
  tasks.isolated(limits: tasks.Limits { memory: 256 << 20 }, () => {
    var heap = copy trial.heap
    kept = kept_for_layouts(trial)
    before = memory_left() - kept
    cost = heap.measure(trial.types, trial.rules)
    room = cost.new_heap_bytes + cost.table_bytes + spare
    with_ballast(before - room, () => pause(edit heap, cost))
  })
}

pub fn pause_fits(trial: Trial, spare: Int) -> Bool {
  in_measured_room(trial, spare, (edit heap, _) => {
    if (refusal_of(edit heap) is not none) != trial.is_refused { panic("it ended the wrong way") }
    true
  }) catch tasks.StopReport(stop) {
    insist_out_of_memory(stop)
    false
  }
}
