// Checks that a refusal has its whole path and its exact words in the measured memory, however long
// the path or its names are, and that the upgrade succeeds there once it's mended.
import heapshift { Cost, Field, Heap, Layout, Unconvertible }
import ../tests/alarms { alarm_trial, alarms_allowance }
import ../tests/refusals { refusal_of }
import ../tests/rooms { Trial, allowance, in_measured_room, pause_fits }
import ../tests/scripts { insist }

const objects = 1_000_000

// Returns the cost and the refusal of a list of Alarms, which has to name the last one.
fn refused_alarms(trial: Trial) -> (Cost, Unconvertible) {
  in_measured_room(trial, alarms_allowance, (edit heap, cost) => {
    problem = refusal_of(edit heap) else panic("-1 was accepted as a u32")
    insist(heap.bytes() == trial.heap.bytes(), "a refusal leaves the heap as it was")
    found = heap.object_at(problem.path) else panic("the path leads nowhere")
    code = heap.get(found, "code", heap.rows(found) - 1)
    insist(code == :int(-1), "the path finds the last Alarm")
    (cost, problem)
  })
}

fn check_a_short_list() {
  trial = alarm_trial(3000, ["next", "other"], ["next"])
  (cost, problem) = refused_alarms(trial)
  insist((cost.new_heap_bytes, cost.table_bytes) == (72_008, 5656), "3,000 Alarms have their cost")
  insist(
    "{problem}"
      == "can't convert the Alarm at alarms.next*2999: code is -1, which doesn't fit in u32",
    "3,000 Alarms have their refusal",
  )

  var unlimited = copy trial.heap
  _ = unlimited.measure(trial.types, trial.rules)
  insist(refusal_of(edit unlimited) == problem, "a refusal is the same on all cores")

  size = in_measured_room(trial, alarms_allowance, (edit heap, _) => {
    path = refusal_of(edit heap)?.path else panic("-1 was accepted as a u32")
    heap.set(heap.object_at(path) else panic("the path leads nowhere"), "code", :int(7))
    heap.upgrade()
    insist(heap.object_at(path) is not none, "the path still leads to an Alarm")
    heap.bytes().size
  })

  insist(size == 72_008, "3,000 Alarms upgrade once they're mended")
}

fn check_a_long_name() {
  name = "previous_alarm_in_this_turbines_history"
  (cost, problem) = refused_alarms(alarm_trial(objects, [name, "other"], [name]))
  insist("{problem.path}" == "alarms.{name}*999999", "a long name is in the path")
  insist(cost.new_heap_bytes == 24_000_008, "an Alarm with two references takes 24 bytes")
  insist(cost.table_bytes <= 9_875_656, "a path adds at most 8 bytes for each Alarm")
}

fn check_steps_that_alternate() {
  (_, problem) = refused_alarms(alarm_trial(objects, ["next", "other"], ["next", "other"]))
  insist(problem.path.steps.size == 999_999, "a path has every step")
  insist("{problem.path}" == "alarms" + ".next.other".repeat(499_999) + ".next", "steps alternate")
}

fn check_small_alarms() {
  (cost, problem) = refused_alarms(alarm_trial(objects, ["next"], ["next"]))
  insist(cost.new_heap_bytes == 16_000_008, "an Alarm with one reference takes 16 bytes")
  insist("{problem.path}" == "alarms.next*999999", "small Alarms have their path")

  sound = alarm_trial(objects, ["next"], ["next"], code: 0)
  survivors = in_measured_room(sound, alarms_allowance, (edit heap, _) => {
    heap.upgrade()
    heap.object_count()
  })

  insist(survivors == objects, "every small Alarm survives")
}

fn check_a_list_of_arrays() {
  (_, problem) = refused_alarms(alarm_trial(100_000, ["next", "other"], ["next"], rows: 3))
  insist(problem.path.steps.size == 99_999, "a path has a step for each array")
  path = "alarms" + "[0].next[1].next[2].next".repeat(33_333)
  insist(
    "{problem}"
      == "can't convert the Alarm at {path}: code in row 2 is -1, which doesn't fit in u32",
    "a refusal names each row",
  )
}

// A report has its own copy of its root's name, its type's and its misfit's, and just one of each.
fn check_the_names_in_a_report() {
  name = "n".repeat(1 << 20)
  var heap = Heap([Layout(name, [Field(name, :i32)])])
  object = heap.allocate(name)
  heap.set(object, name, :int(-1))
  heap.set_root(name, object)
  types = [Layout(name, [Field(name, :u32)])].list()
  trial = Trial { heap, types, rules: [:convert(name, name)], is_refused: true }
  insist(
    pause_fits(trial, allowance(trial) + 3 * name.size),
    "a report copies only its three names",
  )
}

fn main() {
  check_a_short_list()
  check_a_long_name()
  check_steps_that_alternate()
  check_small_alarms()
  check_a_list_of_arrays()
  check_the_names_in_a_report()
}
