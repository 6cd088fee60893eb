// Checks that types with no objects add only a little time, which doesn't grow with the heap.
import heapshift { Cost, Field, Heap, Layout, Ref, Unconvertible }
import ./stopwatch { at_some_try, median, micros, on_chosen_cores }

const alarm: Layout = Layout("Alarm", [Field("next", :ref), Field("code", :i32)])
const junk: Layout = Layout("Junk", [Field("x", :u64)])

fn unused(count: Int) -> List<Layout> {
  List.filled_by(count, i => Layout("Unused{i}", [Field("x", :u32)]))
}

// A list of Alarms, with half a MiB of garbage between each and the next.
fn spread_alarms(types: [Layout], count: Int) -> Heap {
  var heap = Heap(types), last = heap.allocate("Alarm")
  heap.set_root("alarms", last)
  for _ in 1..count {
    _ = heap.allocate("Junk", 65_533)
    next = heap.allocate("Alarm")
    heap.link(last, "next", next)
    last = next
  }

  heap
}

data Collection { cost: Cost, bytes: List<u8>, survey: Int, pause: Int }

fn collect(unused_types: Int) -> Collection {
  var heap = spread_alarms([alarm, junk] + unused(unused_types), 4097), bytes = List<u8>()
  cost = heap.measure(heap.layouts(), [])
  survey = median(() => {
    start = micros()
    if heap.survey(100).count != 0 { panic("every value fits") }
    micros() - start
  })

  pause = median(() => {
    var upgraded = copy heap
    start = micros()
    upgraded.upgrade()
    elapsed = micros() - start
    bytes = copy upgraded.bytes()
    elapsed
  })

  Console.print("{unused_types} unused types: survey {survey} us, pause {pause} us")
  Collection { cost, bytes, survey, pause }
}

fn is_collected_as_quickly() -> Bool {
  (few, many) = (collect(0), collect(19_998))
  Cost { live_objects, dead_objects, fields, new_heap_bytes, .. } = few.cost
  if (live_objects, dead_objects, fields, new_heap_bytes) != (4097, 4096, 8194, 65_560) {
    panic("the cost is wrong")
  }

  if many.cost != few.cost or many.bytes != few.bytes { panic("unused types changed an answer") }
  many.pause <= 2 * few.pause and many.survey <= many.pause
}

// What comes between the Alarms: garbage, live arrays or more Alarms.
type Filling = garbage | arrays | records

// Returns a heap of this many half MiBs, and its last Alarm. Each of those has an Alarm with a -1.
fn filled(types: [Layout], filling: Filling, count: Int) -> (Heap, Ref) {
  var heap = Heap(types), last = heap.allocate("Alarm")
  heap.set_root("alarms", last)
  for i in 0..count {
    array = heap.allocate("Junk", 64_000)
    if filling is :arrays { heap.set_root("{i}", array) }
    for _ in 0..if filling is :records { 700 } else { 1 } {
      next = heap.allocate("Alarm")
      heap.link(last, "next", next)
      last = next
    }

    heap.set(last, "code", :int(-1))
  }

  (heap, last)
}

type Call = measure | survey | path | refusal | pause

// Takes a heap through an update that has to be mended, and returns each call's time.
fn times_of(take heap: Heap, last: Ref) -> List<Int> {
  var types = heap.layouts()
  for edit layout in types {
    if layout.name == "Alarm" { layout.fields[1].kind = :u32 }
  }

  var moments = [micros()].list()
  _ = heap.measure(types, [:convert("Alarm", "code")])
  moments.push(micros())
  survey = heap.survey(1000)
  moments.push(micros())
  if heap.path_to(last) is none { panic("the last Alarm is live") }
  moments.push(micros())
  heap.upgrade() catch Unconvertible(_) {
    for found in survey.listed { heap.set(found.object, "code", :int(0)) }
  }

  moments.push(micros())
  heap.upgrade()
  moments.push(micros())
  if heap.root("alarms") is none { panic("roots survive") }
  List.filled_by(Call.all.size, i => moments[i + 1] - moments[i])
}

fn least_times(types: [Layout], filling: Filling, count: Int) -> List<Int> {
  (heap, last) = filled(types, filling, count)
  runs = List.filled_by(3, _ => times_of(heap, last))
  List.filled_by(Call.all.size, i => runs.map(times => times[i]).min() else panic("it has run"))
}

// No call should take much longer than it does without the unused types, plus what it takes with
// them on a tiny heap. They come before, between and after the two that are used.
fn is_paid_once(filling: Filling) -> Bool {
  others = unused(20_000)
  many = others[..5000] + [junk] + others[5000..15_000] + [alarm] + others[15_000..]
  (large, tiny) = (least_times([junk, alarm], filling, 1000), least_times(many, filling, 1))
  both = least_times(many, filling, 1000)
  Console.print("{filling.name}: {Call.all} take {both} us, against {large} and {tiny}")
  Call.all.all(call => both[Int(call)] <= 2 * (large[Int(call)] + tiny[Int(call)]))
}

fn main() {
  on_chosen_cores(() => {
    for filling in Filling.all {
      if not at_some_try(() => is_paid_once(filling)) {
        panic("unused types cost more in a large heap")
      }
    }

    if not at_some_try(is_collected_as_quickly) { panic("unused types slow a collection") }
  })
}
