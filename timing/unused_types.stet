// Checks that types with no objects add only a little time, which doesn't grow with the heap.
import heapshift { Cost, Field, Heap, Layout, Ref, Unconvertible }
import ../tests/alarms { add_alarm_after, add_alarms, alarm }
import ./stopwatch { at_some_try, median, micros, on_chosen_cores }

const junk: Layout = Layout("Junk", [Field("x", :u64)])

fn unused(count: Int) -> List<Layout> {
  List.filled_by(count, i => Layout("Unused{i}", [Field("x", :u32)]))
}

// What fills about half a MiB: an array of Junk, which may be live, and then some Alarms of one
// list, the last of which has this code. With `exact_garbage`, it's half a MiB to the byte.
table Filling   | junk_rows: u32 | is_live: Bool | alarms: Int | code: Int {
  garbage       | 64_000         | false         | 1           | -1
  arrays        | 64_000         | true          | 1           | -1
  records       | 64_000         | false         | 700         | -1
  exact_garbage | 65_533         | false         | 1           | 0
}

// Returns a heap with one Alarm and then this many fillings, and its last Alarm.
fn filled(types: [Layout], filling: Filling, count: Int) -> (Heap, Ref) {
  var heap = Heap(types), last = add_alarms(edit heap, 1)
  for i in 0..count {
    array = heap.allocate("Junk", filling.junk_rows)
    if filling.is_live { heap.set_root("{i}", array) }
    for _ in 0..filling.alarms { last = add_alarm_after(edit heap, last) }
    heap.set(last, "code", :int(filling.code))
  }

  (heap, last)
}

data Collection { cost: Cost, bytes: List<u8>, survey: Int, pause: Int }

fn collect(unused_types: Int) -> Collection {
  var (heap, _) = filled([alarm, junk] + unused(unused_types), :exact_garbage, 4096)
  var bytes = List<u8>()
  cost = heap.measure(heap.layouts(), [])
  survey = median(() => {
    start = micros()
    if heap.survey(100).count != 0 { panic("every value fits") }
    micros() - start
  })

  pause = median(() => {
    var upgraded = copy heap
    start = micros()
    upgraded.upgrade()
    elapsed = micros() - start
    bytes = copy upgraded.bytes()
    elapsed
  })

  Console.print("{unused_types} unused types: survey {survey} us, pause {pause} us")
  Collection { cost, bytes, survey, pause }
}

fn is_collected_as_quickly() -> Bool {
  (few, many) = (collect(0), collect(19_998))
  Cost { live_objects, dead_objects, fields, new_heap_bytes, .. } = few.cost
  if (live_objects, dead_objects, fields, new_heap_bytes) != (4097, 4096, 8194, 65_560) {
    panic("the cost is wrong")
  }

  if many.cost != few.cost or many.bytes != few.bytes { panic("unused types changed an answer") }
  many.pause <= 2 * few.pause and many.survey <= many.pause
}

type Call = measure | survey | path | refusal | pause

// Takes a heap through an update that has to be mended, and returns each call's time.
fn times_of(take heap: Heap, last: Ref) -> List<Int> {
  var types = heap.layouts()
  for edit layout in types {
    if layout.name == "Alarm" { layout.fields[1].kind = :u32 }
  }

  var moments = [micros()].list()
  _ = heap.measure(types, [:convert("Alarm", "code")])
  moments.push(micros())
  survey = heap.survey(1000)
  moments.push(micros())
  if heap.path_to(last) is none { panic("the last Alarm is live") }
  moments.push(micros())
  heap.upgrade() catch Unconvertible(_) {
    for found in survey.listed { heap.set(found.object, "code", :int(0)) }
  }

  moments.push(micros())
  heap.upgrade()
  moments.push(micros())
  if heap.root("alarms") is none { panic("roots survive") }
  List.filled_by(Call.all.size, i => moments[i + 1] - moments[i])
}

fn least_times(types: [Layout], filling: Filling, count: Int) -> List<Int> {
  (heap, last) = filled(types, filling, count)
  runs = List.filled_by(3, _ => times_of(heap, last))
  List.filled_by(Call.all.size, i => runs.map(times => times[i]).min() else panic("it has run"))
}

// No call should take much longer than it does without the unused types, plus what it takes with
// them on a tiny heap. They come before, between and after the two that are used.
fn is_paid_once(filling: Filling) -> Bool {
  others = unused(20_000)
  many = others[..5000] + [junk] + others[5000..15_000] + [alarm] + others[15_000..]
  (large, tiny) = (least_times([junk, alarm], filling, 1000), least_times(many, filling, 1))
  both = least_times(many, filling, 1000)
  Console.print("{filling.name}: {Call.all} take {both} us, against {large} and {tiny}")
  Call.all.all(call => both[Int(call)] <= 2 * (large[Int(call)] + tiny[Int(call)]))
}

fn main() {
  on_chosen_cores(() => {
    for filling in [Filling.garbage, Filling.arrays, Filling.records] {
      if not at_some_try(() => is_paid_once(filling)) {
        panic("unused types cost more in a large heap")
      }
    }

    if not at_some_try(is_collected_as_quickly) { panic("unused types slow a collection") }
  })
}
