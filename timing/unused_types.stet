// Checks that types with no objects add only a little time, which doesn't grow with the heap.
import heapshift { Cost, Field, Heap, Layout }
import ./stopwatch { at_some_try, median, micros, on_chosen_cores }

const alarm: Layout = Layout("Alarm", [Field("next", :ref), Field("code", :i32)])
const junk: Layout = Layout("Junk", [Field("x", :u64)])

fn unused(count: Int) -> List<Layout> {
  List.filled_by(count, i => Layout("Unused{i}", [Field("x", :u32)]))
}

// A list of Alarms, with half a MiB of garbage between each and the next.
fn spread_alarms(types: [Layout], count: Int) -> Heap {
  var heap = Heap(types), last = heap.allocate("Alarm")
  heap.set_root("alarms", last)
  for _ in 1..count {
    _ = heap.allocate("Junk", 65_533)
    next = heap.allocate("Alarm")
    heap.link(last, "next", next)
    last = next
  }

  heap
}

data Collection { cost: Cost, bytes: List<u8>, survey: Int, pause: Int }

fn collect(unused_types: Int) -> Collection {
  var heap = spread_alarms([alarm, junk] + unused(unused_types), 4097), bytes = List<u8>()
  cost = heap.measure(heap.layouts(), [])
  survey = median(() => {
    start = micros()
    if heap.survey(100).count != 0 { panic("every value fits") }
    micros() - start
  })

  pause = median(() => {
    var upgraded = copy heap
    start = micros()
    upgraded.upgrade()
    elapsed = micros() - start
    bytes = copy upgraded.bytes()
    elapsed
  })

  Console.print("{unused_types} unused types: survey {survey} us, pause {pause} us")
  Collection { cost, bytes, survey, pause }
}

fn is_collected_as_quickly() -> Bool {
  (few, many) = (collect(0), collect(19_998))
  Cost { live_objects, dead_objects, fields, new_heap_bytes, .. } = few.cost
  if (live_objects, dead_objects, fields, new_heap_bytes) != (4097, 4096, 8194, 65_560) {
    panic("the cost is wrong")
  }

  if many.cost != few.cost or many.bytes != few.bytes { panic("unused types changed an answer") }
  many.pause <= 2 * few.pause and many.survey <= many.pause
}

fn main() {
  on_chosen_cores(() => {
    if not at_some_try(is_collected_as_quickly) { panic("unused types slow a collection") }
  })
}
