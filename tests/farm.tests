// A small heap and an update for it, which several tests share.
import heapshift { Field, Heap, Layout, Ref, Rule }

pub const old_types: List<Layout> = [
  Layout("Slot", [Field("turbine", :ref)]),
  Layout("Turbine", [
    Field("rpm", :u16),
    Field("pitch", :i8),
    Field("peer", :ref),
    Field("log", :ref),
  ]),
  Layout("Log", [Field("code", :i32)]),
]

pub const new_types: List<Layout> = [
  Layout("Unit", [
    Field("limit", :f32),
    Field("peer", :ref),
    Field("pitch", :u16),
    Field("speed", :u64),
  ]),
  Layout("Slot", [Field("turbine", :ref)]),
]

pub const changes: List<Rule> = [
  :rename_type("Turbine", "Unit"),
  :rename("Turbine", "rpm", "speed"),
  :widen("Turbine", "rpm"),
  :widen("Turbine", "pitch"),
  :add("Turbine", "limit", :float(2.5)),
  :drop("Turbine", "log"),
]

// The root "farm" has three slots, of which the last two share a turbine. The two turbines are each
// other's peers, and each has a log. A third turbine is garbage.
pub fn farm() -> Heap {
  var heap = Heap(old_types)
  _ = heap.allocate("Turbine")
  turbines = [heap.allocate("Turbine"), heap.allocate("Turbine")]
  for i, turbine in turbines {
    heap.set(turbine, "rpm", :int(65_534 + i))
    heap.set(turbine, "pitch", :int(10 + i))
    heap.link(turbine, "peer", turbines[1 - i])
    heap.link(turbine, "log", heap.allocate("Log", rows: 4))
  }

  slots = heap.allocate("Slot", rows: 3)
  for row in 0..3 { heap.link(slots, "turbine", turbines[min(row, 1)], row) }
  heap.set_root("farm", slots)
  heap
}

pub fn measured_farm() -> Heap {
  var heap = farm()
  _ = heap.measure(new_types, changes)
  heap
}

pub fn turbine_in(heap: Heap, row: Int) -> Ref {
  slots = heap.root("farm") else panic("the farm has a root")
  heap.follow(slots, "turbine", row) else panic("each slot has a turbine")
}
