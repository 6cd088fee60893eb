import heapshift { BadRules, Cost, Field, Heap, Kind, Layout, Rule, TooLarge, Unconvertible }
import ./farm { changes, farm, new_types, turbine_in }

test "the cost, worked by hand" {
  var heap = farm()
  expect heap.measure(new_types, changes) == Cost {
    new_heap_bytes: 8 + 2 * (8 + 24) + (8 + 16),

    // A block's addresses and live objects, a part's two bounds, and its new starts, twice.
    table_bytes: 16 + 8 + 2 * 8 + 2 * 8,
    live_objects: 3,
    dead_objects: 3,
    fields: 2 * 4 + 3,
  }

  expect heap.bytes() == farm().bytes()
}

test "the rules are checked first" {
  var heap = farm()
  expect heap.measure(new_types, changes[..5]) fails BadRules.lost_field("Turbine", "log")
}

test "a live object whose type is removed is reported by its path" {
  var heap = farm()
  log = heap.allocate("Log")
  heap.link(turbine_in(heap, 1), "peer", log)
  _ = heap.measure(new_types, changes) catch Unconvertible(problem) {
    expect "{problem}"
      == "can't convert the Log at farm[1].turbine.peer: the update has no such type"
    expect heap.object_at(problem.path) == log
    return
  }

  expect false
}

test "a heap that would outgrow its references is refused before any of it is allocated" {
  var heap = Heap([Layout("Empty", [])])
  heap.set_root("all", heap.allocate("Empty", rows: 0xffff_fffe))
  types = [Layout("Empty", [Field("x", :u64)])]
  expect heap.measure(types, [:add("Empty", "x", :int(0))]).new_heap_bytes == 32 << 30

  heap.set_root("one more", heap.allocate("Empty", rows: 0))
  expect heap.measure(types, [:add("Empty", "x", :int(0))]) fails TooLarge {}
}

test "a heap is too large wherever it passes the limit" {
  var heap = Heap([Layout("Empty", [])])
  gap = each(0, 64, 70_000)
  for i in 0..3 {
    heap.set_root("r{i}", heap.allocate("Empty", rows: 0xffff_ffff))
    for _ in 0..gap { _ = heap.allocate("Empty") }
  }

  types = [Layout("Empty", [Field("x", each(Kind.u32, Kind.u64))])]
  expect heap.measure(types, [:add("Empty", "x", :int(0))]) fails TooLarge {}
}

test "any of many types can be the ones with live objects" {
  types = List.filled_by(2100, t => Layout("T{t}", [Field("x", :i16)]))
  var heap = Heap(types)
  used = [2051, 3, 1027, 3, 2099, 2051]
  for i, t in used {
    _ = heap.allocate("T{t - 1}")
    object = heap.allocate("T{t}")
    heap.set(object, "x", :int(-t))
    heap.set_root("{i}", object)
  }

  unsigned = types.map(layout => Layout(layout.name, [Field("x", :u16)]))
  _ = heap.measure(unsigned, types.map(layout => Rule.convert(layout.name, "x")))
  expect heap.survey(0).summaries.map(summary => "{summary.type_name} {summary.count}")
    == ["T3 2", "T1027 1", "T2051 2", "T2099 1"]

  _ = heap.measure(types.reversed(), [])
  heap.upgrade()
  for i, t in used {
    object = try heap.root("{i}")
    expect heap.type_of(object) == "T{t}" and heap.get(object, "x") == :int(-t)
  }
}
