import heapshift { BadAccess, Field, Heap, Layout, NotMeasured }
import ./masts { marked_masts, measured_masts, to_unsigned, unsigned_types }

test "an object has a path just if it will survive" {
  (heap, masts) = measured_masts()
  expect masts.map(mast => heap.path_to(mast).map(path => "{path}") else "none")
    == ["farm[1].mast", "farm[3].mast", "farm[4].mast", "farm[0].mast", "none", "none"]
  expect "{try heap.path_to(try heap.root("farm"))}" == "farm"
}

test "a path needs a current measurement, and a current reference" {
  var (heap, masts) = marked_masts()
  expect heap.path_to(masts[0]) fails NotMeasured {}

  _ = heap.measure(unsigned_types, to_unsigned)
  heap.link(try heap.root("farm"), "mast", masts[1])
  expect heap.path_to(masts[0]) fails NotMeasured {}

  _ = heap.measure(heap.layouts(), [])
  heap.upgrade()
  expect heap.path_to(masts[0]) fails NotMeasured {}

  _ = heap.measure(heap.layouts(), [])
  expect heap.path_to(masts[0]) fails BadAccess.stale_reference
}

test "an object has its path when measuring skips the trace" {
  var (heap, _) = marked_masts()
  _ = heap.measure(heap.layouts(), [])
  heap.upgrade()
  _ = heap.measure(heap.layouts(), [])
  spare = try heap.follow(try heap.root("farm"), "spare")
  expect "{try heap.path_to(spare)}" == "farm[0].spare"
}

test "a path is only names and rows, followed in the heap as it is now" {
  var heap = Heap([Layout("Node", [Field("a", :ref), Field("b", :ref), Field("x", :i32)])])
  (top, one, two) = (heap.allocate("Node"), heap.allocate("Node"), heap.allocate("Node"))
  heap.set_root("top", top)
  heap.link(top, "a", one)
  heap.link(top, "b", two)
  heap.set(one, "x", :int(1))
  heap.set(two, "x", :int(2))

  _ = heap.measure(heap.layouts(), [])
  path = try heap.path_to(one)
  expect "{path}" == "top.a"
  heap.upgrade()
  expect heap.get(try heap.object_at(path), "x") == :int(1)

  _ = heap.measure(heap.layouts(), [:rename("Node", "a", "b"), :rename("Node", "b", "a")])
  heap.upgrade()
  expect heap.get(try heap.object_at(path), "x") == :int(2)
}
