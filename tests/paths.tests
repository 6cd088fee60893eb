import heapshift { BadAccess, NotMeasured }
import ./masts { marked_farm, measured_farm, to_unsigned, unsigned_types }

test "an object has a path just if it will survive" {
  (heap, masts) = measured_farm()
  expect masts.map(mast => heap.path_to(mast).map(path => "{path}") else "none")
    == ["farm[1].mast", "farm[3].mast", "farm[4].mast", "farm[0].mast", "none", "none"]
  expect "{try heap.path_to(try heap.root("farm"))}" == "farm"
}

test "a path needs a current measurement, and a current reference" {
  var (heap, masts) = marked_farm()
  expect heap.path_to(masts[0]) fails NotMeasured {}

  _ = heap.measure(unsigned_types, to_unsigned)
  heap.link(try heap.root("farm"), "mast", masts[1])
  expect heap.path_to(masts[0]) fails NotMeasured {}

  _ = heap.measure(heap.layouts(), [])
  heap.upgrade()
  expect heap.path_to(masts[0]) fails NotMeasured {}

  _ = heap.measure(heap.layouts(), [])
  expect heap.path_to(masts[0]) fails BadAccess.stale_reference
}

test "an object has its path when measuring skips the trace" {
  var (heap, _) = marked_farm()
  _ = heap.measure(heap.layouts(), [])
  heap.upgrade()
  _ = heap.measure(heap.layouts(), [])
  spare = try heap.follow(try heap.root("farm"), "spare")
  expect "{try heap.path_to(spare)}" == "farm[0].spare"
}
