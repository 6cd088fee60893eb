import heapshift { BadAccess, BadRules, Field, Heap, Kind, Layout, NotMeasured, Rule }
import ./farm { changes, farm, measured_farm, new_types, old_types, turbine_in }
import ./refusals { try_upgrade }

test "fields are renamed, added, widened and dropped" {
  var heap = measured_farm()
  heap.upgrade()
  turbine = turbine_in(heap, 1)
  expect heap.layouts() == new_types and heap.type_of(turbine) == "Unit"
  expect heap.get(turbine, "speed") == :int(65_535) and heap.get(turbine, "pitch") == :int(11)
  expect heap.get(turbine, "limit") == :float(2.5)
  expect heap.follow(turbine, "log") fails BadAccess.unknown_field("Unit", "log")
}

test "sharing and cycles survive, and what only a dropped field reached doesn't" {
  var heap = measured_farm()
  heap.upgrade()
  (first, second) = (turbine_in(heap, 0), turbine_in(heap, 1))
  expect first != second and turbine_in(heap, 2) == second
  expect heap.follow(first, "peer") == second and heap.follow(second, "peer") == first
  expect heap.object_count() == 3 and heap.bytes().size == 96
}

test "a value that doesn't fit stops the upgrade, which works once it's mended" {
  var heap = measured_farm()
  turbine = turbine_in(heap, 1)
  heap.set(turbine, "pitch", :int(-1))
  before = copy heap.bytes()
  expect try_upgrade(edit heap)
    == "can't convert the Turbine at farm[1].turbine: pitch is -1, which doesn't fit in u16"
  expect heap.bytes() == before and heap.layouts() == old_types

  heap.set(turbine, "pitch", :int(3))
  heap.upgrade()
  expect heap.get(turbine_in(heap, 1), "pitch") == :int(3)
}

test "a refusal names the row, and a float is never rounded" {
  var heap = Heap([Layout("Wind", [Field("speed", :f64)])])
  wind = heap.allocate("Wind", rows: 4)
  heap.set_root("wind", wind)
  heap.set(wind, "speed", :float(0.1), row: 3)
  _ = heap.measure([Layout("Wind", [Field("speed", :f32)])], [:convert("Wind", "speed")])
  expect try_upgrade(edit heap)
    == "can't convert the Wind at wind: speed in row 3 is 0.1, which doesn't fit in f32"
}

test "a value that doesn't fit is harmless in an object that's about to go" {
  var heap = farm()
  doomed = heap.allocate("Turbine")
  heap.set(doomed, "pitch", :int(-1))
  heap.link(turbine_in(heap, 0), "log", doomed)
  _ = heap.measure(new_types, changes)
  expect heap.upgrade() succeeds
}

type Interruption = allocate | link | set_root | remove_root | failed_measure | upgrade

test "a measurement is used once, and only for the heap that it measured" {
  var heap = measured_farm()
  turbine = turbine_in(heap, 0)
  match each(Interruption.all) {
    :allocate => _ = heap.allocate("Log")
    :link => heap.link(turbine, "peer", none)
    :set_root => heap.set_root("farm", turbine)
    :remove_root => heap.remove_root("farm")
    :failed_measure => expect heap.measure(new_types, changes[..5]) fails BadRules.lost_field(_, _)
    :upgrade => heap.upgrade()
  }

  expect heap.upgrade() fails NotMeasured {}
}

test "a reference from before an upgrade is refused, even if an object has its address" {
  var heap = Heap(old_types)
  log = heap.allocate("Log")
  heap.set_root("log", log)
  _ = heap.measure(old_types, [])
  heap.upgrade()
  expect heap.root("log")?.offset() == log.offset()
  expect heap.get(log, "code") fails BadAccess.stale_reference
}

test "a heap with no roots becomes empty" {
  var heap = farm()
  heap.remove_root("farm")
  _ = heap.measure([], [])
  heap.upgrade()
  expect heap.object_count() == 0 and heap.bytes().size == 8
}

test "an empty type can gain its first field" {
  var heap = Heap([Layout("T", [])])
  heap.set_root("last", heap.allocate("T", rows: 2))
  _ = heap.measure([Layout("T", [Field("x", :u8)])], [:add("T", "x", :int(7))])
  heap.upgrade()
  expect heap.bytes()[16..] == [7, 7, 0, 0, 0, 0, 0, 0]
}

test "a field can be added between two that would otherwise move together" {
  kind = each(Kind.u8, Kind.u16, Kind.u32)
  var heap = Heap([Layout("T", [Field("a", kind), Field("c", kind)])])
  object = heap.allocate("T")
  heap.set(object, "a", :int(1))
  heap.set(object, "c", :int(3))
  heap.set_root("t", object)
  fields = [Field("a", kind), Field("b", kind), Field("c", kind)]
  _ = heap.measure([Layout("T", fields)], [:add("T", "b", :int(2))])
  heap.upgrade()
  moved = try heap.root("t")
  for i, field in fields { expect heap.get(moved, field.name) == :int(i + 1) }
}

test "an upgrade to the same layouts is a plain collection" {
  var heap = farm()
  expect heap.measure(heap.layouts(), []).dead_objects == 1
  heap.upgrade()
  expect heap.object_count() == 5 and heap.get(turbine_in(heap, 2), "rpm") == :int(65_535)
}

type Sequel = nothing | allocate | unlink | move_root | remove_root | drop_field

test "garbage that's made after a collection is found by the next one" {
  var heap = farm(), types = copy old_types, rules = List<Rule>()
  _ = heap.measure(types, rules)
  heap.upgrade()
  (sequel, dead) = each(
    (Sequel.nothing, 0),
    (Sequel.allocate, 1),
    (Sequel.unlink, 1),
    (Sequel.move_root, 1),
    (Sequel.remove_root, 5),
    (Sequel.drop_field, 2),
  )

  turbine = turbine_in(heap, 0)
  match sequel {
    :nothing => {}
    :allocate => _ = heap.allocate("Log")
    :unlink => heap.link(turbine, "log", none)
    :move_root => heap.set_root("farm", turbine)
    :remove_root => heap.remove_root("farm")
    :drop_field => {
      types[1].fields.pop()
      rules.push(:drop("Turbine", "log"))
    }
  }

  expect heap.measure(types, rules).dead_objects == dead
}
