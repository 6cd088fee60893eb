// Updates a wind farm's controller without restarting it. Its sensors have stored negative wind
// speeds, so a survey finds them, a rule replaces one, and the other is refused until it's mended.
import heapshift { Field, Heap, Layout, Rule, Unconvertible }

const version_1: List<Layout> = [
  Layout("Bay", [Field("turbine", :ref)]),
  Layout("Turbine", [Field("kwh", :u32), Field("mast", :ref), Field("debug_log", :ref)]),
  Layout("Mast", [Field("wind", :i16)]),
  Layout("LogLine", [Field("code", :u64)]),
]

const version_2: List<Layout> = [
  Layout("Bay", [Field("turbine", :ref)]),
  Layout("Turbine", [Field("energy", :u64), Field("mast", :ref), Field("rpm_limit", :f32)]),
  Layout("Mast", [Field("wind", :u32)]),
]

const changes: List<Rule> = [
  :rename("Turbine", "kwh", "energy"),
  :widen("Turbine", "kwh"),
  :scale("Turbine", "kwh", 1000),
  :add("Turbine", "rpm_limit", :float(14.5)),
  :drop("Turbine", "debug_log"),
  :widen("Mast", "wind"),
]

// Four turbines, of which each pair shares a weather mast.
fn running_farm() -> Heap {
  var heap = Heap(version_1)
  bays = heap.allocate("Bay", rows: 4)
  heap.set_root("farm", bays)
  masts = [heap.allocate("Mast"), heap.allocate("Mast")]
  heap.set(masts[0], "wind", :int(-1))
  heap.set(masts[1], "wind", :int(-999))
  for row in 0..4 {
    turbine = heap.allocate("Turbine")
    heap.set(turbine, "kwh", :int(4_000_000_000 + row))
    heap.link(turbine, "mast", masts[row / 2])
    heap.link(turbine, "debug_log", heap.allocate("LogLine", rows: 100))
    heap.link(bays, "turbine", turbine, row)
  }

  heap
}

fn print_turbines(heap: Heap) {
  bays = heap.root("farm") else panic("the farm is a root")
  for row in 0..heap.rows(bays) {
    turbine = heap.follow(bays, "turbine", row) else continue
    mast = heap.follow(turbine, "mast") else continue
    Console.print(
      "turbine {row}: {heap.get(turbine, "energy")} Wh, limit {heap.get(turbine, "rpm_limit")}, "
        + "wind {heap.get(mast, "wind")} from the mast at byte {mast.offset()}"
    )
  }
}

fn print_survey(heap: Heap) {
  survey = heap.survey(10)
  for summary in survey.summaries { Console.print("surveyed: {summary}") }
  for found in survey.listed {
    path = heap.path_to(found.object) else panic("a survey lists only live objects")
    Console.print("  {found.field} is {found.value} at {path}")
  }
}

fn main() {
  var heap = running_farm()
  cost = heap.measure(version_2, changes)
  Console.print("measured: {cost}")
  print_survey(heap)

  // -1 means "no reading", and the sensors may write more of those before the pause.
  no_reading = Rule.replace("Mast", "wind", :int(-1), :int(u32.max_value()))
  _ = heap.measure(version_2, changes + [no_reading])
  Console.print("added a rule: {no_reading}")
  print_survey(heap)

  before = copy heap.bytes()
  heap.upgrade() catch Unconvertible(problem) {
    Console.print("refused: {problem}")
    Console.print("the old heap is unchanged: {heap.bytes() == before}")

    // The operator resets that reading. Only a number changes, so the measurement still holds.
    mast = heap.object_at(problem.path) else panic("the path leads to the object")
    heap.set(mast, "wind", :int(0))
    heap.upgrade()
  }

  Console.print("upgraded: {before.size} bytes became {heap.bytes().size}")
  print_turbines(heap)
}
