// Masts that hold markers that an unsigned field can't, which several tests share.
import heapshift { Field, Heap, Layout, Number, Ref, Rule }

pub const unsigned_types: List<Layout> = [
  Layout("Turbine", [Field("mast", :ref)]),
  Layout("Mast", [Field("wind", :u16)]),
]

pub const to_unsigned: List<Rule> = [:drop("Turbine", "spare"), :convert("Mast", "wind")]

// Returns the heap, and its Masts A to F. Only a `spare` leads to E, and nothing leads to F.
pub fn marked_masts() -> (Heap, List<Ref>) {
  var heap = Heap([
    Layout("Turbine", [Field("mast", :ref), Field("spare", :ref)]),
    Layout("Mast", [Field("wind", :i16)]),
  ])

  farm = heap.allocate("Turbine", rows: 5)
  heap.set_root("farm", farm)
  masts = List.filled_by(6, _ => heap.allocate("Mast"))
  for i, wind in [-1, 7, -999, -1, -2, -3] { heap.set(masts[i], "wind", :int(wind)) }
  for row, i in [3, 0, 0, 1, 2] { heap.link(farm, "mast", masts[i], row) }
  heap.link(farm, "spare", masts[4])
  (heap, masts)
}

pub fn measured_masts() -> (Heap, List<Ref>) {
  var (heap, masts) = marked_masts()
  _ = heap.measure(unsigned_types, to_unsigned)
  (heap, masts)
}

pub fn wind_rule(from: Number, to: Number) -> Rule { :replace("Mast", "wind", from, to) }
