// The exact words of refusals, on one small heap.
import heapshift { Field, Heap, Layout, Ref, Rule }
import ./refusals { words_of }

const wind = Field("wind", :i16)
const spare = Field("spare", :ref)
const mast = Layout("Mast", [wind, spare])

// Returns the heap, and its Masts A and B. The root `north` leads to A, and A's `spare` to B.
fn two_masts() -> (Heap, Ref, Ref) {
  var heap = Heap([mast])
  (a, b) = (heap.allocate("Mast"), heap.allocate("Mast"))
  heap.link(a, "spare", b)
  heap.set_root("north", a)
  (heap, a, b)
}

test "an upgrade needs a measurement, and leaves old references stale" {
  var (heap, a, b) = two_masts()
  expect (heap.bytes().size, a.offset(), b.offset()) == (40, 8, 24)
  expect words_of(() => heap.upgrade())
    == "the heap has to be measured after its last change of shape"

  _ = heap.measure([mast], [])
  heap.upgrade()
  expect words_of(() => heap.get(a, "wind"))
    == "the reference is from before an upgrade, or from another heap"
}

test "a refused call says why, and leaves the measurement" {
  var (heap, a, b) = two_masts()
  _ = heap.measure([mast], [])
  expect words_of(() => heap.allocate("Vane")) == "there's no type named Vane"
  expect words_of(() => heap.get(a, "gust")) == "Mast has no field named gust"
  expect words_of(() => heap.get(a, "spare")) == "Mast.spare is a reference, not a number"
  expect words_of(() => heap.link(a, "wind", b)) == "Mast.wind is a number, not a reference"
  expect words_of(() => heap.get(a, "wind", row: 1)) == "the object has no row 1"
  expect words_of(() => heap.set(a, "wind", :int(40_000))) == "40000 doesn't fit in i16"

  heap.remove_root("south")
  heap.upgrade()
  expect heap.object_count() == 2
}

type Break = null_link | lost_root | dropped_field

test "a broken path leads nowhere, or is refused if its field is gone" {
  var (heap, a, b) = two_masts()
  _ = heap.measure([mast], [])
  path = try heap.path_to(b)
  expect "{path}" == "north.spare" and heap.object_at(path) == b

  match each(Break.all) {
    :null_link => {
      heap.link(a, "spare", none)
      expect heap.object_at(path) is none
    }
    :lost_root => {
      heap.remove_root("north")
      expect heap.object_at(path) is none
    }
    :dropped_field => {
      _ = heap.measure([Layout("Mast", [wind])], [:drop("Mast", "spare")])
      heap.upgrade()
      expect words_of(() => heap.object_at(path)) == "Mast has no field named spare"
    }
  }
}

test "layouts that need a rule, or that repeat a name, are refused by name" {
  var (heap, _, _) = two_masts()
  (fields, words) = each<(List<Field>, Text)>(
    ([wind], "Mast.spare would be lost, but no rule drops it"),
    ([wind, spare, Field("gust", :u8)], "Mast.gust is new, but no rule adds it"),
    ([Field("wind", :i32), spare], "Mast.wind changes kind, but no rule widens or converts it"),
    ([wind, spare, wind], "Mast has two fields named wind"),
  )

  expect words_of(() => heap.measure([Layout("Mast", fields)], [])) == words
  expect words_of(() => Heap([mast, mast])) == "there are two types named Mast"
}

test "a rule that doesn't match the layouts is quoted" {
  var (heap, _, _) = two_masts()
  (rule, name) = each<(Rule, Text)>(
    (:widen("Mast", "wind"), "widen Mast.wind"),
    (:convert("Mast", "wind"), "convert Mast.wind"),
    (:drop("Mast", "gust"), "drop Mast.gust"),
    (:rename("Mast", "wind", "gust"), "rename Mast.wind to gust"),
    (:rename_type("Mast", "Tower"), "rename Mast to Tower"),
    (:add_ref("Mast", "owner"), "add Mast.owner as null"),
  )

  expect words_of(() => heap.measure([mast], [rule]))
    == "the rule \"{name}\" doesn't match the old and new layouts"
}

fn loading(bytes: [u8], north: Int = 8) -> Text {
  words_of(() => Heap.load([mast], bytes, Map.of_pairs([("north", north)])))
}

test "damaged bytes are refused with the place of the damage" {
  var bytes = copy two_masts().0.bytes()
  (at, value, words) = each<(Int, u32, Text)>(
    (24, 1, "the object at byte 24 has a type that isn't in the layouts"),
    (28, 2, "the object at byte 24 runs past the end of the heap"),
    (20, 2, "the reference at byte 20 doesn't lead to the start of an object"),
  )

  bytes.store_le32(at, value)
  expect loading(bytes) == words
}

test "so are bytes that are cut short, and a root that's inside an object" {
  (heap, _, _) = two_masts()
  expect loading(heap.bytes()[..39])
    == "a heap is a whole number of 8-byte words, from one word up to 32 GiB"
  expect loading(heap.bytes(), north: 16) == "the root north doesn't lead to the start of an object"
}

test "neither the old heap nor the new one may pass 32 GiB" {
  var (heap, _, _) = two_masts()
  expect words_of(() => heap.allocate("Mast", rows: 4_294_967_295))
    == "the heap would be larger than the 32 GiB that references can reach"

  var other = Heap([Layout("Empty", [])])
  other.set_root("all", other.allocate("Empty", rows: 4_294_967_295))
  types = [Layout("Empty", [Field("x", :u64)])]
  expect words_of(() => other.measure(types, [:add("Empty", "x", :int(0))]))
    == "the new heap would be larger than the 32 GiB that references can reach"
}
