import heapshift { BadImage, Field, Heap, Layout, Unconvertible }
import ./farm { changes, farm, new_types, old_types, turbine_in }
import ./refusals { damage_in }

fn farm_roots() -> Map<Text, Int> {
  Map.of_pairs([("farm", farm().root("farm")?.offset() else panic("the farm has a root"))])
}

fn upgraded(take heap: Heap) -> List<u8> {
  _ = heap.measure(new_types, changes)
  heap.upgrade()
  copy heap.bytes()
}

fn with_u32(at: Int, value: u32) -> List<u8> {
  var bytes = copy farm().bytes()
  bytes.store_le32(at, value)
  bytes
}

test "a loaded heap upgrades as the original does" {
  loaded = Heap.load(old_types, farm().bytes(), farm_roots())
  expect loaded.bytes() == farm().bytes() and loaded.object_count() == 6
  expect upgraded(loaded) == upgraded(farm())
}

test "a loaded heap's garbage is found by a plain collection" {
  var heap = Heap.load(old_types, farm().bytes(), farm_roots())
  expect heap.measure(old_types, []).dead_objects == 1
}

test "a damaged heap is refused, with the place of the damage" {
  at = turbine_in(farm(), 0).offset()
  (bytes, damage) = each(
    (List<u8>(), BadImage.bad_size),
    (List.filled(9, u8(0)), BadImage.bad_size),
    (with_u32(at, 3), BadImage.unknown_type(at)),
    (with_u32(at + 4, 0xffff_ffff), BadImage.cut_short(at)),
    (with_u32(at + 12, 2), BadImage.bad_reference(at + 12)),
    (with_u32(at + 12, 0xffff_ffff), BadImage.bad_reference(at + 12)),
  )

  expect damage_in(old_types, bytes, farm_roots()) == damage
}

test "a root has to be an object's offset" {
  roots = Map<Text, Int>.of_pairs([("r", each(-8, 0, 9, 16, 1 << 40))])
  expect Heap.load(old_types, farm().bytes(), roots) fails BadImage.bad_root("r")
}

test "whatever loads is either upgraded to a sound heap, or left as it was" {
  original = copy farm().bytes()
  for at in 0..original.size {
    for value in [u8(0), 1, 2, 4, 0xff] {
      var bytes = copy original
      bytes[at] = value
      var heap = Heap.load(old_types, bytes, farm_roots()) catch BadImage(_) { continue }
      {
        _ = heap.measure(new_types, changes)
        heap.upgrade()
        expect Heap.load(new_types, heap.bytes(), Map()).object_count() == heap.object_count()
      } catch Unconvertible(_) {
        expect heap.bytes() == bytes
      }
    }
  }
}

test "the first bad reference is found in any part of a large heap" {
  types = [Layout("Link", [Field("next", :ref)])]
  var heap = Heap(types)
  links = List.filled_by(70_000, _ => heap.allocate("Link"))
  first = links[each(0, 32_767, 32_768, 69_999)]
  var bytes = copy heap.bytes()
  for link in [first, links[69_999]] { bytes.store_le32(link.offset() + 8, 2) }
  expect Heap.load(types, bytes, Map()) fails BadImage.bad_reference(first.offset() + 8)
}

test "the first bad reference in an array is found, whichever field it's in" {
  types = [Layout("Pair", [Field("left", :ref), Field("right", :ref)])]
  var heap = Heap(types)
  first_row = heap.allocate("Pair", rows: 2).offset() + 8
  var bytes = copy heap.bytes()
  for at in [first_row + 4, first_row + 8] { bytes.store_le32(at, 2) }
  expect Heap.load(types, bytes, Map()) fails BadImage.bad_reference(first_row + 4)
}

test "rows with no fields take no time to check" {
  var heap = Heap([Layout("Empty", [])])
  for _ in 0..1000 { _ = heap.allocate("Empty", rows: 0xffff_ffff) }
  expect Heap.load(heap.layouts(), heap.bytes(), Map()).object_count() == 1000
}
