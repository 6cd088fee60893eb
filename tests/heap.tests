import heapshift { BadAccess, Field, Heap, Kind, Layout }

fn empty_heap() -> Heap {
  Heap([
    Layout("Sample", [Field("wind", :i16), Field("gust", :u8)]),
    Layout("Node", [Field("id", :u8), Field("next", :ref)]),
  ])
}

test "the format, worked by hand" {
  var heap = empty_heap()
  samples = heap.allocate("Sample", rows: 3)
  node = heap.allocate("Node")
  heap.set(samples, "wind", :int(-2), row: 1)
  heap.set(samples, "gust", :int(9), row: 2)
  heap.set(node, "id", :int(7))
  heap.link(node, "next", samples)
  expect heap.bytes() == concat([
    [0, 0, 0, 0, 0, 0, 0, 0],
    [0, 0, 0, 0, 3, 0, 0, 0],
    [0, 0, 0, 0, 0xfe, 0xff, 0, 0],
    [0, 0, 9, 0, 0, 0, 0, 0],
    [1, 0, 0, 0, 1, 0, 0, 0],
    [7, 0, 0, 0, 1, 0, 0, 0],
  ])
  expect node.offset() == 32 and heap.object_count() == 2
  expect heap.type_of(samples) == "Sample" and heap.rows(samples) == 3
}

test "a field reads back, and leaves its neighbors alone" {
  kind = each(Kind.all.filter(kind => kind != :ref))
  var heap = Heap([Layout("T", [Field("x", kind)])])
  object = heap.allocate("T", rows: 3)
  for row in [0, 2, 1] { heap.set(object, "x", :int(100 + row), row) }
  for row in 0..3 {
    is_float = kind is :f32 | :f64
    expect heap.get(object, "x", row)
      == if is_float { :float(F64(100 + row)) } else { :int(100 + row) }
  }
}

test "references and roots can be set and cleared" {
  var heap = empty_heap()
  node = heap.allocate("Node")
  expect heap.follow(node, "next") is none
  heap.link(node, "next", node)
  heap.set_root("first", node)
  expect heap.follow(node, "next") == node and heap.root("first") == node
  expect heap.root_names() == ["first"]
  heap.link(node, "next", none)
  heap.remove_root("first")
  expect heap.follow(node, "next") is none and heap.root("first") is none
}

test "a bad access is refused, and changes nothing" {
  var heap = empty_heap()
  node = heap.allocate("Node")
  before = copy heap.bytes()
  expect heap.allocate("Nod") fails BadAccess.unknown_type("Nod")
  expect heap.get(node, "di") fails BadAccess.unknown_field("Node", "di")
  expect heap.get(node, "next") fails BadAccess.not_a_number("Node", "next")
  expect heap.set(node, "next", :int(1)) fails BadAccess.not_a_number("Node", "next")
  expect heap.link(node, "id", node) fails BadAccess.not_a_reference("Node", "id")
  expect heap.set(node, "id", :int(1), row: 1) fails BadAccess.no_such_row(1)
  expect heap.set(node, "id", :int(1), row: -1) fails BadAccess.no_such_row(-1)
  expect heap.set(node, "id", :int(256)) fails BadAccess.does_not_fit(:int(256), :u8)
  expect heap.bytes() == before
}

test "an object that references couldn't reach is refused" {
  var heap = Heap([Layout("Word", [Field("x", :u64)])])
  expect heap.allocate("Word", rows: 0xffff_ffff) fails BadAccess.heap_full
}

test "a reference from another heap can't point into the middle of an object" {
  var heap = empty_heap(), other = empty_heap()
  nodes = heap.allocate("Node", rows: 9)
  _ = other.allocate("Node")
  foreign = other.allocate("Node")
  expect heap.link(nodes, "next", foreign) fails BadAccess.stale_reference
  expect heap.set_root("r", foreign) fails BadAccess.stale_reference
}
