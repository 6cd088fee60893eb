fn shape_of(kinds: [Kind]) -> Shape {
  Shape(Layout("T", List.filled_by(kinds.size, i => Field("f{i}", kinds[i]))))
}

test "fields are placed as in a C struct" {
  shape = shape_of([:u8, :f64, :i16, :ref, :i8])
  expect shape.slots.map(slot => slot.offset) == [0, 8, 16, 20, 24]
  expect shape.row_size == 32
  expect shape_of([:u8, :u8, :u8]).row_size == 3
  expect shape_of([]).row_size == 0
}

test "fields never overlap, and are aligned in every row" (kinds: List<Kind>) {
  shape = shape_of(kinds)
  var end = 0
  for slot in shape.slots {
    expect slot.offset >= end
    expect slot.offset % slot.kind.size == 0 and shape.row_size % slot.kind.size == 0
    end = slot.offset + slot.kind.size
  }

  expect end <= shape.row_size
}

test "a name can't be used twice" {
  expect Schema([Layout("A", []), Layout("A", [])]) fails BadLayout.repeated_type("A")
  twice = Layout("A", [Field("x", :u8), Field("x", :ref)])
  expect Schema([twice]) fails BadLayout.repeated_field("A", "x")
}
