// Heaps of one array with one field, which several tests share.
import heapshift { Field, Heap, Layout, Number }

// The root "all" is an array with one field, whose rows hold these values.
pub fn array_of(type_name: Str, field: Field, values: [Number]) -> Heap {
  var heap = Heap([Layout(type_name, [field])])
  array = heap.allocate(type_name, u32(values.size))
  heap.set_root("all", array)
  for row, value in values { heap.set(array, field.name, value, row) }
  heap
}

pub fn values_in(heap: Heap, field: Str) -> Text {
  array = heap.root("all") else panic("roots survive")
  List.filled_by(heap.rows(array), row => "{heap.get(array, field, row)}").join(" ")
}
