// Lists of Alarms, which give the longest paths that their objects allow.
import heapshift { Field, Heap, Layout, Ref }

pub const alarm: Layout = Layout("Alarm", [Field("next", :ref), Field("code", :i32)])

// Adds a list under the root `alarms`, and returns its last Alarm. Alarm k leads on by field k of
// `ways` in row k, each taken in a circle.
pub fn add_alarms(edit heap: Heap, count: Int, ways: [Str] = ["next"], rows: Int = 1) -> Ref {
  var last = heap.allocate("Alarm", u32(rows))
  heap.set_root("alarms", last)
  for k in 0..count - 1 {
    last = add_alarm_after(edit heap, last, ways[k % ways.size], k % rows)
  }

  last
}

pub fn add_alarm_after(edit heap: Heap, last: Ref, field: Str = "next", row: Int = 0) -> Ref {
  next = heap.allocate("Alarm", heap.rows(last))
  heap.link(last, field, next, row)
  next
}
