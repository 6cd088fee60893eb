// Lists of Alarms, which give the longest paths that their objects allow.
import heapshift { Field, Heap, Layout, Ref }
import ./rooms { Trial }

pub const alarm: Layout = Layout("Alarm", [Field("next", :ref), Field("code", :i32)])

// Adds a list under the root `alarms`, and returns its last Alarm. Alarm k leads on by field k of
// `ways` in row k, each taken in a circle.
pub fn add_alarms(edit heap: Heap, count: Int, ways: [Str] = ["next"], rows: Int = 1) -> Ref {
  var last = heap.allocate("Alarm", u32(rows))
  heap.set_root("alarms", last)
  for k in 0..count - 1 {
    last = add_alarm_after(edit heap, last, ways[k % ways.size], k % rows)
  }

  last
}

pub fn add_alarm_after(edit heap: Heap, last: Ref, field: Str = "next", row: Int = 0) -> Ref {
  next = heap.allocate("Alarm", heap.rows(last))
  heap.link(last, field, next, row)
  next
}

// A list of Alarms that have these references, and whose `code` becomes a u32. The last row of the
// last Alarm has this code.
pub fn alarm_trial(count: Int, links: [Str], ways: [Str], rows: Int = 1, code: Int = -1) -> Trial {
  fields = links.map(name => Field(name, :ref))
  var heap = Heap([Layout("Alarm", fields + [Field("code", :i32)])])
  last = add_alarms(edit heap, count, ways, rows)
  heap.set(last, "code", :int(code), rows - 1)
  types = [Layout("Alarm", fields + [Field("code", :u32)])].list()
  Trial { heap, types, rules: [:convert("Alarm", "code")], is_refused: code < 0 }
}

// What a list of Alarms may take beyond its cost.
pub const alarms_allowance = 64 << 10
