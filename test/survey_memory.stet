// Checks that surveys, and paths that are asked for, fit in the measured memory.
import heapshift { Field, Heap, Layout, Ref, Rule }
import ../tests/alarms { alarm_trial, alarms_allowance }
import ../tests/drawn_trials { drawn_list, drawn_tree }
import ../tests/raw_heaps { RawHeap }
import ../tests/refusals { refusal_of }
import ../tests/rooms { Trial, allowance, in_measured_room }
import ../tests/scripts { insist }

const objects = 1_000_000

fn check_a_survey_of_alarms() {
  var trial = alarm_trial(objects, ["next"], ["next"])
  var alarm = trial.heap.root("alarms") else panic("the list has a root"), first = List<Ref>()
  while trial.heap.follow(alarm, "next") is some(next) {
    trial.heap.set(alarm, "code", :int(-1))
    if first.size < 100 { first.push(alarm) }
    alarm = next
  }

  (survey, path) = in_measured_room(trial, alarms_allowance, (edit heap, _) => {
    (heap.survey(100), heap.path_to(alarm) else panic("the last Alarm survives"))
  })

  insist(survey.count == objects, "a survey counts every Alarm")
  insist(survey.listed.map(found => found.object) == first, "a survey lists the first 100")
  insist("{path}" == "alarms.next*999999", "the last Alarm has its path")

  var unlimited = copy trial.heap
  _ = unlimited.measure(trial.types, trial.rules)
  insist(unlimited.survey(100) == survey, "a survey is the same on all cores")
  insist(refusal_of(edit unlimited)?.path.steps.size == 0, "the first Alarm is the one refused")

  trial.rules.push(:replace("Alarm", "code", :int(-1), :int(0)))
  size = in_measured_room(trial, alarms_allowance, (edit heap, _) => {
    heap.upgrade()
    heap.bytes().size
  })

  insist(size == 16_000_008, "one upgrade replaces every code")
}

// What README.md says that a survey may take beyond the cost.
const bytes_per_finding = 80
const bytes_per_converted_field = 500

// Returns objects that each have a root. All their fields have one signed kind, and hold -1.
fn all_minus_one(layout: Layout, count: Int, rows: Int) -> Heap {
  size = rows * layout.fields.sum(field => field.kind.size)
  var raw = RawHeap()
  for i in 0..count {
    raw.roots["{i}"] = raw.add(0, rows, (edit bytes) => bytes.grow_by(size, 0xff))
  }

  raw.load([layout])
}

// Surveys objects of one type, whose every value is a -1 that has to become a u8. It doesn't get
// the new heap's room, which would hide a few copies of a name.
fn check_a_survey(layout: Layout, count: Int, limit: Int, more_rules: [Rule] = []) {
  width = layout.fields.size
  trial = Trial {
    heap: all_minus_one(layout, count, rows: 1),
    types: [Layout(layout.name, layout.fields.map(field => Field(field.name, :u8)))],
    rules: layout.fields.map(field => Rule.convert(layout.name, field.name)) + more_rules,
  }

  new_heap_bytes = count * (8 + width.round_up(8))
  spare = bytes_per_converted_field * width + bytes_per_finding * limit - new_heap_bytes
  survey = in_measured_room(trial, allowance(trial) + spare, (edit heap, _) => heap.survey(limit))
  insist(survey.summaries.size == width and survey.listed.size == limit, "every field is bad")
}

// The first has names that are too long to copy, and the others have many fields in many parts.
fn check_large_surveys() {
  name = "n".repeat(1 << 20)
  check_a_survey(Layout(name, [Field(name, :i64)]), 50_000, 50_000)
  wide = Layout("Wide", List.filled_by(2000, i => Field("f{i}", :i64)))
  check_a_survey(wide, 2000, 0)
  check_a_survey(wide, 2000, 0, wide.fields.map(field => Rule.scale("Wide", field.name, 10)))
}

// Each value is bad, and has just one byte of the new heap's room for a note of its place.
fn check_a_survey_of_bytes(arrays: Int, rows: u32) {
  trial = Trial {
    heap: all_minus_one(Layout("Byte", [Field("x", :i8)]), arrays, rows),
    types: [Layout("Byte", [Field("x", :u8)])],
    rules: [:convert("Byte", "x")],
  }

  for limit in [1, 70_000] {
    spare = allowance(trial) + bytes_per_finding * limit
    listed = in_measured_room(trial, spare, (edit heap, _) => heap.survey(limit).listed.size)
    insist(listed == limit, "every byte is bad")
  }
}

fn check_drawn(trial: Trial, name: Str) {
  in_measured_room(trial, allowance(trial), (edit heap, _) => {
    survey = heap.survey(10)
    insist(survey.count == Int(trial.is_refused), "a survey of {name} finds what was spoiled")
    for found in survey.listed {
      insist(heap.path_to(found.object) is not none, "it has a path")
    }
  })
}

fn main() {
  check_a_survey_of_alarms()
  check_large_surveys()
  check_a_survey_of_bytes(1, 70_000)
  check_a_survey_of_bytes(16, 530_000)
  check_a_survey_of_bytes(70_000, 1)

  for seed in 0..100 {
    check_drawn(drawn_tree(seed), "heap {seed}")
    check_drawn(drawn_list(seed), "list {seed}")
  }
}
