// Checks that a survey takes no longer than the pause, once its values are mended.
import heapshift { Field, Heap, Kind, Layout, Rule, Survey }
import ../tests/exact
import ../tests/raw_heaps { RawHeap, put_reference }
import ./stopwatch { at_some_try, is_on_all_cores, median, micros, on_chosen_cores }

// The root `logs` leads to arrays of Samples. Each field holds its row's number modulo 30, but the
// last, `wind`, holds -1 in the row `first_bad`, and in every `period` rows after it.
data Logs {
  arrays: Int,
  rows: Int,
  first_bad: Int,
  period: Int = 1 << 32,
  fields: Int = 1,
  from: Kind = :i16,
  to: Kind = :u16,
  factor: Int = 1,
}

const limit = 100_000

fn Logs.types(self, kind: Kind) -> List<Layout> {
  others = List.filled_by(@fields - 1, i => Field("f{i}", kind))
  [Layout("Sample", others + [Field("wind", kind)]), Layout("Index", [Field("log", :ref)])]
}

fn Logs.bad_rows(self) -> List<Int> {
  List.filled_by((@rows - @first_bad).ceil_div(@period), i => @first_bad + i * @period)
}

// The bytes of one array's rows. Setting each value would take much longer.
fn Logs.array(self) -> List<u8> {
  size = exact.size_of(@from)
  values = List.filled_by(31, i => {
    (exact.bits_of(exact.whole(i - 1), @from) else panic("the kind is signed")).le_bytes()
  })

  var bytes = List<u8>()
  for row in 0..@rows {
    is_bad = row >= @first_bad and (row - @first_bad) % @period == 0
    for _ in 1..@fields { bytes.extend(values[1 + row % 30][..size]) }
    bytes.extend(values[if is_bad { 0 } else { 1 + row % 30 }][..size])
  }

  bytes
}

fn Logs.measured(self) -> Heap {
  array = @array()
  var raw = RawHeap()
  offsets = List.filled_by(@arrays, _ => raw.add(0, @rows, (edit bytes) => bytes.extend(array)))
  raw.roots["logs"] = raw.add(1, @arrays, (edit bytes) => {
    for offset in offsets { put_reference(edit bytes, offset) }
  })

  var heap = raw.load(@types(@from)), rules = List<Rule>()
  for field in @types(@from)[0].fields {
    rules.extend([:convert("Sample", field.name), :scale("Sample", field.name, @factor)])
  }

  _ = heap.measure(@types(@to), rules)
  heap
}

fn Logs.check_answer(self, heap: Heap, survey: Survey) {
  bad_rows = @bad_rows()
  count = @arrays * bad_rows.size
  scaled = if @factor == 1 { "" } else { " when scaled by {@factor}" }
  words = "Sample.wind: {count} won't fit in {@to.name}{scaled}, from -1 to -1"
  if survey.summaries.map(summary => "{summary}") != [words] { panic("the summary is wrong") }
  if survey.listed.size != min(count, limit) { panic("the list has the wrong length") }

  index = heap.root("logs") else panic("it's a root")
  for i, found in survey.listed {
    if heap.follow(index, "log", i / bad_rows.size) != found.object
        or found.row != bad_rows[i % bad_rows.size]
        or found.field.value != "wind"
        or "{found.value}" != "-1" {
      panic("value {i} of the list is wrong")
    }
  }
}

fn is_quick(logs: Logs) -> Bool {
  heap = logs.measured()
  logs.check_answer(heap, heap.survey(limit))
  [counting, listing] = [0, limit].map(most => median(() => {
    start = micros()
    survey = heap.survey(most)
    elapsed = micros() - start
    if survey.listed.size != min(most, survey.count) { panic("the list has the wrong length") }
    elapsed
  })) else panic("there are two limits")

  mended = Logs { ..logs, first_bad: logs.rows }.measured()
  pause = median(() => {
    var upgraded = copy mended
    start = micros()
    upgraded.upgrade()
    elapsed = micros() - start
    if upgraded.object_count() != logs.arrays + 1 { panic("an array is lost") }
    elapsed
  })

  Console.print("{logs}\n  counting {counting} us, listing {listing} us, pause {pause} us")

  // Short arrays win narrowly, which the gate can't rely on while other scripts are running.
  slack = if logs.rows < 64 and not is_on_all_cores() { pause / 4 } else { 0 }
  max(counting, listing) <= pause + slack
}

const heaps: List<Logs> = [
  Logs { arrays: 1000, rows: 50_000, first_bad: 49_999 },
  Logs { arrays: 1000, rows: 50_000, first_bad: 0 },
  Logs { arrays: 40_000, rows: 300, first_bad: 299 },

  // One array, whose bad values are anywhere from far apart to side by side.
  Logs { arrays: 1, rows: 20_000_000, first_bad: 19_999_999 },
  Logs { arrays: 1, rows: 20_000_000, first_bad: 7, period: 200 },
  Logs { arrays: 1, rows: 20_000_000, first_bad: 0, period: 1 },

  // Here it's fields that come between the bad values.
  Logs { arrays: 100_000, rows: 1, first_bad: 0, fields: 300 },
  Logs { arrays: 20_000, rows: 5, first_bad: 0, period: 1, fields: 300 },
  Logs { arrays: 1000, rows: 5000, first_bad: 2500, fields: 3 },

  // Small objects, with a bad value in each.
  Logs { arrays: 4_000_000, rows: 1, first_bad: 0 },
  Logs { arrays: 2_000_000, rows: 3, first_bad: 2, fields: 2 },
  Logs { arrays: 3_000_000, rows: 12, first_bad: 5 },

  // Each other way to convert a value.
  Logs { arrays: 1000, rows: 3000, first_bad: 2999, factor: 10 },
  Logs { arrays: 1000, rows: 3000, first_bad: 2999, from: :f32 },
  Logs { arrays: 1000, rows: 3000, first_bad: 2999, from: :f64, to: :u8, factor: 2 },
  Logs { arrays: 1000, rows: 10_000, first_bad: 9999, from: :i64, to: :u8 },
]

fn main() {
  on_chosen_cores(() => {
    slow = heaps.count(logs => not at_some_try(() => is_quick(logs)))
    if slow > 0 { panic("{slow} of {heaps.size} surveys outlast the pause") }
  })
}
