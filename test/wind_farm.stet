// Builds a wind farm's heap, takes it through five updates, a survey and some scaling, and prints
// the times. It uses the package as any caller would. The arguments are all optional:
//
//   wind_farm OBJECTS FAR_PERCENT ALARM_LISTS
import heapshift { Field, Heap, Kind, Layout, Ref, Rule, Unconvertible }
import random { Rng }
import ../tests/scripts { argument }

// Each type has its share of every 200 objects.
const types_and_shares: List<(Layout, Int)> = [
  type_of(
    16,
    "Turbine",
    "id:u32 controller:ref mast:ref neighbor:ref rpm:u16 pitch:i16 yaw:i16 "
      + "state:u8 mode:u8 kwh:u32 power:f32 wind:f32 hours:u64 gearbox:ref blade:ref faults:u16 "
      + "starts:i32 oil:f64 debug:ref owner:u16",
  ),
  type_of(
    20,
    "Controller",
    "id:u32 turbine:ref peer:ref setpoint:ref gain:f32 integral:f64 "
      + "ticks:u32 errors:i16 mode:u8 flags:u8 deadline:i64 trace:ref",
  ),
  type_of(2, "Mast", "id:u32 height:u16 wind:i16 gust:f32 heading:u16 sensor:ref spare:ref"),
  type_of(60, "Alarm", "next:ref source:ref time:u32 code:u16 level:i8 seen:u8 count:u16"),
  type_of(24, "Sensor", "id:u32 owner:ref history:ref value:f32 bias:i16 unit:u8 updated:u32"),
  type_of(1, "History", "time:u32 value:f32 quality:u8 raw:i16"),
  type_of(20, "Blade", "turbine:ref sensor:ref angle:f32 strain:i32 cycles:u32 ice:u8 serial:u64"),
  type_of(
    10,
    "Gearbox",
    "turbine:ref sensor:ref order:ref heat:i16 oil:u16 ratio:f32 wear:f64 "
      + "hours:u32 grade:u8 noise:u16",
  ),
  type_of(
    14,
    "Order",
    "asset:ref crew:ref follows:ref opened:i64 due:u32 cost:i32 state:u8 kind:u8",
  ),
  type_of(23, "Setpoint", "target:f32 limit:u16 rate:u8 source:ref"),
  type_of(
    4,
    "Substation",
    "id:u32 feeder:ref backup:ref mast:ref volts:f32 amps:f32 hertz:f64 "
      + "load:i32 taps:i8 state:u8 trips:u16 kwh:u64 price:f32 zone:u16 meter:u32 checked:u32",
  ),
  type_of(6, "Crew", "base:ref order:ref size:u8 shift:u8 radio:u16 hours:u32"),
]

fn type_of(share: Int, name: Str, fields: Str) -> (Layout, Int) {
  parsed = fields.words().map(field => {
    (field_name, kind) = field.cut(':')
    Field(field_name, Kind.from_name(kind else "") else panic("{field} has no kind"))
  })

  (Layout(name, parsed), share)
}

// What an update does to one type. It adds a field too, just before the one that it renames.
type Change { type_name: Text, renamed: Text, widened: Text, kind: Kind, dropped: Text }

fn change(type_name: Str, renamed: Str, widened: Str, kind: Kind, dropped: Str) -> Change {
  Change { type_name, renamed, widened, kind, dropped }
}

// The first, third and fifth drop a reference.
const updates: List<List<Change>> = [
  [
    change("Turbine", "rpm", "kwh", :u64, "debug"),
    change("Controller", "gain", "errors", :i32, "flags"),
    change("Mast", "gust", "height", :u32, "heading"),
  ],
  [
    change("Sensor", "value", "bias", :i32, "unit"),
    change("History", "time", "raw", :i32, "quality"),
    change("Blade", "angle", "cycles", :u64, "ice"),
    change("Crew", "size", "radio", :u32, "shift"),
  ],
  [
    change("Alarm", "code", "level", :u16, "seen"),
    change("Controller", "mode", "ticks", :u64, "trace"),
    change("Gearbox", "oil", "ratio", :f64, "grade"),
  ],
  [
    change("Turbine", "yaw", "power", :f64, "owner"),
    change("Order", "due", "cost", :i64, "kind"),
    change("Setpoint", "target", "limit", :u32, "rate"),
    change("Substation", "load", "taps", :i16, "zone"),
  ],
  [
    change("Mast", "wind", "id", :u64, "spare"),
    change("Sensor", "updated", "id", :u64, "new_1"),
    change("Turbine", "mode", "starts", :u64, "faults"),
  ],
]

// Edits the layouts for an update, and returns its rules.
fn apply(number: Int, edit layouts: List<Layout>) -> List<Rule> {
  var rules = List<Rule>()
  for Change { type_name, renamed, widened, kind, dropped } in updates[number] {
    edit layout = layouts.first_where(layout => layout.name == type_name) else panic("no type")
    added = "new_{number}"
    layout.fields.retain(field => field.name != dropped)
    layout.fields[position(layout, widened)].kind = kind
    at = position(layout, renamed)
    layout.fields[at].name = "{renamed}_{number}"
    layout.fields.insert(at, Field(added, :u16))
    rules.extend([
      :rename(type_name, renamed, "{renamed}_{number}"),
      :add(type_name, added, :int(100 + number)),
      :widen(type_name, widened),
      :drop(type_name, dropped),
    ])
  }

  rules
}

fn position(layout: Layout, name: Str) -> Int {
  layout.fields.find_where(field => field.name == name) else panic("no field {name}")
}

type Options { objects: Int, far_share: F64, alarm_lists: Int }
type Object { ref: Ref, type_index: u8, is_live: Bool }

// A reference field of a live object, which can still be made the owner of a later one.
type Vacancy { object: u32, field: u8 }

type Builder {
  heap: Heap,
  layouts: List<Layout>,
  options: Options,
  rng: Rng = random.new(1),
  objects: List<Object> = [],
  vacancies: List<Vacancy> = [],
}

fn Builder.layout_of(self, index: Int) -> read Layout { @layouts[@objects[index].type_index] }

fn Builder.add_object(edit self, type_index: Int) {
  layout = @layouts[type_index]
  rows = if layout.name == "History" { @rng.between(200, 400) } else { 1 }
  ref = @heap.allocate(layout.name, u32(rows))
  for row in 0..rows {
    for field in layout.fields {
      if field.kind != :ref { @heap.set(ref, field.name, :int(@rng.below(100)), row) }
    }
  }

  is_live = @objects.is_empty() or @rng.chance(0.8)
  @objects.push(Object { ref, type_index: u8(type_index), is_live })
}

// Picks a position below `size`, which is either far off or close to `near`.
fn Builder.pick(edit self, near: Int, size: Int) -> Int {
  if @rng.chance(@options.far_share) { return @rng.below(size) }
  @rng.between(max(near - 32, 0), min(near + 32, size - 1))
}

// Makes each live object reachable. An alarm joins a list, and anything else gets an owner.
fn Builder.link_owners(edit self) {
  var newest_alarms = List<Ref?>.filled(@options.alarm_lists, none)
  for index in 0..@objects.size {
    Object { ref, type_index, is_live } = @objects[index]
    if not is_live { continue }
    if @layouts[type_index].name == "Alarm" {
      list = @rng.below(newest_alarms.size)
      @heap.link(ref, "next", newest_alarms[list])
      newest_alarms[list] = ref
    } else if @vacancies.is_empty() {
      @heap.set_root("site {index}", ref)
    } else {
      at = @pick(@vacancies.size, @vacancies.size)
      @fill(@vacancies.swap_remove(at), ref)
    }

    for i, field in @layouts[type_index].fields {
      if field.kind == :ref and @layouts[type_index].name != "Alarm" {
        @vacancies.push(Vacancy { object: u32(index), field: u8(i) })
      }
    }
  }

  board = @heap.allocate("Crew", u32(newest_alarms.size))
  for row, alarm in newest_alarms { @heap.link(board, "order", alarm, row) }
  @heap.set_root("alarms", board)
}

fn Builder.fill(edit self, vacancy: Vacancy, target: Ref) {
  object = @objects[vacancy.object]
  @heap.link(object.ref, @layouts[object.type_index].fields[vacancy.field].name, target)
}

// Points most of the other references at live objects that aren't alarms.
fn Builder.link_others(edit self) {
  for index in 0..@objects.size {
    layout = @layouts[@objects[index].type_index]
    for i, field in layout.fields {
      if field.kind == :ref
          and (field.name == "source" and layout.name == "Alarm" or not @objects[index].is_live) {
        @vacancies.push(Vacancy { object: u32(index), field: u8(i) })
      }
    }
  }

  for vacancy in @vacancies.take() {
    for _ in 0..4 {
      at = @pick(vacancy.object, @objects.size)
      if @objects[at].is_live and @layout_of(at).name != "Alarm" {
        @fill(vacancy, @objects[at].ref)
        break
      }
    }
  }
}

fn build(options: Options) -> Heap {
  layouts = types_and_shares.map(((layout, _)) => layout)
  var builder = Builder { heap: Heap(layouts), layouts, options }, lots = List<Int>()
  for index, (_, share) in types_and_shares { lots.grow_by(share, index) }
  for _ in 0..options.objects { builder.add_object(lots[builder.rng.below(lots.size)]) }
  builder.link_owners()
  builder.link_others()
  take builder.heap
}

// Gives the oldest alarm of a list a level that the third update can't hold.
fn spoil(edit heap: Heap) {
  board = heap.root("alarms") else panic("the board is a root")
  var alarm = heap.follow(board, "order") else panic("the first list is empty")
  while heap.follow(alarm, "next") is some(next) { alarm = next }
  heap.set(alarm, "level", :int(-1))
}

// The heap after each update, with no arguments, as the package made it before it was tuned.
const expected_checksums: List<u64> = [
  0x1035_7aef_d471_d702,
  0x79be_c372_36e7_73ab,
  0x3a3d_ab81_4259_c450,
  0x3518_fa0d_fc6f_bf38,
  0xceb9_588e_d7ce_582d,
]

// The most that each update's tables may take. This heap's objects are large enough that the new
// heap's room holds any path.
const most_table_bytes: List<Int> = [37_437_464, 33_913_760, 36_490_152, 36_308_208, 36_558_320]

fn checksum(bytes: [u8]) -> u64 {
  var sum: u64 = 0
  for at in 0..bytes.size by 8 {
    sum = (sum.rotate_left(5) ^ bytes.load_le64(at)) *% 0x517c_c1b7_2722_0a95
  }

  sum
}

// Gives every row of every History a marker, and then surveys the markers and replaces them.
fn replace_markers(edit heap: Heap) {
  var layouts = heap.layouts()
  at = layouts.find_where(layout => layout.name == "History") else panic("no type")
  layouts[at].fields.push(Field("marker", :i16))
  unmarked = heap.measure(heap.layouts(), []).fields
  rows = heap.measure(layouts, [:add("History", "marker", :int(-1))]).fields - unmarked
  heap.upgrade()

  layouts[at].fields[position(layouts[at], "marker")].kind = :u16
  cost = heap.measure(layouts, [:convert("History", "marker")])
  start = Clock.monotonic()
  survey = heap.survey(1000)
  surveying = Clock.monotonic() - start
  if survey.count != rows { panic("the survey missed a marker") }
  for summary in survey.summaries { Console.print("{summary}") }

  rules: List<Rule> = [
    :convert("History", "marker"),
    :replace("History", "marker", :int(-1), :int(0)),
  ]
  if heap.measure(layouts, rules) != cost { panic("replacing changed the cost") }
  resumed = Clock.monotonic()
  heap.upgrade()
  Log.line("with every marker bad: survey {surveying}, pause {Clock.monotonic() - resumed}")
}

// Gives every row of every History 5 of something, and scales that by 1000. The heap then has to be
// the one that adding 5000 makes.
fn scale_energy(edit heap: Heap, kind: Kind) {
  without = heap.layouts()
  var layouts = copy without
  at = layouts.find_where(layout => layout.name == "History") else panic("no type")
  layouts[at].fields.push(Field("energy", kind))
  _ = heap.measure(layouts, [:add("History", "energy", :int(5))])
  heap.upgrade()

  cost = heap.measure(layouts, [])
  if heap.measure(layouts, [:scale("History", "energy", 1000)]) != cost {
    panic("scaling changed the cost")
  }

  start = Clock.monotonic()
  if heap.survey(1000).count != 0 { panic("5000 doesn't fit") }
  resumed = Clock.monotonic()
  heap.upgrade()
  Log.line("scaling {kind.name}: survey {resumed - start}, pause {Clock.monotonic() - resumed}")

  sum = checksum(heap.bytes())
  _ = heap.measure(layouts, [:drop("History", "energy"), :add("History", "energy", :int(5000))])
  heap.upgrade()
  if checksum(heap.bytes()) != sum { panic("a value wasn't scaled just once") }
  _ = heap.measure(without, [:drop("History", "energy")])
  heap.upgrade()
}

fn main() {
  objects = argument(0, 10_000_000)
  far_share = F64(argument(1, 30)) / 100.0
  options = Options { objects, far_share, alarm_lists: argument(2, objects.ceil_div(10_000)) }
  began = Clock.monotonic()
  var heap = build(options), total = 0s
  Log.line("built {heap.bytes().size >> 20} MiB in {Clock.monotonic() - began}")
  for number in 0..updates.size {
    var layouts = heap.layouts()
    rules = apply(number, edit layouts)
    if number == 2 { spoil(edit heap) }

    start = Clock.monotonic()
    cost = heap.measure(layouts, rules)
    measured = Clock.monotonic()
    var resumed = measured
    heap.upgrade() catch Unconvertible(problem) {
      alarm = heap.object_at(problem.path) else panic("the path leads to the alarm")
      heap.set(alarm, "level", :int(0))
      resumed = Clock.monotonic()
      heap.upgrade()
      Console.print("{problem}")
    }

    end = Clock.monotonic()
    total += end - start
    Log.line("measure {measured - start}, refusal {resumed - measured}, pause {end - resumed}")
    sum = checksum(heap.bytes())
    if Env.args().is_empty() and sum != expected_checksums[number] { panic("the heap is wrong") }
    if Env.args().is_empty() and cost.table_bytes > most_table_bytes[number] {
      panic("the tables have grown")
    }

    Console.print(
      "{cost.live_objects} live, {cost.dead_objects} dead, {cost.fields} fields, "
        + "{cost.new_heap_bytes} bytes, checksum {sum.hex(16)}"
    )
  }

  Log.line("five updates in {total}")
  replace_markers(edit heap)
  for kind in [Kind.u32, Kind.f32] { scale_energy(edit heap, kind) }
}
