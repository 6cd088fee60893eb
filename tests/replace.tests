import heapshift { BadRules, BadValue, Field, Kind, Layout, Number, Rule }
import ./columns { array_of, values_in }
import ./masts { marked_masts, to_unsigned, unsigned_types, wind_rule }
import ./raw_heaps { RawHeap }
import ./refusals { try_upgrade }

const nan = F64.from_bits(0x7ff8_0000_0000_0000)

test "a replaced value fits, and any other is treated as before" {
  var (heap, masts) = marked_masts()
  cost = heap.measure(unsigned_types, to_unsigned)
  expect (cost.new_heap_bytes, cost.live_objects, cost.dead_objects, cost.fields) == (104, 5, 2, 9)

  rules = to_unsigned + [wind_rule(:int(-1), :int(65_535))]
  before = copy heap.bytes()
  expect heap.measure(unsigned_types, rules) == cost
  expect heap.survey(10).summaries.map(summary => "{summary}")
    == ["Mast.wind: 1 won't fit in u16, from -999 to -999"]
  expect try_upgrade(edit heap)
    == "can't convert the Mast at farm[4].mast: wind is -999, which doesn't fit in u16"
  expect heap.bytes() == before and heap.get(masts[0], "wind") == :int(-1)

  expect heap.measure(unsigned_types, rules + [wind_rule(:int(-999), :int(0))]) == cost
  heap.set(masts[1], "wind", :int(-1))
  heap.upgrade()
  farm = try heap.root("farm")
  for row, wind in [65_535, 65_535, 65_535, 65_535, 0] {
    expect heap.get(try heap.follow(farm, "mast", row), "wind") == :int(wind)
  }

  expect heap.follow(farm, "mast", 1) == heap.follow(farm, "mast", 2)
}

test "two rules can swap values, whether or not the field changes" {
  var heap = array_of("Pump", Field("state", :u8), [:int(1), :int(2), :int(3), :int(1)])
  var rules: List<Rule> = [
    :replace("Pump", "state", :int(1), :int(2)),
    :replace("Pump", "state", :int(2), :int(1)),
  ]

  field = each(Field("state", :u8), Field("mode", :u32))
  if field.name == "mode" {
    rules.extend([:rename("Pump", "state", "mode"), :widen("Pump", "state")])
  }

  _ = heap.measure([Layout("Pump", [field])], rules)
  heap.upgrade()
  expect values_in(heap, field.name) == "2 1 3 2"
}

test "floats match as numbers, and a NaN counts as highest" {
  heats = [nan, F64.from_bits(0xfff0_0000_0000_0123), -0.0, 2.5, F64.infinity(), 40_000.0]
  var heap = array_of("Probe", Field("heat", :f64), heats.map(heat => Number.float(heat)))
  types = [Layout("Probe", [Field("heat", :i16)])]
  _ = heap.measure(types, [:convert("Probe", "heat")])
  survey = heap.survey(10)
  expect "{survey.summaries[0]}" == "Probe.heat: 5 won't fit in i16, from 2.5 to NaN"
  expect survey.listed.map(found => found.row) == [0, 1, 3, 4, 5]

  _ = heap.measure(types, [
    :convert("Probe", "heat"),
    :replace("Probe", "heat", :float(nan), :int(-32_768)),
    :replace("Probe", "heat", :int(0), :int(1)),
    :replace("Probe", "heat", :float(2.5), :int(3)),
    :replace("Probe", "heat", :float(F64.infinity()), :int(32_767)),
    :replace("Probe", "heat", :int(40_000), :int(32_767)),
  ])

  heap.upgrade()
  expect values_in(heap, "heat") == "-32768 -32768 1 3 32767 32767"
}

test "a float that keeps its kind keeps its bits, unless it's replaced" {
  // The rows are a signaling NaN, -0.0, 1.0 and 2.0.
  var raw = RawHeap()
  raw.roots["all"] = raw.add(0, 4, (edit bytes) => {
    for bits in [u32(0x7f80_0001), 0x8000_0000, 0x3f80_0000, 0x4000_0000] { bytes.put_le32(bits) }
  })

  var heap = raw.load([Layout("T", [Field("x", :f32)])])
  _ = heap.measure(heap.layouts(), [:replace("T", "x", :int(1), :float(-0.0))])
  heap.upgrade()
  raw.bytes.store_le32(24, 0x8000_0000)
  expect heap.bytes() == raw.bytes
}

test "a rule is refused if its field is wrong" {
  var (heap, _) = marked_masts()
  rule = each<Rule>(
    :replace("Turbine", "mast", :int(0), :int(0)),
    :replace("Mast", "gust", :int(0), :int(0)),
    :replace("Vane", "wind", :int(0), :int(0)),
  )

  expect heap.measure(unsigned_types, to_unsigned + [rule]) fails BadRules.mismatch(rule)
}

test "a rule is refused if either value doesn't fit its own kind" {
  var (heap, _) = marked_masts()
  (rule, value, kind) = each<(Rule, Number, Kind)>(
    (wind_rule(:int(40_000), :int(0)), :int(40_000), :i16),
    (wind_rule(:float(0.5), :int(0)), :float(0.5), :i16),
    (wind_rule(:int(-1), :int(70_000)), :int(70_000), :u16),
    (wind_rule(:int(-1), :int(-1)), :int(-1), :u16),
  )

  bad = BadValue { value, kind, nearest: none }
  expect heap.measure(unsigned_types, to_unsigned + [rule]) fails BadRules.bad_value(rule, bad)
}

test "a rule is refused if its field is dropped or new, or changes kind with no rule" {
  var (heap, _) = marked_masts()
  rule = wind_rule(:int(-1), :int(0))
  rules: List<Rule> = [:drop("Turbine", "spare"), rule]
  dropped = rules + [Rule.drop("Mast", "wind")]
  expect heap.measure([unsigned_types[0], Layout("Mast", [])], dropped) fails BadRules.mismatch(
    rule
  )

  reset = dropped + [Rule.add("Mast", "wind", :int(0))]
  expect heap.measure(unsigned_types, reset) fails BadRules.mismatch(rule)
  expect heap.measure(unsigned_types, rules) fails BadRules.changed_kind("Mast", "wind")
}

test "two rules can't name the same number" {
  (kind, first, second) = each<(Kind, Number, Number)>(
    (:i16, :int(-1), :float(-1.0)),
    (:f32, :int(0), :float(-0.0)),
    (:f64, :float(nan), :float(F64.from_bits(0xfff0_0000_0000_0123))),
  )

  var heap = array_of("Mast", Field("wind", kind), [])
  _ = heap.measure(heap.layouts(), [
    wind_rule(first, :int(0)),
    wind_rule(second, :int(0)),
  ]) catch BadRules(problem) {
    expect "{problem}"
      == "the rule \"replace {second} by 0 in Mast.wind\" conflicts with an earlier one"
    return
  }

  panic("both rules were accepted")
}

test "a field can have a rule for each of its values" {
  var heap = array_of("Mast", Field("wind", :i16), [:int(-32_768), :int(-1), :int(32_767)])
  rules = List.filled_by(65_536, n => wind_rule(:int(n - 32_768), :int(n)))
  _ = heap.measure(unsigned_types[1..], rules + [Rule.convert("Mast", "wind")])
  heap.upgrade()
  expect values_in(heap, "wind") == "0 32767 65535"
}
