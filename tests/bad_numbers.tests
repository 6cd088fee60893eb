// What's said of a rule whose value or factor is wrong.
import heapshift { BadRules, Field, Heap, Kind, Layout, Number, Rule }
import ./columns { array_of, values_in }
import ./exact
import ./masts { wind_rule }

const float_mast: List<Field> = [Field("wind", :f32)]
const whole_mast: List<Field> = [Field("wind", :i16), Field("spare", :ref)]

fn bad_rules(before: [Field], after: [Field], rules: [Rule]) -> BadRules? {
  var heap = Heap([Layout("Mast", before)])
  _ = heap.measure([Layout("Mast", after)], rules) catch BadRules(problem) { return problem }
  none
}

fn answer(fields: [Field], rules: [Rule], added: [Field] = []) -> Text {
  bad_rules(fields, fields + added, rules).map(problem => "{problem}") else "accepted"
}

test "a value that a float can't hold is refused with the nearest that it can" {
  expect answer(float_mast, [wind_rule(:float(-999.9), :int(0))])
    == `the rule "replace -999.9 by 0 in Mast.wind" has -999.9, which doesn't fit in f32; `
      + "the nearest is -999.9000244140625"
  expect answer(float_mast, [wind_rule(:int(16_777_217), :int(0))])
    .ends_with("has 16777217, which doesn't fit in f32; the nearest is 16777216")
  expect answer(float_mast, [wind_rule(:float(1e39), :int(0))]).ends_with("doesn't fit in f32")
  expect answer(float_mast, [:add("Mast", "gust", :float(0.1))], [Field("gust", :f32)])
    == `the rule "add Mast.gust as 0.1" has 0.1, which doesn't fit in f32; `
      + "the nearest is 0.10000000149011612"
}

test "the nearest value can be replaced" {
  marker = Number.float(-999.9000244140625)
  var heap = array_of("Mast", float_mast[0], [marker])
  _ = heap.measure(heap.layouts(), [wind_rule(marker, :int(0))])
  heap.upgrade()
  expect values_in(heap, "wind") == "0"
}

test "a bad number is reported as that, even if its rule conflicts too" {
  earlier = each<List<Rule>>([], [:scale("Mast", "wind", 10)], [wind_rule(:int(1), :int(2))])
  expect answer(whole_mast, earlier + [Rule.scale("Mast", "wind", 0)])
    == `the rule "scale Mast.wind by 0" needs a factor from 1 to 1,000,000,000`
  expect answer(whole_mast, earlier + [wind_rule(:int(1), :int(70_000))])
    == `the rule "replace 1 by 70000 in Mast.wind" has 70000, which doesn't fit in i16`
  expect answer(whole_mast, earlier + [wind_rule(:int(40_000), :int(70_000))])
    == `the rule "replace 40000 by 70000 in Mast.wind" has 40000, which doesn't fit in i16`
}

test "a mismatch comes before a bad number, and good numbers can still conflict" {
  rule = each<Rule>(
    :scale("Mast", "gust", 0),
    :scale("Mast", "spare", 0),
    :replace("Mast", "spare", :int(1), :int(2)),
  )

  expect bad_rules(whole_mast, whole_mast, [rule]) == BadRules.mismatch(rule)
  expect answer(whole_mast, [:scale("Mast", "wind", 10), :scale("Mast", "wind", 2)])
    == `the rule "scale Mast.wind by 2" conflicts with an earlier one`
}

test "of a bad factor and a bad replacement, the earlier rule is reported" {
  (scale, replace) = (Rule.scale("Mast", "wind", 0), wind_rule(:int(1), :int(70_000)))
  expect bad_rules(whole_mast, whole_mast, [scale, replace]) is some(:bad_factor(_))
  expect bad_rules(whole_mast, whole_mast, [replace, scale]) is some(:bad_value(_, _))
}

// What a refusal has to say after the rule, if this number doesn't fit.
fn complaint(number: Number, kind: Kind) -> Text? {
  real = exact.value_of(number)
  if exact.stored(real, kind) is not none { return none }
  words = "has {number}, which doesn't fit in {kind.name}"
  nearest = exact.rounded(real, kind) else return words
  "{words}; the nearest is {exact.number_of(nearest, kind)}"
}

// Tries a rule for a field `wind` that has one to scale it and one to replace its 1, or for a new
// field `gust`. `fault` is what's wrong with the rule, if those fields are numbers.
fn expect_answer(kind: Kind, rule: Rule, fault: Text?) {
  earlier: List<Rule> = [:scale("Mast", "wind", 10), wind_rule(:int(1), :int(2))]
  added: List<Field> = if rule is :add(_, _, _) { [Field("gust", kind)] } else { [] }
  fields = [Field("wind", kind)]
  if kind is :ref {
    expect bad_rules(fields, fields + added, [rule]) is some(:mismatch(_))
    return
  }

  expected = fault.map(words => "the rule \"{rule}\" {words}") else "accepted"
  expect answer(fields, earlier + [rule], added) == expected
}

const conflict: Text = "conflicts with an earlier one"

fn expect_judged_exactly(number: Number, kind: Kind) {
  fault = complaint(number, kind)
  is_repeated = exact.value_of(number) == exact.whole(1)
  expect_answer(kind, :add("Mast", "gust", number), fault)
  expect_answer(kind, wind_rule(number, :int(0)), if is_repeated { conflict } else { fault })
  expect_answer(kind, wind_rule(:int(1), number), fault else conflict)

  // This fits no kind but a u64, and is reported only if the old value fits.
  huge = Number.int(u64.max_value())
  if kind is not :u64 {
    expect_answer(kind, wind_rule(number, huge), fault else complaint(huge, kind))
  }
}

test "a value near any kind's limits gets the right answer, wherever a rule has it" {
  (kind, written_as) = (each(Kind.all), each(Kind.i64, Kind.u64, Kind.f64))
  for real in exact.edges_of(written_as) {
    expect_judged_exactly(exact.number_of(real, written_as), kind)
  }
}

// If such a number went through an f64 on its way to an f32, it would be rounded twice.
test "so does a whole number at or beside a tie" {
  (kind, digits) = each((Kind.f32, 24), (Kind.f64, 53))
  for top in digits..64 {
    for halves in [1, 3] {
      tie = (i128(1) << top) + (i128(halves) << (top - digits))
      for step in [-1, 0, 1] {
        expect_judged_exactly(:int(tie + step), kind)
        if top < 63 { expect_judged_exactly(:int(-tie - step), kind) }
      }
    }
  }
}

test "so does any value" (number: Number, kind: Kind) { expect_judged_exactly(number, kind) }

test "so does any factor" (drawn: Int, kind: Kind) {
  for factor in [drawn, 0, 1, 1_000_000_000, 1_000_000_001] {
    is_in_range = 1 <= factor <= 1_000_000_000
    fault: Text = if is_in_range { conflict } else { "needs a factor from 1 to 1,000,000,000" }
    expect_answer(kind, :scale("Mast", "wind", factor), fault)
  }
}
