// What's said of a rule whose value or factor is wrong.
import heapshift { BadRules, Field, Heap, Layout, Number, Rule }
import ./columns { array_of, values_in }

const float_mast: List<Field> = [Field("wind", :f32)]
const whole_mast: List<Field> = [Field("wind", :i16), Field("spare", :ref)]

fn wind_rule(from: Number, to: Number) -> Rule { :replace("Mast", "wind", from, to) }

fn refusal(before: [Field], after: [Field], rules: [Rule]) -> BadRules? {
  var heap = Heap([Layout("Mast", before)])
  _ = heap.measure([Layout("Mast", after)], rules) catch BadRules(problem) { return problem }
  none
}

fn answer(fields: [Field], rules: [Rule], added: [Field] = []) -> Text {
  refusal(fields, fields + added, rules).map(problem => "{problem}") else "accepted"
}

test "a value that a float can't hold is refused with the nearest that it can" {
  expect answer(float_mast, [wind_rule(:float(-999.9), :int(0))])
    == `the rule "replace -999.9 by 0 in Mast.wind" has -999.9, which doesn't fit in f32; `
      + "the nearest is -999.9000244140625"
  expect answer(float_mast, [wind_rule(:int(16_777_217), :int(0))])
    .ends_with("has 16777217, which doesn't fit in f32; the nearest is 16777216")
  expect answer(float_mast, [wind_rule(:float(1e39), :int(0))]).ends_with("doesn't fit in f32")
  expect answer(float_mast, [:add("Mast", "gust", :float(0.1))], [Field("gust", :f32)])
    == `the rule "add Mast.gust as 0.1" has 0.1, which doesn't fit in f32; `
      + "the nearest is 0.10000000149011612"
}

test "the nearest value can be replaced" {
  marker = Number.float(-999.9000244140625)
  var heap = array_of("Mast", float_mast[0], [marker])
  _ = heap.measure(heap.layouts(), [wind_rule(marker, :int(0))])
  heap.upgrade()
  expect values_in(heap, "wind") == "0"
}

test "a bad number is reported as that, even if its rule conflicts too" {
  earlier = each<List<Rule>>([], [:scale("Mast", "wind", 10)], [wind_rule(:int(1), :int(2))])
  expect answer(whole_mast, earlier + [Rule.scale("Mast", "wind", 0)])
    == `the rule "scale Mast.wind by 0" needs a factor from 1 to 1,000,000,000`
  expect answer(whole_mast, earlier + [wind_rule(:int(1), :int(70_000))])
    == `the rule "replace 1 by 70000 in Mast.wind" has 70000, which doesn't fit in i16`
  expect answer(whole_mast, earlier + [wind_rule(:int(40_000), :int(70_000))])
    == `the rule "replace 40000 by 70000 in Mast.wind" has 40000, which doesn't fit in i16`
}

test "a mismatch comes before a bad number, and good numbers can still conflict" {
  rule = each<Rule>(
    :scale("Mast", "gust", 0),
    :scale("Mast", "spare", 0),
    :replace("Mast", "spare", :int(1), :int(2)),
  )

  expect refusal(whole_mast, whole_mast, [rule]) == BadRules.mismatch(rule)
  expect answer(whole_mast, [:scale("Mast", "wind", 10), :scale("Mast", "wind", 2)])
    == `the rule "scale Mast.wind by 2" conflicts with an earlier one`
}
