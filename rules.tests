import ./layouts { Field, Layout }

const plain: List<Field> = [Field("a", :i16), Field("b", :i16), Field("next", :ref)]

// Says where each new field of the type T comes from, when its old fields are `plain`.
fn sources(fields: [Field], rules: [Rule]) -> Text {
  migration = Migration(Schema([Layout("T", plain)]), Schema([Layout("T", fields)]), rules)
  mapping = migration.mappings[0] else return "removed"
  mapping.sources
    .map(source => match source {
      :field(slot) => slot.name.value
      :constant(bits) => "{bits}"
    })
    .join(" ")
}

// Returns the new id of each of the types A, B and C.
fn successors(names: [Str], rules: [Rule]) -> List<u32?> {
  before = Schema([Layout("A", []), Layout("B", []), Layout("C", [])])
  after = Schema(names.map(name => Layout(name, [])))
  Migration(before, after, rules).mappings.map(mapping => mapping?.type_id)
}

test "fields are matched by name, in any order" {
  expect sources(plain.reversed(), []) == "next b a"
}

test "a field can be renamed, added, widened or dropped" {
  fields = [Field("new", :u8), Field("c", :i64), Field("other", :ref), Field("next", :ref)]
  rules: List<Rule> = [
    :widen("T", "a"),
    :rename("T", "a", "c"),
    :drop("T", "b"),
    :add("T", "new", :int(9)),
    :add_ref("T", "other"),
  ]

  expect sources(fields, rules) == "9 a 0 next"
  expect sources(fields, rules.reversed()) == "9 a 0 next"
}

test "names can be swapped, or reused after a drop" {
  expect sources(plain, [:rename("T", "a", "b"), :rename("T", "b", "a")]) == "b a next"
  expect sources(plain, [:add("T", "a", :int(5)), :drop("T", "a")]) == "5 b next"
}

test "no field is lost, made up or changed without a rule" {
  expect sources(plain[1..], []) fails BadRules.lost_field("T", "a")
  expect sources(plain, [:add("T", "a", :int(5))]) fails BadRules.lost_field("T", "a")
  expect sources(plain[1..], [:rename("T", "a", "b")]) fails BadRules.lost_field("T", "b")
  expect sources(plain + [Field("c", :u8)], []) fails BadRules.unfilled_field("T", "c")
  expect sources(plain, [:drop("T", "a")]) fails BadRules.unfilled_field("T", "a")
  expect sources([Field("a", :i32)] + plain[1..], []) fails BadRules.changed_kind("T", "a")
}

test "a rule that doesn't match the layouts is refused" {
  rule = each<Rule>(
    :drop("U", "a"),
    :drop("T", "z"),
    :rename("T", "z", "a"),
    :rename("T", "a", "z"),
    :add("T", "z", :int(0)),
    :add("T", "next", :int(0)),
    :add_ref("T", "a"),
    :add_ref("T", "z"),
    :widen("T", "a"),
    :convert("T", "z"),
    :rename_type("T", "U"),
    :rename_type("U", "T"),
  )

  expect sources(plain, [rule]) fails BadRules.mismatch(rule)
}

test "a starting value has to fit" {
  rule = Rule.add("T", "a", :int(40_000))
  bad = BadValue { value: :int(40_000), kind: :i16, nearest: none }
  expect sources(plain, [rule]) fails BadRules.bad_value(rule, bad)
}

test "only convert can narrow a field, and nothing turns a reference into a number" {
  narrower = [Field("a", :u8)] + plain[1..]
  expect sources(narrower, [:convert("T", "a")]) == "a b next"
  expect sources(narrower, [:widen("T", "a")]) fails BadRules.mismatch(_)
  expect sources([Field("a", :ref)] + plain[1..], [:convert("T", "a")]) fails BadRules.mismatch(_)
  expect sources(plain[..2] + [Field("next", :u64)], [:widen("T", "next")]) fails BadRules.mismatch(
    _
  )
}

test "two rules can't decide the same thing" {
  (first, second): (Rule, Rule) = each<(Rule, Rule)>(
    (:drop("T", "a"), :rename("T", "a", "b")),
    (:rename("T", "a", "b"), :add("T", "b", :int(0))),
    (:widen("T", "a"), :convert("T", "a")),
  )

  expect sources([Field("a", :i32)] + plain[1..], [first, second]) fails BadRules.conflict(second)
}

test "types can be reordered, renamed, added and removed" {
  expect successors(["C", "New", "A"], []) == [2, none, 0]
  expect successors(["A", "B"], [:rename_type("A", "B"), :rename_type("B", "A")]) == [1, 0, none]

  // The old B doesn't share its name with the new one, so it's removed.
  expect successors(["B"], [:rename_type("A", "B")]) == [0, none, none]
  expect successors(
    ["D"],
    [:rename_type("A", "D"), :rename_type("B", "D")],
  ) fails BadRules.conflict(_)
  expect successors(["A"], [:drop("B", "x")]) fails BadRules.mismatch(_)
}
