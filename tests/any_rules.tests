// Draws layouts and rules from a few names, so that they swap, reuse and contradict each other, and
// judges them by the words of README.md and NOTES.md.
import heapshift { BadRules, Field, Heap, Kind, Layout, Rule }
import random { Rng }
import ./exact

const names: List<Text> = ["a", "b", "c"]
const kinds: List<Kind> = [:u8, :i8, :u32, :ref]

fn any_fields(edit rng: Rng) -> List<Field> {
  var fields = List<Field>()
  for name in names {
    if rng.chance(0.6) { fields.push(Field(name, kinds[rng.below(kinds.size)])) }
  }

  rng.shuffle(edit fields)
  fields
}

// Every rule about the type T. The starting value fits all the number kinds but i8.
fn all_rules() -> List<Rule> {
  var rules = List<Rule>()
  for name in names {
    rules.extend([:drop("T", name), :add("T", name, :int(200)), :add_ref("T", name)])
    rules.extend([:widen("T", name), :convert("T", name)])
    for new_name in names { rules.push(:rename("T", name, new_name)) }
  }

  rules
}

// Returns the old field that each new one comes from, or none for one that's added. The whole
// answer is none unless each field is accounted for just once, and each rule plays a part.
fn origins(before: [Field], after: [Field], rules: [Rule]) -> List<Int?>? {
  var found = List.filled(after.size, List<Int?>()), used = 0
  for i, field in before {
    fates =
      rules.filter(rule => rule is :drop(_, name) | :rename(_, name, _) and name == field.name)
    if fates.size > 1 { return none }
    used += fates.size
    new_name = match fates.first() {
      some(:drop(_, _)) => continue
      some(:rename(_, _, name)) => name
      else => field.name
    }

    at = try after.find_where(other => other.name == new_name)
    found[at].push(i)
    (from, to) = (field.kind, after[at].kind)
    if from == to { continue }
    is_wider = exact.size_of(to) > exact.size_of(from)
    allows = rules.has(:convert("T", field.name)) or is_wider and rules.has(:widen("T", field.name))
    if from is :ref or to is :ref or not allows { return none }
    used += 1
  }

  for at, field in after {
    rule: Rule = if field.kind is :ref {
      :add_ref("T", field.name)
    } else {
      :add("T", field.name, :int(200))
    }

    if field.kind is :i8 or not rules.has(rule) { continue }
    found[at].push(none)
    used += 1
  }

  if used != rules.size or found.any(sources => sources.size != 1) { return none }
  found.map(sources => sources[0])
}

// Each old number is its field's position plus one, and each old reference leads to the object.
fn expect_as_written(before: [Field], after: [Field], rules: [Rule]) {
  var heap = Heap([Layout("T", before)])
  object = heap.allocate("T")
  heap.set_root("t", object)
  for i, field in before {
    if field.kind is :ref {
      heap.link(object, field.name, object)
    } else {
      heap.set(object, field.name, :int(i + 1))
    }
  }

  expected = origins(before, after, rules)
  _ = heap.measure([Layout("T", after)], rules) catch BadRules(_) {
    expect expected is none
    return
  }

  heap.upgrade()
  moved = heap.root("t") else panic("roots survive")
  for at, origin in expected else panic("these rules should have been refused") {
    if after[at].kind is :ref {
      expect heap.follow(moved, after[at].name) == origin.map(_ => moved)
    } else {
      expect heap.get(moved, after[at].name) == :int(origin.map(i => i + 1) else 200)
    }
  }
}

// Few sets of rules are valid, so this looks for one, and then tries it and its near misses.
// Returns whether it found one.
fn try_near_valid(seed: Int) -> Bool {
  var rng = random.new(seed)
  (before, after) = (any_fields(edit rng), any_fields(edit rng))
  all = all_rules()
  for _ in 0..10_000 {
    rules = List.filled_by(rng.below(5), _ => copy all[rng.below(all.size)])
    if origins(before, after, rules) is none { continue }
    expect_as_written(before, after, rules)
    for extra in all { expect_as_written(before, after, rules + [extra]) }
    for at in 0..rules.size {
      rest = rules[..at] + rules[at + 1..]
      expect_as_written(before, after, rest)
      for other in all { expect_as_written(before, after, [other] + rest) }
    }

    return true
  }

  false
}

test "rules are accepted just when they're valid, and then do as they say" (seed: Int) {
  _ = try_near_valid(seed)
}

test "that holds for a fixed set of layouts, most of which have valid rules" {
  expect List.filled_by(300, seed => try_near_valid(seed)).count(found => found) > 150
}
