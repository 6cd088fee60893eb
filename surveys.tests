import ./memory { Grain }
import ./failures { Unconvertible }
import ./samples { sample }

// A NaN isn't equal to itself, so surveys are compared as text.
fn in_words(found: Survey) -> List<Text> {
  found.summaries.map(summary => "{summary}")
    + found.listed.map(one => "{one.object.offset()} {one.row} {one.field} {one.value}")
    + ["{found.count}"]
}

test "a survey is the same when the heap is cut into small parts" {
  (memory, migration) = sample(each(0..150))
  whole = Plan(memory, migration) catch Unconvertible(problem) {
    expect problem.reason is :type_removed
    return
  }

  cut = Plan(memory, migration, Grain { part_blocks: 2 })
  expect in_words(survey(memory, cut, 200, 0)) == in_words(survey(memory, whole, 200, 0))
}
