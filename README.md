# heapshift
Restarting a program for a software update throws away its running state. This package lets the
program keep that state, even if the update changes the types that it's stored in.

You keep your objects in a simulated heap. For an update, you give the new layouts of their types,
and a rule for each field that changes. The package then copies every live object into its new shape
in one short pause, and leaves the garbage behind. If a value won't fit its new field, the old heap
stays exactly as it was, and you get the path to the object that holds the value.

## How to run an upgrade
1. **Measure.** `heap.measure(layouts, rules)` checks your rules, finds the live objects and returns
   a `Cost` in memory and work. The package sets no limit on a pause, so this is the time to decide
   whether you can afford it. Your program can go on reading and setting numbers. If it allocates,
   links or changes a root, it has to measure again.
2. **Survey,** if you like. `heap.survey(limit)` finds every value that would stop the upgrade. You
   can mend those values, or measure again with a rule that replaces them.
3. **Upgrade.** `heap.upgrade()` is the pause. It fails with `Unconvertible` if a value doesn't fit,
   and you can then mend that value and call it again. Without a current measurement, it fails with
   `NotMeasured`.
4. **Find your objects again from a root,** since they have moved.

For a plain collection, measure with `heap.layouts()` and no rules, and then upgrade.

## An example
In your project, run `stet add PATH/TO/heapshift local/heapshift`. Save this as example.stet, and
run it with `stet run example.stet`.

```stet
import local/heapshift { Field, Heap, Layout, Unconvertible }

fn main() {
  var heap = Heap([Layout("Turbine", [Field("rpm", :i16), Field("log", :ref)])])
  turbine = heap.allocate("Turbine")
  heap.set(turbine, "rpm", :int(-1))
  heap.set_root("north", turbine)

  cost = heap.measure([Layout("Turbine", [Field("speed", :u32), Field("limit", :u32)])], [
    :rename("Turbine", "rpm", "speed"),
    :widen("Turbine", "rpm"),
    :add("Turbine", "limit", :int(1800)),
    :drop("Turbine", "log"),
  ])

  Console.print("{cost}")
  for summary in heap.survey(10).summaries { Console.print("{summary}") }

  heap.upgrade() catch Unconvertible(problem) {
    Console.print("{problem}")

    // Nothing has changed, so mend the value and try again.
    faulty = heap.object_at(problem.path) else panic("the path leads to the object")
    heap.set(faulty, "rpm", :int(1500))
    heap.upgrade()
  }

  moved = heap.root("north") else panic("roots survive an upgrade")
  Console.print("speed {heap.get(moved, "speed")}, limit {heap.get(moved, "limit")}")
}
```

It prints:

```text
1 object with 2 fields to copy, 0 to collect, 24 bytes of new heap and 56 of tables
Turbine.rpm: 1 won't fit in u32, from -1 to -1
can't convert the Turbine at north: rpm is -1, which doesn't fit in u32
speed 1500, limit 1800
```

For a longer one, which also replaces a value and turns kWh into Wh, run `stet run demo/main.stet`
in this folder.

## What you can rely on
These things are proved, for every call that returns:
- A failed upgrade changes nothing, and its path leads to an object that can't be converted.
- An integer that stays an integer arrives exactly as your rules say, or the upgrade stops.
- When `measure` traces the heap, just the objects that you can still reach survive, with their
  sharing and cycles.
- No field is lost or made up without a rule, and the new heap has the size that was measured.
- A survey tells you whether the upgrade will succeed, and if not, which value will stop it.

These things are only tested:
- Floats are converted and scaled exactly.
- Each call fits in the memory that this page states.
- The right objects survive when `measure` skips its trace, which it may do after an upgrade.
- The calls that build, load and read a heap are right, and so are the words of each refusal.

[The proofs in detail](#the-proofs-in-detail) draws the line exactly. Please also read
[the warnings](#warnings) before you use the package on a running system.

## The heap
A field's kind is `u8`, `u16`, `u32`, `u64`, `i8`, `i16`, `i32`, `i64`, `f32`, `f64` or `ref`, and
fields are placed as in a C struct. An object has one row of its type's fields, or any number of
rows if it's an array. An object is live if a named root leads to it. References are 32 bits, which
limits a heap to 32 GiB. The format is described in memory.stet.

| Call | What it does |
|-|-|
| `Heap(layouts)`, `Heap.load(layouts, bytes, roots)` | Makes an empty heap, or checks and takes one that's given as bytes |
| `allocate(type, rows)` | Adds an object of zeros and nulls |
| `get`, `set` | Read and write a number, which is `:int(n)` or `:float(x)` |
| `follow`, `link` | Read and write a reference, which is none if it's null |
| `root`, `set_root`, `remove_root`, `root_names` | Read and change the roots |
| `bytes`, `layouts`, `object_count`, `type_of`, `rows` | Describe the heap or an object |
| `path_to(object)` | After `measure`, gives the path that a refusal of that object would, or none if it won't survive |
| `object_at(path)` | Follows a path, in the heap as it is now |

A path has a `root` and all its `steps`. Each step has a `field`, a `row` and its object's count of
`rows`. The `field` is a `Frozen<Text>`, so compare its `.value`.

## The rules
Types and fields are matched by name, and can be reordered freely. Any other change to a field
needs a rule. Rules use the **old** names of types and fields.

| Rule | Meaning |
|-|-|
| `:rename(type, field, new_name)` | The value moves to the new name |
| `:add(type, field, number)`, `:add_ref(type, field)` | A new field starts as that number, or as null |
| `:widen(type, field)` | A number gets a kind with more bytes |
| `:convert(type, field)` | A number gets any other number kind, even a narrower one |
| `:drop(type, field)` | The value goes, and so do objects that only it kept alive |
| `:replace(type, field, old_value, new_value)` | Every row that holds the old number at the pause gets the new one |
| `:scale(type, field, factor)` | Every row gets the number that it holds at the pause, times the factor |
| `:rename_type(type, new_name)` | Its objects become the new type |

A type can be left out of the new layouts. If one of its objects is still live, `measure` fails with
that object's path.

A value fits only if its new kind holds it exactly, so -1 doesn't fit a `u32`, 2.5 doesn't fit an
`i64`, and 0.1 doesn't fit an `f32`.

### Replacing and scaling
Both of these rules are for an old number field that's kept. Its kind may stay, and a change of kind
still needs its own rule. Neither rule changes any figure of the cost.

`:replace("Mast", "wind", :int(-1), :int(65_535))` says what one value becomes, even if it would
have fitted. Each of the two values has to fit its own kind. A field may have one such rule for each
old value, and each rule looks only at the old value, so two of them can swap 1 and 2. Values match
as numbers: -1 is -1.0, 0 is -0.0, and any NaN matches every NaN. There's no range and no catch-all.

`:scale("Turbine", "kwh", 1000)` changes a field's unit, by a whole factor from 1 to 1,000,000,000.
A field may have one such rule, and there's no dividing and no offset. It works on integers and
floats. A NaN stays a NaN, and an infinity stays that infinity. A replacement comes first: it looks
at the old value in the old unit, and its new value is stored unscaled.

Only the exact product has to fit, and only in the new kind, so 21.5 times 10 can become an `i16`.
One that doesn't fit stops the upgrade, as in "wind is 7000, which doesn't fit in u16 when scaled by
10". The refusal's `value` is in the old unit, and it has the `factor` too.

### When a rule is refused
`measure` refuses a rule by failing with `BadRules`. Of that rule's faults, it gives the first here:

| Case | Fault |
|-|-|
| `mismatch(rule)` | It doesn't match the old and new layouts |
| `bad_factor(rule)` | Its factor is out of range |
| `bad_value(rule, bad)` | Its starting value, its old value, or else its new value doesn't fit |
| `conflict(rule)` | It repeats or contradicts an earlier rule |

`bad` has the `value` and its `kind`. For a float kind, `nearest` is what ordinary rounding would
make, ties to even, unless that's an infinity. So an `f32` marker that you know as -999.9 is refused
with "the nearest is -999.9000244140625", and that's the value to replace.

## Surveys
A survey judges the numbers as they are now. It looks only at live objects and kept fields, and a
value that's replaced fits. Like `upgrade` and `path_to`, it fails with `NotMeasured` if there's no
current measurement.

| Part of a `Survey` | What it has |
|-|-|
| `count` | How many values won't fit. If it's 0 and you change nothing, `upgrade` succeeds |
| `summaries` | For each field that has any: its `type_name`, `field`, new `kind`, `factor`, `count`, `lowest` and `highest` |
| `listed` | The first `limit` of them, which may be 0, as upgrades would refuse them: each one's `object`, `type_name`, `field`, `row`, `value` and new `kind` |

The names are the old ones, and each is a `Frozen<Text>`. Values are in the old unit, and `factor`
is 1 unless the field is scaled. To mend a listed value, call
`heap.set(found.object, found.field, :int(0), found.row)`.

## Warnings
**Use a `Ref` only with its own heap.** Another heap may take it for one of its own objects, and
read or write that. A heap that's loaded from another's bytes is another heap, as far as a `Ref`
goes. A heap refuses its own `Ref`s from before an upgrade that succeeded, but one that's loaded
from its bytes may accept them.

**A path is only names and rows, so an old one can find another object, with no warning.** It still
leads to the same object after a plain collection. But it may not once you change a link or a root,
or an upgrade renames or drops one of its fields. If `a` and `b` are renamed to each other, `top.a`
then leads to the object that was at `top.b`.

**An update that's applied twice scales twice.** Trying again after a refusal is safe. But if you
measure the same rule after an upgrade succeeded, that's a new update, and it scales again.

**A float's product is never rounded.** So the `f64` 0.1 can't be scaled by 10, and nor can most
measured floats. Survey first. An `f32` that's widened to `f64` always fits, with any factor up to
500 million.

**A float may lose bits that aren't part of its value.** -0.0 may become the integer 0, and a NaN
that changes kind or is scaled may lose its payload.

**A refusal can take more than 50 times as long as the pause,** and no cost warns of that. It has to
search for its path, which is slowest down one long list that's scattered through the heap. Each
call of `path_to` makes the same search, so ask only for the paths that you need.

**If memory is tight, let go of a refusal or a survey before you call `upgrade`.** The cost doesn't
cover one that you still hold, and a path takes 16 bytes for each step.

## Memory
`measure` needs memory of its own, which no cost counts. **Keep this much free before you call it,**
and you get a cost or a refusal. That includes the whole path to an object whose type is removed.

| Bytes | For |
|-|-|
| 1,000,000 | Any heap, on any number of cores |
| Half of `bytes().size` | The heap |
| 20 | Each object, live or not, as `object_count()` counts them |
| 4 | Each root |
| 1,000 | Each type and each field, in both the old layouts and the new, and each rule |
| 10 | Each byte of the names in those layouts and rules |

That's about 29 MB for a list of a million 16-byte Alarms, and 31 MB for a 20 MB heap with an array
that leads to a million objects. It doesn't cover a refusal's text. Like a cost, it's in the bytes
that Stet's runtime counts. The process may hold a few MB more, for threads and for what it's freed.

The pause needs the old heap, the new one, and tables of about 6% of the old one's size. The cost
gives the last two as `new_heap_bytes` and `table_bytes`. Where objects average under 24 bytes in
the new heap, the tables take up to 8 bytes more for each live object, as room for a path. So the
measured memory covers a refusal's path, however long it is, though not the path's text. NOTES.md
lists the little else that it leaves out.

`survey` and `path_to` fit in the measured memory too. A survey may also take 80 bytes for each
listed value. On each core, it may take 500 bytes for each type, and for each field that's
converted, replaced or scaled.

## Speed
`measure`, `survey` and `upgrade` use every core, up to `STET_CORES`. Where Stet runs parallel loops
in order, as in a server's request, they use one. The answers are the same on any number. One long
list is traced on one core, and one large array is copied or surveyed on one.

All the times on this page are rough, and come from one machine, a shared Xeon with four cores. The
table is for a wind farm of 10 million objects of 12 types (571 MiB). On one core, its times are
about three times as long. With 100 million objects, the most that were tried, they're about 15
times as long.

| Call | Time |
|-|-|
| `measure` | 120 ms |
| `measure`, if the update drops no reference, and no object, link or root has changed since the last upgrade | 25 ms |
| `upgrade` | 90 ms |
| An `upgrade` that's refused, with its search for the path | 190 ms |
| `survey` | 15 to 35 ms |
| `survey`, if all 12 million values of a field are bad | 25 ms |
| `upgrade`, if it replaces them all | 115 ms |
| `survey`, if the update scales 12 million values | 30 to 50 ms |
| `upgrade`, if it scales them | 130 to 145 ms |

The work that a cost reports is the copy's, and it leaves out three things:
- Roots add about 10 ms for a million.
- Types with no live objects add about 100 ns each, however large the heap is.
- A refusal has to search for its path. For one list of 5 million Alarms, the pause took 20 to 30
  ms. A refusal at its end took 190 ms if the list was in order, and 1.3 s if it was scattered.

Counting a survey's values takes about half of the pause's time where long arrays are converted, and
nearly all of it where every field of many small objects is. Listing them adds up to about 100 ns
for each, on one core, wherever in an array they are. If there are far more bad values than you
list, having a list can also add a tenth to the count's time. So a survey is quicker than the pause,
except that a long list may outlast a very short pause.

To time your own machine, run `stet build test/wind_farm.stet -o tmp/farm`, and then `tmp/farm`. In
the same way, test/large_heaps.stet times a chain, two trees and an array.

## The proofs in detail
The rules are numbered as in NOTES.md. These limits apply to all of them:
- The proofs are about calls that return, so they don't rule out a panic, a hang or running out of
  memory. They assume that work on several cores gives the same result as on one.
- **Arithmetic with floats is only tested.** If a value is a float or becomes one, no proof says
  whether it fits, or that it arrives exactly. That includes products, and the values in your rules.
- **Which objects are live isn't proved when `measure` skips its trace.** If the update drops no
  reference, and no object, link or root has changed since the last upgrade, it takes every object
  as live without looking. Rule 4, and rule 3's references and roots, are then only tested.
- Building and reading a heap is only tested: `Heap.load`'s checks, that fields are placed as in a C
  struct, that objects never overlap, that calls such as `get` and `set` use the right field and
  value, and that a current `Ref` is accepted and one from before an upgrade is refused.

| Rule | Proved | Only tested |
|-|-|-|
| 1. Failing or looking changes nothing | A failed `upgrade` leaves the heap and its measurement exactly as they were. `survey` and `path_to` can only read them, which the compiler checks. `measure` never changes the heap's bytes, roots or layouts. | |
| 2. No value is truncated | After an `upgrade`, every number of every live object is its old value, converted or scaled as the rules say, or its replacement, or a new field's starting value. Between integer kinds, the exact value or product arrives if it fits, and otherwise the upgrade stops. A value is replaced if a rule names that number in that field, and never otherwise. Any other value is scaled once by its rule's factor, or not at all if it has no such rule, however many references lead to it and however many refusals came first. Calling `upgrade` again after it succeeded is refused. | The padding between fields. |
| 3. Sharing and cycles survive | Each live object is copied to a place of its own, in order and with no gaps. Every root and kept reference that led to it leads to the copy. | |
| 4. Just what's reachable survives | The live objects are just those that a root reaches through kept fields. | |
| 5. A refusal has a true path | The path leads from a root, through kept fields, to an object that can't be converted: the named field and row don't fit, or its type is removed. A type counts as removed only if no rule renames it, and its name is gone or was given to another. If `path_to` accepts a `Ref`, it gives a path to that object if it's live, and none if it isn't. | That the path is a shortest one. Which of several faults is reported. The value and the type's name in the report, and its words. |
| 6. The cost is right | `new_heap_bytes`, `live_objects` and `fields` are the totals for the live objects. The new heap has just that size. | `table_bytes`, and so **that an upgrade, a refusal, a path or a survey fits in the measured memory. That `measure` fits in its stated room.** `dead_objects`. That replacing and scaling change no figure of the cost. That `TooLarge` is reported only past 32 GiB. |
| 7. No field is lost or made up | Each new field comes from the old one that a rule renames to it, or the one of the same name, or a rule that adds it. No field of a kept type is lost or changes kind without a rule. No two types are merged. | That `measure` accepts valid layouts and rules. That it refuses bad rules, such as those that match nothing or conflict, a `widen` that narrows, a replacement that doesn't fit, or scaling a reference. The reason that it gives. |
| 8. A survey foretells the upgrade | If nothing changes after a survey that counted nothing, `upgrade` succeeds. If it counted any, `upgrade` is refused for the object, row and field that it lists first. | The exact count, the summaries and their words, the rest of the list, and each listed value, kind and type's name. |

It's also proved that a measurement can't outlive a change of shape. Each public method of `Heap`
besides `measure` and `upgrade`, even one that's added later, either changes nothing but number
fields, or discards the measurement and stops the next `measure` from skipping its trace.

Some things are **checked on every call,** which panics if they're wrong, and the proofs rely on
that:
- A refusal's fault, and each step of its path, are confirmed in the heap as the report is made.
- A survey finds as many values to list as it counted, up to its limit.
- `set` never writes in a measured object's header.
- Indexes and sums that aren't proved safe are in range.

### The tests
- tests/trials.stet edits random heaps and upgrades them by random rules, and compares each result
  with a plain model's, byte for byte. The model writes its own bytes, and judges numbers in integer
  arithmetic, including NaNs, infinities, -0.0 and subnormals. The rules replace and scale values
  too, and each upgrade follows a survey, which is compared with the model's.
- test/random_heaps.stet does the same on all cores, with up to 200,000 objects. For a longer
  search, build it and give it a count of heaps and a first seed. Only the scripts in test/ use
  several cores, and only those that are idle.
- tests/conversions.tests takes each kind's limits through an upgrade to every other kind. It also
  scales the values whose products are nearest to those limits.
- tests/damage.tests compares `Heap.load` with a plain reading of randomly damaged heaps.
- tests/any_rules.tests judges valid rules and their near misses by the words of this page, on
  layouts whose fields swap and reuse names.
- tests/bad_numbers.tests judges what's said of a rule's value or factor, and the nearest float.
- tests/wording.tests has the exact words of refusals, and test/readme.sh runs the example above.
- plain.tests is compared with the tuned tracer, copier and path search, with the work cut into
  small parts.
- `test/times.sh all-cores` checks that surveys of 16 large heaps, with up to 100,000 values listed,
  take no longer than their pauses. Without that argument, as among the other scripts, it counts one
  core's time, and allows a quarter more for the five heaps of short arrays. It also checks that
  20,000 unused types add little to any call on a large heap. It needs about 5 GB.
- test/measure_memory.stet measures about a hundred heaps on one core, with just the stated room
  free. They have long paths, millions of references, or large layouts and rules.
- test/pause_memory.stet checks, for eight large heaps on one core, that the pause holds what its
  cost says, and for two hundred drawn ones that it holds no more, whether or not it's refused. It
  allows 64 KB, and what NOTES.md says that a cost leaves out, which is nothing for a step. Its
  paths go through any fields and rows, with names of up to 200,000 letters.
- test/refusal_reports.stet checks the words of refusals in that same room, for paths of up to a
  million steps.
- test/survey_memory.stet gives surveys and `path_to` that room, with a million bad values, 2,000
  bad fields or huge names.

## Working on the package
Run `stet test` as you work. Before a change lands, run `stet prove --thorough` and
`stet test --thorough --scripts`, each of which takes a few minutes from nothing.

| Job | Files |
|-|-|
| The public calls | heapshift.stet |
| The heap and its numbers | layouts.stet, memory.stet, images.stet, numbers.stet, bitmaps.stet |
| Checking the rules | rules.stet, adjustments.stet |
| Finding the live objects | tracing.stet, markers.stet, outlines.stet |
| Giving them addresses, and a cost | planning.stet, forwarding.stet |
| Deciding whether a value fits | conversions.stet |
| The pause | recipes.stet, copying.stet |
| Refusals and surveys | misfits.stet, failures.stet, paths.stet, surveys.stet, trails.stet |

The main claims are in heapshift.stet and proved.stet. Their terms are defined in meanings.stet,
graphs.stet, survivors.stet, copies.stet and obedience.stet, and in the files for refusals and
surveys. Most of the lemmas are in proofs/. Keep those terms, and the tests' plain models, apart
from the code that they check, or one slip would change both.

| Folder | Which tests belong there |
|-|-|
| The top one | A test that needs a module's private parts goes beside it, as x.tests. Only plain.tests and samples.tests are helpers, which need such parts too. |
| tests/ | A test that uses only the public calls goes here, and so does every other shared helper. A helper is a .stet file if a program needs it, and otherwise a .tests file. |
| test/ | A check that needs a large heap, several cores or a limit on memory is a program here. `stet test --scripts` runs these side by side. |
| timing/ | A program that compares times goes here, since it has to be optimized. test/times.sh builds and runs each one. |
