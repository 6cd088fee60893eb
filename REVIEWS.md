# Reviews

## 2027-01-07, at 15d89e8, after scaling was added
**No bug found.** Everything was tried from a program that adds the package as README.md says.

- About 57,000 random upgrades, up to three in a row on heaps of up to 150,000 objects, agreed byte
  for byte with a new model in Python that uses exact fractions. They mixed every rule, swapped
  names, and used products at each kind's limits, NaNs, infinities, -0.0 and subnormals. Costs (but
  not `table_bytes`), surveys, refusals, paths' lengths and ends, and retries agreed too.
- Factors out of range, repeated rules, roots at wild offsets, a signaling NaN, a heap with no types,
  an array of 2^32 - 1 rows with a cycle around it, and measuring a new heap of just 32 GiB and of one
  word more. The largest heap that was upgraded had 4 GiB.
- Times with 1 to 100,000 scattered lists, 20,000 types, 20,000 fields and 500,000 replacements.
- A survey, a refusal and a retry of a million scaled Alarms, in the measured memory and 64 KiB.

### For the owner to decide
README.md or NOTES.md allows each of these, but each could hurt. Times are from four shared cores.

1. **Most measured floats can't be scaled.** Of the thousand readings 0.0, 0.1, … 99.9, 800 stop an
   upgrade that scales by 10 or by 1000, as `f32` or as `f64`: "x is 0.1, which doesn't fit in f64
   when scaled by 10". This is the open question in NOTES.md.
2. **Keeping a refusal across a retry can end the program.** Link a million Alarms, give the last a
   value that won't fit, and allow the measured memory and 64 KiB. Mend the value, upgrade again, and
   log the refusal afterward. The retry runs out of memory. It succeeds if the refusal isn't used again.
3. **A refused pause can be 35 to 50 times as long as one that succeeds,** and no cost warns of it.
   For one list of 5 million Alarms in shuffled order, with a bad value at its end, the refusal took
   2 s and the upgrade 40 to 50 ms. README.md said five times. Each `path_to` takes as long, so paths
   for ten listed values, as the demo prints them, took 20 s.
4. **Applying an update twice scales twice, with no warning,** if it changes no name or kind. Measure,
   upgrade, measure and upgrade with the same rule to scale by 1000, and 5 becomes 5,000,000. An
   update that also converts would be refused the second time. The caller has to remember that it ran.
5. **`measure` can run out of memory before it reports any cost.** It did for the million Alarms with
   64 KiB to spare. So asking whether an upgrade is affordable isn't itself safe on a full controller.
6. **A stale `Ref` works again after a save and a load.** Take one before a heap's first upgrade, and
   then `Heap.load` the upgraded bytes. The upgraded heap refused it, but the loaded one read another
   object's value by it. You've already accepted that another heap need not refuse a `Ref`.
7. **The cost doesn't show the work of scaling,** as the ticket asked. Arrays of 50 million `u16`
   values in all paused for 13 ms unscaled, and for 240 ms scaled. One array is scaled on one core,
   so 2^32 - 1 `u8` rows took 67 s, and their survey 56 s.

## 2027-01-07, at 85583a1, a second look
**One bug, of speed.** I found no wrong answer, lost data or panic. I looked where the review above
didn't, from callers that aren't committed. Times are from four shared cores.

- Surveys against their pauses, on the wind farm and on heaps of long arrays.
- Rule 11: 16 updates that scale nothing gave the same bytes as at f39785b, in about the same time.
- The process's resident memory on all cores, through a refusal and a retry of up to 200 million
  objects. Pauses of 2 GiB heaps that are nearly all garbage.
- The project's random trials with new seeds: 400 large heaps on 2, 3, 7 and 64 threads, and 9,600
  upgrades built for JavaScript or Wasm. All agreed with its model.
- 200 images of 4 million objects with up to 60 bad references. `Heap.load` always named the first.
- 200,000 replacements of floats, rules with two faults, the text of refusals for extreme floats,
  and `stet release` of README.md's example.

### Bug: a survey with a short list can take longer than the pause
**Input.** A Sample has one field, an `i16` `wind`. One root array leads to 1,000 arrays of 50,000
Samples. Each holds 0 to 29, except that the last row of each array holds -1. Measure with `wind`
converted to `u16`, and time `survey(100_000)`. Set the listed values to 0, and time `upgrade`.

**Right.** The survey takes no longer than the pause. The ticket and NOTES.md ask that for a list of
up to 100,000 values, and an earlier ticket asked it of the wind farm by name. README.md says that a
listed value takes about 50 ns, so listing these 1,000 should add almost nothing.

**Seen.** The survey's answer is right, but it takes five times as long as the pause, and each listed
value adds about 120,000 ns. It's slower than the pause on test/wind_farm.stet's heap too, with a
bad value in the last row of each live History. Those two lines are medians of 15 runs.

| Heap and update | Listed | `survey(0)` | `survey(100_000)` | `upgrade` |
|-|-|-|-|-|
| The input above | 1,000 | 39 ms | 160 ms | 30 ms |
| The same with 500 arrays of 525,600 rows | 500 | 170 ms | 800 ms | 230 ms |
| Wind farm: `History.value` becomes `i32`, and the bad value is 0.5 | 39,920 | 40 ms | 148 ms | 109 ms |
| Wind farm: `History.raw` becomes `u16`, scaled by 10, and the bad value is -1 | 39,920 | 39 ms | 151 ms | 112 ms |

On the first heap, a survey that lists nothing is also a little slower than the pause.

### For the owner to decide
The seven above still stand. These are new.

1. **A refusal can take a few MB more from the system than its cost.** For one list of a million
   16-byte Alarms with a bad value at its end, the cost was 24,170 KB, and the process's peak grew by
   26,292 KB. The largest excess was 7 MB, at 20 million, and it didn't grow with larger heaps. I saw
   no crash, but had no limit from the system to try. test/pause_memory.stet uses the runtime's count
   on one core, so its 64 KB isn't a safe margin for a controller's real memory.
2. **An `f32` marker such as -999.9 can't be replaced as it's written.** `:float(-999.9)` as the old
   value is refused with "doesn't match the old and new layouts", which doesn't say why.
   `:float(-999.9000244140625)` works.
3. **A path that's kept across an upgrade can find another object, with no warning.** Take the path
   `top.a`, and upgrade with the references `a` and `b` renamed to each other. `object_at` then gives
   the object that was at `top.b`. A `Ref` of the same age is refused.
4. **Types with no objects lengthen the pause, and no cost shows it.** Collecting 4,097 small objects
   spread through 2 GiB of garbage took 12 ms with 2 types, 45 ms with 2,000 and over 600 ms with
   20,000. The cost was the same each time.
5. **A rule with two faults is a `mismatch`, where NOTES.md reads as if it's a `conflict`.** That's so
   for scaling a field by 10 and then by 0, and for replacing 1 by 2 and then by 70000 in an `i16`.
   The right rule is named, and either reason is true.
