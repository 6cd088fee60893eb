# Reviews

## 2027-01-07, at 15d89e8, after scaling was added
**No bug found.** Everything was tried from a program that adds the package as README.md says.

- About 57,000 random upgrades, up to three in a row on heaps of up to 150,000 objects, agreed byte
  for byte with a new model in Python that uses exact fractions. They mixed every rule, swapped
  names, and used products at each kind's limits, NaNs, infinities, -0.0 and subnormals. Costs (but
  not `table_bytes`), surveys, refusals, paths' lengths and ends, and retries agreed too.
- Factors out of range, repeated rules, roots at wild offsets, a signaling NaN, a heap with no types,
  an array of 2^32 - 1 rows with a cycle around it, and measuring a new heap of just 32 GiB and of one
  word more. The largest heap that was upgraded had 4 GiB.
- Times with 1 to 100,000 scattered lists, 20,000 types, 20,000 fields and 500,000 replacements.
- A survey, a refusal and a retry of a million scaled Alarms, in the measured memory and 64 KiB.

### For the owner to decide
README.md or NOTES.md allows each of these, but each could hurt. Times are from four shared cores.

1. **Most measured floats can't be scaled.** Of the thousand readings 0.0, 0.1, … 99.9, 800 stop an
   upgrade that scales by 10 or by 1000, as `f32` or as `f64`: "x is 0.1, which doesn't fit in f64
   when scaled by 10". This is the open question in NOTES.md.
2. **Keeping a refusal across a retry can end the program.** Link a million Alarms, give the last a
   value that won't fit, and allow the measured memory and 64 KiB. Mend the value, upgrade again, and
   log the refusal afterward. The retry runs out of memory. It succeeds if the refusal isn't used again.
3. **A refused pause can be 35 to 50 times as long as one that succeeds,** and no cost warns of it.
   For one list of 5 million Alarms in shuffled order, with a bad value at its end, the refusal took
   2 s and the upgrade 40 to 50 ms. README.md said five times. Each `path_to` takes as long, so paths
   for ten listed values, as the demo prints them, took 20 s.
4. **Applying an update twice scales twice, with no warning,** if it changes no name or kind. Measure,
   upgrade, measure and upgrade with the same rule to scale by 1000, and 5 becomes 5,000,000. An
   update that also converts would be refused the second time. The caller has to remember that it ran.
5. **`measure` can run out of memory before it reports any cost.** It did for the million Alarms with
   64 KiB to spare. So asking whether an upgrade is affordable isn't itself safe on a full controller.
6. **A stale `Ref` works again after a save and a load.** Take one before a heap's first upgrade, and
   then `Heap.load` the upgraded bytes. The upgraded heap refused it, but the loaded one read another
   object's value by it. You've already accepted that another heap need not refuse a `Ref`.
7. **The cost doesn't show the work of scaling,** as the ticket asked. Arrays of 50 million `u16`
   values in all paused for 13 ms unscaled, and for 240 ms scaled. One array is scaled on one core,
   so 2^32 - 1 `u8` rows took 67 s, and their survey 56 s.
