# Notes

## Rules that must always hold
1. A failed upgrade, a survey or asking for a path leaves my heap byte for byte as it was, and keeps
   my measurement.
2. No value is truncated or rounded. It arrives as it was, or as exactly that times its field's
   factor, or as a rule for that very value says, or the upgrade stops. It's scaled just once,
   however many references lead to its object, and however often I have to try the upgrade.
3. What was one object is still one object, so sharing and cycles survive.
4. Everything that I can still reach survives, and nothing else does. What was reachable only
   through dropped fields is gone, and can't stop the upgrade.
5. When an object can't be converted, I get a path that really leads to it from a root.
6. The space and work that were measured are what the upgrade takes. If I have that memory, I get
   the upgraded heap or the whole path, however long, and never a crash. A survey, or a path that I
   ask for, fits in it too, with a little for each listed value and for the layouts. Measuring
   itself gives me a cost or a refusal, and never a crash, if I have the room that README.md states.
7. No field is lost or made up unless one of my rules says so.
8. If I change nothing after a survey, the upgrade succeeds if it counted nothing, and otherwise is
   refused for the first value that it would list.

## Other rules that a user would notice
- Survivors keep their order in the heap, with no gaps.
- A path is a shortest one through fields that the update keeps, and uses the old names. In its
  text, a step that repeats has a count, as in `alarms.next*5000`.
- If several objects can't be converted, the first in the heap whose type is removed is reported, or
  else the first with a value that doesn't fit. Within it, that's the first row with such a value,
  and that row's first such field in the new layout.
- `measure` doesn't look at numbers, so only `survey` and `upgrade` find a value that doesn't fit.
- A survey lists values in that same order, but its summaries are in the old layouts' order. A NaN
  counts as highest, whatever its sign, and is the lowest too if there's nothing else.
- If there's no measurement and its `Ref` is stale too, `path_to` fails with `NotMeasured`.
- A survey need only be as quick as the pause for a list of up to 100,000 values, and even then
  with README.md's exception for a very short pause.
- A rule that replaces a value needn't match any value in the heap.
- Even a rule that scales by 1 conflicts with another that scales that field.
- A value or a factor for a reference field is a `mismatch`, whatever the number.
- A `BadValue`'s `nearest` is always a `:float`, and is a zero for a value that's small enough.
- A failed `measure` discards the measurement before it.
- `Cost.table_bytes` is the most that the pause holds at once, beyond the new heap's size, in tables
  that grow with the heap. That covers a refusal's search and its path too. It leaves out half a KB
  for each live type and core, and in a refusal, up to 100 bytes for each reference field of the
  layouts, and one copy each of the names of the root, the type and the field that doesn't fit.
- Beyond the cost's tables, a measurement keeps a few hundred bytes for each field of the layouts
  and each value that a rule replaces.
- `measure` fails with `TooLarge` if the new heap would pass 32 GiB.
- `set` and a rule's starting value refuse to round too, so `:float(0.1)` can't go in an `f32`.
- A NaN or an infinity fits either float kind and no integer kind.
- Renaming something to its own name is allowed, and so is replacing a value by itself.
- A field is reset by dropping it and adding one of the same name.
- If a type is renamed to another old type's name, that other type counts as removed, unless it's
  renamed too. Two types can't be merged.
- A reference can lead to an object of any type, and never converts to or from a number.
- `Heap.load` reports the first bad header, or else the first bad reference, or else a bad root.
- `Heap.load` doesn't check that padding, or the unused first word, is zero.
