# Notes

## Open questions about the spec
- **May the program run between measuring and the pause?** Assumed yes, as long as it only changes
  numbers. Allocating, or changing a reference or a root, discards the measurement, and the upgrade
  is refused until the heap is measured again. So the pause never does more than was measured.
- **Which values "won't fit", if fields are only widened?** A wider field can still refuse a value,
  as a u32 does -1. Assumed that the owner also wants other changes between number kinds, so there's
  a `convert` rule beside `widen`. Rounding counts as truncation.
- **How short is a short pause?** The spec gives no time and no heap size. The package reports the
  work, and leaves the decision to the operator. That work is the copy's. It doesn't count the roots
  (about 18 ms for a million), or a refusal's search, which can take five times as long as the copy.
- **Should the cost set memory aside for a refusal's path?** Assumed not, since its length isn't
  known ahead. At the end of a list of a million objects it takes 48 MB, three times the list's
  size. Allowing for the worst case would add 50 bytes for each live object to every cost. The other
  way is to cut a long path short, which `object_at` then couldn't follow.
- **Is a NaN's payload part of its value?** Assumed not, so an `f64` NaN that carries a sensor's
  fault code in its low bits becomes a plain `f32` NaN. If it is, that should stop the upgrade, and
  perhaps so should -0.0 going to an integer.
- **Must a `Ref` from another heap always be refused?** Assumed not. One is accepted if this heap has
  an object at its address and has had as many upgrades since it was made or loaded, as is true of
  any two new heaps' first objects. It then reads and writes that object. Refusing it needs an id for
  each heap, from the caller or from a random source that every importer would have to grant.

## Rules that must always hold
1. A failed upgrade leaves my heap byte for byte as it was.
2. No value is truncated or rounded. It arrives as it was, or the upgrade stops.
3. What was one object is still one object, so sharing and cycles survive.
4. Everything that I can still reach survives, and nothing else does. What was reachable only
   through dropped fields is gone, and can't stop the upgrade.
5. When an object can't be converted, I get a path that really leads to it from a root.
6. The space and work that were measured are what the upgrade takes.
7. No field is lost or made up unless one of my rules says so.

## Other rules that a user would notice
- Survivors keep their order in the heap, with no gaps.
- A path is a shortest one through fields that the update keeps, and uses the old names. In its
  text, a step that repeats has a count, as in `alarms.next*5000`.
- If several objects can't be converted, the first in the heap whose type is removed is reported, or
  else the first with a value that doesn't fit. Within it, that's the first row with such a value,
  and that row's first such field in the new layout.
- `measure` doesn't look at numbers, so only `upgrade` finds a value that doesn't fit.
- A failed `upgrade` keeps the measurement. A failed `measure` discards the one before it.
- `Cost.table_bytes` is the most that the pause holds at once, beyond the new heap's size, in tables
  that grow with the heap. That covers a refusal's search too. It leaves out half a KB for each type
  and core, and in a refusal, about 100 bytes for each reference field of the layouts and 50 for each
  step of the path.
- No cost counts what `measure` takes for itself. It frees a bit for each word of the heap and a few
  bytes for each reference, and keeps a few hundred bytes for each field of the layouts.
- `measure` fails with `TooLarge` if the new heap would pass 32 GiB.
- `set` and a rule's starting value refuse to round too, so `:float(0.1)` can't go in an `f32`.
- A NaN or an infinity fits either float kind and no integer kind. -0.0 becomes the integer 0.
- A NaN that changes kind stays a NaN, but its payload may change.
- A rule that matches nothing, or that repeats or contradicts another, is refused. Renaming
  something to its own name is allowed.
- A field is reset by dropping it and adding one of the same name.
- If a type is renamed to another old type's name, that other type counts as removed, unless it's
  renamed too. Two types can't be merged.
- A reference can lead to an object of any type, and never converts to or from a number.
- `Heap.load` reports the first bad header, or else the first bad reference, or else a bad root.
- `Heap.load` doesn't check that padding, or the unused first word, is zero.
