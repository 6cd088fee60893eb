# Notes

## Open questions about the spec
- **Should the cost cover a root's name?** Assumed not. A refusal holds one copy of it, so a name of
  a megabyte needs a megabyte more than was measured. Counting it could add more than 8 bytes for
  each live object, and `measure` would have to read every root's name. Sharing it, as fields' names
  are, would change the type of `path.root`.

## Rules that must always hold
1. A failed upgrade leaves my heap byte for byte as it was.
2. No value is truncated or rounded. It arrives as it was, or the upgrade stops.
3. What was one object is still one object, so sharing and cycles survive.
4. Everything that I can still reach survives, and nothing else does. What was reachable only
   through dropped fields is gone, and can't stop the upgrade.
5. When an object can't be converted, I get a path that really leads to it from a root.
6. The space and work that were measured are what the upgrade takes. If I have that memory, I get
   the upgraded heap or the whole path, however long, and never a crash.
7. No field is lost or made up unless one of my rules says so.

## Other rules that a user would notice
- Survivors keep their order in the heap, with no gaps.
- A path is a shortest one through fields that the update keeps, and uses the old names. In its
  text, a step that repeats has a count, as in `alarms.next*5000`.
- If several objects can't be converted, the first in the heap whose type is removed is reported, or
  else the first with a value that doesn't fit. Within it, that's the first row with such a value,
  and that row's first such field in the new layout.
- `measure` doesn't look at numbers, so only `upgrade` finds a value that doesn't fit.
- A failed `upgrade` keeps the measurement. A failed `measure` discards the one before it.
- `Cost.table_bytes` is the most that the pause holds at once, beyond the new heap's size, in tables
  that grow with the heap. That covers a refusal's search and its path too. It leaves out half a KB
  for each type and core, and in a refusal, up to 100 bytes for each reference field of the layouts,
  and one copy each of the names of the root, the type and the field that doesn't fit.
- Room for a path adds at most 8 bytes to `table_bytes` for each live object, and nothing if they
  average 24 bytes or more in the new heap.
- No cost counts what `measure` takes for itself. It frees a bit for each word of the heap and a few
  bytes for each reference, and keeps a few hundred bytes for each field of the layouts.
- `measure` fails with `TooLarge` if the new heap would pass 32 GiB.
- `set` and a rule's starting value refuse to round too, so `:float(0.1)` can't go in an `f32`.
- A NaN or an infinity fits either float kind and no integer kind.
- A rule that matches nothing, or that repeats or contradicts another, is refused. Renaming
  something to its own name is allowed.
- A field is reset by dropping it and adding one of the same name.
- If a type is renamed to another old type's name, that other type counts as removed, unless it's
  renamed too. Two types can't be merged.
- A reference can lead to an object of any type, and never converts to or from a number.
- `Heap.load` reports the first bad header, or else the first bad reference, or else a bad root.
- `Heap.load` doesn't check that padding, or the unused first word, is zero.
