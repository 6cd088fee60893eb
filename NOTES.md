# Notes

## Open questions about the spec
- **May the program run between measuring and the pause?** Assumed yes, as long as it only changes
  numbers. Allocating, or changing a reference or a root, discards the measurement, and the upgrade
  is refused until the heap is measured again. So the pause never does more than was measured.
- **Which values "won't fit", if fields are only widened?** A wider field can still refuse a value,
  as a u32 does -1. Assumed that the owner also wants other changes between number kinds, so there's
  a `convert` rule beside `widen`. Rounding counts as truncation.
- **How short is a short pause?** The spec gives no time and no heap size. The package reports the
  work, and leaves the decision to the operator.

## Rules that must always hold
1. A failed upgrade leaves my heap byte for byte as it was.
2. No value is truncated or rounded. It arrives as it was, or the upgrade stops.
3. What was one object is still one object, so sharing and cycles survive.
4. Everything that I can still reach survives, and nothing else does. What was reachable only
   through dropped fields is gone, and can't stop the upgrade.
5. When an object can't be converted, I get a path that really leads to it from a root.
6. The space and work that were measured are what the upgrade takes.
7. No field is lost or made up unless one of my rules says so.
