// Makes a call that may be refused, and returns the refusal as a value.
import heapshift { BadImage, Heap, Layout, Unconvertible }

pub fn words_of<R, E: Shown>(call: fn() -> R fails E) -> Text {
  _ = call() catch problem { return "{problem}" }
  "accepted"
}

pub fn refusal_of(edit heap: Heap) -> Unconvertible? {
  heap.upgrade() catch Unconvertible(problem) { return problem }
  none
}

// Returns the words of the refusal, or "upgraded".
pub fn try_upgrade(edit heap: Heap) -> Text {
  refusal_of(edit heap).map(problem => "{problem}") else "upgraded"
}

pub fn damage_in(types: [Layout], bytes: [u8], roots: Map<Text, Int> = Map()) -> BadImage? {
  _ = Heap.load(types, bytes, roots) catch BadImage(damage) { return damage }
  none
}
