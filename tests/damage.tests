// Damages random heaps, and compares what `Heap.load` says with a plain reading of the format.
import heapshift { BadImage, Layout }
import random
import ./exact
import ./model
import ./random_worlds { random_world }
import ./refusals { damage_in }

// Returns the size of a row, and the offset in it of each reference.
fn placed(layout: Layout) -> (Int, List<Int>) {
  var end = 0, alignment = 1, links = List<Int>()
  for field in layout.fields {
    size = exact.size_of(field.kind)
    end = end.round_up(size)
    if field.kind is :ref { links.push(end) }
    end += size
    alignment = max(alignment, size)
  }

  (end.round_up(alignment), links)
}

// A bad header comes before any bad reference, since it hides where the later objects start.
fn first_damage(types: [Layout], bytes: [u8]) -> BadImage? {
  var starts = Set<Int>(), links = List<Int>(), at = 8
  while at < bytes.size {
    layout = types.get(bytes.load_le32(at)) else return :unknown_type(at)
    (row_size, offsets) = placed(layout)
    rows = Int(bytes.load_le32(at + 4))
    end = (at + 8 + rows * row_size).round_up(8)
    if end > bytes.size { return :cut_short(at) }
    starts.add(at)
    for offset in offsets {
      for row in 0..rows { links.push(at + 8 + row * row_size + offset) }
    }

    at = end
  }

  bad = links.filter(link => {
    target = 8 * Int(bytes.load_le32(link))
    target != 0 and not starts.has(target)
  })

  :bad_reference(try bad.min())
}

// Overwrites a few runs of a heap's bytes with numbers that could be types, counts or addresses.
fn expect_as_plain(seed: Int) {
  var rng = random.new(seed)
  world = random_world(edit rng, 1 + rng.below(20))
  var (bytes, _) = model.image(world)
  for _ in 0..rng.below(3) {
    start = 4 * rng.below(bytes.size / 4)
    for at in start..min(start + 4 + 4 * rng.below(8), bytes.size) by 4 {
      bytes.store_le32(at, u32(rng.below(if rng.chance(0.3) { 4 } else { bytes.size / 4 })))
    }
  }

  expect damage_in(world.types, bytes) == first_damage(world.types, bytes)
}

test "a heap is refused at its first damage, and only if it has some" (seed: Int) {
  expect_as_plain(seed)
}

test "so is each of a fixed set of heaps" { expect_as_plain(each(0..400)) }
