// Why gathering a batch's references misses none, and adds none.
part of outlines

pub proof fn a_target_is_a_link(graph: Graph, object: Address, row: Int, k: Int) {
  spec kept = graph.kept(graph.type_of(object))

  require 0 <= row < graph.rows(object), 0 <= k < kept.size

  spec target = graph.target(object, row, kept[k])
  claim target == null or graph.links(object, target)
}

// Whether four addresses are nulls or an object's targets, and are all of those unless it's slow.
spec fn are_quick_targets(
  graph: Graph,
  object: Address,
  is_slow: Bool,
  a: Address,
  b: Address,
  c: Address,
  d: Address,
) -> Bool {
  8 * object + 8 <= graph.bytes.size
    and (a == null or graph.links(object, a))
    and (b == null or graph.links(object, b))
    and (c == null or graph.links(object, c))
    and (d == null or graph.links(object, d))
    and (is_slow or every child: Address {
      if graph.links(object, child) { child == a or child == b or child == c or child == d }
    })
}

proof fn reading_a_record(graph: Graph, object: Address, found: [Address; quick_links]) {
  spec kept = graph.kept(graph.type_of(object))
  spec is_quick = graph.rows(object) == 1 and kept.size <= 4

  require 8 * object + 8 <= graph.bytes.size
  require every k in 0..4 {
    found[k] == if is_quick and k < kept.size { graph.target(object, 0, kept[k]) } else { 0 }
  }

  claim are_quick_targets(graph, object, not is_quick, found[0], found[1], found[2], found[3])
}

// Whether `targets` is right, apart from the objects that still have a bit in `slow`.
spec fn has_gathered(
  graph: Graph,
  objects: [Address],
  slow: u64,
  targets: [Address],
  put_off: [Address],
) -> Bool {
  opaque

  (every i, object in objects {
    8 * object + 8 <= graph.bytes.size
      and (has_bit(slow, i) or put_off.has(object) or every child: Address {
        if graph.links(object, child) { targets.has(child) }
      })
  })
    and (every object in put_off { objects.has(object) })
    and every target in targets {
      target == null or any object in objects { graph.links(object, target) }
    }
}

proof fn after_the_quick_targets(graph: Graph, objects: [Address], slow: u64, targets: [Address]) {
  require targets.size == 4 * objects.size
  require every j, object in objects {
    are_quick_targets(
      graph,
      object,
      has_bit(slow, j),
      targets[4 * j],
      targets[4 * j + 1],
      targets[4 * j + 2],
      targets[4 * j + 3],
    )
  }

  claim has_gathered(graph, objects, slow, targets, [])
}

// Whether a list has gained nothing but this object's targets, and nulls.
spec fn has_gained_links(
  graph: Graph,
  object: Address,
  before: [Address],
  after: [Address],
) -> Bool {
  before.is_prefix_of(after)
    and every i in before.size..after.size { after[i] == null or graph.links(object, after[i]) }
}

proof fn after_a_slow_object(
  graph: Graph,
  objects: [Address],
  slow: u64,
  before: [Address],
  after: [Address],
  put_off: [Address],
) {
  require slow != 0,
    slow.trailing_zeros() < objects.size,
    has_gathered(graph, objects, slow, before, put_off)

  spec object = objects[slow.trailing_zeros()]

  require has_gained_links(graph, object, before, after)
  require every child: Address {
    if graph.links(object, child) { after.has(child) }
  }

  claim has_gathered(graph, objects, slow & (slow - 1), after, put_off)

  prove every child: Address {
    if before.has(child) { after.has(child) }
  }
}

proof fn after_putting_off(
  graph: Graph,
  objects: [Address],
  slow: u64,
  targets: [Address],
  put_off: [Address],
) {
  require slow != 0, slow.trailing_zeros() < objects.size
  require has_gathered(graph, objects, slow, targets, put_off)

  spec object = objects[slow.trailing_zeros()]
  claim has_gathered(graph, objects, slow & (slow - 1), targets, put_off + [object])
}
