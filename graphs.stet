// Which objects an update keeps, for claims to use. This reads the heap's format for itself, and
// shares no code with the tracer or the search for a path.
import ./layouts { Shape, Slot }
import ./memory { Address, Memory }
import ./rules { Migration, Source }

pub spec data Graph {
  bytes: List<u8>,
  shapes: List<Shape>,
  roots: List<Address>,
  migration: Migration,
}

pub spec fn graph_of(memory: Memory, migration: Migration) -> Graph {
  Graph {
    bytes: memory.bytes,
    shapes: memory.schema.shapes,
    roots: memory.roots.values(),
    migration,
  }
}

// The references among these sources.
pub spec fn links_in(sources: [Source]) -> [Slot] {
  claim every slot in result { slot.kind is :ref and sources.has(:field(slot)) }
  claim every source in sources {
    if source is :field(slot) and slot.kind is :ref { result.has(slot) }
  }

  last = sources.last() else return []
  earlier = links_in(sources[..sources.size - 1])
  if last is :field(slot) and slot.kind is :ref { earlier + [slot] } else { earlier }
}

// The reference fields of an old type that the update doesn't drop.
pub spec fn Graph.kept(self, type_id: Int) -> [Slot] {
  if not 0 <= type_id < @migration.mappings.size { return [] }
  mapping = @migration.mappings[type_id] else return []
  links_in(mapping.sources)
}

pub spec fn Graph.drops_no_link(self) -> Bool {
  every id, shape in @shapes {
    every slot in shape.slots { slot.kind != :ref or @kept(id).has(slot) }
  }
}

pub spec fn Graph.u32_at(self, at: Int) -> u32 {
  if 0 <= at <= @bytes.size - 4 { @bytes.load_le32(at) } else { 0 }
}

pub spec fn Graph.type_of(self, object: Int) -> u32 { @u32_at(8 * object) }

pub spec fn Graph.rows(self, object: Int) -> u32 { @u32_at(8 * object + 4) }

// The offset of one row of an object.
pub spec fn Graph.row_start(self, object: Int, row: Int) -> Int {
  row_size = if @type_of(object) < @shapes.size { @shapes[@type_of(object)].row_size } else { 0 }
  8 * object + 8 + row * row_size
}

pub spec fn Graph.target(self, object: Int, row: Int, slot: Slot) -> Address {
  @u32_at(@row_start(object, row) + slot.offset)
}

// Whether an object has a reference to this one, in a field that the update keeps.
pub spec fn Graph.links(self, from: Int, to: Address) -> Bool {
  opaque

  claim if result { to != 0 }

  kept = @kept(@type_of(from))
  to != 0 and any row in 0..@rows(from) {
    any k in 0..kept.size { @target(from, row, kept[k]) == to }
  }
}

// A count that has no limit.
spec data Distance { steps: Int }

spec fn Graph.is_within(self, steps: Int, object: Address) -> Bool {
  decreases steps

  @roots.has(object)
    or steps > 0
      and any parent: Address { @links(parent, object) and @is_within(steps - 1, parent) }
}

// Whether some path from a root leads to an object.
pub spec fn Graph.reaches(self, object: Address) -> Bool {
  opaque

  any distance: Distance { @is_within(distance.steps, object) }
}

// Whether these bits are set for just the objects that can be reached.
pub spec fn Graph.has_survivors(self, live: [u64]) -> Bool {
  every object: Address { is_set(live, object) == @reaches(object) }
}

pub spec fn is_set(bits: [u64], address: Address) -> Bool {
  address / 64 < bits.size and has_bit(bits[address / 64], address % 64)
}

proof fn reaching_within(graph: Graph, distance: Distance, object: Address) {
  require graph.is_within(distance.steps, object)
  claim graph.reaches(object)
}

pub proof fn targets_are_reached(graph: Graph, parent: Address, child: Address) {
  about graph.reaches(parent), graph.links(parent, child)
  claim if graph.reaches(parent) and graph.links(parent, child) { graph.reaches(child) } by {
    unfold graph.reaches(parent)
    prove every distance: Distance {
      if graph.is_within(distance.steps, parent) { graph.reaches(child) }
    } by {
      steps = max(distance.steps, 0)
      prove graph.is_within(steps, parent)
      reaching_within(graph, Distance { steps: steps + 1 }, child)
    }
  }
}

pub spec fn Graph.is_closed(self, live: [u64]) -> Bool {
  (every root in @roots { is_set(live, root) }) and every parent: Address {
    every child: Address {
      if is_set(live, parent) and @links(parent, child) { is_set(live, child) }
    }
  }
}

proof fn a_closed_set_has_all_within(graph: Graph, live: [u64], steps: Int, object: Address) {
  require graph.is_closed(live)
  decreases steps
  claim if graph.is_within(steps, object) { is_set(live, object) }

  if steps > 0 {
    prove every parent: Address {
      if graph.is_within(steps - 1, parent) { is_set(live, parent) }
    } by {
      a_closed_set_has_all_within(graph, live, steps - 1, parent)
    }
  }
}

// A set that has the roots, and that no link leaves, has every object that can be reached.
pub proof fn a_closed_set_has_all(graph: Graph, live: [u64]) {
  require graph.is_closed(live)
  claim every object: Address {
    if graph.reaches(object) { is_set(live, object) }
  } by {
    prove every distance: Distance {
      if graph.is_within(distance.steps, object) { is_set(live, object) }
    } by {
      a_closed_set_has_all_within(graph, live, distance.steps, object)
    }
  }
}
