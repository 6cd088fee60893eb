// Which objects an update keeps, for claims to use. This reads the heap's format for itself, and
// shares no code with the tracer or the search for a path.
import ./layouts { Shape, Slot }
import ./memory { Address, Memory }
import ./rules { Migration, Source }

pub spec data Graph {
  bytes: List<u8>,
  shapes: List<Shape>,
  roots: List<Address>,
  migration: Migration,
}

pub spec fn graph_of(memory: Memory, migration: Migration) -> Graph {
  Graph {
    bytes: memory.bytes,
    shapes: memory.schema.shapes,
    roots: memory.roots.values(),
    migration,
  }
}

// The references among these sources.
pub spec fn links_in(sources: [Source]) -> [Slot] {
  claim every slot in result { slot.kind is :ref and sources.has(:field(slot)) }
  claim every source in sources {
    if source is :field(slot) and slot.kind is :ref { result.has(slot) }
  }

  last = sources.last() else return []
  earlier = links_in(sources[..sources.size - 1])
  if last is :field(slot) and slot.kind is :ref { earlier + [slot] } else { earlier }
}

// The reference fields of an old type that the update doesn't drop.
pub spec fn Graph.kept(self, type_id: Int) -> [Slot] {
  if not 0 <= type_id < @migration.mappings.size { return [] }
  mapping = @migration.mappings[type_id] else return []
  links_in(mapping.sources)
}

pub spec fn Graph.u32_at(self, at: Int) -> u32 {
  if 0 <= at <= @bytes.size - 4 { @bytes.load_le32(at) } else { 0 }
}

pub spec fn Graph.type_of(self, object: Int) -> u32 { @u32_at(8 * object) }

pub spec fn Graph.rows(self, object: Int) -> u32 { @u32_at(8 * object + 4) }

// The offset of one row of an object.
pub spec fn Graph.row_start(self, object: Int, row: Int) -> Int {
  row_size = if @type_of(object) < @shapes.size { @shapes[@type_of(object)].row_size } else { 0 }
  8 * object + 8 + row * row_size
}

pub spec fn Graph.target(self, object: Int, row: Int, slot: Slot) -> Address {
  @u32_at(@row_start(object, row) + slot.offset)
}
