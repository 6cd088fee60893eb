// What a plan has to say about the live objects, for claims to use. This reads the heap's format
// for itself, and shares no code with the planner.
import ./memory { Address }
import ./rules { Migration }

// `removed` counts objects whose type the update doesn't have.
pub spec data Totals { words: Int = 0, objects: Int = 0, fields: Int = 0, removed: Int = 0 }

// An old heap, an update, and a bit for each word where a live object starts.
pub spec data Survivors { bytes: List<u8>, migration: Migration, live: List<u64> }

pub spec fn Survivors.has(self, address: Int) -> Bool {
  0 <= address < 64 * @live.size and has_bit(@live[address / 64], address % 64)
}

// Whether the update has no type for the object at this address.
pub spec fn Survivors.is_removed(self, address: Address) -> Bool {
  8 * address + 8 <= @bytes.size
    and @bytes.load_le32(8 * address) < @migration.mappings.size
    and @migration.mappings[@bytes.load_le32(8 * address)] is none
}

// What the object at this address takes in the new heap.
pub spec fn Survivors.needs(self, address: Int) -> Totals {
  opaque

  claim result.words >= 1, result.objects == 1, result.fields >= 0, result.removed >= 0

  lost = Totals { words: 1, objects: 1, removed: 1 }
  if address < 0 or 8 * address + 8 > @bytes.size { return lost }
  (type_id, rows) = (@bytes.load_le32(8 * address), @bytes.load_le32(8 * address + 4))
  if type_id >= @migration.mappings.size { return lost }
  mapping = @migration.mappings[type_id] else return lost
  shape = @migration.schema.shapes.get(mapping.type_id) else return lost
  Totals { words: 1 + (rows * shape.row_size + 7) / 8, objects: 1, fields: rows * shape.slots.size }
}

pub spec fn Totals.plus(self, more: Totals) -> Totals {
  Totals {
    words: @words + more.words,
    objects: @objects + more.objects,
    fields: @fields + more.fields,
    removed: @removed + more.removed,
  }
}

// What all the live objects before this address take.
pub spec fn Survivors.before(self, address: Int) -> Totals {
  decreases address
  claim result.words >= 0

  if address <= 0 { return Totals {} }
  earlier = @before(address - 1)
  if @has(address - 1) { earlier.plus(@needs(address - 1)) } else { earlier }
}

pub spec fn Survivors.all(self) -> Totals { @before(64 * @live.size) }

// Survivors keep their order, with no gaps, after the word that null would refer to.
pub spec fn Survivors.new_address(self, address: Int) -> Int { 1 + @before(address).words }
