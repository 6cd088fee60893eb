// The references that an update keeps. Those in dropped fields are never followed.
import ./graphs { Graph, graph_of, links_in }
import ./layouts { Slot }
import ./memory { Address, Memory, first_row_of, header_at, null, start_of, word_size }
import ./rules { Migration }

part proofs/outlines

// A record with up to this many references is read with no branch that depends on its type.
const quick_links = 4

// An array with this many rows is quicker to read a field at a time.
const long_array = 32

// The references of an old type that are in its new layout too. If there are few enough, `offsets`
// has their distances from a record's start, and `masks` has ones for each that's in use.
pub type Outline {
  pub readonly row_size: Size,
  pub readonly kept: List<Slot> = [],
  offsets: [Size; quick_links] = [0; quick_links],
  masks: [u32; quick_links] = [0; quick_links],
}

pub spec fn Outline.is_for(self, graph: Graph, type_id: Int) -> Bool {
  0 <= type_id < graph.shapes.size
    and @row_size == graph.shapes[type_id].row_size
    and @kept == graph.kept(type_id)
    and every k in 0..quick_links {
      if k < @kept.size <= quick_links {
        @offsets[k] == 8 + @kept[k].offset and @masks[k] == 0xffff_ffff
      } else {
        @masks[k] == 0
      }
    }
}

pub spec fn are_outlines(outlines: [Outline], bytes: [u8], graph: Graph) -> Bool {
  graph.bytes == bytes and every id, outline in outlines { outline.is_for(graph, id) }
}

pub fn outlines_of(memory: Memory, migration: Migration) -> List<Outline> {
  claim are_outlines(result, memory.bytes, graph_of(memory, migration))

  List.filled_by(memory.schema.shapes.size, id => {
    var outline = Outline { row_size: memory.schema.shapes[id].row_size }
    mapping = migration.mappings[id] else return outline
    for at, source in mapping.sources {
      invariant outline.kept == links_in(mapping.sources[..at])

      if source is :field(slot) and slot.kind is :ref { outline.kept.push(slot) }
    }

    if outline.kept.size > quick_links { return outline }
    for i in 0..outline.kept.size {
      outline.offsets[i] = word_size + outline.kept[i].offset
      outline.masks[i] = u32.max_value()
    }

    outline
  })
}

pub fn keeps_every_link(memory: Memory, outlines: [Outline], graph: ProofOnly<Graph>) -> Bool {
  proved require are_outlines(outlines, memory.bytes, graph),
    identical(graph.shapes, memory.schema.shapes)
  claim if result { graph.drops_no_link() }

  for id, shape in memory.schema.shapes {
    if shape.slots.any(slot => slot.kind is :ref and not outlines[id].kept.has(slot)) {
      return false
    }
  }

  true
}

// Calls visit with the row, field and target of each kept reference that isn't null.
pub inline fn each_target(
  bytes: [u8],
  outlines: [Outline],
  address: Address,
  visit: fn(u32, Slot, Address),
) {
  header = header_at(bytes, address)
  outline = outlines[header.type_id]
  if outline.kept.is_empty() { return }

  var row_start = first_row_of(address)
  for row in 0..header.rows {
    invariant row_start == first_row_of(address) + row * outline.row_size

    for slot in outline.kept {
      target = bytes.load_le32(row_start + slot.offset)
      if target != null { visit(u32(row), slot, target) }
    }

    row_start += outline.row_size
  }
}

// Whether the header of each of these objects is in the heap, and `targets` has the kept references
// of those that aren't put off, and nothing but references of theirs and nulls.
pub spec fn are_targets(
  graph: Graph,
  objects: [Address],
  targets: [Address],
  put_off: [Address],
) -> Bool {
  (every object in objects {
    8 * object + 8 <= graph.bytes.size
      and (put_off.has(object) or every child: Address {
        if graph.links(object, child) { targets.has(child) }
      })
  })
    and (every object in put_off { objects.has(object) })
    and every target in targets {
      target == null or any object in objects { graph.links(object, target) }
    }
}

// How many kept references an object has, including nulls.
pub inline fn link_count(bytes: [u8], outlines: [Outline], address: Address) -> Int {
  header = header_at(bytes, address)
  outlines[header.type_id].kept.size * header.rows
}

// Replaces `targets` with the kept references of some objects, in no fixed order and mixed with
// nulls. Beyond a few for each object, it takes at most `room`, and puts off the objects that would
// need more. It starts to load the `upcoming` objects as it goes.
pub inline fn gather(
  bytes: [u8],
  outlines: [Outline],
  objects: [Address],
  upcoming: [Address],
  room: Int,
  edit targets: List<Address>,
  edit put_off: List<Address>,
  graph: ProofOnly<Graph>,
) {
  require objects.size <= 64
  proved require are_outlines(outlines, bytes, graph), put_off.is_empty()
  claim are_targets(graph, objects, targets, put_off)

  targets.truncate(objects.size * quick_links)
  targets.grow_to(objects.size * quick_links, null)
  edit slots = targets[..]
  var slow: u64 = 0
  for i, address in objects {
    if i < upcoming.size { prefetch_object(bytes, upcoming[i]) }
    (found, is_slow) = quick_targets(bytes, outlines, address, graph)
    edit own = slots.chunk(i, quick_links)
    for k in 0..quick_links { own[k] = found[k] }
    slow |= u64(is_slow) << i
  }

  for i in objects.size..upcoming.size { prefetch_object(bytes, upcoming[i]) }
  proof after_the_quick_targets(graph, objects, slow, targets)
  while slow != 0 {
    spec (before, earlier) = (targets, put_off)
    object = objects[slow.trailing_zeros()]
    if targets.size + link_count(bytes, outlines, object) <= objects.size * quick_links + room {
      if header_at(bytes, object).rows < long_array {
        push_targets(bytes, outlines, object, edit targets, graph)
      } else {
        push_columns(bytes, outlines, object, edit targets, graph)
      }

      proof after_a_slow_object(graph, objects, slow, before, targets, put_off)
    } else {
      put_off.push(object)
      proof after_putting_off(graph, objects, slow, targets, earlier)
    }

    slow &= slow - 1
  }
}

// Returns a record's kept references and nulls, or says that the object is slow: it's an array, or
// has too many. `gather` then reads it by `push_targets`, or by `push_columns` if it's a long
// array.
inline fn quick_targets(
  bytes: [u8],
  outlines: [Outline],
  address: Address,
  graph: ProofOnly<Graph>,
) -> ([Address; quick_links], Bool) {
  proved require are_outlines(outlines, bytes, graph)
  claim are_quick_targets(
    graph,
    address,
    result.1,
    result.0[0],
    result.0[1],
    result.0[2],
    result.0[3],
  )

  header = header_at(bytes, address)
  outline = outlines[header.type_id]
  var found = [null; quick_links]
  if header.rows == 1 {
    for k in 0..quick_links {
      found[k] = bytes.load_le32(start_of(address) + outline.offsets[k])
    }
  }

  spec loaded = found
  for k in 0..quick_links { found[k] &= outline.masks[k] }
  prove outline.is_for(graph, header.type_id)

  proof reading_a_record(graph, address, found)
  (found, (header.rows != 1) | (outline.kept.size > quick_links))
}

// Adds an object's kept references that aren't null. A proof can't tell that `each_target` misses
// none, so this has loops of its own.
inline fn push_targets(
  bytes: [u8],
  outlines: [Outline],
  address: Address,
  edit targets: List<Address>,
  graph: ProofOnly<Graph>,
) {
  proved require are_outlines(outlines, bytes, graph)
  claim (old targets).is_prefix_of(targets)
  claim every i in old targets.size..targets.size { graph.links(address, targets[i]) }
  claim every child: Address {
    if graph.links(address, child) { targets.has(child) }
  }

  header = header_at(bytes, address)
  outline = outlines[header.type_id]
  if outline.kept.is_empty() { return }

  var row_start = first_row_of(address)
  for row in 0..header.rows {
    invariant row_start == graph.row_start(address, row)
    invariant every r in 0..row {
      every k in 0..outline.kept.size {
        graph.target(address, r, outline.kept[k]) == null
          or targets.has(graph.target(address, r, outline.kept[k]))
      }
    }

    for k, slot in outline.kept {
      // Only links have been added, and none of this row's so far was missed.
      invariant every i in old targets.size..targets.size { graph.links(address, targets[i]) }
      invariant every j in 0..k {
        graph.target(address, row, outline.kept[j]) == null
          or targets.has(graph.target(address, row, outline.kept[j]))
      }

      target = bytes.load_le32(row_start + slot.offset)
      if target != null { targets.push(target) }
    }

    row_start += outline.row_size
  }
}

// Adds an array's kept references, with any nulls.
simd fn push_columns(
  bytes: [u8],
  outlines: [Outline],
  address: Address,
  edit targets: List<Address>,
  graph: ProofOnly<Graph>,
) {
  proved require are_outlines(outlines, bytes, graph)
  claim has_gained_links(graph, address, old targets, targets)
  claim every child: Address {
    if graph.links(address, child) { targets.has(child) }
  }

  header = header_at(bytes, address)
  outline = outlines[header.type_id]
  for k, slot in outline.kept {
    invariant has_gained_links(graph, address, old targets, targets)
    invariant every j in 0..k {
      every row in 0..header.rows { targets.has(graph.target(address, row, outline.kept[j])) }
    }

    (first, stride) = (Size(first_row_of(address) + slot.offset), outline.row_size)
    spec before = targets
    start = targets.size
    targets.grow_by(header.rows, null)
    for row, edit target in targets[start..] { target = bytes.load_le32(first + row * stride) }
    prove before.is_prefix_of(targets)
    prove every row in 0..header.rows { targets[start + row] == graph.target(address, row, slot) }
  }
}

// Starts to load an object's first 64 bytes, which are usually in two cache lines.
pub inline fn prefetch_object(bytes: [u8], address: Address) {
  bytes.prefetch(start_of(address))
  bytes.prefetch(start_of(address) + 63)
}

// A search that has no more objects than this waiting is held up by each one's cache miss.
pub const few_lists = 4

// A search along one list has no other misses to overlap with. But a list that was built over time
// runs one way through the heap, so after a short step, this starts to load what's further that
// way.
pub inline fn prefetch_onward(bytes: [u8], from: Address, to: Address) {
  distance = start_of(to) - start_of(from)
  if distance.abs() > 2048 { return }
  ahead = start_of(to) + if distance < 0 { -2048 } else { 1536 }
  for line in 0..8 { bytes.prefetch(ahead + 64 * line) }
}
