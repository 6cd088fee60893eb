// Finds the objects that an update keeps.
//
// The heap is cut into stripes, so that cores can share the work, as markers.stet describes. While
// there's too little to share out, as along one long list, one core does it all.
import parallel
import ./bitmaps { lowest_bit, which, without_lowest_bit }
import ./graphs { Graph, a_closed_set_has_all, graph_of, is_set }
import ./memory { Address, Grain, Memory, block_words, first_row_of, header_at, null }
import ./memory { set_bit }
import ./outlines { Outline, few_lists, gather, keeps_every_link, outlines_of, prefetch_object }
import ./outlines { a_target_is_a_link, are_outlines, are_targets, link_count, prefetch_onward }
import ./rules { Migration }

part markers, proofs/tracing, proofs/markers

const markers = 16

// A stripe has `1 << shift` words. The marks have a bit for each word, with all of a marker's
// stripes side by side, so that each marker's share is one slice.
type Stripes { shift: Shift, share: u32 }
type Shift = Int where 6 <= it <= 24

inline fn Stripes.blocks(self) -> u32 { u32(1) << (@shift - 6) }

inline fn Stripes.owner(self, address: Address) -> u32 { (address >> @shift) % markers }

// Which word of its marker's share has an address's mark.
inline fn Stripes.index_in_share(self, address: Address) -> u32 {
  block = address / block_words
  within = @blocks() - 1
  ((block / markers) & ~within) | (block & within)
}

inline fn Stripes.index(self, address: Address) -> Int {
  require @index_in_share(address) < @share

  Int(@owner(address)) * @share + @index_in_share(address)
}

// Marks an object, and returns true if it wasn't marked.
inline fn Stripes.mark(self, address: Address, edit marks: [u64]) -> Bool {
  claim result != @has(old marks, address)
  claim every other: Address {
    @has(marks, other) == (other == address or @has(old marks, other))
  }

  was_clear = set_bit(edit marks[@index(address)], address)
  proof setting_a_mark(self, address, old marks, marks)
  was_clear
}

// Returns a bit for each word of the heap, which is set if a live object starts there.
pub fn find_live(memory: Memory, migration: Migration, grain: Grain = Grain {}) -> List<u64> {
  spec graph = graph_of(memory, migration)
  claim graph.has_survivors(result) or memory.is_all_live and graph.drops_no_link()

  outlines = outlines_of(memory, migration)
  if memory.is_all_live and keeps_every_link(memory, outlines, proof_only(graph)) {
    every_object(memory)
  } else if memory.blocks() <= (1 << grain.stripe_shift) / block_words {
    trace_one_stripe(memory, outlines, grain.stripe_shift, proof_only(graph))
  } else {
    trace_stripes(memory, outlines, grain, proof_only(graph))
  }
}

fn every_object(memory: Memory) -> List<u64> {
  var live = List.filled(memory.blocks(), u64(0))
  live[..memory.starts.key().size].copy_from(memory.starts.key())
  live
}

// A single stripe needs no markers, and its marks are already in the heap's order.
fn trace_one_stripe(
  memory: Memory,
  outlines: [Outline],
  shift: Shift,
  graph: ProofOnly<Graph>,
) -> List<u64> {
  require memory.blocks() <= (1 << shift) / block_words
  proved require are_outlines(outlines, memory.bytes, graph), graph.roots == memory.roots.values()
  claim graph.has_survivors(result)

  var live = List.filled(memory.blocks(), u64(0))
  stripes = Stripes { shift, share: u32(live.size) }
  _ = trace_alone(memory.bytes, outlines, stripes, memory.roots.values(), none, edit live, graph)
  proof one_stripe_is_in_order(stripes, live)
  proof after_every_mark(graph, stripes, live, live)
  live
}

// Traces alone until there's enough to share, and then together until there isn't, in turns.
fn trace_stripes(
  memory: Memory,
  outlines: [Outline],
  grain: Grain,
  graph: ProofOnly<Graph>,
) -> List<u64> {
  proved require are_outlines(outlines, memory.bytes, graph), graph.roots == memory.roots.values()
  claim graph.has_survivors(result)

  stripe_blocks = (1 << grain.stripe_shift) / block_words
  share = memory.blocks().ceil_div(markers * stripe_blocks) * stripe_blocks
  stripes = Stripes { shift: grain.stripe_shift, share: u32(share) }
  (bytes, room) = (memory.bytes[..], mail_room(memory, grain))
  var marks = List.filled(markers * share, u64(0)), reached = memory.roots.values()
  loop {
    // Each marked object can be reached, and its targets are marked or are in `reached`.
    invariant is_tracing(graph, stripes, marks, reached, [])

    unread = trace_alone(bytes, outlines, stripes, reached, grain.worth_sharing, edit marks, graph)
    reached = []
    if unread.is_empty() { break }
    reached = trace_together(bytes, outlines, stripes, unread, grain, room, edit marks, graph)
  }

  live = in_heap_order(stripes, marks, memory.blocks())
  proof after_every_mark(graph, stripes, marks, live)
  live
}

fn in_heap_order(stripes: Stripes, marks: [u64], blocks: Size) -> List<u64> {
  claim result.size == blocks
  claim every object: Address {
    if object / 64 < blocks { is_set(result, object) == stripes.has(marks, object) }
  } by {
    if object / 64 < blocks { a_stripe_is_in_order(stripes, object) }
  }

  var live = List.filled(blocks, u64(0))
  live.parallel_chunks(stripes.blocks(), (first, edit stripe) => {
    invariant every block in 0..min(first, blocks) {
      is_copied_mark(stripes, marks, block, live[block])
    }

    address = u32(first * block_words)
    if stripes.index_in_share(address) + stripe.size > stripes.share {
      panic("a share has whole stripes")
    }

    from = stripes.index(address)
    stripe.copy_from(marks[from..from + stripe.size])
  })

  live
}

// Marks the objects that were reached, and those that they lead to. If it finds `limit` or more
// that are still to be read, it returns them.
simd fn trace_alone(
  bytes: [u8],
  outlines: [Outline],
  stripes: Stripes,
  reached: [Address],
  limit: Size?,
  edit marks: [u64],
  graph: ProofOnly<Graph>,
) -> List<Address> {
  proved require are_outlines(outlines, bytes, graph),
    is_tracing(graph, stripes, marks, reached, [])
  claim is_tracing(graph, stripes, marks, [], result), limit is not none or result.is_empty()

  var unread = List<Address>(), found = List<Address>()
  for i, address in reached {
    invariant (every earlier in reached[..i] { stripes.has(marks, earlier) })
      and every object in unread { reached.has(object) }

    if stripes.mark(address, edit marks) { unread.push(address) }
  }

  proof after_marking_the_reached(graph, stripes, old marks, marks, reached, unread)
  while 0 < unread.size < (limit else Int.max_value()) {
    // Each marked object has had its targets marked, unless it's in `unread`.
    invariant is_tracing(graph, stripes, marks, [], unread) and found.is_empty()

    for i, address in unread {
      invariant is_tracing(graph, stripes, marks, [], unread[i..] + found)

      mark_targets(
        bytes,
        outlines,
        stripes,
        address,
        unread.size <= few_lists,
        edit marks,
        edit found,
        graph,
      )
    }

    swap(edit unread, edit found)
    found.clear()
  }

  unread
}

// Marks an object's targets, and adds the new ones to `found`. A proof can't tell that
// `each_target` misses none, so this has loops of its own.
inline fn mark_targets(
  bytes: [u8],
  outlines: [Outline],
  stripes: Stripes,
  address: Address,
  is_on_a_list: Bool,
  edit marks: [u64],
  edit found: List<Address>,
  graph: ProofOnly<Graph>,
) {
  proved require are_outlines(outlines, bytes, graph)
  claim has_marked(stripes, old marks, marks, old found, found), 8 * address + 8 <= bytes.size
  claim every i in old found.size..found.size { graph.links(address, found[i]) }
  claim every child: Address {
    if graph.links(address, child) { stripes.has(marks, child) }
  }

  header = header_at(bytes, address)
  outline = outlines[header.type_id]
  prove outline.is_for(graph, header.type_id)
  if outline.kept.is_empty() { return }

  var row_start = first_row_of(address)
  for row in 0..header.rows {
    invariant row_start == graph.row_start(address, row)
    invariant every i in old found.size..found.size { graph.links(address, found[i]) }
    invariant every r in 0..row {
      every k in 0..outline.kept.size {
        stripes.covers(marks, graph.target(address, r, outline.kept[k]))
      }
    }

    for k, slot in outline.kept {
      invariant has_marked(stripes, old marks, marks, old found, found)

      invariant every j in 0..k {
        stripes.covers(marks, graph.target(address, row, outline.kept[j]))
      }

      target = bytes.load_le32(row_start + slot.offset)
      proof a_target_is_a_link(graph, address, row, k)
      if target != null and stripes.mark(target, edit marks) {
        prefetch_object(bytes, target)
        if is_on_a_list { prefetch_onward(bytes, address, target) }
        found.push(target)
      }
    }

    row_start += outline.row_size
  }
}
