// Finds the objects that an update keeps.
//
// The heap is cut into stripes, which are dealt out to markers. Only a stripe's marker may mark its
// objects, so cores share nothing that they write. In a round, each marker follows references for
// as long as they stay in its own stripes, and mails the rest to their markers for the next round.
// While there's too little to share out, as along one long list, one core does it all.
import parallel
import ./graphs { Graph, graph_of }
import ./memory { Address, Grain, Memory, bit_of, block_words, each_bit, null, set_bit }
import ./outlines { Outline, each_target, gather, keeps_every_link, outlines_of, prefetch_object }
import ./outlines { are_outlines, few_lists, prefetch_onward }
import ./rules { Migration }

const markers = 16

// A marker fetches this many objects while it reads the ones before them.
const batch_size = 48

// A stripe has `1 << shift` words. The marks have a bit for each word, with all of a marker's
// stripes side by side, so that each marker's share is one slice.
type Stripes { shift: Int where 6 <= it <= 24, share: u32 }

inline fn Stripes.blocks(self) -> u32 { u32(1) << (@shift - 6) }

inline fn Stripes.owner(self, address: Address) -> u32 { (address >> @shift) % markers }

// Which word of its marker's share has an address's mark.
inline fn Stripes.index_in_share(self, address: Address) -> u32 {
  block = address / block_words
  within = @blocks() - 1
  ((block / markers) & ~within) | (block & within)
}

inline fn Stripes.index(self, address: Address) -> Int {
  Int(@owner(address)) * @share + @index_in_share(address)
}

// What one marker has sent to each of the others: objects that are live, and may be marked already.
type Mail = List<List<Address>>

// Returns a bit for each word of the heap, which is set if a live object starts there.
pub fn find_live(memory: Memory, migration: Migration, grain: Grain = Grain {}) -> List<u64> {
  spec graph = graph_of(memory, migration)
  outlines = outlines_of(memory, migration)
  if memory.is_all_live and keeps_every_link(memory, outlines) {
    var live = List.filled(memory.blocks(), u64(0))
    live[..memory.starts.key().size].copy_from(memory.starts.key())
    return live
  }

  stripe_blocks = (1 << grain.stripe_shift) / block_words
  if memory.blocks() <= stripe_blocks {
    // A single stripe's marks are already in the heap's order.
    var live = List.filled(memory.blocks(), u64(0))
    stripes = Stripes { shift: grain.stripe_shift, share: u32(live.size) }
    _ = trace_alone(memory.bytes, outlines, stripes, memory.roots.values(), none, edit live)
    return live
  }

  share = memory.blocks().ceil_div(markers * stripe_blocks) * stripe_blocks
  stripes = Stripes { shift: grain.stripe_shift, share: u32(share) }
  var marks = List.filled(markers * share, u64(0)), reached = memory.roots.values()
  loop {
    reached = trace_alone(memory.bytes, outlines, stripes, reached, grain.worth_sharing, edit marks)
    if reached.is_empty() { break }
    reached =
      trace_together(memory.bytes, outlines, stripes, reached, grain, edit marks, proof_only(graph))
  }

  var live = List.filled(memory.blocks(), u64(0))
  live.parallel_chunks(stripe_blocks, (first, edit stripe) => {
    from = stripes.index(u32(first * block_words))
    stripe.copy_from(marks[from..from + stripe.size])
  })

  live
}

// Marks the objects that were reached, and those that they lead to. If it finds `limit` or more
// that are still to be read, it returns them unmarked.
simd fn trace_alone(
  bytes: [u8],
  outlines: [Outline],
  stripes: Stripes,
  take reached: List<Address>,
  limit: Size?,
  edit marks: [u64],
) -> List<Address> {
  var unread = reached, found = List<Address>()
  unread.retain(address => set_bit(edit marks[stripes.index(address)], address))
  while 0 < unread.size < (limit else Int.max_value()) {
    for address in unread {
      each_target(bytes, outlines, address, (_, _, target) => {
        if set_bit(edit marks[stripes.index(target)], target) {
          prefetch_object(bytes, target)
          if unread.size <= few_lists { prefetch_onward(bytes, address, target) }
          found.push(target)
        }
      })
    }

    swap(edit unread, edit found)
    found.clear()
  }

  for address in unread { marks[stripes.index(address)] &= ~bit_of(address) }
  unread
}

// Runs rounds for as long as their mail brings enough new objects, and returns what's left of it.
fn trace_together(
  bytes: [u8],
  outlines: [Outline],
  stripes: Stripes,
  reached: [Address],
  grain: Grain,
  edit marks: [u64],
  graph: ProofOnly<Graph>,
) -> List<Address> {
  proved require are_outlines(outlines, bytes, graph)

  var mail = List.filled(markers, Mail.filled(markers, [])), sent = copy mail
  for address in reached { mail[0][stripes.owner(address)].push(address) }
  share = Int(stripes.share)
  var arrivals = [0; markers]
  loop {
    parallel.each_index(markers, k => {
      arrivals[k] = run_marker(
        bytes,
        outlines,
        stripes,
        u32(k),
        mail,
        edit marks.chunk(k, share),
        edit sent[k],
        graph,
      )
    })

    swap(edit mail, edit sent)
    if 2 * arrivals.sum() < grain.worth_sharing { return mail.flat_map(boxes => boxes.flatten()) }
  }
}

// One marker's part in a round. It reads its mail a little at a time, so that the objects near one
// that it was sent are read while they're still in the cache. Returns how many of those that it
// was sent were new.
simd fn run_marker(
  bytes: [u8],
  outlines: [Outline],
  stripes: Stripes,
  number: u32,
  mail: [Mail],
  edit marks: [u64],
  edit outbox: Mail,
  graph: ProofOnly<Graph>,
) -> Int {
  proved require are_outlines(outlines, bytes, graph)

  for edit box in outbox { box.clear() }
  var unread = List<Address>(), targets = List<Address>(), sender = 0, opened: Size = 0
  var batch = [null; batch_size], size: Size = 0, arrivals = 0
  loop {
    while unread.size < batch_size and sender < mail.size {
      inbox = mail[sender][number][opened..]
      group = inbox.first_items(32)
      for soon in inbox[group.size..].first_items(32) {
        marks.prefetch(stripes.index_in_share(soon))
      }

      arrivals += mark(group, (u64(1) << group.size) - 1, stripes, edit marks, edit unread)
      (sender, opened) = if inbox.size > 32 { (sender, opened + 32) } else { (sender + 1, 0) }
    }

    if size == 0 and unread.is_empty() { return arrivals }

    next = unread.last_items(batch_size)
    gather(bytes, outlines, batch[..size], next, edit targets, graph)
    size = next.size
    batch[..size].copy_from(next)
    unread.truncate(unread.size - size)

    targets.grow_to(targets.size.round_up(64), null)
    for at in 0..targets.size by 64 {
      group = targets[at..at + 64]
      linked = which(group, target => target != null)
      mine = which(group, target => stripes.owner(target) == number)
      _ = mark(group, linked & mine, stripes, edit marks, edit unread)
      each_bit(linked & ~mine, k => outbox[stripes.owner(group[k])].push(group[k]))
    }
  }
}

// Returns a bit for each of 64 addresses, which is set if it passes the test.
inline fn which(group: [Address], test: fn(Address) -> Bool) -> u64 {
  require group.size == 64

  var low: u32 = 0, high: u32 = 0
  for k in 0..32 {
    low |= if test(group[k]) { u32(1) << k } else { 0 }
  }

  for k in 0..32 {
    high |= if test(group[32 + k]) { u32(1) << k } else { 0 }
  }

  u64(low) | (u64(high) << 32)
}

// Marks the chosen addresses, adds the new ones to `unread` and counts them. Whether one is new
// can't be predicted, so that's kept as a bit and not branched on.
inline fn mark(
  group: [Address],
  chosen: u64,
  stripes: Stripes,
  edit marks: [u64],
  edit unread: List<Address>,
) -> Int {
  var fresh: u64 = 0
  each_bit(chosen, k => {
    fresh |= u64(set_bit(edit marks[stripes.index_in_share(group[k])], group[k])) << k
  })

  each_bit(fresh, k => unread.push(group[k]))
  fresh.count_ones()
}
