// Finds the objects that an update keeps.
//
// The heap is cut into stripes, which are dealt out to markers. Only a stripe's marker may mark its
// objects, so cores share nothing that they write. In a round, each marker follows references for
// as long as they stay in its own stripes, and mails the rest to their markers for the next round.
// While there's too little to share out, as along one long list, one core does it all.
//
// README.md's room for measuring allows for a few lists of objects, but not for a list of all the
// references. So a marker mails only so many in a round, and keeps its other objects for the next.
import parallel
import ./bitmaps { lowest_bit, which, without_lowest_bit }
import ./graphs { Graph, a_closed_set_has_all, graph_of, is_set }
import ./memory { Address, Grain, Memory, block_words, first_row_of, header_at, null }
import ./memory { set_bit }
import ./outlines { Outline, few_lists, gather, keeps_every_link, outlines_of, prefetch_object }
import ./outlines { a_target_is_a_link, are_outlines, are_targets, link_count, prefetch_onward }
import ./rules { Migration }

part proofs/tracing, proofs/markers

const markers = 16

// A marker fetches this many objects while it reads the ones before them.
const batch_size = 48

// A stripe has `1 << shift` words. The marks have a bit for each word, with all of a marker's
// stripes side by side, so that each marker's share is one slice.
type Stripes { shift: Int where 6 <= it <= 24, share: u32 }

inline fn Stripes.blocks(self) -> u32 { u32(1) << (@shift - 6) }

inline fn Stripes.owner(self, address: Address) -> u32 { (address >> @shift) % markers }

// Which word of its marker's share has an address's mark.
inline fn Stripes.index_in_share(self, address: Address) -> u32 {
  block = address / block_words
  within = @blocks() - 1
  ((block / markers) & ~within) | (block & within)
}

inline fn Stripes.index(self, address: Address) -> Int {
  require @index_in_share(address) < @share

  Int(@owner(address)) * @share + @index_in_share(address)
}

// Marks an object, and returns true if it wasn't marked.
inline fn Stripes.mark(self, address: Address, edit marks: [u64]) -> Bool {
  claim result != @has(old marks, address)
  claim every other: Address {
    @has(marks, other) == (other == address or @has(old marks, other))
  }

  was_clear = set_bit(edit marks[@index(address)], address)
  proof setting_a_mark(self, address, old marks, marks)
  was_clear
}

// A list of live objects for each marker. Those that one marker sends may be marked already.
type Mail = List<List<Address>>

// Returns a bit for each word of the heap, which is set if a live object starts there.
pub fn find_live(memory: Memory, migration: Migration, grain: Grain = Grain {}) -> List<u64> {
  spec graph = graph_of(memory, migration)
  claim graph.has_survivors(result) or memory.is_all_live and graph.drops_no_link()

  outlines = outlines_of(memory, migration)
  if memory.is_all_live and keeps_every_link(memory, outlines, proof_only(graph)) {
    var live = List.filled(memory.blocks(), u64(0))
    live[..memory.starts.key().size].copy_from(memory.starts.key())
    return live
  }

  stripe_blocks = (1 << grain.stripe_shift) / block_words
  if memory.blocks() <= stripe_blocks {
    // A single stripe's marks are already in the heap's order.
    var live = List.filled(memory.blocks(), u64(0))
    stripes = Stripes { shift: grain.stripe_shift, share: u32(live.size) }
    _ = trace_alone(
      memory.bytes,
      outlines,
      stripes,
      memory.roots.values(),
      none,
      edit live,
      proof_only(graph),
    )
    proof one_stripe_is_in_order(stripes, live)
    proof after_every_mark(graph, stripes, live, live)
    return live
  }

  share = memory.blocks().ceil_div(markers * stripe_blocks) * stripe_blocks
  stripes = Stripes { shift: grain.stripe_shift, share: u32(share) }
  var marks = List.filled(markers * share, u64(0)), reached = memory.roots.values()
  loop {
    // Each marked object can be reached, and its targets are marked or are in `reached`.
    invariant is_tracing(graph, stripes, marks, reached, [])

    unread = trace_alone(
      memory.bytes,
      outlines,
      stripes,
      reached,
      grain.worth_sharing,
      edit marks,
      proof_only(graph),
    )
    reached = []
    if unread.is_empty() { break }
    reached = trace_together(
      memory.bytes,
      outlines,
      stripes,
      unread,
      grain,
      mail_room(memory, grain),
      edit marks,
      proof_only(graph),
    )
  }

  live = in_heap_order(stripes, marks, memory.blocks())
  proof after_every_mark(graph, stripes, marks, live)
  live
}

// How many references a marker may mail in a round. With the last round's mail, the targets in hand
// and lists' spare capacity, each takes up to 32 bytes. So all the markers and their marks take
// under half of the heap's size, 4 bytes for each object, and 1 MB. Less would make more rounds.
fn mail_room(memory: Memory, grain: Grain) -> Int {
  with_stripes = min(memory.words().ceil_div(1 << grain.stripe_shift), markers)
  (grain.least_mail + memory.bytes.size / 70 + memory.objects / 8).ceil_div(with_stripes)
}

fn in_heap_order(stripes: Stripes, marks: [u64], blocks: Size) -> List<u64> {
  claim result.size == blocks
  claim every object: Address {
    if object / 64 < blocks { is_set(result, object) == stripes.has(marks, object) }
  } by {
    if object / 64 < blocks { a_stripe_is_in_order(stripes, object) }
  }

  var live = List.filled(blocks, u64(0))
  live.parallel_chunks(stripes.blocks(), (first, edit stripe) => {
    invariant every block in 0..min(first, blocks) {
      is_copied_mark(stripes, marks, block, live[block])
    }

    address = u32(first * block_words)
    if stripes.index_in_share(address) + stripe.size > stripes.share {
      panic("a share has whole stripes")
    }

    from = stripes.index(address)
    stripe.copy_from(marks[from..from + stripe.size])
  })

  live
}

// Marks the objects that were reached, and those that they lead to. If it finds `limit` or more
// that are still to be read, it returns them.
simd fn trace_alone(
  bytes: [u8],
  outlines: [Outline],
  stripes: Stripes,
  reached: [Address],
  limit: Size?,
  edit marks: [u64],
  graph: ProofOnly<Graph>,
) -> List<Address> {
  proved require are_outlines(outlines, bytes, graph),
    is_tracing(graph, stripes, marks, reached, [])
  claim is_tracing(graph, stripes, marks, [], result), limit is not none or result.is_empty()

  var unread = List<Address>(), found = List<Address>()
  for i, address in reached {
    invariant (every earlier in reached[..i] { stripes.has(marks, earlier) })
      and every object in unread { reached.has(object) }

    if stripes.mark(address, edit marks) { unread.push(address) }
  }

  proof after_marking_the_reached(graph, stripes, old marks, marks, reached, unread)
  while 0 < unread.size < (limit else Int.max_value()) {
    // Each marked object has had its targets marked, unless it's in `unread`.
    invariant is_tracing(graph, stripes, marks, [], unread) and found.is_empty()

    for i, address in unread {
      invariant is_tracing(graph, stripes, marks, [], unread[i..] + found)

      mark_targets(
        bytes,
        outlines,
        stripes,
        address,
        unread.size <= few_lists,
        edit marks,
        edit found,
        graph,
      )
    }

    swap(edit unread, edit found)
    found.clear()
  }

  unread
}

// Marks an object's targets, and adds the new ones to `found`. A proof can't tell that
// `each_target` misses none, so this has loops of its own.
inline fn mark_targets(
  bytes: [u8],
  outlines: [Outline],
  stripes: Stripes,
  address: Address,
  is_on_a_list: Bool,
  edit marks: [u64],
  edit found: List<Address>,
  graph: ProofOnly<Graph>,
) {
  proved require are_outlines(outlines, bytes, graph)
  claim has_marked(stripes, old marks, marks, old found, found), 8 * address + 8 <= bytes.size
  claim every i in old found.size..found.size { graph.links(address, found[i]) }
  claim every child: Address {
    if graph.links(address, child) { stripes.has(marks, child) }
  }

  header = header_at(bytes, address)
  outline = outlines[header.type_id]
  prove outline.is_for(graph, header.type_id)
  if outline.kept.is_empty() { return }

  var row_start = first_row_of(address)
  for row in 0..header.rows {
    invariant row_start == graph.row_start(address, row)
    invariant every i in old found.size..found.size { graph.links(address, found[i]) }
    invariant every r in 0..row {
      every k in 0..outline.kept.size {
        stripes.covers(marks, graph.target(address, r, outline.kept[k]))
      }
    }

    for k, slot in outline.kept {
      invariant has_marked(stripes, old marks, marks, old found, found)

      invariant every j in 0..k {
        stripes.covers(marks, graph.target(address, row, outline.kept[j]))
      }

      target = bytes.load_le32(row_start + slot.offset)
      proof a_target_is_a_link(graph, address, row, k)
      if target != null and stripes.mark(target, edit marks) {
        prefetch_object(bytes, target)
        if is_on_a_list { prefetch_onward(bytes, address, target) }
        found.push(target)
      }
    }

    row_start += outline.row_size
  }
}

// Runs rounds until each marked object has been read and the mail brings few new ones. Returns
// what's left of the mail.
fn trace_together(
  bytes: [u8],
  outlines: [Outline],
  stripes: Stripes,
  take marked: List<Address>,
  grain: Grain,
  room: Int,
  edit marks: [u64],
  graph: ProofOnly<Graph>,
) -> List<Address> {
  proved require are_outlines(outlines, bytes, graph), marks.size == markers * stripes.share
  proved require is_tracing(graph, stripes, marks, [], marked)
  claim is_tracing(graph, stripes, marks, result, [])

  var mail = List.filled(markers, Mail.filled(markers, [])), sent = copy mail
  var unread = Mail.filled(markers, [])
  spec (first, empty) = (marked, unread)
  deal(stripes, marked, edit unread)
  proof the_first_round(graph, stripes, marks, first, mail, empty, unread)
  share = Int(stripes.share)
  var arrivals = [0; markers]
  loop {
    // Between rounds, whatever has been reached and isn't marked is in the mail.
    invariant is_between_rounds(graph, stripes, marks, mail, unread)

    spec (before, held) = (marks, unread)
    parallel.each_index(markers, k => {
      invariant marks.size == before.size
        and every at in k * share..marks.size { marks[at] == before[at] }
      invariant unread.size == markers and every j in k..markers { unread[j] == held[j] }
      invariant sent.size == markers and every outbox in sent { outbox.size == markers }
      invariant every j in 0..k {
        marker_of(graph, stripes, j, before, held[j])
          .has_run(mail, share_of(marks, j, share), sent[j], unread[j])
      }

      arrivals[k] = run_marker(
        bytes,
        outlines,
        stripes,
        u32(k),
        mail,
        room,
        edit marks.chunk(k, share),
        edit unread[k],
        edit sent[k],
        graph,
      )
    })

    proof after_a_round(graph, stripes, before, marks, mail, sent, held, unread)
    swap(edit mail, edit sent)
    read_huge_objects(
      bytes,
      outlines,
      stripes,
      room,
      edit marks,
      edit unread,
      graph,
      proof_only(mail),
    )
    if 2 * arrivals.sum() < grain.worth_sharing and unread.all(objects => objects.is_empty()) {
      proof after_the_last_round(graph, stripes, marks, mail, unread)
      return mail.flat_map(boxes => boxes.flatten())
    }
  }
}

// Adds each object to its marker's list.
fn deal(stripes: Stripes, take objects: List<Address>, edit lists: Mail) {
  proved require lists.size == markers
  claim is_dealt(stripes, objects, old lists, lists)

  for address in objects { lists[stripes.owner(address)].push(address) }
}

// A marker stops at an object with more references than a round has room for. One core reads those,
// since it needs no mail.
simd fn read_huge_objects(
  bytes: [u8],
  outlines: [Outline],
  stripes: Stripes,
  room: Int,
  edit marks: [u64],
  edit unread: Mail,
  graph: ProofOnly<Graph>,
  mail: ProofOnly<List<Mail>>,
) {
  proved require are_outlines(outlines, bytes, graph)
  proved require is_between_rounds(graph, stripes, marks, mail, unread)
  claim is_between_rounds(graph, stripes, marks, mail, unread)

  for k in 0..markers {
    while unread[k].last() is some(object) and link_count(bytes, outlines, object) > room {
      spec (before, held) = (marks, unread)
      var found = List<Address>()
      _ = unread[k].pop()
      mark_targets(bytes, outlines, stripes, object, false, edit marks, edit found, graph)
      spec (fresh, rest) = (found, unread)
      deal(stripes, found, edit unread)
      proof after_a_huge_object(
        graph, stripes, k, object, before, marks, mail, held, rest, fresh, unread,
      )
    }
  }
}

// One marker's part in a round. It reads its mail a little at a time, so that the objects near one
// that it was sent are read while they're still in the cache. Once it has no room to mail more, it
// only marks the rest, and leaves them in `unread`. Returns how many new objects it was given.
simd fn run_marker(
  bytes: [u8],
  outlines: [Outline],
  stripes: Stripes,
  number: u32,
  mail: [Mail],
  room: Int,
  edit marks: [u64],
  edit unread: List<Address>,
  edit outbox: Mail,
  graph: ProofOnly<Graph>,
) -> Int {
  spec marker = Marker { graph, stripes, number, first: old marks, held: old unread }
  proved require are_outlines(outlines, bytes, graph), is_post(graph, stripes, mail)
  proved require number < markers, outbox.size == markers
  proved require every object in unread { graph.reaches(object) }
  claim marker.has_run(mail, marks, outbox, unread), outbox.size == markers

  // A large box gives its memory back, or in time each might have room for a whole round's mail.
  for edit box in outbox {
    if box.size > room / (4 * markers) { box = [] } else { box.clear() }
  }

  var targets = List<Address>(), put_off = List<Address>(), sender = 0, opened: Size = 0
  var batch = [null; batch_size], size: Size = 0, arrivals = unread.size, room_left = room
  loop {
    invariant size <= batch_size
      and marker.is_working(marks, outbox, unread, batch[..size] + put_off, [])
    invariant marker.has_opened(mail, sender, opened, marks)

    is_full = room_left <= 0 or not put_off.is_empty()
    while (is_full or unread.size < batch_size) and sender < mail.size {
      inbox = mail[sender][number][opened..]
      group = inbox.first_items(32)
      for soon in inbox[group.size..].first_items(32) {
        marks.prefetch(stripes.index_in_share(soon))
      }

      all = (u64(1) << group.size) - 1
      arrivals += mark(group, all, stripes, edit marks, edit unread, proof_only(marker))
      (sender, opened) = if inbox.size > 32 { (sender, opened + 32) } else { (sender + 1, 0) }
    }

    if is_full or size == 0 and unread.is_empty() {
      proof leaving_the_rest(marker, mail, marks, outbox, unread, batch[..size], put_off)
      unread.extend(batch[..size])
      unread.extend(put_off)
      return arrivals
    }

    spec (was_unread, was_read, unswept) = (unread, batch[..size], marks)
    next = unread.last_items(batch_size)
    gather(bytes, outlines, batch[..size], next, room_left, edit targets, edit put_off, graph)
    size = next.size
    batch[..size].copy_from(next)
    unread.truncate(unread.size - size)

    spec gathered = targets
    targets.grow_to(targets.size.round_up(64), null)
    proof after_gathering(
      marker,
      marks,
      outbox,
      was_unread,
      was_read,
      unread,
      batch[..size],
      put_off,
      gathered,
      targets,
    )
    for part in 0..targets.size / 64 {
      invariant marker.is_working(
        marks,
        outbox,
        unread,
        batch[..size] + put_off,
        targets[64 * part..],
      )

      group = targets[64 * part..64 * part + 64]
      linked = which(group, target => target != null)
      mine = which(group, target => stripes.owner(target) == number)
      spec (before, earlier, unsent) = (marks, unread, outbox)
      _ = mark(group, linked & mine, stripes, edit marks, edit unread, proof_only(marker))
      send(group, linked & ~mine, stripes, edit outbox)
      room_left -= (linked & ~mine).count_ones()
      proof after_a_group(
        marker,
        targets,
        64 * part,
        linked & mine,
        linked & ~mine,
        before,
        marks,
        unsent,
        outbox,
        earlier,
        unread,
        batch[..size] + put_off,
      )
    }
  }
}

// Marks the chosen addresses, adds the new ones to `unread` and counts them. Whether one is new
// can't be predicted, so that's kept as a bit and not branched on.
inline fn mark(
  group: [Address],
  chosen: u64,
  stripes: Stripes,
  edit marks: [u64],
  edit unread: List<Address>,
  marker: ProofOnly<Marker>,
) -> Int {
  proved require marker.stripes == stripes
  proved require every k, object in group {
    if has_bit(chosen, k) { stripes.owner(object) == marker.number }
  }

  claim marker.has_marked(group, chosen, old marks, marks, old unread, unread)

  var fresh: u64 = 0, left = chosen
  while left != 0 {
    invariant every k in 0..64 {
      if has_bit(left, k) or has_bit(fresh, k) { has_bit(chosen, k) }
    }

    invariant every k, object in group {
      if has_bit(chosen, k) and not has_bit(left, k) { marker.has(marks, object) }
    }

    invariant every object: Address {
      if marker.has(marks, object) and not marker.has(old marks, object) {
        is_chosen(group, fresh, object)
      }
    }

    k = left.trailing_zeros()
    spec before = marks
    was_clear = set_bit(edit marks[stripes.index_in_share(group[k])], group[k])
    proof marking_in_a_share(marker, group[k], before, marks)
    fresh |= u64(was_clear) << k
    left &= left - 1
  }

  left = fresh
  while left != 0 {
    invariant every k, object in group {
      if has_bit(fresh, k) and not has_bit(left, k) { unread.has(object) }
    }

    unread.push(group[left.trailing_zeros()])
    left &= left - 1
  }

  fresh.count_ones()
}

// Mails the chosen addresses to their markers.
inline fn send(group: [Address], chosen: u64, stripes: Stripes, edit outbox: Mail) {
  proved require outbox.size == markers
  claim has_sent(stripes, group, chosen, 0, old outbox, outbox)

  var left = chosen
  while left != 0 {
    invariant every k in 0..64 {
      if has_bit(left, k) { has_bit(chosen, k) }
    }

    invariant has_sent(stripes, group, chosen, left, old outbox, outbox)

    proof lowest_bit(left)
    proof without_lowest_bit(left)
    object = group[left.trailing_zeros()]
    outbox[stripes.owner(object)].push(object)
    left &= left - 1
  }
}
