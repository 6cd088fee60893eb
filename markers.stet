// Traces on all cores, in rounds.
//
// The stripes are dealt out to markers. Only a stripe's marker may mark its objects, so cores share
// nothing that they write. In a round, each marker follows references for as long as they stay in
// its own stripes, and mails the rest to their markers for the next round.
part of tracing

// A marker fetches this many objects while it reads the ones before them.
const batch_size = 48

// What one marker sends in a round, in a box for each marker. The objects may be marked already.
type Mail = List<List<Address>>

// For each marker, the objects that are marked, but whose references are still to be read.
type Backlog = List<List<Address>>

// README.md's room for measuring allows for a few lists of objects, but not for a list of all the
// references. So a marker mails only so many in a round, and keeps its other objects for the next.
//
// A reference takes 4 bytes, and may be counted in three lists at once: the targets in hand, this
// round's mail and the last round's. A list grows by doubling, which makes that 24. The other 8 are
// for the small boxes that `empty_boxes` keeps, and for a list's old copy while it grows.
const bytes_per_mailed = 32

// Of the 20 bytes that README.md allows for each object, the mail gets 32 / 8 = 4. The other 16 are
// for two lists of unread objects, at 4 bytes each, doubled.
const objects_per_mailed = 8

// README.md allows half of the heap's size. The marks take 1 / 64 of that size, which leaves the
// mail 31 / 64. That's a reference for every 32 * 64 / 31 = 66.1 bytes, and this rounds it up.
const heap_bytes_per_mailed = 70

// How many references all the markers may mail in a round. Fewer would make more rounds. In any
// heap they may mail `least`, which takes about half of README.md's first million bytes.
fn mail_limit(heap_bytes: Size, objects: Size, least: Size) -> Int {
  claim bytes_per_mailed * (result - least) + heap_bytes / 64 <= heap_bytes / 2 + 4 * objects

  least + heap_bytes / heap_bytes_per_mailed + objects / objects_per_mailed
}

// One marker's share of that.
fn mail_room(memory: Memory, grain: Grain) -> Int {
  with_stripes = min(memory.words().ceil_div(1 << grain.stripe_shift), markers)
  mail_limit(memory.bytes.size, memory.objects, grain.least_mail).ceil_div(with_stripes)
}

// Runs rounds until each marked object has been read and the mail brings few new ones. Returns
// what's left of the mail.
fn trace_together(
  bytes: [u8],
  outlines: [Outline],
  stripes: Stripes,
  take marked: List<Address>,
  grain: Grain,
  room: Int,
  edit marks: [u64],
  graph: ProofOnly<Graph>,
) -> List<Address> {
  proved require are_outlines(outlines, bytes, graph), marks.size == markers * stripes.share
  proved require is_tracing(graph, stripes, marks, [], marked)
  claim is_tracing(graph, stripes, marks, result, [])

  var mail = List.filled(markers, Mail.filled(markers, [])), sent = copy mail
  var unread = Backlog.filled(markers, [])
  spec (first, empty) = (marked, unread)
  deal(stripes, marked, edit unread)
  proof the_first_round(graph, stripes, marks, first, mail, empty, unread)
  share = Int(stripes.share)
  var arrivals = [0; markers]
  loop {
    // Between rounds, whatever has been reached and isn't marked is in the mail.
    invariant is_between_rounds(graph, stripes, marks, mail, unread)

    spec (before, held) = (marks, unread)
    parallel.each_index(markers, k => {
      invariant marks.size == before.size
        and every at in k * share..marks.size { marks[at] == before[at] }
      invariant unread.size == markers and every j in k..markers { unread[j] == held[j] }
      invariant sent.size == markers and every outbox in sent { outbox.size == markers }
      invariant every j in 0..k {
        marker_of(graph, stripes, j, before, held[j])
          .has_run(mail, share_of(marks, j, share), sent[j], unread[j])
      }

      arrivals[k] = run_marker(
        bytes,
        outlines,
        stripes,
        u32(k),
        mail,
        room,
        edit marks.chunk(k, share),
        edit unread[k],
        edit sent[k],
        graph,
      )
    })

    proof after_a_round(graph, stripes, before, marks, mail, sent, held, unread)
    swap(edit mail, edit sent)
    read_huge_objects(
      bytes,
      outlines,
      stripes,
      room,
      edit marks,
      edit unread,
      graph,
      proof_only(mail),
    )
    if 2 * arrivals.sum() < grain.worth_sharing and unread.all(objects => objects.is_empty()) {
      proof after_the_last_round(graph, stripes, marks, mail, unread)
      return mail.flat_map(boxes => boxes.flatten())
    }
  }
}

// Adds each object to its marker's list.
fn deal(stripes: Stripes, take objects: List<Address>, edit lists: Backlog) {
  proved require lists.size == markers
  claim is_dealt(stripes, objects, old lists, lists)

  for address in objects { lists[stripes.owner(address)].push(address) }
}

// A marker stops at an object with more references than a round has room for. One core reads those,
// since it needs no mail.
simd fn read_huge_objects(
  bytes: [u8],
  outlines: [Outline],
  stripes: Stripes,
  room: Int,
  edit marks: [u64],
  edit unread: Backlog,
  graph: ProofOnly<Graph>,
  mail: ProofOnly<List<Mail>>,
) {
  proved require are_outlines(outlines, bytes, graph)
  proved require is_between_rounds(graph, stripes, marks, mail, unread)
  claim is_between_rounds(graph, stripes, marks, mail, unread)

  for k in 0..markers {
    while unread[k].last() is some(object) and link_count(bytes, outlines, object) > room {
      spec (before, held) = (marks, unread)
      var found = List<Address>()
      _ = unread[k].pop()
      mark_targets(bytes, outlines, stripes, object, false, edit marks, edit found, graph)
      spec (fresh, rest) = (found, unread)
      deal(stripes, found, edit unread)
      proof after_a_huge_object(
        graph, stripes, k, object, before, marks, mail, held, rest, fresh, unread,
      )
    }
  }
}

// One marker's part in a round. It reads its mail a little at a time, so that the objects near one
// that it was sent are read while they're still in the cache. Once it has no room to mail more, it
// only marks the rest, and leaves them in `unread`. Returns how many new objects it was given.
simd fn run_marker(
  bytes: [u8],
  outlines: [Outline],
  stripes: Stripes,
  number: u32,
  mail: [Mail],
  room: Int,
  edit marks: [u64],
  edit unread: List<Address>,
  edit outbox: Mail,
  graph: ProofOnly<Graph>,
) -> Int {
  spec marker = Marker { graph, stripes, number, first: old marks, held: old unread }
  proved require are_outlines(outlines, bytes, graph), is_post(graph, stripes, mail)
  proved require number < markers, outbox.size == markers
  proved require every object in unread { graph.reaches(object) }
  claim marker.has_run(mail, marks, outbox, unread), outbox.size == markers

  empty_boxes(edit outbox, room)
  var targets = List<Address>(), put_off = List<Address>(), opened = Opened {}
  var batch = [null; batch_size], size: Size = 0, arrivals = unread.size, room_left = room
  loop {
    invariant size <= batch_size
      and marker.is_working(marks, outbox, unread, batch[..size] + put_off, [])

    is_full = room_left <= 0 or not put_off.is_empty()
    while (is_full or unread.size < batch_size) and opened.sender < mail.size {
      arrivals += open_mail(
        mail,
        stripes,
        number,
        edit opened,
        edit marks,
        edit unread,
        proof_only(marker),
      )
    }

    if is_full or size == 0 and unread.is_empty() { break }

    // This reads one batch while it starts to load the next.
    spec (was_unread, was_read) = (unread, batch[..size])
    next = unread.last_items(batch_size)
    gather(bytes, outlines, batch[..size], next, room_left, edit targets, edit put_off, graph)
    size = next.size
    batch[..size].copy_from(next)
    unread.truncate(unread.size - size)
    proof after_gathering(
      marker,
      marks,
      outbox,
      was_unread,
      was_read,
      unread,
      batch[..size],
      put_off,
      targets,
    )

    room_left -= mark_or_send(
      edit targets,
      stripes,
      number,
      edit marks,
      edit unread,
      edit outbox,
      proof_only(marker),
      proof_only(batch[..size] + put_off),
    )
  }

  proof leaving_the_rest(marker, mail, marks, outbox, unread, batch[..size], put_off)
  unread.extend(batch[..size])
  unread.extend(put_off)
  arrivals
}

// A large box gives its memory back, or in time each might have room for a whole round's mail.
// Those that keep theirs had a quarter of the room between them, at most.
inline fn empty_boxes(edit outbox: Mail, room: Int) {
  claim outbox.size == old outbox.size, every box in outbox { box.is_empty() }

  for edit box in outbox {
    if box.size > room / (4 * markers) { box = [] } else { box.clear() }
  }
}

// How far a marker is through its mail: past the earlier senders', and `count` into this one's.
type Opened { sender: Size = 0, count: Size = 0 }

// Marks the next few objects in a marker's mail, adds the new ones to `unread` and counts them.
inline fn open_mail(
  mail: [Mail],
  stripes: Stripes,
  number: u32,
  edit opened: Opened,
  edit marks: [u64],
  edit unread: List<Address>,
  marker: ProofOnly<Marker>,
) -> Int {
  proved require marker.stripes == stripes, marker.number == number, opened.sender < mail.size
  proved require is_post(marker.graph, stripes, mail)
  proved require marker.has_opened(mail, opened.sender, opened.count, marks)
  claim marker.has_opened(mail, opened.sender, opened.count, marks)
  claim marker.has_received(old marks, marks, old unread, unread)

  inbox = mail[opened.sender][number][opened.count..]
  group = inbox.first_items(32)
  for soon in inbox[group.size..].first_items(32) { marks.prefetch(stripes.index_in_share(soon)) }
  if inbox.size > 32 { opened.count += 32 } else { opened = Opened { sender: opened.sender + 1 } }
  mark(group, (u64(1) << group.size) - 1, stripes, edit marks, edit unread, marker)
}

// Marks the targets that are this marker's, and mails the others. Returns how many it mailed.
inline fn mark_or_send(
  edit targets: List<Address>,
  stripes: Stripes,
  number: u32,
  edit marks: [u64],
  edit unread: List<Address>,
  edit outbox: Mail,
  marker: ProofOnly<Marker>,
  batch: ProofOnly<List<Address>>,
) -> Int {
  proved require marker.stripes == stripes, marker.number == number
  proved require marker.is_working(marks, outbox, unread, batch, targets)
  claim marker.is_working(marks, outbox, unread, batch, []), marker.keeps(old marks, marks)

  var mailed = 0
  targets.grow_to(targets.size.round_up(64), null)
  for part in 0..targets.size / 64 {
    invariant marker.is_working(marks, outbox, unread, batch, targets[64 * part..])

    group = targets[64 * part..64 * part + 64]
    linked = which(group, target => target != null)
    mine = which(group, target => stripes.owner(target) == number)
    (kept, sent) = (linked & mine, linked & ~mine)
    spec (before, earlier, unsent) = (marks, unread, outbox)
    _ = mark(group, kept, stripes, edit marks, edit unread, marker)
    send(group, sent, stripes, edit outbox)
    mailed += sent.count_ones()
    proof after_a_group(
      marker,
      targets,
      64 * part,
      kept,
      sent,
      before,
      marks,
      unsent,
      outbox,
      earlier,
      unread,
      batch,
    )
  }

  mailed
}

// Marks the chosen addresses, adds the new ones to `unread` and counts them. Whether one is new
// can't be predicted, so that's kept as a bit and not branched on.
inline fn mark(
  group: [Address],
  chosen: u64,
  stripes: Stripes,
  edit marks: [u64],
  edit unread: List<Address>,
  marker: ProofOnly<Marker>,
) -> Int {
  proved require marker.stripes == stripes
  proved require every k, object in group {
    if has_bit(chosen, k) { stripes.owner(object) == marker.number }
  }

  claim marker.has_marked(group, chosen, old marks, marks, old unread, unread)

  var fresh: u64 = 0, left = chosen
  while left != 0 {
    invariant every k in 0..64 {
      if has_bit(left, k) or has_bit(fresh, k) { has_bit(chosen, k) }
    }

    invariant every k, object in group {
      if has_bit(chosen, k) and not has_bit(left, k) { marker.has(marks, object) }
    }

    invariant every object: Address {
      if marker.has(marks, object) and not marker.has(old marks, object) {
        is_chosen(group, fresh, object)
      }
    }

    k = left.trailing_zeros()
    spec before = marks
    was_clear = set_bit(edit marks[stripes.index_in_share(group[k])], group[k])
    proof marking_in_a_share(marker, group[k], before, marks)
    fresh |= u64(was_clear) << k
    left &= left - 1
  }

  left = fresh
  while left != 0 {
    invariant every k, object in group {
      if has_bit(fresh, k) and not has_bit(left, k) { unread.has(object) }
    }

    unread.push(group[left.trailing_zeros()])
    left &= left - 1
  }

  fresh.count_ones()
}

// Mails the chosen addresses to their markers.
inline fn send(group: [Address], chosen: u64, stripes: Stripes, edit outbox: Mail) {
  proved require outbox.size == markers
  claim has_sent(stripes, group, chosen, 0, old outbox, outbox)

  var left = chosen
  while left != 0 {
    invariant every k in 0..64 {
      if has_bit(left, k) { has_bit(chosen, k) }
    }

    invariant has_sent(stripes, group, chosen, left, old outbox, outbox)

    proof lowest_bit(left)
    proof without_lowest_bit(left)
    object = group[left.trailing_zeros()]
    outbox[stripes.owner(object)].push(object)
    left &= left - 1
  }
}
