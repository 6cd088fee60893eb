// Why a round of markers, each with its own share of the marks, loses no object and adds none.
part of tracing

// One marker in one round, and its share of the marks when that began.
spec data Marker { graph: Graph, stripes: Stripes, number: Int, first: List<u64> }

// Whether an object is this marker's, and is marked in its share.
spec fn Marker.has(self, marks: [u64], object: Address) -> Bool {
  opaque

  claim if result { @stripes.owner(object) == @number }

  index = @stripes.index_in_share(object)
  @stripes.owner(object) == @number and index < marks.size and has_bit(marks[index], object % 64)
}

spec fn Marker.keeps(self, before: [u64], after: [u64]) -> Bool {
  every object: Address {
    if @has(before, object) { @has(after, object) }
  }
}

proof fn marking_in_a_share(marker: Marker, object: Address, before: [u64], after: [u64]) {
  spec index = marker.stripes.index_in_share(object)

  require marker.stripes.owner(object) == marker.number,
    index < before.size,
    after.size == before.size
  require every at in 0..after.size { at == index or after[at] == before[at] }
  require every k in 0..64 {
    has_bit(after[index], k) == (k == object % 64 or has_bit(before[index], k))
  }

  claim marker.has(before, object) == has_bit(before[index], object % 64)

  claim every other: Address {
    marker.has(after, other) == (other == object or marker.has(before, other))
  } by {
    if marker.stripes.owner(other) == marker.number
        and marker.stripes.index_in_share(other) == index
        and other % 64 == object % 64 {
      each_object_has_its_own_mark(marker.stripes, object, other)
    }
  }
}

spec fn is_chosen(group: [Address], chosen: u64, object: Address) -> Bool {
  any k in 0..group.size { has_bit(chosen, k) and group[k] == object }
}

// Whether the chosen objects are marked, and any that's newly marked has been added to `unread`.
spec fn Marker.has_marked(
  self,
  group: [Address],
  chosen: u64,
  before: [u64],
  after: [u64],
  earlier: [Address],
  unread: [Address],
) -> Bool {
  @keeps(before, after)
    and earlier.is_prefix_of(unread)
    and (every i in earlier.size..unread.size { is_chosen(group, chosen, unread[i]) })
    and (every k, object in group {
      if has_bit(chosen, k) { @has(after, object) }
    })
    and every object: Address {
      if @has(after, object) and not @has(before, object) { unread.has(object) }
    }
}

spec fn is_in(stripes: Stripes, boxes: [List<Address>], object: Address) -> Bool {
  stripes.owner(object) < boxes.size and boxes[stripes.owner(object)].has(object)
}

// Whether the chosen objects that aren't `left` have been added to their markers' boxes.
spec fn has_sent(
  stripes: Stripes,
  group: [Address],
  chosen: u64,
  left: u64,
  before: [List<Address>],
  after: [List<Address>],
) -> Bool {
  after.size == before.size
    and (every k, box in after {
      before[k].is_prefix_of(box) and every i in before[k].size..box.size {
        stripes.owner(box[i]) == k and is_chosen(group, chosen, box[i])
      }
    })
    and every k, object in group {
      if has_bit(chosen, k) and not has_bit(left, k) { is_in(stripes, after, object) }
    }
}

// Whether each marker's box has only objects of its own that can be reached.
spec fn is_outbox(graph: Graph, stripes: Stripes, boxes: [List<Address>]) -> Bool {
  boxes.size == markers and every k, box in boxes {
    every object in box { stripes.owner(object) == k and graph.reaches(object) }
  }
}

spec fn is_post(graph: Graph, stripes: Stripes, mail: [Mail]) -> Bool {
  mail.size == markers and every boxes in mail { is_outbox(graph, stripes, boxes) }
}

// Whether each of an object's targets is marked, is mailed or is among these.
spec fn Marker.has_read(
  self,
  marks: [u64],
  outbox: [List<Address>],
  targets: [Address],
  object: Address,
) -> Bool {
  8 * object + 8 <= @graph.bytes.size and every child: Address {
    if @graph.links(object, child) {
      @has(marks, child) or is_in(@stripes, outbox, child) or targets.has(child)
    }
  }
}

// What's true throughout a marker's work.
spec fn Marker.is_working(
  self,
  marks: [u64],
  outbox: [List<Address>],
  unread: [Address],
  batch: [Address],
  targets: [Address],
) -> Bool {
  opaque

  claim if result { outbox.size == markers }

  @keeps(@first, marks)
    and is_outbox(@graph, @stripes, outbox)
    and (every object in unread { @graph.reaches(object) })
    and (every object in batch { @graph.reaches(object) })
    and (every object in targets { object == null or @graph.reaches(object) })
    and every object: Address {
      if @has(marks, object) and not @has(@first, object) {
        @graph.reaches(object)
          and (unread.has(object) or batch.has(object) or @has_read(marks, outbox, targets, object))
      }
    }
}

// Whether the mail before this position in this sender's is marked.
spec fn Marker.has_opened(self, mail: [Mail], sender: Int, opened: Int, marks: [u64]) -> Bool {
  0 <= sender <= mail.size and every from, boxes in mail {
    0 <= @number < boxes.size and every i, object in boxes[@number] {
      if from < sender or from == sender and i < opened { @has(marks, object) }
    }
  }
}

// Whether a marker has marked all its mail, and has read each object that it marked.
spec fn has_run(
  graph: Graph,
  stripes: Stripes,
  number: Int,
  mail: [Mail],
  before: [u64],
  after: [u64],
  outbox: [List<Address>],
) -> Bool {
  opaque

  marker = Marker { graph, stripes, number, first: before }
  marker.has_opened(mail, mail.size, 0, after) and marker.is_working(after, outbox, [], [], [])
}

proof fn after_gathering(
  marker: Marker,
  marks: [u64],
  outbox: [List<Address>],
  was_unread: [Address],
  read: [Address],
  unread: [Address],
  batch: [Address],
  gathered: [Address],
  targets: [Address],
) {
  require marker.is_working(marks, outbox, was_unread, read, []), was_unread == unread + batch
  require are_targets(marker.graph, read, gathered), gathered.is_prefix_of(targets)
  require every i in gathered.size..targets.size { targets[i] == null }
  claim marker.is_working(marks, outbox, unread, batch, targets)

  unfold marker.is_working(marks, outbox, was_unread, read, [])
  prove every object in read {
    every child in gathered {
      if marker.graph.links(object, child) { marker.graph.reaches(child) }
    }
  }

  prove every object in targets { object == null or marker.graph.reaches(object) }
  prove every object in was_unread { unread.has(object) or batch.has(object) }
}

proof fn after_a_group(
  marker: Marker,
  targets: [Address],
  at: Int,
  kept: u64,
  sent: u64,
  before: [u64],
  after: [u64],
  unsent: [List<Address>],
  outbox: [List<Address>],
  earlier: [Address],
  unread: [Address],
  batch: [Address],
) {
  require 0 <= at <= targets.size - 64,
    marker.is_working(before, unsent, earlier, batch, targets[at..])

  spec group = targets[at..at + 64]

  require every k, object in group { (has_bit(kept, k) or has_bit(sent, k)) == (object != null) }
  require marker.has_marked(group, kept, before, after, earlier, unread),
    has_sent(marker.stripes, group, sent, 0, unsent, outbox)

  claim marker.is_working(after, outbox, unread, batch, targets[at + 64..])

  prove every object in unread { marker.graph.reaches(object) }
  prove every object: Address {
    if is_in(marker.stripes, unsent, object) { is_in(marker.stripes, outbox, object) }
  }

  prove every i, object in targets[at..] {
    object == null
      or marker.has(after, object)
      or is_in(marker.stripes, outbox, object)
      or targets[at + 64..].has(object)
  } by {
    if i < 64 { prove object == group[i] }
  }
}

spec fn all_in(mail: [Mail]) -> [Address] { mail.flat_map(boxes => boxes.flat_map(box => box)) }

proof fn the_mail_is_its_boxes(graph: Graph, stripes: Stripes, mail: [Mail]) {
  require is_post(graph, stripes, mail)
  claim every object: Address {
    all_in(mail).has(object) == any boxes in mail { is_in(stripes, boxes, object) }
  }

  claim every object in all_in(mail) { graph.reaches(object) }

  prove every object: Address {
    all_in(mail).has(object) == any boxes in mail {
      any box in boxes { box.has(object) }
    }
  }
}

proof fn the_first_mail(
  graph: Graph,
  stripes: Stripes,
  marks: [u64],
  reached: [Address],
  mail: [Mail],
) {
  require is_tracing(graph, stripes, marks, reached, []), mail.size == markers
  require every boxes in mail { boxes.size == markers }
  require every object in reached { is_in(stripes, mail[0], object) }
  require every boxes in mail {
    every k, box in boxes {
      every object in box { stripes.owner(object) == k and reached.has(object) }
    }
  }

  claim is_post(graph, stripes, mail), is_tracing(graph, stripes, marks, all_in(mail), [])

  prove is_post(graph, stripes, mail)
  prove every object in reached { all_in(mail).has(object) }
}

spec fn share_of(marks: [u64], number: Int, share: Int) -> [u64] {
  if 0 <= number * share <= number * share + share <= marks.size {
    marks[number * share..number * share + share]
  } else {
    []
  }
}

// What a round did with one object, which is all its own marker's doing.
spec fn is_handled(
  graph: Graph,
  stripes: Stripes,
  before: [u64],
  after: [u64],
  mail: [Mail],
  outbox: [List<Address>],
  object: Address,
) -> Bool {
  (if stripes.has(before, object) or any boxes in mail { is_in(stripes, boxes, object) } {
    stripes.has(after, object)
  })
    and if stripes.has(after, object) and not stripes.has(before, object) {
      graph.reaches(object) and 8 * object + 8 <= graph.bytes.size and every child: Address {
        if graph.links(object, child) { stripes.has(after, child) or is_in(stripes, outbox, child) }
      }
    }
}

proof fn after_one_marker(
  graph: Graph,
  stripes: Stripes,
  number: Int,
  before: [u64],
  after: [u64],
  mail: [Mail],
  outbox: [List<Address>],
) {
  spec marker = Marker { graph, stripes, number, first: share_of(before, number, stripes.share) }
  spec marks = share_of(after, number, stripes.share)

  require 0 <= number < markers, before.size == markers * stripes.share, after.size == before.size
  require has_run(graph, stripes, number, mail, marker.first, marks, outbox)

  claim is_outbox(graph, stripes, outbox)
  claim every object: Address {
    if stripes.owner(object) == number {
      is_handled(graph, stripes, before, after, mail, outbox, object)
    }
  }
}

proof fn after_a_round(
  graph: Graph,
  stripes: Stripes,
  before: [u64],
  after: [u64],
  mail: [Mail],
  sent: [Mail],
) {
  require is_tracing(graph, stripes, before, all_in(mail), []), is_post(graph, stripes, mail)
  require before.size == markers * stripes.share, after.size == before.size, sent.size == markers
  require every k in 0..markers {
    has_run(
      graph,
      stripes,
      k,
      mail,
      share_of(before, k, stripes.share),
      share_of(after, k, stripes.share),
      sent[k],
    )
  }

  claim is_post(graph, stripes, sent), is_tracing(graph, stripes, after, all_in(sent), [])

  prove every object: Address {
    is_handled(graph, stripes, before, after, mail, sent[stripes.owner(object)], object)
  } by {
    after_one_marker(
      graph,
      stripes,
      stripes.owner(object),
      before,
      after,
      mail,
      sent[stripes.owner(object)],
    )
  }

  the_mail_is_its_boxes(graph, stripes, mail)
  the_mail_is_its_boxes(graph, stripes, sent)
}
