// Why a round of markers, each with its own share of the marks, loses no object and adds none.
part of tracing

// One marker in one round, and its share of the marks and its unread objects when that began.
spec data Marker {
  graph: Graph,
  stripes: Stripes,
  number: Int,
  first: List<u64>,
  held: List<Address>,
}

// Whether an object is this marker's, and is marked in its share.
spec fn Marker.has(self, marks: [u64], object: Address) -> Bool {
  opaque

  claim if result { @stripes.owner(object) == @number }

  index = @stripes.index_in_share(object)
  @stripes.owner(object) == @number and index < marks.size and has_bit(marks[index], object % 64)
}

spec fn Marker.keeps(self, before: [u64], after: [u64]) -> Bool {
  every object: Address {
    if @has(before, object) { @has(after, object) }
  }
}

proof fn marking_in_a_share(marker: Marker, object: Address, before: [u64], after: [u64]) {
  spec index = marker.stripes.index_in_share(object)

  require marker.stripes.owner(object) == marker.number,
    index < before.size,
    after.size == before.size
  require every at in 0..after.size { at == index or after[at] == before[at] }
  require every k in 0..64 {
    has_bit(after[index], k) == (k == object % 64 or has_bit(before[index], k))
  }

  claim marker.has(before, object) == has_bit(before[index], object % 64)

  claim every other: Address {
    marker.has(after, other) == (other == object or marker.has(before, other))
  } by {
    if marker.stripes.owner(other) == marker.number
        and marker.stripes.index_in_share(other) == index
        and other % 64 == object % 64 {
      each_object_has_its_own_mark(marker.stripes, object, other)
    }
  }
}

spec fn is_chosen(group: [Address], chosen: u64, object: Address) -> Bool {
  any k in 0..group.size { has_bit(chosen, k) and group[k] == object }
}

// Whether the chosen objects are marked, and any that's newly marked has been added to `unread`.
spec fn Marker.has_marked(
  self,
  group: [Address],
  chosen: u64,
  before: [u64],
  after: [u64],
  earlier: [Address],
  unread: [Address],
) -> Bool {
  @keeps(before, after)
    and earlier.is_prefix_of(unread)
    and (every i in earlier.size..unread.size { is_chosen(group, chosen, unread[i]) })
    and (every k, object in group {
      if has_bit(chosen, k) { @has(after, object) }
    })
    and every object: Address {
      if @has(after, object) and not @has(before, object) { unread.has(object) }
    }
}

spec fn is_in(stripes: Stripes, boxes: [List<Address>], object: Address) -> Bool {
  stripes.owner(object) < boxes.size and boxes[stripes.owner(object)].has(object)
}

// Whether the chosen objects that aren't `left` have been added to their markers' boxes.
spec fn has_sent(
  stripes: Stripes,
  group: [Address],
  chosen: u64,
  left: u64,
  before: [List<Address>],
  after: [List<Address>],
) -> Bool {
  after.size == before.size
    and (every k, box in after {
      before[k].is_prefix_of(box) and every i in before[k].size..box.size {
        stripes.owner(box[i]) == k and is_chosen(group, chosen, box[i])
      }
    })
    and every k, object in group {
      if has_bit(chosen, k) and not has_bit(left, k) { is_in(stripes, after, object) }
    }
}

// Whether each marker's box has only objects of its own that can be reached.
spec fn is_outbox(graph: Graph, stripes: Stripes, boxes: [List<Address>]) -> Bool {
  boxes.size == markers and every k, box in boxes {
    every object in box { stripes.owner(object) == k and graph.reaches(object) }
  }
}

spec fn is_post(graph: Graph, stripes: Stripes, mail: [Mail]) -> Bool {
  mail.size == markers and every boxes in mail { is_outbox(graph, stripes, boxes) }
}

// Whether each of an object's targets is marked, is mailed or is among these.
spec fn Marker.has_read(
  self,
  marks: [u64],
  outbox: [List<Address>],
  targets: [Address],
  object: Address,
) -> Bool {
  8 * object + 8 <= @graph.bytes.size and every child: Address {
    if @graph.links(object, child) {
      @has(marks, child) or is_in(@stripes, outbox, child) or targets.has(child)
    }
  }
}

// Whether these objects can be reached, and this marker has marked them or began with them.
spec fn Marker.holds(self, marks: [u64], objects: [Address]) -> Bool {
  every object in objects {
    @graph.reaches(object) and (@has(marks, object) or @held.has(object))
  }
}

// Whether each object that's newly marked has been added to `unread`, which has gained only marked
// objects that can be reached.
spec fn Marker.has_received(
  self,
  before: [u64],
  after: [u64],
  earlier: [Address],
  unread: [Address],
) -> Bool {
  @keeps(before, after)
    and earlier.is_prefix_of(unread)
    and (every i in earlier.size..unread.size {
      @graph.reaches(unread[i]) and @has(after, unread[i])
    })
    and every object: Address {
      if @has(after, object) and not @has(before, object) { unread.has(object) }
    }
}

// What's true throughout a marker's work.
spec fn Marker.is_working(
  self,
  marks: [u64],
  outbox: [List<Address>],
  unread: [Address],
  batch: [Address],
  targets: [Address],
) -> Bool {
  opaque

  claim if result { outbox.size == markers }

  @keeps(@first, marks)
    and is_outbox(@graph, @stripes, outbox)
    and @holds(marks, unread)
    and @holds(marks, batch)
    and (every object in targets { object == null or @graph.reaches(object) })
    and every object: Address {
      if @has(marks, object) and (not @has(@first, object) or @held.has(object)) {
        @graph.reaches(object)
          and (unread.has(object) or batch.has(object) or @has_read(marks, outbox, targets, object))
      }
    }
}

// Whether the mail before this position in this sender's is marked.
spec fn Marker.has_opened(self, mail: [Mail], sender: Int, opened: Int, marks: [u64]) -> Bool {
  0 <= sender <= mail.size and every from, boxes in mail {
    0 <= @number < boxes.size and every i, object in boxes[@number] {
      if from < sender or from == sender and i < opened { @has(marks, object) }
    }
  }
}

// Whether a marker has marked all its mail, and has read each of its objects that isn't `unread`.
spec fn Marker.has_run(
  self,
  mail: [Mail],
  marks: [u64],
  outbox: [List<Address>],
  unread: [Address],
) -> Bool {
  opaque

  @has_opened(mail, mail.size, 0, marks) and @is_working(marks, outbox, unread, [], [])
}

proof fn leaving_the_rest(
  marker: Marker,
  mail: [Mail],
  marks: [u64],
  outbox: [List<Address>],
  unread: [Address],
  batch: [Address],
  put_off: [Address],
) {
  require marker.has_opened(mail, mail.size, 0, marks)
  require marker.is_working(marks, outbox, unread, batch + put_off, [])
  claim marker.has_run(mail, marks, outbox, unread + batch + put_off)
}

proof fn after_gathering(
  marker: Marker,
  marks: [u64],
  outbox: [List<Address>],
  was_unread: [Address],
  read: [Address],
  unread: [Address],
  batch: [Address],
  put_off: [Address],
  targets: [Address],
) {
  require marker.is_working(marks, outbox, was_unread, read, []), was_unread == unread + batch
  require are_targets(marker.graph, read, targets, put_off)
  claim marker.is_working(marks, outbox, unread, batch + put_off, targets)

  prove every object in targets { object == null or marker.graph.reaches(object) }
  prove every object in was_unread { unread.has(object) or batch.has(object) }
}

proof fn after_a_group(
  marker: Marker,
  targets: [Address],
  at: Int,
  kept: u64,
  sent: u64,
  before: [u64],
  after: [u64],
  unsent: [List<Address>],
  outbox: [List<Address>],
  earlier: [Address],
  unread: [Address],
  batch: [Address],
) {
  require 0 <= at <= targets.size - 64,
    marker.is_working(before, unsent, earlier, batch, targets[at..])

  spec group = targets[at..at + 64]

  require every k, object in group { (has_bit(kept, k) or has_bit(sent, k)) == (object != null) }
  require marker.has_marked(group, kept, before, after, earlier, unread),
    has_sent(marker.stripes, group, sent, 0, unsent, outbox)

  claim marker.is_working(after, outbox, unread, batch, targets[at + 64..])

  prove marker.holds(after, unread)
  prove every object: Address {
    if is_in(marker.stripes, unsent, object) { is_in(marker.stripes, outbox, object) }
  }

  prove every i, object in targets[at..] {
    object == null
      or marker.has(after, object)
      or is_in(marker.stripes, outbox, object)
      or targets[at + 64..].has(object)
  } by {
    if i < 64 { prove object == group[i] }
  }
}

spec fn all_in(mail: [Mail]) -> [Address] { mail.flat_map(boxes => boxes.flat_map(box => box)) }

proof fn the_mail_is_its_boxes(graph: Graph, stripes: Stripes, mail: [Mail]) {
  require is_post(graph, stripes, mail)
  claim every object: Address {
    all_in(mail).has(object) == any boxes in mail { is_in(stripes, boxes, object) }
  }

  claim every object in all_in(mail) { graph.reaches(object) }

  prove every object: Address {
    all_in(mail).has(object) == any boxes in mail {
      any box in boxes { box.has(object) }
    }
  }
}

spec fn all_of(lists: [List<Address>]) -> [Address] { lists.flat_map(list => list) }

proof fn each_is_in_its_own_list(graph: Graph, stripes: Stripes, lists: [List<Address>]) {
  require is_outbox(graph, stripes, lists)
  claim every object: Address { all_of(lists).has(object) == is_in(stripes, lists, object) }
  claim every object in all_of(lists) { is_in(stripes, lists, object) }
}

// Whether these objects have been added to their markers' lists.
spec fn is_dealt(
  stripes: Stripes,
  objects: [Address],
  before: [List<Address>],
  after: [List<Address>],
) -> Bool {
  after.size == before.size
    and (every object in objects { is_in(stripes, after, object) })
    and every k, list in after {
      before[k].is_prefix_of(list) and every i in before[k].size..list.size {
        stripes.owner(list[i]) == k and objects.has(list[i])
      }
    }
}

spec fn is_between_rounds(
  graph: Graph,
  stripes: Stripes,
  marks: [u64],
  mail: [Mail],
  unread: [List<Address>],
) -> Bool {
  is_post(graph, stripes, mail)
    and is_outbox(graph, stripes, unread)
    and is_tracing(graph, stripes, marks, all_in(mail), all_of(unread))
}

proof fn the_first_round(
  graph: Graph,
  stripes: Stripes,
  marks: [u64],
  marked: [Address],
  mail: [Mail],
  empty: [List<Address>],
  unread: [List<Address>],
) {
  require is_tracing(graph, stripes, marks, [], marked), is_post(graph, stripes, mail)
  require empty.size == markers, every list in empty { list.is_empty() }
  require is_dealt(stripes, marked, empty, unread)
  claim is_between_rounds(graph, stripes, marks, mail, unread)

  each_is_in_its_own_list(graph, stripes, unread)
  the_mail_is_its_boxes(graph, stripes, mail)
}

proof fn after_the_last_round(
  graph: Graph,
  stripes: Stripes,
  marks: [u64],
  mail: [Mail],
  unread: [List<Address>],
) {
  require is_between_rounds(graph, stripes, marks, mail, unread)
  require every list in unread { list.is_empty() }
  claim is_tracing(graph, stripes, marks, all_in(mail), [])
}

proof fn after_a_huge_object(
  graph: Graph,
  stripes: Stripes,
  number: Int,
  object: Address,
  before: [u64],
  after: [u64],
  mail: [Mail],
  held: [List<Address>],
  rest: [List<Address>],
  found: [Address],
  unread: [List<Address>],
) {
  require is_between_rounds(graph, stripes, before, mail, held), 0 <= number < markers
  require rest.size == markers, held[number] == rest[number] + [object]
  require every k, list in rest { k == number or list == held[k] }
  require has_marked(stripes, before, after, [], found), is_dealt(stripes, found, rest, unread)
  require 8 * object + 8 <= graph.bytes.size, every child in found { graph.links(object, child) }
  require every child: Address {
    if graph.links(object, child) { stripes.has(after, child) }
  }

  claim is_between_rounds(graph, stripes, after, mail, unread)

  prove every child in found { graph.reaches(child) }
  prove every other: Address {
    if is_in(stripes, held, other) { other == object or is_in(stripes, unread, other) }
  }

  prove every other: Address {
    if is_in(stripes, unread, other) { is_in(stripes, held, other) or found.has(other) }
  }

  each_is_in_its_own_list(graph, stripes, held)
  each_is_in_its_own_list(graph, stripes, unread)
}

spec fn share_of(marks: [u64], number: Int, share: Int) -> [u64] {
  if 0 <= number * share <= number * share + share <= marks.size {
    marks[number * share..number * share + share]
  } else {
    []
  }
}

spec fn marker_of(
  graph: Graph,
  stripes: Stripes,
  number: Int,
  marks: [u64],
  held: [Address],
) -> Marker {
  Marker { graph, stripes, number, first: share_of(marks, number, stripes.share), held }
}

// What a round did with one object, which is all its own marker's doing.
spec fn is_handled(
  graph: Graph,
  stripes: Stripes,
  before: [u64],
  after: [u64],
  mail: [Mail],
  outbox: [List<Address>],
  held: [Address],
  unread: [Address],
  object: Address,
) -> Bool {
  (if stripes.has(before, object)
      or unread.has(object)
      or any boxes in mail { is_in(stripes, boxes, object) } {
    stripes.has(after, object)
  })
    and if stripes.has(after, object) and (not stripes.has(before, object) or held.has(object)) {
      graph.reaches(object)
        and (unread.has(object)
          or 8 * object + 8 <= graph.bytes.size and every child: Address {
            if graph.links(object, child) {
              stripes.has(after, child) or is_in(stripes, outbox, child)
            }
          })
    }
}

proof fn after_one_marker(
  graph: Graph,
  stripes: Stripes,
  number: Int,
  before: [u64],
  after: [u64],
  mail: [Mail],
  outbox: [List<Address>],
  held: [Address],
  unread: [Address],
) {
  spec marker = marker_of(graph, stripes, number, before, held)
  spec marks = share_of(after, number, stripes.share)

  require 0 <= number < markers, before.size == markers * stripes.share, after.size == before.size
  require marker.has_run(mail, marks, outbox, unread)
  require every object in held {
    stripes.owner(object) == number and stripes.has(before, object)
  }

  claim is_outbox(graph, stripes, outbox)
  claim every object in unread { stripes.owner(object) == number and graph.reaches(object) }
  claim every object: Address {
    if stripes.owner(object) == number {
      is_handled(graph, stripes, before, after, mail, outbox, held, unread, object)
    }
  }
}

proof fn after_a_round(
  graph: Graph,
  stripes: Stripes,
  before: [u64],
  after: [u64],
  mail: [Mail],
  sent: [Mail],
  held: [List<Address>],
  unread: [List<Address>],
) {
  require is_between_rounds(graph, stripes, before, mail, held), unread.size == markers
  require before.size == markers * stripes.share, after.size == before.size, sent.size == markers
  require every k in 0..markers {
    marker_of(graph, stripes, k, before, held[k])
      .has_run(mail, share_of(after, k, stripes.share), sent[k], unread[k])
  }

  claim is_between_rounds(graph, stripes, after, sent, unread)

  each_is_in_its_own_list(graph, stripes, held)

  prove every k in 0..markers {
    every object in held[k] { stripes.has(before, object) }
  }

  prove every k in 0..markers {
    is_outbox(graph, stripes, sent[k])
      and every object in unread[k] { stripes.owner(object) == k and graph.reaches(object) }
  }

  prove every object: Address {
    k = stripes.owner(object)
    is_handled(graph, stripes, before, after, mail, sent[k], held[k], unread[k], object)
  } by {
    j = stripes.owner(object)
    after_one_marker(graph, stripes, j, before, after, mail, sent[j], held[j], unread[j])
  }

  the_mail_is_its_boxes(graph, stripes, mail)
  the_mail_is_its_boxes(graph, stripes, sent)
  each_is_in_its_own_list(graph, stripes, unread)
}
