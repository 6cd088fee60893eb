// Why a trace marks just the objects that can be reached. proofs/markers.stet has a round's part.
part of tracing

// Whether an object is marked.
spec fn Stripes.has(self, marks: [u64], object: Address) -> Bool {
  opaque

  index = Int(@owner(object)) * @share + @index_in_share(object)
  @index_in_share(object) < @share and index < marks.size and has_bit(marks[index], object % 64)
}

spec fn Stripes.covers(self, marks: [u64], target: Address) -> Bool {
  target == null or @has(marks, target)
}

proof fn each_object_has_its_own_mark(stripes: Stripes, a: Address, b: Address) {
  require stripes.owner(a) == stripes.owner(b),
    stripes.index_in_share(a) == stripes.index_in_share(b),
    a % 64 == b % 64
  claim a == b
}

proof fn setting_a_mark(stripes: Stripes, object: Address, before: [u64], after: [u64]) {
  spec index = Int(stripes.owner(object)) * stripes.share + stripes.index_in_share(object)

  require stripes.index_in_share(object) < stripes.share,
    index < before.size,
    after.size == before.size
  require every at in 0..after.size { at == index or after[at] == before[at] }
  require every k in 0..64 {
    has_bit(after[index], k) == (k == object % 64 or has_bit(before[index], k))
  }

  claim stripes.has(before, object) == has_bit(before[index], object % 64)

  claim every other: Address {
    stripes.has(after, other) == (other == object or stripes.has(before, other))
  } by {
    if stripes.index_in_share(other) < stripes.share
        and Int(stripes.owner(other)) * stripes.share + stripes.index_in_share(other) == index
        and other % 64 == object % 64 {
      each_object_has_its_own_mark(stripes, object, other)
    }
  }
}

// What's true throughout a trace. The `waiting` objects have been reached, and may not be marked
// yet. The `unread` ones are marked, and their references haven't been followed.
spec fn is_tracing(
  graph: Graph,
  stripes: Stripes,
  marks: [u64],
  waiting: [Address],
  unread: [Address],
) -> Bool {
  opaque

  (every root in graph.roots { stripes.has(marks, root) or waiting.has(root) })
    and (every object in waiting { graph.reaches(object) })
    and (every object in unread { stripes.has(marks, object) })
    and every object: Address {
      if stripes.has(marks, object) {
        graph.reaches(object)
          and (unread.has(object)
            or 8 * object + 8 <= graph.bytes.size and every child: Address {
              if graph.links(object, child) { stripes.has(marks, child) or waiting.has(child) }
            })
      }
    }
}

// Whether the objects that were added to a list are just those whose marks were added.
spec fn has_marked(
  stripes: Stripes,
  before: [u64],
  after: [u64],
  earlier: [Address],
  found: [Address],
) -> Bool {
  earlier.is_prefix_of(found)
    and (every i in earlier.size..found.size { stripes.has(after, found[i]) })
    and (every object: Address {
      if stripes.has(before, object) { stripes.has(after, object) }
    })
    and every object: Address {
      if stripes.has(after, object) and not stripes.has(before, object) {
        any i in earlier.size..found.size { found[i] == object }
      }
    }
}

proof fn after_marking_the_reached(
  graph: Graph,
  stripes: Stripes,
  before: [u64],
  after: [u64],
  reached: [Address],
  unread: [Address],
) {
  require is_tracing(graph, stripes, before, reached, []),
    has_marked(stripes, before, after, [], unread)
  require every object in reached { stripes.has(after, object) }
  require every object in unread { reached.has(object) }
  claim is_tracing(graph, stripes, after, [], unread)
}

proof fn after_every_mark(graph: Graph, stripes: Stripes, marks: [u64], live: [u64]) {
  require is_tracing(graph, stripes, marks, [], [])
  require every object: Address {
    if object / 64 < live.size { is_set(live, object) == stripes.has(marks, object) }
  }

  claim if graph.bytes.size / 8 <= 64 * live.size { graph.has_survivors(live) } by {
    a_closed_set_has_all(graph, live)
  }
}

proof fn one_stripe_is_in_order(stripes: Stripes, marks: [u64]) {
  require marks.size == stripes.share, marks.size <= stripes.blocks()
  claim every object: Address {
    if object / 64 < marks.size { is_set(marks, object) == stripes.has(marks, object) }
  } by {
    prove stripes.owner(object) == 0 and stripes.index_in_share(object) == object / 64
  }
}

// Whether a block has the word of marks that's as far into its stripe's.
spec fn is_copied_mark(stripes: Stripes, marks: [u64], block: Int, word: u64) -> Bool {
  within = block % stripes.blocks()
  first = u32.of(64 * (block - within)) else return false
  index = Int(stripes.owner(first)) * stripes.share + stripes.index_in_share(first) + within
  stripes.index_in_share(first) + within < stripes.share
    and 0 <= index < marks.size
    and word == marks[index]
}

proof fn a_stripe_is_in_order(stripes: Stripes, object: Address) {
  spec within = object / 64 % stripes.blocks()
  spec first = u32(64 * (object / 64 - within))
  claim stripes.owner(object) == stripes.owner(first)
  claim stripes.index_in_share(object) == stripes.index_in_share(first) + within
}
