// Why writes that are done a batch at a time give each row its bytes.
part of copying

// The offsets of some rows of `size` bytes, in the old heap and in the new space.
spec data Rows { from: List<Int>, to: List<Int>, size: Int }

spec fn Rows.are_apart(self, count: Int, room: Int) -> Bool {
  @from.size == count
    and @to.size == count
    and @size >= 0
    and (every to in @to { 0 <= to <= room - @size })
    and every j in 0..count {
      every i in 0..j { @to[i] + @size <= @to[j] }
    }
}

spec fn Rows.cover(self, at: Int) -> Bool {
  any to in @to { to <= at < to + @size }
}

// Whether nothing has changed but `size` bytes at an offset in each of the first `done` rows.
spec fn Rows.change_only(
  self,
  done: Int,
  offset: Int,
  size: Int,
  before: [u8],
  after: [u8],
) -> Bool {
  opaque

  after.size == before.size
    and @are_apart(@to.size, after.size)
    and (every at in 0..after.size { @cover(at) or after[at] == before[at] })
    and every i, to in @to {
      every at in to..to + @size {
        i < done and offset <= at - to < offset + size or after[at] == before[at]
      }
    }
}

// Whether the first `done` rows have what a link or a conversion should write.
spec fn Rows.have_field(
  self,
  done: Int,
  original: Original,
  from: Int,
  old_kind: Kind,
  to: Int,
  kind: Kind,
  adjustment: Adjustment,
  space: [u8],
) -> Bool {
  opaque

  done <= min(@from.size, @to.size) and every i in 0..done {
    original.new_bits(@from[i] + from, old_kind, kind, adjustment) is some(bits)
      and holds(space, @to[i] + to, kind.size, bits)
  }
}

spec fn Rows.have_piece(self, done: Int, bytes: [u8], piece: Piece, space: [u8]) -> Bool {
  opaque

  done <= min(@from.size, @to.size) and piece.size <= widest_piece and every i in 0..done {
    0 <= @to[i] and @to[i] + piece.to + piece.size <= space.size and every k in 0..piece.size {
      space[@to[i] + piece.to + k]
        == (byte_at(bytes, @from[i] + piece.from + k) & piece.keep[k]) | piece.fill[k]
    }
  }
}

// Whether a byte is final once these first pieces, conversions and links are done.
spec fn is_final(writes: Writes, pieces: Int, conversions: Int, links: Int, at: Int) -> Bool {
  require 0 <= pieces <= writes.pieces.size, 0 <= conversions <= writes.conversions.size
  require 0 <= links <= writes.links.size, 0 <= at < writes.bytes.size

  if writes.bytes[at] is not :later(_) {
    return leaves(writes.pieces[..pieces], at, writes.bytes[at])
  }

  (any i in 0..conversions { writes.conversions[i].covers(at) })
    or any i in 0..links { writes.links[i].covers(at) }
}

spec fn Rows.are_done(
  self,
  writes: Writes,
  pieces: Int,
  conversions: Int,
  links: Int,
  original: Original,
  before: [u8],
  space: [u8],
) -> Bool {
  opaque

  0 <= pieces <= writes.pieces.size
    and 0 <= conversions <= writes.conversions.size
    and 0 <= links <= writes.links.size
    and @size == writes.bytes.size
    and space.size == before.size
    and @are_apart(@to.size, space.size)
    and (every at in 0..space.size { @cover(at) or space[at] == before[at] })
    and every i in 0..@to.size {
      every at in 0..@size {
        if is_final(writes, pieces, conversions, links, at) {
          writes.bytes[at].is_right(original, @from[i], space[@to[i] + at])
        }
      }
    }
}

proof fn before_any_write(rows: Rows, writes: Writes, original: Original, space: [u8]) {
  require rows.size == writes.bytes.size, rows.are_apart(rows.to.size, space.size)
  claim rows.are_done(writes, 0, 0, 0, original, space, space)
}

proof fn after_a_piece(
  rows: Rows,
  writes: Writes,
  done: Int,
  original: Original,
  first: [u8],
  before: [u8],
  after: [u8],
) {
  require 0 <= done < writes.pieces.size, rows.are_done(writes, done, 0, 0, original, first, before)

  spec piece = writes.pieces[done]

  require rows.change_only(rows.to.size, piece.to, piece.size, before, after)
  require rows.have_piece(rows.to.size, original.bytes, piece, after)

  claim rows.are_done(writes, done + 1, 0, 0, original, first, after)
}

proof fn after_a_conversion(
  rows: Rows,
  writes: Writes,
  done: Int,
  original: Original,
  first: [u8],
  before: [u8],
  after: [u8],
) {
  require 0 <= done < writes.conversions.size,
    rows.are_done(writes, writes.pieces.size, done, 0, original, first, before)

  spec conversion = writes.conversions[done]

  require rows.change_only(rows.to.size, conversion.to, conversion.kind.size, before, after)
  require rows.have_field(
    rows.to.size, original, conversion.from, conversion.field.kind, conversion.to, conversion.kind,
    conversion.adjustment, after,
  )

  claim rows.are_done(writes, writes.pieces.size, done + 1, 0, original, first, after)
}

// Whether each row has all its bytes, and nothing else has changed.
spec fn Rows.are_written(
  self,
  writes: Writes,
  original: Original,
  before: [u8],
  space: [u8],
) -> Bool {
  space.size == before.size
    and @from.size == @to.size
    and (every at in 0..space.size { @cover(at) or space[at] == before[at] })
    and every i in 0..@to.size { are_right(writes.bytes, original, @from[i], space, @to[i]) }
}

spec fn rows_of(moves: [Move], size: Int) -> Rows {
  Rows {
    from: moves.map(move => 8 * Int(move.from)),
    to: moves.map(move => 8 * Int(move.to)),
    size,
  }
}

spec fn rows_in_turn(from: Int, old_size: Int, to: Int, size: Int, count: Int) -> Rows {
  Rows {
    from: range_list(0, count).map(i => from + i * old_size),
    to: range_list(0, count).map(i => to + i * size),
    size,
  }
}

spec fn differ_only_in(before: [u8], after: [u8], start: Int, end: Int) -> Bool {
  after.size == before.size
    and every at in 0..after.size { start <= at < end or after[at] == before[at] }
}

proof fn one_more_row(
  rows: Rows,
  done: Int,
  offset: Int,
  size: Int,
  first: [u8],
  before: [u8],
  after: [u8],
) {
  require 0 <= done < rows.to.size, 0 <= offset, offset + size <= rows.size
  require rows.change_only(done, offset, size, first, before)
  require differ_only_in(before, after, rows.to[done] + offset, rows.to[done] + offset + size)
  claim rows.change_only(done + 1, offset, size, first, after)
  claim every i in 0..done { rows.to[i] + rows.size <= rows.to[done] }
}
