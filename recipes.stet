// Works out how to turn an old row into a new one in as few writes as it can. Most of a row is
// bytes that only move, so those are carried in wide pieces. References, and numbers that change
// kind or are adjusted, are then written over them.
import ./adjustments { Adjustment }
import ./conversions { Change, Conversion }
import ./copies { Original }
import ./layouts { Shape, Slot }
import ./meanings { adding_zeros_converts, bits_at, byte_at, bytes_of_a_field, holds }
import ./memory { Address, Header, object_words, start_of, word_size }
import ./numbers { Kind, Width }
import ./rules { Mapping, Migration, Source, keeps_links_apart }

part proofs/recipes

pub const widest_piece = 32

// Writes `size` bytes, each of which is the old byte masked by `keep`, together with `fill`.
pub data Piece {
  from: Size,
  to: Size,
  size: Size,
  keep: [u8; widest_piece] = [0; widest_piece],
  fill: [u8; widest_piece] = [0; widest_piece],
}

pub data Link { from: Size, to: Size }

// Every byte is written by one of these, padding included. An offset `from` counts from the word
// before the old row, which always exists, and is a record's header.
pub type Writes {
  pub readonly pieces: List<Piece>,
  pub readonly links: List<Link>,
  pub readonly conversions: List<Conversion>,
  pub readonly can_refuse: Bool,
  pub readonly bytes: ProofOnly<List<Byte>>,  // What they leave in each byte.
}
  claim every piece in @pieces { piece.is_within(@bytes.size) }
  claim every at, byte in @bytes { leaves(@pieces, at, byte) }
  claim fill_the_rest(@links, @conversions, @bytes)
  claim @can_refuse or every conversion in @conversions { conversion.change.always_fits() }

// How to convert one old type.
pub data Recipe {
  // The old type's position in the plan's `live_types`, or their count if it isn't one.
  number: u32,

  type_id: u32,
  old_row_size: Size,
  new_row_size: Size,
  record_words: Size,  // The new size of an object with one row.
  record: Writes,      // For the whole of such an object, with its header.
  row: Writes,         // For a row of any other.
  is_verbatim: Bool,   // Whether its rows are copied as they are, with their padding.
}

// The offset in the old heap that each `from` counts from, for one row of an object.
pub inline fn Recipe.row_origin(self, object: Address, row: u32) -> Size {
  start_of(object) + row * @old_row_size
}

// Returns a recipe for each old type that the update keeps.
pub fn recipes_for(before: [Shape], migration: Migration, live_types: [u32]) -> List<Recipe?> {
  proved require migration.is_sound_for(before)
  proved require are_rising(live_types)

  claim are_recipes(result, before, migration), are_numbered(result, live_types)

  List.filled_by(before.size, id => migration.mappings[id].map(mapping => {
    Recipe(before[id], migration.schema.shapes[mapping.type_id], mapping, number_of(id, live_types))
  }))
}

fn number_of(id: Int, live_types: [u32]) -> u32 {
  proved require are_rising(live_types)
  claim every number, live in live_types { (live == id) == (number == result) }

  at = live_types.partition_point(live => live < id)
  u32(if at < live_types.size and live_types[at] == id { at } else { live_types.size })
}

fn Recipe.new(before: Shape, after: Shape, mapping: Mapping, number: u32) -> Recipe {
  proved require keeps_links_apart(after.slots, mapping.sources)
  claim result.is_for(before, after, mapping), result.number == number

  is_verbatim = is_unchanged(before, after, mapping)
  var row = Draft { bytes: List.filled(after.row_size, Byte.fixed(0)) }
  for i, source in mapping.sources {
    // The fields so far have their bytes, and the rest are still blank.
    invariant every j in 0..i {
      has_field(row.bytes, 0, after.slots[j], mapping.sources[j], mapping.adjustment_for(j))
    }

    invariant every j in i..after.slots.size {
      is_blank(row.bytes, after.slots[j].offset, after.slots[j].kind.size)
    }

    invariant if is_verbatim { row.links.is_empty() and row.conversions.is_empty() }

    slot = after.slots[i]
    match source {
      :constant(bits) => row.set_fixed(slot.offset, slot.kind.size, bits)
      :field(field) => row.add_field(field, slot, mapping.adjustment_for(i))
    }
  }

  if is_verbatim { row.set_moved(word_size, 0, after.row_size) }
  record_words = object_words(after.row_size, 1)
  record = row.as_record(Header { type_id: mapping.type_id, rows: 1 }, record_words)
  Recipe {
    number,
    type_id: mapping.type_id,
    old_row_size: before.row_size,
    new_row_size: after.row_size,
    record_words,
    record: record.finish(object_words(before.row_size, 1) * word_size),
    row: row.finish(word_size + before.row_size),
    is_verbatim,
  }
}

fn is_unchanged(before: Shape, after: Shape, mapping: Mapping) -> Bool {
  claim if result {
    before.row_size == after.row_size and every i, slot in after.slots {
      i < mapping.sources.size
        and mapping.adjustment_for(i).is_empty()
        and mapping.sources[i] is :field(field)
        and slot.kind != :ref
        and field.kind == slot.kind
        and field.offset == slot.offset
    }
  }

  for i, slot in after.slots {
    :field(field) = mapping.sources[i] else return false
    if slot.kind is :ref or field.kind != slot.kind or field.offset != slot.offset { return false }
    if not mapping.adjustment_for(i).is_empty() { return false }
  }

  before.slots.size == after.slots.size and before.row_size == after.row_size
}

// What goes in one new byte: the old one at an offset, a constant, or whatever is written later.
pub type Byte = moved(Size) | fixed(u8) | later(ProofOnly<Part>)

// One byte of what the field at the offset `from` becomes.
pub spec data Part { from: Int, old_kind: Kind, kind: Kind, adjustment: Adjustment, index: Int }

type Draft { bytes: List<Byte>, links: List<Link> = [], conversions: List<Conversion> = [] }

fn Draft.set_fixed(edit self, to: Size, size: Width, bits: u64) {
  claim identical(@links, old @links), identical(@conversions, old @conversions)
  claim differ_only_in(old @bytes, @bytes, to, size), is_constant(@bytes, to, size, bits)

  for i in 0..size { @bytes[to + i] = :fixed(u8.wrap(bits >> (8 * i))) }
}

fn Draft.set_moved(edit self, from: Size, to: Size, size: Size) {
  claim identical(@links, old @links), identical(@conversions, old @conversions)
  claim differ_only_in(old @bytes, @bytes, to, size)
  claim every at in to..to + size {
    at < @bytes.size and @bytes[at] is :moved(found) and found == from + at - to
  }

  for i in 0..size { @bytes[to + i] = :moved(from + i) }
}

fn Draft.add_field(edit self, field: Slot, slot: Slot, adjustment: Adjustment) {
  proved require (field.kind is :ref) == (slot.kind is :ref)
  proved require is_blank(@bytes, slot.offset, slot.kind.size),
    fill_the_rest(@links, @conversions, @bytes)
  claim differ_only_in(old @bytes, @bytes, slot.offset, slot.kind.size)
  claim has_field(@bytes, 0, slot, :field(field), adjustment),
    fill_the_rest(@links, @conversions, @bytes)
  claim every conversion in @conversions {
    is_of(conversion, field, slot, adjustment)
      or any other in old @conversions { identical(other, conversion) }
  }

  claim if only_moves(field.kind, slot.kind, adjustment) {
    identical(@links, old @links) and identical(@conversions, old @conversions)
  }

  from = word_size + field.offset
  to = slot.offset
  if field.kind is :ref {
    @links.push(Link { from, to })
  } else if adjustment.is_empty()
      and (field.kind == slot.kind or field.kind.only_gains_zeros(slot.kind)) {
    @set_moved(from, to, field.kind.size)
    return
  } else {
    change = Change(field.kind, slot.kind, adjustment.factor())
    @conversions.push(Conversion { from, to, field, kind: slot.kind, change, adjustment })
  }

  for index in 0..slot.kind.size {
    @bytes[to + index] =
      :later(proof_only(Part { from, old_kind: field.kind, kind: slot.kind, adjustment, index }))
  }
}

// Puts a header before a row, and padding after it.
fn Draft.as_record(self, header: Header, words: Size) -> Draft {
  proved require fill_the_rest(@links, @conversions, @bytes), 8 + @bytes.size <= 8 * words
  claim result.bytes.size == 8 * words,
    fill_the_rest(result.links, result.conversions, result.bytes)
  claim is_constant(result.bytes, 0, 8, header.bits())
  claim every at, byte in @bytes { identical(result.bytes[8 + at], byte) }

  var record = Draft {
    bytes: List.filled(word_size, Byte.fixed(0)) + @bytes,
    links: @links.map(link => Link { ..link, to: word_size + link.to }),
    conversions: @conversions.map(conversion => Conversion {
      ..conversion,
      to: word_size + conversion.to,
    }),
  }

  record.set_fixed(0, word_size, header.bits())
  record.bytes.grow_to(words * word_size, :fixed(0))
  record
}

// Covers the bytes with pieces, none of which reads past the offset `readable`.
fn Draft.finish(take self, readable: Size) -> Writes {
  proved require fill_the_rest(@links, @conversions, @bytes)
  claim identical(result.bytes, @bytes), identical(result.conversions, @conversions)

  var pieces = List<Piece>(), done = 0
  while @bytes[done..].find_where(byte => byte is not :later(_)) is some(skipped) {
    // A piece may write over bytes before `done`, but only with what they should get.
    invariant done <= @bytes.size and every at in 0..done { leaves(pieces, at, @bytes[at]) }

    done += skipped
    (piece, end) = best_piece(@bytes, done, readable)
    pieces.push(piece)
    done = end
  }

  can_refuse = @conversions.any(conversion => not conversion.change.always_fits())
  Writes {
    pieces,
    links: take @links,
    conversions: take @conversions,
    can_refuse,
    bytes: proof_only(@bytes),
  }
}

// Returns the narrowest of the pieces that get furthest from `next`, and where it stops being
// right. The pieces after it write over the rest.
fn best_piece(bytes: [Byte], next: Size, readable: Size) -> (Piece, Size) {
  claim result.0.is_within(bytes.size)
    and result.0.to <= next < result.1 <= result.0.to + result.0.size
  claim every at in result.0.to..result.1 { result.0.writes(at, bytes[at]) }

  var best = Piece { from: 0, to: next, size: 0 }, best_end = next
  for size in [1, 2, 4, 8, 16, widest_piece] {
    invariant best_end >= next and is_blank_piece(best)
    invariant best_end == next
      or best.is_within(bytes.size)
        and best.to <= next
        and best_end <= best.to + best.size
        and share_a_shift(bytes, best.to, best_end, best.from - best.to)

    if size > min(bytes.size, readable) { break }

    // Near the end of either row, a piece starts early, and writes some bytes again.
    var to = min(next, bytes.size - size)
    shift = shift_of(bytes[..to + size], next) else shift_of(bytes[..next], to) else -to
    to = min(to, readable - size - shift)
    if to < 0 or to + shift < 0 { continue }

    var end = to
    while end < to + size and not (bytes[end] is :moved(at) and at != end + shift) { end += 1 }

    if end > best_end {
      (best, best_end) = (Piece { from: to + shift, to, size }, end)
    }
  }

  if best_end == next { panic("a piece of one byte always gets further") }
  for i, byte in bytes[best.to..best_end] {
    match byte {
      :moved(_) => best.keep[i] = 0xff
      :fixed(value) => best.fill[i] = value
      :later(_) => {}
    }
  }

  (best, best_end)
}

// How far away the first moved byte from `start` on comes from.
fn shift_of(bytes: [Byte], start: Size) -> Int? {
  for to in start..bytes.size {
    if bytes[to] is :moved(from) { return from - to }
  }

  none
}
