// Works out how to turn an old row into a new one in as few steps as it can. Most of a row is bytes
// that only move, so those are carried in wide pieces. References and numbers that change kind are
// then written over them.
import ./layouts { Shape, Slot }
import ./meanings { casting_converts, converted }
import ./memory { Header, object_words, word_size }
import ./numbers { IntegerCast, Kind, Number, Width }
import ./rules { Mapping, Migration }

part proofs/recipes

pub const widest_piece = 32

// Writes `size` bytes, each of which is the old byte masked by `keep`, together with `fill`.
pub data Piece {
  from: Size,
  to: Size,
  size: Size,
  keep: [u8; widest_piece] = [0; widest_piece],
  fill: [u8; widest_piece] = [0; widest_piece],
}

pub data Link { from: Size, to: Size }

pub type Change =
  | cast(IntegerCast)
  | widen_float
  | convert  // Any other change to or from a float.

pub spec fn Change.is_between(self, from: Kind, to: Kind) -> Bool {
  match self {
    :cast(cast) => from.is_integer() and to.is_integer() and cast == IntegerCast(from, to)
    :widen_float => from is :f32 and to is :f64
    :convert => not (from.is_integer() and to.is_integer())
  }
}

// A number whose kind changes.
pub data Conversion { from: Size, to: Size, field: Slot, kind: Kind, change: Change }

// Every byte is written by one of these, padding included. An offset `from` counts from the word
// before the old row, which always exists, and is a record's header.
pub data Steps { pieces: List<Piece>, links: List<Link>, conversions: List<Conversion> }

// How to convert one old type.
pub data Recipe {
  type_id: u32,
  old_row_size: Size,
  new_row_size: Size,
  record_words: Size,  // The new size of an object with one row.
  record: Steps,       // For the whole of such an object, with its header.
  row: Steps,          // For a row of any other.
  is_verbatim: Bool,   // Whether its rows are copied as they are, with their padding.
}

// Returns a recipe for each old type that the update keeps.
pub fn recipes_for(before: [Shape], migration: Migration) -> List<Recipe?> {
  List.filled_by(before.size, id => migration.mappings[id].map(mapping => {
    Recipe(before[id], migration.schema.shapes[mapping.type_id], mapping)
  }))
}

fn Recipe.new(before: Shape, after: Shape, mapping: Mapping) -> Recipe {
  is_verbatim = is_unchanged(before, after, mapping)
  var row = Draft { bytes: List.filled(after.row_size, Byte.fixed(0)) }
  for i, source in mapping.sources {
    slot = after.slots[i]
    match source {
      :constant(bits) => row.set_fixed(slot.offset, bits.le_bytes()[..slot.kind.size])
      :field(field) => row.add_field(field, slot)
    }
  }

  if is_verbatim { row.set_moved(word_size, 0, after.row_size) }
  record_words = object_words(after.row_size, 1)
  record = row.as_record(Header { type_id: mapping.type_id, rows: 1 }, record_words)
  Recipe {
    type_id: mapping.type_id,
    old_row_size: before.row_size,
    new_row_size: after.row_size,
    record_words,
    record: record.finish(object_words(before.row_size, 1) * word_size),
    row: row.finish(word_size + before.row_size),
    is_verbatim,
  }
}

fn is_unchanged(before: Shape, after: Shape, mapping: Mapping) -> Bool {
  for i, slot in after.slots {
    :field(field) = mapping.sources[i] else return false
    if slot.kind is :ref or field.kind != slot.kind or field.offset != slot.offset { return false }
  }

  before.slots.size == after.slots.size
}

// What goes in one new byte: the old one at an offset, a constant, or whatever a later step writes.
type Byte = moved(Size) | fixed(u8) | later

type Draft { bytes: List<Byte>, links: List<Link> = [], conversions: List<Conversion> = [] }

fn Draft.set_fixed(edit self, to: Size, values: [u8]) {
  for i, value in values { @bytes[to + i] = :fixed(value) }
}

fn Draft.set_moved(edit self, from: Size, to: Size, size: Size) {
  for i in 0..size { @bytes[to + i] = :moved(from + i) }
}

fn Draft.add_field(edit self, field: Slot, slot: Slot) {
  from = word_size + field.offset
  to = slot.offset
  if field.kind is :ref {
    @links.push(Link { from, to })
  } else if field.kind == slot.kind or field.kind.only_gains_zeros(slot.kind) {
    @set_moved(from, to, field.kind.size)
    return
  } else {
    change = change_between(field.kind, slot.kind)
    @conversions.push(Conversion { from, to, field, kind: slot.kind, change })
  }

  @bytes[to..to + slot.kind.size].fill(:later)
}

fn change_between(from: Kind, to: Kind) -> Change {
  claim result.is_between(from, to)

  if from is :f32 and to is :f64 { return :widen_float }
  if from.is_integer() and to.is_integer() { :cast(IntegerCast(from, to)) } else { :convert }
}

// Puts a header before a row, and padding after it.
fn Draft.as_record(self, header: Header, words: Size) -> Draft {
  var record = Draft {
    bytes: List.filled(word_size, Byte.later) + @bytes,
    links: @links.map(link => Link { ..link, to: word_size + link.to }),
    conversions: @conversions.map(step => Conversion { ..step, to: word_size + step.to }),
  }

  record.set_fixed(0, header.bits().le_bytes())
  record.bytes.grow_to(words * word_size, :fixed(0))
  record
}

// Covers the bytes with pieces, none of which reads past the offset `readable`.
fn Draft.finish(take self, readable: Size) -> Steps {
  var pieces = List<Piece>(), done = 0
  while @bytes[done..].find_where(byte => byte is not :later) is some(skipped) {
    done += skipped
    (piece, end) = best_piece(@bytes, done, readable)
    pieces.push(piece)
    done = end
  }

  Steps { pieces, links: take @links, conversions: take @conversions }
}

// Returns the narrowest of the pieces that get furthest from `next`, and where it stops being
// right. The pieces after it write over the rest.
fn best_piece(bytes: [Byte], next: Size, readable: Size) -> (Piece, Size) {
  var best = Piece { from: 0, to: next, size: 0 }, best_end = next
  for size in [1, 2, 4, 8, 16, widest_piece] {
    if size > min(bytes.size, readable) { break }

    // Near the end of either row, a piece starts early, and writes some bytes again.
    var to = min(next, bytes.size - size)
    shift = shift_of(bytes[..to + size], next) else shift_of(bytes[..next], to) else -to
    to = min(to, readable - size - shift)
    if to < 0 or to + shift < 0 { continue }

    var end = to
    while end < to + size and not (bytes[end] is :moved(at) and at != end + shift) { end += 1 }
    if end > best_end {
      (best, best_end) = (Piece { from: to + shift, to, size }, end)
    }
  }

  for i, byte in bytes[best.to..best_end] {
    match byte {
      :moved(_) => best.keep[i] = 0xff
      :fixed(value) => best.fill[i] = value
      :later => {}
    }
  }

  (best, best_end)
}

// How far away the first moved byte from `start` on comes from.
fn shift_of(bytes: [Byte], start: Size) -> Int? {
  for to in start..bytes.size {
    if bytes[to] is :moved(from) { return from - to }
  }

  none
}

// Returns the new field's bits, or none if the value doesn't fit.
pub fn Conversion.apply(self, bits: u64) -> u64? {
  claim if @change.is_between(@field.kind, @kind)
      and @field.kind != @kind
      and bits <= @field.kind.mask() {
    result == converted(@field.kind, @kind, bits)
  }

  proof if @change is :cast(_)
      and @change.is_between(@field.kind, @kind)
      and @field.kind != @kind
      and bits <= @field.kind.mask() {
    casting_converts(@field.kind, @kind, bits)
  }

  match @change {
    :cast(cast) => cast.apply(bits)
    :widen_float => widen_float(bits)
    :convert => @kind.encode(@value_of(bits))
  }
}

pub inline fn widen_float(bits: u64) -> u64 { F64(F32.from_bits(u32(bits))).bits() }

pub fn Conversion.value_of(self, bits: u64) -> Number {
  @field.kind.decode(bits) else panic("no rule converts a reference")
}
