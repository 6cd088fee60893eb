// What a field's bytes mean, for claims to use. Integers are stated against the textbook ranges and
// two's complement, and share nothing with the code that they judge.
import ./adjustments { Adjustment }
import ./numbers { Factor, IntegerCast, Kind }

// How many values an integer kind has. It's 0 for the other kinds.
pub spec fn value_count(kind: Kind) -> Int {
  match kind {
    :u8 | :i8 => 256
    :u16 | :i16 => 65_536
    :u32 | :i32 => 4_294_967_296
    :u64 | :i64 => 4_294_967_296 * 4_294_967_296
    :f32 | :f64 | :ref => 0
  }
}

spec fn is_signed(kind: Kind) -> Bool { kind is :i8 | :i16 | :i32 | :i64 }

pub spec fn fits(kind: Kind, value: Int) -> Bool {
  if is_signed(kind) {
    -value_count(kind) <= 2 * value < value_count(kind)
  } else {
    0 <= value < value_count(kind)
  }
}

pub spec fn meaning(kind: Kind, bits: Int) -> Int {
  if is_signed(kind) and 2 * bits >= value_count(kind) { bits - value_count(kind) } else { bits }
}

spec fn bits_for(kind: Kind, value: Int) -> u64? {
  if not fits(kind, value) { return none }
  u64.of(if value < 0 { value + value_count(kind) } else { value })
}

// The bits that a number has in its new kind, or none if it doesn't fit. To or from a float, that's
// whatever `decode` and `encode` say, which is only tested.
pub spec fn converted(from: Kind, to: Kind, bits: u64) -> u64? {
  opaque

  if from == to { return bits }
  if value_count(from) == 0 or value_count(to) == 0 { return through_a_number(from, to, bits) }
  bits_for(to, meaning(from, bits))
}

// The same, for the number times a factor. Where a float is involved, it's what `encode_product`
// says.
pub spec fn scaled(from: Kind, to: Kind, factor: Factor, bits: u64) -> u64? {
  opaque

  claim if factor == 1 { result == converted(from, to, bits) }

  if factor == 1 { return converted(from, to, bits) }
  if value_count(from) == 0 or value_count(to) == 0 {
    return through_a_product(from, to, factor, bits)
  }

  bits_for(to, meaning(from, bits) * factor)
}

// The same, for a field that has this adjustment.
pub spec fn updated(from: Kind, to: Kind, adjustment: Adjustment, bits: u64) -> u64? {
  opaque

  claim if adjustment.is_empty() { result == converted(from, to, bits) }

  adjustment.replacement(from.canonical(bits)) else scaled(from, to, adjustment.factor(), bits)
}

pub fn through_a_number(from: Kind, to: Kind, bits: u64) -> u64? {
  if bits > from.mask() { none } else { to.encode(try from.decode(bits)) }
}

pub fn through_a_product(from: Kind, to: Kind, factor: Factor, bits: u64) -> u64? {
  if bits > from.mask() { none } else { to.encode_product(try from.decode(bits), factor) }
}

pub spec fn byte_at(bytes: [u8], at: Int) -> u8 {
  if 0 <= at < bytes.size { bytes[at] } else { 0 }
}

// The little-endian number in `size` bytes.
pub spec fn bits_at(bytes: [u8], at: Int, size: Int) -> u64 {
  opaque

  word_of(
    byte_at(bytes, at),
    if size > 1 { byte_at(bytes, at + 1) } else { 0 },
    if size > 2 { byte_at(bytes, at + 2) } else { 0 },
    if size > 3 { byte_at(bytes, at + 3) } else { 0 },
    if size > 4 { byte_at(bytes, at + 4) } else { 0 },
    if size > 5 { byte_at(bytes, at + 5) } else { 0 },
    if size > 6 { byte_at(bytes, at + 6) } else { 0 },
    if size > 7 { byte_at(bytes, at + 7) } else { 0 },
  )
}

spec fn word_of(a: u8, b: u8, c: u8, d: u8, e: u8, f: u8, g: u8, h: u8) -> u64 {
  u64(a)
    | (u64(b) << 8)
    | (u64(c) << 16)
    | (u64(d) << 24)
    | (u64(e) << 32)
    | (u64(f) << 40)
    | (u64(g) << 48)
    | (u64(h) << 56)
}

// Whether `size` bytes are the low ones of these bits.
pub spec fn holds(bytes: [u8], at: Int, size: Int, bits: u64) -> Bool {
  0 <= at <= bytes.size - size
    and size <= 8
    and every k in 0..size { bytes[at + k] == byte_of(bits, k) }
}

pub proof fn bytes_of_a_field(bytes: [u8], at: Int, size: Int) {
  require 1 <= size <= 8
  claim every k in 0..8 {
    byte_of(bits_at(bytes, at, size), k) == if k < size { byte_at(bytes, at + k) } else { 0 }
  }
}

pub proof fn a_field_fits_its_kind(bytes: [u8], at: Int, kind: Kind) {
  claim bits_at(bytes, at, kind.size) <= kind.mask()
}

pub proof fn loading_four_bytes(bytes: [u8], at: Int) {
  require 0 <= at <= bytes.size - 4
  claim bytes.load_le32(at) == bits_at(bytes, at, 4)
}

pub proof fn casting_converts(from: Kind, to: Kind, bits: u64) {
  require from.is_integer(), to.is_integer(), from != to, bits <= from.mask()
  claim IntegerCast(from, to).apply(bits) == converted(from, to, bits)

  a_cast_never_truncates(from, to, bits)
}

pub proof fn adding_zeros_converts(from: Kind, to: Kind, bits: u64) {
  require from == to or from.only_gains_zeros(to), bits <= from.mask()
  claim converted(from, to, bits) == bits
}

// Changing a field's integer kind keeps its value, and is refused exactly when it doesn't fit.
pub proof fn a_cast_never_truncates(from: Kind, to: Kind, bits: u64) {
  require value_count(to) > 0, bits < value_count(from)

  claim match IntegerCast(from, to).apply(bits) {
    some(cast) => cast < value_count(to) and meaning(to, cast) == meaning(from, bits)
    none => not fits(to, meaning(from, bits))
  } by {
    cast = IntegerCast(from, to)
    prove Int(bits ^ cast.sign_bit) - cast.sign_bit == meaning(from, bits)
    extended = (bits ^ cast.sign_bit) -% cast.sign_bit
    prove (extended & cast.mask) == extended % value_count(to) by { cases to }
  }
}
