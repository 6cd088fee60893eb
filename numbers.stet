// The kinds of field, and how a number is kept in one. A number is stored exactly, or not at all.
// Only `Kind.nearest` rounds, and its answer is just a suggestion for a refusal to make.
//
// A field's "bits" are its little-endian bytes, read as an unsigned number.

pub type Width = Int where 1 <= it <= 8 and it is 1 | 2 | 4 | 8
type Family = unsigned | signed | float | reference

pub table Kind | size: Width | family: Family {
  u8           | 1           | :unsigned
  u16          | 2           | :unsigned
  u32          | 4           | :unsigned
  u64          | 8           | :unsigned
  i8           | 1           | :signed
  i16          | 2           | :signed
  i32          | 4           | :signed
  i64          | 8           | :signed
  f32          | 4           | :float
  f64          | 8           | :float
  ref          | 4           | :reference
}

// Any value of an i64 or a u64.
pub type Integer = i128 where -0x8000_0000_0000_0000 <= it <= 0xffff_ffff_ffff_ffff
pub type Number = int(Integer) | float(F64)

// What a rule may multiply a field's values by.
pub type Factor = Int where 1 <= it <= max_factor

pub const max_factor = 1_000_000_000

Number is Shown {
  fn text(self) -> Text {
    match self {
      :int(value) => "{value}"
      :float(value) => "{value}"
    }
  }
}

internal fn Kind.is_integer(self) -> Bool { @family is :unsigned | :signed }

// Whether every value keeps its bits in the wider kind, with zeros above them.
internal fn Kind.only_gains_zeros(self, wider: Kind) -> Bool {
  @family is :unsigned and wider.is_integer() and wider.size > @size
}

// The bits that a field of this kind has.
internal fn Kind.mask(self) -> u64 { u64.max_value() >> (64 - 8 * @size) }

fn Kind.top_bit(self) -> u64 { u64(1) << (8 * @size - 1) }

fn Kind.sign_bit(self) -> u64 {
  if @family is :signed { @top_bit() } else { 0 }
}

fn Kind.lowest(self) -> i128 { -i128(@sign_bit()) }

fn Kind.highest(self) -> i128 { i128(@mask()) - @sign_bit() }

// Returns the number that a field's bits stand for, or none if the field is a reference.
internal inline fn Kind.decode(self, bits: u64) -> Number? {
  require bits <= @mask()

  match self {
    :ref => none
    :f32 => :float(F64(F32.from_bits(u32(bits))))
    :f64 => :float(F64.from_bits(bits))
    else => :int(if bits > @highest() { i128(bits) - @mask() - 1 } else { i128(bits) })
  }
}

// Returns the bits that stand for exactly this number, or none if the kind has no such bits.
internal fn Kind.encode(self, number: Number) -> u64? {
  match self {
    :ref => none
    :f32 => {
      wide = try exact_float(number)
      narrow = F32(wide)
      if F64(narrow) == wide or wide.is_nan() { u64(narrow.bits()) } else { none }
    }
    :f64 => (try exact_float(number)).bits()
    else => @encode_integer(try exact_integer(number))
  }
}

// The same, for the number times a factor. Only the product has to fit, and only in this kind.
internal fn Kind.encode_product(self, number: Number, factor: Factor) -> u64? {
  if @is_integer() { return @encode_integer(try integer_product(number, factor)) }
  @encode(:float(try float_product(number, factor)))
}

// These two say whether those have any bits, which for an integer kind is quicker than making them.
internal inline fn Kind.holds(self, number: Number) -> Bool {
  if not @is_integer() { return @encode(number) is not none }
  exact_integer(number) is some(value) and @lowest() <= value <= @highest()
}

internal inline fn Kind.holds_product(self, number: Number, factor: Factor) -> Bool {
  if not @is_integer() { return @encode_product(number, factor) is not none }
  integer_product(number, factor) is some(value) and @lowest() <= value <= @highest()
}

// What ordinary rounding makes of a number, for a refusal to suggest. It's none unless that's a
// finite float.
internal fn Kind.nearest(self, number: Number) -> Number? {
  if @family is not :float { return none }
  rounded = match number {
    :int(value) => if self is :f32 { F64(F32(value)) } else { F64(value) }
    :float(value) => if self is :f32 { F64(F32(value)) } else { value }
  }

  if rounded.is_finite() { :float(rounded) } else { none }
}

inline fn Kind.encode_integer(self, value: i128) -> u64? {
  if not @lowest() <= value <= @highest() { return none }
  u64(if value < 0 { value + @mask() + 1 } else { value })
}

// Numbers a field's values from the lowest up, so that they can be compared as u64s. A NaN loses
// its sign, and so comes after infinity.
internal inline fn Kind.to_ordinal(self, bits: u64) -> u64 {
  if @family is not :float { return bits ^ @sign_bit() }
  if bits < @top_bit() or @is_nan(bits) { bits | @top_bit() } else { bits ^ @mask() }
}

internal fn Kind.from_ordinal(self, ordinal: u64) -> u64 {
  if @family is not :float { return ordinal ^ @sign_bit() }
  if ordinal >= @top_bit() { ordinal ^ @top_bit() } else { ordinal ^ @mask() }
}

// Returns the same bits for all that match as numbers, which are 0 and -0.0, and any two NaNs.
internal inline fn Kind.canonical(self, bits: u64) -> u64 {
  if @family is not :float { return bits }
  if @is_nan(bits) { @mask() } else if bits == @top_bit() { 0 } else { bits }
}

// This is only for a float kind. Without its sign, a NaN's bits are above an infinity's.
inline fn Kind.is_nan(self, bits: u64) -> Bool {
  (bits & ~@top_bit()) > if self is :f32 { 0x7f80_0000 } else { 0x7ff0_0000_0000_0000 }
}

const two_to_63 = 9_223_372_036_854_775_808.0

inline fn exact_integer(number: Number) -> i128? {
  match number {
    :int(value) => value
    :float(value) if value.trunc() != value => none

    // `to_int` stops at 2^63. Up to 2^64 the subtraction is exact, and past it `to_int` refuses.
    :float(value) if value >= two_to_63 => i128(try (value - two_to_63).to_int()) + (i128(1) << 63)
    :float(value) => i128(try value.to_int())
  }
}

fn exact_float(number: Number) -> F64? {
  match number {
    :float(value) => value
    :int(value) => if exact_integer(:float(F64(value))) == value { F64(value) } else { none }
  }
}

// Returns none if the product isn't whole, and may if it's too large for any integer kind.
fn integer_product(number: Number, factor: Factor) -> i128? {
  match number {
    :int(value) => value * factor
    :float(value) => {
      // A u64 has more digits than a float, so only the factor's twos are applied to the float.
      // They never round it, and the odd part that's left can't make a fraction whole.
      twos = factor.trailing_zeros()
      (try exact_integer(:float(value * F64(1 << twos)))) * (factor >> twos)
    }
  }
}

// Returns none if the product would be rounded, or would overflow to an infinity.
fn float_product(number: Number, factor: Factor) -> F64? {
  // If an integer has too many digits for a float, so do all its multiples.
  value = try exact_float(number)
  if not value.is_finite() { return value }

  // `mul_add` gives just what the product lost. With a whole factor, that can't underflow to 0.
  product = value * F64(factor)
  if value.mul_add(F64(factor), -product) == 0.0 { product } else { none }
}

// A conversion between two integer kinds, worked out once so that each value takes one comparison.
// The values that both kinds can hold are `lowest` and the `span` values after it.
pub type IntegerCast { pub readonly sign_bit: u64, lowest: u64, span: u64, pub readonly mask: u64 }

pub fn IntegerCast.new(from: Kind, to: Kind) -> IntegerCast {
  require from.is_integer(), to.is_integer()

  lowest = max(from.lowest(), to.lowest())
  highest = min(from.highest(), to.highest())
  IntegerCast {
    sign_bit: from.sign_bit(),
    lowest: u64.wrap(lowest),
    span: u64(highest - lowest),
    mask: to.mask(),
  }
}

// Returns the new field's bits, or none if the value doesn't fit.
pub inline fn IntegerCast.apply(self, bits: u64) -> u64? {
  if @fits(bits) { @extended(bits) & @mask } else { none }
}

// A value that's too low wraps to a large offset.
pub inline fn IntegerCast.fits(self, bits: u64) -> Bool { @extended(bits) -% @lowest <= @span }

// The value in 64-bit two's complement.
inline fn IntegerCast.extended(self, bits: u64) -> u64 { (bits ^ @sign_bit) -% @sign_bit }
