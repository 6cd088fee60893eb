// Numbers as the tests judge them. This is written from IEEE 754 and two's complement in integer
// arithmetic, so it shares no float operation with the package, or with the processor.
import heapshift { Kind, Number }

pub const number_kinds: List<Kind> = Kind.all.filter(kind => kind != :ref)

// The number `odd * 2^exponent`. Zero has 0 for both, and can be negative.
pub data Finite { is_negative: Bool, odd: i128, exponent: Int }

// An infinity says whether it's negative.
pub type Real = finite(Finite) | infinity(Bool) | nan

pub fn scaled(is_negative: Bool, magnitude: i128, exponent: Int) -> Real {
  var finite = Finite { is_negative, odd: magnitude, exponent }
  if magnitude == 0 { finite.exponent = 0 }
  while finite.odd != 0 and finite.odd % 2 == 0 {
    finite.odd /= 2
    finite.exponent += 1
  }

  :finite(finite)
}

pub fn whole(value: i128) -> Real { scaled(value < 0, value.abs(), 0) }

pub fn times(real: Real, factor: Int) -> Real {
  :finite(Finite { is_negative, odd, exponent }) = real else return real
  scaled(is_negative, odd * factor, exponent)
}

type Format = unsigned(Int) | signed(Int) | float(FloatFormat)

// How many bits a float has for each of these.
type FloatFormat { exponent: Int, fraction: Int }

table format_of(kind: Kind) -> Format {
  :u8          => :unsigned(8)
  :u16         => :unsigned(16)
  :u32 or :ref => :unsigned(32)
  :u64         => :unsigned(64)
  :i8          => :signed(8)
  :i16         => :signed(16)
  :i32         => :signed(32)
  :i64         => :signed(64)
  :f32         => :float(FloatFormat { exponent: 8, fraction: 23 })
  :f64         => :float(FloatFormat { exponent: 11, fraction: 52 })
}

pub fn size_of(kind: Kind) -> Int {
  match format_of(kind) {
    :unsigned(bits) | :signed(bits) => bits / 8
    :float(format) => (1 + format.exponent + format.fraction) / 8
  }
}

fn two_to(power: Int) -> i128 { i128(1) << power }

fn digits_in(magnitude: i128) -> Int {
  var digits = 0
  while two_to(digits) <= magnitude { digits += 1 }
  digits
}

// The exponent field of an infinity or a NaN.
fn FloatFormat.special(self) -> Int { (1 << @exponent) - 1 }

// The exponent of the smallest subnormal.
fn FloatFormat.lowest(self) -> Int { 2 - (1 << (@exponent - 1)) - @fraction }

fn FloatFormat.pack(self, is_negative: Bool, field: Int, fraction: i128) -> u64 {
  u64((i128(Int(is_negative)) * two_to(@exponent) + field) * two_to(@fraction) + fraction)
}

fn FloatFormat.bits_of(self, real: Real) -> u64? {
  match real {
    :nan => @pack(false, @special(), two_to(@fraction - 1))
    :infinity(is_negative) => @pack(is_negative, @special(), 0)
    :finite(Finite { is_negative, odd, exponent }) => {
      if odd == 0 { return @pack(is_negative, 0, 0) }

      // This is the exponent of the float's last bit.
      last = max(exponent + digits_in(odd) - 1 - @fraction, @lowest())
      if exponent < last { return none }
      significand = odd * two_to(exponent - last)
      if significand < two_to(@fraction) { return @pack(is_negative, 0, significand) }
      field = last - @lowest() + 1
      if field >= @special() { return none }
      @pack(is_negative, field, significand - two_to(@fraction))
    }
  }
}

fn FloatFormat.real_of(self, bits: i128) -> Real {
  fraction = bits % two_to(@fraction)
  field = Int(bits / two_to(@fraction) % two_to(@exponent))
  is_negative = bits >= two_to(@fraction + @exponent)
  if field == @special() {
    return if fraction == 0 { :infinity(is_negative) } else { :nan }
  }

  if field == 0 { return scaled(is_negative, fraction, @lowest()) }
  scaled(is_negative, two_to(@fraction) + fraction, @lowest() + field - 1)
}

// Returns none for a number that isn't whole, or that's far too large for any integer kind.
fn integer_of(real: Real) -> i128? {
  :finite(Finite { is_negative, odd, exponent }) = real else return none
  if exponent < 0 or exponent + digits_in(odd) > 100 { return none }
  odd * two_to(exponent) * if is_negative { -1 } else { 1 }
}

// Returns the bits that a field has for exactly this number, if it has any.
pub fn bits_of(real: Real, kind: Kind) -> u64? {
  (lowest, width) = match format_of(kind) {
    :float(format) => return format.bits_of(real)
    :unsigned(width) => (i128(0), width)
    :signed(width) => (-two_to(width - 1), width)
  }

  value = try integer_of(real)
  if not lowest <= value < lowest + two_to(width) { return none }
  u64((value + two_to(width)) % two_to(width))
}

pub fn real_of(bits: u64, kind: Kind) -> Real {
  match format_of(kind) {
    :float(format) => format.real_of(i128(bits))
    :signed(width) if bits >= two_to(width - 1) => whole(i128(bits) - two_to(width))
    else => whole(i128(bits))
  }
}

// Returns a number as a field would hold it, which only changes -0 in an integer kind.
pub fn stored(real: Real, kind: Kind) -> Real? { real_of(try bits_of(real, kind), kind) }

// Rounds a finite number to a float kind, with ties to even. Returns none for an integer kind, or
// if that would make an infinity.
pub fn rounded(real: Real, kind: Kind) -> Real? {
  :float(format) = format_of(kind) else return none
  :finite(Finite { is_negative, odd, exponent }) = real else return none
  last = max(exponent + digits_in(odd) - 1 - format.fraction, format.lowest())
  if last <= exponent { return stored(real, kind) }
  if last > exponent + digits_in(odd) { return scaled(is_negative, 0, 0) }
  unit = two_to(last - exponent)
  (kept, lost) = (odd / unit, odd % unit)
  goes_up = 2 * lost > unit or 2 * lost == unit and kept % 2 == 1
  stored(scaled(is_negative, kept + Int(goes_up), last), kind)
}

// Returns a number that the kind holds, as the package would give it.
pub fn number_of(real: Real, kind: Kind) -> Number {
  if format_of(kind) is :float(_) {
    :float(F64.from_bits(bits_of(real, :f64) else panic("an f64 holds every float")))
  } else {
    :int(integer_of(real) else panic("an integer kind held it"))
  }
}

pub fn value_of(number: Number) -> Real {
  match number {
    :int(value) => whole(value)
    :float(value) => real_of(value.bits(), :f64)
  }
}

// Unlike `==`, this tells -0.0 from 0.0, and takes a NaN to be the same as a NaN.
pub fn is_same(a: Number, b: Number) -> Bool {
  (a is :int(_)) == (b is :int(_)) and value_of(a) == value_of(b)
}

// Two numbers match if this makes them the same.
pub fn without_signed_zero(real: Real) -> Real {
  if real is :finite(Finite { odd: 0, .. }) { whole(0) } else { real }
}

// A key that sorts numbers from the lowest, with a NaN last. It goes by the sign, then by the place
// of the first digit, and then by the digits.
pub fn rank(real: Real) -> (Int, Int, i128) {
  match real {
    :nan => (3, 0, 0)
    :infinity(is_negative) => (if is_negative { -2 } else { 2 }, 0, 0)
    :finite(Finite { is_negative, odd, exponent }) => {
      sign = if odd == 0 { 0 } else if is_negative { -1 } else { 1 }
      digits = digits_in(odd)
      (sign, sign * (exponent + digits), sign * odd * two_to(64 - digits))
    }
  }
}

// The numbers on either side of each kind's limits, with both signs.
pub const edges: List<Real> = list_edges()

fn list_edges() -> List<Real> {
  var reals: List<Real> = [:nan]
  for is_negative in [false, true] {
    reals.push(:infinity(is_negative))
    for power in [0, 7, 8, 15, 16, 24, 31, 32, 53, 63, 64] {
      for step in [-1, 0, 1] { reals.push(scaled(is_negative, two_to(power) + step, 0)) }
      if power < 53 { reals.push(scaled(is_negative, two_to(power + 1) - 1, -1)) }
    }

    // These have the fewest and the most digits that a float can, with their first digit at the
    // ends of the subnormals, the integers and the finite floats.
    for top in [-1074, -1023, -1022, -150, -149, -127, -126, -1, 62, 63, 64, 127, 128, 1023] {
      for digits in [1, 23, 24, 25, 52, 53] {
        reals.push_unique(scaled(is_negative, two_to(digits) - 1, top + 1 - digits))
      }
    }
  }

  reals
}

pub fn edges_of(kind: Kind) -> List<Real> { edges.filter(real => stored(real, kind) == real) }

// The numbers of this kind whose products are nearest to the edges, on either side.
pub fn edges_before_scaling(kind: Kind, factor: Int) -> List<Real> {
  var reals = Set<Real>()
  for edge in edges {
    :finite(Finite { is_negative, odd, exponent }) = edge else continue
    if odd == 0 { continue }

    // The quotient is cut to a whole number, and to about as many digits as each float has.
    size = digits_in(odd) - digits_in(factor)
    for shift in [exponent, 23 - size, 52 - size] {
      if not -100 < shift < 100 - digits_in(odd) { continue }
      quotient = odd * two_to(max(shift, 0)) / (factor * two_to(max(-shift, 0)))
      for step in [0, 1] {
        reals.add(scaled(is_negative, quotient + step, exponent - shift))
      }
    }
  }

  reals.filter(real => stored(real, kind) == real).keys()
}
