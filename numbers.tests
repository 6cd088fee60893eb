import ./tests/exact

const integer_kinds: List<Kind> = Kind.all.filter(kind => kind.is_integer())

test "each integer kind holds its own range, and nothing outside it" {
  (kind, lowest, highest): (Kind, i128, i128) = each(
    (Kind.u8, 0, 255),
    (Kind.u16, 0, 65_535),
    (Kind.u32, 0, 4_294_967_295),
    (Kind.u64, 0, 18_446_744_073_709_551_615),
    (Kind.i8, -128, 127),
    (Kind.i16, -32_768, 32_767),
    (Kind.i32, -2_147_483_648, 2_147_483_647),
    (Kind.i64, -9_223_372_036_854_775_808, 9_223_372_036_854_775_807),
  )

  for value in [lowest, highest] {
    expect kind.decode(try kind.encode(:int(value))) == :int(value)
  }

  if kind != :i64 { expect kind.encode(:int(lowest - 1)) is none }
  if kind != :u64 { expect kind.encode(:int(highest + 1)) is none }
}

test Kind.encode {
  :i16, :int(-2)                             => 0xfffe
  :ref, :int(0)                              => none
  :f32, :float(1.5)                          => 0x3fc0_0000
  :f32, :float(0.1)                          => none
  :f32, :float(1e39)                         => none
  :f32, :float(1e-50)                        => none
  :f32, :float(F64.infinity())               => 0x7f80_0000
  :f32, :int(16_777_216)                     => 0x4b80_0000
  :f32, :int(16_777_217)                     => none
  :f64, :int(9_007_199_254_740_993)          => none
  :f64, :int(9_223_372_036_854_775_807)      => none
  :f64, :int(18_446_744_073_709_551_615)     => none
  :f64, :int(-9_223_372_036_854_775_808)     => 0xc3e0_0000_0000_0000
  :u8, :float(7.0)                           => 7
  :u8, :float(-0.0)                          => 0
  :u8, :float(7.5)                           => none
  :u8, :float(-0.5)                          => none
  :u8, :float(256.0)                         => none
  :i64, :float(F64.nan())                    => none
  :i64, :float(9_223_372_036_854_775_808.0)  => none
  :i64, :float(-9_223_372_036_854_775_808.0) => 0x8000_0000_0000_0000
  :u64, :float(18_446_744_073_709_549_568.0) => 0xffff_ffff_ffff_f800
  :u64, :float(18_446_744_073_709_551_616.0) => none
  :u64, :float(F64.infinity())               => none
}

test Kind.encode_product {
  :u8, :int(51), 5                             => 255
  :u8, :int(128), 2                            => none
  :i8, :int(-64), 2                            => 0x80
  :i8, :int(-43), 3                            => none
  :u64, :int(18_446_744_073), 1_000_000_000    => 18_446_744_073_000_000_000
  :u64, :int(18_446_744_074), 1_000_000_000    => none
  :u64, :float(9_007_199_254_740_991.0), 1000  => 9_007_199_254_740_991_000
  :i16, :float(21.5), 10                       => 215
  :i16, :float(21.25), 10                      => none
  :i16, :float(0.1), 10                        => none
  :i16, :float(F64.infinity()), 10             => none
  :f64, :float(0.1), 10                        => none
  :f64, :float(0.1), 2                         => 0x3fc9_9999_9999_999a
  :f64, :float(-0.0), 10                       => 0x8000_0000_0000_0000
  :f64, :float(5e-324), 1000                   => 1000
  :f64, :float(1e308), 2                       => none
  :f64, :int(9_223_372_036_854_775_808), 2     => 0x43f0_0000_0000_0000
  :f32, :float(16_777_215.0), 3                => none
  :f32, :float(F64(F32.max_value())), 2        => none
  :f32, :float(F64(F32.from_bits(1)) / 2.0), 2 => 1
  :f32, :float(-F64.infinity()), 10            => 0xff80_0000
  :ref, :int(0), 2                             => none
}

fn expect_exact_product(value: exact.Real, from: Kind, factor: Factor) {
  number = exact.number_of(value, from)
  for to in Kind.all.filter(kind => kind != :ref) {
    found = to.encode_product(number, factor).map(bits => exact.real_of(bits, to))
    expect found == exact.stored(exact.times(value, factor), to)
  }
}

test "a product at any kind's limits is exact, or is refused" {
  from = each(Kind.i64, Kind.u64, Kind.f64)
  factor = each<Factor>(1, 2, 3, 10, 1000, 1 << 29, 999_999_999, 1_000_000_000)
  for value in exact.edges_of(from) + exact.edges_before_scaling(from, factor) {
    expect_exact_product(value, from, factor)
  }
}

test "any product is exact, or is refused" (raw: u64, factor: Factor) {
  from = each(Kind.i64, Kind.u64, Kind.f64)

  // With fewer bits set, a product is more likely to fit.
  for cut in 0..64 {
    expect_exact_product(exact.real_of((raw >> cut) << cut, from), from, factor)
  }
}

test "a NaN stays a NaN in either float kind" {
  kind = each(Kind.f32, Kind.f64)
  expect kind.decode(try kind.encode(:float(F64.nan()))) is some(:float(value)) and value.is_nan()
}

test "a number that's accepted by another kind converts back unchanged" (raw: u64) {
  for from in Kind.all {
    number = from.decode(raw & from.mask()) else continue
    if number is :float(value) and value.is_nan() { continue }
    for to in Kind.all {
      bits = to.encode(number) else continue
      expect from.decode(try from.encode(try to.decode(bits))) == number
    }
  }
}

test "a cast agrees with decoding and encoding, around every power of two" {
  from = each(integer_kinds)
  to = each(integer_kinds)
  cast = IntegerCast(from, to)
  for power in 0..64 {
    edge = u64(1) << power
    for raw in [edge - 1, edge, ~edge, ~(edge - 1)] {
      bits = raw & from.mask()
      expect cast.apply(bits) == to.encode(try from.decode(bits))
    }
  }
}

test "ordinals are in the numbers' order, with every NaN last" (a: u64, b: u64) {
  kind = each(Kind.all.filter(kind => kind != :ref))
  (x, y) = (a >> (64 - 8 * kind.size), b >> (64 - 8 * kind.size))
  (first, second) = (exact.real_of(x, kind), exact.real_of(y, kind))
  expect exact.real_of(kind.from_ordinal(kind.to_ordinal(x)), kind) == first
  expect exact.rank(first) >= exact.rank(second) or kind.to_ordinal(x) < kind.to_ordinal(y)
}
