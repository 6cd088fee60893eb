// Why a block's digits add up to its objects' sizes.
part of forwarding

spec fn ones_before(plane: u32, digit: Int) -> Int {
  require 0 <= digit < 32

  (plane & ((u32(1) << digit) - 1)).count_ones()
}

spec fn digit_sum(low: u64, fours: u32, end: Int) -> Int {
  require 0 <= end < 32

  ones_before(u32.wrap(low), end)
    + 2 * ones_before(u32(low >> 32), end)
    + 4 * ones_before(fours, end)
}

spec fn is_clear_from(low: u64, fours: u32, digit: Int) -> Bool {
  require 0 <= digit < 32

  (u32.wrap(low) | u32(low >> 32) | fours) >> digit == 0
}

proof fn adding_bits(plane: u32, bits: u32, digit: Int, end: Int) {
  require 0 <= digit <= end < 32, plane >> digit == 0, bits >> (end - digit) == 0
  claim (plane | (bits <<% digit)) >> end == 0
  claim ones_before(plane | (bits <<% digit), end) == ones_before(plane, digit) + bits.count_ones()
  claim every earlier in 0..=digit {
    ones_before(plane | (bits <<% digit), earlier) == ones_before(plane, earlier)
  }

  prove (plane | (bits <<% digit)).count_ones() == plane.count_ones() + bits.count_ones()

  prove every earlier in 0..32 {
    if earlier <= digit {
      (plane | (bits <<% digit)) & ((u32(1) << earlier) - 1) == plane & ((u32(1) << earlier) - 1)
    }
  } by bits
}

proof fn adding_digits(low: u64, fours: u32, spread: Spread, digit: Int, end: Int) {
  require 0 <= digit, digit + spread.digits <= end < 32, is_clear_from(low, fours, digit)
  require is_clear_from(spread.low, spread.fours, spread.digits)

  spec new_low = low | (spread.low <<% digit)
  spec new_fours = fours | (spread.fours <<% digit)
  claim is_clear_from(new_low, new_fours, end), new_fours != listed_mark, fours != listed_mark
  claim digit_sum(new_low, new_fours, end)
    == digit_sum(low, fours, digit)
      + u32.wrap(spread.low).count_ones()
      + 2 * u32(spread.low >> 32).count_ones()
      + 4 * spread.fours.count_ones()
  claim every earlier in 0..=digit {
    digit_sum(new_low, new_fours, earlier) == digit_sum(low, fours, earlier)
  }

  prove is_clear_from(spread.low, spread.fours, end - digit) by bits
  prove u32.wrap(new_low) == u32.wrap(low) | (u32.wrap(spread.low) <<% digit) by bits
  prove u32(new_low >> 32) == u32(low >> 32) | (u32(spread.low >> 32) <<% digit) by bits
  adding_bits(u32.wrap(low), u32.wrap(spread.low), digit, end)
  adding_bits(u32(low >> 32), u32(spread.low >> 32), digit, end)
  adding_bits(fours, spread.fours, digit, end)
}
