// A u64 as a set of 64 positions, such as the words of a block or some rows of an array.

// Returns a bit for each item, which is set if it passes the test.
pub inline fn which<T>(items: [T], test: fn(T) -> Bool) -> u64 {
  require items.size <= 64

  var found: u64 = 0
  for k, item in items {
    invariant every j in 0..64 {
      if j < k {
        if test(items[j]) returns passes { has_bit(found, j) == passes }
      } else {
        not has_bit(found, j)
      }
    }

    found |= if test(item) { u64(1) << k } else { 0 }
  }

  found
}

// How many bits are set below this position.
pub spec fn rank(bits: u64, position: Int) -> Int {
  require 0 <= position < 64

  (bits & ((u64(1) << position) - 1)).count_ones()
}

// Calls visit with the position of each bit that's set, from the lowest.
pub inline fn each_bit<E>(bits: u64, visit: fn(Int) fails E) fails E {
  var left = bits
  while left != 0 {
    visit(left.trailing_zeros())
    left &= left - 1
  }
}

// What's left of these bits at this position.
pub spec fn is_rest(left: u64, bits: u64, position: Int) -> Bool {
  0 <= position <= 64
    and every k in 0..64 { has_bit(left, k) == (has_bit(bits, k) and k >= position) }
}

pub proof fn lowest_bit(bits: u64) {
  claim if bits == 0 { bits.trailing_zeros() == 64 } else { has_bit(bits, bits.trailing_zeros()) }
  claim every k in 0..64 {
    if k < bits.trailing_zeros() { not has_bit(bits, k) }
  }
}

pub proof fn without_lowest_bit(bits: u64) {
  require bits != 0
  claim every k in 0..64 {
    has_bit(bits & (bits - 1), k) == (has_bit(bits, k) and k != bits.trailing_zeros())
  }

  claim (bits & (bits - 1)).count_ones() == bits.count_ones() - 1
}

pub proof fn rank_counts_the_rest(left: u64, bits: u64, position: Int) {
  require 0 <= position < 64, is_rest(left, bits, position)
  claim rank(bits, position) == bits.count_ones() - left.count_ones()

  prove left == bits & ~((u64(1) << position) - 1) by bits
  prove (bits & ((u64(1) << position) - 1)).count_ones()
        + (bits & ~((u64(1) << position) - 1)).count_ones()
      == bits.count_ones() by {
    cases position
  }
}
