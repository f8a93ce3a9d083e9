// Scales a whole number by a fraction, and finds the numbers that scale into a range.

import ./value { Test, Value, passes }

pub type Multiplier = Int where it != 0
pub type Divisor = Int where it >= 1

pub data Scale { multiplier: Multiplier, divisor: Divisor, rounding: Round }

// No product of two Ints is further from 0 than this.
const largest_product: i128 = 1 << 126

// Returns none if the result doesn't fit in an Int.
pub fn Scale.apply(self, number: Int) -> Int? {
  claim if result is some(answer) {
    answer == scaled(self, number)
  } else {
    not fits(scaled(self, number))
  }

  Int.of((i128(number) * @multiplier).div_round(@divisor, @rounding) else never)
}

// Returns a test for the numbers that scale to something from `low` to `high`. An open end stays
// open, so that a number that overflows there is reported by its conversion, and not passed over.
pub fn preimage(scale: Scale, low: Int, high: Int) -> Test {
  claim every found: Value? {
    if passes(result, found) { found is some(:whole(_)) }
  }

  claim every number: Int {
    if fits(scaled(scale, number)) {
      passes(result, Value.whole(number)) == (low <= scaled(scale, number) <= high)
    }
  }

  claim every number: Int {
    answer = scaled(scale, number)
    if not fits(answer) {
      passes(result, Value.whole(number))
        == if answer > 0 { high == Int.max_value() } else { low == Int.min_value() }
    }
  }

  first = if low == Int.min_value() {
    -largest_product
  } else {
    least_dividend(low, scale.divisor, scale.rounding)
  }

  last = if high == Int.max_value() {
    largest_product
  } else {
    least_dividend(i128(high) + 1, scale.divisor, scale.rounding) - 1
  }

  multiplier = i128(scale.multiplier)
  if multiplier > 0 {
    products_between(multiplier, first, last)
  } else {
    products_between(-multiplier, -last, -first)
  }
}

// Returns the least number whose rounded quotient is at least `target`.
fn least_dividend(target: i128, divisor: Divisor, rounding: Round) -> i128 {
  claim every dividend: i128 {
    (rounded(dividend, divisor, rounding) >= target) == (dividend >= result)
  }

  // The quotients just below the target reach it by moving away from 0 if it's positive.
  is_positive = target > 0
  any_fraction = divisor - 1
  with_tie = divisor / 2
  without_tie = (divisor - 1) / 2
  reach = match rounding {
    :floor => 0
    :ceiling => any_fraction
    :up => if is_positive { any_fraction } else { 0 }
    :down => if is_positive { 0 } else { any_fraction }
    :half_up => if is_positive { with_tie } else { without_tie }
    :half_down => if is_positive { without_tie } else { with_tie }
    :half_even => if target % 2 == 0 { with_tie } else { without_tie }
  }

  target * divisor - reach
}

// Returns a test for the numbers whose product with `multiplier` is from `first` to `last`.
fn products_between(multiplier: i128, first: i128, last: i128) -> Test {
  require multiplier > 0
  claim every found: Value? {
    passes(result, found)
      == (found is some(:whole(number)) and first <= number * multiplier <= last)
  }

  // Only the part of the range that an Int can hold matters.
  low = max(-(-first).floor_div(multiplier), Int.min_value())
  high = min(last.floor_div(multiplier), Int.max_value())
  if low > high { Test.impossible() } else { Test.range(Int(low), Int(high)) }
}

pub spec fn fits(number: Int) -> Bool { Int.min_value() <= number <= Int.max_value() }

pub spec fn scaled(scale: Scale, number: Int) -> Int {
  rounded(number * scale.multiplier, scale.divisor, scale.rounding)
}

pub spec fn rounded(dividend: Int, divisor: Divisor, rounding: Round) -> Int {
  below = dividend.floor_div(divisor)
  excess = dividend - below * divisor
  if excess == 0 { return below }

  above = below + 1
  toward_zero = if dividend > 0 { below } else { above }
  away_from_zero = if dividend > 0 { above } else { below }
  match rounding {
    :floor => below
    :ceiling => above
    :down => toward_zero
    :up => away_from_zero
    _ if 2 * excess < divisor => below
    _ if 2 * excess > divisor => above
    :half_down => toward_zero
    :half_up => away_from_zero
    :half_even => if below % 2 == 0 { below } else { above }
  }
}
