fn per_thousand(rounding: Round) -> Scale { Scale { multiplier: 1, divisor: 1000, rounding } }

test "each way of rounding has its own edges, on both sides of zero" {
  (rounding, positive, negative) = each(
    (Round.floor, (3000, 3999), (-3000, -2001)),
    (Round.ceiling, (2001, 3000), (-3999, -3000)),
    (Round.down, (3000, 3999), (-3999, -3000)),
    (Round.up, (2001, 3000), (-3000, -2001)),
    (Round.half_up, (2500, 3499), (-3499, -2500)),
    (Round.half_down, (2501, 3500), (-3500, -2501)),
    (Round.half_even, (2501, 3499), (-3499, -2501)),
  )
  expect preimage(per_thousand(rounding), 3, 3) == :between(positive.0, positive.1)
  expect preimage(per_thousand(rounding), -3, -3) == :between(negative.0, negative.1)
}

expect preimage(per_thousand(:half_even), 2, 2) == :between(1500, 2500)
expect preimage(per_thousand(:down), 0, 0) == :between(-999, 999)

test "scaling up leaves gaps that no old number reaches" {
  to_cents = Scale { multiplier: 100, divisor: 1, rounding: :floor }
  expect preimage(to_cents, 101, 199) == Test.impossible()
  expect preimage(to_cents, 101, 200) == Test.equal_to(:whole(2))
}

test "a negative multiplier turns a bound around, and an open end stays open" {
  scale = Scale { multiplier: -100, divisor: 1, rounding: :floor }
  expect preimage(scale, 250, Int.max_value()) == :between(Int.min_value(), -3)
}

fn expect_exact(numbers: [Int], multipliers: [Multiplier], divisors: [Divisor]) {
  for multiplier in multipliers {
    for divisor in divisors {
      for rounding in Round.all {
        expect_exact_for(Scale { multiplier, divisor, rounding }, numbers)
      }
    }
  }
}

fn expect_exact_for(scale: Scale, numbers: [Int]) {
  for low in numbers {
    for high in numbers {
      old_range = preimage(scale, low, high)
      for number in numbers {
        converted = scale.apply(number) else continue
        expect old_range.accepts(:whole(number)) == (low <= converted <= high)
      }
    }
  }
}

test "small numbers pass exactly when they round into range" {
  expect_exact(List.filled_by(13, at => at - 6), [-3, -1, 1, 2, 3], [1, 2, 3, 4])
}

test "so do numbers at the ends of Int" {
  (least, most) = (Int.min_value(), Int.max_value())
  expect_exact([least, least + 1, -1, 0, 1, most - 1, most], [least, -1, 1, most], [1, 2, most])
}
