type Positive = u16 where it > 0

fn of(top: u64, bottom: u64) -> Fraction { ratio(Nat.from_u64(top), Nat.from_u64(bottom)) }

test "a fraction is written as a whole number, a part or both" {
  expect of(0, 5).text() == "0"
  expect of(12, 4).text() == "3"
  expect of(6, 8).text() == "3/4"
  expect of(9, 6).text() == "1 1/2"
}

test "a fraction is in lowest terms" (top: u16, bottom: Positive) {
  common = Int(top).gcd(Int(bottom))
  expect of(top, bottom).numerator.to_u64() == u64(top / common)
  expect of(top, bottom).denominator.to_u64() == u64(bottom / common)
}

test "thirds add up and multiply without rounding" {
  expect of(1, 3).plus(of(1, 3)).plus(of(1, 3)) == whole(1)
  expect of(2, 3).times(of(3, 4)).text() == "1/2"
  expect of(1, 2).is_above(of(1, 3)) and not of(1, 2).is_above(of(2, 4))
}

test "scaling and scaling back gives the same quantity" (
  a: u64,
  b: Positive,
  c: Positive,
  d: Positive,
) {
  expect of(a, b).times(of(c, d)).over(of(c, d)) == of(a, b)
}

test "numbers beyond 64 bits stay exact" {
  large = whole(10_000_000_000_000_000_000)
  expect large.times(large).over(whole(3)).text() == "{"3".repeat(38)} 1/3"
  expect large.times(large).to_u64() is none and of(1, 2).to_u64() is none
}

test "a fraction of a count is rounded up, if it fits" {
  expect of(1, 2).of_rounded_up(4) == 2 and of(1, 2).of_rounded_up(5) == 3
  expect of(7, 3).of_rounded_up(0) == 0
  expect whole(1).of_rounded_up(u64.max_value()) == u64.max_value()
  expect whole(2).of_rounded_up(u64.max_value()) is none

  // This is half more than the largest u64, so only the rounding doesn't fit.
  expect whole(u64.max_value()).plus(of(1, 2)).of_rounded_up(1) is none
}
