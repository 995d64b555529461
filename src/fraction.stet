// Exact fractions of any size, so that scaling never rounds or overflows.
import big { Nat }

// A fraction that isn't negative. It's kept in lowest terms, so `==` compares values.
pub type Fraction { pub readonly numerator: Nat, pub readonly denominator: Nat }
  claim @denominator.value() > 0

// Says that the fraction's value is exactly top / bottom.
pub spec fn Fraction.equals(self, top: Int, bottom: Int) -> Bool {
  @numerator.value() * bottom == top * @denominator.value()
}

// Two fractions that equal one ratio equal each other.
pub proof fn one_value(a: Fraction, b: Fraction, top: Int, bottom: Int) {
  require bottom > 0, a.equals(top, bottom), b.equals(top, bottom)
  claim a.equals(b.numerator.value(), b.denominator.value())
}

pub fn whole(number: u64) -> Fraction {
  claim result.equals(number, 1)

  Fraction { numerator: Nat.from_u64(number), denominator: Nat.from_u64(1) }
}

// Returns top / bottom in lowest terms.
//
// This is Euclid's algorithm. It keeps both numbers as sums of multiples of its two remainders. At
// the end, one remainder is 0 and the other is the common factor, whose multiples are the answer.
pub fn ratio(top: Nat, bottom: Nat) -> Fraction {
  require not bottom.is_zero()
  claim result.equals(top.value(), bottom.value())

  var left = top, right = bottom
  var top_lefts = Nat.from_u64(1), top_rights = Nat.zero()
  var bottom_lefts = Nat.zero(), bottom_rights = Nat.from_u64(1)
  while left.div_rem(right) is some(division) {
    invariant top.value() == top_lefts.value() * left.value() + top_rights.value() * right.value()
    invariant bottom.value()
      == bottom_lefts.value() * left.value() + bottom_rights.value() * right.value()

    next_top = top_lefts.mul(division.quotient).add(top_rights)
    next_bottom = bottom_lefts.mul(division.quotient).add(bottom_rights)
    top_rights = replace(edit top_lefts, next_top)
    bottom_rights = replace(edit bottom_lefts, next_bottom)
    left = replace(edit right, division.remainder)
  }

  Fraction { numerator: top_lefts, denominator: bottom_lefts }
}

pub fn Fraction.is_zero(self) -> Bool { @numerator.is_zero() }

pub fn Fraction.times(self, other: Fraction) -> Fraction {
  claim result.equals(
    @numerator.value() * other.numerator.value(),
    @denominator.value() * other.denominator.value(),
  )

  ratio(@numerator.mul(other.numerator), @denominator.mul(other.denominator))
}

pub fn Fraction.over(self, other: Fraction) -> Fraction {
  require not other.is_zero()
  claim result.equals(
    @numerator.value() * other.denominator.value(),
    @denominator.value() * other.numerator.value(),
  )

  ratio(@numerator.mul(other.denominator), @denominator.mul(other.numerator))
}

pub fn Fraction.plus(self, other: Fraction) -> Fraction {
  claim result.equals(
    @numerator.value() * other.denominator.value() + other.numerator.value() * @denominator.value(),
    @denominator.value() * other.denominator.value(),
  )

  top = @numerator.mul(other.denominator).add(other.numerator.mul(@denominator))
  ratio(top, @denominator.mul(other.denominator))
}

// Adds fractions as it's taught in school, without reducing. Returns the sum's top and bottom.
pub spec fn sum_of(terms: [Fraction]) -> (Int, Int) {
  claim result.1 > 0

  last = terms.last() else return (0, 1)
  (top, bottom) = sum_of(terms[..terms.size - 1])
  (
    top * last.denominator.value() + last.numerator.value() * bottom,
    bottom * last.denominator.value(),
  )
}

pub spec fn Fraction.is_sum_of(self, terms: [Fraction]) -> Bool {
  @equals(sum_of(terms).0, sum_of(terms).1)
}

// A running total stays exact, though it's reduced after each term.
pub proof fn adds_a_term(before: Fraction, after: Fraction, terms: [Fraction], term: Fraction) {
  require before.is_sum_of(terms)
  require after.equals(
    before.numerator.value() * term.denominator.value()
      + term.numerator.value() * before.denominator.value(),
    before.denominator.value() * term.denominator.value(),
  )
  claim after.is_sum_of(terms + [term])

  (top, bottom) = sum_of(terms)
  (c, d) = (term.numerator.value(), term.denominator.value())
  (n, m) = (after.numerator.value(), after.denominator.value())
  prove n * (bottom * d) == (top * d + c * bottom) * m
}

pub fn Fraction.is_above(self, other: Fraction) -> Bool {
  @numerator.mul(other.denominator).compare(other.numerator.mul(@denominator)) > 0
}

pub fn Fraction.is_whole(self) -> Bool { @denominator == Nat.from_u64(1) }

// Returns none unless this is a whole number that fits.
pub fn Fraction.to_u64(self) -> u64? {
  if @is_whole() { @numerator.to_u64() } else { none }
}

// Multiplies a count by this, and rounds it up. Returns none if that doesn't fit.
pub fn Fraction.of_rounded_up(self, count: u64) -> u64? {
  spec exact = count * @numerator.value()
  spec bottom = @denominator.value()
  claim (result is none) == (exact > u64.max_value() * bottom)
  claim if result is some(up) { (up - 1) * bottom < exact <= up * bottom }

  top = @numerator.mul(Nat.from_u64(count))
  division = top.div_rem(@denominator) else panic("a denominator is never 0")
  down = try division.quotient.to_u64()
  if division.remainder.is_zero() { down } else { down.checked_add(1) }
}

// Reads 3, 3/4 or 1 1/2 as a cook would, and returns it as a top and a bottom.
spec fn value_of(text: [u8]) -> (Int, Int)? {
  opaque
  (left, slash) = text.cut('/')
  under = slash else return (try parsed_int(text), 1)
  bottom = try parsed_int(under)
  (first, space) = left.cut(' ')
  over = space else return (try parsed_int(first), bottom)
  ((try parsed_int(first)) * bottom + (try parsed_int(over)), bottom)
}

// Each of the three ways to write a fraction reads back as the numbers that it was written from.
proof fn reads_back(units: Int, top: Int, bottom: Int) {
  require units >= 0, top >= 0, bottom >= 0
  claim value_of(decimal(units)) == some((units, 1))
  claim value_of(decimal(top) + "/" + decimal(bottom)) == some((top, bottom))
  claim value_of(decimal(units) + " " + decimal(top) + "/" + decimal(bottom))
    == some((units * bottom + top, bottom))

  int_reads_back(units, 0)
  int_reads_back(top, 0)
  int_reads_back(bottom, 0)
  cut_join(decimal(top), '/', decimal(bottom))
  cut_join(decimal(units) + " " + decimal(top), '/', decimal(bottom))
  cut_join(decimal(units), ' ', decimal(top))
}

// Writes it as a cook would: 3, 3/4 or 1 1/2.
pub fn Fraction.text(self) -> Text {
  claim value_of(result) is some((top, bottom)) and bottom > 0 and @equals(top, bottom)

  division = @numerator.div_rem(@denominator) else panic("a denominator is never 0")
  proof reads_back(division.quotient.value(), division.remainder.value(), @denominator.value())
  if division.remainder.is_zero() { return division.quotient.decimal() }
  part = "{division.remainder.decimal()}/{@denominator.decimal()}"
  if division.quotient.is_zero() { part } else { "{division.quotient.decimal()} {part}" }
}
