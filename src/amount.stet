// How much of an ingredient there is: a number or a range, and a unit.
import ./fraction { Fraction }
import ./joint
import ./mistake { Problem }
import ./number

// Units are never converted, so these are only spellings. An unlisted one is part of the name.
pub table Unit | one: Str  | many: Str | others: Str = "" {
  milligram    | "mg"      | "mg"      | "milligram,milligrams"
  gram         | "g"       | "g"       | "gram,grams"
  kilogram     | "kg"      | "kg"      | "kilogram,kilograms"
  milliliter   | "ml"      | "ml"      | "milliliter,milliliters,millilitre,millilitres"
  liter        | "l"       | "l"       | "liter,liters,litre,litres"
  teaspoon     | "tsp"     | "tsp"     | "tsps,teaspoon,teaspoons"
  tablespoon   | "tbsp"    | "tbsp"    | "tbsps,tablespoon,tablespoons"
  fluid_ounce  | "fl oz"   | "fl oz"   | "fluid ounce,fluid ounces"
  ounce        | "oz"      | "oz"      | "ounce,ounces"
  pound        | "lb"      | "lb"      | "lbs,pound,pounds"
  cup          | "cup"     | "cups"
  pint         | "pint"    | "pints"
  quart        | "quart"   | "quarts"
  gallon       | "gallon"  | "gallons"
  pinch        | "pinch"   | "pinches"
  dash         | "dash"    | "dashes"
  drop         | "drop"    | "drops"
  handful      | "handful" | "handfuls"
  bunch        | "bunch"   | "bunches"
  sprig        | "sprig"   | "sprigs"
  stalk        | "stalk"   | "stalks"
  head         | "head"    | "heads"
  clove        | "clove"   | "cloves"
  slice        | "slice"   | "slices"
  piece        | "piece"   | "pieces"
  sheet        | "sheet"   | "sheets"
  stick        | "stick"   | "sticks"
  can          | "can"     | "cans"
  tin          | "tin"     | "tins"
  jar          | "jar"     | "jars"
  packet       | "packet"  | "packets"
}

// `low` and `high` are equal unless it's a range, as in 2-3 cloves. Eggs and the like have no unit.
pub data Amount { low: Fraction, high: Fraction, unit: Unit? }

// Returns the unit that the text starts with, and the text after it and any "of".
fn read_unit(text: Str) -> (Unit, Str)? {
  lower = text.lower_ascii()
  for unit in Unit.all {
    for spelling in "{unit.one},{unit.many},{unit.others}".split(',') {
      if spelling.is_empty() or not lower.starts_with(spelling) { continue }
      rest = text[spelling.size..].trim_prefix(".").strip_prefix(" ") else continue
      return (unit, rest.trim_prefix("of "))
    }
  }

  none
}

// Returns the top of a range, from a text such as "-3 eggs", and the text that follows it.
fn read_range_end(text: Str) -> (Fraction, Str)? {
  number.read_in_amount(try joint.skip(text, ["-", "–", "to", "or"]))
}

// Splits a text such as "2 cups flour" into its amount, if it has one, and the rest. Its words have
// to be one space apart.
pub fn read(text: Str) -> (Amount?, Str) {
  (low, after_low) = number.read_in_amount(text) else {
    if text.bytes.decode_char(0) is some((first, _)) and number.is_numeral(first) {
      fail Problem.bad_amount
    }

    return (none, text)
  }

  if low.is_zero() { fail Problem.zero_amount }
  range_end = read_range_end(after_low)
  if range_end is some((top, _)) and not top.is_above(low) { fail Problem.bad_range }
  (high, after) = range_end else (low, after_low)

  if read_unit(after.trim_start()) is some((unit, name)) {
    return (Amount { low, high, unit }, name)
  }

  if after.is_empty() { fail Problem.no_name }
  rest = after.strip_prefix(" ") else fail Problem.bad_amount

  // In "1 500 g flour", scaling only the 1 would give a wrong amount that looks right.
  if number.read_in_amount(rest) is some((_, tail)) and not tail.starts_with("-") {
    fail Problem.two_numbers
  }

  (Amount { low, high, unit: none }, rest)
}

pub fn Amount.plus(self, other: Amount) -> Amount {
  require @unit == other.unit

  Amount { low: @low.plus(other.low), high: @high.plus(other.high), unit: @unit }
}

pub fn Amount.is_plural(self) -> Bool { @high.is_above(fraction.whole(1)) }

pub fn Amount.text(self) -> Text {
  count = if @low == @high { @low.text() } else { "{@low.text()} to {@high.text()}" }
  unit = @unit else return count
  "{count} {if @is_plural() { unit.many } else { unit.one }}"
}
