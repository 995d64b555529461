// Scales a recipe's quantities. Its times stay as they are.
import ./amount { Amount, Further }
import ./fraction { Fraction }
import ./ingredient { Ingredient }
import ./recipe { Recipe, Row }

pub spec fn is_product(after: Fraction, before: Fraction, factor: Fraction) -> Bool {
  after.equals(
    before.numerator.value() * factor.numerator.value(),
    before.denominator.value() * factor.denominator.value(),
  )
}

spec fn is_multiplied(after: Amount, before: Amount, factor: Fraction) -> Bool {
  is_product(after.low, before.low, factor)
    and is_product(after.high, before.high, factor)
    and after.unit == before.unit
}

spec fn are_multiplied(after: [Further], before: [Further], factor: Fraction) -> Bool {
  after.size == before.size and every at in 0..before.size {
    after[at].link == before[at].link and is_multiplied(after[at].amount, before[at].amount, factor)
  }
}

// Says that each of the row's amounts is multiplied exactly, and that nothing else about it
// changes.
spec fn is_scaled(after: Row, before: Row, factor: Fraction) -> Bool {
  after.line == before.line
    and after.enters == before.enters
    and after.ingredient.name == before.ingredient.name
    and after.ingredient.note == before.ingredient.note
    and are_multiplied(after.ingredient.further, before.ingredient.further, factor)
    and match (after.ingredient.amount, before.ingredient.amount) {
      (some(new), some(given)) => is_multiplied(new, given, factor)
      (none, none) => true
      else => false
    }
}

fn scaled_amount(given: Amount, factor: Fraction) -> Amount {
  claim is_multiplied(result, given, factor)

  Amount { low: given.low.times(factor), high: given.high.times(factor), unit: given.unit }
}

fn scaled_row(row: Row, factor: Fraction) -> Row {
  claim is_scaled(result, row, factor)

  given = row.ingredient
  new = Ingredient {
    ..given,
    amount: given.amount.map(first => scaled_amount(first, factor)),
    further: given.further.map(next => Further {
      ..next,
      amount: scaled_amount(next.amount, factor),
    }),
  }

  Row { ..row, ingredient: new }
}

pub fn scaled(written: Recipe, factor: Fraction) -> Recipe {
  claim result.rows.size == written.rows.size
  claim every at in 0..written.rows.size { is_scaled(result.rows[at], written.rows[at], factor) }
  claim result.steps == written.steps and result.dish == written.dish
  claim match (result.serves, written.serves) {
    (some(new), some(given)) => is_product(new, given, factor)
    (none, none) => true
    else => false
  }

  Recipe {
    ..written,
    serves: written.serves.map(count => count.times(factor)),
    rows: written.rows.map(row => scaled_row(row, factor)),
  }
}

// A recipe that's scaled to serve some number says that it serves just that number.
pub proof fn serves_as_many_as_asked(written: Recipe, wanted: Fraction, factor: Fraction) {
  require written.serves is some(count) and is_product(wanted, count, factor)
  claim scaled(written, factor).serves is some(new)
    and new.equals(wanted.numerator.value(), wanted.denominator.value())

  if written.serves is some(count) and scaled(written, factor).serves is some(new) {
    fraction.one_value(
      new,
      wanted,
      count.numerator.value() * factor.numerator.value(),
      count.denominator.value() * factor.denominator.value(),
    )
  }
}

// Says whether scaling may have missed something, as in "juice of 1 lemon" or "2 cans (400 g)
// tomatoes".
pub fn needs_a_look(item: Ingredient) -> Bool { item.amount is none or item.has_other_number() }
