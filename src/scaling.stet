// Scales a recipe's quantities. Its times stay as they are.
import ./amount { Amount }
import ./fraction { Fraction }
import ./ingredient { Ingredient }
import ./number
import ./recipe { Recipe, Row }

spec fn is_product(after: Fraction, before: Fraction, factor: Fraction) -> Bool {
  after.equals(
    before.numerator.value() * factor.numerator.value(),
    before.denominator.value() * factor.denominator.value(),
  )
}

// Says that the row's amount is multiplied exactly, and that nothing else about it changes.
spec fn is_scaled(after: Row, before: Row, factor: Fraction) -> Bool {
  after.line == before.line
    and after.enters == before.enters
    and after.ingredient.name == before.ingredient.name
    and after.ingredient.note == before.ingredient.note
    and match (after.ingredient.amount, before.ingredient.amount) {
      (some(new), some(given)) => is_product(new.low, given.low, factor)
        and is_product(new.high, given.high, factor)
        and new.unit == given.unit
      (none, none) => true
      else => false
    }
}

fn scaled_row(row: Row, factor: Fraction) -> Row {
  claim is_scaled(result, row, factor)

  given = row.ingredient.amount else return row
  new = Amount { low: given.low.times(factor), high: given.high.times(factor), unit: given.unit }
  Row { ..row, ingredient: Ingredient { ..row.ingredient, amount: new } }
}

pub fn scaled(written: Recipe, factor: Fraction) -> Recipe {
  claim result.rows.size == written.rows.size
  claim every at in 0..written.rows.size { is_scaled(result.rows[at], written.rows[at], factor) }
  claim result.steps == written.steps and result.dish == written.dish

  Recipe {
    ..written,
    serves: written.serves.map(count => count.times(factor)),
    rows: written.rows.map(row => scaled_row(row, factor)),
  }
}

// Says whether scaling may have missed something, as in "juice of 1 lemon" or "1 cup (240 ml)
// milk".
pub fn needs_a_look(item: Ingredient) -> Bool {
  item.amount is none or number.appears_in(item.name) or number.appears_in(item.note)
}
