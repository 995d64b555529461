// How much of an ingredient there is: a number or a range, and a unit. amount_reader.stet reads it.
import ./fraction { Fraction }
import ./unit { Unit }

// `low` and `high` are equal unless it's a range, as in 2-3 cloves. Eggs and the like have no unit.
pub data Amount { low: Fraction, high: Fraction, unit: Unit? }

// How a further amount is written: "1 lb 4 oz", "1 cup plus 2 tbsp", "1 cup or 240 ml",
// "1 cup (240 ml)" or "1 cup (about 240 ml)".
pub type Link = direct | plus | alternative | parentheses | about

// An amount that follows an ingredient's first one. Both are in measures.
pub data Further { link: Link, amount: Amount }

pub fn Amount.plus(self, other: Amount) -> Amount {
  require @unit == other.unit

  Amount { low: @low.plus(other.low), high: @high.plus(other.high), unit: @unit }
}

pub fn Amount.is_plural(self) -> Bool { @high.is_above(fraction.whole(1)) }

pub fn Amount.text(self) -> Text {
  count = if @low == @high { @low.text() } else { "{@low.text()} to {@high.text()}" }
  unit = @unit else return count
  "{count} {if @is_plural() { unit.many } else { unit.one }}"
}

pub fn Further.text(self) -> Text {
  match @link {
    :direct => @amount.text()
    :plus => "plus {@amount.text()}"
    :alternative => "or {@amount.text()}"
    :parentheses => "({@amount.text()})"
    :about => "(about {@amount.text()})"
  }
}
