// One row's ingredient, such as "2 cups flour, sifted".
import ./amount { Amount, Further }
import ./amount_reader
import ./invisible
import ./mistake { Problem }
import ./names
import ./number
import ./remark

pub data Ingredient {
  amount: Amount?,         // This is none for "salt, to taste".
  further: List<Further>,  // This has the 4 oz of "1 lb 4 oz apples".
  name: Text,
  note: Text,  // This is what follows the comma that ends the name.
}

// Cuts the text at its first comma that's outside parentheses, isn't part of a number and doesn't
// follow a describing word.
fn split_note(text: Str) -> (Str, Str) {
  comma = remark.find_comma_outside(text, at => {
    is_in_number = text.get(at + 1) is some(next) and next.is_digit()
    not is_in_number and not names.ends_with_describing_word(text[..at])
  })

  if comma is some(at) { (text[..at].trim(), text[at + 1..].trim()) } else { (text, "") }
}

// The text's words have to be one space apart.
pub fn parse(text: Str) -> Ingredient {
  (thing, note) = split_note(text)
  (quantity, further, name) = amount_reader.read(thing)
  if name.is_empty() { fail Problem.no_name }
  if invisible.looks_empty(name) { fail Problem.unseen_name }
  Ingredient { amount: quantity, further, name, note }
}

// Says whether it has a number that isn't one of its amounts, and so can't be scaled or added up.
pub fn Ingredient.has_other_number(self) -> Bool {
  number.appears_in(@name) or number.appears_in(@note)
}

// Returns the name in the singular or the plural, as its count asks.
pub fn Ingredient.counted_name(self) -> Text {
  if @amount is some(count) and count.unit is none {
    return names.inflected(@name, count.is_plural())
  }

  @name
}

// Returns what a later step calls it, if it has words of its own.
pub fn Ingredient.bare_name(self) -> Text? { names.bare(@counted_name()) }

// Writes it for use in a sentence, where a comma would seem to start another ingredient.
pub fn Ingredient.text(self) -> Text {
  further = @further.map(next => " {next.text()}").join("")
  thing = if @amount is some(first) { "{first.text()}{further} {@counted_name()}" } else { @name }
  if @note.is_empty() { thing } else { "{thing} ({@note})" }
}
