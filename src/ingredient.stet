// One row's ingredient, such as "2 cups flour, sifted".
import unicode
import ./amount { Amount, Further }
import ./amount_reader
import ./invisible
import ./mistake { Problem }
import ./noun
import ./number
import ./remark

pub data Ingredient {
  amount: Amount?,         // This is none for "salt, to taste".
  further: List<Further>,  // This has the 4 oz of "1 lb 4 oz apples".
  name: Text,
  note: Text,  // This is what follows the comma that ends the name.
}

const describing_words: List<Text> = [
  "small", "medium", "large", "extra-large", "big", "ripe", "firm", "soft", "fresh", "raw", "cold",
  "warm", "hot", "lean", "thick", "thin", "whole", "bone-in", "skin-on",
]

// Says whether the last word describes a food that's still to come, as "boneless" does.
fn ends_with_describing_word(text: Str) -> Bool {
  (_, last) = unicode.split_suffix_where(text.trim_end(), c => unicode.is_letter(c) or c == '-')
  word = last.lower_ascii()
  word.ends_with("less")
    or (word.ends_with("ed") and not word.ends_with("eed"))
    or describing_words.has(word)
}

// Cuts the text at its first comma that's outside parentheses, isn't part of a number and doesn't
// follow a describing word.
fn split_note(text: Str) -> (Str, Str) {
  comma = remark.find_comma_outside(text, at => {
    is_in_number = text.get(at + 1) is some(next) and next.is_digit()
    not is_in_number and not ends_with_describing_word(text[..at])
  })

  if comma is some(at) { (text[..at].trim(), text[at + 1..].trim()) } else { (text, "") }
}

// The text's words have to be one space apart.
pub fn parse(text: Str) -> Ingredient {
  (thing, note) = split_note(text)
  (quantity, further, name) = amount_reader.read(thing)
  if name.is_empty() { fail Problem.no_name }
  if invisible.looks_empty(name) { fail Problem.unseen_name }
  Ingredient { amount: quantity, further, name, note }
}

// Says whether it has a number that isn't one of its amounts, and so can't be scaled or added up.
pub fn Ingredient.has_other_number(self) -> Bool {
  number.appears_in(@name) or number.appears_in(@note)
}

// Returns the name in the singular or the plural, as its count asks.
pub fn Ingredient.counted_name(self) -> Text {
  if @amount is some(count) and count.unit is none {
    return noun.inflected(@name, count.is_plural())
  }

  @name
}

// Returns the name without what's left of an amount in it, as in "(400 g) tomatoes" or "T of
// butter". It's none if the food can't be told from its amount, as in "or 2 sticks butter".
pub fn Ingredient.bare_name(self) -> Text? {
  outside = remark.left_out(@counted_name())
  all = outside.words().list()
  var words = all[..]
  if words.first()?.trim_suffix(".") is some("T" | "t" | "Tbs" | "c") { words = words[1..] }
  if words.first() is some("of") { words = words[1..] }
  name = words.join(" ")
  if invisible.looks_empty(name) or name.char_list().any(number.is_numeral) { none } else { name }
}

// Writes it for use in a sentence, where a comma would seem to start another ingredient.
pub fn Ingredient.text(self) -> Text {
  further = @further.map(next => " {next.text()}").join("")
  thing = if @amount is some(first) { "{first.text()}{further} {@counted_name()}" } else { @name }
  if @note.is_empty() { thing } else { "{thing} ({@note})" }
}
