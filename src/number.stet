// Reads numbers as cooks write them: 2, 0.75, 3/4, 1 1/2, ½ and 1½.
import big { Nat }
import system
import unicode
import ./fraction { Fraction }
import ./joint

table glyph_parts(glyph: Char) -> (u64, u64)? {
  '½'  => (1, 2)
  '⅓'  => (1, 3)
  '⅔'  => (2, 3)
  '¼'  => (1, 4)
  '¾'  => (3, 4)
  '⅕'  => (1, 5)
  '⅖'  => (2, 5)
  '⅗'  => (3, 5)
  '⅘'  => (4, 5)
  '⅙'  => (1, 6)
  '⅚'  => (5, 6)
  '⅛'  => (1, 8)
  '⅜'  => (3, 8)
  '⅝'  => (5, 8)
  '⅞'  => (7, 8)
  else => none
}

// Says whether the character is a digit or a fraction of any kind, even one that can't be read.
pub fn is_numeral(c: Char) -> Bool {
  unicode.category(c) is :decimal_number | :letter_number | :other_number
}

// Says whether the text begins with a number, even one that can't be read.
pub fn begins(text: Str) -> Bool {
  text.trim_prefix(".").bytes.decode_char(0) is some((first, _)) and is_numeral(first)
}

// "a" and "half" are left out, as they're seldom counts in a name or a note: "cut in half".
const in_words: List<Text> = [
  "one", "two", "three", "four", "five", "six", "seven", "eight", "nine", "ten", "eleven", "twelve",
  "thirteen", "fourteen", "fifteen", "sixteen", "seventeen", "eighteen", "nineteen", "twenty",
  "thirty", "forty", "fifty", "sixty", "seventy", "eighty", "ninety", "hundred",
]

// Says whether an "a" or an "an" is added to something, as in "eggs plus a yolk". There it's a
// count.
fn adds_one(text: Str) -> Bool {
  var rest = text
  while rest.bytes.decode_char(0) is some((_, size)) {
    if joint.skip(rest, joint.plus) is some(added) and joint.skip(added, ["a", "an"]) is not none {
      return true
    }

    (word, after) = unicode.split_prefix_where(rest, unicode.is_letter)
    rest = if word.is_empty() { rest[size..] } else { after }
  }

  false
}

pub fn appears_in(text: Str) -> Bool {
  text.char_list().any(is_numeral)
    or adds_one(text)
    or unicode
      .split_where(text, c => not unicode.is_letter(c))
      .any(word => in_words.has(word.lower_ascii()))
}

// Each of these readers returns a value from the start of the text, and the text that follows it.

fn read_digits(text: Str) -> (Nat, Str)? {
  end = text.bytes.find_where(byte => not byte.is_digit()) else text.size
  (try Nat.parse_decimal(text[..end], system.no_limit), text[end..])
}

// Reads ½ or 1/2.
fn read_ratio(text: Str) -> (Fraction, Str)? {
  (first, size) = try text.bytes.decode_char(0)
  if glyph_parts(first) is some((top, bottom)) {
    return (fraction.ratio(Nat.from_u64(top), Nat.from_u64(bottom)), text[size..])
  }

  (top, slash) = try read_digits(text)
  (bottom, rest) =
    try read_digits(try (slash.strip_prefix("/") else slash.strip_prefix("\u{2044}")))
  if bottom.is_zero() { none } else { (fraction.ratio(top, bottom), rest) }
}

// Reads 1.5 or .5.
fn read_decimal(text: Str) -> (Fraction, Str)? {
  (units, point) = read_digits(text) else (Nat.zero(), text)
  places = try point.strip_prefix(".")
  (digits, rest) = try read_digits(places)
  bottom = Nat.from_u64(10).pow(Size(places.size - rest.size))
  (fraction.ratio(units.mul(bottom).add(digits), bottom), rest)
}

// Reads a fraction below 1, and adds it to the whole number that came before the text.
fn read_part(units: Fraction, text: Str) -> (Fraction, Str)? {
  (part, rest) = try read_ratio(text)
  if fraction.whole(1).is_above(part) { (units.plus(part), rest) } else { none }
}

// Reads 1, 1 1/2 or 1½.
fn read_mixed(text: Str) -> (Fraction, Str)? {
  (digits, after) = try read_digits(text)
  units = fraction.ratio(digits, Nat.from_u64(1))
  read_part(units, after.trim_start()) else (units, after)
}

// Reads 1 and 1/2, or 1 & ½.
fn read_joined(text: Str, joints: [Str]) -> (Fraction, Str)? {
  (digits, after) = try read_digits(text)
  part = try joint.skip(after, joints)
  read_part(fraction.ratio(digits, Nat.from_u64(1)), part)
}

// Returns the number that the text starts with, and the text that follows it.
pub fn read(text: Str) -> (Fraction, Str)? {
  read_ratio(text) else read_decimal(text) else read_mixed(text)
}

// An ingredient's number may also be written as 1 and 1/2. A step's times, an option or Serves
// may not.
pub fn read_in_amount(text: Str) -> (Fraction, Str)? {
  read_joined(text, ["and", "&"]) else read(text)
}

// In an action's words, which are printed as they're written, it may be 1-1/2 too.
pub fn read_in_words(text: Str) -> (Fraction, Str)? {
  read_joined(text, ["and", "&", "-"]) else read(text)
}

// Reads a text that's one number and nothing else.
pub fn parse(text: Str) -> Fraction? {
  (value, rest) = try read(text)
  if rest.is_empty() { value } else { none }
}
