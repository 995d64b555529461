// What's known about the words in a food's name: where the name ends, its singular and plural,
// which names are one food, and what a later step calls it.
import unicode
import ./invisible
import ./number
import ./remark

// Two lists of words may come before a food. They decide different things, and share only these.
const common_adjectives: List<Text> = ["small", "medium", "large", "big", "ripe", "fresh", "whole"]

// A comma after one of these doesn't end the name. So none may be a food, or "1 egg, beaten" would
// have no note. README.md lists them.
const describing_words: List<Text> = common_adjectives + [
  "extra-large", "firm", "soft", "raw", "cold", "warm", "hot", "lean", "thick", "thin", "bone-in",
  "skin-on",
]

// A name changes between singular and plural only if just these come before its noun. They may be
// foods, as in "egg yolk". A describing word isn't enough, so twice "1 firm pear" is "2 firm pear".
const modifiers: List<Text> = common_adjectives + [
  "bay", "bell", "brown", "cardamom", "cherry", "chicken", "dried", "egg", "green", "lamb", "new",
  "plum", "pork", "red", "salmon", "spring", "sweet", "vanilla", "white", "yellow",
]

const regular_text = """
  apple apricot artichoke aubergine avocado bagel banana beet breast bun carrot chop clementine
  courgette cucumber date drumstick egg eggplant fig fillet leek lemon lime mushroom olive onion
  orange parsnip pear pepper plum pod sausage scallion shallot steak thigh tortilla turnip white
  yolk
  """

const irregular: List<(Text, Text)> = [
  ("anchovy", "anchovies"),
  ("chili", "chilies"),
  ("chilli", "chillies"),
  ("leaf", "leaves"),
  ("loaf", "loaves"),
  ("mango", "mangoes"),
  ("peach", "peaches"),
  ("potato", "potatoes"),
  ("radish", "radishes"),
  ("tomato", "tomatoes"),
]

const forms: List<(Text, Text)> =
  irregular + regular_text.words().map(word => (copy word, "{word}s"))

// A T is a tablespoon and a t is a teaspoon. Neither is a Unit, whose spellings ignore capitals, so
// they stay in the name.
const spoons: List<Str> = ["T", "t"]

// These stay in the name too, and a later step leaves them out.
const short_units: List<Str> = spoons + ["Tbs", "c"]

// Says whether the last word describes a food that's still to come, as "boneless" does.
pub fn ends_with_describing_word(text: Str) -> Bool {
  (_, last) = unicode.split_suffix_where(text.trim_end(), c => unicode.is_letter(c) or c == '-')
  word = last.lower_ascii()
  word.ends_with("less")
    or (word.ends_with("ed") and not word.ends_with("eed"))
    or describing_words.has(word)
}

// Makes a counted name singular or plural, so that twice "1 egg" is "2 eggs". It changes a name
// only if it knows every word. A rule for any word would get "1 bag carrots" wrong.
pub fn inflected(name: Str, is_plural: Bool) -> Text {
  lower = name.lower_ascii()
  words = lower.split_in(ascii_set(" ,"))
  last = words.last() else return name
  if not words[..words.size - 1].all(word => word.is_empty() or modifiers.has(word)) { return name }
  (one, many) = forms.first_where(form => form.0 == last or form.1 == last) else return name

  // The last word's first letter is kept, in case it's a capital.
  "{name[..name.size - last.size + 1]}{if is_plural { many[1..] } else { one[1..] }}"
}

// Names that differ only in case, or as a known singular and plural do, are one food, unless their
// spoons differ.
pub data Food { name: Text, spoons: List<Text> }

pub fn food(name: Str) -> Food {
  words = unicode.split_where(name, c => not unicode.is_letter(c) and c != '-')
  Food {
    name: inflected(unicode.name_key(name), is_plural: false),
    spoons: words.filter(word => spoons.has(word)).map(word => copy word),
  }
}

// Returns the name without what's left of an amount in it, as in "(400 g) tomatoes" or "T of
// butter". It's none if the food can't be told from its amount, as in "or 2 sticks butter".
pub fn bare(name: Str) -> Text? {
  outside = remark.left_out(name)
  all = outside.words().list()
  var words = all[..]
  if words.first() is some(first) and short_units.has(first.trim_suffix(".")) { words = words[1..] }
  if words.first() is some("of") { words = words[1..] }
  kept = words.join(" ")
  if invisible.looks_empty(kept) or kept.char_list().any(number.is_numeral) { none } else { kept }
}
