// Puts an action and its inputs together in ordinary English.
import unicode

const articles: List<Text> = ["the", "a", "an", "some", "each", "it", "them"]

const prepositions: List<Text> = [
  "at", "for", "from", "in", "into", "on", "onto", "over", "through", "till", "to", "under",
  "until", "with", "without",
]

// Writes "a", "a and b" or "a, b and c".
pub fn listed(things: [Text]) -> Text {
  last = things.last() else return ""
  if things.size == 1 { last } else { "{things[..things.size - 1].join(", ")} and {last}" }
}

pub fn capitalized(text: Str) -> Text {
  (first, size) = text.bytes.decode_char(0) else return ""
  "{unicode.title_char(first)}{text[size..]}"
}

// Turns "salt" or "a pinch of salt" into "the salt" or "the pinch of salt".
pub fn definite(name: Str) -> Text {
  if name.cut(' ') is (first, some(rest)) and articles.has(first.lower_ascii()) {
    return "the {rest}"
  }

  "the {name}"
}

// Says whether the word at this position is past the action's verbs, as "at" is in "bake at 180 C".
fn follows_verbs(words: [Str], at: Size) -> Bool {
  require 0 < at < words.size

  word = words[at].lower_ascii()
  before = words[at - 1]
  if before is "and" | "then" or before.ends_with(",") { return false }
  if prepositions.has(word) { return at < words.size - 1 }
  word.ends_with("ly") or word is "well" or word.starts_with("(") or word[0].is_digit()
}

// A _ in a word, as in _gently_, isn't a place for the inputs.
fn is_place(word: Str) -> Bool {
  word.has('_') and not word.char_list().any(c => unicode.is_letter(c) or c.is_digit())
}

// The first place gets the things, and any later one refers back to them.
fn fill_places(words: [Str], things: Str) -> Text {
  var filled = List<Text>(), filling = things
  for word in words {
    if is_place(word) {
      filled.push("{word.cut('_').0}{filling}{unicode.split_suffix_where(word, c => c != '_').1}")
      filling = "it"
    } else {
      filled.push(word)
    }
  }

  filled.join(" ")
}

// Puts the inputs where the action has a _, or else after its verbs.
pub fn with_inputs(text: Str, inputs: [Text]) -> Text {
  require not text.is_blank()

  words = text.words().list()
  things: Text = if inputs.is_empty() { "it" } else { listed(inputs) }
  if words.any(is_place) { return fill_places(words, things) }
  if inputs.is_empty() { return text }

  var end = 1
  while end < words.size and not follows_verbs(words, end) { end += 1 }

  // An action such as "shape the loaves" already has an object.
  if words[..end].any(word => articles.has(word.lower_ascii())) { return "{text}, using {things}" }
  verbs = words[..end].join(" ")
  if end == words.size { "{verbs} {things}" } else { "{verbs} {things} {words[end..].join(" ")}" }
}
