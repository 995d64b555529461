// Makes a counted ingredient singular or plural, so that twice "1 egg" is "2 eggs".
//
// It changes a name only if it knows every word. A rule for any word would get "1 bag carrots"
// wrong.

const regular_text = """
  apple apricot artichoke aubergine avocado bagel banana beet breast bun carrot chop clementine
  courgette cucumber date drumstick egg eggplant fig fillet leek lemon lime mushroom olive onion
  orange parsnip pear pepper plum pod sausage scallion shallot steak thigh tortilla turnip white
  yolk
  """

const irregular: List<(Text, Text)> = [
  ("anchovy", "anchovies"),
  ("chili", "chilies"),
  ("chilli", "chillies"),
  ("leaf", "leaves"),
  ("loaf", "loaves"),
  ("mango", "mangoes"),
  ("peach", "peaches"),
  ("potato", "potatoes"),
  ("radish", "radishes"),
  ("tomato", "tomatoes"),
]

const forms: List<(Text, Text)> =
  irregular + regular_text.words().map(word => (copy word, "{word}s"))

const modifier_text = """
  bay bell big brown cardamom cherry chicken dried egg fresh green lamb large medium new plum pork
  red ripe salmon small spring sweet vanilla white whole yellow
  """

const modifiers: List<Text> = modifier_text.words().map(word => copy word)

pub fn inflected(name: Str, is_plural: Bool) -> Text {
  lower = name.lower_ascii()
  words = lower.split_in(ascii_set(" ,"))
  last = words.last() else return name
  if not words[..words.size - 1].all(word => word.is_empty() or modifiers.has(word)) { return name }
  (one, many) = forms.first_where(form => form.0 == last or form.1 == last) else return name

  // The last word's first letter is kept, in case it's a capital.
  "{name[..name.size - last.size + 1]}{if is_plural { many[1..] } else { one[1..] }}"
}
