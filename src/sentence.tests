fn said(action: Str) -> Text { with_inputs(action, ["X"]) }

test "inputs follow the action's verbs" {
  expect said("whisk") == "whisk X"
  expect said("whisk together") == "whisk together X"
  expect said("stir in") == "stir in X"
  expect said("finely chop") == "finely chop X"
  expect said("peel, core and thinly slice") == "peel, core and thinly slice X"
  expect said("fold gently") == "fold X gently"
  expect said("bake at 180 C") == "bake X at 180 C"
  expect said("bring to a boil") == "bring X to a boil"
}

test "an action with an object of its own still names its inputs" {
  expect said("shape the loaves") == "shape the loaves, using X"
}

test "a _ says where the inputs go" {
  expect said("pour _ into a tin and level") == "pour X into a tin and level"
}

test "an action with no inputs is left as it is" {
  expect with_inputs("heat the oven", []) == "heat the oven"
}

test "lists, capitals and articles" {
  expect listed(["a", "b"]) == "a and b" and listed(["a", "b", "c"]) == "a, b and c"
  expect capitalized("émincer") == "Émincer"
  expect definite(each("pinch of salt", "a pinch of salt", "The pinch of salt"))
    == "the pinch of salt"
}

test "emphasis isn't taken for the inputs' place, and no place is left blank" {
  expect said("whisk _gently_ in a bowl") == "whisk _gently_ X in a bowl"
  expect said("pour _ into a tin and level _") == "pour X into a tin and level it"
  expect with_inputs("line _ with paper", []) == "line it with paper"
}

table Word | text: Str | places: Int = 0 {
  plain    | "gently"
  joining  | "into"
  article  | "the"
  stressed | "_well_"
  bold     | "__slowly!__"
  joined   | "tin_2"
  place    | "_"       | 1
  comma    | "_,"      | 1
  enclosed | "(_)"     | 1
  long     | "___"     | 1
}

test "an instruction has its inputs once and whole, all its words, and no blank" (
  drawn: List<Word>,
  has_inputs: Bool,
) {
  inputs: List<Text> = if has_inputs { ["X"] } else { [] }
  written = with_inputs("fold" + drawn.map(word => " {word.text}").join(""), inputs)
  words = written.words().map(word => unicode.trim_where(word, c => c is ',' | '(' | ')'))
  expect words.count(word => word == "X") == inputs.size
  expect words.count(word => word is "X" | "it") == max(drawn.sum(word => word.places), inputs.size)
  expect words[1..].filter(word => word is not "X" | "it" | "using")
    == drawn.filter(word => word.places == 0).map(word => word.text)
}
