fn said(action: Str) -> Text { with_inputs(action, ["X"]) }

test "inputs follow the action's verbs" {
  expect said("whisk") == "whisk X"
  expect said("whisk together") == "whisk together X"
  expect said("stir in") == "stir in X"
  expect said("finely chop") == "finely chop X"
  expect said("peel, core and thinly slice") == "peel, core and thinly slice X"
  expect said("fold gently") == "fold X gently"
  expect said("bake at 180 C") == "bake X at 180 C"
  expect said("bring to a boil") == "bring X to a boil"
}

test "an action with an object of its own still names its inputs" {
  expect said("shape the loaves") == "shape the loaves, using X"
}

test "a _ says where the inputs go" {
  expect said("pour _ into a tin and level") == "pour X into a tin and level"
}

test "an action with no inputs is left as it is" {
  expect with_inputs("heat the oven", []) == "heat the oven"
}

test "lists, capitals and articles" {
  expect listed(["a", "b"]) == "a and b" and listed(["a", "b", "c"]) == "a, b and c"
  expect capitalized("émincer") == "Émincer"
  expect definite(each("pinch of salt", "a pinch of salt", "The pinch of salt"))
    == "the pinch of salt"
}

test "emphasis isn't taken for the inputs' place, and no place is left blank" {
  expect said("whisk _gently_ in a bowl") == "whisk _gently_ X in a bowl"
  expect said("pour _ into a tin and level _") == "pour X into a tin and level it"
  expect with_inputs("line _ with paper", []) == "line it with paper"
}
