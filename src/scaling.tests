import ./helpers { adjusted }

fn scale(row: Str, factor: Str) -> Text {
  adjusted("{row} ] mix (1 min)", scale: factor).rows[0].ingredient.text()
}

test "a scaled quantity is an exact fraction" {
  expect scale("3/4 cup milk", "1/3") == "1/4 cup milk"
  expect scale("3/4 cup milk", "1.5") == "1 1/8 cups milk"
  expect scale("100 g flour", "1/7") == "14 2/7 g flour"
  expect scale("0.1 l oil", "3") == "3/10 l oil"
  expect scale("2-3 cloves garlic", "1/2") == "1 to 1 1/2 cloves garlic"
  expect scale("salt, to taste", "2") == "salt (to taste)"
}

test "a counted name agrees with its new count, if its words are known" {
  expect scale("1 large Egg", "2") == "2 large Eggs"
  expect scale("2 bay leaves", "1/2") == "1 bay leaf"
  expect scale("2 tomatoes", "1/4") == "1/2 tomato"
  expect scale("1 bag carrots", "1") == "1 bag carrots"
  expect scale("200 g onion", "2") == "400 g onion"
}

test "a number that scaling leaves alone is pointed out" {
  expect needs_a_look(
    ingredient.parse(each("a lemon", "2 cans (400 g) tomatoes", "1 cup oil, plus ½ tsp"))
  )
  expect not needs_a_look(ingredient.parse(each("1 1/2 cups milk, warm", "1 cup (240 ml) milk")))
}

test "an amount isn't half scaled in silence" {
  expect needs_a_look(ingredient.parse(each("2 or three eggs", "2 eggs, plus one yolk")))
  expect ingredient.parse("1 ¹\u{2044}₂ cups flour") fails :bad_amount
}
