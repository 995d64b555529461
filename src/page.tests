import ./number
import ./recipe

fn page_for(drawn: Str, factor: Str) -> Text {
  write(recipe.parse(drawn), number.parse(factor) else panic("bad factor"))
}

// Returns the shopping list's line for one ingredient, which the instructions have to repeat.
fn doubled(row: Str) -> Text {
  printed = page_for("{row} ] mix (1 min)", "2")
  (_, some(list)) = printed.cut_text("## Shopping list\n\n- ") else panic("no shopping list")
  line = list.cut('\n').0
  if not printed.contains("Mix {line}. Work") { panic("the instructions differ from the list") }
  line
}

test "a number in two pieces, and a range with or, are scaled whole" {
  expect doubled("1 and 1/2 cups flour") == "3 cups flour"
  expect doubled("2 & 1/4 tsp yeast") == "4 1/2 tsp yeast"
  expect doubled("2 or 3 eggs") == "4 to 6 eggs"
}
