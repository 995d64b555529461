// What the tests of several modules share. Those that run the command use main.tests too.
import ./fraction { Fraction }
import ./number
import ./page { Factors }
import ./recipe { Recipe }

fn factor(text: Str) -> Fraction { number.parse(text) else panic("bad factor") }

// Reads a recipe, and multiplies its amounts and its work as --scale and --work would.
pub fn adjusted(drawn: Str, scale: Str = "1", work: Str = "1") -> Recipe {
  Factors { amounts: factor(scale), work: factor(work) }.apply(recipe.parse(drawn))
}

pub fn page_for(drawn: Str, scale: Str) -> Text {
  page.write(recipe.parse(drawn), Factors { amounts: factor(scale) })
}

// Returns the shopping list's line for one ingredient, which the instructions have to repeat.
pub fn doubled(row: Str) -> Text {
  printed = page_for("{row} ] mix (1 min)", "2")
  (_, some(list)) = printed.cut_text("## Shopping list\n\n- ") else panic("no shopping list")
  line = list.cut('\n').0
  if not printed.contains("Mix {line}. Work") { panic("the instructions differ from the list") }
  line
}
