// Writes the finished page, as Markdown that also reads well as plain text.
import ./recipe { Recipe }
import ./shopping
import ./usage { Usage }

fn heading(recipe: Recipe) -> Text {
  var page = "# {recipe.title else "Recipe"}\n"
  if recipe.serves is some(serves) { page.add("\nServes {serves.text()}.\n") }
  page
}

// A section with no lines is left out.
fn section(title: Str, lines: [Text]) -> Text {
  if lines.is_empty() { "" } else { "\n## {title}\n\n{lines.join("\n")}\n" }
}

fn shopping_lines(found: Usage) -> List<Text> {
  shopping.list(found.used.map(row => row.ingredient)).map(item => "- {item.text()}")
}

fn unused_lines(recipe: Recipe, found: Usage) -> List<Text> {
  var lines = found.unused.map(row => "- {row.ingredient.text()}, on line {row.line}")
  for at, step in recipe.steps {
    if not found.is_needed[at] {
      lines.push("- the step \"{step.action.words}\", on line {step.place.line}")
    }
  }

  lines
}

pub fn write(recipe: Recipe) -> Text {
  found = usage.trace_usage(recipe)
  heading(recipe)
    + section("Unused: these never reach the finished dish", unused_lines(recipe, found))
    + section("Shopping list", shopping_lines(found))
}
