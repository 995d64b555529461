// Writes the finished page, as Markdown that also reads well as plain text.
import ./instructions
import ./plan { Plan }
import ./recipe { Recipe }
import ./seconds
import ./shopping
import ./usage { Usage }

fn heading(recipe: Recipe, made: Plan) -> Text {
  serves = if recipe.serves is some(count) { "Serves {count.text()}. " } else { "" }
  total = seconds.text(made.total_time(recipe))
  working = seconds.text(made.working_time(recipe))
  "# {recipe.title else "Recipe"}\n\n{serves}Takes {total}, with {working} hands-on.\n"
}

// A section with no lines is left out.
fn section(title: Str, lines: [Text]) -> Text {
  if lines.is_empty() { "" } else { "\n## {title}\n\n{lines.join("\n")}\n" }
}

fn shopping_lines(found: Usage) -> List<Text> {
  shopping.list(found.used.map(row => row.ingredient)).map(item => "- {item.text()}")
}

fn unused_lines(recipe: Recipe, found: Usage) -> List<Text> {
  var lines = found.unused.map(row => "- {row.ingredient.text()}, on line {row.line}")
  for at, step in recipe.steps {
    if not found.is_needed[at] {
      lines.push("- the step \"{step.action.words}\", on line {step.place.line}")
    }
  }

  lines
}

pub fn write(recipe: Recipe) -> Text {
  made = plan.make(recipe)
  heading(recipe, made)
    + section("Unused: these never reach the finished dish", unused_lines(recipe, made.usage))
    + section("Shopping list", shopping_lines(made.usage))
    + section("Instructions", instructions.lines(recipe, made))
}
