// Writes the finished page, as Markdown that also reads well as plain text.
import ./fraction { Fraction }
import ./instructions
import ./pace
import ./plan { Plan }
import ./recipe { Recipe, Row }
import ./scaling
import ./seconds
import ./shopping
import ./usage { Usage }

fn heading(recipe: Recipe, made: Plan) -> Text {
  spec takes = seconds.text(made.total_time(recipe))
  spec hands_on = seconds.text(made.working_time(recipe))
  claim result.ends_with("Takes {takes}, with {hands_on} hands-on.\n")
  claim if recipe.serves is some(count) {
    result.ends_with("\nServes {count.text()}. Takes {takes}, with {hands_on} hands-on.\n")
  }

  serves = if recipe.serves is some(count) { "Serves {count.text()}. " } else { "" }
  total = seconds.text(made.total_time(recipe))
  working = seconds.text(made.working_time(recipe))
  "# {recipe.title else "Recipe"}\n\n{serves}Takes {total}, with {working} hands-on.\n"
}

// A section with no lines is left out.
fn section(title: Str, lines: [Text]) -> Text {
  if lines.is_empty() { "" } else { "\n## {title}\n\n{lines.join("\n")}\n" }
}

fn shopping_lines(found: Usage) -> List<Text> {
  shopping.list(found.used.map(row => row.ingredient)).map(item => "- {item.text()}")
}

fn row_line(row: Row) -> Text { "- {row.ingredient.text()}, on line {row.line}" }

fn scaling_lines(factor: Fraction, work_factor: Fraction, found: Usage) -> List<Text> {
  is_paced = work_factor != fraction.whole(1)
  times: Text = if is_paced {
    "Work is multiplied by {work_factor.text()}, and rounded up. "
      + "Waits, and numbers in the actions, are as written."
  } else {
    "Times, and numbers in the actions, are as written."
  }

  if factor == fraction.whole(1) {
    return if is_paced { [times] } else { [] }
  }

  summary = "Amounts are multiplied by {factor.text()}. {times}"
  doubtful = found.used.filter(row => scaling.needs_a_look(row.ingredient)).map(row_line)
  if doubtful.is_empty() { return [summary] }
  [summary, "Only an amount at the start of an ingredient is scaled, so check these:", ""]
    + doubtful
}

fn unused_lines(recipe: Recipe, found: Usage) -> List<Text> {
  var lines = found.unused.map(row_line)
  for at, step in recipe.steps {
    if not found.is_needed[at] {
      lines.push("- the step \"{step.action.words}\", on line {step.place.line}")
    }
  }

  lines
}

// `factor` multiplies the amounts, and `work_factor` the work.
pub fn write(written: Recipe, factor: Fraction, work_factor: Fraction) -> Text {
  recipe = pace.paced(scaling.scaled(written, factor), work_factor)
  made = plan.make(recipe)
  heading(recipe, made)
    + section("Unused: these never reach the finished dish", unused_lines(recipe, made.usage))
    + section("Scaling", scaling_lines(factor, work_factor, made.usage))
    + section("Shopping list", shopping_lines(made.usage))
    + section("Instructions", instructions.lines(recipe, made))
}
