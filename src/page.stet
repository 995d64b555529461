// Writes the finished page, as Markdown that also reads well as plain text.
import ./fraction { Fraction }
import ./instructions
import ./pace
import ./plan { Plan }
import ./recipe { Recipe, Row }
import ./scaling
import ./seconds
import ./shopping
import ./usage { Usage }

// What a recipe's amounts and its work are multiplied by.
pub data Factors { amounts: Fraction = fraction.whole(1), work: Fraction = fraction.whole(1) }

fn Factors.changes_amounts(self) -> Bool { @amounts != fraction.whole(1) }

fn Factors.changes_work(self) -> Bool { @work != fraction.whole(1) }

pub fn Factors.apply(self, written: Recipe) -> Recipe {
  pace.paced(scaling.scaled(written, @amounts), @work)
}

fn heading(recipe: Recipe, made: Plan) -> Text {
  spec takes = seconds.text(made.total_time(recipe))
  spec hands_on = seconds.text(made.working_time(recipe))
  claim result.ends_with("Takes {takes}, with {hands_on} hands-on.\n")
  claim if recipe.serves is some(count) {
    result.ends_with("\nServes {count.text()}. Takes {takes}, with {hands_on} hands-on.\n")
  }

  serves = if recipe.serves is some(count) { "Serves {count.text()}. " } else { "" }
  total = seconds.text(made.total_time(recipe))
  working = seconds.text(made.working_time(recipe))
  "# {recipe.title else "Recipe"}\n\n{serves}Takes {total}, with {working} hands-on.\n"
}

// A section with no lines is left out.
fn section(title: Str, lines: [Text]) -> Text {
  if lines.is_empty() { "" } else { "\n## {title}\n\n{lines.join("\n")}\n" }
}

fn shopping_lines(found: Usage) -> List<Text> {
  shopping.list(found.used.map(row => row.ingredient)).map(item => "- {item.text()}")
}

fn row_line(row: Row) -> Text { "- {row.ingredient.text()}, on line {row.line}" }

fn amounts_note(factors: Factors) -> Text {
  if factors.changes_amounts() {
    "Amounts are multiplied by {factors.amounts.text()}. "
  } else {
    ""
  }
}

fn times_note(factors: Factors) -> Text {
  if factors.changes_work() {
    "Work is multiplied by {factors.work.text()}, and rounded up. "
      + "Waits, and numbers in the actions, are as written."
  } else {
    "Times, and numbers in the actions, are as written."
  }
}

// Lists the ingredients that may not have been scaled in full.
fn lines_to_check(found: Usage) -> List<Text> {
  doubtful = found.used.filter(row => scaling.needs_a_look(row.ingredient)).map(row_line)
  if doubtful.is_empty() { return [] }
  ["Only an amount at the start of an ingredient is scaled, so check these:", ""] + doubtful
}

fn scaling_lines(factors: Factors, found: Usage) -> List<Text> {
  var lines = List<Text>()
  if factors.changes_amounts() or factors.changes_work() {
    lines.push(amounts_note(factors) + times_note(factors))
  }

  if factors.changes_amounts() { lines.append(lines_to_check(found)) }
  lines
}

fn unused_lines(recipe: Recipe, found: Usage) -> List<Text> {
  var lines = found.unused.map(row_line)
  for at, step in recipe.steps {
    if not found.is_needed[at] {
      lines.push("- the step \"{step.action.words}\", on line {step.place.line}")
    }
  }

  lines
}

pub fn write(written: Recipe, factors: Factors) -> Text {
  recipe = factors.apply(written)
  made = plan.make(recipe)
  heading(recipe, made)
    + section("Unused: these never reach the finished dish", unused_lines(recipe, made.usage))
    + section("Scaling", scaling_lines(factors, made.usage))
    + section("Shopping list", shopping_lines(made.usage))
    + section("Instructions", instructions.lines(recipe, made))
}
