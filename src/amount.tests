// These tests show that each form of amount is scaled and printed whole.
import server/scenarios { CommandResult, run_command }
import ./helpers { doubled, page_for }
import ./main { with_tool }

test "a number in two pieces, and a range with or, are scaled whole" {
  expect doubled("1 and 1/2 cups flour") == "3 cups flour"
  expect doubled("2 & 1/4 tsp yeast") == "4 1/2 tsp yeast"
  expect doubled("2 or 3 eggs") == "4 to 6 eggs"
  expect doubled("1/8 TO 2/8 lbs. oil") == "1/4 to 1/2 lb oil"
}

test "an amount in several measures is scaled whole, and nothing is carried" {
  expect doubled("1 cup plus 2 tbsp sugar") == "2 cups plus 4 tbsp sugar"
  expect doubled("1 lb 4 oz apples") == "2 lb 8 oz apples"
  expect doubled("1 lb 12 oz apples") == "2 lb 24 oz apples"
  expect doubled("1 cup (240 ml) milk") == "2 cups (480 ml) milk"
  expect doubled("1/8g+1/8g milk") == "1/4 g plus 1/4 g milk"
}

// What follows writes amounts in every way that a cook may, and works out what the page has to say
// without the program's fractions or its reader.

pub type Eighths = Int where 1 <= it <= 40
pub type Term = Int where 1 <= it <= 6
data Factor { top: Term, bottom: Term }

pub table Mixed | joint: Str {
  spaced        | " "
  worded        | " and "
  capital       | " And "
  ampersand     | " & "
  tight         | "&"
}

pub table Range | joint: Str {
  hyphen        | "-"
  dash          | " – "
  up_to         | " to "
  loud_to       | " TO "
  either        | " or "
  capital       | " Or "
}

pub table DrawnUnit | written: Str | one: Str | many: Str {
  gram              | "g"          | "g"      | "g"
  pound             | " lbs."      | "lb"     | "lb"
  fluid_ounce       | " fl oz"     | "fl oz"  | "fl oz"
  cup               | " Cups"      | "cup"    | "cups"
}

pub table DrawnLink | before: Str | after: Str | printed_before: Str | printed_after: Str {
  direct            | " "         | ""         | " "                 | ""
  plus              | " plus "    | ""         | " plus "            | ""
  capital           | " Plus "    | ""         | " plus "            | ""
  sign              | " + "       | ""         | " plus "            | ""
  tight             | "+"         | ""         | " plus "            | ""
  worded            | " and "     | ""         | " plus "            | ""
  ampersand         | " & "       | ""         | " plus "            | ""
  inside            | " ("        | ")"        | " ("                | ")"
  close             | "("         | ")"        | " ("                | ")"
  padded            | " ( "       | " )"       | " ("                | ")"
  either            | " or "      | ""         | " or "              | ""
  loud_or           | " OR "      | ""         | " or "              | ""
  slash             | "/"         | ""         | " or "              | ""
  about             | " (about "  | ")"        | " (about "          | ")"
  rough             | "( ABOUT "  | " )"       | " (about "          | ")"
}

// `span` is how far a range's top is above its bottom.
pub data DrawnAmount { low: Eighths, span: Eighths?, mixed: Mixed, range: Range, unit: DrawnUnit }

pub fn written_number(eighths: Int, mixed: Mixed) -> Text {
  (units, part) = (eighths / 8, eighths % 8)
  if part == 0 { return "{units}" }
  if units == 0 { "{part}/8" } else { "{units}{mixed.joint}{part}/8" }
}

fn printed_number(eighths: Int, factor: Factor) -> Text {
  (top, bottom) = (eighths * factor.top, 8 * factor.bottom)
  (units, left) = (top / bottom, top % bottom)
  if left == 0 { return "{units}" }
  part = "{left / left.gcd(bottom)}/{bottom / left.gcd(bottom)}"
  if units == 0 { part } else { "{units} {part}" }
}

pub fn DrawnAmount.written(self) -> Text {
  low = written_number(@low, @mixed)
  span = @span else return "{low}{@unit.written}"
  "{low}{@range.joint}{written_number(@low + span, @mixed)}{@unit.written}"
}

fn DrawnAmount.printed(self, factor: Factor) -> Text {
  high = @low + (@span else 0)
  start = if @span is none { "" } else { "{printed_number(@low, factor)} to " }
  unit = if high * factor.top > 8 * factor.bottom { @unit.many } else { @unit.one }
  "{start}{printed_number(high, factor)} {unit}"
}

test "however an amount is written, all of it is scaled wherever it's printed" (
  first: DrawnAmount,
  further: List<(DrawnLink, DrawnAmount)>,
  has_of: Bool,
  factor: Factor,
) {
  var written = first.written(), expected = first.printed(factor)
  for (link, drawn) in further {
    written.add("{link.before}{drawn.written()}{link.after}")
    expected.add("{link.printed_before}{drawn.printed(factor)}{link.printed_after}")
  }

  if has_of { written.add(" of") }
  printed = page_for(
    "{written} milk ] warm (1 min) ] stir (1 min)\n{written} oil",
    "{factor.top}/{factor.bottom}",
  )

  expect printed.lines().filter(line => line.contains("milk") or line.contains("oil")) == [
    "- {expected} oil, on line 2",
    "- {expected} milk",
    "1. [0:00] Warm {expected} milk. Work for 1 min.",
    "2. [0:01] Stir the milk from step 1. Work for 1 min.",
  ]
}

// These tests run the command.

test "a number in two pieces is scaled whole, and added up with others" with scenarios {
  with_tool(() => {
    input = [
      `1 and 1/2 cups flour \ mix (3 min)`,
      `2 & 1/4 tsp yeast    |`,
      `2 or 3 eggs          |`,
      `1/2 cup flour        /`,
    ].join("\n")

    expect run_command("--scale 2", input: input) == CommandResult {
      stdout: """
        # Recipe

        Takes 3 min, with 3 min hands-on.

        ## Scaling

        Amounts are multiplied by 2. Times, and numbers in the actions, are as written.

        ## Shopping list

        - 4 cups flour
        - 4 1/2 tsp yeast
        - 4 to 6 eggs

        ## Instructions

        1. [0:00] Mix 3 cups flour, 4 1/2 tsp yeast, 4 to 6 eggs and 1 cup flour. Work for 3 min.

        Ready at 0:03.

        """,
    }
  })
}

test "further amounts are scaled with the first" with scenarios {
  with_tool(() => {
    input = [
      `1 cup plus 2 tbsp sugar \ mix (3 min)`,
      `1 lb 12 oz apples       |`,
      `1 cup (240 ml) milk     /`,
    ].join("\n")

    expect run_command("--scale 2", input: input) == CommandResult {
      stdout: """
        # Recipe

        Takes 3 min, with 3 min hands-on.

        ## Scaling

        Amounts are multiplied by 2. Times, and numbers in the actions, are as written.

        ## Shopping list

        - 2 cups plus 4 tbsp sugar
        - 2 lb 24 oz apples
        - 2 cups (480 ml) milk

        ## Instructions

        1. [0:00] Mix 2 cups plus 4 tbsp sugar, 2 lb 24 oz apples and 2 cups (480 ml) milk. Work for 3 min.

        Ready at 0:03.

        """,
    }
  })
}

test "further amounts are scaled in the unused list too, and aren't part of the name"
    with scenarios {
  with_tool(() => {
    input = [
      `# Glaze`,
      `Serves 6`,
      "",
      `1-2 cups (240-480ml) milk      ] warm (1 min) \ whisk (2 min)`,
      `1 cup + 2 tbsp (225 g) sugar                  /`,
      `3 oz (85 grams) of butter`,
    ].join("\n")

    expect run_command("--serves 2", input: input) == CommandResult {
      stdout: """
        # Glaze

        Serves 2. Takes 3 min, with 3 min hands-on.

        ## Unused: these never reach the finished dish

        - 1 oz (28 1/3 g) butter, on line 6

        ## Scaling

        Amounts are multiplied by 1/3. Times, and numbers in the actions, are as written.

        ## Shopping list

        - 1/3 to 2/3 cup (80 to 160 ml) milk
        - 1/3 cup plus 2/3 tbsp (75 g) sugar

        ## Instructions

        1. [0:00] Warm 1/3 to 2/3 cup (80 to 160 ml) milk. Work for 1 min.
        2. [0:01] Whisk the milk from step 1 and 1/3 cup plus 2/3 tbsp (75 g) sugar. Work for 2 min.

        Ready at 0:03.

        """,
    }
  })
}

test "an amount after or, a slash or about is scaled with the first" with scenarios {
  with_tool(() => {
    input = [
      `1 cup or 240 ml milk         \ mix (3 min)`,
      `500g/1lb 2oz flour           |`,
      `1/2 cup (About 120 ml) cream |`,
      `1 cup or 2 sticks butter     /`,
    ].join("\n")

    expect run_command("--scale 2", input: input) == CommandResult {
      stdout: """
        # Recipe

        Takes 3 min, with 3 min hands-on.

        ## Scaling

        Amounts are multiplied by 2. Times, and numbers in the actions, are as written.
        Only an amount at the start of an ingredient is scaled, so check these:

        - 2 cups or 2 sticks butter, on line 4

        ## Shopping list

        - 2 cups or 480 ml milk
        - 1000 g or 2 lb 4 oz flour
        - 1 cup (about 240 ml) cream
        - 2 cups or 2 sticks butter

        ## Instructions

        1. [0:00] Mix 2 cups or 480 ml milk, 1000 g or 2 lb 4 oz flour, 1 cup (about 240 ml) cream and 2 cups or 2 sticks butter. Work for 3 min.

        Ready at 0:03.

        """,
    }
  })
}
