import server/scenarios { CommandResult, run_command }
import ./fraction
import ./main { with_tool }

fn list_for(rows: [Str]) -> List<Text> {
  list(rows.map(row => ingredient.parse(row))).map(item => item.text())
}

test "amounts of one thing in one unit are added up exactly" {
  expect list_for(["1/3 cup Sugar", "2 eggs", "1/2 cup sugar"]) == ["5/6 cup Sugar", "2 eggs"]
  expect list_for(["2-3 cloves garlic", "1 clove garlic"]) == ["3 to 4 cloves garlic"]
}

test "a singular and its plural are one thing" {
  expect list_for(["1 egg", "1 egg yolk", "2 eggs"]) == ["3 eggs", "1 egg yolk"]
}

test "different foods are never added up, however alike their names are" {
  rows: List<Text> = [
    "1 egg", "1 large egg", "1 egg white", "1 eggplant", "1 pear", "1 pea", "1 plum",
    "1 plum tomato",
  ]
  expect list_for(rows.map(row => row[..])) == rows
}

test "other units of the same thing are listed next to it" {
  expect list_for(["1 cup oil", "1 tsp salt", "2 tbsp oil", "salt, to taste"])
    == ["1 cup oil", "2 tbsp oil", "1 tsp salt", "salt (to taste)"]
}

test "a total keeps each part's note" {
  expect list_for(["100 g butter, unsalted", "20 g butter", "50 g butter, salted"])
    == ["170 g butter (100 g unsalted; 50 g salted)"]
}

test "lines that can't be added up are all kept" {
  row = each(
    "juice of 1 lemon",
    "a knob of butter",
    "1 cup (240 ml) milk",
    "1 lb 4 oz flour",
    "2 cans (400 g) tomatoes",
  )
  expect list_for([row, row]) == [row, row]
}

type Staple = flour | sugar | salt
type Spoon = tsp | tbsp
type Twelfths = Int where 1 <= it <= 100
data Use { twelfths: Twelfths, spoon: Spoon, food: Staple }

fn mixed(twelfths: Twelfths) -> Text { "{twelfths / 12} {twelfths % 12}/12" }

test "the list has exactly what's used" (uses: List<Use>) {
  lines = list(
    uses.map(use => ingredient.parse("{mixed(use.twelfths)} {use.spoon.name} {use.food.name}"))
  )
  for food in Staple.all {
    for spoon in Spoon.all {
      needed = uses.filter(use => use.food == food and use.spoon == spoon).sum(use => use.twelfths)
      bought = lines
        .filter(line => line.name == food.name and line.amount?.unit?.one == spoon.name)
        .map(line => line.amount?.low.times(fraction.whole(12)).text())
      if needed == 0 { expect bought.is_empty() } else { expect bought == [some("{needed}")] }
    }
  }
}

// Counts the twelfths of a spoon of one food, in first and further amounts alike.
fn twelfths_in(lines: [Ingredient], food: Staple, spoon: Spoon) -> Text {
  var total = fraction.whole(0)
  for line in lines.filter(line => line.name == food.name) {
    for part in line.further.map(next => next.amount) + [line.amount else panic("no amount")] {
      if part.unit?.one == spoon.name { total = total.plus(part.low) }
    }
  }

  total.times(fraction.whole(12)).text()
}

test "the list has exactly what's used, even in further amounts" (
  uses: List<(Use, (Twelfths, Spoon)?)>,
) {
  var rows = List<Ingredient>(), parts = List<Use>()
  for (use, further) in uses {
    var written = "{mixed(use.twelfths)} {use.spoon.name}"
    parts.push(use)
    if further is some((twelfths, spoon)) {
      written.add(" plus {mixed(twelfths)} {spoon.name}")
      parts.push(Use { twelfths, spoon, food: use.food })
    }

    rows.push(ingredient.parse("{written} {use.food.name}"))
  }

  lines = list(rows)
  for food in Staple.all {
    for spoon in Spoon.all {
      needed = parts.filter(use => use.food == food and use.spoon == spoon).sum(use => use.twelfths)
      expect twelfths_in(lines, food, spoon) == "{needed}"
    }
  }
}

test "a number in a note isn't run together with a count, or hidden in a total" {
  expect list_for(["1 lemon, 1/2 juiced", "1 lemon"]) == ["1 lemon (1/2 juiced)", "1 lemon"]
  expect list_for(["1 cup flour, plus 2 tbsp for dusting", "2 cups flour"])
    == ["1 cup flour (plus 2 tbsp for dusting)", "2 cups flour"]
}

test "a T is a tablespoon and a t is a teaspoon, so they aren't added up" {
  expect list_for(["1 t sugar", "2 T sugar", "1 t Sugar"]) == ["2 t sugar", "2 T sugar"]
  expect list_for(["1 lb T-bone", "1 lb t-bone"]) == ["2 lb T-bone"]
}

type Spoonfuls = Int where 1 <= it <= 20

table Spelling | written: Str | teaspoons: Int {
  small        | "t"          | 1
  large        | "T"          | 3
  small_dot    | "t."         | 1
  large_dot    | "T."         | 3
  small_level  | "level t"    | 1
  large_level  | "level T"    | 3
  small_known  | "tsp"        | 1
  large_known  | "tbsp"       | 3
  unknown      | "Tbs"        | 3
}

// Reads a line such as "2 T sugar" as a cook would.
fn teaspoons_in(line: Str) -> Int {
  (count, some(spoon)) = line.cut_last(' ').0.cut(' ') else panic("no spoon")
  spelling = Spelling.all.first_where(known => known.written == spoon) else panic("a new spoon")
  (count.to_int() else panic("no count")) * spelling.teaspoons
}

test "the printed list has as much as the rows, however their spoons are spelled" (
  uses: List<(Spoonfuls, Spelling, Bool)>,
) {
  rows = uses.map(
    ((
      count,
      spoon,
      is_capital,
    )) => "{count} {spoon.written} {if is_capital { "Sugar" } else { "sugar" }}"
  )
  expect list_for(rows.map(row => row[..])).sum(line => teaspoons_in(line))
    == rows.sum(row => teaspoons_in(row))
}

test "an ingredient with further amounts keeps its own line, next to the others of its name"
    with scenarios {
  with_tool(() => {
    input = [
      `1 cup (240 ml) milk   \ mix (3 min)`,
      `1 and ½ tsp salt      |`,
      `1 cup milk            |`,
      `1 cup and 1 tbsp milk |`,
      `1/2 cup milk          /`,
    ].join("\n")

    expect run_command("", input: input) == CommandResult {
      stdout: """
        # Recipe

        Takes 3 min, with 3 min hands-on.

        ## Shopping list

        - 1 cup (240 ml) milk
        - 1 1/2 cups milk
        - 1 cup plus 1 tbsp milk
        - 1 1/2 tsp salt

        ## Instructions

        1. [0:00] Mix 1 cup (240 ml) milk, 1 1/2 tsp salt, 1 cup milk, 1 cup plus 1 tbsp milk and 1/2 cup milk. Work for 3 min.

        Ready at 0:03.

        """,
    }
  })
}
