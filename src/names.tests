import server/scenarios { CommandResult, run_command }
import ./helpers { doubled, page_for }
import ./main { with_tool }

// The shopping list tells foods apart by their singulars, so two that shared one would be added up.
test "each known noun has its own singular and plural" {
  for (one, many) in forms {
    for start in ["", "large ", "Small Red ", "large, ripe ", "large,", "big , "] {
      for name in ["{start}{one}", "{start}{many}"] {
        expect inflected(name, is_plural: false) == "{start}{one}"
        expect inflected(name, is_plural: true) == "{start}{many}"
      }
    }
  }
}

test "a name with an unknown word stays as written" {
  name =
    each("", "molasses", "eggs benedict", "bag carrots", "crème eggs", "raw, big eggs", "eggs,")
  expect inflected(name, is_plural: each(false, true)) == name
}

// What follows describes foods with words and commas, and knows which of them a cook would add up.

const descriptions: List<Str> = [
  "small", "medium", "large", "extra-large", "big", "ripe", "firm", "soft", "fresh", "raw", "cold",
  "warm", "hot", "lean", "thick", "thin", "whole", "bone-in", "skin-on", "boneless", "chopped",
  "sun-dried", "red", "puréed",
]

test "a comma is part of a name just if a describing word comes before it" {
  comma = each(", ", ",", " , ")
  for lower in descriptions {
    for word in [lower.lower_ascii(), lower.upper_ascii()] {
      for start in [word, "very {word}", "big,{word}"] {
        expect doubled("1 cup {start}{comma}dark rye, sifted, cold")
          == "2 cups {start}{comma}dark rye (sifted, cold)"
      }
    }
  }

  for name in [
    "flaxseed", "SEED", "shot", "straw", "tins", "gin", "coldest", "lesson", "red rye", "rye (raw)",
    "rye (dried, big)", "red-hot",
  ] {
    expect doubled("1 cup {name}{comma}large, ground") == "2 cups {name} (large, ground)"
  }
}

// `is_known` says that names.stet has the word, so that it allows a singular and a plural.
table Adjective | text: Str  | is_known: Bool {
  large         | "large"    | true
  dried         | "dried"    | true
  boneless      | "boneless" | false
}

type Counted = banana | egg
type Adjectives = List<(Adjective, Bool)> where it.size <= 2
type Factor = Int where 1 <= it <= 6

data Described { adjectives: Adjectives, food: Counted }

fn Described.name(self, count: Int) -> Text {
  start = @adjectives.map(((word, has_comma)) => "{word.text}{if has_comma { "," } else { "" }} ")
  is_singular = count == 1 and @adjectives.all(((word, _)) => word.is_known)
  "{start.join("")}{@food.name}{if is_singular { "" } else { "s" }}"
}

test "each food has its own total, and its whole name in a later step" (
  first: Described,
  others: List<Described>,
  factor: Factor,
) {
  foods = [first] + others
  rows = others.map(food => "{"1 {food.name(1)}".pad_end(60)} |\n").join("")
  printed = page_for(
    "{"1 {first.name(1)} ] peel (1 min)".pad_end(60)} \\ mix (1 min)\n{rows}{" ".repeat(60)} /",
    "{factor}",
  )

  var totals = Map<Described, Int>()
  for food in foods { totals.get_or_insert(food, 0) += factor }
  expect printed.lines().filter(line => line.starts_with("- ")).map(line => copy line)
    == totals.map((food, total) => "- {total} {food.name(total)}")
  expect printed.contains("Mix the {first.name(factor)} from step 1")
}

// These tests run the command.

test "foods whose names begin alike, up to a comma, aren't added up" with scenarios {
  with_tool(() => {
    input = [
      `2 boneless, skinless chicken breasts         \ brown (5 min)`,
      `4 boneless, skinless chicken thighs, trimmed |`,
      `1 onion, chopped                             |`,
      `1 onion, sliced                              /`,
    ].join("\n")

    expect run_command("", input: input) == CommandResult {
      stdout: """
        # Recipe

        Takes 5 min, with 5 min hands-on.

        ## Shopping list

        - 2 boneless, skinless chicken breasts
        - 4 boneless, skinless chicken thighs (trimmed)
        - 2 onions (1 chopped; 1 sliced)

        ## Instructions

        1. [0:00] Brown 2 boneless, skinless chicken breasts, 4 boneless, skinless chicken thighs (trimmed), 1 onion (chopped) and 1 onion (sliced). Work for 5 min.

        Ready at 0:05.

        """,
    }
  })
}

test "a name keeps its comma in the plural, and in a later step" with scenarios {
  with_tool(() => {
    input = [
      `1 large, ripe banana          ] mash (5 min) \ stir (1 min)`,
      `1 cup chopped, toasted pecans                |`,
      `1 cup chopped, pitted dates                  |`,
      `1 tbsp flaxseed, ground                      /`,
    ].join("\n")

    expect run_command("--scale 2", input: input) == CommandResult {
      stdout: """
        # Recipe

        Takes 6 min, with 6 min hands-on.

        ## Scaling

        Amounts are multiplied by 2. Times, and numbers in the actions, are as written.

        ## Shopping list

        - 2 large, ripe bananas
        - 2 cups chopped, toasted pecans
        - 2 cups chopped, pitted dates
        - 2 tbsp flaxseed (ground)

        ## Instructions

        1. [0:00] Mash 2 large, ripe bananas. Work for 5 min.
        2. [0:05] Stir the large, ripe bananas from step 1, 2 cups chopped, toasted pecans, 2 cups chopped, pitted dates and 2 tbsp flaxseed (ground). Work for 1 min.

        Ready at 0:06.

        """,
    }
  })
}

test "a later step doesn't call a food by a piece of its amount" with scenarios {
  with_tool(() => {
    input = [
      `2 cans (400 g) tomatoes ] drain (1 min, wait 9 min)  \ simmer (1 min)`,
      `2 T butter              ] melt (1 min, wait 8 min)   |`,
      `1 cup or 2 sticks lard  ] soften (1 min, wait 7 min) /`,
    ].join("\n")

    expect run_command("", input: input) == CommandResult {
      stdout: """
        # Recipe

        Takes 11 min, with 4 min hands-on.

        ## Shopping list

        - 2 cans (400 g) tomatoes
        - 2 T butter
        - 1 cup or 2 sticks lard

        ## Instructions

        1. [0:00] Drain 2 cans (400 g) tomatoes. Work for 1 min, then leave for 9 min, until 0:10.
        2. [0:01] Meanwhile, melt 2 T butter. Work for 1 min, then leave for 8 min, until 0:10.
        3. [0:02] Meanwhile, soften 1 cup or 2 sticks lard. Work for 1 min, then leave for 7 min, until 0:10.
        4. [0:10] Simmer the tomatoes from step 1, the butter from step 2 and the mixture from step 3. Work for 1 min.

        Ready at 0:11.

        """,
    }
  })
}

test "spoons, commas, plurals and sizes each follow their own rule on one page" with scenarios {
  with_tool(() => {
    input = [
      `1 t sugar                            \ mix (3 min)`,
      `2 T sugar                            |`,
      `1 t Sugar                            |`,
      `1 small, ripe avocado                |`,
      `1 firm, ripe pear                    |`,
      `2 9-inch crusts                      |`,
      `1 can (400 g, drained) beans, rinsed /`,
    ].join("\n")

    expect run_command("--scale 2", input: input) == CommandResult {
      stdout: """
        # Recipe

        Takes 3 min, with 3 min hands-on.

        ## Scaling

        Amounts are multiplied by 2. Times, and numbers in the actions, are as written.
        Only an amount at the start of an ingredient is scaled, so check these:

        - 4 9-inch crusts, on line 6
        - 2 cans (400 g, drained) beans (rinsed), on line 7

        ## Shopping list

        - 4 t sugar
        - 4 T sugar
        - 2 small, ripe avocados
        - 2 firm, ripe pear
        - 4 9-inch crusts
        - 2 cans (400 g, drained) beans (rinsed)

        ## Instructions

        1. [0:00] Mix 2 t sugar, 4 T sugar, 2 t Sugar, 2 small, ripe avocados, 2 firm, ripe pear, 4 9-inch crusts and 2 cans (400 g, drained) beans (rinsed). Work for 3 min.

        Ready at 0:03.

        """,
    }
  })
}
