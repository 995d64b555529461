import server/scenarios { CommandResult, run_command }
import ./amount { Term }
import ./helpers { doubled, page_for }
import ./main { with_tool }
import ./pace { rice_and_onion }

// What follows describes foods with words and commas, and knows which of them a cook would add up.

const describing_words: List<Str> = [
  "small", "medium", "large", "extra-large", "big", "ripe", "firm", "soft", "fresh", "raw", "cold",
  "warm", "hot", "lean", "thick", "thin", "whole", "bone-in", "skin-on", "boneless", "chopped",
  "sun-dried", "red", "puréed",
]

test "a comma is part of a name just if a describing word comes before it" {
  comma = each(", ", ",", " , ")
  for lower in describing_words {
    for word in [lower.lower_ascii(), lower.upper_ascii()] {
      for start in [word, "very {word}", "big,{word}"] {
        expect doubled("1 cup {start}{comma}dark rye, sifted, cold")
          == "2 cups {start}{comma}dark rye (sifted, cold)"
      }
    }
  }

  for name in [
    "flaxseed", "SEED", "shot", "straw", "tins", "gin", "coldest", "lesson", "red rye", "rye (raw)",
    "rye (dried, big)", "red-hot",
  ] {
    expect doubled("1 cup {name}{comma}large, ground") == "2 cups {name} (large, ground)"
  }
}

// `is_known` says that names.stet has the word, so that it allows a singular and a plural.
table Adjective | text: Str  | is_known: Bool {
  large         | "large"    | true
  dried         | "dried"    | true
  boneless      | "boneless" | false
}

type Counted = banana | egg
type Adjectives = List<(Adjective, Bool)> where it.size <= 2

data Described { adjectives: Adjectives, food: Counted }

fn Described.name(self, count: Int) -> Text {
  start = @adjectives.map(((word, has_comma)) => "{word.text}{if has_comma { "," } else { "" }} ")
  is_singular = count == 1 and @adjectives.all(((word, _)) => word.is_known)
  "{start.join("")}{@food.name}{if is_singular { "" } else { "s" }}"
}

test "each food has its own total, and its whole name in a later step" (
  first: Described,
  others: List<Described>,
  factor: Term,
) {
  foods = [first] + others
  rows = others.map(food => "{"1 {food.name(1)}".pad_end(60)} |\n").join("")
  printed = page_for(
    "{"1 {first.name(1)} ] peel (1 min)".pad_end(60)} \\ mix (1 min)\n{rows}{" ".repeat(60)} /",
    "{factor}",
  )

  var totals = Map<Described, Int>()
  for food in foods { totals.get_or_insert(food, 0) += factor }
  expect printed.lines().filter(line => line.starts_with("- ")).map(line => copy line)
    == totals.map((food, total) => "- {total} {food.name(total)}")
  expect printed.contains("Mix the {first.name(factor)} from step 1")
}

test "the work and the amounts each have their own factor" with scenarios {
  with_tool(() => {
    input = [
      `# Mash`,
      `Serves 2`,
      `500 g potatoes ] peel (6 min) ] boil (1 min, wait 15 min) \ mash (3 min)`,
      `salt                                                      /`,
    ].join("\n")

    expect run_command("--serves 6 --work 1.5", input: input) == CommandResult {
      stdout: """
        # Mash

        Serves 6. Takes 31 min, with 16 min hands-on.

        ## Scaling

        Amounts are multiplied by 3. Work is multiplied by 1 1/2, and rounded up. Waits, and numbers in the actions, are as written.
        Only an amount at the start of an ingredient is scaled, so check these:

        - salt, on line 4

        ## Shopping list

        - 1500 g potatoes
        - salt

        ## Instructions

        1. [0:00] Peel 1500 g potatoes. Work for 9 min.
        2. [0:09] Boil the potatoes from step 1. Work for 2 min, then leave for 15 min, until 0:26.
        3. [0:26] Mash the potatoes from step 2 and salt. Work for 5 min.

        Ready at 0:31.

        """,
    }
  })
}

test "with --work 1, a scaled page still says that its times are as written" with scenarios {
  with_tool(() => {
    expect run_command("--work 1 --scale 2", input: rice_and_onion) == CommandResult {
      stdout: """
        # Recipe

        Takes 14 min, with 6 min hands-on.

        ## Scaling

        Amounts are multiplied by 2. Times, and numbers in the actions, are as written.

        ## Shopping list

        - 400 g rice
        - 2 onions

        ## Instructions

        1. [0:00] Boil 400 g rice. Work for 1 min, then leave for 12 min, until 0:13.
        2. [0:09] Meanwhile, chop 2 onions. Work for 4 min.
        3. [0:13] Serve the rice from step 1 and the onions from step 2. Work for 1 min.

        Ready at 0:14.

        """,
    }
  })
}

test "a factor of 1 changes nothing, for the work or for the amounts" with scenarios {
  with_tool(() => {
    expect run_command("omelette --work 2/2") == run_command("omelette")
    slower = run_command("omelette --work 2")
    expect run_command("omelette --work 2 --scale 1") == slower
    expect run_command("omelette --work 2 --serves 2") == slower
    expect not slower.stdout.contains("check these")

    // The 30 s has become a minute, so the clock needs no seconds.
    expect slower.stdout.ends_with("\nReady at 0:09.\n")
  })
}
