import server/scenarios { CommandResult, run_command }
import ./helpers { adjusted, page_for }
import ./main { with_tool }

fn scale(row: Str, factor: Str) -> Text {
  adjusted("{row} ] mix (1 min)", scale: factor).rows[0].ingredient.text()
}

test "a scaled quantity is an exact fraction" {
  expect scale("3/4 cup milk", "1/3") == "1/4 cup milk"
  expect scale("3/4 cup milk", "1.5") == "1 1/8 cups milk"
  expect scale("100 g flour", "1/7") == "14 2/7 g flour"
  expect scale("0.1 l oil", "3") == "3/10 l oil"
  expect scale("2-3 cloves garlic", "1/2") == "1 to 1 1/2 cloves garlic"
  expect scale("salt, to taste", "2") == "salt (to taste)"
}

test "a counted name agrees with its new count, if its words are known" {
  expect scale("1 large Egg", "2") == "2 large Eggs"
  expect scale("2 bay leaves", "1/2") == "1 bay leaf"
  expect scale("2 tomatoes", "1/4") == "1/2 tomato"
  expect scale("1 bag carrots", "1") == "1 bag carrots"
  expect scale("200 g onion", "2") == "400 g onion"
}

test "a number that scaling leaves alone is pointed out" {
  expect needs_a_look(
    ingredient.parse(each("a lemon", "2 cans (400 g) tomatoes", "1 cup oil, plus ½ tsp"))
  )
  expect not needs_a_look(ingredient.parse(each("1 1/2 cups milk, warm", "1 cup (240 ml) milk")))
}

test "an amount isn't half scaled in silence" {
  expect needs_a_look(ingredient.parse(each("2 or three eggs", "2 eggs, plus one yolk")))
  expect ingredient.parse("1 ¹\u{2044}₂ cups flour") fails :bad_amount
}

test "a number that isn't scaled is pointed out and never added up, however it's written" {
  other =
    each("3 ½ ⅐ ↉ ¹\u{2044}₂ ² ３ ٣ Ⅲ one Two THREE twelve twenty-four hundred".words().list())
  row = each("2 eggs plus N yolks", "2 eggs, plus N yolks", "2 cans (N-ounce) beans")
    .replace("N", other)
  printed = page_for("{row} \\ mix (1 min)\n{row} /", "2")
  expect printed.count(", on line ") == 2 and printed.count("\n- 4 ") == 4
}

test "a word that only has a number's letters in it isn't pointed out" {
  name = each("honey", "bone broth", "tenderloin", "half and half")
  expect not page_for("1 cup {name} ] mix (1 min)", "2").contains("check these")
}

table Token | text: Str | adds: Bool | is_article: Bool | is_word: Bool = true {
  plus      | "plus"    | true       | false
  worded    | "and"     | true       | false
  sign      | "+"       | true       | false            | false
  ampersand | "&"       | true       | false            | false
  a         | "a"       | false      | true
  an        | "an"      | false      | true
  half      | "half"    | false      | false
  either    | "or"      | false      | false
  surplus   | "surplus" | false      | false
  sand      | "sand"    | false      | false
  anise     | "anise"   | false      | false
  accented  | "añejo"   | false      | false
  semicolon | ";"       | false      | false            | false
}

data DrawnToken { token: Token, is_loud: Bool, is_tight: Bool }

test "a row is pointed out and kept by itself just if it adds one more of something" (
  drawn: List<DrawnToken>,
  is_note: Bool,
) {
  var row = if is_note { "2 eggs, cold" } else { "2 eggs" }, last = Token.half, adds_one = false
  for next in drawn {
    token = next.token
    if not next.is_tight or (last.is_word and token.is_word) { row.add(" ") }
    row.add(if next.is_loud { token.text.upper_ascii() } else { token.text })
    adds_one = adds_one or (last.adds and token.is_article)
    last = token
  }

  printed = page_for("{row} \\ mix (1 min)\n{row} /", "2")
  found = (printed.count(", on line "), printed.count("\n- 4 "), printed.count("\n- 8 "))
  expect found == if adds_one { (2, 4, 0) } else { (0, 0, 1) }
}

// These tests run the command.

test "a number in a name or a note stays as written, and is pointed out" with scenarios {
  with_tool(() => {
    input = [
      `2 cans (400 g) tomatoes          \ mix (3 min)`,
      `1 lb (450 g) beef, in 2 cm cubes |`,
      `1 tsp salt and pepper            /`,
    ].join("\n")

    expect run_command("--scale 2", input: input) == CommandResult {
      stdout: """
        # Recipe

        Takes 3 min, with 3 min hands-on.

        ## Scaling

        Amounts are multiplied by 2. Times, and numbers in the actions, are as written.
        Only an amount at the start of an ingredient is scaled, so check these:

        - 4 cans (400 g) tomatoes, on line 1
        - 2 lb (900 g) beef (in 2 cm cubes), on line 2

        ## Shopping list

        - 4 cans (400 g) tomatoes
        - 2 lb (900 g) beef (in 2 cm cubes)
        - 2 tsp salt and pepper

        ## Instructions

        1. [0:00] Mix 4 cans (400 g) tomatoes, 2 lb (900 g) beef (in 2 cm cubes) and 2 tsp salt and pepper. Work for 3 min.

        Ready at 0:03.

        """,
    }
  })
}

test "a yolk that's added to the eggs is pointed out, and isn't lost in a total" with scenarios {
  with_tool(() => {
    input = [
      `2 eggs plus a yolk           \ mix (3 min)`,
      `2 eggs plus a yolk           |`,
      `3/2 cups half and half       |`,
      `1.250 kg apples, cut in half |`,
      `11/16 oz salt                |`,
      `0.125 g saffron              /`,
    ].join("\n")

    expect run_command("--scale 2", input: input) == CommandResult {
      stdout: """
        # Recipe

        Takes 3 min, with 3 min hands-on.

        ## Scaling

        Amounts are multiplied by 2. Times, and numbers in the actions, are as written.
        Only an amount at the start of an ingredient is scaled, so check these:

        - 4 eggs plus a yolk, on line 1
        - 4 eggs plus a yolk, on line 2

        ## Shopping list

        - 4 eggs plus a yolk
        - 4 eggs plus a yolk
        - 3 cups half and half
        - 2 1/2 kg apples (cut in half)
        - 1 3/8 oz salt
        - 1/4 g saffron

        ## Instructions

        1. [0:00] Mix 4 eggs plus a yolk, 4 eggs plus a yolk, 3 cups half and half, 2 1/2 kg apples (cut in half), 1 3/8 oz salt and 1/4 g saffron. Work for 3 min.

        Ready at 0:03.

        """,
    }
  })
}
