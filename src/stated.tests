import server/scenarios { CommandResult, run_command }
import ./main { refusal, with_tool }

fn minutes_in(words: Str) -> Text { longest(words).over(fraction.whole(60)).text() }

test "a range counts as its lower end, even in a bare unit" {
  expect minutes_in(
    each("30 s to 1 min", "1/2 min. - 2 min.", "Between 30 sec and 1 min", "for .5-1 min")
  ) == "1/2"
  expect minutes_in(each("1/2 to 1 h 45 min", "30m-1h")) == "30"
}

test "times that don't make a range or get smaller are separate" {
  expect minutes_in(
    each(
      "1 h or 20 min",
      "45 min 1 h",
      "20 min and 1 h",
      "1 h, 30 min",
      "1 h (covered) 30 min",
      "1 h. 10 min before the end, stir",
      "bake at 180 - 60 min",
    )
  ) == "60"
}

test "only a closed parenthesis hides a time" {
  expect minutes_in(each("boil (covered 20 min", "1) boil 20 min", "boil (a (b) 20 min")) == "20"
}

test "other numbers aren't times" {
  expect minutes_in(each("", "stir.", "⅐ h", ".⅐", "1/0", "a 20-minute rest", "2 (big) days"))
    == "0"
}

test "a piping tip isn't a range's lower end" {
  expect minutes_in(each("pipe with a 1M - 5 min", "pipe with a 2S or 5 min by hand")) == "5"
}

test "an action whose words give a longer time than its parentheses is refused" with scenarios {
  with_tool(() => {
    for input in [
      "1 l stock ] simmer for 20 min (1 min) ] strain (1 min)",
      "1 kg beef ] braise for 1 h 30 min (1 min, wait 1 h) ] serve (1 min)",
    ] {
      message = "this action's words give a longer time than its work and wait: "
        + "put the time in the last parentheses, as in (1 min, wait 20 min)"
      expect run_command("", input: input) == refusal(input, 1, 13, message)
    }
  })
}

test "a range's top, a remark and a piping tip ask for no more time" with scenarios {
  with_tool(() => {
    input = [
      "200 g sugar",
      "boil for 20-25 min (1 min, wait 19 min)",
      "chill _ (up to 2 h) (wait 30 min)",
      "pipe with a 2D tip (4 min)",
    ].join(" ] ")

    expect run_command("", input: input) == CommandResult {
      stdout: """
        # Recipe

        Takes 54 min, with 5 min hands-on.

        ## Shopping list

        - 200 g sugar

        ## Instructions

        1. [0:00] Boil 200 g sugar for 20-25 min. Work for 1 min, then leave for 19 min, until 0:20.
        2. [0:20] Chill the sugar from step 1 (up to 2 h). Leave for 30 min, until 0:50.
        3. [0:50] Pipe the sugar from step 2 with a 2D tip. Work for 4 min.

        Ready at 0:54.

        """,
    }
  })
}
