import server/scenarios { CommandResult, run_command }
import ./main { with_tool }

test "a zero-width space isn't an ingredient, and doesn't stop one from being scaled"
    with scenarios {
  with_tool(() => {
    input = [
      "2\u{200b} eggs ] boil\u{2060} (1 min)",
      "\u{200b}          ] wash up (5 min)\u{feff}",
    ].join("\n")

    expect run_command("--scale 2", input: input) == CommandResult {
      stdout: """
        # Recipe

        Takes 1 min, with 1 min hands-on.

        ## Unused: these never reach the finished dish

        - the step "wash up", on line 2

        ## Scaling

        Amounts are multiplied by 2. Times, and numbers in the actions, are as written.

        ## Shopping list

        - 4 eggs

        ## Instructions

        1. [0:00] Boil 4 eggs. Work for 1 min.

        Ready at 0:01.

        """,
    }
  })
}

test "an action that can't be seen is refused" with scenarios {
  with_tool(() => {
    for (unseen, column) in [("\u{200b}", 11), ("\u{200d}", 10), ("\u{ad}", 10)] {
      refused = run_command("", input: "2 eggs ] {unseen} (1 min)\n")
      expect refused.exit_code == 1 and refused.stdout == ""
      expect refused.stderr.starts_with("-:1:{column}: this bracket has no action")
    }
  })
}

table Ignored | text: Str {
  space       | "\u{200b}"
  joiner      | "\u{2060}"
  order_mark  | "\u{feff}"
}

const pasted = [
  `# Pancakes`,
  `Serves 2`,
  "",
  `1 1/2 cups flour   \ mix (2 min, wait 5-9 min) ] fry _ for 3 min (3 min)`,
  `# or rye           |`,
  `2 large, ripe figs / = batter`,
  `                   ] wash up (5 min)`,
].join("\r\n")

test "a recipe gets the same page or refusal with any of the three ignored characters in it" (
  inserted: List<(u16, Ignored)>,
) with scenarios {
  with_tool(() => {
    for plain in [pasted[..], pasted.replace("(3 min)", "(2 min)")[..]] {
      var text = copy plain
      for (at, ignored) in inserted.sorted_by(((at, _)) => -(Int(at) % (plain.size + 1))) {
        text.insert(Int(at) % (plain.size + 1), ignored.text)
      }

      expect run_command("--serves 3", input: text) == run_command("--serves 3", input: plain)
    }
  })
}

test "they're ignored in every place at once" with scenarios {
  with_tool(() => {
    ignored = each(Ignored.all).text
    text = ignored + pasted.char_list().map(c => "{c}{ignored}").join("")
    printed = run_command("--serves 3", input: text)
    expect printed == run_command("--serves 3", input: pasted) and printed.exit_code == 0
  })
}
