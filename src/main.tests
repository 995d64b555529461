// These tests run the real main on a simulated machine, to try its options, files and exit codes.
// A test of what the page says goes beside its subject's module, and imports `with_tool` from here.
import server/scenarios { CommandResult, run_command, start_command, write_file }

const omelette = [
  `# Omelette`,
  `Serves 2`,
  "",
  `3 eggs        \ beat (1 min)                   \`,
  `salt, a pinch /                                | cook (3 min)`,
  `1/2 tbsp butter ] melt (30 s, wait 1 min)      /`,
  `2 sprigs chives ] chop (1 min)`,
].join("\n")

pub fn with_tool(scene: fn()) {
  scenarios.run(main, autostart: false, files: [("omelette", omelette)], scene)
}

// Returns what the command gives for a mistake at this place in its standard input.
pub fn refusal(input: Str, line: Int, column: Int, message: Str) -> CommandResult {
  pointed_out = "{input.lines()[line - 1]}\n{"^".pad_start(column)}"
  CommandResult { exit_code: 1, stderr: "-:{line}:{column}: {message}\n{pointed_out}\n" }
}

test "a recipe comes from a file or from standard input" with scenarios {
  with_tool(() => {
    expected = CommandResult {
      stdout: """
        # Omelette

        Serves 2. Takes 4 min 30 s, with 4 min 30 s hands-on.

        ## Unused: these never reach the finished dish

        - 2 sprigs chives, on line 7
        - the step "chop", on line 7

        ## Shopping list

        - 3 eggs
        - salt (a pinch)
        - 1/2 tbsp butter

        ## Instructions

        1. [0:00:00] Melt 1/2 tbsp butter. Work for 30 s, then leave for 1 min, until 0:01:30.
        2. [0:00:30] Meanwhile, beat 3 eggs and salt (a pinch). Work for 1 min.
        3. [0:01:30] Cook the mixture from step 2 and the butter from step 1. Work for 3 min.

        Ready at 0:04:30.

        """,
    }

    expect run_command("omelette") == expected
    expect run_command("", input: omelette) == expected
    expect run_command("-", input: "\u{feff}{omelette.replace("\n", "\r\n")}") == expected
  })
}

test "the amounts are scaled by a factor, or to serve some number" with scenarios {
  with_tool(() => {
    expected = CommandResult {
      stdout: """
        # Omelette

        Serves 3. Takes 4 min 30 s, with 4 min 30 s hands-on.

        ## Unused: these never reach the finished dish

        - 3 sprigs chives, on line 7
        - the step "chop", on line 7

        ## Scaling

        Amounts are multiplied by 1 1/2. Times, and numbers in the actions, are as written.
        Only an amount at the start of an ingredient is scaled, so check these:

        - salt (a pinch), on line 5

        ## Shopping list

        - 4 1/2 eggs
        - salt (a pinch)
        - 3/4 tbsp butter

        ## Instructions

        1. [0:00:00] Melt 3/4 tbsp butter. Work for 30 s, then leave for 1 min, until 0:01:30.
        2. [0:00:30] Meanwhile, beat 4 1/2 eggs and salt (a pinch). Work for 1 min.
        3. [0:01:30] Cook the mixture from step 2 and the butter from step 1. Work for 3 min.

        Ready at 0:04:30.

        """,
    }

    expect run_command("omelette --scale 3/2") == expected
    expect run_command("omelette --serves 3") == expected
  })
}

test "a scale that makes no sense is refused" with scenarios {
  with_tool(() => {
    for options in ["--scale 0", "--scale -1", "--serves 1/0", "--scale 2 --serves 2"] {
      refused = run_command("omelette {options}")
      expect refused.exit_code == 2 and refused.stdout == ""
    }

    expect run_command("--serves 2", input: "1 egg ] fry (2 min)") == CommandResult {
      exit_code: 1,
      stderr: "brackets: --serves needs a line such as Serves 4 above the drawing\n",
    }
  })
}

test "--scale and --serves can't both be given" with scenarios {
  with_tool(() => {
    refused = run_command("--scale 2 --serves 4", input: "Serves 2\n2 eggs ] fry (2 min)\n")
    expect refused.exit_code == 2 and refused.stdout == "" and refused.stderr.contains("not both")
  })
}

test "--work takes a number above 0, and is in the usage text" with scenarios {
  with_tool(() => {
    for factor in ["0", "0.0", "-1", "1/0", "1&1/2", "2x", "half"] {
      refused = run_command("omelette --work {factor}")
      expect refused.exit_code == 2 and refused.stdout == "" and refused.stderr.contains("above 0")
    }

    expect run_command("omelette --work 1½") == run_command("omelette --work 1.5")
    expect run_command("--help").stdout.contains("  --work N  ")
  })
}

test "a mistake is shown in its line, and nothing else is printed" with scenarios {
  with_tool(() => {
    write_file("bad", "# Eggs\n2 eggs ] boil\n")
    expect run_command("bad") == CommandResult {
      exit_code: 1,
      stderr: """
        bad:2:10: this action has to end with its times, as in (2 min) or (2 min, wait 1 h)
        2 eggs ] boil
                 ^

        """,
    }

    expect run_command("", input: "") == CommandResult {
      exit_code: 1,
      stderr: "-: there's no dish: no bracket gathers an ingredient\n",
    }
  })
}

test "a file that can't be read is refused" with scenarios {
  with_tool(() => {
    write_file("latin", [u8(0xe9)])
    expect run_command("latin")
      == CommandResult { exit_code: 1, stderr: "brackets: the recipe isn't UTF-8 text\n" }
    expect run_command("x")
      == CommandResult { exit_code: 2, stderr: "brackets: \"x\": no such file or folder\n" }
  })
}

test "a reader that goes away ends the tool with 141" with scenarios {
  with_tool(() => {
    process = start_command("omelette")
    process.close_output()
    expect process.wait_for_exit(1m) == 141
  })
}

test "a damaged recipe is written out or refused, and never panics" (
  position: u16,
  removed: Bool,
  inserted: Text,
) {
  at = Int(position) % omelette.size
  text = "{omelette[..at]}{inserted}{omelette[if removed { at + 1 } else { at }..]}"
  parsed = recipe.parse(text) catch found {
    expect explain("in", text, found).starts_with("in:")
    return
  }

  expect page.write(parsed, Factors { amounts: fraction.whole(2) }).contains("## Shopping list")
}
