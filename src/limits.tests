// These tests run the command on recipes with limits. plan.tests tries the search on random ones.
import server/scenarios { CommandResult, run_command }
import ./main { refusal, with_tool }

test "other work goes into a wait whose limit allows it, and limits aren't scaled" with scenarios {
  with_tool(() => {
    input = [
      `1 egg       ] boil (1 min, wait 6-10 min) ] chill (1 min, wait 5 min) \ serve (1 min)`,
      `200 g pork  ] fry (10 min)                                            /`,
    ].join("\n")

    expect run_command("--scale 2", input: input) == CommandResult {
      stdout: """
        # Recipe

        Takes 18 min, with 13 min hands-on.

        ## Scaling

        Amounts are multiplied by 2. Times, and numbers in the actions, are as written.

        ## Shopping list

        - 2 eggs
        - 400 g pork

        ## Instructions

        1. [0:00] Boil 2 eggs. Work for 1 min, then leave for 6 min, until 0:07. Don't leave it past 0:11.
        2. [0:01] Meanwhile, fry 400 g pork. Work for 10 min.
        3. [0:11] Chill the eggs from step 1. Work for 1 min, then leave for 5 min, until 0:17.
        4. [0:17] Serve the eggs from step 3 and the pork from step 2. Work for 1 min.

        Ready at 0:18.

        """,
    }
  })
}

test "limits on unused steps are ignored" with scenarios {
  with_tool(() => {
    input = [
      `1 l stock      ] heat (1 min, wait 2 min)                        \ simmer (1 min, wait 1 h to 1 h 15 min)`,
      `2 apples       ] chop (5 min, wait exactly 0 min)                /`,
      `2 eggs         ] poach (2 min, wait exactly 3 min)       \ plate (1 min)`,
      `2 slices bread ] toast (2 min, wait 4 min to 4 min 30 s) /`,
    ].join("\n")

    expect run_command("", input: input) == CommandResult {
      stdout: """
        # Recipe

        Takes 1 h 7 min, with 7 min hands-on.

        ## Unused: these never reach the finished dish

        - 2 eggs, on line 3
        - 2 slices bread, on line 4
        - the step "poach", on line 3
        - the step "toast", on line 4
        - the step "plate", on line 3

        ## Shopping list

        - 1 l stock
        - 2 apples

        ## Instructions

        1. [0:00] Heat 1 l stock. Work for 1 min, then leave for 2 min, until 0:03. Set a timer, as the step that takes it isn't until 0:06.
        2. [0:01] Meanwhile, chop 2 apples. Work for 5 min. Don't leave it past 0:06.
        3. [0:06] Simmer the stock from step 1 and the apples from step 2. Work for 1 min, then leave for 1 h, until 1:07. Don't leave it past 1:22.

        Ready at 1:07.

        """,
    }
  })
}

test "the cook stands idle so that the egg isn't overcooked" with scenarios {
  with_tool(() => {
    input = [
      `1 egg       ] boil (1 min, wait exactly 6 min) ] chill (1 min, wait 5 min) \ serve (1 min)`,
      `200 g pork  ] fry (10 min)                                                 /`,
    ].join("\n")

    expect run_command("", input: input) == CommandResult {
      stdout: """
        # Recipe

        Takes 19 min, with 13 min hands-on.

        ## Shopping list

        - 1 egg
        - 200 g pork

        ## Instructions

        1. [0:00] Boil 1 egg. Work for 1 min, then leave for 6 min, until 0:07. Don't leave it past 0:07.
        2. [0:07] Chill the egg from step 1. Work for 1 min, then leave for 5 min, until 0:13. Set a timer, as the step that takes it isn't until 0:18.
        3. [0:08] Meanwhile, fry 200 g pork. Work for 10 min.
        4. [0:18] Serve the egg from step 2 and the pork from step 3. Work for 1 min.

        Ready at 0:19.

        """,
    }
  })
}

test "two mixtures with limits go into one step" with scenarios {
  with_tool(() => {
    input = [
      `100 g noodles  ] boil (1 min, wait 3 or 4 min) ] drain (1 min, wait up to 2 min) \ toss (1 min)`,
      `200 g prawns   ] fry (2 min, wait exactly 0 min)                                 /`,
    ].join("\n")

    expect run_command("", input: input) == CommandResult {
      stdout: """
        # Recipe

        Takes 8 min, with 5 min hands-on.

        ## Shopping list

        - 100 g noodles
        - 200 g prawns

        ## Instructions

        1. [0:00] Boil 100 g noodles. Work for 1 min, then leave for 3 min, until 0:04. Don't leave it past 0:05.
        2. [0:04] Drain the noodles from step 1. Work for 1 min. Don't leave it past 0:07.
        3. [0:05] Fry 200 g prawns. Work for 2 min. Don't leave it past 0:07.
        4. [0:07] Toss the noodles from step 2 and the prawns from step 3. Work for 1 min.

        Ready at 0:08.

        """,
    }
  })
}

test "a job without food keeps its limit, which may need seconds" with scenarios {
  with_tool(() => {
    input = [
      `        ] heat the pan (1 min, wait 2 min to 2 min 30 s) \ fry (1 min, wait 3-4 min)`,
      `2 eggs  ] beat (3 min)                                   /`,
    ].join("\n")

    expect run_command("", input: input) == CommandResult {
      stdout: """
        # Recipe

        Takes 10 min, with 5 min hands-on.

        ## Shopping list

        - 2 eggs

        ## Instructions

        1. [0:00:00] Beat 2 eggs. Work for 3 min.
        2. [0:03:00] Heat the pan. Work for 1 min, then leave for 2 min, until 0:06:00. Don't leave it past 0:06:30.
        3. [0:06:00] Once step 2 is ready, fry the eggs from step 1. Work for 1 min, then leave for 3 min, until 0:10:00. Don't leave it past 0:11:00.

        Ready at 0:10:00.

        """,
    }
  })
}

const clash = "one cook can't keep the limits of the mixtures that meet here: "
  + "try wider ranges, or fewer limits"

test "limits that clash are refused where their mixtures meet" with scenarios {
  with_tool(() => {
    input = [
      `2 eggs         ] poach (2 min, wait exactly 3 min) \ serve (1 min)`,
      `2 slices bread ] toast (2 min, wait exactly 4 min) /`,
    ].join("\n")

    expect run_command("", input: input) == refusal(input, 1, 54, clash)
  })
}

test "limits that only clash for a slower cook are refused" with scenarios {
  with_tool(() => {
    input = [
      `2 eggs        ] poach (2 min, wait 3-4 min) \ serve (1 min)`,
      `1 slice bread ] toast (2 min, wait 2-3 min) /`,
    ].join("\n")

    expect run_command("", input: input).exit_code == 0
    expect run_command("--work 2", input: input) == refusal(input, 1, 47, clash)
  })
}

test "a chain of limits is kept in a recipe of more than 10 steps" with scenarios {
  with_tool(() => {
    egg = "1 egg      ] boil (1 min, wait exactly 6 min) ] chill (1 min, wait 5 min)"
    pork = [
      "200 g pork",
      "trim (1 min, wait exactly 0 min)",
      "slice (2 min, wait exactly 0 min)",
      "pound (1 min, wait exactly 0 min)",
      "salt (1 min, wait exactly 0 min)",
      "flour (1 min, wait exactly 0 min)",
      "fry (2 min, wait exactly 0 min)",
      "turn (1 min, wait exactly 0 min)",
      "drain (1 min)",
    ].join(" ] ")

    input = "{egg.pad_end(pork.size)} \\ serve (1 min)\n{pork} /\n"
    expect run_command("", input: input) == CommandResult {
      stdout: """
        # Recipe

        Takes 19 min, with 13 min hands-on.

        ## Shopping list

        - 1 egg
        - 200 g pork

        ## Instructions

        1. [0:00] Boil 1 egg. Work for 1 min, then leave for 6 min, until 0:07. Don't leave it past 0:07.
        2. [0:07] Chill the egg from step 1. Work for 1 min, then leave for 5 min, until 0:13. Set a timer, as the step that takes it isn't until 0:18.
        3. [0:08] Meanwhile, trim 200 g pork. Work for 1 min. Don't leave it past 0:09.
        4. [0:09] Slice the pork from step 3. Work for 2 min. Don't leave it past 0:11.
        5. [0:11] Pound the pork from step 4. Work for 1 min. Don't leave it past 0:12.
        6. [0:12] Salt the pork from step 5. Work for 1 min. Don't leave it past 0:13.
        7. [0:13] Flour the pork from step 6. Work for 1 min. Don't leave it past 0:14.
        8. [0:14] Fry the pork from step 7. Work for 2 min. Don't leave it past 0:16.
        9. [0:16] Turn the pork from step 8. Work for 1 min. Don't leave it past 0:17.
        10. [0:17] Drain the pork from step 9. Work for 1 min.
        11. [0:18] Serve the egg from step 2 and the pork from step 10. Work for 1 min.

        Ready at 0:19.

        """,
    }
  })
}
