import server/scenarios { CommandResult, run_command }
import ./main { with_tool }
import ./pace { rice_and_onion }

test "the work and the amounts each have their own factor" with scenarios {
  with_tool(() => {
    input = [
      `# Mash`,
      `Serves 2`,
      `500 g potatoes ] peel (6 min) ] boil (1 min, wait 15 min) \ mash (3 min)`,
      `salt                                                      /`,
    ].join("\n")

    expect run_command("--serves 6 --work 1.5", input: input) == CommandResult {
      stdout: """
        # Mash

        Serves 6. Takes 31 min, with 16 min hands-on.

        ## Scaling

        Amounts are multiplied by 3. Work is multiplied by 1 1/2, and rounded up. Waits, and numbers in the actions, are as written.
        Only an amount at the start of an ingredient is scaled, so check these:

        - salt, on line 4

        ## Shopping list

        - 1500 g potatoes
        - salt

        ## Instructions

        1. [0:00] Peel 1500 g potatoes. Work for 9 min.
        2. [0:09] Boil the potatoes from step 1. Work for 2 min, then leave for 15 min, until 0:26.
        3. [0:26] Mash the potatoes from step 2 and salt. Work for 5 min.

        Ready at 0:31.

        """,
    }
  })
}

test "with --work 1, a scaled page still says that its times are as written" with scenarios {
  with_tool(() => {
    expect run_command("--work 1 --scale 2", input: rice_and_onion) == CommandResult {
      stdout: """
        # Recipe

        Takes 14 min, with 6 min hands-on.

        ## Scaling

        Amounts are multiplied by 2. Times, and numbers in the actions, are as written.

        ## Shopping list

        - 400 g rice
        - 2 onions

        ## Instructions

        1. [0:00] Boil 400 g rice. Work for 1 min, then leave for 12 min, until 0:13.
        2. [0:09] Meanwhile, chop 2 onions. Work for 4 min.
        3. [0:13] Serve the rice from step 1 and the onions from step 2. Work for 1 min.

        Ready at 0:14.

        """,
    }
  })
}

test "a factor of 1 changes nothing, for the work or for the amounts" with scenarios {
  with_tool(() => {
    expect run_command("omelette --work 2/2") == run_command("omelette")
    slower = run_command("omelette --work 2")
    expect run_command("omelette --work 2 --scale 1") == slower
    expect run_command("omelette --work 2 --serves 2") == slower
    expect not slower.stdout.contains("check these")

    // The 30 s has become a minute, so the clock needs no seconds.
    expect slower.stdout.ends_with("\nReady at 0:09.\n")
  })
}
