import server/scenarios { CommandResult, run_command }
import ./helpers { adjusted }
import ./main { refusal, with_tool }
import ./mistake { Place }

fn new_work(times: Str, factor: Str) -> Text {
  seconds.text(adjusted("1 egg ] beat ({times})", work: factor).steps[0].action.work)
}

test "work in whole minutes is rounded up to minutes, however it's written" {
  expect new_work("5 min", "1/2") == "3 min"
  expect new_work("4 min", "1/2") == "2 min"
  expect new_work("180 s", "1/2") == "2 min"
  expect new_work("1 1/2 h", "1.01") == "1 h 31 min"
}

test "other work is rounded up to seconds" {
  expect new_work("45 s", "1/2") == "23 s"
  expect new_work("1.5 min", "1/2") == "45 s"
  expect new_work("30 s", "2") == "1 min"
}

test "no work stays no work, and any other never vanishes" {
  zeros = "0".repeat(40)
  expect new_work(each("0 min", "wait 5 min"), each("1/2", "3", "1{zeros}")) == "0 min"
  expect new_work("1 h", "1/1{zeros}") == "1 min"
  expect new_work("59 s", "1/1{zeros}") == "1 s"
  expect new_work("1 min", "1.{zeros}1") == "2 min"
}

test "work may come to 100 years, and no more" {
  expect new_work("365 days", "100") == "876000 h"
  expect new_work("1 s", "3153600000") == "876000 h"
  expect new_work("365 days", "100.0000001") fails Mistake { problem: :work_too_long, .. }
  expect new_work("1 s", "3153600000.1") fails Mistake { problem: :work_too_long, .. }
  expect new_work(each("1 s", "1 min"), "1" + "0".repeat(each(10, 18, 19, 40))) fails Mistake {
    problem: :work_too_long,
    ..,
  }
}

test "the first used step whose work is too long is blamed, and never an unused one" {
  drawn = [
    `1 leek ] wash (300 days)`,
    `1 egg  ] beat (1 min) ] fry (200 days) ] serve (200 days)`,
  ].join("\n")

  expect adjusted(drawn, work: "150").steps.map(step => step.action.work)
    == [300 * 86_400, 150 * 60, 30_000 * 86_400, 30_000 * 86_400]
  expect adjusted(drawn, work: "200") fails Mistake {
    place: Place { line: 2, column: 25 },
    problem: :work_too_long,
  }
}

test "amounts, waits and limits stay as written" {
  drawn = "Serves 2\n1 1/2 cups rice ] boil (WORK, wait 12-14 min) = base ] rest (wait 90 s)"
  expect adjusted(drawn.replace("WORK", "3 min"), work: "1.5")
    == recipe.parse(drawn.replace("WORK", "5 min"))
}

test "a used step isn't left with less time than its words state" {
  expect adjusted("dough ] knead for 10 min (10 min)", work: "0.9") fails Mistake {
    place: Place { line: 1, column: 9 },
    problem: :work_too_short,
  }

  // The rounding, a wait, a range or a remark leaves enough time, and an unused step needs none.
  expect adjusted("dough ] knead for 10 min (10 min)", work: "0.91") succeeds
  expect adjusted("stock ] simmer for 20 min (2 min, wait 20 min)", work: "1/2") succeeds
  expect adjusted("dough ] knead for 5-10 min (10 min)", work: "1/2") succeeds
  expect adjusted("dough ] knead (about 10 min) (10 min)", work: "1/2") succeeds
  expect adjusted(
    "dough ] knead for 10 min (10 min)\negg ] beat (1 min) ] fry (9 min) ] serve (1 min)",
    work: "1/2",
  ) succeeds
}

type Length = Int where 0 <= it <= 400
type Term = Int where 1 <= it <= 12

test "a recipe comes out as if its brackets had been retyped, or is refused as that would be" (
  count: Length,
  is_in_minutes: Bool,
  wait: Length,
  spare: Length,
  top: Term,
  bottom: Term,
) {
  work = if is_in_minutes { count * 60 } else { count }
  var retyped = 0
  while retyped * bottom < work * top {
    retyped += if work % 60 == 0 { 60 } else { 1 }
  }

  said = max(work + wait - spare, 0)
  drawn = "2 eggs ] stir for {said} seconds (WORK s, wait {wait}-{wait + 600} s)"
  (before, after) = (drawn.replace("WORK", "{work}"), drawn.replace("WORK", "{retyped}"))
  if retyped + wait >= said {
    expect adjusted(before, work: "{top}/{bottom}") == recipe.parse(after)
  } else {
    expect adjusted(before, work: "{top}/{bottom}") fails Mistake { problem: :work_too_short, .. }
    expect recipe.parse(after) fails Mistake { problem: :too_little_time, .. }
  }
}

// These tests run the command with --work.

pub const rice_and_onion = [
  `200 g rice ] boil (1 min, wait 12 min) \ serve (1 min)`,
  `1 onion    ] chop (4 min)              /`,
].join("\n")

test "a slower cook's plan is made from the new work, and the same waits" with scenarios {
  with_tool(() => {
    expect run_command("--work 2", input: rice_and_onion) == CommandResult {
      stdout: """
        # Recipe

        Takes 16 min, with 12 min hands-on.

        ## Scaling

        Work is multiplied by 2, and rounded up. Waits, and numbers in the actions, are as written.

        ## Shopping list

        - 200 g rice
        - 1 onion

        ## Instructions

        1. [0:00] Boil 200 g rice. Work for 2 min, then leave for 12 min, until 0:14.
        2. [0:06] Meanwhile, chop 1 onion. Work for 8 min.
        3. [0:14] Serve the rice from step 1 and the onion from step 2. Work for 2 min.

        Ready at 0:16.

        """,
    }
  })
}

test "a quicker cook's work is rounded up, to minutes or to seconds" with scenarios {
  with_tool(() => {
    input = `2 apples, cored ] slice (5 min) ] chill (wait 10 min) ] dress (45 s) ] serve (1 min)`
    expect run_command("--work 1/2", input: input) == CommandResult {
      stdout: """
        # Recipe

        Takes 14 min 23 s, with 4 min 23 s hands-on.

        ## Scaling

        Work is multiplied by 1/2, and rounded up. Waits, and numbers in the actions, are as written.

        ## Shopping list

        - 2 apples (cored)

        ## Instructions

        1. [0:00:00] Slice 2 apples (cored). Work for 3 min.
        2. [0:03:00] Chill the apples from step 1. Leave for 10 min, until 0:13:00.
        3. [0:13:00] Dress the apples from step 2. Work for 23 s.
        4. [0:13:23] Serve the apples from step 3. Work for 1 min.

        Ready at 0:14:23.

        """,
    }
  })
}

test "limits stay as written, and count from the end of the new work" with scenarios {
  with_tool(() => {
    input = [
      `1 egg      ] boil (1 min, wait 6-7 min) ] peel (1 min, wait up to 2 min) \ serve (1 min)`,
      `200 g pork ] fry (3 min)                                                 /`,
    ].join("\n")

    expect run_command("--work 3", input: input) == CommandResult {
      stdout: """
        # Recipe

        Takes 24 min, with 18 min hands-on.

        ## Scaling

        Work is multiplied by 3, and rounded up. Waits, and numbers in the actions, are as written.

        ## Shopping list

        - 1 egg
        - 200 g pork

        ## Instructions

        1. [0:00] Fry 200 g pork. Work for 9 min.
        2. [0:09] Boil 1 egg. Work for 3 min, then leave for 6 min, until 0:18. Don't leave it past 0:19.
        3. [0:18] Peel the egg from step 2. Work for 3 min. Don't leave it past 0:23.
        4. [0:21] Serve the egg from step 3 and the pork from step 1. Work for 3 min.

        Ready at 0:24.

        """,
    }
  })
}

test "work that would be too long, or too short for its words, is refused at its step"
    with scenarios {
  with_tool(() => {
    input = "dough ] knead for 10 min (10 min)"
    too_long = "a time can't be over 100 years, and this step's work would be: use a smaller --work"
    expect run_command("--work 5256001", input: input) == refusal(input, 1, 9, too_long)

    too_short = "this action's words give a longer time than its work and wait would be: "
      + "use a larger --work, or write the time as a remark, as in (about 10 min)"
    expect run_command("--work 1/2", input: input) == refusal(input, 1, 9, too_short)

    weighed = "500 g {input}"
    expect run_command("--work 1/2", input: weighed) == refusal(weighed, 1, 15, too_short)
  })
}
