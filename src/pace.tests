import ./helpers { adjusted }
import ./mistake { Place }

fn new_work(times: Str, factor: Str) -> Text {
  seconds.text(adjusted("1 egg ] beat ({times})", work: factor).steps[0].action.work)
}

test "work in whole minutes is rounded up to minutes, however it's written" {
  expect new_work("5 min", "1/2") == "3 min"
  expect new_work("4 min", "1/2") == "2 min"
  expect new_work("180 s", "1/2") == "2 min"
  expect new_work("1 1/2 h", "1.01") == "1 h 31 min"
}

test "other work is rounded up to seconds" {
  expect new_work("45 s", "1/2") == "23 s"
  expect new_work("1.5 min", "1/2") == "45 s"
  expect new_work("30 s", "2") == "1 min"
}

test "no work stays no work, and any other never vanishes" {
  zeros = "0".repeat(40)
  expect new_work(each("0 min", "wait 5 min"), each("1/2", "3", "1{zeros}")) == "0 min"
  expect new_work("1 h", "1/1{zeros}") == "1 min"
  expect new_work("59 s", "1/1{zeros}") == "1 s"
  expect new_work("1 min", "1.{zeros}1") == "2 min"
}

test "work may come to 100 years, and no more" {
  expect new_work("365 days", "100") == "876000 h"
  expect new_work("1 s", "3153600000") == "876000 h"
  expect new_work("365 days", "100.0000001") fails Mistake { problem: :work_too_long, .. }
  expect new_work("1 s", "3153600000.1") fails Mistake { problem: :work_too_long, .. }
  expect new_work(each("1 s", "1 min"), "1" + "0".repeat(each(10, 18, 19, 40))) fails Mistake {
    problem: :work_too_long,
    ..,
  }
}

test "the first used step whose work is too long is blamed, and never an unused one" {
  drawn = [
    `1 leek ] wash (300 days)`,
    `1 egg  ] beat (1 min) ] fry (200 days) ] serve (200 days)`,
  ].join("\n")

  expect adjusted(drawn, work: "150").steps.map(step => step.action.work)
    == [300 * 86_400, 150 * 60, 30_000 * 86_400, 30_000 * 86_400]
  expect adjusted(drawn, work: "200") fails Mistake {
    place: Place { line: 2, column: 25 },
    problem: :work_too_long,
  }
}

test "amounts, waits and limits stay as written" {
  drawn = "Serves 2\n1 1/2 cups rice ] boil (WORK, wait 12-14 min) = base ] rest (wait 90 s)"
  expect adjusted(drawn.replace("WORK", "3 min"), work: "1.5")
    == recipe.parse(drawn.replace("WORK", "5 min"))
}

test "a used step isn't left with less time than its words state" {
  expect adjusted("dough ] knead for 10 min (10 min)", work: "0.9") fails Mistake {
    place: Place { line: 1, column: 9 },
    problem: :work_too_short,
  }

  // The rounding, a wait, a range or a remark leaves enough time, and an unused step needs none.
  expect adjusted("dough ] knead for 10 min (10 min)", work: "0.91") succeeds
  expect adjusted("stock ] simmer for 20 min (2 min, wait 20 min)", work: "1/2") succeeds
  expect adjusted("dough ] knead for 5-10 min (10 min)", work: "1/2") succeeds
  expect adjusted("dough ] knead (about 10 min) (10 min)", work: "1/2") succeeds
  expect adjusted(
    "dough ] knead for 10 min (10 min)\negg ] beat (1 min) ] fry (9 min) ] serve (1 min)",
    work: "1/2",
  ) succeeds
}

type Length = Int where 0 <= it <= 400
type Term = Int where 1 <= it <= 12

test "a recipe comes out as if its brackets had been retyped, or is refused as that would be" (
  count: Length,
  is_in_minutes: Bool,
  wait: Length,
  spare: Length,
  top: Term,
  bottom: Term,
) {
  work = if is_in_minutes { count * 60 } else { count }
  var retyped = 0
  while retyped * bottom < work * top {
    retyped += if work % 60 == 0 { 60 } else { 1 }
  }

  said = max(work + wait - spare, 0)
  drawn = "2 eggs ] stir for {said} seconds (WORK s, wait {wait}-{wait + 600} s)"
  (before, after) = (drawn.replace("WORK", "{work}"), drawn.replace("WORK", "{retyped}"))
  if retyped + wait >= said {
    expect adjusted(before, work: "{top}/{bottom}") == recipe.parse(after)
  } else {
    expect adjusted(before, work: "{top}/{bottom}") fails Mistake { problem: :work_too_short, .. }
    expect recipe.parse(after) fails Mistake { problem: :too_little_time, .. }
  }
}
