test "an action has a working time, a waiting time or both" {
  expect parse(each("whisk (2 min)", "whisk. (2 min)"))
    == Action { words: "whisk", work: 120, wait: 0 }
  expect parse("rest (Wait 1 h)") == Action { words: "rest", work: 0, wait: 3_600 }
  expect parse(each("boil (30 s, wait 5 min)", "boil (work 30 s,wait 5 min)"))
    == Action { words: "boil", work: 30, wait: 300 }
}

test "an action can name its mixture, and have parentheses of its own" {
  expect parse("bake at 180 C (350 F) (wait 1 h) = loaf")
    == Action { words: "bake at 180 C (350 F)", work: 0, wait: 3_600, makes: "loaf" }
}

test "an action without its words or its times is refused" {
  expect parse(each("", "(2 min)", ". (2 min)")) fails Problem.no_action
  expect parse(each("whisk", "whisk 2 min", "whisk (2 min")) fails Problem.no_times
  expect parse(
    each("whisk ()", "whisk (hard)", "boil (1 min, 5 min)", "boil (wait 5 min, 1 min)")
  ) fails Problem.bad_time
  expect parse(each("whisk (2 min) hard", "whisk (2 min) =")) fails Problem.bad_label
}
