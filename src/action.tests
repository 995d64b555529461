test "an action has a working time, a waiting time or both" {
  expect parse(each("whisk (2 min)", "whisk. (2 min)"))
    == Action { words: "whisk", work: 120, wait: 0 }
  expect parse("rest (Wait 1 h)") == Action { words: "rest", work: 0, wait: 3_600 }
  expect parse(each("boil (30 s, wait 5 min)", "boil (work 30 s,wait 5 min)"))
    == Action { words: "boil", work: 30, wait: 300 }
}

test "an action can name its mixture, and have parentheses of its own" {
  expect parse("bake at 180 C (350 F) (wait 1 h) = loaf")
    == Action { words: "bake at 180 C (350 F)", work: 0, wait: 3_600, makes: "loaf" }
}

test "an action without its words or its times is refused" {
  expect parse(each("", "(2 min)", ". (2 min)")) fails Problem.no_action
  expect parse(each("whisk", "whisk 2 min", "whisk (2 min")) fails Problem.no_times
  expect parse(
    each("whisk ()", "whisk (hard)", "boil (1 min, 5 min)", "boil (wait 5 min, 1 min)")
  ) fails Problem.bad_time
  expect parse(each("whisk (2 min) hard", "whisk (2 min) =")) fails Problem.bad_label
}

table Form | written: Str             | has_work: Bool | has_wait: Bool {
  work     | "(# min)"                | true           | false
  worded   | "(Work #m)"              | true           | false
  wait     | "( wait 0 h # minutes )" | false          | true
  both     | "(# MIN, WAIT # min)"    | true           | true
}

// These are meant as times, but can't be read.
const vague_times: List<Str> = [
  "(wait overnight)", "(8-10 min)", "(work 1 to 2 h)", "(2 min; wait 1 h)", "(covered, 20 min)",
  "(wait 1 h",
]

table Remark | text: Str {
  nothing    | ""
  verb       | ", then drain"
  heat       | " at 180 C (350 F)"
  size       | " (2 cm, evenly)"
  advice     | " (work quickly, waiting spoils it)"
  guide      | " until golden (about 5 min)"
  share      | " (2 min a side)"
}

data Timed { remark: Remark, form: Form, minutes: u8 }

fn Timed.written(self) -> Text { "{@remark.text} {@form.written.replace("#", "{@minutes}")}" }

test "an action is accepted only if all the times in it are counted" (
  earlier: List<Timed>,
  last: Timed,
) {
  time = Int(last.minutes) * 60
  alone = parse("boil{last.written()}")
  expect alone.words == "boil{last.remark.text}"
  expect alone.work == (if last.form.has_work { time } else { 0 })
  expect alone.wait == (if last.form.has_wait { time } else { 0 })

  for before in earlier.map(timed => timed.written()) + vague_times.map(text => " {text}") {
    expect parse("boil{before}{last.written()}") fails _
  }
}
