import server/scenarios { CommandResult, run_command }
import ./main { refusal, with_tool }

test "an action has a working time, a waiting time or both" {
  expect parse(each("whisk (2 min)", "whisk. (2 min)"))
    == Action { words: "whisk", work: 120, wait: 0 }
  expect parse("rest (Wait 1 h)") == Action { words: "rest", work: 0, wait: 3_600 }
  expect parse(each("boil (30 s, wait 5 min)", "boil (work 30 s,wait 5 min)"))
    == Action { words: "boil", work: 30, wait: 300 }
}

test "an action can name its mixture, and have parentheses of its own" {
  expect parse("bake at 180 C (350 F) (wait 1 h) = loaf")
    == Action { words: "bake at 180 C (350 F)", work: 0, wait: 3_600, makes: "loaf" }
}

test "an action without its words or its times is refused" {
  expect parse(each("", "(2 min)", ". (2 min)")) fails Problem.no_action
  expect parse(each("whisk", "whisk 2 min", "whisk (2 min")) fails Problem.no_times
  expect parse(
    each("whisk ()", "whisk (hard)", "boil (1 min, 5 min)", "boil (wait 5 min, 1 min)")
  ) fails Problem.bad_time
  expect parse(each("whisk (2 min) hard", "whisk (2 min) =")) fails Problem.bad_label
}

fn ends_of(wait: Str) -> Text {
  found = parse("boil (1 min, wait {wait})")
  if found.limit is some(limit) { "{found.wait} to {limit}" } else { "{found.wait}" }
}

test ends_of {
  "6 min"             => "360"
  "6-8 min"           => "360 to 480"
  "3 or 4 min"        => "180 to 240"
  "45 s to 1 min"     => "45 to 60"
  "1 h to 1 h 15 min" => "3600 to 4500"
  "1 1/2 – 2h"        => "5400 to 7200"
  "0-2 min"           => "0 to 120"
  "exactly 6 min"     => "360 to 360"
  "Exactly 0 min"     => "0 to 0"
  "up to 2 min"       => "0 to 120"
  "UP TO 1 h 30 min"  => "0 to 5400"
}

test "a wait's range has to rise" {
  expect ends_of(
    each("7-6 min", "6-6 min", "60 s to 1 min", "45 to 1 min", "1-1/2 h", "up to 0 min")
  ) fails Problem.bad_limit
}

test "each end of a limit follows the rules for a time" {
  expect ends_of(
    each(
      "1-1 h 30 min",
      "1 h 15-20 min",
      "6 min to 8",
      "6-8",
      "6 min to",
      "-8 min",
      "1-2-3 min",
      "1 min to 2 min or 3 min",
      "6 and 8 min",
      "1-2 weeks",
      "1 h to 1 h 90 min",
      "exactly",
      "exactly 6-8 min",
      "up to 1-2 min",
      "up to exactly 2 min",
    )
  ) fails Problem.bad_time
  expect ends_of(
    each("0.5-2 s", "1-2.5 s", "exactly 0.5 s", "up to 0.5 s")
  ) fails Problem.part_of_second
  expect ends_of(each("1-36501 days", "up to 36501 days")) fails Problem.time_too_long
}

test "work is one length" {
  work = each("6-8 min", "6 min to 8 min", "exactly 6 min", "up to 2 min")
  expect parse(each("boil ({work})", "boil ({work}, wait 1 min)")) fails Problem.bad_time
}

test "a time in the words is checked against the work and the lower end" {
  expect parse("roast for 25 min (wait 20-25 min)") fails Problem.too_little_time
  expect parse("roast for 25 min (5 min, wait 20-25 min)").limit == 1_500
  expect parse("roast for 20-25 min (wait 20-25 min)").wait == 1_200
}

test "any two times are a limit just if they rise" (low: Seconds, high: Seconds) {
  between = each("-", " - ", "–", " to ", " OR ")
  wait = each("{seconds.text(low)}{between}{seconds.text(high)}", "{low}{between}{high} s")
  if low < high {
    expect ends_of(wait) == "{low} to {high}"
  } else {
    expect ends_of(wait) fails Problem.bad_limit
  }
}

table Form | written: Str             | has_work: Bool | has_wait: Bool {
  work     | "(# min)"                | true           | false
  worded   | "(Work #m)"              | true           | false
  wait     | "( wait 0 h # minutes )" | false          | true
  both     | "(# MIN, WAIT # min)"    | true           | true
}

// These are meant as times, but can't be read.
const vague_times: List<Str> = [
  "(wait overnight)", "(8-10 min)", "(work 1 to 2 h)", "(2 min; wait 1 h)", "(covered, 20 min)",
  "(wait 1 h",
]

table Remark | text: Str {
  nothing    | ""
  verb       | ", then drain"
  heat       | " at 180 C (350 F)"
  size       | " (2 cm, evenly)"
  advice     | " (work quickly, waiting spoils it)"
  guide      | " until golden (about 5 min)"
  share      | " (2 min a side)"
}

data Timed { remark: Remark, form: Form, minutes: u8 }

fn Timed.written(self) -> Text { "{@remark.text} {@form.written.replace("#", "{@minutes}")}" }

test "an action is accepted only if all the times in it are counted" (
  earlier: List<Timed>,
  last: Timed,
) {
  time = Int(last.minutes) * 60
  alone = parse("boil{last.written()}")
  expect alone.words == "boil{last.remark.text}"
  expect alone.work == (if last.form.has_work { time } else { 0 })
  expect alone.wait == (if last.form.has_wait { time } else { 0 })

  for before in earlier.map(timed => timed.written()) + vague_times.map(text => " {text}") {
    expect parse("boil{before}{last.written()}") fails _
  }
}

// What follows writes times into an action's words, and works out without the program's reader how
// long the step has to be given.

table TimeUnit | size: Int    | spellings: Str {
  second       | 1            | "sec secs Second seconds"
  minute       | 60           | "min mins minute MINUTES"
  hour         | 3_600        | "h Hr hrs hour hours"
  day          | 86_400       | "day Days"
  week         | 7 * 86_400   | "week weeks"
  month        | 28 * 86_400  | "month months"
  year         | 365 * 86_400 | "year years"
}

table Part | written: Str | halves: Int {
  whole    | ""           | 0
  point    | ".5"         | 1
  spaced   | " 1/2"       | 1
  glyph    | "½"          | 1
  worded   | " and 1/2"   | 1
  dashed   | "-1/2"       | 1
}

table Range | before: Str | joint: Str {
  hyphen    | ""          | "-"
  dash      | ""          | " – "
  up_to     | ""          | " to "
  either    | ""          | " OR "
  between   | "between "  | " and "
}

// These are "2 h", "2 h 10 min", "2-3 h", "2 h to 3 h", "2 h 10 min to 3 h", "2 to 2 h 10 min" and
// "2 h 10-11 min".
type Shape = single | two_parts | counts | times | from_two_parts | to_two_parts | last_part

type Few = Int where 1 <= it <= 30

data Mention {
  count: Few,
  part: Part,
  unit: TimeUnit,
  spelling: u8,
  is_tight: Bool,
  shape: Shape,
  range: Range,
}

fn Mention.with_unit(self, count: Str, unit: TimeUnit) -> Text {
  spellings = unit.spellings.words().list()
  "{count}{if @is_tight { "" } else { " " }}{spellings[Int(@spelling) % spellings.size]}"
}

// Returns the words, and the least whole number of seconds that's enough for them.
fn Mention.written(self) -> (Text, Int) {
  (low, high) = ("{@count}{@part.written}", @with_unit("{@count + 1}", @unit))
  (first, length) = (@with_unit(low, @unit), ((2 * @count + @part.halves) * @unit.size).ceil_div(2))
  if @unit is :second or @shape is :single { return (first, length) }
  smaller = TimeUnit.all[Int(@unit) - 1]
  (second, longer) = (@with_unit("2", smaller), length + 2 * smaller.size)
  top = @with_unit("{@count + 2}", @unit)
  (before, joint) = (@range.before, @range.joint)
  match @shape {
    :single | :two_parts => ("{first} {second}", longer)
    :counts => ("{before}{low}{joint}{high}", length)
    :times => ("{before}{first}{joint}{high}", length)
    :from_two_parts => ("{before}{first} {second}{joint}{top}", longer)
    :to_two_parts => ("{before}{low}{joint}{first} {second}", length)
    :last_part => ("{before}{first} 2{joint}{@with_unit("3", smaller)}", longer)
  }
}

// None of these gives a time.
table Filler | text: Str {
  comma      | ", then "
  heat       | " at 180 C for "
  tips       | " with a 1M or 2D tip, 90 s and 45m, for "
  longer     | " with 99 mint leaves, 99 hôtel pans and 99 daylilies for "
  remark     | " (up to 99 days) for "
  nested     | " (or (if cold) 99 days at most) for "
  words      | " overnight or ninety days, approx."
}

test "an action is accepted just if it's given the longest time that its words state" (
  mentions: List<(Filler, Mention)>,
  share: u8,
) {
  var words = "boil", longest = 0
  for (filler, mention) in mentions {
    (written, length) = mention.written()
    words.add("{filler.text}{written}")
    longest = max(longest, length)
  }

  work = longest * Int(share) / 256
  expect parse("{words} ({work} s, wait {longest - work} s)")
    == Action { words, work: Seconds(work), wait: Seconds(longest - work) }
  if longest > 0 {
    expect parse("{words} ({work} s, wait {longest - work - 1} s)") fails Problem.too_little_time
  }
}

// Returns the mixture's name, or why it's refused. The step has time for anything.
fn name_for(name: Str) -> Text {
  found = parse("mix (wait 36500 days) = {name}") catch problem { return problem.name }
  found.makes else panic("the name was lost")
}

test "a name is refused just if it states a time" (mention: Mention, filler: Filler) {
  // Parentheses there would be taken for the action's times.
  start = "batter{filler.text.cut('(').0}"
  expect name_for("{start}the tin") == "{start}the tin"
  expect name_for("{start}{mention.written().0}{each("", " in all")}") == "time_in_name"
}

test name_for {
  "10 min eggs"        => "time_in_name"
  "batter, rest 0 min" => "time_in_name"
  "7-minute frosting"  => "7-minute frosting"
  "overnight oats"     => "overnight oats"
}

// These tests run the command.

test "a limit that falls, or is too short for the action's words, is refused" with scenarios {
  with_tool(() => {
    falling = run_command("", input: "1 egg ] boil (1 min, wait 7-6 min) ] peel (1 min)\n")
    expect falling.exit_code == 1 and falling.stdout == ""
    expect falling.stderr.starts_with("-:1:9: a wait's range goes from less to more")

    input = "1 kg potatoes ] roast for 25 min (wait 20-25 min) ] serve (1 min)\n"
    short = run_command("", input: input)
    expect short.exit_code == 1 and short.stdout == "" and short.stderr.contains("longer time")
  })
}

test "words below a mixture's name are refused, and so is a time in it" with scenarios {
  with_tool(() => {
    below = "200 g flour \\ mix (2 min) = batter\n2 eggs      / then chill for 30 min\n"
    words_below = "a mixture's name stands on one line, with no words below it: "
      + "give any further action its own bracket"
    expect run_command("", input: below) == refusal(below, 1, 15, words_below)

    input = "2 eggs ] mix (2 min) = batter, then chill for 30 min"
    time_in_name = "a mixture's name can't state a time: give any further action its own bracket"
    expect run_command("", input: input) == refusal(input, 1, 10, time_in_name)
  })
}

test "a wait whose range breaks at its dash is refused" with scenarios {
  with_tool(() => {
    input = "2 eggs \\ boil (1 min, wait 0 min -\n1 leek / 30 s)\n"
    message = "can't read these times: "
      + "a dash at a line break is taken for a leader, so write the wait on one line"
    expect run_command("", input: input) == refusal(input, 1, 10, message)
  })
}

test "a dash that's outside the wait, or is never a leader, is no mistake" with scenarios {
  with_tool(() => {
    input = [
      `2 eggs    \ boil (1 min, - ] peel (2 min)`,
      `1 l water | wait 6 –`,
      `          | 8 min) = ---`,
      `          / boiled eggs`,
    ].join("\n")

    expect run_command("", input: input) == CommandResult {
      stdout: """
        # Recipe

        Takes 9 min, with 3 min hands-on.

        ## Shopping list

        - 2 eggs
        - 1 l water

        ## Instructions

        1. [0:00] Boil 2 eggs and 1 l water. Work for 1 min, then leave for 6 min, until 0:07. Don't leave it past 0:09.
        2. [0:07] Peel the boiled eggs from step 1. Work for 2 min.

        Ready at 0:09.

        """,
    }
  })
}
