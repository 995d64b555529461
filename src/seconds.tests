test "a time has many spellings" {
  expect parse(each("90 min", "1 h 30 min", "1h30m", "1.5 Hours", "1½ hr", "5400s")) == 5_400
  expect parse("2 days") == 172_800
  expect text(5_400) == "1 h 30 min" and text(3_605) == "1 h 5 s" and text(0) == "0 min"
}

test "what's printed reads back as the same time" (seconds: Seconds) {
  expect parse(text(seconds)) == seconds
}

test "a time that isn't one exact length is refused" {
  expect parse(
    each("", "5", "min", "25-30 min", "-5 min", "1 h 30", "2 weeks", "overnight")
  ) fails Problem.bad_time
  expect parse(each("0.5 s", "1/7 min")) fails Problem.part_of_second
  expect parse(
    each("36501 days", "9999999999999999999 s", "99999999999999999999999 h")
  ) fails Problem.time_too_long
  expect parse("36500 days") == 3_153_600_000
}

table Unit | size: Int {
  d        | 86_400
  h        | 3_600
  min      | 60
  s        | 1
}

type Halves = Int where 1 <= it <= 240
data Length { halves: Halves, unit: Unit, is_carried: Bool }

fn Length.seconds(self) -> Int { (@halves * @unit.size).ceil_div(2) }

fn Length.written(self) -> Text {
  if @is_carried { text(@seconds()) } else { "{@seconds()}/{@unit.size} {@unit.name}" }
}

test "the two ends of a range are never added up, though its dash is lost" (a: Length, b: Length) {
  (low, high) = if a.seconds() <= b.seconds() { (a, b) } else { (b, a) }
  expect parse(low.written()) == low.seconds() and parse(high.written()) == high.seconds()
  expect parse("{low.written()} {high.written()}") fails Problem.bad_time
}
