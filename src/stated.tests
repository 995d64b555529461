fn minutes_in(words: Str) -> Text { longest(words).over(fraction.whole(60)).text() }

test "a range counts as its lower end, even in a bare unit" {
  expect minutes_in(
    each("30 s to 1 min", "1/2 min. - 2 min.", "Between 30 sec and 1 min", "for .5-1 min")
  ) == "1/2"
  expect minutes_in(each("1/2 to 1 h 45 min", "30m-1h")) == "30"
}

test "times that don't make a range or get smaller are separate" {
  expect minutes_in(
    each(
      "1 h or 20 min",
      "45 min 1 h",
      "20 min and 1 h",
      "1 h, 30 min",
      "1 h (covered) 30 min",
      "1 h. 10 min before the end, stir",
      "bake at 180 - 60 min",
    )
  ) == "60"
}

test "only a closed parenthesis hides a time" {
  expect minutes_in(each("boil (covered 20 min", "1) boil 20 min", "boil (a (b) 20 min")) == "20"
}

test "other numbers aren't times" {
  expect minutes_in(each("", "stir.", "⅐ h", ".⅐", "1/0", "a 20-minute rest", "2 (big) days"))
    == "0"
}

test "a piping tip isn't a range's lower end" {
  expect minutes_in(each("pipe with a 1M - 5 min", "pipe with a 2S or 5 min by hand")) == "5"
}
