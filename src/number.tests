import unicode
import server/scenarios { run_command }
import ./main { with_tool }
import ./mistake { Mistake }
import ./recipe

type Positive = u32 where it > 0

fn reread(text: Str) -> Text { parse(text)?.text() else "refused" }

test "each way to write a number is read exactly" {
  expect reread(each("1 1/2", "3/2", "1.5", "1.50", "1½", "1 ½", "1 1\u{2044}2")) == "1 1/2"
  expect reread(each("1/4", ".25", "0.25", "¼", "2/8")) == "1/4"
  expect reread("0.1") == "1/10"
  expect reread("0.333") == "333/1000"
  expect reread("007") == "7"
}

test "other texts aren't numbers" {
  expect reread(each("", "-1", "1/0", "1/", "/2", "1.", ".", "1,5", "1e3", "1 3/2", "1 2", "⅐"))
    == "refused"
}

test "reading stops where the number ends" {
  expect read("250g flour") is some((value, "g flour")) and value == fraction.whole(250)
  expect read("2 9-inch crusts") is some((count, " 9-inch crusts")) and count == fraction.whole(2)
}

test "a fraction glyph has the value that Unicode gives it" {
  glyph = "{each("½⅓⅔¼¾⅕⅖⅗⅘⅙⅚⅛⅜⅝⅞".char_list())}"
  expect reread(glyph) == unicode.nfkd(glyph).replace("\u{2044}", "/")
}

test "what's printed reads back as the same number" (top: u64, bottom: Positive) {
  value = fraction.ratio(Nat.from_u64(top), Nat.from_u64(bottom))
  expect parse(value.text()) == value
}

test "only an ingredient's number may be written as 1 and 1/2" with scenarios {
  with_tool(() => {
    expect run_command("omelette --scale 1&1/2").exit_code == 2
    expect recipe.parse("Serves 1 and 1/2\n1 egg ] fry (2 min)") fails Mistake {
      problem: :bad_serves,
      ..,
    }

    expect recipe.parse("1 egg ] fry (1 and 1/2 min)") fails Mistake { problem: :bad_time, .. }
  })
}

test "only an ingredient's number is refused for a fraction such as 11/2" with scenarios {
  with_tool(() => {
    printed = run_command("--scale 12/11", input: "Serves 11/2\n1 egg ] fry 11/2 min (11/2 min)")
    expect printed.stdout.starts_with("# Recipe\n\nServes 6. Takes 5 min 30 s,")
  })
}
