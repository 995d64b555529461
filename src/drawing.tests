// Lists the margin's words, and then each bracket's column, lines and words.
fn outline(rows: [Str]) -> Text {
  drawing = read(rows.join("\n"))
  brackets = drawing.brackets.map(bracket => {
    words = bracket.label.text.replace("\n", " ")
    "{bracket.top.column}:{bracket.top.line}-{bracket.bottom} {words}"
  })

  (drawing.margin.map(phrase => phrase.text) + brackets).join("; ")
}

fn refusal(rows: [Str]) -> Text {
  _ = read(rows.join("\n")) catch e { return "{e.place.line}:{e.place.column} {e.problem.name}" }
  "accepted"
}

test "words belong to the nearest mark on their left" {
  expect outline([
    `1/2 cup   oil ] warm \`,
    `egg  \ beat          | mix`,
    `milk /   well        / gently ] bake`,
  ]) == "1/2 cup oil; egg; milk; 15:1-1 warm; 22:1-3 mix gently; 6:2-3 beat well; 31:3-3 bake"
}

test "brackets can touch in one column" {
  expect outline([`a \ x`, `b /`, `c \`, `d / y`, `e ] z`])
    == "a; b; c; d; e; 3:1-2 x; 3:3-4 y; 3:5-5 z"
}

test "box characters and leaders draw the same brackets" {
  expect outline(["- a ──┐", "b ----├─ mix - well ---", "c ────╯"]) == "a; b; c; 7:1-3 mix - well"
}

test "a label keeps the position of each lone dash that it leaves out" {
  label =
    read([`a \ mix -`, `b | well ---`, `c | - 1 - 2`, `d / times`].join("\n")).brackets[0].label
  expect label.text == "mix\nwell\n1 - 2\ntimes" and label.dashes == [3, 8]
}

test "columns are counted as the screen shows them" {
  expect outline([`豆腐  \ fry`, `crème |`, "cre\u{300}me /"]).ends_with("7:1-3 fry")
}

test "comments, square remarks and CR LF are let through" {
  expect outline(["a [or b] \\ mix\r", "# c | d", "e        /\r", ""]) == "a [or b]; e; 10:1-3 mix"
}

test "an ingredient that starts with # isn't a comment" {
  expect outline(["## Sauce", "#", "#10 can beans ] heat"]) == "#10 can beans; 15:3-3 heat"
}

test "a broken bracket is refused where it breaks" {
  expect refusal([`a \ mix`, `b  /`]) == "2:4 no_top"
  expect refusal([`1 / 2 cup oil`]) == "1:3 no_top"
  expect refusal([`a \ mix`, `b |`]) == "2:3 no_bottom"
  expect refusal([`a \ mix`, each("", "b", `b \`, "b ] fry"), `c /`]) == "1:3 no_bottom"
  expect refusal([each("an egg] fry", "an ]fry", `an egg\ fry`, "an egg─┐")]) == "1:4 crowded_mark"
}

test "tabs and control characters are refused" {
  expect refusal(["egg\t] fry"]) == "1:4 tab"
  expect refusal(["", "# \u{1b}[2J"]) == "2:3 control_character"
}
