test "a closed remark is left out or emptied, with any that are inside it" {
  expect left_out("a (b (c) d) e (f)") == "a  e " and emptied("a (b (c) d) e (f)") == "a () e ()"
  expect left_out("a) b (c (d) e") == "a) b (c  e" and emptied("a) b (c (d) e") == "a) b (c () e"
}

fn first_comma(text: Str) -> Int { find_comma_outside(text, _ => true) else -1 }

test first_comma {
  "a, b, c"     => 1
  "(a, (b)), c" => 8
  "(a, b, c"    => -1
  ") (a, b)"    => 4
}

test "the last parentheses are the last to be opened, and have to be closed" {
  expect cut_last("a (b (c) d) e") is some(("a (b ", "c", " d) e"))
  expect cut_last(each("a", "a)", "(a) (b")) is none
}

test "each opening has an inside, even if it nests or is never closed" {
  expect insides("a) (b (c) d) (e") == ["b ", "c", "e"]
}
