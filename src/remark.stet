// The parts of an action or a name that are in parentheses.

// Empties each pair of parentheses. One that's never closed hides nothing.
pub fn emptied(words: Str) -> Text {
  var kept = "", openings = List<Size>()
  for c in words.chars {
    if c == ')' and openings.pop() is some(inside) { kept.truncate(inside) }
    kept.push_char(c)
    if c == '(' { openings.push(kept.size) }
  }

  kept
}
