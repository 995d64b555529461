// Finds the parts of an action or an ingredient that are in parentheses.
//
// These functions agree on a text whose parentheses are closed and don't nest. They differ on any
// other, since each errs on the side that's safe for its use.

// Puts `stand_in` in place of each pair of parentheses and all that's inside it. One that's never
// closed hides nothing, so that a slip can't lose a time or the words of a name.
fn replaced(text: Str, stand_in: Str) -> Text {
  var kept = "", openings = List<Size>()
  for c in text.chars {
    if c == '(' { openings.push(kept.size) }
    if c == ')' and openings.pop() is some(opening) {
      kept.truncate(opening)
      kept.add(stand_in)
    } else {
      kept.push_char(c)
    }
  }

  kept
}

pub fn left_out(text: Str) -> Text { replaced(text, "") }

// Keeps the parentheses themselves, so that "2 (big) days" doesn't turn into a time.
pub fn emptied(text: Str) -> Text { replaced(text, "()") }

// Returns the position of the first comma outside parentheses that `accepts` takes. This only
// counts them, so one that's never closed hides all the rest, and a remark isn't cut in two for
// want of its end. A stray ")" cancels the next "(".
pub fn find_comma_outside(text: Str, accepts: fn(Size) -> Bool) -> Size? {
  var depth = 0
  for at, byte in text.bytes {
    if byte == '(' { depth += 1 }
    if byte == ')' { depth -= 1 }
    if byte == ',' and depth <= 0 and accepts(at) { return at }
  }

  none
}

// Returns what's before, inside and after the last parentheses to be opened, if they're closed.
// That's where an action's times are, whatever parentheses its words leave open.
pub fn cut_last(text: Str) -> (Str, Str, Str)? {
  (before, tail) = text.cut_last('(')
  (inside, after) = (try tail).cut(')')
  (before, inside, try after)
}

// Returns what follows each "(", up to the next parenthesis. Those that nest or are never closed
// count too, so that no stray set of times is missed.
pub fn insides(text: Str) -> List<Str> {
  text.split('(').list()[1..].map(opened => opened.cut(')').0)
}
