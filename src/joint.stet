// The words and signs that join the pieces of an amount, as in "1 and 1/2" or "2-3".
import unicode

pub const range: List<Str> = ["-", "–", "to", "or"]
pub const plus: List<Str> = ["plus", "+", "and", "&"]

fn starts_with_letter(text: Str) -> Bool {
  text.bytes.decode_char(0) is some((first, _)) and unicode.is_letter(first)
}

// Returns what follows one of the joints, if the text starts with it in either case. Spaces around
// it are skipped. A word has to be whole, so "andouille" doesn't start with "and".
pub fn skip(text: Str, joints: [Str]) -> Str? {
  start = text.trim_start()
  for joint in joints {
    if not start.bytes.starts_with_no_case_ascii(joint) { continue }
    rest = start[joint.size..]
    if not (starts_with_letter(joint) and starts_with_letter(rest)) { return rest.trim_start() }
  }

  none
}
