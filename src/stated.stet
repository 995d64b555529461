// Finds the times that an action's words state, as in "simmer for 20-25 min".
import unicode
import ./fraction { Fraction }
import ./joint
import ./number
import ./remark
import ./seconds

// Only an action's words may have these. A month and a year are as short as they can be.
table long_unit_size(word: Str) -> u64? {
  "week" or "weeks"   => 7 * 86_400
  "month" or "months" => 28 * 86_400
  "year" or "years"   => 365 * 86_400
  else                => none
}

const between_joints: List<Str> = joint.range + ["and"]

// A number or a range, and the seconds in its unit. "1 h 15-20 min" has two parts.
data Part { low: Fraction, is_range: Bool, size: u64 }

// Each of these readers returns a value from the start of the text, and the text that follows it.
// `joints` are what may join the ends of a range. A bare s, m or d is a unit only if `allows_bare`,
// and never as a capital, since 1M is a piping tip.

fn read_part(text: Str, joints: [Str], allows_bare: Bool) -> (Part, Str)? {
  (low, after) = try number.read_in_words(text.trim_start())
  var tail = after, is_range = false
  if joint.skip(after, joints) is some(end)
      and number.read_in_words(end) is some((high, after_high))
      and not low.is_above(high) {
    tail = after_high
    is_range = true
  }

  (word, rest) = unicode.split_prefix_where(tail.trim_start(), unicode.is_letter)
  unit = word.lower_ascii()
  if unit is "s" | "m" | "d" and not (allows_bare and word == unit) { return none }
  (Part { low, is_range, size: try (seconds.unit_size(unit) else long_unit_size(unit)) }, rest)
}

// Reads parts for as long as their units get smaller, and returns the least that they can mean.
fn read_time(text: Str, joints: [Str], allows_bare: Bool) -> (Fraction, Str)? {
  var total = fraction.whole(0), rest = text, last_size = u64.max_value(), is_past_low = false
  while read_part(rest, joints, allows_bare) is some((part, after)) and part.size < last_size {
    // In "1 to 2 h 30 min", the minutes belong to the range's top.
    if not is_past_low {
      total = total.plus(part.low.times(fraction.whole(part.size)))
    }

    is_past_low = is_past_low or part.is_range
    last_size = part.size
    rest = after
  }

  if rest.size == text.size { none } else { (total, rest) }
}

// Reads a time, or a range of two. In "30 s to 1 min", the top shows that the s is a unit.
fn read_lower_end(text: Str, joints: [Str]) -> (Fraction, Str)? {
  if read_time(text, joints, allows_bare: true) is some((low, after))
      and joint.skip(after.trim_prefix("."), joints) is some(end)
      and read_time(end, joints, allows_bare: false) is some((high, rest))
      and high.is_above(low) {
    return (low, rest)
  }

  read_time(text, joints, allows_bare: false)
}

// Splits the text where its first number begins. That's at the point in ".5", but not in
// "approx.5".
fn split_at_number(text: Str) -> (Str, Str) {
  (before, rest) = unicode.split_prefix_where(text, c => not number.is_numeral(c))
  (lead, word) = unicode.split_suffix_where(before, c => c == '.' or unicode.is_letter(c))
  if word == "." and not rest.is_empty() { (lead, text[lead.size..]) } else { (before, rest) }
}

// Returns the seconds in each time that's outside parentheses.
pub fn times(words: Str) -> List<Fraction> {
  text = remark.emptied(words)
  var found = List<Fraction>(), rest = text[..]
  loop {
    (before, start) = split_at_number(rest)
    (_, first_size) = start.bytes.decode_char(0) else return found
    is_between = before.lower_ascii().ends_with("between ")
    joints = if is_between { between_joints[..] } else { joint.range[..] }
    if read_lower_end(start, joints) is some((length, after)) {
      found.push(length)
      rest = after
    } else {
      rest = number.read_in_words(start)?.1 else start[first_size..]
    }
  }
}

// Returns the longest of those, or 0 if there's none.
pub fn longest(words: Str) -> Fraction {
  var most = fraction.whole(0)
  for length in times(words) {
    if length.is_above(most) { most = length }
  }

  most
}
