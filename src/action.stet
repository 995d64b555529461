// What's written beside a bracket, such as "whisk (2 min, wait 10 min) = batter".
import unicode
import ./drawing { dashed_break }
import ./fraction
import ./invisible
import ./joint
import ./mistake { Problem }
import ./number
import ./remark
import ./seconds { Seconds }
import ./stated

// The cook works first, and is then free while the mixture waits.
pub data Action {
  words: Text,
  work: Seconds,
  wait: Seconds,
  limit: Seconds? = none,  // This is the longest that it may wait, from the end of the work.
  makes: Text? = none,     // This is the mixture's name.
} where limit is not some(longest) or wait <= longest

// In "simmer for 20 min (1 min)", the next step would start after a minute.
pub fn Action.has_too_little_time(self) -> Bool {
  stated.longest(@words).is_above(fraction.whole(u64(@work + @wait)))
}

// Reads "6 min", "6-8 min", "exactly 6 min" or "up to 2 min". Returns the wait and its limit.
fn parse_wait(text: Str) -> (Seconds, Seconds?) {
  if joint.skip(text, ["exactly"]) is some(rest) {
    length = seconds.parse(rest)
    return (length, length)
  }

  (wait, limit): (Seconds, Seconds?) = if joint.skip(text, ["up to"]) is some(rest) {
    (0, seconds.parse(rest))
  } else {
    seconds.parse_ends(text)
  }

  if limit is some(longest) and longest <= wait { fail Problem.bad_limit }
  (wait, limit)
}

// Reads "2 min", "wait 1 h" or "2 min, wait 1 h". The working time may also say "work".
fn parse_times(text: Str) -> (Seconds, (Seconds, Seconds?)) {
  lower = text.trim().lower_ascii()
  if lower.strip_prefix("wait") is some(wait) { return (0, parse_wait(wait)) }
  (first, second) = lower.cut(',')
  work = seconds.parse(first.trim_prefix("work"))
  rest = second else return (work, (0, none))
  (work, parse_wait(rest.trim().strip_prefix("wait") else fail Problem.bad_time))
}

// Says whether what's in some parentheses is meant as times, even if they can't be read.
fn looks_like_times(inside: Str) -> Bool {
  inside.split(',').any(piece => {
    joint.skip(piece, ["wait"]) is not none
      or seconds.looks_like_time(joint.skip(piece, ["work"]) else piece)
  })
}

// Without its dash, "wait 0 min -" above "30 s" would be a wait of at least 30 s, and not at most.
fn has_dash_in_wait(times: Str) -> Bool {
  lower = times.lower_ascii()
  (_, some(wait)) = lower.cut_text("wait") else return false
  (_, parts) = unicode.split_prefix_where(wait, c => not number.is_numeral(c))
  parts.split_text(dashed_break)[1..]
    .any(rest => number.begins(joint.skip(rest, joint.range) else rest))
}

fn without_dashes(text: Str) -> Text { text.replace(dashed_break, "\n") }

fn on_one_line(text: Str) -> Text { without_dashes(text).replace("\n", " ") }

// Reads what follows the times, which is nothing or a name such as "= batter".
fn parse_name(label: Str) -> Text? {
  if label.is_blank() { return none }
  written = label.trim().strip_prefix("=") else fail Problem.bad_label
  (name, below) = written.trim().cut('\n')
  if invisible.looks_empty(name) { fail Problem.bad_label }
  if below is some(words) and not words.is_blank() { fail Problem.words_below_name }
  if not stated.times(name).is_empty() { fail Problem.time_in_name }
  name
}

// The text is a bracket's label, with its line breaks.
pub fn parse(text: Str) -> Action {
  if invisible.looks_empty(text) { fail Problem.no_action }
  (before, times, label) = remark.cut_last(text) else fail Problem.no_times
  words: Text = on_one_line(before).trim().trim_suffix(".").trim()
  if invisible.looks_empty(words) { fail Problem.no_action }
  if has_dash_in_wait(times) { fail Problem.dash_in_wait }
  (work, (wait, limit)) = parse_times(on_one_line(times))

  // In "knead (10 min) (wait 1 h)", the plan would leave no time for the kneading.
  if remark.insides(words).any(looks_like_times) { fail Problem.two_times }

  action = Action { words, work, wait, limit, makes: parse_name(without_dashes(label)) }
  if action.has_too_little_time() { fail Problem.too_little_time }
  action
}
