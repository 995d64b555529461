// What's written beside a bracket, such as "whisk (2 min, wait 10 min) = batter".
import ./fraction
import ./joint
import ./mistake { Problem }
import ./seconds { Seconds }
import ./stated

// The cook works first, and is then free while the mixture waits.
pub data Action {
  words: Text,
  work: Seconds,
  wait: Seconds,
  makes: Text? = none,  // This is the mixture's name.
}

// Reads "2 min", "wait 1 h" or "2 min, wait 1 h". The working time may also say "work".
fn parse_times(text: Str) -> (Seconds, Seconds) {
  lower = text.trim().lower_ascii()
  if lower.strip_prefix("wait") is some(wait) { return (0, seconds.parse(wait)) }
  (first, second) = lower.cut(',')
  work = seconds.parse(first.trim_prefix("work"))
  rest = second else return (work, 0)
  (work, seconds.parse(rest.trim().strip_prefix("wait") else fail Problem.bad_time))
}

// Says whether what's in some parentheses is meant as times, even if they can't be read.
fn looks_like_times(remark: Str) -> Bool {
  remark.split(',').any(piece => {
    joint.skip(piece, ["wait"]) is not none
      or seconds.looks_like_time(joint.skip(piece, ["work"]) else piece)
  })
}

pub fn parse(text: Str) -> Action {
  if text.is_blank() { fail Problem.no_action }
  (before, some(tail)) = text.cut_last('(') else fail Problem.no_times
  (times, some(label)) = tail.cut(')') else fail Problem.no_times
  words = before.trim().trim_suffix(".").trim()
  if words.is_empty() { fail Problem.no_action }
  (work, wait) = parse_times(times)

  // In "knead (10 min) (wait 1 h)", the plan would leave no time for the kneading.
  if words.split('(').list()[1..].any(opened => looks_like_times(opened.cut(')').0)) {
    fail Problem.two_times
  }

  var action = Action { words, work, wait }
  if not label.is_blank() {
    name = label.trim().strip_prefix("=") else fail Problem.bad_label
    if name.is_blank() { fail Problem.bad_label }
    action.makes = name.trim()
  }

  // In "simmer for 20 min (1 min)", the next step would start after a minute.
  if stated.longest(words).is_above(fraction.whole(u64(work + wait))) {
    fail Problem.too_little_time
  }

  action
}
