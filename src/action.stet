// What's written beside a bracket, such as "whisk (2 min, wait 10 min) = batter".
import unicode
import ./fraction
import ./invisible
import ./joint
import ./mistake { Problem }
import ./number
import ./remark
import ./seconds { Seconds }
import ./stated

// The cook works first, and is then free while the mixture waits.
pub data Action {
  words: Text,
  work: Seconds,
  wait: Seconds,
  limit: Seconds? = none,  // This is the longest that it may wait, from the end of the work.
  makes: Text? = none,     // This is the mixture's name.
} where limit is not some(longest) or wait <= longest

// In "simmer for 20 min (1 min)", the next step would start after a minute.
pub fn Action.has_too_little_time(self) -> Bool {
  stated.longest(@words).is_above(fraction.whole(u64(@work + @wait)))
}

// Reads "6 min", "6-8 min", "exactly 6 min" or "up to 2 min". Returns the wait and its limit.
fn parse_wait(text: Str) -> (Seconds, Seconds?) {
  if joint.skip(text, ["exactly"]) is some(rest) {
    length = seconds.parse(rest)
    return (length, length)
  }

  (wait, limit): (Seconds, Seconds?) = if joint.skip(text, ["up to"]) is some(rest) {
    (0, seconds.parse(rest))
  } else {
    seconds.parse_ends(text)
  }

  if limit is some(longest) and longest <= wait { fail Problem.bad_limit }
  (wait, limit)
}

// Reads the work that the times begin with, which may say "work". Only ", wait" may follow it.
fn parse_work(times: Str) -> Seconds {
  if times.starts_with("wait") { return 0 }
  (first, second) = times.cut(',')
  work = seconds.parse(first.trim_prefix("work"))
  if second is some(rest) and not rest.trim().starts_with("wait") { fail Problem.bad_time }
  work
}

// Without its dash, "wait 0 min -" above "30 s" would be a wait of at least 30 s, and not at most.
// So a dash may not be left out between two of a wait's numbers.
fn check_no_dash_lost(wait: Str, dashes: [Int]) {
  (before_numbers, _) = unicode.split_prefix_where(wait, c => not number.is_numeral(c))
  for at in dashes {
    if not before_numbers.size < at < wait.size { continue }
    rest = wait[at..].trim_start()
    if number.begins(joint.skip(rest, joint.range) else rest) { fail Problem.dash_in_wait }
  }
}

// Counts the dashes' positions from `start`, for a piece of the text that begins there.
fn counted_from(start: Int, dashes: [Int]) -> List<Int> { dashes.map(at => at - start) }

// Reads "2 min", "wait 1 h" or "2 min, wait 1 h".
fn parse_times(text: Str, dashes: [Int]) -> (Seconds, (Seconds, Seconds?)) {
  times = text.lower_ascii()
  (_, some(wait)) = times.cut_text("wait") else return (parse_work(times.trim()), (0, none))
  check_no_dash_lost(wait, counted_from(times.size - wait.size, dashes))
  (parse_work(times.trim()), parse_wait(wait))
}

// Says whether what's in some parentheses is meant as times, even if they can't be read.
fn looks_like_times(inside: Str) -> Bool {
  inside.split(',').any(piece => {
    joint.skip(piece, ["wait"]) is not none
      or seconds.looks_like_time(joint.skip(piece, ["work"]) else piece)
  })
}

// This moves nothing, so the dashes' positions still hold.
fn on_one_line(text: Str) -> Text { text.replace("\n", " ") }

// Reads what follows the times, which is nothing or a name such as "= batter".
fn parse_name(label: Str) -> Text? {
  if label.is_blank() { return none }
  written = label.trim().strip_prefix("=") else fail Problem.bad_label
  (name, below) = written.trim().cut('\n')
  if invisible.looks_empty(name) { fail Problem.bad_label }
  if below is some(words) and not words.is_blank() { fail Problem.words_below_name }
  if not stated.times(name).is_empty() { fail Problem.time_in_name }
  name
}

// Takes the text of a bracket's label, and the positions in it where a lone dash was left out.
pub fn parse(text: Str, dashes: [Int] = []) -> Action {
  // A dash between two of its lines is something to see, though it was left out.
  has_dash_inside = dashes.any(at => 0 < at < text.size)
  if invisible.looks_empty(text) and not has_dash_inside { fail Problem.no_action }
  (before, times, label) = remark.cut_last(text) else fail Problem.no_times
  words: Text = on_one_line(before).trim().trim_suffix(".").trim()
  if invisible.looks_empty(words) { fail Problem.no_action }
  (work, (wait, limit)) = parse_times(on_one_line(times), counted_from(before.size + 1, dashes))

  // In "knead (10 min) (wait 1 h)", the plan would leave no time for the kneading.
  if remark.insides(words).any(looks_like_times) { fail Problem.two_times }

  action = Action { words, work, wait, limit, makes: parse_name(label) }
  if action.has_too_little_time() { fail Problem.too_little_time }
  action
}
