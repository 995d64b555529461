// Lengths of time, as they're written in a recipe and in its instructions.
import unicode
import ./fraction
import ./joint
import ./mistake { Problem }
import ./number

// The limit of 100 years is only here so that sums of times can't overflow.
pub type Seconds = Int where 0 <= it <= 100 * 365 * 86_400

pub table unit_size(word: Str) -> u64? {
  "s" or "sec" or "secs" or "second" or "seconds" => 1
  "m" or "min" or "mins" or "minute" or "minutes" => 60
  "h" or "hr" or "hrs" or "hour" or "hours" => 3_600
  "d" or "day" or "days"                    => 86_400
  else                                      => none
}

// Says whether a text runs from a number to a unit of time, as "5 min" and "8-10 min" do.
pub fn looks_like_time(text: Str) -> Bool {
  (count, unit) = unicode.split_suffix_where(text.trim(), unicode.is_letter)
  number.begins(count) and unit_size(unit.lower_ascii()) is not none
}

// Reads one time, up to the end of the text or the joint of a range. Returns what's past the joint.
fn read(text: Str) -> (Seconds, Str?) {
  var total = fraction.whole(0), rest = text.trim(), last_size = u64.max_value()
  loop {
    (count, after) = number.read(rest) else fail Problem.bad_time
    tail = after.trim_start()
    end = tail.bytes.find_where(byte => not byte.is_letter()) else tail.size
    size = unit_size(tail[..end].lower_ascii()) else fail Problem.bad_time
    part = count.times(fraction.whole(size))

    // "45 min 1 h" may be a range that broke at its dash, which was taken for a leader. action.stet
    // refuses a lone dash in a wait before this, but not one in the work, or a longer leader.
    if size >= last_size or not (total.is_zero() or total.is_above(part)) { fail Problem.bad_time }
    total = total.plus(part)
    last_size = size
    rest = tail[end..].trim_start()
    if rest.is_empty() or joint.skip(rest, joint.range) is not none { break }
  }

  if not total.is_whole() { fail Problem.part_of_second }
  length =
    Seconds.of(total.to_u64() else fail Problem.time_too_long) else fail Problem.time_too_long
  (length, joint.skip(rest, joint.range))
}

// Reads a text such as "90 s", "1 1/2 hours" or "1h 30m".
pub fn parse(text: Str) -> Seconds {
  (length, none) = read(text) else fail Problem.bad_time
  length
}

// Reads one time, or the two ends of a range such as "45 s to 1 min" or "6-8 min".
pub fn parse_ends(written: Str) -> (Seconds, Seconds?) {
  text = written.trim()
  if number.read(text) is some((_, after)) and joint.skip(after, joint.range) is some(top) {
    // The first end borrows the second's unit, if that has only one.
    (_, unit) = number.read(top) else fail Problem.bad_time
    if unit_size(unit.trim().lower_ascii()) is none { fail Problem.bad_time }
    return (parse("{text[..text.size - after.size]}{unit}"), parse(top))
  }

  (low, rest) = read(text)
  (low, if rest is some(top) { parse(top) } else { none })
}

// Reads words such as "1", "h", "5", "min" as a cook would, and returns the seconds in them.
spec fn length_of(words: [[u8]]) -> Int? {
  decreases words.size

  if words.size == 0 { return 0 }
  if words.size == 1 { return none }
  rest = try length_of(words[..words.size - 2])
  count = try parsed_int(words[words.size - 2])
  unit = words[words.size - 1]
  if unit == "h" { return rest + count * 3_600 }
  if unit == "min" { return rest + count * 60 }
  if unit == "s" { rest + count } else { none }
}

// Says that a text such as "1 h 5 min" stands for exactly this time.
pub spec fn reads_as(written: [u8], seconds: Int) -> Bool {
  length_of(written.parts(' ')) == some(seconds)
}

// Writes a time as "1 h 5 min".
pub fn text(seconds: Int) -> Text {
  require seconds >= 0
  claim reads_as(result, seconds)

  if seconds == 0 { return "0 min" }
  var words = List<Text>()
  if seconds >= 3_600 { words += ["{seconds / 3_600}", "h"] }
  if seconds / 60 % 60 > 0 { words += ["{seconds / 60 % 60}", "min"] }
  prove length_of(words) == some(seconds / 60 * 60)
  if seconds % 60 > 0 { words += ["{seconds % 60}", "s"] }
  proof splits_back(words)
  words.join(" ")
}

// Words that are joined by spaces split back into the same words.
proof fn splits_back(words: [[u8]]) {
  require words.size > 0, every word in words { not word.has(' ') }
  claim words.join(" ").parts(' ') == words

  if words.size > 1 { splits_back(words[..words.size - 1]) }
}
