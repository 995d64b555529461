// Lengths of time, as they're written in a recipe and in its instructions.
import ./fraction
import ./mistake { Problem }
import ./number

// The limit of 100 years is only here so that sums of times can't overflow.
pub type Seconds = Int where 0 <= it <= 100 * 365 * 86_400

table unit_size(word: Str) -> u64? {
  "s" or "sec" or "secs" or "second" or "seconds" => 1
  "m" or "min" or "mins" or "minute" or "minutes" => 60
  "h" or "hr" or "hrs" or "hour" or "hours" => 3_600
  "d" or "day" or "days"                    => 86_400
  else                                      => none
}

// Reads a text such as "90 s", "1 1/2 hours" or "1h 30m".
pub fn parse(text: Str) -> Seconds {
  var total = fraction.whole(0), rest = text.trim()
  loop {
    (count, after) = number.read(rest) else fail Problem.bad_time
    tail = after.trim_start()
    end = tail.bytes.find_where(byte => not byte.is_letter()) else tail.size
    size = unit_size(tail[..end].lower_ascii()) else fail Problem.bad_time
    total = total.plus(count.times(fraction.whole(size)))
    rest = tail[end..].trim_start()
    if rest.is_empty() { break }
  }

  if not total.is_whole() { fail Problem.part_of_second }
  Seconds.of(total.to_u64() else fail Problem.time_too_long) else fail Problem.time_too_long
}

// Writes a time as "1 h 5 min".
pub fn text(seconds: Int) -> Text {
  require seconds >= 0

  parts = [(seconds / 3_600, "h"), (seconds / 60 % 60, "min"), (seconds % 60, "s")]
  if seconds == 0 { return "0 min" }
  parts.filter(((count, _)) => count > 0).map(((count, unit)) => "{count} {unit}").join(" ")
}
