// Reads the amounts that an ingredient begins with, and refuses those that could be misread.
import unicode
import ./amount { Amount, Further, Link }
import ./fraction { Fraction }
import ./joint
import ./mistake { Problem }
import ./number
import ./remark
import ./unit { Unit, starts_with_container }

data Figure { value: Fraction, written: Str }

// "11/2" is how 1½ often pastes, and "1.000 g" is how many countries write a kilogram.
fn Figure.checked(self, unit: Unit?) -> Fraction {
  (digits, rest) = unicode.split_prefix_where(@written, c => c.is_digit())
  has_slash = rest.starts_with("/") or rest.starts_with("\u{2044}")
  if has_slash and digits.size >= 2 and @value.is_above(fraction.whole(1)) {
    fail Problem.lost_space
  }

  if unit is some(:milligram | :gram | :milliliter)
      and rest.strip_prefix(".")?.size == 3
      and not fraction.whole(1).is_above(@value) {
    fail Problem.thousands_point
  }

  @value
}

// A number or a range as it's written. It isn't checked until it's known to be an amount, since
// "1 cup 00 flour" has a 0 in its name.
data Count { low: Figure, top: Figure? }

fn Count.amount(self, unit: Unit?) -> Amount {
  low = @low.checked(unit)
  if low.is_zero() { fail Problem.zero_amount }
  top = @top else return Amount { low, high: low, unit }
  high = top.checked(unit)
  if not high.is_above(low) { fail Problem.bad_range }
  Amount { low, high, unit }
}

// Each of these readers returns a value from the start of the text, and the text that follows it.

fn read_figure(text: Str) -> (Figure, Str)? {
  (value, rest) = try number.read_in_amount(text)
  (Figure { value, written: text[..text.size - rest.size] }, rest)
}

fn read_count(text: Str) -> (Count, Str)? {
  (low, after) = try read_figure(text)
  if joint.skip(after, joint.range) is some(end) and read_figure(end) is some((top, rest)) {
    return (Count { low, top }, rest)
  }

  (Count { low, top: none }, after)
}

fn read_link(text: Str) -> (Link, Str) {
  if joint.skip(text, joint.plus) is some(rest) { return (:plus, rest) }
  if (joint.skip(text, ["or"]) else text.strip_prefix("/")) is some(rest) {
    return (:alternative, rest)
  }

  if joint.skip(text, ["("]) is some(inside) {
    if joint.skip(inside, ["about"]) is some(rest) { return (:about, rest) }
    return (:parentheses, inside)
  }

  (:direct, text.trim_start())
}

fn read_measured(text: Str) -> (Count, Unit, Str)? {
  (count, after) = try read_count(text)
  (unit, rest) = try Unit.read(after.trim_start())
  if unit.kind is :measure { (count, unit, rest) } else { none }
}

fn read_further(text: Str) -> (Further, Str)? {
  (link, start) = read_link(text)
  (count, unit, tail) = try read_measured(start)

  // In "1 cup plus 4 oz/1 stick butter", the slash brings no measure, so "4 oz/1" is left whole.
  if link is :direct | :plus and tail.strip_prefix("/") is some(other) {
    _ = try read_measured(other)
  }

  rest = if link is :parentheses | :about { try tail.trim_start().strip_prefix(")") } else { tail }
  (Further { link, amount: count.amount(unit) }, rest)
}

// Reads what may follow a count: a unit, and if that's a measure, any further amounts.
fn read_amounts(count: Count, text: Str) -> (Amount, List<Further>, Str) {
  (unit, after_unit) = Unit.read(text.trim_start()) else return (count.amount(none), [], text)
  first = count.amount(unit)
  var further = List<Further>(), rest = after_unit
  while unit.kind is :measure and read_further(rest) is some((next, after_next)) {
    further.push(next)
    rest = after_next
  }

  (first, further, rest)
}

// Checks what follows the amounts. In "1 and a half cups", the rest of the amount would pass for
// the name, and wouldn't be scaled.
fn check_nothing_added(rest: Str) {
  if joint.skip(rest, joint.plus) is not none { fail Problem.bad_amount }
}

// "2-15 oz cans beans" means two cans, and would pass for a range. One in parentheses is a range.
fn check_not_count_and_size(amounts: Str, name: Str) {
  if not starts_with_container(name) { return }
  if remark.left_out(amounts).char_list().any(c => c is '-' | '–') { fail Problem.two_numbers }
}

// Checks the name after a count that has no unit. In "1 500 g flour" or "1 ⅐ cups oil", scaling
// only the 1 would give a wrong amount that looks right. But a hyphen ties a number to the next
// word, as in "2 9-inch crusts", so that one is a size and can't be the rest of the count.
fn check_no_second_number(name: Str) {
  if not number.begins(name) { return }
  (_, rest) = number.read_in_amount(name) else fail Problem.bad_amount
  if not rest.starts_with("-") { fail Problem.two_numbers }
}

// Returns the name of what's counted, as in "2 eggs", from the text that follows the count.
fn name_after_count(text: Str) -> Str {
  if text.is_empty() { fail Problem.no_name }
  name = text.strip_prefix(" ") else fail Problem.bad_amount
  check_no_second_number(name)
  name
}

// Splits a text such as "1 lb 4 oz flour" into its amount, if it has one, any further amounts, and
// the rest. Its words have to be one space apart.
pub fn read(text: Str) -> (Amount?, List<Further>, Str) {
  (count, after_count) = read_count(text) else {
    if number.begins(text) { fail Problem.bad_amount }
    return (none, [], text)
  }

  (first, further, rest) = read_amounts(count, after_count)
  check_nothing_added(rest)
  if first.unit?.kind is some(:measure) {
    check_not_count_and_size(text[..text.size - rest.size], rest)
  }

  // In "4 cloves" or "2 cup(s) milk", what looks like a unit is part of the name.
  has_unit = first.unit is not none and (rest.starts_with(" ") or not further.is_empty())
  if has_unit {
    (first, further, rest.trim_start().trim_prefix("of "))
  } else {
    (Amount { ..first, unit: none }, [], name_after_count(after_count))
  }
}
