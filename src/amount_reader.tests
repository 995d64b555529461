// These tests read whole rows, to show where the amounts end and the name begins.
import server/scenarios { run_command }
import ./amount { DrawnAmount, DrawnLink, DrawnUnit, Eighths, Term, written_number }
import ./helpers { doubled, page_for }
import ./ingredient { parse }
import ./main { refusal, with_tool }
import ./mistake { Mistake }

fn reread(text: Str) -> Text { parse(text).text() }

test "a unit has many spellings" {
  expect reread(each("250g flour", "250 g flour", "250 Grams of flour", "250 g. flour"))
    == "250 g flour"
  expect reread("2 cup milk") == "2 cups milk" and reread("½ cups milk") == "1/2 cup milk"
  expect reread("4 fluid ounces milk") == "4 fl oz milk"
}

test "a name that looks like a unit is still a name" {
  expect parse(each("2 leeks", "4 cloves", "4 cloves, whole", "1 grapefruit")).amount is some(count)
    and count.unit is none
}

test "an amount can be a range" {
  expect reread(each("2-3 cloves garlic", "2 – 3 cloves garlic", "2 to 3 cloves garlic"))
    == "2 to 3 cloves garlic"
  expect reread("1/2-1 1/2 cups water") == "1/2 to 1 1/2 cups water"
  expect reread("2 tomatoes") == "2 tomatoes"
  expect reread("2 9-inch crusts") == "2 9-inch crusts"
}

test "1 and 1/2 is treated as 1 1/2 is" {
  row = each("N cups milk", "Ng salt", "N-2 eggs", "1 or N eggs")
  half = each("1 and 1/2", "1 & 1/2", "1 AND ½", "1&½")
  expect parse(row.replace("N", half)) == parse(row.replace("N", "1 1/2"))
  expect parse("2 {half}-inch pieces ginger").name == "{half}-inch pieces ginger"
}

test "or makes a range only between two numbers" {
  expect reread("2 or 3 cloves garlic") == "2 to 3 cloves garlic"
  expect parse(each("3 or 2 eggs", "2 or 2 eggs")) fails Problem.bad_range
  row = each("2 oranges", "2 or more eggs", "1 cup or 240 ml milk")
  expect reread(row) == row
}

test "only a measure starts or continues an amount in several parts" {
  measure = each("mg,g,kg,ml,l,tsp,tbsp,fl oz,oz,lb,cup,pint,quart,gallon".split(',').list())
  expect parse("1 {measure} (1 {measure}) oil").name == "oil"
  expect parse("2 cans (400 g) tomatoes").name == "(400 g) tomatoes"
  expect parse("1 cup (2 sticks) butter").name == "(2 sticks) butter"
  expect reread("1lb4oz of apples") == "1 lb 4 oz apples"
}

test "a number that isn't a further amount stays in the name" {
  name = each(
    "00 flour",
    "2% milk",
    "3-2 mix",
    "4-oz fillets",
    "2 large eggs",
    "(about 2 sticks) butter",
    "(roughly 240 ml) milk",
    "(or 240 ml) milk",
    "(240 ml/8 oz) milk",
    "or about 240 ml milk",
    "or 2 sticks butter",
    "orange juice",
    "/240 ml milk",
    "4 oz/1 stick butter",
    "(240 ml, cold) milk",
    "(1 lb 4 oz) flour",
    "(0 g sugar) syrup",
    "(240 ml milk",
  )

  expect parse("1 cup {name}").name == name and parse("1 cup (8 oz) {name}").name == name
  expect parse("1 cup of 2 oz sweets").name == "2 oz sweets"
  expect parse("2 cup(s) milk").name == "cup(s) milk"
}

test "a slash brings a further amount only if a measure follows it straight away" {
  name = each("cup/2 sticks butter", "cup/ 240 ml milk", "cup/mug milk", "can/400 g beans")
  expect parse("1 {name}").name == name
  expect parse(each("200g/2 sticks butter", "200g/ 7oz flour")) fails Problem.bad_amount
  expect reread("113g/4oz/1 stick butter") == "113 g or 4 oz /1 stick butter"
  expect parse("2 cans or 800 g beans").name == "or 800 g beans"
}

test "a further amount is checked as the first is" {
  expect parse(each("1 cup or 0 ml milk", "1 cup/0 ml milk")) fails Problem.zero_amount
  expect parse("1 cup (about 480-240 ml) milk") fails Problem.bad_range
  expect parse(each("200g/7oz", "1 cup (about 240 ml)")) fails Problem.no_name
  expect parse("2 lb or 2-15 oz cans beans") fails Problem.two_numbers
  expect parse(each("1 lb 0 oz apples", "1 cup (0 ml) milk")) fails Problem.zero_amount
  expect parse(each("1 cup (480-240 ml) milk", "1 cup + 1-1/2 tsp milk")) fails Problem.bad_range
  expect parse(each("1 lb 4 oz", "1 cup (240 ml), cold")) fails Problem.no_name
}

test "and or plus is refused only as a whole word, straight after an amount" {
  expect parse(
    each(
      "1 1/2 and 1/4 cups oats",
      "1.5 & 1/4 cups oats",
      "1 plus 1/2 cups oats",
      "2 cans + 1 cup oats",
      "1 cup plus",
    )
  ) fails Problem.bad_amount
  row = each("2 andouille sausages", "1 lb andouille", "1 cup half and half", "2 eggs plus 1 yolk")
  expect reread(row) == row
}

test "an amount that could be misread is refused" {
  expect parse(
    each("1,5 l milk", "1,000 g flour", "1/0 cup milk", "2% milk", "2x eggs", "⅐ cup oil")
  ) fails Problem.bad_amount
  expect parse(each("1-1/2 cups milk", "3-2 eggs", "2-2 eggs")) fails Problem.bad_range
  expect parse(
    each("1 500 g flour", "2 400g cans beans", "1 3/2 cups milk")
  ) fails Problem.two_numbers
  expect parse("0 eggs") fails Problem.zero_amount
  expect parse(each("2", "2, large", ", chopped")) fails Problem.no_name
}

test "a number with a second meaning is refused before its range is, and only in an amount" {
  expect parse(each("11/2-2 cups sugar", "6-11/2 cups sugar")) fails Problem.lost_space
  expect parse(each("500-1.000 g flour", "1.000 g, flour")) fails Problem.thousands_point
  expect reread("1.000 eggs") == "1 egg" and reread("10/10 cups milk") == "1 cup milk"
  row = each("1 cup or 11/2 sticks butter", "2 bags (1.000 g) flour", "2 11/2-inch pieces ginger")
  expect reread(row) == row
}

test "a count of cans and their size aren't taken for a range" {
  expect parse(each("1 - 14 oz can tomatoes", "2-15 oz cans beans")) fails Problem.two_numbers
}

// What follows tries each refusal on amounts of every form.

table Addition | joint: Str {
  plus         | " plus "
  capital      | " PLUS "
  sign         | " + "
  tight        | "+"
  worded       | " and "
  hyphen       | " and-"
  ampersand    | " & "
}

// None of these is a fraction below 1 or an amount in a measure.
table Unreadable | text: Str {
  words          | "a half cups"
  spoon          | "a tablespoon"
  vague          | "more"
  unitless       | "2"
  improper       | "3/2"
  decimal        | "0.5"
  comma          | "1,5 tbsp"
  not_measured   | "2 pinches"
  enclosed       | "(2 tbsp)"
}

test "whatever the amount, it's refused if what's added to it can't be read" (
  first: DrawnAmount,
  further: List<(DrawnLink, DrawnAmount)>,
  addition: Addition,
  added: Unreadable,
) {
  measured = first.written()
    + further.map(((link, drawn)) => "{link.before}{drawn.written()}{link.after}").join("")
  count = written_number(first.low, first.mixed)
  for start in [measured, count, "{count} cans"] {
    expect page_for("{start}{addition.joint}{added.text} oats ] toast (1 min)", "2") fails Mistake {
      problem: :bad_amount,
      ..,
    }
  }
}

type Container =
  | can
  | cans
  | tin
  | jar
  | packets
  | package
  | pkg
  | box
  | boxes
  | bag
  | bottles
  | carton

test "a count of containers is scaled or refused, and never mixed up with their size" (
  count: Term,
  size: Eighths,
  unit: DrawnUnit,
  container: Container,
) {
  sized = "{count + size}{unit.written}"
  rest = "{container.name}{each(" ", ". ", " of ")}beans"
  expect doubled("{count} ({sized}) {rest}") == "{2 * count} ({sized}) {rest}"
  for between in [" ", "-", " - ", "–"] {
    both = "{count}{between}{sized}"
    for start in [both, "{both} (400 g)", "1 cup (240 ml) plus {both}"] {
      expect doubled("{start} {rest}") fails Mistake { .. }
    }
  }

  // These can only be ranges.
  range = "{2 * count} to {2 * (count + size)} {unit.many}"
  expect doubled("{count} to {sized} {rest}") == "{range} {rest}"
  expect doubled("{count}-{sized} canned beans") == "{range} canned beans"
  expect doubled("1 l ({count}-{sized}) {rest}") == "2 l ({range}) {rest}"
}

test "a whole number is never scaled without a fraction that can't be read" (count: Term) {
  row = "{count}{each("", " ")}{each("¹\u{2044}₂", "³/₄", "１/２", "⅐", "⅒", "⅟16")} cups flour"
  expect doubled(row) fails Mistake { problem: :bad_amount, .. }
}

// Returns a row for each place where a number, N, can stand in an amount. Its range's other end is
// `low` or `high`.
fn places(unit: Str, low: Str, high: Str) -> List<Text> {
  ["N{unit}", "{low}-N{unit}", "N to {high}{unit}"].flat_map(amount => {
    ["{amount} oil"] + DrawnLink.all.map(link => "1 kg{link.before}{amount}{link.after} oil")
  })
}

type Digits = Int where 1 <= it <= 120

test "a fraction is read wherever it stands, unless it may have lost the space of 1 1/2" (
  top: Digits,
  bottom: Digits,
  unit: DrawnUnit,
  is_pasted: Bool,
) {
  written = "{top}{if is_pasted { "\u{2044}" } else { "/" }}{bottom}"
  mixed = "{top / bottom} {top % bottom}/{bottom}"
  for row in places(unit.written, "0.001", "999") + ["N eggs", "N cans beans", "N-999 eggs"] {
    if top >= 10 and top > bottom {
      expect doubled(row.replace("N", written)) fails Mistake { problem: :lost_space, .. }
    } else {
      expect doubled(row.replace("N", written)) == doubled(row.replace("N", mixed))
    }
  }
}

table Weight | written: Str   | is_small: Bool {
  milligram  | " mg"          | true
  gram       | "g"            | true
  grams      | " Grams"       | true
  milliliter | " millilitres" | true
  kilogram   | " kg"          | false
  liter      | "l"            | false
  ounce      | " oz"          | false
}

type Units = Int where 0 <= it <= 12
type Places = Int where 1 <= it <= 4

test "a decimal is read wherever it stands, unless its point may be a thousands mark" (
  units: Units,
  digits: u16,
  count: Places,
  weight: Weight,
) {
  bottom = 10.pow(count)
  top = if units == 0 { 1 + Int(digits) % (bottom - 1) } else { Int(digits) % bottom }
  (written, mixed) = ("{units}.{top.zero_pad(count)}", "{units} {top}/{bottom}")
  for row in places(weight.written, "0.00001", "999") {
    if weight.is_small and units > 0 and count == 3 {
      expect doubled(row.replace("N", written)) fails Mistake { problem: :thousands_point, .. }
    } else {
      expect doubled(row.replace("N", written)) == doubled(row.replace("N", mixed))
    }
  }
}

// These tests run the command.

test "an amount that goes on in words is refused, scaled or not" with scenarios {
  with_tool(() => {
    for (options, input) in [
      ("--scale 2", "1 and a half cups oats ] toast (3 min)"),
      ("", "1 cup plus a tablespoon sugar ] melt (3 min)"),
    ] {
      message = "can't read this amount: write it as 2, 0.5, 1 1/2 or 2-3, followed by a space"
      expect run_command(options, input: input) == refusal(input, 1, 1, message)
    }
  })
}

test "an amount that has a likelier meaning is refused, with how to write it" with scenarios {
  with_tool(() => {
    for (input, advice) in [
      ("11/2 cups sugar ] melt (3 min)", "write 11/2 as 1 1/2, or as 5 1/2"),
      ("1 kg (1.000 g) flour ] sift (3 min)", "write 1.000 g as 1000 g, or as 1 g"),
    ] {
      message = "this amount could be misread: {advice}"
      expect run_command("", input: input) == refusal(input, 1, 1, message)
    }
  })
}

test "a count of cans that's joined to their size is refused" with scenarios {
  with_tool(() => {
    input = "2-15 oz cans beans ] drain (1 min)\n"
    message = "there are two numbers in a row: write a size as in 2 cans (400 g) tomatoes"
    expect run_command("", input: input) == refusal(input, 1, 1, message)
  })
}
