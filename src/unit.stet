// The units that an amount may have, and how they're spelled.
import ./joint
import ./number

// A measure is a unit of weight or volume.
pub type Kind = measure | container | other

// Units are never converted, so these are only spellings. An unlisted one is part of the name.
pub table Unit | kind: Kind | one: Str  | many: Str | others: Str = "" {
  milligram    | :measure   | "mg"      | "mg"      | "milligram,milligrams"
  gram         | :measure   | "g"       | "g"       | "gram,grams"
  kilogram     | :measure   | "kg"      | "kg"      | "kilogram,kilograms"
  milliliter   | :measure   | "ml"      | "ml"      | "milliliter,milliliters,millilitre,millilitres"
  liter        | :measure   | "l"       | "l"       | "liter,liters,litre,litres"
  teaspoon     | :measure   | "tsp"     | "tsp"     | "tsps,teaspoon,teaspoons"
  tablespoon   | :measure   | "tbsp"    | "tbsp"    | "tbsps,tablespoon,tablespoons"
  fluid_ounce  | :measure   | "fl oz"   | "fl oz"   | "fluid ounce,fluid ounces"
  ounce        | :measure   | "oz"      | "oz"      | "ounce,ounces"
  pound        | :measure   | "lb"      | "lb"      | "lbs,pound,pounds"
  cup          | :measure   | "cup"     | "cups"
  pint         | :measure   | "pint"    | "pints"
  quart        | :measure   | "quart"   | "quarts"
  gallon       | :measure   | "gallon"  | "gallons"
  pinch        | :other     | "pinch"   | "pinches"
  dash         | :other     | "dash"    | "dashes"
  drop         | :other     | "drop"    | "drops"
  handful      | :other     | "handful" | "handfuls"
  bunch        | :other     | "bunch"   | "bunches"
  sprig        | :other     | "sprig"   | "sprigs"
  stalk        | :other     | "stalk"   | "stalks"
  head         | :other     | "head"    | "heads"
  clove        | :other     | "clove"   | "cloves"
  slice        | :other     | "slice"   | "slices"
  piece        | :other     | "piece"   | "pieces"
  sheet        | :other     | "sheet"   | "sheets"
  stick        | :other     | "stick"   | "sticks"
  can          | :container | "can"     | "cans"
  tin          | :container | "tin"     | "tins"
  jar          | :container | "jar"     | "jars"
  packet       | :container | "packet"  | "packets"
}

// These aren't units, so they stay in the name: twice "1 bag carrots" is "2 bag carrots".
const other_containers: List<Str> = [
  "bag", "bags", "bottle", "bottles", "box", "boxes", "carton", "cartons", "container",
  "containers", "pack", "packs", "package", "packages", "pkg", "pkgs", "tub", "tubs",
]

const containers: List<Str> = other_containers
  + Unit.all.filter(unit => unit.kind is :container).flat_map(unit => [unit.one, unit.many])

pub fn starts_with_container(text: Str) -> Bool { joint.skip(text, containers) is not none }

fn can_follow_unit(rest: Str) -> Bool {
  if rest.strip_prefix("/") is some(other) { return number.begins(other) }
  (next, _) = rest.bytes.decode_char(0) else return true
  next is ' ' | '(' | ')' | '+' | '&' or number.is_numeral(next)
}

// Returns the unit that the text starts with, and the text that follows it.
pub fn Unit.read(text: Str) -> (Unit, Str)? {
  for unit in Unit.all {
    for spelling in "{unit.one},{unit.many},{unit.others}".split(',') {
      if spelling.is_empty() or not text.bytes.starts_with_no_case_ascii(spelling) { continue }
      rest = text[spelling.size..].trim_prefix(".")
      if can_follow_unit(rest) { return (unit, rest) }
    }
  }

  none
}
