// Adds up the ingredients into a shopping list.
import unicode
import ./amount { Unit }
import ./ingredient { Ingredient }
import ./noun
import ./number

// What ingredients have to share, besides their name, to be added up.
type Measure = by(Unit?) | alone(position: Size)

// A line with further amounts, or with a number in its name, is kept by itself. Adding up only its
// first amount could leave some out.
fn measure(item: Ingredient, position: Size) -> Measure {
  quantity = item.amount else return :alone(position)
  if not item.further.is_empty() or number.appears_in(item.name) { return :alone(position) }
  :by(quantity.unit)
}

// Returns the total of several uses of one thing. Its note says how much each use's note is about.
fn combine(uses: [Ingredient]) -> Ingredient {
  require uses.size > 0

  if uses.size == 1 { return uses[0] }
  amounts = uses.map(use => use.amount else panic("only ingredients with amounts are grouped"))
  var total = amounts[0], notes = List<Text>()
  for quantity in amounts[1..] { total = total.plus(quantity) }
  for at, use in uses {
    if not use.note.is_empty() { notes.push("{amounts[at].text()} {use.note}") }
  }

  Ingredient { amount: total, further: [], name: uses[0].name, note: notes.join("; ") }
}

// The list is in order of first use, with the lines for one name together.
pub fn list(ingredients: [Ingredient]) -> List<Ingredient> {
  var by_name = Map<Text, Map<Measure, List<Ingredient>>>()
  for position, item in ingredients {
    key = noun.inflected(unicode.name_key(item.name), is_plural: false)
    edit by_measure = by_name.get_or_insert(key, Map())
    by_measure.get_or_insert(measure(item, position), []).push(item)
  }

  var totals = List<Ingredient>()
  for _, by_measure in by_name {
    for _, uses in by_measure { totals.push(combine(uses)) }
  }

  totals
}
