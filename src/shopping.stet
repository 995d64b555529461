// Adds up the ingredients into a shopping list.
import ./amount { Amount }
import ./fraction
import ./ingredient { Ingredient }
import ./names { Food, food }
import ./number
import ./unit { Unit }

// What ingredients have to share, besides their name, to be added up.
type Measure = by(Unit?) | alone(position: Size)

// Says that an ingredient has one amount, in this unit, and no other number, so adding that up
// leaves nothing out.
spec fn is_only_in(item: Ingredient, unit: Unit?) -> Bool {
  item.further.size == 0
    and item.amount is some(quantity)
    and quantity.unit == unit
    and not number.appears_in(item.name)
    and not number.appears_in(item.note)
}

spec fn is_total(total: Amount, amounts: [Amount]) -> Bool {
  total.low.is_sum_of(amounts.map(each => each.low))
    and total.high.is_sum_of(amounts.map(each => each.high))
}

// Says that a line is one use just as it was, or else the exact total of uses in one unit.
spec fn stands_for(line: Ingredient, uses: [Ingredient]) -> Bool {
  if uses.size <= 1 { return uses == [line] }
  total = line.amount else return false
  line.name == uses[0].name
    and line.further.size == 0
    and (every use in uses { is_only_in(use, total.unit) })
    and is_total(total, uses.map(use => use.amount else total))
}

spec fn can_combine(uses: [Ingredient]) -> Bool {
  uses.size == 1 or (uses.size > 1 and every use in uses { is_only_in(use, uses[0].amount?.unit) })
}

// A line with further amounts, or with a number in its name or note, is kept by itself. Adding up
// only its first amount could leave some out.
fn measure(item: Ingredient, position: Size) -> Measure {
  quantity = item.amount else return :alone(position)
  if not item.further.is_empty() or item.has_other_number() { return :alone(position) }
  :by(quantity.unit)
}

// Returns the total of several uses of one thing. Its note says how much each use's note is about.
fn combine(uses: [Ingredient]) -> Ingredient {
  require uses.size > 0
  proved require can_combine(uses)
  claim stands_for(result, uses)

  if uses.size == 1 { return uses[0] }
  amounts = uses.map(use => use.amount else panic("only ingredients with amounts are grouped"))
  var total = amounts[0], notes = List<Text>()
  for at in 1..amounts.size {
    invariant total.unit == amounts[0].unit and is_total(total, amounts[..at])

    spec before = total
    total = total.plus(amounts[at])
    proof fraction.adds_a_term(
      before.low,
      total.low,
      amounts[..at].map(each => each.low),
      amounts[at].low,
    )
    proof fraction.adds_a_term(
      before.high,
      total.high,
      amounts[..at].map(each => each.high),
      amounts[at].high,
    )
  }

  for at, use in uses {
    if not use.note.is_empty() { notes.push("{amounts[at].text()} {use.note}") }
  }

  Ingredient { amount: total, further: [], name: uses[0].name, note: notes.join("; ") }
}

// Says that the groups hold each ingredient as many times as it's used, and hold nothing else.
spec fn divides_up(groups: [List<Ingredient>], ingredients: [Ingredient]) -> Bool {
  every item: Ingredient {
    groups.sum(uses => uses.count_of(item)) == ingredients.count_of(item)
  }
}

fn by_measure(same_food: [Ingredient]) -> List<List<Ingredient>> {
  claim divides_up(result, same_food)
  claim every uses in result {
    can_combine(uses) and every use in uses { same_food.has(use) }
  }

  var groups = Map<Measure, List<Ingredient>>()
  for position, item in same_food {
    invariant divides_up(groups.values(), same_food[..position])
    invariant every _, uses in groups {
      uses.size > 0 and every use in uses { same_food.has(use) }
    }

    invariant every key, uses in groups {
      if key is :alone(earlier) { earlier < position and uses.size == 1 }
    }

    invariant every key, uses in groups {
      every use in uses {
        if key is :by(unit) { is_only_in(use, unit) }
      }
    }

    groups.get_or_insert(measure(item, position), []).push(item)
  }

  groups.values()
}

fn by_food(ingredients: [Ingredient]) -> List<List<Ingredient>> {
  claim divides_up(result, ingredients)
  claim every uses in result {
    every use in uses { food(use.name) == food(uses[0].name) }
  }

  // This is what group_by does, but that takes the prover a long search.
  var groups = Map<Food, List<Ingredient>>()
  for position, item in ingredients {
    invariant divides_up(groups.values(), ingredients[..position])
    invariant every kind, uses in groups {
      every use in uses { food(use.name) == kind }
    }

    groups.get_or_insert(food(item.name), []).push(item)
  }

  groups.values()
}

// Returns the uses that each line of the list is for.
fn group(ingredients: [Ingredient]) -> List<List<Ingredient>> {
  claim divides_up(result, ingredients)
  claim every uses in result { can_combine(uses) }
  claim every uses in result {
    every use in uses { food(use.name) == food(uses[0].name) }
  }

  foods = by_food(ingredients)
  var groups = List<List<Ingredient>>()
  for at, same_food in foods {
    invariant every item: Ingredient {
      groups.sum(uses => uses.count_of(item)) == foods[..at].sum(uses => uses.count_of(item))
    }

    invariant every uses in groups { can_combine(uses) }

    groups.append(by_measure(same_food))
  }

  groups
}

// The list is in order of first use, with the lines for one name together.
pub fn list(ingredients: [Ingredient]) -> List<Ingredient> {
  spec grouped = group(ingredients)

  // Each use counts toward just one line, and a line is for nothing else.
  claim divides_up(grouped, ingredients)
  claim result.size == grouped.size
  claim every at, line in result { stands_for(line, grouped[at]) }
  claim every at, line in result {
    every use in grouped[at] { food(use.name) == food(line.name) }
  }

  group(ingredients).map(combine)
}
