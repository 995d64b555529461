// Sorts a recipe's ingredients and steps by whether they reach the finished dish.
import ./recipe { Recipe, Row }

pub data Usage {
  is_needed: List<Bool>,  // This has an item for each step.
  used: List<Row>,
  unused: List<Row>,
}

// Follows a step's mixture rightward, and says whether it ends up in the dish.
pub spec fn leads_to_dish(recipe: Recipe, at: Int) -> Bool {
  decreases recipe.steps.size - at

  if at == recipe.dish { return true }
  step = recipe.steps.get(at) else return false
  step.enters is some(next) and at < next < recipe.steps.size and leads_to_dish(recipe, next)
}

pub spec fn reaches_dish(recipe: Recipe, row: Row) -> Bool {
  row.enters is some(step) and leads_to_dish(recipe, step)
}

fn needed_steps(recipe: Recipe) -> List<Bool> {
  claim result.size == recipe.steps.size
  claim every at in 0..result.size { result[at] == leads_to_dish(recipe, at) }

  var is_needed = List.filled(recipe.steps.size, false)
  for at in reverse 0..recipe.steps.size {
    is_needed[at] = at == recipe.dish or (recipe.steps[at].enters is some(next) and is_needed[next])
  }

  is_needed
}

pub fn trace_usage(recipe: Recipe) -> Usage {
  claim result.is_needed.size == recipe.steps.size
  claim every at in 0..recipe.steps.size { result.is_needed[at] == leads_to_dish(recipe, at) }
  claim result.used == recipe.rows.filter(row => reaches_dish(recipe, row))
  claim result.unused == recipe.rows.filter(row => not reaches_dish(recipe, row))

  // No ingredient is dropped in silence, or counted twice.
  claim result.used.size + result.unused.size == recipe.rows.size

  var usage = Usage { is_needed: needed_steps(recipe), used: [], unused: [] }
  for row in recipe.rows {
    if row.enters is some(step) and usage.is_needed[step] {
      usage.used.push(row)
    } else {
      usage.unused.push(row)
    }
  }

  usage
}
