// Decides what's cooked and when. Rules 1 to 3 of NOTES.md are claimed here, of the whole plan.
import ./freshness
import ./ordering
import ./recipe { Recipe }
import ./timetable { Slot, one_job_at_a_time }
import ./usage { Usage, leads_to_dish, reaches_dish }

pub data Plan { usage: Usage, slots: List<Slot> }

pub fn make(recipe: Recipe) -> Plan {
  // An ingredient is bought if it reaches the dish, and is otherwise reported.
  claim result.usage.used == recipe.rows.filter(row => reaches_dish(recipe, row))
  claim result.usage.unused == recipe.rows.filter(row => not reaches_dish(recipe, row))

  // The cook does each step that leads to the dish once, after those that feed it, and no others.
  claim result.usage.is_needed.size == recipe.steps.size
  claim every at in 0..recipe.steps.size { result.usage.is_needed[at] == leads_to_dish(recipe, at) }
  claim timetable.covers(result.slots, result.usage.is_needed)
  claim timetable.inputs_come_first(recipe.steps, result.slots)

  claim one_job_at_a_time(recipe.steps, result.slots)
  claim timetable.waits_for_inputs(recipe.steps, result.slots)

  // Nothing is bought and then left on the counter.
  claim every row in result.usage.used {
    any slot in result.slots { row.enters == some(slot.step) }
  }

  // The cook is never asked for a mixture that wasn't made.
  claim every taker in result.slots {
    every at in 0..recipe.steps.size {
      if recipe.steps[at].enters == some(taker.step) {
        any slot in result.slots { slot.step == at }
      }
    }
  }

  found = usage.trace_usage(recipe)
  order = ordering.quickest_order(recipe.steps, found.is_needed)
  early =
    timetable.settle(recipe.steps, found.is_needed, order.map(step => Slot { step, start: 0 }))
  proposed = freshness.just_in_time(recipe.steps, early)
  Plan { usage: found, slots: timetable.settle(recipe.steps, found.is_needed, proposed) }
}

pub fn Plan.total_time(self, recipe: Recipe) -> Int {
  @slots.map(slot => slot.ready(recipe.steps)).max() else panic("the dish has a slot")
}

pub fn Plan.working_time(self, recipe: Recipe) -> Int {
  @slots.sum(slot => recipe.steps[slot.step].action.work)
}
