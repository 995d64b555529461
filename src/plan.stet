// Decides what's cooked and when. Rules 1 to 3 of NOTES.md are claimed here, of the whole plan.
//
// This is the way into the planner. Its searches only propose an order and times. timetable.stet
// settles those so that one cook can follow them, and checks the limits.
//
// First `without_limits` plans as if no wait had a limit:
//   1. ordering.stet searches for the quickest order, and timetable.stet starts each step at once.
//   2. freshness.stet puts steps off as long as the dish allows, and timetable.stet settles that.
//
// If that breaks a limit, `within_limits` has limits.stet plan again:
//   3. groups.stet finds the steps that limits tie together, and has insertion.stet find an order
//      for each group. A recipe whose limits can't be kept is refused here.
//   4. For a few steps, insertion.stet tries every order that could be the best. For more, gaps.stet
//      fits the groups together, insertion.stet improves on that, and gaps.stet puts steps off.
//   5. limits.stet turns the result into slots, and timetable.stet settles and checks them.
//
// Stages 3 and 4 count time backward from the dish, in the Jobs and Lineups of lineup.stet. The
// others count it forward from the first step, in Slots. budget.stet limits the searches.
import ./freshness
import ./groups
import ./limits
import ./mistake { Mistake }
import ./ordering
import ./recipe { Recipe, Step, flows_forward }
import ./timetable { Slot, is_ready_by, one_job_at_a_time }
import ./usage { Usage, leads_to_dish, reaches_dish }

pub data Plan { usage: Usage, slots: List<Slot> }

// Says that these are the needed steps, in a timetable that one cook can follow, limits aside.
spec fn is_sound(steps: [Step], is_needed: [Bool], slots: [Slot]) -> Bool {
  timetable.covers(slots, is_needed)
    and timetable.inputs_come_first(steps, slots)
    and one_job_at_a_time(steps, slots)
    and timetable.waits_for_inputs(steps, slots)
    and slots.size > 0
    and slots[0].start == 0
    and (every slot in slots { slot.start >= 0 })
    and (not timetable.take_whole_minutes(steps, slots) or timetable.start_on_the_minute(slots))
}

// Returns the timetable that there would be if no wait had a limit.
fn without_limits(recipe: Recipe, is_needed: [Bool]) -> List<Slot> {
  proved require is_needed.size == recipe.steps.size
  proved require every at in 0..recipe.steps.size { is_needed[at] == leads_to_dish(recipe, at) }
  claim is_sound(recipe.steps, is_needed, result)

  steps = recipe.steps
  order = ordering.quickest_order(steps, is_needed)
  early = timetable.settle(steps, is_needed, order.map(step => Slot { step, start: 0 }))
  proposed = freshness.just_in_time(steps, early)
  slots = timetable.settle(steps, is_needed, proposed)

  // All three timetables have the same steps, so whole minutes carry through them.
  proof same_minutes(steps, is_needed, slots, order.map(step => Slot { step, start: 0 }))
  proof same_minutes(steps, is_needed, slots, early)
  slots
}

// Returns `plain` if it happens to keep the limits, and otherwise plans again.
fn within_limits(steps: [Step], is_needed: [Bool], plain: [Slot]) -> List<Slot> {
  proved require flows_forward(steps),
    is_needed.size == steps.size,
    is_sound(steps, is_needed, plain)
  claim if succeeds {
    is_sound(steps, is_needed, result) and timetable.keeps_limits(steps, result)
  }

  claim if timetable.keeps_limits(steps, plain) { succeeds and result == plain }
  claim if fails Mistake(found) { groups.is_meeting_place(steps, is_needed, found.place) }

  if timetable.is_in_time(steps, plain) { return plain }
  proposed = limits.replan(steps, is_needed, plain)
  slots = timetable.settle(steps, is_needed, proposed)
  if not timetable.is_in_time(steps, slots) { panic("the new plan keeps the limits") }
  slots
}

proof fn same_minutes(steps: [Step], is_needed: [Bool], slots: [Slot], others: [Slot]) {
  require timetable.covers(slots, is_needed), timetable.covers(others, is_needed)
  claim if timetable.take_whole_minutes(steps, slots) {
    timetable.take_whole_minutes(steps, others)
  }
}

pub fn make(recipe: Recipe) -> Plan {
  // An ingredient is bought if it reaches the dish, and is otherwise reported.
  claim if succeeds {
    result.usage.used == recipe.rows.filter(row => reaches_dish(recipe, row))
  }

  claim if succeeds {
    result.usage.unused == recipe.rows.filter(row => not reaches_dish(recipe, row))
  }

  // The cook does each step that leads to the dish once, after those that feed it, and no others.
  claim if succeeds { result.usage.is_needed.size == recipe.steps.size }
  claim if succeeds {
    every at in 0..recipe.steps.size { result.usage.is_needed[at] == leads_to_dish(recipe, at) }
  }

  claim if succeeds { timetable.covers(result.slots, result.usage.is_needed) }
  claim if succeeds { timetable.inputs_come_first(recipe.steps, result.slots) }

  claim if succeeds { one_job_at_a_time(recipe.steps, result.slots) }
  claim if succeeds { timetable.waits_for_inputs(recipe.steps, result.slots) }
  claim if succeeds { timetable.keeps_limits(recipe.steps, result.slots) }

  // The clock starts with the first step, and nothing is ready later than the dish.
  claim if succeeds { result.slots.size > 0 and result.slots[0].start == 0 }
  claim if succeeds {
    every slot in result.slots { slot.start >= 0 }
  }

  claim if succeeds {
    every dish in result.slots {
      every slot in result.slots {
        if dish.step == recipe.dish { is_ready_by(recipe.steps, slot, dish) }
      }
    }
  }

  // A page that leaves out the seconds rounds nothing.
  claim if succeeds and timetable.take_whole_minutes(recipe.steps, result.slots) {
    timetable.start_on_the_minute(result.slots)
  }

  // Nothing is bought and then left on the counter.
  claim if succeeds {
    every row in result.usage.used {
      any slot in result.slots { row.enters == some(slot.step) }
    }
  }

  // The cook is never asked for a mixture that wasn't made.
  claim if succeeds {
    every taker in result.slots {
      every at in 0..recipe.steps.size {
        if recipe.steps[at].enters == some(taker.step) {
          any slot in result.slots { slot.step == at }
        }
      }
    }
  }

  // A recipe is only ever refused at a used step that takes two or more inputs with limits.
  claim if fails Mistake(refusal) {
    groups.is_meeting_place(recipe.steps, usage.trace_usage(recipe).is_needed, refusal.place)
  }

  // Nothing changes for a recipe whose used steps have no limits.
  claim if (every at in 0..recipe.steps.size {
    not leads_to_dish(recipe, at) or recipe.steps[at].action.limit is none
  }) {
    succeeds and result.slots == without_limits(recipe, result.usage.is_needed)
  }

  found = usage.trace_usage(recipe)
  slots = within_limits(recipe.steps, found.is_needed, without_limits(recipe, found.is_needed))
  proof dish_is_last(recipe, found.is_needed, slots, 0)
  Plan { usage: found, slots }
}

// A step is ready before the one that it enters, and so on rightward to the dish.
proof fn dish_is_last(recipe: Recipe, is_needed: [Bool], slots: [Slot], from: Int) {
  require is_needed.size == recipe.steps.size, from >= 0
  require every at in 0..recipe.steps.size { is_needed[at] == leads_to_dish(recipe, at) }
  require timetable.covers(slots, is_needed), timetable.waits_for_inputs(recipe.steps, slots)
  claim every dish in slots {
    every slot in slots {
      if dish.step == recipe.dish and slot.step >= from { is_ready_by(recipe.steps, slot, dish) }
    }
  }

  decreases recipe.steps.size - from

  if from < recipe.steps.size { dish_is_last(recipe, is_needed, slots, from + 1) }
}

pub fn Plan.total_time(self, recipe: Recipe) -> Int {
  // These don't call Slot.ready, so that a slip there would show.
  claim every slot in @slots {
    slot.start + recipe.steps[slot.step].action.work + recipe.steps[slot.step].action.wait <= result
  }

  claim any slot in @slots {
    slot.start + recipe.steps[slot.step].action.work + recipe.steps[slot.step].action.wait == result
  }

  @slots.map(slot => slot.ready(recipe.steps)).max() else panic("the dish has a slot")
}

spec fn work_of(steps: [Step], is_needed: [Bool]) -> Int {
  range_list(0, steps.size)
    .sum(at => if is_needed.get(at) == some(true) { Int(steps[at].action.work) } else { 0 })
}

// The slots have each needed step once, so their work is that of the needed steps.
proof fn adds_each_once(steps: [Step], is_needed: [Bool], slots: [Slot]) {
  claim if is_needed.size == steps.size and timetable.covers(slots, is_needed) {
    slots.sum(slot => steps[slot.step].action.work) == work_of(steps, is_needed)
  }

  decreases slots.size

  if slots.last() is some(last)
      and is_needed.size == steps.size
      and timetable.covers(slots, is_needed) {
    others = is_needed.with_item_at(last.step, false)
    prove timetable.covers(slots[..slots.size - 1], others)
    adds_each_once(steps, others, slots[..slots.size - 1])
    prove work_of(steps, is_needed) == work_of(steps, others) + steps[last.step].action.work
  }
}

pub fn Plan.working_time(self, recipe: Recipe) -> Int {
  claim if @usage.is_needed.size == recipe.steps.size
      and timetable.covers(@slots, @usage.is_needed) {
    result == work_of(recipe.steps, @usage.is_needed)
  }

  proof adds_each_once(recipe.steps, @usage.is_needed, @slots)
  @slots.sum(slot => recipe.steps[slot.step].action.work)
}
