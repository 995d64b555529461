// Finds out whether one cook can keep a recipe's limits, and where they clash if not.
//
// Limits tie steps into groups. An input with no limit can be made as early as need be, so the
// groups could be cooked one after another, and the limits can be kept if each group's own can.
import ./budget { Budget }
import ./insertion
import ./lineup
import ./mistake { Mistake, Place }
import ./recipe { Step }

spec fn is_limited_input(step: Step, taker: Int) -> Bool {
  step.enters is some(next) and next == taker and step.action.limit is not none
}

// Says that a step that's needed is written here, and takes two or more inputs that have limits.
pub spec fn is_meeting_place(steps: [Step], is_needed: [Bool], place: Place) -> Bool {
  any at in 0..steps.size {
    steps[at].place == place
      and is_needed.get(at) == some(true)
      and steps.count(step => is_limited_input(step, at)) >= 2
  }
}

// Returns a list for each step. If the step ends a group, that has the group's steps in an order
// that keeps their limits. Otherwise it's empty. The budget is for all the searches together.
pub fn find(steps: [Step], is_needed: [Bool], edit budget: Budget) -> List<List<Size>> {
  claim if fails Mistake(found) { is_meeting_place(steps, is_needed, found.place) }

  var groups = List.filled(steps.size, List<Size>())
  var limited_inputs = List.filled(steps.size, 0)
  for at, step in steps {
    invariant every taker in 0..steps.size {
      limited_inputs[taker] <= steps[..at].count(input => is_limited_input(input, taker))
    }

    if not is_needed[at] { continue }
    groups[at].push(at)

    // A single input's group can be cooked as it is, with this step at the end of its wait.
    if limited_inputs[at] > 1 {
      jobs = lineup.jobs_for(steps, groups[at].reversed())
      fitted = insertion.first_fit(jobs, edit budget) else fail Mistake {
        place: step.place,
        problem: if budget.is_spent() { :gave_up } else { :limits_clash },
      }

      groups[at] = fitted.in_cooking_order(jobs)
    }

    if step.enters is some(next) and step.action.limit is not none {
      group = replace(edit groups[at], [])
      if limited_inputs[next] == 0 { groups[next] = group } else { groups[next].append(group) }
      limited_inputs[next] += 1
    }
  }

  groups
}
