// Finds out whether one cook can keep a recipe's limits, and where they clash if not.
//
// Limits tie steps into groups. An input with no limit can be made as early as need be, so the
// groups could be cooked one after another, and the limits can be kept if each group's own can.
import ./insertion
import ./lineup
import ./mistake { Mistake }
import ./recipe { Step }

// How many times the searches may look at a step, all told. It's a count and not a time, so that
// one recipe always gets the same answer.
pub const budget = 100_000_000

// Returns a list for each step. If the step ends a group, that has the group's steps in an order
// that keeps their limits. Otherwise it's empty.
pub fn find(steps: [Step], is_needed: [Bool], allowed_looks: Int = budget) -> List<List<Size>> {
  var groups = List.filled(steps.size, List<Size>()), looks_left = allowed_looks
  var limited_inputs = List.filled(steps.size, 0)
  for at, step in steps {
    if not is_needed[at] { continue }
    groups[at].push(at)

    // A single input's group can be cooked as it is, with this step at the end of its wait.
    if limited_inputs[at] > 1 {
      jobs = lineup.jobs_for(steps, groups[at].reversed())
      found = insertion.first_fit(jobs, edit looks_left) else fail Mistake {
        place: step.place,
        problem: if looks_left > 0 { :limits_clash } else { :gave_up },
      }

      groups[at] = found.in_cooking_order(jobs)
    }

    if step.enters is some(next) and step.action.limit is not none {
      group = replace(edit groups[at], [])
      if limited_inputs[next] == 0 { groups[next] = group } else { groups[next].append(group) }
      limited_inputs[next] += 1
    }
  }

  groups
}
