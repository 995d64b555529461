// Plans a recipe again, when the timetable that ignores its limits doesn't keep them.
import ./budget { Budget }
import ./gaps
import ./groups
import ./insertion
import ./lineup { Job }
import ./mistake { Mistake }
import ./ordering
import ./recipe { Step, flows_forward }
import ./timetable { Slot, covers, inputs_come_first, start_on_the_minute, take_whole_minutes }

// With up to this many steps, every order is considered.
const few_steps = 10

// With more, this is the budget for finding out whether the limits can be kept.
const max_looks = 100_000_000

// Turns groups of steps into groups of jobs. Both the groups and their jobs start from the latest.
fn as_jobs(by_end: [List<Size>], jobs: [Job]) -> List<List<Size>> {
  var positions = Map<Size, Size>()
  for at, job in jobs { positions[job.step] = at }
  jobs
    .map(job => by_end[job.step].reversed().map(step => positions[step]))
    .filter(group => not group.is_empty())
}

// Returns a start for each step, in ticks. Of two equally quick plans, it takes the one that puts
// off the later steps of `plain`.
fn search(steps: [Step], is_needed: [Bool], plain: [Slot], tick: Int) -> List<Int> {
  proved require is_needed.size == steps.size
  claim if succeeds { result.size == steps.size }
  claim if fails Mistake(found) { groups.is_meeting_place(steps, is_needed, found.place) }

  is_small = plain.size <= few_steps
  budget = if is_small { Budget.unlimited() } else { Budget.of(max_looks) }
  by_end = groups.find(steps, is_needed, budget)
  jobs = lineup.jobs_for(steps, plain.reversed().map(slot => slot.step), tick)
  best = if is_small {
    insertion.best(jobs)
  } else {
    tied = as_jobs(by_end, jobs)
    gaps.put_off(jobs, tied, insertion.improve(jobs, gaps.fill(jobs, tied)))
  }

  var starts = List.filled(steps.size, 0)
  for at, job in jobs { starts[job.step] = -best.leads[at] - job.work }
  starts
}

// `plain` is the timetable that ignores the limits. The result is a proposal to timetable.settle.
pub fn replan(steps: [Step], is_needed: [Bool], plain: [Slot]) -> List<Slot> {
  proved require flows_forward(steps), is_needed.size == steps.size, covers(plain, is_needed)
  claim if succeeds {
    covers(result, is_needed) and inputs_come_first(steps, result)
  }

  claim if succeeds and result.first() is some(first) { first.start == 0 }
  claim if succeeds and take_whole_minutes(steps, plain) { start_on_the_minute(result) }
  claim if fails Mistake(found) { groups.is_meeting_place(steps, is_needed, found.place) }

  tick = if timetable.needs_seconds(steps, plain) { 1 } else { 60 }
  starts = search(steps, is_needed, plain, tick)

  // A step that takes no work goes before another that starts with it.
  turns = List.filled_by(steps.size, at => 2 * starts[at] + min(steps[at].action.work, 1))
  order = ordering.by_turns(steps, is_needed, turns)
  order.map(step => Slot { step, start: (starts[step] - starts[order[0]]) * tick })
}
