// Plans a recipe again, when the timetable that ignores its limits doesn't keep them.
import ./gaps
import ./groups
import ./insertion
import ./lineup { Job }
import ./recipe { Step }
import ./timetable { Slot, covers, inputs_come_first, start_on_the_minute, take_whole_minutes }

// With up to this many steps, every order is considered.
const few_steps = 10

// Returns the same steps with these starts, in order, and with the clock starting at the first.
fn restarted(steps: [Step], plain: [Slot], starts: [Int]) -> List<Slot> {
  var slots = plain.map(slot => Slot { ..slot, start: starts[slot.step] })

  // A step that takes no work goes before another that starts with it.
  slots.sort_by(slot => (slot.start, steps[slot.step].action.work))
  slots.map(slot => Slot { ..slot, start: slot.start - slots[0].start })
}

// Turns groups of steps into groups of jobs. Both the groups and their jobs start from the latest.
fn as_jobs(by_end: [List<Size>], jobs: [Job]) -> List<List<Size>> {
  var positions = Map<Size, Size>()
  for at, job in jobs { positions[job.step] = at }
  jobs
    .map(job => by_end[job.step].reversed().map(step => positions[step]))
    .filter(group => not group.is_empty())
}

// `plain` ignores the limits. Of two equally quick plans, its later steps are put off first.
pub fn replan(steps: [Step], is_needed: [Bool], plain: [Slot]) -> List<Slot> {
  is_small = plain.size <= few_steps
  by_end = groups.find(steps, is_needed, if is_small { Int.max_value() } else { groups.budget })
  tick = if timetable.needs_seconds(steps, plain) { 1 } else { 60 }
  jobs = lineup.jobs_for(steps, plain.reversed().map(slot => slot.step), tick)
  found = if is_small {
    insertion.best(jobs)
  } else {
    tied = as_jobs(by_end, jobs)
    gaps.put_off(jobs, tied, insertion.improve(jobs, gaps.fill(jobs, tied)))
  }

  var starts = List.filled(steps.size, 0)
  for at, job in jobs { starts[job.step] = -(found.leads[at] + job.work) * tick }
  restarted(steps, plain, starts)
}
