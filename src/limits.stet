// Plans a recipe again, when the timetable that ignores its limits doesn't keep them.
import ./budget { Budget }
import ./gaps
import ./groups
import ./insertion
import ./lineup { Job, Turn }
import ./mistake { Mistake }
import ./ordering { is_whole_order }
import ./recipe { Step, flows_forward }
import ./timetable { Slot, covers, inputs_come_first, start_on_the_minute, take_whole_minutes }

// With up to this many steps, every order is considered.
const few_steps = 10

// With more, this is the budget for finding out whether the limits can be kept.
const max_looks = 100_000_000

// Turns groups of steps into groups of jobs. Both the groups and their jobs start from the latest.
fn as_jobs(by_end: [List<Size>], jobs: [Job]) -> List<List<Size>> {
  var positions = Map<Size, Size>()
  for at, job in jobs { positions[job.step] = at }
  jobs
    .map(job => by_end[job.step].reversed().map(step => positions[step]))
    .filter(group => not group.is_empty())
}

// Returns a start for each step, in ticks. Of two equally quick plans, it takes the one that puts
// off the later steps of `plain`.
fn search(steps: [Step], is_needed: [Bool], plain: [Slot], tick: Int) -> List<Int> {
  proved require is_needed.size == steps.size
  claim if succeeds { result.size == steps.size }
  claim if fails Mistake(found) { groups.is_meeting_place(steps, is_needed, found.place) }

  is_small = plain.size <= few_steps
  var budget = if is_small { Budget.unlimited() } else { Budget.of(max_looks) }
  by_end = groups.find(steps, is_needed, edit budget)
  jobs = lineup.jobs_for(steps, plain.reversed().map(slot => slot.step), tick)
  best = if is_small {
    insertion.best(jobs)
  } else {
    tied = as_jobs(by_end, jobs)
    gaps.put_off(jobs, tied, insertion.improve(jobs, gaps.fill(jobs, tied)))
  }

  var starts = List.filled(steps.size, 0)
  for at, job in jobs { starts[job.step] = best.start(jobs, at) }
  starts
}

// Sorts the needed steps by their turns. Whatever those are, no step comes after one that it
// enters.
fn by_turns(steps: [Step], is_needed: [Bool], take turns: List<Turn>) -> List<Size> {
  proved require flows_forward(steps), is_needed.size == steps.size, turns.size == steps.size
  claim is_whole_order(steps, is_needed, result)

  for at in reverse 0..steps.size {
    invariant every i in at..steps.size {
      if steps[i].enters is some(next) { turns[i] <= turns[next] }
    }

    if steps[at].enters is some(next) { turns[at] = min(turns[at], turns[next]) }
  }

  var order = List.filled_by(steps.size, at => Size(at)).filter(at => is_needed[at])
  order.sort_by(at => turns[at])
  order
}

// `plain` is the timetable that ignores the limits. The result is a proposal to timetable.settle.
pub fn replan(steps: [Step], is_needed: [Bool], plain: [Slot]) -> List<Slot> {
  proved require flows_forward(steps), is_needed.size == steps.size, covers(plain, is_needed)
  claim if succeeds {
    covers(result, is_needed) and inputs_come_first(steps, result)
  }

  claim if succeeds and result.first() is some(first) { first.start == 0 }
  claim if succeeds and take_whole_minutes(steps, plain) { start_on_the_minute(result) }
  claim if fails Mistake(found) { groups.is_meeting_place(steps, is_needed, found.place) }

  tick = if timetable.needs_seconds(steps, plain) { 1 } else { 60 }
  starts = search(steps, is_needed, plain, tick)
  turns = List.filled_by(steps.size, at => lineup.turn(starts[at], steps[at].action.work))
  order = by_turns(steps, is_needed, turns)
  order.map(step => Slot { step, start: (starts[step] - starts[order[0]]) * tick })
}
