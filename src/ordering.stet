// Searches for the order of steps that gets the dish ready soonest, by doing work during waits.
//
// The problem is NP-hard, so this is a branch-and-bound search with a budget. Nothing here has to
// be trusted: the order is only a proposal to timetable.settle.
import ./recipe { Step }

// How many times the search may look at a step. It's a count and not a time, so that one recipe
// always gives the same instructions. It also limits the recursion's depth to its square root.
const budget = 20_000_000

data Job {
  work: Int,
  wait: Int,
  enters: Size?,
  tail: Int = 0,  // This is the least time from the end of its work until the dish is ready.
  missing_inputs: Int = 0,
  inputs_ready: Int = 0,
  is_done: Bool = false,
}

data Search {
  jobs: List<Job>,         // This has an item for each step.
  by_urgency: List<Size>,  // These are the needed steps, with the longest tail first.
  order: List<Size> = [],
  best_order: List<Size>,
  best_time: Int = Int.max_value(),
  looks_left: Int = budget,
}

fn Search.new(steps: [Step], is_needed: [Bool]) -> Search {
  var jobs =
    steps.map(step => Job { work: step.action.work, wait: step.action.wait, enters: step.enters })
  for at in reverse 0..jobs.size {
    jobs[at].tail = jobs[at].wait
    next = jobs[at].enters else continue
    jobs[at].tail += jobs[next].work + jobs[next].tail
    jobs[next].missing_inputs += 1
  }

  // An input's tail is never shorter than its taker's, and the sort is stable. So this is an order
  // that can be followed, and it stands in if the search finds none within its budget.
  var by_urgency = List.filled_by(jobs.size, at => Size(at)).filter(at => is_needed[at])
  by_urgency.sort_by(at => -jobs[at].tail)
  Search { jobs, by_urgency, best_order: by_urgency }
}

fn Job.can_be_next(self) -> Bool { not @is_done and @missing_inputs == 0 }

fn Job.start(self, now: Int) -> Int { max(now, @inputs_ready) }

// Returns a time before which the dish can't be ready, whatever is done from now on.
fn Search.soonest_finish(self, now: Int) -> Int {
  var soonest = now, without_pauses = now
  for at in @by_urgency {
    job = @jobs[at]
    if job.is_done { continue }
    without_pauses += job.work
    soonest = max(soonest, max(without_pauses, job.start(now) + job.work) + job.tail)
  }

  soonest
}

// Returns the steps that are worth trying next. It never pays to stand idle for so long that
// another step could have been done in the pause.
fn Search.candidates(self, now: Int) -> List<Size> {
  open = @by_urgency.filter(at => @jobs[at].can_be_next())
  quickest = open.min_by(at => @jobs[at].start(now) + @jobs[at].work) else return []
  free_again = @jobs[quickest].start(now) + @jobs[quickest].work
  open.filter(at => at == quickest or @jobs[at].start(now) < free_again)
}

// Tries each way to go on from `order`, with the cook's hands free at `now`.
fn Search.explore(edit self, now: Int) {
  @looks_left -= @by_urgency.size
  soonest = @soonest_finish(now)
  if soonest >= @best_time { return }
  for at in @candidates(now) {
    if soonest >= @best_time or @looks_left <= 0 { return }
    job = @jobs[at]
    hands_free = job.start(now) + job.work

    // Only the dish enters nothing, and it can't start until all the other steps are done.
    next = job.enters else {
      @best_order = @order + [at]
      @best_time = hands_free + job.wait
      return
    }

    taker = @jobs[next]
    @jobs[next].missing_inputs -= 1
    @jobs[next].inputs_ready = max(taker.inputs_ready, hands_free + job.wait)
    @jobs[at].is_done = true
    @order.push(at)
    @explore(hands_free)
    _ = @order.pop()
    @jobs[at] = job
    @jobs[next] = taker
  }
}

pub fn quickest_order(steps: [Step], is_needed: [Bool]) -> List<Size> {
  var search = Search.new(steps, is_needed)
  search.explore(0)
  search.best_order
}
