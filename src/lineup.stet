// Times an order of jobs so that it keeps their limits, and puts each job off as long as it can.
//
// Everything here runs backward from the last job. Its times are only a proposal, which plan.make
// settles and checks.
import ./budget { Budget }
import ./recipe { Step }

// In a list of jobs, the first is the last to be done, and each other one follows its taker.
pub data Job {
  step: Size,
  work: Int,
  wait: Int,
  limit: Int?,
  taker: Size?,  // This is a position among the jobs.
}

// Makes a job of each of these steps. Its times are in ticks, of this many seconds.
pub fn jobs_for(steps: [Step], chosen: [Size], tick: Int = 1) -> List<Job> {
  var jobs = List<Job>(), positions = Map<Size, Size>()
  for at, step in chosen {
    doing = steps[step].action
    positions[step] = at
    jobs.push(Job {
      step,
      work: doing.work / tick,
      wait: doing.wait / tick,
      limit: doing.limit.map(limit => limit / tick),
      taker: if steps[step].enters is some(next) { positions.get(next) } else { none },
    })
  }

  jobs
}

// A job's lead is how long its work ends before the last job's does. Each lead is the least that
// the waits, the limits and the order allow. A job that isn't in the order yet may overlap others.
pub data Lineup {
  order: List<Size>,  // The latest is first.
  leads: List<Int>,   // This has an item for each job.
  span: Int = 0,      // This is the time from the first start until the last job's work ends.
}

// If the job has a taker, returns the least lead at which its wait is over when that starts.
pub fn Job.least_lead(self, jobs: [Job], leads: [Int]) -> Int? {
  taker = try @taker
  leads[taker] + jobs[taker].work + @wait
}

// If the job has a limit, returns its taker, and the least lead at which that starts within it.
pub fn Job.least_lead_of_taker(self, jobs: [Job], lead: Int) -> (Size, Int)? {
  taker = try @taker
  (taker, lead - (try @limit) - jobs[taker].work)
}

// Some times have to fit the order. The work is counted in the budget, but isn't cut short by it.
pub fn Lineup.counted(jobs: [Job], take order: List<Size>, edit budget: Budget) -> Lineup {
  var made = Lineup { order, leads: List.filled(jobs.size, 0) }
  while made.spread(jobs, edit budget) {}
  made
}

// This is the same, for a caller that has no budget.
pub fn Lineup.of(jobs: [Job], take order: List<Size>) -> Lineup {
  var budget = Budget.unlimited()
  Lineup.counted(jobs, order, edit budget)
}

// Moves jobs earlier where they're too late for another. Returns true if it has to be run again.
fn Lineup.spread(edit self, jobs: [Job], edit budget: Budget) -> Bool {
  budget.spend(jobs.size)
  for at, job in jobs {
    least = job.least_lead(jobs, @leads) else continue
    @leads[at] = max(@leads[at], least)
  }

  var has_moved = false, busy_from = 0
  for at in @order {
    has_moved = has_moved or @leads[at] < busy_from
    @leads[at] = max(@leads[at], busy_from)
    busy_from = @leads[at] + jobs[at].work
  }

  for at, job in reverse jobs {
    @span = max(@span, @leads[at] + job.work)
    if pull_taker(edit @leads, jobs, at) { has_moved = true }
  }

  has_moved
}

// Moves a job's taker earlier if the job would wait past its limit, and says whether it did.
pub fn pull_taker(edit leads: [Int], jobs: [Job], at: Size) -> Bool {
  (taker, least) = jobs[at].least_lead_of_taker(jobs, leads[at]) else return false
  if leads[taker] >= least { return false }
  leads[taker] = least
  true
}

// Adds a job to the order, just before the one at `position - 1` is done. Returns none if no times
// fit that order.
pub fn Lineup.with_job(
  self,
  jobs: [Job],
  added: Size,
  position: Size,
  edit budget: Budget,
) -> Lineup? {
  next = @order[position - 1]
  lead = max(@leads[added], @leads[next] + jobs[next].work)
  var made = copy self
  made.order.insert(position, added)
  made.leads[added] = lead

  // All else fitted, so only the new job pushes others. If that comes round to push it in turn, it
  // would go on for ever.
  loop {
    has_moved = made.spread(jobs, edit budget)
    if made.leads[added] > lead { return none }
    if not has_moved { return made }
  }
}

// The quicker of two is better, and then the one that puts off the first job where they differ.
// Adding a job never makes a lineup better.
pub fn Lineup.is_better(self, other: Lineup) -> Bool {
  if @span == other.span { @leads < other.leads } else { @span < other.span }
}

// This counts from the end of the last job's work, so it's never above 0.
pub fn Lineup.start(self, jobs: [Job], at: Size) -> Int { -@leads[at] - jobs[at].work }

// Steps are cooked in the order of their turns.
pub type Turn = (Int, Bool)

// A step that takes no work goes before another that starts with it.
pub fn turn(start: Int, work: Int) -> Turn { (start, work > 0) }

// Returns the jobs' steps from first to last. An input goes before its taker if their turns tie.
pub fn Lineup.in_cooking_order(self, jobs: [Job]) -> List<Size> {
  @order.sorted_by(at => (turn(@start(jobs, at), jobs[at].work), -at)).map(at => jobs[at].step)
}
