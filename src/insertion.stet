// Searches for an order that keeps the limits, by trying each job at each place among the others.
//
// With limits it can pay to stand idle, so the shortcuts in ordering.stet don't hold here.
import random
import ./budget { Budget }
import ./lineup { Job, Lineup }

// These limit the search for a quicker order. They're counts and not times, and the seed is fixed,
// so that one recipe always gives the same instructions.
const max_looks = 30_000_000
const max_idle_rounds = 3_000
const max_taken_out = 8

type LineupSearch {
  budget: Budget,
  takes_any: Bool = false,  // If so, it stops at the first order that fits.
  max_span: Int = Int.max_value(),
  best: Lineup? = none,
}

fn LineupSearch.is_over(self) -> Bool { @budget.is_spent() or (@takes_any and @best is not none) }

fn LineupSearch.can_gain(self, partial: Lineup) -> Bool {
  if @best is some(best) { partial.is_better(best) } else { partial.span <= @max_span }
}

// Tries each way to add the missing jobs, with the most promising first.
fn LineupSearch.complete(edit self, jobs: [Job], partial: Lineup, missing: [Size]) {
  added = missing.first() else {
    @best = partial
    return
  }

  var places = List<(Int, Int, Size)>()
  for position in 1..=partial.order.size {
    if @is_over() { return }
    if partial.with_job(jobs, added, position, edit @budget) is some(next) and @can_gain(next) {
      places.push((next.span, next.leads.sum(), position))
    }
  }

  for (_, _, position) in places.sorted() {
    if @is_over() { return }
    if partial.with_job(jobs, added, position, edit @budget) is some(next) and @can_gain(next) {
      @complete(jobs, next, missing[1..])
    }
  }
}

// Returns the first whole lineup that's found, and counts the work in the budget.
fn first_within(
  jobs: [Job],
  partial: Lineup,
  missing: [Size],
  max_span: Int,
  edit budget: Budget,
) -> Lineup? {
  var search = LineupSearch { budget, takes_any: true, max_span }
  search.complete(jobs, partial, missing)
  budget = search.budget
  search.best
}

fn after_first(jobs: [Job]) -> List<Size> { List.filled_by(jobs.size - 1, at => Size(at + 1)) }

// Returns none if no order fits, or else if the budget is spent.
pub fn first_fit(jobs: [Job], edit budget: Budget) -> Lineup? {
  // The jobs with the least freedom go in first, so that a dead end shows early.
  var freedom = List.filled(jobs.size, 0)
  for at, job in jobs {
    if job.taker is some(taker) and job.limit is some(limit) {
      freedom[at] = freedom[taker] + limit - job.wait
    }
  }

  start = Lineup.counted(jobs, [0], edit budget)
  missing = after_first(jobs).sorted_by(at => freedom[at])
  first_within(jobs, start, missing, Int.max_value(), edit budget)
}

// Tries every order that could be better, so it's only for a few jobs. One of them has to fit.
pub fn best(jobs: [Job]) -> Lineup {
  var search = LineupSearch { budget: Budget.unlimited() }
  search.complete(jobs, Lineup.of(jobs, [0]), after_first(jobs))
  search.best else panic("the limits can be kept")
}

// Takes a few jobs out at random, and puts each back at its best place, over and over. It goes on
// from any order that's no slower, since a gain often takes several moves.
pub fn improve(jobs: [Job], first: Lineup) -> Lineup {
  var quickest = copy first, current = copy first
  var budget = Budget.of(max_looks), idle_rounds = 0, rng = random.new(1)
  while not budget.is_spent() and idle_rounds < max_idle_rounds {
    count = rng.between(1, min(max_taken_out, jobs.size - 1))
    missing = rng.sample(current.order[1..], Size(count))
    partial = Lineup.counted(jobs, current.order.filter(at => not missing.has(at)), edit budget)

    // A round may try each of its jobs at each place a few times, but not every combination.
    var share = budget.share(10 * count * jobs.size * jobs.size)
    found = first_within(jobs, partial, missing, current.span, edit share)
    budget.spend(share.looks)

    idle_rounds += 1
    current = found else continue
    if current.is_better(quickest) {
      quickest = current
      idle_rounds = 0
    }
  }

  quickest
}
