// Searches for an order that keeps the limits, by trying each job at each place among the others.
//
// With limits it can pay to stand idle, so the shortcuts in ordering.stet don't hold here.
import ./lineup { Job, Lineup }

type Search {
  looks_left: Int,          // This is how many more times it may look at a job.
  takes_any: Bool = false,  // If so, it stops at the first order that fits.
  best: Lineup? = none,
}

fn Search.is_over(self) -> Bool { @looks_left <= 0 or (@takes_any and @best is not none) }

fn Search.can_gain(self, partial: Lineup) -> Bool {
  @best is not some(best) or partial.is_better(best)
}

// Tries each way to add the missing jobs, with the most promising first.
fn Search.complete(edit self, jobs: [Job], partial: Lineup, missing: [Size]) {
  added = missing.first() else {
    @best = partial
    return
  }

  var places = List<(Int, Int, Size)>()
  for position in 1..=partial.order.size {
    if @is_over() { return }
    if partial.with_job(jobs, added, position, edit @looks_left) is some(next) and @can_gain(next) {
      places.push((next.span, next.leads.sum(), position))
    }
  }

  for (_, _, position) in places.sorted() {
    if @is_over() { return }
    if partial.with_job(jobs, added, position, edit @looks_left) is some(next) and @can_gain(next) {
      @complete(jobs, next, missing[1..])
    }
  }
}

fn Search.from_scratch(edit self, jobs: [Job]) {
  start = Lineup.of(jobs, [0], edit @looks_left)
  @complete(jobs, start, List.filled_by(jobs.size - 1, at => Size(at + 1)))
}

// Returns none if no order fits, or else if `looks_left` has run out.
pub fn first_fit(jobs: [Job], edit looks_left: Int) -> Lineup? {
  var search = Search { looks_left, takes_any: true }
  search.from_scratch(jobs)
  looks_left = search.looks_left
  search.best
}

// Tries every order that could be better, so it's only for a few jobs. One of them has to fit.
pub fn best(jobs: [Job]) -> Lineup {
  var search = Search { looks_left: Int.max_value() }
  search.from_scratch(jobs)
  search.best else panic("the limits can be kept")
}
