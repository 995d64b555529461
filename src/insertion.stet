// Searches for an order that keeps the limits, by trying each job at each place among the others.
//
// With limits it can pay to stand idle, so the shortcuts in ordering.stet don't hold here.
import ./lineup { Job, Lineup }

type Search {
  budget: Int,  // This is how many times it may look at a job.
  looks: Int = 0,
  best: Lineup? = none,
}

fn Search.is_over(self) -> Bool { @looks >= @budget }

fn Search.can_gain(self, partial: Lineup) -> Bool {
  @best is not some(best) or partial.is_better(best)
}

// Tries each way to add the missing jobs, with the most promising first.
fn Search.complete(edit self, jobs: [Job], partial: Lineup, missing: [Size]) {
  added = missing.first() else {
    @best = partial
    return
  }

  var places = List<(Int, Int, Size)>()
  for position in 1..=partial.order.size {
    if @is_over() { return }
    if partial.with_job(jobs, added, position, edit @looks) is some(next) and @can_gain(next) {
      places.push((next.span, next.leads.sum(), position))
    }
  }

  for (_, _, position) in places.sorted() {
    if @is_over() { return }
    if partial.with_job(jobs, added, position, edit @looks) is some(next) and @can_gain(next) {
      @complete(jobs, next, missing[1..])
    }
  }
}

// Tries every order that could be better, so it's only for a few jobs.
pub fn best(jobs: [Job]) -> Lineup? {
  var search = Search { budget: Int.max_value() }
  start = Lineup.of(jobs, [0], edit search.looks)
  search.complete(jobs, start, List.filled_by(jobs.size - 1, at => Size(at + 1)))
  search.best
}
