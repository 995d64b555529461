// Fits groups of jobs into the gaps that others leave. It needs no search, so it suits any size.
//
// As in lineup.stet, time runs backward: a job with a longer lead is done earlier.
import ./lineup { Job, Lineup }

// The cook is busy with a job between these two leads.
data Stretch { from: Int, to: Int, job: Size }

type Board {
  leads: List<Int>,          // This has an item for each job.
  busy: List<Stretch> = [],  // These are in order, and don't overlap.
}

// Returns the least lead, from this one on, at which the cook is free for this much work.
fn Board.first_gap(self, from: Int, work: Int) -> Int {
  var lead = from
  for stretch in @busy[@busy.partition_point(other => other.to <= from)..] {
    if stretch.from >= lead + work { break }
    lead = stretch.to
  }

  lead
}

// Gives a group's jobs, which are listed from the latest, the least leads at which they all fit in
// that order. There's always room before everything else, so this ends if their own limits allow
// it.
fn Board.place(edit self, jobs: [Job], group: [Size]) {
  var has_moved = true
  while has_moved {
    var busy_from = 0
    for at in group {
      job = jobs[at]
      least = if job.taker is some(taker) { @leads[taker] + jobs[taker].work + job.wait } else { 0 }
      @leads[at] = @first_gap(max(@leads[at], max(least, busy_from)), job.work)
      busy_from = @leads[at] + job.work
    }

    has_moved = false
    for at in reverse group {
      if lineup.pull_taker(edit @leads, jobs, at) { has_moved = true }
    }
  }

  for at in group {
    new = Stretch { from: @leads[at], to: @leads[at] + jobs[at].work, job: at }
    @busy.insert(@busy.partition_point(other => (other.from, other.to) <= (new.from, new.to)), new)
  }
}

// Places each group in turn, as late as it fits. A group has to follow the one that takes it.
pub fn fill(jobs: [Job], groups: [List<Size>]) -> Lineup {
  var board = Board { leads: List.filled(jobs.size, 0) }
  for group in groups { board.place(jobs, group) }
  Lineup {
    order: board.busy.map(stretch => stretch.job),
    leads: board.leads,
    span: board.busy[board.busy.size - 1].to,
  }
}
