// Fits groups of jobs into the gaps that others leave. It needs no search, so it suits any size.
//
// As in lineup.stet, time runs backward: a job with a longer lead is done earlier.
import ./lineup { Job, Lineup }

// The cook is busy with a job between these two leads.
data Stretch { from: Int, to: Int, job: Size }

type Board {
  leads: List<Int>,          // This has an item for each job.
  busy: List<Stretch> = [],  // These are in order, and don't overlap.
}

fn Board.stretch(self, jobs: [Job], at: Size) -> Stretch {
  Stretch { from: @leads[at], to: @leads[at] + jobs[at].work, job: at }
}

// Returns the position in `busy` that's past this stretch and any with the same times.
fn Board.past(self, stretch: Stretch) -> Size {
  @busy.partition_point(other => (other.from, other.to) <= (stretch.from, stretch.to))
}

// Takes a job off the board. It will be placed again at this lead or a longer one.
fn Board.lift(edit self, jobs: [Job], at: Size, least: Int) {
  position = @busy[..@past(@stretch(jobs, at))].find_last_where(other => other.job == at)
    else panic("the job is on the board")
  _ = @busy.remove(position)
  @leads[at] = least
}

// Returns the least lead, from this one on, at which the cook is free for this much work.
fn Board.first_gap(self, from: Int, work: Int) -> Int {
  var lead = from
  for stretch in @busy[@busy.partition_point(other => other.to <= from)..] {
    if stretch.from >= lead + work { break }
    lead = stretch.to
  }

  lead
}

// Gives a group's jobs, which are listed from the latest, the least leads at which they all fit in
// that order. There's always room before everything else, so this ends if their own limits allow
// it.
fn Board.place(edit self, jobs: [Job], group: [Size]) {
  var has_moved = true
  while has_moved {
    var busy_from = 0
    for at in group {
      job = jobs[at]
      least = job.least_lead(jobs, @leads) else 0
      @leads[at] = @first_gap(max(@leads[at], max(least, busy_from)), job.work)
      busy_from = @leads[at] + job.work
    }

    has_moved = false
    for at in reverse group {
      if lineup.pull_taker(edit @leads, jobs, at) { has_moved = true }
    }
  }

  for at in group {
    stretch = @stretch(jobs, at)
    @busy.insert(@past(stretch), stretch)
  }
}

// Places each group in turn, as late as it fits. A group has to follow the one that takes it.
pub fn fill(jobs: [Job], groups: [List<Size>]) -> Lineup {
  var board = Board { leads: List.filled(jobs.size, 0) }
  for group in groups { board.place(jobs, group) }
  Lineup {
    order: board.busy.map(stretch => stretch.job),
    leads: board.leads,
    span: board.busy[board.busy.size - 1].to,
  }
}

// Moves each group, and each job by itself, to the latest gaps that hold it, until none can move.
// Its own place is always still free, so nothing gets earlier.
pub fn put_off(jobs: [Job], groups: [List<Size>], first: Lineup) -> Lineup {
  var current = copy first
  loop {
    var board = Board { leads: current.leads }
    board.busy = current.order.map(at => board.stretch(jobs, at))
    for group in groups {
      in_order = group.sorted_by(at => (board.leads[at], jobs[at].work, at))
      for at in in_order { board.lift(jobs, at, 0) }
      board.place(jobs, in_order)
    }

    // A job that moves by itself has to stay within the limits of its inputs.
    var least = List.filled(jobs.size, 0)
    for at, job in jobs {
      (taker, lead) = job.least_lead_of_taker(jobs, board.leads[at]) else continue
      least[taker] = max(least[taker], lead)
    }

    for group in groups {
      if group.size == 1 { continue }
      for at in group {
        board.lift(jobs, at, least[at])
        board.place(jobs, [at])
      }
    }

    if board.leads == current.leads { return current }

    // Groups that hold each other up can still slide together.
    current = Lineup.of(jobs, board.busy.map(stretch => stretch.job))
  }
}
