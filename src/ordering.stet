// Searches for the order of steps that gets the dish ready soonest, by doing work during waits.
//
// The problem is NP-hard, so this is a branch-and-bound search with a budget. Its order is proved
// to be one that can be followed. That it's quick is only tested, and timetable.settle sets the
// times.
import ./budget { Budget }
import ./recipe { Step, flows_forward }
import ./seconds { Seconds }

// This is the search's budget. It also limits the recursion's depth to its square root.
const max_looks = 20_000_000

// Says that if a needed step enters nothing, then all the other needed steps lead to it.
spec fn has_one_end(steps: [Step], is_needed: [Bool]) -> Bool {
  is_needed.size == steps.size and every last in 0..steps.size {
    every at in 0..steps.size {
      if is_needed[last] and steps[last].enters is none and is_needed[at] and at != last {
        steps[at].enters is some(next) and at < next < steps.size and is_needed[next]
      }
    }
  }
}

// Says that the order has only needed steps, none of them twice, and none after the step it enters.
spec fn is_fair_start(steps: [Step], is_needed: [Bool], order: [Size]) -> Bool {
  (every step in order {
    step < steps.size and step < is_needed.size and is_needed[step]
  })
    and every later in 0..order.size {
      every earlier in 0..later {
        order[earlier] != order[later] and steps[order[later]].enters != some(order[earlier])
      }
    }
}

pub spec fn is_whole_order(steps: [Step], is_needed: [Bool], order: [Size]) -> Bool {
  is_fair_start(steps, is_needed, order) and every step in 0..is_needed.size {
    if is_needed[step] {
      any placed in order { placed == step }
    }
  }
}

// A step's times, and how far it has got in the order that's being tried.
data StepState {
  work: Seconds,
  wait: Seconds,
  enters: Size?,
  tail: Int = 0,  // This is the least time from the end of its work until the dish is ready.
  missing_inputs: Int = 0,
  inputs_ready: Int = 0,
  is_done: Bool = false,
}

type OrderSearch {
  states: List<StepState>,  // This has an item for each step.
  by_urgency: List<Size>,   // These are the needed steps, with the longest tail first.
  order: List<Size> = [],
  best_order: List<Size>,
  best_time: Int = Int.max_value(),
  budget: Budget = Budget.of(max_looks),
  // These two are what the search was given.
  steps: ProofOnly<List<Step>>,
  is_needed: ProofOnly<List<Bool>>,
}
  claim @states.size == @steps.size and has_one_end(@steps, @is_needed)
  claim every at, state in @states {
    state.enters == @steps[at].enters
      and (state.enters is not some(next) or at < next < @states.size)
  }
  claim is_whole_order(@steps, @is_needed, @by_urgency)
  claim is_whole_order(@steps, @is_needed, @best_order)
  claim is_fair_start(@steps, @is_needed, @order)
  // The states say what's in `order`, and a step is only done after all its inputs.
  claim every at in @order { @states[at].is_done }
  claim every at, state in @states {
    if state.is_done {
      any placed in @order { placed == at }
    }
  }
  claim every state in @states {
    if state.enters is some(next) and @states[next].is_done { state.is_done }
  }
  claim every at in 0..@states.size {
    @states[at].missing_inputs
      == @states.count(state => state.enters is some(next) and next == at and not state.is_done)
  }

fn OrderSearch.new(steps: [Step], is_needed: [Bool]) -> OrderSearch {
  proved require flows_forward(steps), has_one_end(steps, is_needed)
  claim result.steps == steps and result.is_needed == is_needed

  var states = steps.map(step => StepState {
    work: step.action.work,
    wait: step.action.wait,
    enters: step.enters,
  })

  for at in reverse 0..states.size {
    invariant states.size == steps.size
    invariant every i, state in states { state.enters == steps[i].enters and not state.is_done }
    invariant every i in at..states.size {
      if states[i].enters is some(next) { states[i].tail >= states[next].tail }
    }

    invariant every i in 0..states.size {
      states[i].missing_inputs == steps[at..].count(step => step.enters is some(next) and next == i)
    }

    states[at].tail = states[at].wait
    next = states[at].enters else continue
    states[at].tail += states[next].work + states[next].tail
    states[next].missing_inputs += 1
  }

  // An input's tail is never shorter than its taker's, and the sort is stable. So this is an order
  // that can be followed, and it stands in if the search finds none within its budget.
  var by_urgency = List.filled_by(states.size, at => Size(at)).filter(at => is_needed[at])
  by_urgency.sort_by(at => -states[at].tail)
  OrderSearch {
    states,
    by_urgency,
    best_order: by_urgency,
    steps: proof_only(steps),
    is_needed: proof_only(is_needed),
  }
}

fn StepState.can_be_next(self) -> Bool { not @is_done and @missing_inputs == 0 }

fn StepState.start(self, now: Int) -> Int { max(now, @inputs_ready) }

// Returns a time before which the dish can't be ready, whatever is done from now on.
fn OrderSearch.soonest_finish(self, now: Int) -> Int {
  var soonest = now, without_pauses = now
  for at in @by_urgency {
    state = @states[at]
    if state.is_done { continue }
    without_pauses += state.work
    soonest = max(soonest, max(without_pauses, state.start(now) + state.work) + state.tail)
  }

  soonest
}

// Returns the steps that are worth trying next. It never pays to stand idle for so long that
// another step could have been done in the pause.
fn OrderSearch.candidates(self, now: Int) -> List<Size> {
  claim every at in result {
    at < @states.size and @is_needed[at] and @states[at].can_be_next()
  }

  open = @by_urgency.filter(at => @states[at].can_be_next())
  quickest = open.min_by(at => @states[at].start(now) + @states[at].work) else return []
  free_again = @states[quickest].start(now) + @states[quickest].work
  open.filter(at => at == quickest or @states[at].start(now) < free_again)
}

// Tries each way to go on from `order`, with the cook's hands free at `now`.
fn OrderSearch.explore(edit self, now: Int) {
  claim @states == old @states and @order == old @order
  claim @steps == old @steps and @is_needed == old @is_needed

  @budget.spend(@by_urgency.size)
  soonest = @soonest_finish(now)
  if soonest >= @best_time { return }
  for at in @candidates(now) {
    invariant @states == old @states and @order == old @order

    if soonest >= @best_time or @budget.is_spent() { return }
    state = @states[at]
    hands_free = state.start(now) + state.work

    // Only the dish enters nothing, and it can't start until all the other steps are done.
    next = state.enters else {
      proof all_are_done(self, at, 0)
      @best_order = @order + [at]
      @best_time = hands_free + state.wait
      return
    }

    taker = @states[next]
    @states[next].missing_inputs -= 1
    @states[next].inputs_ready = max(taker.inputs_ready, hands_free + state.wait)
    @states[at].is_done = true
    @order.push(at)
    @explore(hands_free)
    _ = @order.pop()
    @states[at] = state
    @states[next] = taker
  }
}

// Once the dish has all its inputs, so has each of those, and so on back to the left.
proof fn all_are_done(search: OrderSearch, dish: Size, from: Int) {
  require dish < search.states.size, search.is_needed[dish], 0 <= from
  require search.states[dish].enters is none, search.states[dish].missing_inputs == 0
  claim every at in from..search.states.size {
    if search.is_needed[at] and at != dish { search.states[at].is_done }
  }

  decreases search.states.size - from

  if from < search.states.size { all_are_done(search, dish, from + 1) }
}

pub fn quickest_order(steps: [Step], is_needed: [Bool]) -> List<Size> {
  proved require flows_forward(steps), has_one_end(steps, is_needed)
  claim is_whole_order(steps, is_needed, result)

  var search = OrderSearch.new(steps, is_needed)
  search.explore(0)
  search.best_order
}
