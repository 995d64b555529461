// Gives steps their times. Whatever times are proposed, one cook can keep to the result.
import ./recipe { Step }

// `start` is in seconds since the cook began.
pub data Slot { step: Size, start: Int }

// Says that each step that's needed has one slot, and that no other step has any.
pub spec fn covers(slots: [Slot], is_needed: [Bool]) -> Bool {
  (every slot in slots { slot.step < is_needed.size and is_needed[slot.step] })
    and (every step in 0..is_needed.size {
      if is_needed[step] {
        any slot in slots { slot.step == step }
      }
    })
    and every later in 0..slots.size {
      every earlier in 0..later { slots[earlier].step != slots[later].step }
    }
}

// Says that no step is listed after the step that it enters, or enters itself.
pub spec fn inputs_come_first(steps: [Step], slots: [Slot]) -> Bool {
  every later in 0..slots.size {
    steps.get(slots[later].step) is some(step)
      and every earlier in 0..=later { step.enters != some(slots[earlier].step) }
  }
}

// Says that the cook's hands are free of each step before any later one on the list starts.
pub spec fn one_job_at_a_time(steps: [Step], slots: [Slot]) -> Bool {
  every later in 0..slots.size {
    every earlier in 0..later {
      steps.get(slots[earlier].step) is some(step)
        and slots[earlier].start + step.action.work <= slots[later].start
    }
  }
}

// Says that a step's work and its wait are both over before the step that it enters starts.
pub spec fn waits_for_inputs(steps: [Step], slots: [Slot]) -> Bool {
  every input in slots {
    every taker in slots {
      if steps.get(input.step) is some(step) and step.enters == some(taker.step) {
        input.start + step.action.work + step.action.wait <= taker.start
      }
    }
  }
}

// Says that no step starts after the limit of one of its inputs.
pub spec fn keeps_limits(steps: [Step], slots: [Slot]) -> Bool {
  every input in slots {
    every taker in slots {
      if steps.get(input.step) is some(step)
          and step.enters == some(taker.step)
          and step.action.limit is some(limit) {
        taker.start <= input.start + step.action.work + limit
      }
    }
  }
}

// Says that the first slot's work and wait are over by the time that the second's are.
pub spec fn is_ready_by(steps: [Step], slot: Slot, other: Slot) -> Bool {
  steps.get(slot.step) is some(step)
    and steps.get(other.step) is some(later)
    and slot.start + step.action.work + step.action.wait
      <= other.start + later.action.work + later.action.wait
}

// Says that the steps in these slots all have whole minutes for their work, waits and limits.
pub spec fn take_whole_minutes(steps: [Step], slots: [Slot]) -> Bool {
  every slot in slots {
    steps.get(slot.step) is some(step)
      and step.action.work % 60 == 0
      and step.action.wait % 60 == 0
      and (step.action.limit is not some(limit) or limit % 60 == 0)
  }
}

pub spec fn start_on_the_minute(slots: [Slot]) -> Bool {
  every slot in slots { slot.start % 60 == 0 }
}

pub fn needs_seconds(steps: [Step], slots: [Slot]) -> Bool {
  slots.any(slot => {
    doing = steps[slot.step].action
    doing.work % 60 != 0 or doing.wait % 60 != 0 or (doing.limit is some(limit) and limit % 60 != 0)
  })
}

// Keeps the proposed order, and starts each step at its proposed time or as soon after as it can.
pub fn settle(steps: [Step], is_needed: [Bool], proposed: [Slot]) -> List<Slot> {
  require is_needed.size == steps.size
  proved require covers(proposed, is_needed), inputs_come_first(steps, proposed)
  claim covers(result, is_needed)
  claim inputs_come_first(steps, result)
  claim one_job_at_a_time(steps, result)
  claim waits_for_inputs(steps, result)
  claim every slot in result { slot.start >= 0 }
  claim if proposed.first() is some(first) and first.start == 0 {
    result.size > 0 and result[0].start == 0
  }

  claim if take_whole_minutes(steps, proposed) and start_on_the_minute(proposed) {
    start_on_the_minute(result)
  }

  var slots = List<Slot>(), hands_free = 0
  var inputs_ready = List.filled(steps.size, 0)
  for at, wish in proposed {
    invariant slots.size == at and every done in 0..at { slots[done].step == proposed[done].step }
    invariant if at == 0 {
      hands_free == 0 and every ready in inputs_ready { ready == 0 }
    } else {
      slots[0].start == max(proposed[0].start, 0)
    }

    invariant if take_whole_minutes(steps, proposed) and start_on_the_minute(proposed) {
      start_on_the_minute(slots)
        and hands_free % 60 == 0
        and every ready in inputs_ready { ready % 60 == 0 }
    }

    // A step that starts after these two times can't overlap another, or come before an input.
    invariant every slot in slots { slot.start + steps[slot.step].action.work <= hands_free }
    invariant every slot in slots {
      if steps[slot.step].enters is some(next) {
        next < steps.size and slot.ready(steps) <= inputs_ready[next]
      }
    }

    step = steps[wish.step]
    slot = Slot {
      step: wish.step,
      start: max(wish.start, max(hands_free, inputs_ready[wish.step])),
    }

    hands_free = slot.start + step.action.work
    if step.enters is some(next) {
      inputs_ready[next] = max(inputs_ready[next], slot.ready(steps))
    }

    slots.push(slot)
  }

  slots
}

pub fn is_in_time(steps: [Step], slots: [Slot]) -> Bool {
  proved require inputs_come_first(steps, slots)
  claim result == keeps_limits(steps, slots)

  var due = List.filled(steps.size, Int.max_value())
  for at, slot in slots {
    invariant every input in slots[..at] {
      if steps[input.step].enters is some(next) and steps[input.step].action.limit is some(limit) {
        next < steps.size and due[next] <= input.start + steps[input.step].action.work + limit
      }
    }

    invariant every next, time in due {
      time == Int.max_value() or any input in slots {
        steps[input.step].enters is some(taker)
          and taker == next
          and steps[input.step].action.limit is some(limit)
          and time == input.start + steps[input.step].action.work + limit
      }
    }

    if slot.start > due[slot.step] { return false }
    step = steps[slot.step]
    if step.enters is some(next) and step.action.limit is some(limit) {
      due[next] = min(due[next], slot.start + step.action.work + limit)
    }
  }

  true
}

// Returns the time when the step's work and its wait are both over.
pub fn Slot.ready(self, steps: [Step]) -> Int {
  @start + steps[@step].action.work + steps[@step].action.wait
}
