// Puts steps off for as long as the dish can afford, so that the pasta isn't boiled an hour before
// its sauce is ready. Like the order, the result is only a proposal to timetable.settle.
import ./recipe { Step }
import ./timetable { Slot }

// `slots` has to be a settled timetable. Going from its end, each step moves to the latest gap that
// holds it and doesn't delay its taker. Its own place is always still free, so one is found.
pub fn just_in_time(steps: [Step], slots: [Slot]) -> List<Slot> {
  var moved = List<Slot>()  // The latest is first.
  var starts = List.filled(steps.size, 0)
  for _, slot in reverse slots {
    step = steps[slot.step]
    work = step.action.work
    var end = if step.enters is some(next) {
      starts[next] - step.action.wait
    } else {
      slot.start + work
    }

    var at = moved.partition_point(other => other.start >= end)
    while moved.get(at) is some(other)
        and other.start + steps[other.step].action.work > end - work {
      end = other.start
      at += 1
    }

    starts[slot.step] = end - work
    moved.insert(at, Slot { step: slot.step, start: end - work })
  }

  // Filling gaps can shorten a timetable that wasn't the quickest, so the first step may have
  // moved.
  moved.reverse()
  moved.map(slot => Slot { ..slot, start: slot.start - moved[0].start })
}
