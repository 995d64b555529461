// Puts steps off for as long as the dish can afford, so that the pasta isn't boiled an hour before
// its sauce is ready. Its times are only a proposal to timetable.settle.
import ./recipe { Step }
import ./timetable { Slot, inputs_come_first, start_on_the_minute, take_whole_minutes }

// `slots` has to be a settled timetable. Going from its end, each step moves to the latest gap that
// holds it and doesn't delay its taker. Its own place is always still free, so one is found.
pub fn just_in_time(steps: [Step], slots: [Slot]) -> List<Slot> {
  proved require inputs_come_first(steps, slots), slots.all_distinct(slot => slot.step)
  claim result.all_distinct(slot => slot.step)
  claim every slot in result {
    any given in slots { given.step == slot.step }
  }

  claim every given in slots {
    any slot in result { slot.step == given.step }
  }

  claim inputs_come_first(steps, result)
  claim if result.first() is some(first) { first.start == 0 }
  claim if take_whole_minutes(steps, slots) and start_on_the_minute(slots) {
    start_on_the_minute(result)
  }

  spec is_in_minutes = take_whole_minutes(steps, slots) and start_on_the_minute(slots)
  var moved = List<Slot>()  // The latest is first.
  var starts = List.filled(steps.size, 0)
  for left, slot in reverse slots {
    invariant if is_in_minutes {
      every start in starts { start % 60 == 0 }
    }

    invariant moved.all_distinct(each => each.step)
    invariant every i in left..slots.size {
      any each in moved { each.step == slots[i].step }
    }

    invariant every each in moved {
      any i in left..slots.size { slots[i].step == each.step }
    }

    invariant every each in moved { each.step < steps.size and starts[each.step] == each.start }

    // The moved steps are in order of their starts, and each comes after the step that it enters.
    invariant every j in 0..moved.size {
      every i in 0..j { moved[i].start >= moved[j].start }
    }

    invariant every j in 0..moved.size {
      every i in 0..=j { steps[moved[i].step].enters != some(moved[j].step) }
    }

    step = steps[slot.step]
    work = step.action.work
    var end = if step.enters is some(next) {
      starts[next] - step.action.wait
    } else {
      slot.start + work
    }

    var at = moved.partition_point(other => other.start >= end)
    while moved.get(at) is some(other)
        and other.start + steps[other.step].action.work > end - work {
      invariant if is_in_minutes { end % 60 == 0 }

      // The step's taker is among those that are passed, so the step goes before it.
      invariant every i in at..moved.size {
        moved[i].start <= end and step.enters != some(moved[i].step)
      }

      end = other.start
      at += 1
    }

    starts[slot.step] = end - work
    moved.insert(at, Slot { step: slot.step, start: end - work })
  }

  // Filling gaps can shorten a timetable that wasn't the quickest, so the first step may have
  // moved.
  moved.reverse()
  moved.map(slot => Slot { ..slot, start: slot.start - moved[0].start })
}
