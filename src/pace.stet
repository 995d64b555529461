// Multiplies a recipe's work, for a slower or a quicker cook. Its waits stay as they are.
import ./action { Action }
import ./fraction { Fraction }
import ./mistake { Mistake }
import ./recipe { Recipe, Step }
import ./seconds { Seconds }
import ./usage { leads_to_dish }

// Says that `after` is the first whole minute or second that's at least `before` times the factor.
spec fn is_rounded_up(after: Int, before: Int, factor: Fraction) -> Bool {
  (exact, bottom) = (before * factor.numerator.value(), factor.denominator.value())
  if before % 60 == 0 {
    after % 60 == 0 and (after - 60) * bottom < exact <= after * bottom
  } else {
    (after - 1) * bottom < exact <= after * bottom
  }
}

spec fn is_over_100_years(work: Int, factor: Fraction) -> Bool {
  work * factor.numerator.value() > 100 * 365 * 86_400 * factor.denominator.value()
}

spec fn differs_only_in_work(after: Step, before: Step) -> Bool {
  after == Step { ..before, action: Action { ..before.action, work: after.action.work } }
}

// Whole minutes stay whole minutes. Returns none if the new work is over 100 years.
fn multiplied(work: Seconds, factor: Fraction) -> Seconds? {
  claim (result is none) == is_over_100_years(work, factor)
  claim if result is some(new) { is_rounded_up(new, work, factor) }

  // No work stays no work, and no job comes to take no time.
  claim if result is some(new) and not factor.is_zero() { (new == 0) == (work == 0) }

  unit = if work % 60 == 0 { 60 } else { 1 }
  count = try Seconds.of(try factor.of_rounded_up(u64(work / unit)))
  Seconds.of(count * unit)
}

// Says that the step's new work would be over 100 years, or too short for its words.
spec fn cannot_be_paced(doing: Action, factor: Fraction) -> Bool {
  multiplied(doing.work, factor) is not some(work) or Action { ..doing, work }.has_too_little_time()
}

// Unused steps are left alone, since the page shows none of their times.
pub fn paced(take written: Recipe, factor: Fraction) -> Recipe {
  // No amount, wait or limit changes, and nor does anything else but the work.
  claim if succeeds {
    result.title == written.title
      and result.serves == written.serves
      and result.rows == written.rows
      and result.dish == written.dish
      and result.steps.size == written.steps.size
      and every at, step in written.steps { differs_only_in_work(result.steps[at], step) }
  }

  claim if succeeds {
    every at, step in written.steps {
      if leads_to_dish(written, at) {
        is_rounded_up(result.steps[at].action.work, step.action.work, factor)
      }
    }
  }

  // A step that had the time that its words state still has it.
  claim if succeeds {
    every at, step in written.steps {
      if result.steps[at].action.has_too_little_time() { step.action.has_too_little_time() }
    }
  }

  claim if fails Mistake(found) {
    any at, step in written.steps {
      step.place == found.place
        and leads_to_dish(written, at)
        and cannot_be_paced(step.action, factor)
    }
  }

  claim if factor == fraction.whole(1) { succeeds and result == written }

  if factor == fraction.whole(1) { return written }
  is_needed = usage.trace_usage(written).is_needed
  var steps = written.steps
  for at in 0..steps.size {
    if not is_needed[at] { continue }
    edit step = steps[at]
    step.action.work = multiplied(step.action.work, factor)
      else fail Mistake { place: step.place, problem: :work_too_long }

    // However quick the cook, "knead for 10 min" can't be done in 5.
    if step.action.has_too_little_time() {
      fail Mistake { place: step.place, problem: :work_too_short }
    }
  }

  Recipe { ..written, steps }
}
