// Multiplies a recipe's work, for a slower or a quicker cook. Its waits stay as they are.
import ./fraction { Fraction }
import ./mistake { Mistake }
import ./recipe { Recipe }
import ./seconds { Seconds }
import ./usage

// Whole minutes stay whole minutes. Returns none if the new work is over 100 years.
fn multiplied(work: Seconds, factor: Fraction) -> Seconds? {
  unit = if work % 60 == 0 { 60 } else { 1 }
  count = try Seconds.of(try factor.of_rounded_up(u64(work / unit)))
  Seconds.of(count * unit)
}

// Unused steps are left alone, since the page shows none of their times.
pub fn paced(take written: Recipe, factor: Fraction) -> Recipe {
  if factor == fraction.whole(1) { return written }
  is_needed = usage.trace_usage(written).is_needed
  var steps = written.steps
  for at in 0..steps.size {
    if not is_needed[at] { continue }
    edit step = steps[at]
    step.action.work = multiplied(step.action.work, factor)
      else fail Mistake { place: step.place, problem: :work_too_long }

    // However quick the cook, "knead for 10 min" can't be done in 5.
    if step.action.has_too_little_time() {
      fail Mistake { place: step.place, problem: :work_too_short }
    }
  }

  Recipe { ..written, steps }
}
