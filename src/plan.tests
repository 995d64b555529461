import ./action { Action }
import ./mistake { Place }
import ./recipe { Step }

// Lists each action with the minute at which it starts.
fn timeline(rows: [Str]) -> Text {
  parsed = recipe.parse(rows.join("\n"))
  make(parsed).slots
    .map(slot => "{slot.start / 60} {parsed.steps[slot.step].action.words}")
    .join(", ")
}

test "a long wait is started first, wherever it's drawn" {
  expect timeline([
    `salad ] chop (10 min)             \ serve (1 min)`,
    `rice  ] boil (1 min, wait 10 min) /`,
  ]) == "0 boil, 1 chop, 11 serve"
}

test "the cook pauses if starting a long job would hold up the dish" {
  expect timeline([
    `yeast ] wake (1 min, wait 2 min) ] knead (5 min, wait 30 min) \ bake (1 min)`,
    `onion ] slice (30 min)                                        /`,
  ]) == "0 wake, 3 knead, 8 slice, 38 bake"
}

test "pasta is boiled to be ready with its sauce, and doesn't stand" {
  expect timeline([
    `tomato ] simmer (5 min, wait 1 h)  \`,
    `pasta  ] boil (1 min, wait 10 min) | toss (1 min)`,
    `cheese ] grate (3 min)             /`,
  ]) == "0 simmer, 54 boil, 62 grate, 65 toss"
}

test "the oven is heated during the last wait, and not the first" {
  expect timeline([
    `      ] heat (1 min, wait 15 min)                          \ bake (wait 30 min)`,
    `flour ] knead (10 min, wait 2 h) ] shape (5 min, wait 1 h) /`,
  ]) == "0 knead, 130 shape, 179 heat, 195 bake"
}

type Minutes = Int where 0 <= it <= 12
data Drawn { work: Minutes, wait: Minutes, reach: u8 }

// Each step enters a later one, and the last is the dish.
fn recipe_of(drawn: [Drawn]) -> Recipe {
  var steps = List<Step>()
  for at, each_step in drawn {
    later = drawn.size - at - 1
    steps.push(Step {
      place: Place { line: at + 1, column: 1 },
      action: Action { words: "stir", work: each_step.work * 60, wait: each_step.wait * 60 },
      enters: if later == 0 { none } else { Size(at + 1 + Int(each_step.reach) % later) },
    })
  }

  Recipe { rows: [], steps, dish: Size(steps.size - 1) }
}

// Tries every order. `ready` has the time at which each step that's done is ready.
fn best_possible(steps: [Step], ready: Map<Int, Int>, now: Int) -> Int {
  if ready.get(steps.size - 1) is some(time) { return time }
  var best = Int.max_value()
  for at, step in steps {
    inputs = List.filled_by(steps.size, i => i).filter(i => steps[i].enters == Size(at))
    if ready.has(at) or not inputs.all(i => ready.has(i)) { continue }
    var start = now, after = ready
    for i in inputs { start = max(start, ready[i]) }
    after[at] = start + step.action.work + step.action.wait
    best = min(best, best_possible(steps, after, start + step.action.work))
  }

  best
}

test "no order of a small recipe's steps is quicker" (first: List<Drawn>, last: Drawn) {
  drawn = recipe_of(first.first_items(6) + [last])
  expect make(drawn).total_time(drawn) == best_possible(drawn.steps, Map(), 0)
}

test "putting steps off never delays the dish, and needs no mending" (
  first: List<Drawn>,
  last: Drawn,
) {
  steps = recipe_of(first + [last]).steps
  is_needed = steps.map(_ => true)
  as_drawn = List.filled_by(steps.size, at => Slot { step: Size(at), start: 0 })
  early = timetable.settle(steps, is_needed, as_drawn)
  late = freshness.just_in_time(steps, early)
  expect timetable.settle(steps, is_needed, late) == late
  expect late[0].start == 0 and late[late.size - 1].start <= early[early.size - 1].start
}
