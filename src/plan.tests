import random
import ./action { Action }
import ./mistake { Place }
import ./recipe { Step }
import ./seconds { Seconds }

// Lists each action with the minute at which it starts.
fn timeline(rows: [Str]) -> Text {
  parsed = recipe.parse(rows.join("\n"))
  make(parsed).slots
    .map(slot => "{slot.start / 60} {parsed.steps[slot.step].action.words}")
    .join(", ")
}

test "a long wait is started first, wherever it's drawn" {
  expect timeline([
    `salad ] chop (10 min)             \ serve (1 min)`,
    `rice  ] boil (1 min, wait 10 min) /`,
  ]) == "0 boil, 1 chop, 11 serve"
}

test "the cook pauses if starting a long job would hold up the dish" {
  expect timeline([
    `yeast ] wake (1 min, wait 2 min) ] knead (5 min, wait 30 min) \ bake (1 min)`,
    `onion ] slice (30 min)                                        /`,
  ]) == "0 wake, 3 knead, 8 slice, 38 bake"
}

test "pasta is boiled to be ready with its sauce, and doesn't stand" {
  expect timeline([
    `tomato ] simmer (5 min, wait 1 h)  \`,
    `pasta  ] boil (1 min, wait 10 min) | toss (1 min)`,
    `cheese ] grate (3 min)             /`,
  ]) == "0 simmer, 54 boil, 62 grate, 65 toss"
}

test "the oven is heated during the last wait, and not the first" {
  expect timeline([
    `      ] heat (1 min, wait 15 min)                          \ bake (wait 30 min)`,
    `flour ] knead (10 min, wait 2 h) ] shape (5 min, wait 1 h) /`,
  ]) == "0 knead, 130 shape, 179 heat, 195 bake"
}

type Minutes = Int where 0 <= it <= 12

// `slack` is how far the step's limit is past its wait, if it has one.
data Drawn { work: Minutes, wait: Minutes, slack: Minutes?, reach: u8 }

fn without_slack(drawn: [Drawn]) -> List<Drawn> { drawn.map(one => Drawn { ..one, slack: none }) }

// The times are short, so that every timetable can be tried.
fn draw_steps(edit rng: random.Rng, count: Int) -> List<Drawn> {
  List.filled_by(count, _ => Drawn {
    work: Minutes(rng.below(4)),
    wait: Minutes(rng.below(4)),
    slack: if rng.chance(0.6) { Minutes(rng.below(4)) } else { none },
    reach: u8(rng.below(256)),
  })
}

// Each step enters a later one, and the last is the dish.
fn recipe_of(drawn: [Drawn]) -> Recipe {
  var steps = List<Step>()
  for at, one in drawn {
    later = drawn.size - at - 1
    limit = one.slack.map(slack => Seconds((one.wait + slack) * 60))
    steps.push(Step {
      place: Place { line: at + 1, column: 1 },
      action: Action { words: "stir", work: one.work * 60, wait: one.wait * 60, limit },
      enters: if later == 0 { none } else { Size(at + 1 + Int(one.reach) % later) },
    })
  }

  Recipe { rows: [], steps, dish: Size(steps.size - 1) }
}

// Tries every order. `ready` has the time at which each step that's done is ready.
fn best_possible(steps: [Step], ready: Map<Int, Int>, now: Int) -> Int {
  if ready.get(steps.size - 1) is some(time) { return time }
  var best = Int.max_value()
  for at, step in steps {
    inputs = List.filled_by(steps.size, i => i).filter(i => steps[i].enters == Size(at))
    if ready.has(at) or not inputs.all(i => ready.has(i)) { continue }
    var start = now, after = ready
    for i in inputs { start = max(start, ready[i]) }
    after[at] = start + step.action.work + step.action.wait
    best = min(best, best_possible(steps, after, start + step.action.work))
  }

  best
}

test "no order of a small recipe's steps is quicker" (first: List<Drawn>, last: Drawn) {
  drawn = recipe_of(without_slack(first.first_items(6) + [last]))
  expect make(drawn).total_time(drawn) == best_possible(drawn.steps, Map(), 0)
}

test "putting steps off never delays the dish, and needs no mending" (
  first: List<Drawn>,
  last: Drawn,
) {
  steps = recipe_of(without_slack(first + [last])).steps
  is_needed = steps.map(_ => true)
  as_drawn = List.filled_by(steps.size, at => Slot { step: Size(at), start: 0 })
  early = timetable.settle(steps, is_needed, as_drawn)
  late = freshness.just_in_time(steps, early)
  expect timetable.settle(steps, is_needed, late) == late
  expect late[0].start == 0 and late[late.size - 1].start <= early[early.size - 1].start
}

test "the cook stands idle if other work would overrun a limit" {
  expect timeline([
    `egg  ] boil (1 min, wait exactly 6 min) ] chill (1 min, wait 5 min) \ serve (1 min)`,
    `pork ] fry (10 min)                                                 /`,
  ]) == "0 boil, 7 chill, 8 fry, 18 serve"
}

test "a step is taken early if that's the only way to keep two limits" {
  expect timeline([
    `egg   ] boil (1 min, wait exactly 2 min) ] peel (1 min, wait up to 9 min) \ serve (1 min)`,
    `steak ] sear (5 min, wait exactly 0 min)                                  /`,
  ]) == "0 boil, 3 peel, 4 sear, 9 serve"
}

// Says whether the step may start then, given the others that have starts so far. Its taker has.
fn may_start(steps: [Step], starts: Map<Int, Int>, at: Int, start: Int) -> Bool {
  doing = steps[at].action
  end = start + doing.work
  taken = starts[steps[at].enters else panic("only the dish enters nothing")]
  end + doing.wait <= taken
    and (doing.limit is not some(limit) or taken <= end + limit)
    and starts.all((other, time) => end <= time or time + steps[other].action.work <= start)
}

// Tries every minute from `earliest[at]` on for each step, from the right. The dish starts at 0.
fn any_timetable(
  steps: [Step],
  starts: Map<Int, Int>,
  earliest: [Int],
  accepts: fn(Map<Int, Int>) -> Bool,
) -> Bool {
  at = steps.size - 1 - starts.size
  if at < 0 { return accepts(starts) }
  for start in earliest[at]..=0 by 60 {
    if not may_start(steps, starts, at, start) { continue }
    var more = starts
    more[at] = start
    if any_timetable(steps, more, earliest, accepts) { return true }
  }

  false
}

// Says whether any timetable has this step and all that leads to it.
fn can_be_made(steps: [Step], last: Int) -> Bool {
  // If there's a timetable, there's one that's no longer than all the work and waits together.
  longest = steps.sum(step => step.action.work + step.action.wait)
  var kept = copy steps[..last + 1], earliest = List.filled(last + 1, -longest)
  var is_used = List.filled_by(steps.size, at => at == last)
  for at in reverse 0..last {
    is_used[at] = steps[at].enters is some(next) and is_used[next]
    if is_used[at] { continue }
    kept[at].action = Action { words: "skip", work: 0, wait: 0 }
    kept[at].enters = Size(last)
    earliest[at] = 0
  }

  any_timetable(kept, Map.of_pairs([(last, 0)]), earliest, _ => true)
}

// Checks the plan against every timetable in whole minutes.
fn expect_best(drawn: Recipe, made: Plan) {
  steps = drawn.steps
  dish = Map.of_pairs([(steps.size - 1, 0)])
  length = made.slots[made.slots.size - 1].start
  starts = made.slots.sorted_by(slot => slot.step).map(slot => slot.start - length)
  expect any_timetable(steps, dish, starts, other => other.all((at, start) => start == starts[at]))

  // None is quicker, and none puts a step off without bringing another forward.
  expect length == 0 or not any_timetable(steps, dish, starts.map(_ => 60 - length), _ => true)
  expect not any_timetable(
    steps,
    dish,
    starts,
    other => other.any((at, start) => start > starts[at]),
  )
}

test "a small recipe gets the quickest plan that keeps its limits, if there is one" (seed: u64) {
  var rng = random.new(seed)
  for _ in 0..10 {
    drawn = recipe_of(draw_steps(edit rng, rng.between(3, 6)))
    made = make(drawn) catch mistake {
      // The blamed step can't be reached, though each of its inputs can.
      blamed = mistake.place.line - 1
      expect mistake.problem == :limits_clash and not can_be_made(drawn.steps, blamed)
      for at, step in drawn.steps {
        expect step.enters != Size(blamed) or can_be_made(drawn.steps, at)
      }

      continue
    }

    expect_best(drawn, made)
  }
}

// Checks the limits apart from the plan's own check.
fn expect_limits_kept(drawn: Recipe, made: Plan) {
  starts = Map.of(made.slots, slot => (Int(slot.step), slot.start))
  expect starts.size == drawn.steps.size
  for at, start in starts {
    var others = copy starts
    _ = others.swap_remove(at)
    expect at == drawn.dish or may_start(drawn.steps, others, at, start)
  }
}

test "a recipe of any size has a plan if no step takes two inputs with limits" (seed: u64) {
  set_time_limit(120s)
  var rng = random.new(seed)
  var drawn = recipe_of(draw_steps(edit rng, rng.between(11, 60))), has_one = Set<Size?>()
  for edit step in drawn.steps {
    if step.action.limit is none { continue }
    if has_one.has(step.enters) { step.action.limit = none }
    has_one.add(step.enters)
  }

  expect_limits_kept(drawn, make(drawn))
}

test "work is fitted into the waits of a large recipe" {
  var rows = List<Text>()
  for at in 0..12 {
    mark = if at == 0 { `\ serve (1 min)` } else if at == 11 { "/" } else { "|" }
    rows.push("egg ] boil (1 min, wait exactly 3 min) ] chill (1 min) {mark}")
  }

  parsed = recipe.parse(rows.join("\n"))
  expect make(parsed).total_time(parsed) == 25 * 60
}

test "a dinner of 20 steps keeps its limits, and the cook is never idle" {
  dinner = recipe.parse(
    [
      `bones   ] brown (6 min)                       ] simmer (2 min, wait 25-30 min)    ] strain (3 min)                     \ fill (2 min, wait up to 2 min) \ serve (1 min)`,
      `noodles ] untangle (2 min)                    ] boil (1 min, wait exactly 3 min)  ] drain (1 min, wait up to 1 min)    /                                |`,
      `eggs    ] prick (1 min)                       ] lower (1 min, wait exactly 6 min) ] chill (1 min, wait 5 min)          ] peel (3 min)                   |`,
      `pork    ] rub (3 min, wait 10 min)            ] sear (10 min, wait 5-10 min)      ] slice (4 min)                                                       |`,
      `greens  ] wash (4 min)                        ] blanch (1 min, wait 1-2 min)      ] squeeze (2 min)                                                     |`,
      `leeks   ] shred (5 min)                       ] crisp (3 min)                                                                                           /`,
    ].join("\n")
  )

  made = make(dinner)
  expect made.slots.size == 20
  expect_limits_kept(dinner, made)
  expect made.total_time(dinner) == made.working_time(dinner)
}

test "no step of a large recipe could be put off by itself" (seed: u64) {
  set_time_limit(120s)
  var rng = random.new(seed)
  var drawn = draw_steps(edit rng, rng.between(11, 30))
  for edit one in drawn {
    if rng.chance(0.4) { one.slack = none }
  }

  large = recipe_of(drawn)
  made = make(large) catch mistake {
    blamed = Size(mistake.place.line - 1)
    expect large.steps.count(step => step.enters == blamed and step.action.limit is not none) >= 2
    return
  }

  expect_limits_kept(large, made)
  starts = Map.of(made.slots, slot => (Int(slot.step), slot.start))
  for at in 0..large.dish {
    var others = copy starts
    _ = others.swap_remove(at)
    for later in starts[at] + 60..=starts[large.dish] by 60 {
      expect not may_start(large.steps, others, at, later) or others.any((input, start) => {
        step = large.steps[input]
        step.enters == Size(at)
          and step.action.limit is some(limit)
          and later > start + step.action.work + limit
      })
    }
  }
}
