const breakfast = [
  `egg   ] boil (1 min, wait 7 min) \ serve (1 min)`,
  `bread ] slice (2 min)            /`,
].join("\n")

fn starts(order: [Size], wished: Int = 0) -> List<Int> {
  proposed = order.map(step => Slot { step, start: wished })
  settle(recipe.parse(breakfast).steps, [true, true, true], proposed).map(slot => slot.start / 60)
}

test "a step starts once the cook is free and its inputs are ready" {
  expect starts([0, 1, 2]) == [0, 1, 8]
  expect starts([1, 0, 2]) == [0, 2, 10]
}

test "a step starts no sooner than was proposed" {
  expect starts([0, 1, 2], wished: 300) == [5, 6, 13]
}

test "an order that repeats a step, leaves one out or puts one before its input is never used" {
  // Every caller of settle has to prove both of these conditions.
  steps = recipe.parse(breakfast).steps
  order: List<Size> = each([0, 0, 1, 2], [0, 2], [0, 2, 1])
  proposed = order.map(step => Slot { step, start: 0 })
  claim not (covers(proposed, [true, true, true]) and inputs_come_first(steps, proposed))
}

test "a step may start on the last second of an input's limit, and no later" {
  steps = recipe.parse(breakfast.replace("wait 7 min", "wait 7-8 m")).steps
  before = [Slot { step: 0, start: 0 }, Slot { step: 1, start: 60 }]
  expect is_in_time(steps, before + [Slot { step: 2, start: 540 }])
  expect not is_in_time(steps, before + [Slot { step: 2, start: 541 }])
}
