test "an ingredient is unused if no bracket takes it, or if its mixture goes nowhere" {
  usage = trace_usage(
    recipe.parse(
      [
        `       ] preheat (1 min)`,
        `egg    ] beat (1 min)  \ fry (1 min)`,
        `butter                 /`,
        `salt`,
        `chives ] wash (1 min) ] chop (1 min)`,
      ].join("\n")
    )
  )

  expect usage.used.map(row => row.ingredient.name) == ["egg", "butter"]
  expect usage.unused.map(row => row.ingredient.name) == ["salt", "chives"]
  expect usage.is_needed == [false, true, false, false, true]
}
