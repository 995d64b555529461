import ./usage

// Lists each group's actions in order, or else the problem and the action that's blamed.
fn grouped(rows: [Str], max_looks: Int = 100_000_000) -> Text {
  parsed = recipe.parse(rows.join("\n"))
  var budget = Budget.of(max_looks)
  found = find(parsed.steps, usage.trace_usage(parsed).is_needed, edit budget) catch mistake {
    blamed = parsed.steps.first_where(step => step.place == mistake.place) else panic("no step")
    return "{mistake.problem.name} at {blamed.action.words}"
  }

  found
    .filter(group => not group.is_empty())
    .map(group => group.map(at => parsed.steps[at].action.words).join(" "))
    .join(", ")
}

const breakfast: List<Str> = [
  `eggs  ] poach (2 min, wait exactly 3 min) \ serve (1 min)`,
  `bread ] toast (2 min, wait exactly 4 min) /`,
]

test "steps that limits tie together are a group, which needs no search if it's a chain" {
  expect grouped(
    [
      `egg  ] boil (1 min, wait 6-7 min) ] chill (1 min, wait up to 5 min) \ serve (1 min)`,
      `pork ] fry (10 min)                                                 /`,
    ],
    max_looks: 0,
  ) == "fry, boil chill serve"
}

test "two limits that need the cook at one moment clash, unless there's a way round" {
  expect grouped(breakfast) == "limits_clash at serve"
  expect grouped([breakfast[0], breakfast[1].replace("exactly 4 min", "4 min - 5 min")])
    == "toast poach serve"
}

test "a search that's cut short doesn't say that the limits clash" {
  expect grouped(breakfast, max_looks: 1) == "gave_up at serve"
}

test "the blame goes where the clashing mixtures meet, and not before or after" {
  expect grouped([
    `rice  ] boil (1 min, wait 9-20 min)       \ mix (1 min, wait up to 1 h)   \ serve (1 min)`,
    `peas  ] warm (1 min, wait 2-20 min)       /                               |`,
    `eggs  ] poach (2 min, wait exactly 3 min) \ stack (1 min, wait up to 1 h) |`,
    `bread ] toast (2 min, wait exactly 4 min) /                               /`,
  ]) == "limits_clash at stack"

  // The clash is between the first two actions, whose mixtures only meet at the end.
  expect grouped([
    `eggs  ] poach (2 min, wait exactly 3 min) ] dry (wait exactly 1 min)  \ serve (1 min)`,
    `bread ] toast (2 min, wait exactly 3 min) ] cool (wait exactly 2 min) /`,
  ]) == "limits_clash at serve"
}

test "a clash is found quickly among many wide limits" {
  wide = List.filled(17, `herbs ] chop (1 min, wait up to 2 h)      |`)
  expect grouped(breakfast[..1] + wide + breakfast[1..], max_looks: 10_000)
    == "limits_clash at serve"
}
