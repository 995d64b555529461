import server/scenarios { CommandResult, run_command, write_file }
import ./main { with_tool }

fn written(rows: [Str]) -> List<Text> {
  parsed = recipe.parse(rows.join("\n"))
  lines(parsed, plan.make(parsed))
}

test "other work is done during a wait" {
  expect written([
    `2 eggs         ] boil (1 min, wait 7 min) \`,
    `1 loaf, crusty ] slice (2 min)            | serve (1 min)`,
    `salt                                      /`,
  ])
    == [
      "1. [0:00] Boil 2 eggs. Work for 1 min, then leave for 7 min, until 0:08.",
      "2. [0:06] Meanwhile, slice 1 loaf (crusty). Work for 2 min.",
      "3. [0:08] Serve the eggs from step 1, the loaf from step 2 and salt. Work for 1 min.",
      "",
      "Ready at 0:09.",
    ]
}

test "a mixture keeps its name until something else joins it" {
  expect written([
    `flour \ knead (5 min) = dough ] rest (wait 25 h) \ fill (30 s) ] fry (2 min)`,
    `water /                                          |`,
    `jam                                              /`,
  ])
    == [
      "1. [0:00:00] Knead flour and water. Work for 5 min.",
      "2. [0:05:00] Rest the dough from step 1. Leave for 25 h, until 25:05:00.",
      "3. [25:05:00] Fill the dough from step 2 and jam. Work for 30 s.",
      "4. [25:05:30] Fry the mixture from step 3. Work for 2 min.",
      "",
      "Ready at 25:07:30.",
    ]
}

test "a job with no food in it is waited for, and isn't an ingredient" {
  expect written([
    `      ] heat the oven (1 min, wait 9 min) \`,
    `      ] grease a tin (1 min)              | bake (wait 20 min)`,
    `dough                                     /`,
  ])[2] == "3. [0:10] Once steps 1 and 2 are ready, bake dough. Leave for 20 min, until 0:30."
}

test "the cook is warned of a wait that ends during other work" {
  expect written([
    `pie   ] bake (1 min, wait 20 min) \ serve (1 min)`,
    `apple ] carve (30 min)            /`,
  ])[0]
    == "1. [0:00] Bake pie. Work for 1 min, then leave for 20 min, until 0:21. "
      + "Set a timer, as the step that takes it isn't until 0:31."
}

test "a limit takes the place of a timer, and the dish has one too" {
  expect written([
    `pie   ] bake (1 min, wait 20-30 min) \ serve (1 min, wait up to 5 min)`,
    `apple ] carve (30 min)               /`,
  ])
    == [
      "1. [0:00] Bake pie. Work for 1 min, then leave for 20 min, until 0:21. Don't leave it past 0:31.",
      "2. [0:01] Meanwhile, carve apple. Work for 30 min.",
      "3. [0:31] Serve the pie from step 1 and the apple from step 2. Work for 1 min. Don't leave it past 0:37.",
      "",
      "Ready at 0:32.",
    ]
}

test "a step that takes no time still gives its limit" {
  expect written([`egg ] crack (wait exactly 0 min) ] fry (2 min)`])[0]
    == "1. [0:00] Crack egg. Don't leave it past 0:00."
}

test "seconds are shown for the limit of a step that's used, and of no other" {
  expect written([`egg ] boil (wait 6 min to 6 min 30 s)`])[0]
    == "1. [0:00:00] Boil egg. Leave for 6 min, until 0:06:00. Don't leave it past 0:06:30."
  expect written([`egg ] crack (1 min) ] fry (2 min)`, `tea ] brew (wait up to 30 s)`]).last()
    == "Ready at 0:03."
}

// Returns what the second and third steps call a row, which has to be the same.
fn later_name(row: Str) -> Text {
  steps = written(["{row} ] mix (1 min) ] rest (1 min) ] serve (1 min)"])
  name = steps[1].trim_prefix("2. [0:01] Rest ").trim_suffix(" from step 1. Work for 1 min.")
  if steps[2] != "3. [0:02] Serve {name} from step 2. Work for 1 min." { panic("the name changed") }
  name
}

test later_name {
  "1 stick (1/2 cup) butter"    => "the butter"
  "2 egg(s)"                    => "the egg"
  "2 T of the butter"           => "the butter"
  "2 T t c butter"              => "the t c butter"
  "2 T of of butter"            => "the of butter"
  "1 T-bone steak"              => "the T-bone steak"
  "2 C flour"                   => "the C flour"
  "2 tbs butter"                => "the tbs butter"
  "1 tsp cream of tartar"       => "the cream of tartar"
  "1 tsp five-spice, 2 pinches" => "the five-spice"
  "1 cup (cold milk"            => "the (cold milk"
  "1 cup (240 ml milk"          => "the mixture"
  "juice of ½ lemon"            => "the mixture"
}

table Lead | text: Str            | is_left_out: Bool = true {
  count    | "2"
  cans     | "2 cans"
  large    | "2 T"
  small    | "2 t."
  short    | "2 Tbs"
  stopped  | "2 Tbs."
  cup      | "2 c"
  other    | "2 cups or 2 sticks" | false
  slash    | "2 cups/½ block"     | false
}

table Remark | text: Str {
  nothing    | ""
  size       | " (400 g each)"
  nested     | " (big (14 oz), ripe)"
  two        | " (a) (b)"
}

type Name = List<(Remark, Bool)> where it.size <= 3

test "a later step calls a food by its own words, or else the mixture" (
  lead: Lead,
  remark: Remark,
  has_of: Bool,
  name: Name,
) {
  food = name.map(((_, is_plum)) => if is_plum { "plum" } else { "jam" })
  var row = "{lead.text}{remark.text}{if has_of { " of" } else { "" }}"
  for at, (after, _) in name { row.add(" {food[at]}{after.text}") }
  row.add(" (tinned)")

  expect later_name(row)
    == if lead.is_left_out and not food.is_empty() { "the {food.join(" ")}" } else { "the mixture" }

  // The step that first takes it has all of it, and a name that's given is left alone.
  named = written(["{row} ] mix (1 min) = T of 2 jams ] rest (1 min) ] serve (1 min)"])
  expect named[0].ends_with(" {row.cut(' ').1 else ""}. Work for 1 min.".replace("cans of", "cans"))
  expect named[1..3].all(step => step.contains(" the T of 2 jams from step "))
}

test "a later step doesn't call a food by characters that can't be seen" {
  expect later_name("2 T (big) {each("\u{200d}", "\u{ad}")}") == "the mixture"
}

test "a step waits for two jobs without food, in a drawing with boxes and a comment"
    with scenarios {
  with_tool(() => {
    input = [
      `# Scones`,
      `Serves 4`,
      "",
      `               ] heat the oven (1 min, wait 14 min)                        ┐`,
      `               ] chill a tray (1 min, wait 10 min)                         │ bake _ on the tray`,
      `200 g flour ── ┐ rub _ together                     ┐                      │ (1 min, wait 12 min)`,
      `# or half rye`,
      `50 g butter ── ┘ (4 min) = crumbs                   ├ stir (2 min) = dough │`,
      `100 ml milk                                         ┘                      ┘`,
    ].join("\n")

    write_file("scones.txt", input)
    expect run_command("scones.txt") == CommandResult {
      stdout: """
        # Scones

        Serves 4. Takes 28 min, with 9 min hands-on.

        ## Shopping list

        - 200 g flour
        - 50 g butter
        - 100 ml milk

        ## Instructions

        1. [0:00] Heat the oven. Work for 1 min, then leave for 14 min, until 0:15.
        2. [0:04] Meanwhile, chill a tray. Work for 1 min, then leave for 10 min, until 0:15.
        3. [0:09] Meanwhile, rub 200 g flour and 50 g butter together. Work for 4 min.
        4. [0:13] Stir the crumbs from step 3 and 100 ml milk. Work for 2 min.
        5. [0:15] Once steps 1 and 2 are ready, bake the dough from step 4 on the tray. Work for 1 min, then leave for 12 min, until 0:28.

        Ready at 0:28.

        """,
    }
  })
}
