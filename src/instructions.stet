// Writes a plan as numbered instructions with elapsed times.
import ./action { Action }
import ./plan { Plan }
import ./recipe { Recipe }
import ./seconds
import ./sentence
import ./timetable { Slot }

data Input {
  line: Int,
  name: Text,     // A mixture that's made of this alone keeps this name.
  mention: Text,  // This is how an instruction asks for it.
}

// What has been set aside for a step. `preparations` has the numbers of jobs such as heating the
// oven.
data Tray { inputs: List<Input> = [], preparations: List<Text> = [] }

// Reads 1:05 or 1:05:30 as a cook would, and returns the seconds in it.
spec fn time_on(face: [u8]) -> Int? {
  fields = face.parts(':')
  if not 2 <= fields.size <= 3 { return none }
  hours = try parsed_int(fields[0])
  minutes = try parsed_int(fields[1])
  past = if fields.size == 3 { try parsed_int(fields[2]) } else { 0 }
  if 0 <= minutes < 60 and 0 <= past < 60 { hours * 3_600 + minutes * 60 + past } else { none }
}

// Writes 1:05, or 1:05:30.
fn clock(elapsed: Int, shows_seconds: Bool) -> Text {
  claim if elapsed >= 0 and (shows_seconds or elapsed % 60 == 0) {
    time_on(result) == some(elapsed)
  }

  minutes = "{elapsed / 3_600}:{(elapsed / 60 % 60).zero_pad(2)}"
  if shows_seconds { "{minutes}:{(elapsed % 60).zero_pad(2)}" } else { minutes }
}

fn opening(tray: Tray, is_during_wait: Bool) -> Text {
  match tray.preparations {
    [] => if is_during_wait { "meanwhile, " } else { "" }
    [only] => "once step {only} is ready, "
    else => "once steps {sentence.listed(tray.preparations)} are ready, "
  }
}

fn timing(doing: Action, ready: Str) -> Text {
  (work, wait) = (seconds.text(doing.work), seconds.text(doing.wait))
  match (doing.work > 0, doing.wait > 0) {
    (true, true) => " Work for {work}, then leave for {wait}, until {ready}."
    (true, false) => " Work for {work}."
    (false, true) => " Leave for {wait}, until {ready}."
    (false, false) => ""
  }
}

fn trays_with_ingredients(recipe: Recipe, made: Plan) -> List<Tray> {
  var trays = List.filled(recipe.steps.size, Tray {})
  for row in made.usage.used {
    step = row.enters else panic("an ingredient that's used enters a step")
    trays[step].inputs.push(Input {
      line: row.line,
      name: row.ingredient.counted_name(),
      mention: row.ingredient.text(),
    })
  }

  trays
}

// Sets what a step has made aside for the step that takes it.
fn pass_on(edit trays: [Tray], recipe: Recipe, slot: Slot, number: Int) {
  step = recipe.steps[slot.step]
  next = step.enters else return
  if not step.has_food { return trays[next].preparations.push("{number}") }
  name: Text = step.action.makes
    else if trays[slot.step].inputs is [only] { only.name } else { "mixture" }
  mention = "{sentence.definite(name)} from step {number}"
  trays[next].inputs.push(Input { line: step.place.line, name, mention })
}

pub fn lines(recipe: Recipe, made: Plan) -> List<Text> {
  steps = recipe.steps
  shows_seconds = made.slots.any(slot => {
    steps[slot.step].action.work % 60 != 0 or steps[slot.step].action.wait % 60 != 0
  })

  var trays = trays_with_ingredients(recipe, made), written = List<Text>(), last_ready = 0
  starts = Map.of(made.slots, slot => (slot.step, slot.start))
  for index, slot in made.slots {
    doing = steps[slot.step].action
    inputs = trays[slot.step].inputs.sorted_by(input => input.line).map(input => input.mention)
    words =
      opening(trays[slot.step], slot.start < last_ready) + sentence.with_inputs(doing.words, inputs)
    last_ready = slot.ready(steps)

    var times = timing(doing, clock(last_ready, shows_seconds))
    if doing.wait > 0 and steps[slot.step].enters is some(next) and starts[next] > last_ready {
      times.add(
        " Set a timer, as the step that takes it isn't until {clock(starts[next], shows_seconds)}."
      )
    }

    written.push(
      "{index + 1}. [{clock(slot.start, shows_seconds)}] {sentence.capitalized(words)}.{times}"
    )
    pass_on(edit trays, recipe, slot, index + 1)
  }

  written + ["", "Ready at {clock(made.total_time(recipe), shows_seconds)}."]
}
