// Writes a plan as numbered instructions with elapsed times.
import ./action { Action }
import ./plan { Plan }
import ./recipe { Recipe, Step }
import ./seconds
import ./sentence
import ./timetable { Slot, needs_seconds }

data Input {
  line: Int,
  name: Text?,    // A mixture that's made of this alone keeps this name.
  mention: Text,  // This is how an instruction asks for it.
}

// What has been set aside for a step. `preparations` has the numbers of jobs such as heating the
// oven.
data Tray { inputs: List<Input> = [], preparations: List<Text> = [] }

// Reads 1:05 or 1:05:30 as a cook would, and returns the seconds in it.
spec fn time_on(face: [u8]) -> Int? {
  fields = face.parts(':')
  if not 2 <= fields.size <= 3 { return none }
  hours = try parsed_int(fields[0])
  minutes = try parsed_int(fields[1])
  past = if fields.size == 3 { try parsed_int(fields[2]) } else { 0 }
  if 0 <= minutes < 60 and 0 <= past < 60 { hours * 3_600 + minutes * 60 + past } else { none }
}

spec fn can_show(elapsed: Int, shows_seconds: Bool) -> Bool {
  elapsed >= 0 and (shows_seconds or elapsed % 60 == 0)
}

// Writes 1:05, or 1:05:30.
fn clock(elapsed: Int, shows_seconds: Bool) -> Text {
  proved require can_show(elapsed, shows_seconds)
  claim time_on(result) == some(elapsed)

  minutes = "{elapsed / 3_600}:{(elapsed / 60 % 60).zero_pad(2)}"
  if shows_seconds { "{minutes}:{(elapsed % 60).zero_pad(2)}" } else { minutes }
}

fn opening(tray: Tray, is_during_wait: Bool) -> Text {
  match tray.preparations {
    [] => if is_during_wait { "meanwhile, " } else { "" }
    [only] => "once step {only} is ready, "
    else => "once steps {sentence.listed(tray.preparations)} are ready, "
  }
}

// Writes the sentences after an action. `taken` is the start of the step that takes its mixture.
fn timing(doing: Action, start: Int, taken: Int?, shows_seconds: Bool) -> Text {
  proved require can_show(start + doing.work + doing.wait, shows_seconds)
  proved require taken is not some(time) or can_show(time, shows_seconds)
  proved require doing.limit is not some(limit)
    or can_show(start + doing.work + limit, shows_seconds)
  claim if doing.work > 0 { result.starts_with(" Work for {seconds.text(doing.work)}") }
  claim if doing.wait > 0 {
    result.contains(
      " for {seconds.text(doing.wait)}, until {clock(start + doing.work + doing.wait, shows_seconds)}."
    )
  }

  claim if doing.limit is none
      and doing.wait > 0
      and taken is some(time)
      and time > start + doing.work + doing.wait {
    result.ends_with(" isn't until {clock(time, shows_seconds)}.")
  }

  claim if doing.limit is some(limit) {
    result.ends_with(" Don't leave it past {clock(start + doing.work + limit, shows_seconds)}.")
  }

  ready = start + doing.work + doing.wait
  (work, wait, until) =
    (seconds.text(doing.work), seconds.text(doing.wait), clock(ready, shows_seconds))
  var said: Text = match (doing.work > 0, doing.wait > 0) {
    (true, true) => " Work for {work}, then leave for {wait}, until {until}."
    (true, false) => " Work for {work}."
    (false, true) => " Leave for {wait}, until {until}."
    (false, false) => ""
  }

  if doing.limit is some(limit) {
    said.add(" Don't leave it past {clock(start + doing.work + limit, shows_seconds)}.")
  } else if doing.wait > 0 and taken is some(time) and time > ready {
    said.add(" Set a timer, as the step that takes it isn't until {clock(time, shows_seconds)}.")
  }

  said
}

fn trays_with_ingredients(recipe: Recipe, made: Plan) -> List<Tray> {
  var trays = List.filled(recipe.steps.size, Tray {})
  for row in made.usage.used {
    step = row.enters else panic("an ingredient that's used enters a step")
    trays[step].inputs.push(Input {
      line: row.line,
      name: row.ingredient.bare_name(),
      mention: row.ingredient.text(),
    })
  }

  trays
}

// Sets what a step has made aside for the step that takes it.
fn pass_on(edit trays: [Tray], recipe: Recipe, slot: Slot, number: Int) {
  step = recipe.steps[slot.step]
  next = step.enters else return
  if not step.has_food { return trays[next].preparations.push("{number}") }
  name: Text? = step.action.makes
    else if trays[slot.step].inputs is [only] { only.name } else { none }
  mention = "{sentence.definite(name else "mixture")} from step {number}"
  trays[next].inputs.push(Input { line: step.place.line, name, mention })
}

pub fn lines(recipe: Recipe, made: Plan) -> List<Text> {
  proved require made.usage.is_needed.size == recipe.steps.size,
    timetable.covers(made.slots, made.usage.is_needed)
  proved require every slot in made.slots { slot.start >= 0 }
  proved require if timetable.take_whole_minutes(recipe.steps, made.slots) {
    timetable.start_on_the_minute(made.slots)
  }

  spec in_seconds = needs_seconds(recipe.steps, made.slots)

  // Each slot has one line, which begins with its start and ends with its other times.
  claim result.size == made.slots.size + 2
  claim every at, slot in made.slots {
    result[at].starts_with("{at + 1}. [{clock(slot.start, in_seconds)}] ")
  }

  claim every at, slot in made.slots {
    step = recipe.steps[slot.step]
    taker = made.slots.first_where(other => step.enters == some(other.step))
    result[at].ends_with(timing(step.action, slot.start, taker?.start, in_seconds))
  }

  claim result[result.size - 1] == "Ready at {clock(made.total_time(recipe), in_seconds)}."

  steps = recipe.steps
  shows_seconds = needs_seconds(steps, made.slots)
  var trays = trays_with_ingredients(recipe, made), written = List<Text>(), last_ready = 0
  starts = Map.of(made.slots, slot => (slot.step, slot.start))
  for index, slot in made.slots {
    doing = steps[slot.step].action
    inputs = trays[slot.step].inputs.sorted_by(input => input.line).map(input => input.mention)
    words =
      opening(trays[slot.step], slot.start < last_ready) + sentence.with_inputs(doing.words, inputs)
    last_ready = slot.ready(steps)

    taken = if steps[slot.step].enters is some(next) { starts.get(next) } else { none }
    times = timing(doing, slot.start, taken, shows_seconds)
    written.push(
      "{index + 1}. [{clock(slot.start, shows_seconds)}] {sentence.capitalized(words)}.{times}"
    )
    pass_on(edit trays, recipe, slot, index + 1)
  }

  written + ["", "Ready at {clock(made.total_time(recipe), shows_seconds)}."]
}
