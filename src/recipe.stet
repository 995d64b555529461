// Works out from a drawing which ingredients and mixtures enter each action.
import unicode
import ./action { Action }
import ./drawing { Bracket, Drawing, Phrase }
import ./fraction { Fraction }
import ./ingredient { Ingredient }
import ./mistake { Mistake, Place, Problem }
import ./number

// `enters` is the position of the step that takes this, so nothing can be used twice.
pub data Row { line: Int, ingredient: Ingredient, enters: Size? = none }

pub data Step {
  place: Place,
  action: Action,
  has_food: Bool = true,  // This is false for a job such as heating the oven.
  enters: Size? = none,
}

// Says that every step enters a later one, if any, so no step depends on itself.
pub fn flows_forward(steps: [Step]) -> Bool {
  every at in 0..steps.size { steps[at].enters is not some(next) or at < next < steps.size }
}

// Says that whatever takes an ingredient, or a mixture with food in it, has food in it too.
// Instructions only wait for a step that has none, and never ask for its mixture.
spec fn food_is_marked(rows: [Row], steps: [Step]) -> Bool {
  (every row in rows {
    row.enters is not some(at) or (at < steps.size and steps[at].has_food)
  })
    and every step in steps {
      if step.has_food and step.enters is some(next) { next < steps.size and steps[next].has_food }
    }
}

pub data Recipe {
  title: Text? = none,
  serves: Fraction? = none,
  rows: List<Row>,
  steps: List<Step>,  // These are in order from left to right.
  dish: Size,         // This is the step that finishes the dish.
} where dish < steps.size, flows_forward(steps)

type Source = row(Size) | step(Size)

// Both ends are included.
data Lines { first: Int, last: Int }

// An ingredient or a mixture that no bracket has taken yet. It fills the lines of `span`, and flows
// rightward along the lines on which it's `written`.
data Strand { source: Source, span: Lines, written: Lines }

// The strands are in order from the top, and their spans don't overlap.
type Flow { rows: List<Row>, steps: List<Step> = [], strands: List<Strand> }
  claim every strand in @strands { strand.source is not :step(step) or step < @steps.size }
  claim flows_forward(@steps), food_is_marked(@rows, @steps)

fn Flow.new(margin: [Phrase]) -> Flow {
  var flow = Flow { rows: [], strands: [] }
  for at, phrase in margin {
    if is_serves_line(phrase) { fail Mistake { place: phrase.place, problem: :late_serves } }

    parsed = ingredient.parse(phrase.text) catch problem {
      fail Mistake { place: phrase.place, problem }
    }

    lines = Lines { first: phrase.place.line, last: phrase.place.line }
    flow.rows.push(Row { line: phrase.place.line, ingredient: parsed })
    flow.strands.push(Strand { source: :row(at), span: lines, written: lines })
  }

  flow
}

// Adds the bracket's step, and puts its mixture in place of the strands that it takes.
fn Flow.gather(edit self, bracket: Bracket) {
  label = bracket.label
  start = label.start else fail Mistake { place: bracket.top, problem: :no_action }
  parsed = action.parse(label.text, label.dashes) catch problem {
    fail Mistake { place: start, problem }
  }

  at = @steps.size
  from = @strands.partition_point(strand => strand.span.last < bracket.top.line)
  to = @strands.partition_point(strand => strand.span.first <= bracket.bottom)
  for strand in @strands[from..to] {
    if strand.written.last < bracket.top.line or strand.written.first > bracket.bottom {
      fail Mistake { place: bracket.top, problem: :cuts_mixture }
    }
  }

  var span = Lines { first: bracket.top.line, last: bracket.bottom }, has_food = false
  for strand in @strands[from..to] {
    invariant @steps.size == at
    invariant every row in @rows {
      if row.enters is some(next) {
        if next == at { has_food } else { next < at and @steps[next].has_food }
      }
    }

    invariant every i, step in @steps {
      if step.enters is some(next) {
        i < next <= at
          and (not step.has_food or if next == at { has_food } else { @steps[next].has_food })
      }
    }

    span = Lines {
      first: min(span.first, strand.span.first),
      last: max(span.last, strand.span.last),
    }

    match strand.source {
      :row(row) => {
        @rows[row].enters = at
        has_food = true
      }
      :step(step) => {
        @steps[step].enters = at
        has_food = has_food or @steps[step].has_food
      }
    }
  }

  @steps.push(Step { place: start, action: parsed, has_food })
  written = Lines { first: start.line, last: label.last_line }
  @strands.remove_range(from, to)
  @strands.insert(from, Strand { source: :step(at), span, written })
}

// The dish is the rightmost step that has food in it. `brackets` has each step's bracket.
fn find_dish(steps: [Step], brackets: [Bracket]) -> Size {
  dish = steps.find_last_where(step => step.has_food)
    else fail Mistake { place: Place { line: 1, column: 1 }, problem: :no_dish }
  if steps[..dish].find_last_where(step => step.has_food) is some(rival)
      and brackets[rival].top.column == brackets[dish].top.column {
    fail Mistake { place: brackets[dish].top, problem: :two_dishes }
  }

  dish
}

fn read_title(text: Str) -> Text? {
  title = try drawing.comment(unicode.trim(text).cut('\n').0)
  if title.is_empty() { none } else { title }
}

// Says whether it's meant as a Serves line, even if its count can't be read.
fn is_serves_line(phrase: Phrase) -> Bool { phrase.text.bytes.starts_with_no_case_ascii("serves") }

// Reads the count in a line such as "Serves 4".
fn read_serves(text: Str) -> Fraction? {
  lower = text.lower_ascii()
  count = try lower.strip_prefix("serves")
  serves = try number.parse(count.trim_prefix(":").trim())
  if serves.is_zero() { none } else { serves }
}

// Takes the Serves line off the top of the drawing.
fn take_serves(edit sketch: Drawing) -> Fraction? {
  phrase = try sketch.margin.first()
  if sketch.brackets.first() is some(first) and first.top.line <= phrase.place.line { return none }
  if not is_serves_line(phrase) { return none }
  serves = read_serves(phrase.text) else fail Mistake { place: phrase.place, problem: :bad_serves }
  _ = sketch.margin.remove(0)
  serves
}

pub fn parse(text: Str) -> Recipe {
  claim if succeeds { food_is_marked(result.rows, result.steps) }
  claim if succeeds {
    result.steps[result.dish].has_food and result.steps[result.dish].enters is none
  }

  claim if succeeds and result.serves is some(count) { not count.is_zero() }

  var sketch = drawing.read(text)
  serves = take_serves(edit sketch)
  var flow = Flow.new(sketch.margin)
  sketch.brackets.sort_by(bracket => bracket.top.column)
  for bracket in sketch.brackets { flow.gather(bracket) }
  dish = find_dish(flow.steps, sketch.brackets)

  // No drawing breaks the rules of a Recipe, which the plan's proofs rest on.
  prove dish < flow.steps.size and flows_forward(flow.steps)
  Recipe { title: read_title(text), serves, rows: flow.rows, steps: flow.steps, dish }
}
