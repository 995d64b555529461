import server/scenarios { run_command }
import ./main { refusal, with_tool }

fn Recipe.nested(self, at: Size) -> Text {
  var inputs = @rows.filter(row => row.enters == at).map(row => row.ingredient.name)
  for earlier, step in @steps {
    if step.enters == at { inputs.push(@nested(earlier)) }
  }

  "{@steps[at].action.words}({inputs.join(" ")})"
}

// Writes the dish as nested calls, with ingredients before mixtures.
fn dish_of(rows: [Str]) -> Text {
  recipe = parse(rows.join("\n")) catch e {
    return "{e.place.line}:{e.place.column} {e.problem.name}"
  }

  recipe.nested(recipe.dish)
}

test "a bracket takes the ingredients and mixtures on its lines" {
  expect dish_of([
    `      ] preheat (wait 5 min)             \`,
    `oil   ] warm (1 min)  \                  |`,
    `egg   \ beat          | mix (1 min)      | bake (wait 1 h)`,
    `milk  / (1 min)       |                  |`,
    `flour                 /                  /`,
  ]) == "bake(preheat() mix(flour warm(oil) beat(egg milk)))"
}

test "covering a mixture's action takes the whole mixture" {
  expect dish_of([
    `a \`,
    `b / mix (1 s) ] rest (1 s) \`,
    `c                          / fold (1 s) ] bake (1 s)`,
  ]) == "bake(fold(c rest(mix(a b))))"
}

test "a bracket can't take part of a mixture, or one that's already taken" {
  expect dish_of([`a \ mix (1 s)`, `b /           ] fry (1 s)`]) == "2:15 cuts_mixture"
  expect dish_of([`a \ mix   ] bake (1 s)`, `b / (1 s) ] fry (1 s)`]) == "2:11 cuts_mixture"
}

test "the dish is the rightmost bracket with food in it" {
  expect dish_of([`a   ] fry (1 s)`, `b ] chop (1 s)`, `        ] preheat (1 s)`]) == "fry(a)"
  expect dish_of([`a ] fry (1 s)`, `b ] chop (1 s)`]) == "2:3 two_dishes"
  expect dish_of([each("", "2 eggs", "] preheat (1 s)")]) == "1:1 no_dish"
}

test "a mistake in an ingredient or an action has its place" {
  expect dish_of(["", `  0 eggs ] fry (1 s)`]) == "2:3 zero_amount"
  expect dish_of([`a \`, `b / mix`]) == "2:5 no_times"
  expect dish_of([`a \`, `b /`]) == "1:3 no_action"
}

test "a recipe may begin with its title and how many it serves" {
  toast = parse("\n# Toast\n# a comment\n{each("Serves 2", "serves: 2")}\n\nbread ] toast (1 min)")
  expect toast.title == "Toast" and toast.serves == fraction.whole(2) and toast.rows.size == 1

  bare = parse("bread ] toast (1 min)\n# a comment")
  expect bare.title is none and bare.serves is none
  expect dish_of([each("Serves 4-6", "Serves 0"), "a ] fry (1 s)"]) == "1:1 bad_serves"
}

// Each move puts a new bracket, in a new column, around a run of the mixtures that are left.
data Move { from: u8, count: u8, label_at: u8 }

data Piece { top: Int, bottom: Int, is_row: Bool, at: Int }

test "any nest of brackets reads back as it was drawn" (size: u8, moves: List<Move>) {
  height = Int(size) % 8 + 1
  var lines = List<Text>.filled(height, "egg ")
  var pieces = List.filled_by(height, at => Piece { top: at, bottom: at, is_row: true, at })
  var row_enters = List<Size?>.filled(height, none), step_enters = List<Size?>()
  for step, move in moves + [Move { from: 0, count: 0, label_at: 0 }] {
    from = Int(move.from) % pieces.size
    to = from + 1 + Int(move.count) % (pieces.size - from)
    (top, bottom) = (pieces[from].top, pieces[to - 1].bottom)
    for at, edit line in lines {
      mark = if not top <= at <= bottom {
        " "
      } else if top == bottom {
        "]"
      } else if at == top {
        `\`
      } else if at == bottom {
        "/"
      } else {
        "|"
      }

      is_label = at == top + Int(move.label_at) % (bottom - top + 1)
      line.add("{mark} {if is_label { "mix (1 s)" } else { "         " }} ")
    }

    for piece in pieces[from..to] {
      if piece.is_row { row_enters[piece.at] = step } else { step_enters[piece.at] = step }
    }

    step_enters.push(none)
    pieces.remove_range(from, to)
    pieces.insert(from, Piece { top, bottom, is_row: false, at: step })
  }

  recipe = parse(lines.join("\n"))
  expect recipe.rows.map(row => row.enters) == row_enters
  expect recipe.steps.map(step => step.enters) == step_enters
  expect recipe.dish == moves.size
}

test "times that come before an action's last ones are refused, and not left out of the plan" {
  expect dish_of([`flour ] knead (10 min) (wait 15 min)`]) == "1:9 two_times"
  expect dish_of([`beans ] soak (wait overnight), then drain (1 min)`]) == "1:9 two_times"
  expect dish_of([`pasta \ boil (1 min, wait 10 min)`, `water / drain (1 min)`]) == "1:9 two_times"
}

test "a range of times is refused even if its line breaks at the dash" {
  expect dish_of([`flour \ bake (wait 45 min -`, `water / 1 h)`]) == "1:9 dash_in_wait"
  expect dish_of([`flour \ bake (45 min -`, `water / 1 h)`]) == "1:9 bad_time"
}

test "a title or a comment may have any kind of space" {
  space = each(" ", "\u{a0}", "\u{2009}", "\u{3000}")
  toast = parse(
    [
      space,
      "#{space}Toast",
      "Serves 2",
      `bread  \ toast (1 min)`,
      "#{space}nuts |",
      "cheese /",
    ].join("\n")
  )
  expect toast.rows.map(row => row.ingredient.name) == ["bread", "cheese"]
  expect toast.title == "Toast" and toast.serves == fraction.whole(2)
}

test "a second count or time is refused in each form that a number can have" {
  second = each("2", "2.5", ".5", "3/2", "2 1/2", "2½")
  expect dish_of(["1 {second} cups milk ] warm (1 min)"]) == "1:1 two_numbers"
  expect dish_of(["milk ] warm ({second} min) (wait 1 h)"]) == "1:8 two_times"
}

table Count | written: Str | is_valid: Bool {
  whole     | "4"          | true
  mixed     | "1 1/2"      | true
  decimal   | "2.5"        | true
  glyph     | "½"          | true
  zero      | "0"          | false
  range     | "4-6"        | false
  worded    | "4 as a dip" | false
  missing   | ""           | false
}

// Each has the words of the row at N, and how many lines come before that row.
table Spot   | drawn: Str                                       | above: Int {
  second     | "Serves 8\nN\negg ] fry (1 s)"                   | 1
  after_food | "salt\nN\negg ] fry (1 s)"                       | 1
  at_the_end | "egg ] fry (1 s)\n\n# Soup\nN"                   | 3
  two_dishes | "Serves 8\negg ] fry (1 s)\nN\noil ] warm (1 s)" | 2
  after_job  | "] preheat (1 s)\nN\negg ] fry (1 s)"            | 1
  gathered   | "N ] fry (1 s)"                                  | 0
}

type Indent = Int where 0 <= it <= 3

test "a Serves line is read or refused at the top, and is always refused anywhere else" (
  count: Count,
  spot: Spot,
  indent: Indent,
) {
  word = "{each("Serves", "SERVES")}{each("", " ", ": ", ":", "\u{a0}  ")}"
  row = "{" ".repeat(indent)}{word}{count.written}"
  expect dish_of([row, "egg ] fry (1 s)"])
    == if count.is_valid { "fry(egg)" } else { "1:{indent + 1} bad_serves" }
  expect dish_of([spot.drawn.replace("N", row)]) == "{spot.above + 1}:{indent + 1} late_serves"
}

test "a row is refused as a later Serves line just if it's no ingredient at the top" (
  count: Count,
  spot: Spot,
) {
  row = "{each("serves", "Serves a crowd of", "- Serves", "Serve", "preserves", "2 serves")} {count.written}"
  is_ingredient = (parse("{row}\negg ] fry (1 s)").rows.size == 2) catch _ { false }
  expect dish_of([spot.drawn.replace("N", row)]).ends_with(" late_serves") == not is_ingredient
}

// Draws one bracket around an egg, with these lines beside it.
fn bracket_with(lines: [Text]) -> Text {
  "egg \\\n{lines.map(line => "    | {line}\n").join("")}    /"
}

// Returns what's read from those lines, or why they're refused.
fn action_in(lines: [Text]) -> Text {
  recipe = parse(bracket_with(lines)) catch e { return e.problem.name }
  found = recipe.steps[0].action
  "{found.words}; {found.work}; {found.wait}-{found.limit else found.wait}; {found.makes else ""}"
}

type Break = space | line | empty_line

test "wherever an action's lines break, it's read whole, or refused if that's in its name" (
  breaks: [Break; 10],
  name_size: Indent,
) {
  name = ["thick", "cake", "batter", "chilled"][..name_size + 1]
  words = ["well", "(2", "min,", "wait", "1 h)", "="] + name.map(word => word)
  var text = "mix"
  for at, word in words {
    text.add(match breaks[at] {
      :space => " "
      :line => "\n"
      :empty_line => "\n\n"
    })

    text.add(word)
  }

  is_on_one_line = breaks[7..words.size].all(gap => gap is :space)
  expect action_in(text.lines().map(line => copy line))
    == if is_on_one_line {
      "mix well; 120; 3600-3600; {name.join(" ")}"
    } else {
      "words_below_name"
    }
}

// A ^ is a space between two parts of the wait, where a dash could make a range.
const spaced_actions: List<Str> = [
  "boil (1 min, wait 0 min^30 s)",
  "boil (wait 0^1/2 h) = 2 eggs",
  "boil 2 at once (1 h 30 min, WAIT 1 day^2 h^.5 min )",
  "boil (wait 6^to^8 min)",
  "boil (wait 45 s^or^1 min^30 s)",
  "boil (wait up to 1 h^½ min)",
  "boil and wait 1 h 30 min (wait exactly 1^½ h)",
]

table LineBreak | written: Str | has_lone_dash: Bool {
  plain         | "\n"         | false
  leaders       | " ---\n── "  | false
  above         | " -\n"       | true
  below         | "\n- "       | true
  both          | " -\n- "     | true
  between       | "\n-\n"      | true
  far           | " -\n\n"     | true
  before_leader | " - ----\n"  | true
  after_leader  | "\n---- - "  | true
  boxed         | " ─\n"       | true
}

test "a line break changes no time, and is refused just if it may have taken a range's dash" {
  (spaced, gap) = (each(spaced_actions), each(LineBreak.all))
  whole = action_in([spaced.replace("^", " ")])
  expect whole.starts_with("boil")

  // The spaces in a name are left out, since it can't break at all.
  for at, byte in spaced.cut_text("= 2").0.bytes {
    if byte is not ' ' | '^' { continue }
    broken = "{spaced[..at]}{gap.written}{spaced[at + 1..]}".replace("^", " ")
    expect action_in(broken.lines().map(line => copy line))
      == if byte == '^' and gap.has_lone_dash { "dash_in_wait" } else { whole }
  }
}

test "a lost dash is blamed before any other mistake in the times" {
  work = each("6-8 min,", "0.5 s,", "1 min;", "1 min")
  expect action_in(["boil ({work} wait 0 min -", "30 s)"]) == "dash_in_wait"
}

test "a label of unseen words has no action, unless a lone dash stands between them" {
  expect action_in(["- \u{ad}", "\u{ad} -"]) == "no_action"
  expect action_in(["\u{ad} -", "\u{ad}"]) == "no_times"
}

test "a range may break at a dash that's never taken for a leader" {
  (above, below) = each(("0 min-", "30 s"), ("0 min", "-30 s"), ("0 min –", "30 s"))
  expect action_in(["boil (wait {above}", "{below})"]) == "boil; 0; 0-30; "
}

table Unseen  | text: Str {
  joiner      | "\u{200d}"
  non_joiner  | "\u{200c}"
  soft_hyphen | "\u{ad}"
  times       | "\u{2062}"
  selector    | "\u{fe0f}"
  filler      | "\u{3164}"
  tag         | "\u{e0020}"
  anchor      | "\u{fff9}"
  braille     | "\u{2800}"
}

// Each has some characters at N.
table Blank | drawn: Str                      | refusal: Str {
  margin    | "egg ] fry (1 s)\n  N"          | "2:3 unseen_name"
  gathered  | "N ] fry (1 s)"                 | "1:1 unseen_name"
  counted   | "2 N ] fry (1 s)"               | "1:1 unseen_name"
  measured  | "2 cups of N, cold ] fry (1 s)" | "1:1 unseen_name"
  words     | "egg ] N (1 s)"                 | "1:7 no_action"
  sentence  | "egg ] N. (1 s)"                | "1:7 no_action"
  two_lines | "egg \\ N\n    / N (1 s)"       | "1:7 no_action"
  name      | "egg ] fry (1 s) = N"           | "1:7 bad_label"
}

test "an ingredient, an action or a name is refused just if none of it can be seen" (
  first: Unseen,
  more: List<(Bool, Unseen)>,
) {
  unseen = first.text
    + more.map(((has_space, next)) => "{if has_space { " " } else { "" }}{next.text}").join("")
  for blank in Blank.all {
    expect dish_of([blank.drawn.replace("N", unseen)]) == blank.refusal
    expect parse(blank.drawn.replace("N", "{unseen}é{unseen}")) succeeds
  }
}

test "a second recipe is refused at its Serves line" with scenarios {
  with_tool(() => {
    for serves in ["Serves 2", "Serves 2-3", "Serves 2 people"] {
      input = """
        # Cake
        Serves 8
        200 g flour ] bake (1 min)

        # Soup
        {serves}
        1 l stock ] heat (1 min) ] serve (1 min)

        """

      message = "a file holds one recipe, with Serves at its top"
      expect run_command("--serves 4", input: input) == refusal(input, 6, 1, message)
    }
  })
}

test "two brackets that tie for the dish are refused" with scenarios {
  with_tool(() => {
    input = "2 eggs ] fry (2 min)\n1 leek ] chop (1 min)\n"
    message = "two brackets are furthest right: add one that gathers both into the finished dish"
    expect run_command("", input: input) == refusal(input, 2, 8, message)
  })
}
