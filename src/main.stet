// The command: reads a recipe that's drawn as brackets, and prints it as an ordinary one.
import cli
import io
import printf
import ./fraction { Fraction }
import ./invisible
import ./mistake { Mistake }
import ./number
import ./page { Factors }
import ./recipe { Recipe }
import ./scaling

const bad_recipe: u8 = 1
const cannot_start: u8 = 2
const output_lost: u8 = 3

// Turns a recipe that's drawn as brackets into a shopping list and timed instructions.
data Options {
  file: cli.FileOrDash?,  // the recipe, or standard input if it's left out
  scale: Positive?,       // multiply the amounts by N, such as 2, 1.5 or 2/3
  serves: Positive?,      // scale the amounts to serve N
  work: Positive?,        // multiply each step's work by N, and leave its wait as written
} where scale is none or serves is none, "give --scale or --serves, but not both"

Options is cli.Cli {
  file as "FILE", scale as "--scale N", serves as "--serves N", work as "--work N"
}

data Positive { value: Fraction }

Positive is Shown {
  fn text(self) -> Text { @value.text() }
}

Positive is FromText {
  misfit = "must be a number above 0, such as 2, 1.5 or 2/3"

  fn read(text: Str) -> Positive? {
    value = try number.parse(text)
    if value.is_zero() { none } else { Positive { value } }
  }
}

// Returns none if it's asked to serve some number, and the recipe doesn't say how many it serves.
fn Options.amounts_factor(self, written: Recipe) -> Fraction? {
  claim (result is none) == (@serves is not none and written.serves is none)
  claim if result is some(factor) {
    match (@serves, @scale) {
      (some(wanted), _) =>
        written.serves is some(count) and scaling.is_product(wanted.value, count, factor)
      (none, some(scale)) => factor == scale.value
      (none, none) => factor.equals(1, 1)
    }
  }

  if @serves is some(wanted) { return wanted.value.over(try written.serves) }
  @scale?.value else fraction.whole(1)
}

fn Options.factors(self, written: Recipe) -> Factors? {
  Factors { amounts: try @amounts_factor(written), work: @work?.value else fraction.whole(1) }
}

// Says where the mistake is and what it is, and points to it in its line.
fn explain(name: Str, text: Str, found: Mistake) -> Text {
  (line, column) = (found.place.line, found.place.column)
  if found.problem is :no_dish { return "{name}: {found.problem.message}" }
  source = printf.replace_control_chars(text.lines()[line - 1].trim_end())
  "{name}:{line}:{column}: {found.problem.message}\n{source}\n{" ".repeat(column - 1)}^"
}

fn refuse(options: Options, text: Str, found: Mistake) -> u8 {
  io.print_error(explain(options.file?.text() else "-", text, found))
  bad_recipe
}

fn main() -> u8 {
  options = cli.read<Options>("brackets") catch e { return cli.report(e) }
  input = io.reader_or_stdin(options.file?.path()).read_all() catch e {
    return io.report(cannot_start, "brackets: {e}")
  }

  decoded = input.utf8() else return io.report(bad_recipe, "brackets: the recipe isn't UTF-8 text")
  text = invisible.without_ignored(decoded)
  written = recipe.parse(text) catch found { return refuse(options, text, found) }

  factors = options.factors(written) else return io.report(
    bad_recipe,
    "brackets: --serves needs a line such as Serves 4 above the drawing",
  )

  finished = page.write(written, factors) catch found { return refuse(options, text, found) }
  io.with_stdout(add => add(finished)) catch e {
    return io.report(output_lost, "brackets: the output is incomplete: {e}")
  }

  0
}
