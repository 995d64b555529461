// The command: reads a recipe that's drawn as brackets, and prints it as an ordinary one.
import cli
import io
import printf
import ./mistake { Mistake }
import ./page
import ./recipe

const bad_recipe: u8 = 1
const cannot_start: u8 = 2
const output_lost: u8 = 3

// Turns a recipe that's drawn as brackets into a shopping list and timed instructions.
data Options {
  file: cli.FileOrDash?,  // the recipe, or standard input if it's left out
}

Options is cli.Cli { file as "FILE" }

// Says where the mistake is and what it is, and points to it in its line.
fn explain(name: Str, text: Str, found: Mistake) -> Text {
  (line, column) = (found.place.line, found.place.column)
  if found.problem is :no_dish { return "{name}: {found.problem.message}" }
  source = printf.replace_control_chars(text.lines()[line - 1].trim_end())
  "{name}:{line}:{column}: {found.problem.message}\n{source}\n{" ".repeat(column - 1)}^"
}

fn main() -> u8 {
  options = cli.read<Options>("brackets") catch e { return cli.report(e) }
  input = io.reader_or_stdin(options.file?.path()).read_all() catch e {
    return io.report(cannot_start, "brackets: {e}")
  }

  decoded = input.utf8() else return io.report(bad_recipe, "brackets: the recipe isn't UTF-8 text")
  text = decoded.trim_prefix("\u{feff}")
  parsed = recipe.parse(text) catch found {
    io.print_error(explain(options.file?.text() else "-", text, found))
    return bad_recipe
  }

  io.with_stdout(add => add(page.write(parsed))) catch e {
    return io.report(output_lost, "brackets: the output is incomplete: {e}")
  }

  0
}
