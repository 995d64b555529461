// Finds the brackets in a recipe's text, and the words that belong to each.
import unicode
import ./mistake { Mistake, Place, Problem }

// Some words, one space apart, and the place where they begin.
pub data Phrase { place: Place, text: Text }

// What's written to the right of a bracket, less its leaders.
pub data Label {
  text: Text = "",         // This has a line for each of the bracket's lines that has words.
  dashes: List<Int> = [],  // These are the positions in `text` where a lone dash was left out.
  start: Place? = none,    // This is where its first word is.
  last_line: Int = 0,
}

pub data Bracket {
  top: Place,
  bottom: Int,  // This is the last line that it covers.
  label: Label = Label {},
}

pub data Drawing {
  margin: List<Phrase> = [],     // This is what's written left of all the brackets on its line.
  brackets: List<Bracket> = [],  // These are in order of their tops.
}

type Mark = top | side | bottom | single

table mark_for(word: Str) -> Mark? {
  `\` or "┐" or "╮"        => :top
  "|" or "│" or "├" or "┤" => :side
  "/" or "┘" or "╯"        => :bottom
  "]"                      => :single
  else                     => none
}

// Dashes may lead the eye to a bracket, and mean nothing.
fn without_leaders(word: Str) -> Str { unicode.trim_where(word, c => c is '-' | '─') }

fn is_not_leader(word: Phrase) -> Bool { not without_leaders(word.text).is_empty() }

fn is_lone_dash(word: Phrase) -> Bool { word.text is "-" | "─" }

// Says whether a word has a mark stuck to it, as "butter]" does.
fn hides_mark(word: Str) -> Bool { word.char_list().any(c => c is '\\' | '|' | '│'..='╿') }

// A mark and the words that follow it, up to the next mark. A line's first cell has no mark.
data Cell { place: Place, mark: Mark?, words: List<Phrase> = [] }

// Returns the leaders that the cell begins with, the words between, and the leaders that end it.
fn Cell.split_leaders(self) -> ([Phrase], Phrase?, [Phrase]) {
  first = @words.find_where(is_not_leader) else return (@words, none, [])
  last = @words.find_last_where(is_not_leader) else return (@words, none, [])
  text = @words[first..last + 1].map(word => word.text).join(" ")
  (@words[..first], Phrase { place: @words[first].place, text }, @words[last + 1..])
}

fn split_words(line: Int, text: Str) -> List<Phrase> {
  var words = List<Phrase>(), rest = text, column = 1
  loop {
    (gap, from_word) = unicode.split_prefix_where(rest, c => c.is_space())
    (word, after) = unicode.split_prefix_where(from_word, c => not c.is_space())
    if word.is_empty() { return words }
    column += unicode.display_width(gap)
    words.push(Phrase { place: Place { line, column }, text: word })
    column += unicode.display_width(word)
    rest = after
  }
}

fn split_cells(line: Int, text: Str) -> List<Cell> {
  var cells = List<Cell>(), cell = Cell { place: Place { line, column: 1 }, mark: none }
  var open_squares = 0  // This lets a name hold a remark [like this one].
  for word in split_words(line, text) {
    if mark_for(without_leaders(word.text)) is some(mark) {
      (leader, _) = unicode.split_prefix_where(word.text, c => c is '-' | '─')
      place = Place { line, column: word.place.column + leader.char_count() }
      cells.push(replace(edit cell, Cell { place, mark }))
      continue
    }

    open_squares += word.text.count("[") - word.text.count("]")
    if open_squares < 0 or hides_mark(word.text) {
      fail Mistake { place: word.place, problem: :crowded_mark }
    }

    cell.words.push(word)
  }

  cells.push(cell)
  cells
}

fn check_characters(line: Int, text: Str) {
  (before, rest) = unicode.split_prefix_where(text, c => not c.is_unsafe_to_print())
  if rest.is_empty() { return }
  fail Mistake {
    place: Place { line, column: unicode.display_width(before) + 1 },
    problem: if rest.starts_with("\t") { :tab } else { :control_character },
  }
}

fn Label.add_line(edit self, cell: Cell) {
  (before, words, after) = cell.split_leaders()
  if before.any(is_lone_dash) { @dashes.push(@text.size) }
  phrase = words else return
  if @start is none { @start = phrase.place } else { @text.add("\n") }
  @text.add(phrase.text)
  @last_line = phrase.place.line
  if after.any(is_lone_dash) { @dashes.push(@text.size) }
}

// `open` maps a column to the position of the bracket that's being drawn there.
fn Drawing.add_cell(edit self, edit open: Map<Int, Size>, cell: Cell) {
  mark = cell.mark else {
    if cell.split_leaders().1 is some(phrase) { @margin.push(phrase) }
    return
  }

  column = cell.place.column
  if mark is :top | :single {
    if open.get(column) is some(above) { fail @brackets[above].left_open() }
    open[column] = @brackets.size
    @brackets.push(Bracket { top: cell.place, bottom: cell.place.line })
  }

  at = open.get(column) else fail Mistake { place: cell.place, problem: :no_top }
  edit bracket = @brackets[at]
  bracket.bottom = cell.place.line
  bracket.label.add_line(cell)
  if mark is :bottom | :single { _ = open.swap_remove(column) }
}

fn Bracket.left_open(self) -> Mistake {
  Mistake { place: Place { line: @bottom, column: @top.column }, problem: :no_bottom }
}

// Returns the words of a line such as "# Toast". "#10 can tomatoes" isn't one, or it would be lost.
pub fn comment(row: Str) -> Str? {
  (hashes, rest) = unicode.split_prefix_where(unicode.trim(row), c => c == '#')
  (gap, words) = unicode.split_prefix_where(rest, c => c.is_space())
  if hashes.is_empty() or (gap.is_empty() and not words.is_empty()) { return none }
  words
}

// Comments are skipped, even in the middle of a bracket.
pub fn read(text: Str) -> Drawing {
  var drawing = Drawing {}, open = Map<Int, Size>()
  for index, row in text.lines() {
    line = index + 1
    check_characters(line, row.trim_end())
    if comment(row) is not none { continue }
    for cell in split_cells(line, row) { drawing.add_cell(edit open, cell) }
    for _, at in open {
      if drawing.brackets[at].bottom < line { fail drawing.brackets[at].left_open() }
    }
  }

  if open.values().first() is some(at) { fail drawing.brackets[at].left_open() }
  drawing
}
