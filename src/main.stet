// lineup [FILE] [--width N] [--ambiguous narrow|wide] …
//
// Prints rows as a table that fits the screen, and then any notes about it on standard error.
import cli
import io
import system
import unix { Terminal }
import ./appearance { appearance }
import ./caps { first_conflict }
import ./cell { Cell }
import ./column { Column, Slot }
import ./drawing
import ./dropping { ScreenWidth }
import ./glyph { is_harmless, shapes_of, text_of }
import ./layout
import ./notes
import ./number_parts { DecimalMark }
import ./numbers { Number, Numbers, reads_as }
import ./preferences { Preference }
import ./rows { Format, Rows }
import ./ruler { Ambiguous, Ruler }

// No control character reaches standard output, apart from the LF that ends each line.
claim before Stdout.write(line) { line.last() == '\n' and is_harmless(line[..line.size - 1]) }
claim never uses Stdout except [Stdout.write, Stdout.flush, cli.read, cli.report]

const default_width = 80

// Fits a table to the screen. Its first row has the headings.
data Options {
  file: cli.FileOrDash?,           // the rows, in UTF-8 (default: standard input)
  format: Format = :csv,           // how the rows are written
  width: ScreenWidth?,             // the screen's width (default: the terminal's, or 80)
  ambiguous: Ambiguous = :narrow,  // whether characters such as é and ° take one cell or two
  // a column's priority (default: 0), of which the lowest is dropped first
  priorities: List<Preference>,
  minimums: List<Preference>,     // a column's least width (default: its longest word, up to 12)
  caps: List<Preference>,         // a column's greatest width (default: none)
  number_headings: List<Text>,    // a column whose numbers are lined up, and never cut
  find_numbers: Bool,             // do the same for every column that's mostly numbers
  decimal: DecimalMark = :point,  // the decimal mark in those columns
}
  where minimums.all(minimum => ScreenWidth.of(minimum.value) is not none),
    "--min has to be from 1 to 65535",
    caps.all(cap => ScreenWidth.of(cap.value) is not none), "--max has to be from 1 to 65535"

Options is cli.Cli {
  file as "FILE",
  format as "--format",
  width as "-w --width N",
  ambiguous as "--ambiguous",
  priorities as "-p --priority HEADING=N",
  minimums as "-m --min HEADING=N",
  caps as "--max HEADING=N",
  number_headings as "-n --number HEADING",
  decimal as "--decimal"
}

fn terminal_width() -> ScreenWidth? {
  if not Terminal.is_terminal(:output) { return none }
  :ok(columns, _) = Terminal.size(:output) else return none
  ScreenWidth.of(columns)
}

fn chars_in(table_rows: Rows) -> Set<Char> {
  var chars = Set<Char>()
  for row in table_rows {
    for text in row {
      for char in text.chars { _ = chars.add(char) }
    }
  }

  chars
}

// Whether each cell has the text from its own row and column of the input.
spec fn hold_texts(columns: [Column], texts: Rows, ruler: Ruler) -> Bool {
  every column in columns { column.cells.size == texts.size } and every row, cells in texts {
    cells.size == columns.size and every at, text in cells {
      shapes_of(columns[at].cells[row].glyphs) == appearance(text.chars.remaining(), ruler)
    }
  }
}

// Whether each number column has just the numbers that its rows have, below the heading.
spec fn hold_numbers(columns: [Column], texts: Rows, decimal: DecimalMark, ruler: Ruler) -> Bool {
  every at, column in columns {
    if column.numbers is some(numbers) { are_numbers_in(numbers, texts, at, decimal, ruler) }
  }
}

spec fn are_numbers_in(
  numbers: Numbers,
  texts: Rows,
  column: Int,
  decimal: DecimalMark,
  ruler: Ruler,
) -> Bool {
  numbers.by_row.size == texts.size and numbers.by_row[0] is none and every row in 1..texts.size {
    texts[row].get(column) is some(text) and reads_as(text, numbers.by_row[row], decimal, ruler)
  }
}

fn columns_of(texts: Rows, ruler: Ruler, options: Options) -> List<Column> {
  proved require every row in texts { row.size == texts[0].size }
  claim if succeeds { hold_texts(result, texts, ruler) }
  claim if succeeds { hold_numbers(result, texts, options.decimal, ruler) }

  priorities = preferences.for_columns(options.priorities, texts[0])
  minimums = preferences.for_columns(options.minimums, texts[0])
  caps = preferences.for_columns(options.caps, texts[0])
  named = preferences.named_columns(options.number_headings, texts[0])
  List.filled_by(texts[0].size, at => {
    cells = texts.map(row => Cell.new(row[at], ruler))
    var numbers: Numbers? = none
    if named.has(at) or options.find_numbers {
      found = numbers_in(texts, at, options.decimal, ruler)
      if named.has(at) or found.are_most_of(cells) { numbers = found }
    }

    Column { cells, priority: priorities[at] else 0, minimum: minimums[at], cap: caps[at], numbers }
  })
}

// A heading is never a number.
fn numbers_in(texts: Rows, column: Size, decimal: DecimalMark, ruler: Ruler) -> Numbers {
  claim are_numbers_in(result, texts, column, decimal, ruler)

  Numbers.new(List.filled_by(texts.size, row => {
    if row == 0 { none } else { Number.read(texts[row][column], decimal, ruler) }
  }))
}

// A column that was asked to be wider than its cap, as a note would name it.
data MinAboveMax { label: Text }

spec fn was_laid_out(columns: [Column], slots: [Slot]) -> Bool {
  any layout.lay_out(laid_out, _) returned chosen { laid_out == columns and chosen == slots }
}

fn print_notes(lines: [Text]) {
  claim io.print_error.calls.size == lines.size

  for line in lines { io.print_error("lineup: {line}") }
}

fn run(options: Options) {
  // One table is drawn. It has the rows that were read, laid out for the width that was asked for.
  claim if succeeds { drawing.draw.calls.size == 1 and drawing.draw returned _ }
  claim before drawing.draw(columns, slots, _) { was_laid_out(columns, slots) }
  claim before layout.lay_out(columns, screen) {
    (options.width is none or options.width == screen)
      and last rows.parse returned texts
      and last Ruler.new returned ruler
      and ruler.ambiguous == options.ambiguous
      and hold_texts(columns, texts, ruler)
      and hold_numbers(columns, texts, options.decimal, ruler)
  }

  // What's written is each line that's drawn, and nothing else.
  claim before Stdout.write(bytes) { last text_of returned text and bytes == text.bytes + ['\n'] }
  claim before Stdout.write(_) { Stdout.write.calls.size == drawing.print_line.calls.size }
  claim if succeeds { Stdout.write.calls.size == drawing.print_line.calls.size }

  // The notes are about that same table.
  claim before notes.dropped_columns(columns, slots) { was_laid_out(columns, slots) }
  claim before notes.doubts(texts, columns, slots, ruler) {
    was_laid_out(columns, slots)
      and any rows.parse returned parsed { parsed == texts }
      and any Ruler.new returned made { made == ruler }
  }

  claim before notes.non_numbers(columns, slots) { was_laid_out(columns, slots) }

  // They're given once, and nobody who reads the table through a pipe can cut them off.
  claim if succeeds { print_notes.calls.size == 1 }
  claim before print_notes(lines) {
    last notes.dropped_columns returned dropped
      and last notes.doubts returned doubts
      and last notes.non_numbers returned non_numbers
      and lines == dropped + doubts + non_numbers
  }

  claim before Stdout.write(_) {
    print_notes returned _ or Terminal.is_terminal(:output) returned true
  }

  screen = options.width else terminal_width() else default_width
  texts = rows.parse(io.reader_or_stdin(options.file?.path()).read_all(), options.format)
  ruler = Ruler.new(chars_in(texts), options.ambiguous)
  columns = columns_of(texts, ruler, options)
  if first_conflict(columns) is some(at) { fail MinAboveMax { label: notes.label(columns, at) } }

  slots = layout.lay_out(columns, screen)
  table_notes = notes.dropped_columns(columns, slots)
    + notes.doubts(texts, columns, slots, ruler)
    + notes.non_numbers(columns, slots)

  // On a screen, the table would scroll the notes out of sight. Elsewhere they can't wait for it,
  // since a reader that stops early, as `head` does, ends the command.
  is_on_screen = Terminal.is_terminal(:output)
  if not is_on_screen { print_notes(table_notes) }
  io.with_stdout(print => drawing.draw(columns, slots, print))
  if is_on_screen { print_notes(table_notes) }
}

fn report(exit_code: u8, message: Str) -> u8 {
  io.report(exit_code, "lineup: {system.unquoted_line(message)}")
}

fn main() -> u8 {
  options = cli.read<Options>("lineup") catch e { return cli.report(e) }
  run(options) catch failure {
    return match failure {
      rows.BadInput(bad) => report(1, bad.message)
      layout.TooNarrow(narrow) =>
        report(1, "the most important column needs a width of {narrow.needed}")
      preferences.UnknownHeading(unknown) => report(2, "no column is headed \"{unknown.heading}\"")
      MinAboveMax(conflict) => report(2, "--min is above --max for {conflict.label}")
      io.Error(error) => report(2, "{error}")
    }
  }

  0
}
