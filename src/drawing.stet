// Draws a table. Its frame is ASCII, since the box-drawing characters are of ambiguous width.
import io
import ./cell { Glyph, frame, space, text_of, width_of }
import ./layout { Column, Slot, can_wrap, table_width }
import ./wrapping { wrap }

// Passes the table to `print` a line at a time. Every column has to have the same number of cells.
pub fn draw(columns: [Column], slots: [Slot], print: fn([u8]) fails io.Error) {
  proved require can_wrap(columns, slots)
  claim before print_line(line, _) { width_of(line) == table_width(slots) }

  rule = rule_line(slots)
  print_line(rule, print)
  row_count = columns[0].cells.size
  for row in 0..row_count {
    for line in row_lines(columns, slots, row) { print_line(line, print) }
    if row == 0 or row == row_count - 1 { print_line(rule, print) }
  }
}

// All printing goes through here, where the claim above can see it.
pub fn print_line(line: [Glyph], print: fn([u8]) fails io.Error) { print(text_of(line) + "\n") }

fn rule_line(slots: [Slot]) -> List<Glyph> {
  claim width_of(result) == table_width(slots)

  var line: List<Glyph> = [frame('+')]
  for slot in slots {
    line.grow_by(slot.width + 2, frame('-'))
    line.push(frame('+'))
  }

  line
}

fn row_lines(columns: [Column], slots: [Slot], row: Size) -> List<List<Glyph>> {
  proved require can_wrap(columns, slots)
  claim every line in result { width_of(line) == table_width(slots) }

  cells = slots.map(slot => wrap(columns[slot.column].cells[row], slot.width))
  height = max(cells.map(lines => lines.size).max() else 0, 1)
  List.filled_by(height, number => row_line(cells, slots, number))
}

// A row's later lines have : for |, which tells the rows apart without a rule between them.
fn row_line(cells: [List<[Glyph]>], slots: [Slot], number: Size) -> List<Glyph> {
  proved require cells.size == slots.size
  proved require every at, lines in cells {
    every text in lines { width_of(text) <= slots[at].width }
  }

  claim width_of(result) == table_width(slots)

  border = frame(if number == 0 { '|' } else { ':' })
  var line: List<Glyph> = [border]
  for at, slot in slots {
    text = cells[at].get(number) else []
    line.push(space)
    line.extend(text)
    line.grow_by(slot.width - width_of(text) + 1, space)
    line.push(border)
  }

  line
}
