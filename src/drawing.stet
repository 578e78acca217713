// Draws a table. Its frame is ASCII, since the box-drawing characters are of ambiguous width.
import io
import ./alignment { Alignment, Block, block_fits, block_for, fits }
import ./column { Column, Slot, can_wrap, table_width }
import ./glyph { Glyph, frame, space, text_of, total_width, width_of }
import ./numbers { Number }

// Passes the table to `print` a line at a time. Every column has to have the same number of cells.
pub fn draw(columns: [Column], slots: [Slot], print: fn([u8]) fails io.Error) {
  proved require can_wrap(columns, slots)
  claim before print_line(line, _) { width_of(line) == table_width(slots) }

  // Every row is printed once, in order, and any other line is a rule.
  claim before print_row(lines, _) { lines == row_lines(columns, slots, print_row.calls.size) }
  claim if succeeds {
    print_row.calls.size == columns[0].cells.size and print_row never failed
  }

  claim never uses print_line except [print_row, print_rule]

  // A rule only comes at the top, below the headings, or at the bottom.
  claim before print_rule(_, _) {
    print_row.calls.size <= 1 or print_row.calls.size == columns[0].cells.size
  }

  print_rule(slots, print)
  row_count = columns[0].cells.size
  for row in 0..row_count {
    print_row(row_lines(columns, slots, row), print)
    if row == 0 or row == row_count - 1 { print_rule(slots, print) }
  }
}

pub fn print_rule(slots: [Slot], print: fn([u8]) fails io.Error) {
  print_line(rule_line(slots), print)
}

pub fn print_row(lines: [List<Glyph>], print: fn([u8]) fails io.Error) {
  claim before print_line(line, _) { line == lines[print_line.calls.size] }
  claim if succeeds {
    print_line.calls.size == lines.size and print_line never failed
  }

  for line in lines { print_line(line, print) }
}

// All printing goes through here, where the claims above can see it.
pub fn print_line(line: [Glyph], print: fn([u8]) fails io.Error) {
  claim before text_of(glyphs) { glyphs == line }

  print(text_of(line) + "\n")
}

fn rule_line(slots: [Slot]) -> List<Glyph> {
  claim width_of(result) == table_width(slots)

  var line: List<Glyph> = [frame('+')]
  for slot in slots {
    line.grow_by(slot.width + 2, frame('-'))
    line.push(frame('+'))
  }

  line
}

pub fn row_lines(columns: [Column], slots: [Slot], row: Size) -> List<List<Glyph>> {
  proved require can_wrap(columns, slots)
  claim every line in result { width_of(line) == table_width(slots) }
  claim shows_row(result, blocks_in(columns, slots, row), slots)
  claim every at in 0..slots.size { lines_up_number(result[0], columns, slots, row, at) } by {
    number_lines_up(blocks_in(columns, slots, row), columns, slots, row, at)
  }

  blocks = blocks_in(columns, slots, row)
  height = max(blocks.map(block => block.lines.size).max() else 0, 1)
  List.filled_by(height, line_index => row_line(blocks, slots, line_index))
}

pub fn blocks_in(columns: [Column], slots: [Slot], row: Size) -> List<Block> {
  proved require can_wrap(columns, slots)
  claim result.size == slots.size
  claim every at, slot in slots {
    result[at] == block_for(columns[slot.column], row, slot.width)
  }

  slots.map(slot => block_for(columns[slot.column], row, slot.width))
}

// A row is just as tall as its tallest cell, or one line if they're all empty.
pub spec fn shows_row(lines: [List<Glyph>], blocks: [Block], slots: [Slot]) -> Bool {
  every block in blocks { block.lines.size <= lines.size }
    and (lines.size == 1
      or lines.size > 1 and any block in blocks { block.lines.size == lines.size })
    and every line_index, line in lines { line == line_of(blocks, slots, line_index, slots.size) }
}

// Whether the row's number in the slot at `at`, if it has one there, is whole on this line. Where
// its whole part ends on the screen doesn't depend on the row.
spec fn lines_up_number(
  line: [Glyph],
  columns: [Column],
  slots: [Slot],
  row: Int,
  at: Int,
) -> Bool {
  slot = slots.get(at) else return false
  column = columns.get(slot.column) else return false
  if column.numbers is some(numbers) and numbers.by_row.get(row) is some(some(number)) {
    shows_number(line, number, table_width(slots[..at]) + 1 + slot.width - numbers.widest_tail)
  }
}

// Whether the line has all of the number, with its whole part ending `place` cells from the left.
spec fn shows_number(line: [Glyph], number: Number, place: Int) -> Bool {
  any start in 0..=line.size - number.text.glyphs.size {
    line[start..start + number.text.glyphs.size] == number.text.glyphs
      and total_width(line[..start + number.whole_end]) == place
  }
}

// A row's line has that line of each cell, from left to right, and nothing else but the frame.
// This returns it as far as the end of the first `count` columns.
spec fn line_of(blocks: [Block], slots: [Slot], line_index: Int, count: Int) -> [Glyph] {
  border = frame(if line_index == 0 { '|' } else { ':' })
  if not 0 < count <= min(slots.size, blocks.size) { return [border] }
  block = blocks[count - 1]
  text = padded(block.lines.get(line_index) else [], block.alignment, slots[count - 1].width)
  line_of(blocks, slots, line_index, count - 1) + text + [border]
}

spec fn padded(text: [Glyph], alignment: Alignment, width: Int) -> [Glyph] {
  // So the borders are in the same places on every line.
  claim if fits(text, alignment, width) { total_width(result) == width + 2 }

  unused = width - total_width(text)
  before = if alignment is :indented(indent) { indent } else { unused }
  spaces(before + 1) + text + spaces(unused - before + 1)
}

spec fn spaces(count: Int) -> [Glyph] { range_list(0, count).map(_ => space) }

proof fn number_lines_up(blocks: [Block], columns: [Column], slots: [Slot], row: Size, at: Size) {
  require can_wrap(columns, slots) and at < slots.size and blocks.size == slots.size
  require every each_at, block in blocks { block_fits(block, slots[each_at].width) }
  require blocks[at] == block_for(columns[slots[at].column], row, slots[at].width)
  claim lines_up_number(line_of(blocks, slots, 0, slots.size), columns, slots, row, at)

  if columns[slots[at].column].numbers?.by_row.get(row) is some(some(number)) {
    number_is_shown(blocks, slots, at, number, slots.size)
  }
}

proof fn number_is_shown(blocks: [Block], slots: [Slot], at: Int, number: Number, count: Int) {
  require 0 <= at < count <= slots.size and blocks.size == slots.size
  require every each_at, block in blocks { block_fits(block, slots[each_at].width) }
  require blocks[at].lines == [number.text.glyphs[..]]
  claim if blocks[at].alignment is :indented(indent) {
    shows_number(
      line_of(blocks, slots, 0, count),
      number,
      table_width(slots[..at]) + 1 + indent + total_width(number.head()),
    )
  }

  if count > at + 1 {
    number_is_shown(blocks, slots, at, number, count - 1)
  } else if blocks[at].alignment is :indented(indent) {
    width_so_far(blocks, slots, at)
    before = line_of(blocks, slots, 0, at) + spaces(indent + 1)
    line = line_of(blocks, slots, 0, count)
    prove line[before.size..before.size + number.text.glyphs.size] == number.text.glyphs
    prove line[..before.size + number.whole_end] == before + number.head()
  }
}

proof fn width_so_far(blocks: [Block], slots: [Slot], count: Int) {
  require 0 <= count <= slots.size and blocks.size == slots.size
  require every at, block in blocks { block_fits(block, slots[at].width) }
  claim total_width(line_of(blocks, slots, 0, count)) == table_width(slots[..count])

  if count > 0 { width_so_far(blocks, slots, count - 1) }
}

// A row's later lines have : for |, which tells the rows apart without a rule between them.
fn row_line(blocks: [Block], slots: [Slot], line_index: Size) -> List<Glyph> {
  proved require blocks.size == slots.size
  proved require every at, block in blocks { block_fits(block, slots[at].width) }
  claim width_of(result) == table_width(slots)
  claim result == line_of(blocks, slots, line_index, slots.size)

  border = frame(if line_index == 0 { '|' } else { ':' })
  var line: List<Glyph> = [border]
  for at, slot in slots {
    invariant line == line_of(blocks, slots, line_index, at)

    text = blocks[at].lines.get(line_index) else []
    unused = slot.width - width_of(text)
    before = match blocks[at].alignment {
      :indented(indent) => indent
      :right => unused
    }

    line.grow_by(before + 1, space)
    line.extend(text)
    line.grow_by(unused - before + 1, space)
    line.push(border)
  }

  line
}
