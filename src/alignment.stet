// Places a cell's lines between the sides of its column.
import ./column { Column, has_room }
import ./glyph { Glyph, total_width }
import ./wrapping { wrap }

pub type Alignment = indented(Size) | right

// A cell as it's printed.
pub data Block { lines: List<[Glyph]>, alignment: Alignment }

pub spec fn fits(line: [Glyph], alignment: Alignment, width: Int) -> Bool {
  total_width(line) + (if alignment is :indented(indent) { indent } else { 0 }) <= width
}

// The empty line is for where another cell of the row is taller.
pub spec fn block_fits(block: Block, width: Int) -> Bool {
  fits([], block.alignment, width)
    and every line in block.lines { fits(line, block.alignment, width) }
}

// Whether each line has lost the blanks at its end, and nothing else.
spec fn are_trimmed(trimmed: [[Glyph]], lines: [[Glyph]]) -> Bool {
  trimmed.size == lines.size and every at, line in lines { is_trimmed(trimmed[at], line) }
}

spec fn is_trimmed(trimmed: [Glyph], line: [Glyph]) -> Bool {
  trimmed.size <= line.size
    and trimmed == line[..trimmed.size]
    and every at in trimmed.size..line.size { line[at].role.is_blank }
    and if trimmed.last() is some(last) { not last.role.is_blank }
}

pub fn block_for(column: Column, row: Size, width: Size) -> Block {
  proved require has_room(column, width)
  claim block_fits(result, width)
  claim if column.numbers is none {
    result.lines == wrap(column.cells[row], width) and result.alignment is :indented(0)
  }

  // A number is on one line, and its whole part ends at a place that's the same for every row.
  claim if column.numbers is some(numbers) and numbers.by_row[row] is some(number) {
    result.lines == [number.text.glyphs[..]]
      and result.alignment is :indented(indent)
      and indent + total_width(number.head()) == width - numbers.widest_tail
  }

  claim if column.numbers is some(numbers) and numbers.by_row[row] is none {
    result.alignment is :right and are_trimmed(result.lines, wrap(column.cells[row], width))
  }

  numbers = column.numbers
    else return Block { lines: wrap(column.cells[row], width), alignment: :indented(0) }
  if numbers.by_row[row] is some(number) {
    indent = width - numbers.widest_tail - number.head_width()
    return Block { lines: [number.text.glyphs[..]], alignment: :indented(indent) }
  }

  lines = wrap(column.cells[row], width)
  Block { lines: lines.map(line => without_final_blanks(line)), alignment: :right }
}

fn without_final_blanks(line: [Glyph]) -> [Glyph] {
  claim is_trimmed(result, line) and total_width(result) <= total_width(line)

  last = line.find_last_where(glyph => not glyph.role.is_blank) else return []
  line[..last + 1]
}
