// Reads a number's parts in order: its lead, whole part, fraction, exponent and unit.
import ./number_grammar {
  has_ends, has_parts, is_exponent, is_fraction, is_number, is_numeral, is_whole_part,
}
import ./ruler { Ruler }

const longest_lead = 5
const longest_unit = 5

// Whichever of . and , isn't the decimal mark may separate the digits of a whole part.
pub table DecimalMark | char: Char | separator: Char {
  point               | '.'        | ','
  comma               | ','        | '.'
}

// Returns how many characters the lead and the whole part have, or none if it isn't a number.
pub fn whole_part_end(chars: [Char], decimal: DecimalMark, ruler: Ruler) -> Size? {
  claim if result is some(end) { is_number(chars, end, decimal, ruler) }
  claim every end in 0..=chars.size {
    if is_number(chars, end, decimal, ruler) { result == end }
  }

  lead_end = try after_lead(chars, decimal, ruler)
  whole_end = after_whole_part(chars, lead_end, decimal, ruler)
  fraction_end = after_fraction(chars, whole_end, decimal, ruler)
  exponent_end = after_exponent(chars, fraction_end, ruler)
  prove has_parts(chars, lead_end, whole_end, fraction_end, exponent_end, decimal, ruler)

  // Each part took all that it could, and a unit has no digits, so there's no other way to read it.
  prove every start in 0..=chars.size {
    every stop in 0..=chars.size {
      every end in 0..=chars.size {
        if has_ends(chars, start, stop, decimal, ruler)
            and is_numeral(chars, start, end, stop, decimal, ruler) {
          start == lead_end and end == whole_end and stop == exponent_end
        }
      }
    }
  }

  if not is_unit(chars[exponent_end..], ruler) { return none }
  if chars.any(char => ruler.measure(char).kind is :line_break) { return none }
  whole_end
}

// The lead ends at the first digit, or at a decimal mark that's right before it.
fn after_lead(chars: [Char], decimal: DecimalMark, ruler: Ruler) -> Size? {
  digit = try chars.find_where(char => ruler.measure(char).is_digit)
  end = if digit > 0 and is_decimal_mark(chars[digit - 1], decimal) { digit - 1 } else { digit }
  if end <= longest_lead { end } else { none }
}

// This and the next two return `start` if the number doesn't have that part.
fn after_whole_part(chars: [Char], start: Size, decimal: DecimalMark, ruler: Ruler) -> Size {
  proved require start <= chars.size
  claim is_whole_part(chars, start, result, decimal, ruler)
  claim every end in result + 1..=chars.size {
    not is_whole_part(chars, start, end, decimal, ruler)
  }

  claim result == chars.size or not ruler.is_digit(chars[result])

  var end = after_digits(chars, start, ruler)
  while start < end < chars.size and is_separator(chars[end], decimal) {
    invariant is_whole_part(chars, start, end, decimal, ruler)

    group_end = after_digits(chars, end + 1, ruler)
    if group_end == end + 1 { break }
    end = group_end
  }

  end
}

fn after_fraction(chars: [Char], start: Size, decimal: DecimalMark, ruler: Ruler) -> Size {
  proved require start <= chars.size and (start == chars.size or not ruler.is_digit(chars[start]))
  claim result == start or is_fraction(chars, start, result, decimal, ruler)
  claim every end in result + 1..=chars.size { not is_fraction(chars, start, end, decimal, ruler) }
  claim result == chars.size or not ruler.is_digit(chars[result])

  if not (start < chars.size and is_decimal_mark(chars[start], decimal)) { return start }
  end = after_digits(chars, start + 1, ruler)
  if end > start + 1 { end } else { start }
}

fn after_exponent(chars: [Char], start: Size, ruler: Ruler) -> Size {
  proved require start <= chars.size and (start == chars.size or not ruler.is_digit(chars[start]))
  claim result == start or is_exponent(chars, start, result, ruler)
  claim every end in result + 1..=chars.size { not is_exponent(chars, start, end, ruler) }

  if chars.get(start) is not some('e' | 'E') { return start }
  has_sign = chars.get(start + 1) is some('+' | '-') and has_digit_at(chars, start + 2, ruler)
  first_digit = if has_sign { start + 2 } else { start + 1 }
  end = after_digits(chars, first_digit, ruler)
  if end > first_digit { end } else { start }
}

fn is_unit(chars: [Char], ruler: Ruler) -> Bool {
  chars.size <= longest_unit and not chars.any(char => ruler.measure(char).is_digit)
}

fn after_digits(chars: [Char], start: Size, ruler: Ruler) -> Size {
  proved require start <= chars.size
  claim start <= result <= chars.size and every at in start..result { ruler.is_digit(chars[at]) }
  claim result == chars.size or not ruler.is_digit(chars[result])

  var end = start
  while has_digit_at(chars, end, ruler) { end += 1 }
  end
}

fn has_digit_at(chars: [Char], at: Int, ruler: Ruler) -> Bool {
  chars.get(at) is some(char) and ruler.measure(char).is_digit
}

fn is_decimal_mark(char: Char, decimal: DecimalMark) -> Bool { narrow_form(char) == decimal.char }

fn is_separator(char: Char, decimal: DecimalMark) -> Bool {
  narrow_form(char) == decimal.separator or char is '\'' | '’' | ' ' | '\t' | '\u{a0}' | '\u{202f}'
}

table narrow_form(char: Char) -> Char {
  '．' => '.'
  '，' => ','
  else => char
}
