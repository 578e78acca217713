// What counts as a number, as README.md says. Only claims use this.
import ./number_parts { DecimalMark }
import ./ruler { Ruler }

// A cell's text, without what isn't shown at its ends.
pub spec fn shown_part(text: [Char], ruler: Ruler) -> [Char] {
  before_break = end_trimmed(start_trimmed(text, ruler), ruler)
  end_trimmed(break_trimmed(before_break, ruler), ruler)
}

pub spec fn start_trimmed(text: [Char], ruler: Ruler) -> [Char] {
  first = text.first() else return []
  has_combining_mark = text.size > 1 and ruler.kind(text[1]) is :mark
  if ruler.kind(first) is :space and not has_combining_mark {
    start_trimmed(text[1..], ruler)
  } else {
    text
  }
}

pub spec fn end_trimmed(text: [Char], ruler: Ruler) -> [Char] {
  last = text.last() else return []
  if ruler.kind(last) is :space { end_trimmed(text[..text.size - 1], ruler) } else { text }
}

spec fn break_trimmed(text: [Char], ruler: Ruler) -> [Char] {
  last = text.last() else return []
  if ruler.kind(last) is not :line_break { return text }
  before = text[..text.size - 1]
  if last == '\n' and before.last() == '\r' { before[..before.size - 1] } else { before }
}

// Whether the text is a number whose lead and whole part have `whole_end` characters.
pub spec fn is_number(text: [Char], whole_end: Int, decimal: DecimalMark, ruler: Ruler) -> Bool {
  any lead_end in 0..=5 {
    any unit_start in text.size - 5..=text.size {
      has_ends(text, lead_end, unit_start, decimal, ruler)
        and is_numeral(text, lead_end, whole_end, unit_start, decimal, ruler)
    }
  }
}

pub spec fn has_ends(
  text: [Char],
  lead_end: Int,
  unit_start: Int,
  decimal: DecimalMark,
  ruler: Ruler,
) -> Bool {
  0 <= lead_end < unit_start <= text.size
    and every char in text { ruler.kind(char) is not :line_break }
    and every at in 0..lead_end { not ruler.is_digit(text[at]) }
    and every at in unit_start..text.size { not ruler.is_digit(text[at]) }
    and not (0 < lead_end
      and is_decimal_mark(text[lead_end - 1], decimal)
      and ruler.is_digit(text[lead_end]))
}

// What's between the lead and the unit.
pub spec fn is_numeral(
  text: [Char],
  start: Int,
  whole_end: Int,
  end: Int,
  decimal: DecimalMark,
  ruler: Ruler,
) -> Bool {
  claim if result {
    0 <= start < end <= text.size
      and ruler.is_digit(text[end - 1])
      and (ruler.is_digit(text[start])
        or start + 1 < end
          and is_decimal_mark(text[start], decimal)
          and ruler.is_digit(text[start + 1]))
  }

  any fraction_end in whole_end..=end {
    has_parts(text, start, whole_end, fraction_end, end, decimal, ruler)
  }
}

pub spec fn has_parts(
  text: [Char],
  start: Int,
  whole_end: Int,
  fraction_end: Int,
  end: Int,
  decimal: DecimalMark,
  ruler: Ruler,
) -> Bool {
  0 <= start <= whole_end <= fraction_end <= end <= text.size
    and start < fraction_end
    and is_whole_part(text, start, whole_end, decimal, ruler)
    and (whole_end == fraction_end or is_fraction(text, whole_end, fraction_end, decimal, ruler))
    and (fraction_end == end or is_exponent(text, fraction_end, end, ruler))
}

pub spec fn is_whole_part(
  text: [Char],
  start: Int,
  end: Int,
  decimal: DecimalMark,
  ruler: Ruler,
) -> Bool {
  0 <= start <= end <= text.size and every at in start..end {
    ruler.is_digit(text[at])
      or start < at < end - 1
        and is_separator(text[at], decimal)
        and ruler.is_digit(text[at - 1])
        and ruler.is_digit(text[at + 1])
  }
}

pub spec fn is_fraction(
  text: [Char],
  start: Int,
  end: Int,
  decimal: DecimalMark,
  ruler: Ruler,
) -> Bool {
  0 <= start < end - 1 < text.size
    and is_decimal_mark(text[start], decimal)
    and not ruler.is_digit(text[start])
    and every at in start + 1..end { ruler.is_digit(text[at]) }
}

pub spec fn is_exponent(text: [Char], start: Int, end: Int, ruler: Ruler) -> Bool {
  0 <= start < end - 1 < text.size
    and text[start] is 'e' | 'E'
    and not ruler.is_digit(text[start])
    and (ruler.is_digit(text[start + 1]) or text[start + 1] is '+' | '-' and start + 2 < end)
    and every at in start + 2..end { ruler.is_digit(text[at]) }
}

spec fn is_decimal_mark(char: Char, decimal: DecimalMark) -> Bool {
  if decimal is :point { char is '.' | '．' } else { char is ',' | '，' }
}

spec fn is_separator(char: Char, decimal: DecimalMark) -> Bool {
  char is '.' | '．' | ',' | '，' | '\'' | '’' | ' ' | '\t' | '\u{a0}' | '\u{202f}'
    and not is_decimal_mark(char, decimal)
}
