import ./glyph { text_of }
import ./ruler { Ambiguous }
import ./samples { Fragment, cell_of, text_from }
import ./wrapping { wrap }

fn number_in(text: Str, decimal: DecimalMark = :point, ambiguous: Ambiguous = :narrow) -> Number? {
  Number.read(text, decimal, Ruler.new(Set.of(text.char_list()), ambiguous))
}

// Shows a number as it's printed, with | at the end of its whole part.
fn outline(text: Str, decimal: DecimalMark = :point) -> Text? {
  number = try number_in(text, decimal)
  glyphs = number.text.glyphs[..]
  "{text_of(glyphs[..number.whole_end])}|{text_of(glyphs[number.whole_end..])}"
}

test "a number has a lead, a whole part, a fraction and a unit" {
  expect outline("7") == "7|"
  expect outline("(1'200.125)") == "(1'200|.125)"
  expect outline("CHF 7 km/h") == "CHF 7| km/h"
  expect outline("1,2 3\t4\u{a0}5\u{202f}6789") == "1,2 3 4\u{a0}5\u{202f}6789|"
}

test "dates, versions, words and loose separators aren't numbers" {
  text = each("", " ", ".", "2027-01-04", "1.2.3", "n/a", "1,,2", "1, 2", "1,.5", "1.234 5")
  expect outline(text) is none
}

test "U+2019 is a separator, as a straight quote is" {
  expect outline("1’234'567.50") == "1’234'567|.50"
  expect outline("1’234,5’", :comma) == "1’234|,5’"
  expect outline(each("1’’2", "1’.5", "1.2’3")) is none
}

test "one exponent may follow the whole part or the fraction, and a unit may follow it" {
  expect outline("1e5") == "1|e5"
  expect outline("-1,200.5E-07 km/h") == "-1,200|.5E-07 km/h"
  expect outline(".5e+٣") == "|.5e+٣"
  expect outline("1,5e123456", :comma) == "1|,5e123456"
  expect outline("e5e+") == "e5|e+"
  expect outline(each("1e2e3", "1.e3", "1 e3", "1,e3", "1e 3", "1e+-3", "1e2.5", "1e2,000")) is none
  expect outline(each("1e−3", "1ｅ3", "1e3uvwxyz")) is none
}

test "a decimal mark only begins a fraction if a digit is right after it" {
  expect outline(".5") == "|.5"
  expect outline("-..5") == "-.|.5"
  expect outline("Rs. 5.") == "Rs. 5|."
  expect outline(",5") == ",5|"
  expect outline(".5.5") is none and outline(".5,000") is none
}

test "the point of an abbreviation begins a fraction too, unless a space follows it" {
  expect outline("Rs.500") == "Rs|.500" and outline("Rs.1,200") is none
  expect outline("Rs. 500") == "Rs. 500|" and outline("Rs. 1,200") == "Rs. 1,200|"
}

test "the decimal mark may be a comma, and either may be fullwidth" {
  expect outline("1.234,5 €", :comma) == "1.234|,5 €"
  expect outline("1,234.50", :comma) is none
  expect outline("１，２．５万円") == "１，２|．５万円"
  expect outline("１．２，５万円", :comma) == "１．２|，５万円"
}

test "the decimal digits of any script count, and no other numerals do" {
  expect outline("١٢.३𝟜") == "١٢|.३𝟜"
  expect outline("½5m²") == "½5|m²"
  expect outline(each("²", "五", "Ⅷ", "\x07")) is none
}

test "a lead and a unit have up to five characters of the input" {
  expect outline("abcde.5vwxyz") == "abcde|.5vwxyz"
  expect outline("\x01\x02abc5\u{202e}wxyz") == `\x01\x02abc5|\u202ewxyz`
  expect outline("\u{301}abcd5") == "◌\u{301}abcd5|"
  expect outline(each("abcdef5", "abcdef.5", "5uvwxyz", "abcde\u{301}5", "5vwxyz\u{200b}")) is none
}

test "spaces at the ends and one final line break are left out" {
  line_break = each("", "\n", "\r", "\r\n", "\u{2028}")
  expect outline("  \t   5      {line_break}\t ") == "5|"
  expect outline(each("\n5", "5\n\n", "5\n\r", "5\r \n", "5\n%", "1\n2")) is none
}

test "a space that has a mark on it is shown, and counts" {
  expect outline("  \u{301}abc5 \u{301}") == " \u{301}abc5| \u{301}"
  expect outline(" \u{301}abcd5") is none
}

test "a number is measured as it's printed" {
  number = number_in("±\x07１.5°C", ambiguous: :wide) else panic("it's a number")
  expect number.head_width() == 8 and number.tail_width() == 5
}

test "a number is all that its cell would show in any other column" (
  lead: [Fragment; 2],
  unit: [Fragment; 3],
) {
  text = "{text_from(lead)}1.5{text_from(unit)}"
  number = number_in(text) else return
  cell = cell_of(text)
  expect wrap(cell, width_of(cell.glyphs)).map(line => "{text_of(line).trim_end()}")
    == [text_of(number.text.glyphs)]
}
