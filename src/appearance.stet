// What a cell's text has to look like, as README.md's policy says. Only claims use this.
import ./ruler { Kind, Ruler }

// A character as a reader sees it, without the places where a line may be wrapped.
pub spec type Shape = plain(code: Int, width: Int) | mark(code: Int, width: Int) | line_break

pub spec fn appearance(text: [Char], ruler: Ruler) -> [Shape] {
  last = text.last() else return []
  before = text[..text.size - 1]
  appearance(before, ruler)
    + shapes_for(last, ruler, ends_in_base(before, ruler), before.last() == '\r')
}

pub spec fn shapes_for(char: Char, ruler: Ruler, follows_base: Bool, follows_cr: Bool) -> [Shape] {
  match ruler.kind(char) {
    :space => [:plain(' ', 1)]
    :line_break => if char == '\n' and follows_cr { [] } else { [:line_break] }
    :control => escape(Int(char))
    :mark if follows_base => [:mark(Int(char), ruler.width(char))]
    :mark => [:plain(0x25cc, ruler.width('◌')), :mark(Int(char), ruler.width(char))]
    else => [:plain(Int(char), ruler.width(char))]
  }
}

// Whether a mark that came next would have a base. A space is one only if the mark is right on it.
pub spec fn ends_in_base(text: [Char], ruler: Ruler) -> Bool {
  last = text.last() else return false
  before = text[..text.size - 1]
  match ruler.kind(last) {
    :line_break | :control => false
    :invisible => ends_in_non_blank(before, ruler) and ends_in_base(before, ruler)
    else => true
  }
}

pub spec fn ends_in_non_blank(text: [Char], ruler: Ruler) -> Bool {
  text.last() is some(last) and ruler.kind(last) is not :space | :line_break
}

pub spec fn escape(code: Int) -> [Shape] {
  if code < 256 {
    [:plain('\\', 1), :plain('x', 1), digit(code / 16), digit(code)]
  } else {
    [
      :plain('\\', 1),
      :plain('u', 1),
      digit(code / 4096),
      digit(code / 256),
      digit(code / 16),
      digit(code),
    ]
  }
}

// A number's last hexadecimal digit.
spec fn digit(number: Int) -> Shape {
  value = number % 16
  :plain(if value < 10 { '0' + value } else { 'a' + value - 10 }, 1)
}
