// Finds the runs of punctuation that have a blank on one side, and so belong with the other side.
import ./ruler { Measure, Ruler }

// What the text so far ends in. Marks and invisible characters don't end a run.
type Place =
  | blank      // or nothing yet
  | first_run  // one that follows a blank
  | last_run   // one that reaches a blank
  | inner_run
  | text

pub type Punctuation {
  place: Place = :blank,
  pub readonly holds_latest: Bool = false,  // whether that character stays with the one before it
}

pub fn Punctuation.new() -> Punctuation { Punctuation {} }

// `rest` is the text after the character, which is read ahead only once for each run.
pub fn Punctuation.add(edit self, measure: Measure, rest: Str, ruler: Ruler) {
  follows_first_run = @place is :first_run
  @place = match measure.kind {
    :space | :line_break => :blank
    :mark if @place is :blank => :text  // Its base is shown, whether a space or a dotted circle.
    :mark | :invisible => @place
    _ if not measure.is_punctuation => :text
    _ if @place is :blank => :first_run
    _ if @place is :text => if reaches_blank(rest, ruler) { :last_run } else { :inner_run }
    else => @place
  }

  @holds_latest = follows_first_run or @place is :last_run
}

fn reaches_blank(rest: Str, ruler: Ruler) -> Bool {
  for char in rest.chars {
    measure = ruler.measure(char)
    if measure.is_punctuation or measure.kind is :mark | :invisible { continue }
    return measure.kind is :space | :line_break
  }

  true
}
