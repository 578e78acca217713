// Reads the input into rows of text.
import csv

pub table Format | separator: csv.Separator | quotes: csv.QuoteMode {
  csv            | ','                      | :allow_stray
  tsv            | '\t'                     | :off
}

// The headings, and then the rows below them.
pub type Rows = List<List<Text>> where not it.is_empty()

pub data BadInput { message: Text }

pub fn parse(input: [u8], format: Format) -> Rows {
  claim if succeeds {
    every row in result { row.size == result[0].size }
  }

  text = input.utf8()
    else fail BadInput { message: "line {first_bad_line(input, format)}: it isn't UTF-8" }
  strict = strict_csv(text, format)
  var reader = csv.reader(strict, format.separator), rows = List<List<Text>>()
  while (reader.next() catch e { fail BadInput { message: "line {e.line}: {cause(e.kind)}" } }) {
    if rows.first() is some(headings) and reader.row.size != headings.size {
      counts = "{reader.row.size.with_noun("cell", "cells")}, but the headings have {headings.size}"
      fail BadInput { message: "line {reader.line}: it has {counts}" }
    }

    rows.push(reader.row)
  }

  if rows.is_empty() {
    fail BadInput { message: "the input is empty, so it has no headings" }
  }

  rows
}

// Every line of the result but the last ends in LF, whatever it ended in before.
fn strict_csv(text: Str, format: Format) -> Text {
  csv.repair(text, format.separator, csv.Leniency { quotes: format.quotes, allow_lone_cr: true })
}

// `strict_csv` mends every other quote in an unquoted cell, so the reader's words would mislead.
fn cause(kind: csv.ErrorKind) -> Text {
  if kind is :bare_quote {
    "a space comes before a cell's opening quote"
  } else {
    "{kind.message()}"
  }
}

fn first_bad_line(input: [u8], format: Format) -> Int {
  at = input.find_invalid_utf8() else panic("the input isn't UTF-8")
  strict_csv(input[..=at].utf8_lossy(), format).count("\n") + 1
}
