test "CSV may have quotes, a byte-order mark, CR LF and blank lines" {
  expect parse("\u{feff}a,b\r\n\r\n\"x,\ny\",5\" pipe\n,", :csv)
    == [["a", "b"], ["x,\ny", "5\" pipe"], ["", ""]]
}

test "TSV has no quoting" {
  expect parse("a\tb\n\"x\t\"y,z\"\n\t\n", :tsv) == [["a", "b"], ["\"x", "\"y,z\""], ["", ""]]
}

test "pasted control characters are read, and a stray CR doesn't start a row" {
  expect parse("a\n\0\x1b[1m\x0c\nx\ry\n", each(Format.all)) == [["a"], ["\0\x1b[1m\x0c"], ["x y"]]
}

test "the first line's ending decides whether a lone CR ends a line" {
  format = each(Format.all)
  expect parse("a\rb\rc\n", format) == [["a"], ["b"], ["c"]]
  expect parse("a\n\rb\rc\r\r\n", format) == [["a"], ["b c"]]
}

fn refusal(input: [u8]) -> Text {
  _ = parse(input, :csv) catch e { return e.message }
  "none"
}

test "bad input is refused with its line" {
  expect refusal("") == "the input is empty, so it has no headings"
  expect refusal("a,b\n\"1\n\",2\n3\n") == "line 4: it has 1 cell, but the headings have 2"
  expect refusal("a\n1,2\n") == "line 2: it has 2 cells, but the headings have 1"
  expect refusal(concat(["a\nb\ncaf", [0xe9], "\n"])) == "line 3: it isn't UTF-8"
  expect refusal("a\n\"b\n") == "line 2: a quote isn't closed"
}

test "text after a quote is kept, but a quoted cell after a space is refused" {
  expect parse("a\n\"Chef\" knife", :csv) == [["a"], ["\"Chef\" knife"]]
  expect refusal("a,b\n1, \"x\"") == "line 2: a space comes before a cell's opening quote"
  expect parse("a,b\n1,x \"y\"", :csv) == [["a", "b"], ["1", "x \"y\""]]
}

test "a byte that isn't UTF-8 is found in a file from an old Mac" {
  expect refusal(concat(["a\rb\rcaf", [0x8e], "\r"])) == "line 3: it isn't UTF-8"
}

table Ending | text: Str {
  lf         | "\n"
  cr         | "\r"
  cr_lf      | "\r\n"
  cr_cr_lf   | "\r\r\n"
}

table Row   | text: Str {
  blank     | ""
  plain     | "é"
  replaced  | "\u{fffd}"
  stray_cr  | "x\ry"
  stray_lf  | "x\ny"
  quoted_cr | "\"x\ry\""
  quoted_lf | "\"x\ny\""
}

test "every refusal counts lines in the same way" (ending: Ending, rows: List<Row>) {
  above = "a{ending.text}" + rows.map(row => "{row.text}{ending.text}").join("")
  (line, _) = refusal("{above}x,y").cut(':')
  for start in ["", "x", "\"x"] {
    expect refusal(concat([above, start, [0xff], "\ny"])) == "{line}: it isn't UTF-8"
  }
}

// Cells that are read, most of them with a quote that a stricter reader would refuse.
table GoodCell | text: Str {
  plain        | " x"
  inches       | "5\" pipe"
  inner_quotes | "x \"y\""
  brand        | "\"Chef\" knife"
  spaced_brand | " \"Chef\" knife"
  two_lines    | "\"x\ny\""
}

table BadCell  | text: Str       | cause: Str {
  after_space  | " \"x\""        | "a space comes before a cell's opening quote"
  after_tab    | "\t\"x\""       | "a space comes before a cell's opening quote"
  after_both   | " \t \"x,\ny\"" | "a space comes before a cell's opening quote"
  before_text  | "\"x\"\"y\" z"  | "there's text after a cell's closing quote"
  never_closed | "\"x"           | "a quote isn't closed"
}

test "a misplaced quote is refused with its own cause and line" (
  rows: List<[GoodCell; 2]>,
  beside: GoodCell?,
) {
  bad = each(BadCell.all)
  before = "a,b\n"
    + rows.map(row => "{row[0].text},{row[1].text}\n").join("")
    + (beside.map(cell => "{cell.text},") else "")
  expect refusal("{before}{bad.text}\n") == "line {before.count("\n") + 1}: {bad.cause}"
}
