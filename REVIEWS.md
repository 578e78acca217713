# Reviews

## 2027-01-07, of ddb35d8
**I found no bug.**

### What I tried
- 12,000 random CSV and TSV tables of marks, controls, emoji, jamo, no-break characters and numbers, with random `--min`, `--max`, `--priority` and `--number`, under both policies. By my own code, every line had the same width and fitted, and no text was lost. None panicked, and the width that a refusal asked for was always just enough.
- Reading: byte-order marks, stray and unclosed quotes, mixed line endings, a file cut short, a link, and the program's own output.
- Options: caps of 1 and 65535, repeated and empty headings, a `--min` above its `--max`, and control characters in values. Terminals of 0, 12 and 200 cells, and closed or full streams.
- Size: nearly every code point, runs of 500,000 marks, joiners or quotes, and 45 MB at a width of 65535. Each took under 10 seconds, but for one that I stopped after a minute, whose cap made the table itself many gigabytes.
- Height: 84 tables of 6 to 20 columns, against a search of my own. See 2 below.

### For the owner to decide
The rules allow each of these, or name it as a gap, but each could hurt a user.

1. **A cap can cut a word that would have fitted under it.** `printf 'id,note\n1,taro.yamada@example.jp is late\n' | lineup -w 200 --max note=25` makes the column 15 wide, and prints `taro.yamada@exa` above `mple.jp is late`. At 22, the address would be whole, in the same two lines. A column is only widened to save a line, so a narrow screen does the same, but here the cap and the screen both have room. Should spare width go to keeping words whole?
2. **A table of ten rows can be taller than it has to be,** though NOTES.md says that only of "a very large table". This one has 66 lines at `-w 210`, and 67 on the wider screen of `-w 215`:
   ```python
   print(",".join(f"c{c}" for c in range(16)))
   for r in range(10):
       print(",".join("word " * ((r*r + 3*c*c + r*c) % 13) + "word" for c in range(16)))
   ```
   I could shorten 23 of my 84 tables, by under 4% each. All of those had ten or more columns that wrap, or eight and 1,000 rows. Is that close enough? If so, NOTES.md should say so.
3. **Rows can be joined or split at a lone CR, with no note,** in a table with one column. `printf 'amount\n1\r200\r300\r' | lineup -n amount`, which is a heading put on top of an old Mac's file, prints the one number `1 200 300`. And `printf 'a\rb\n1\n' | lineup` makes a row of `b`, as README.md says. Should a lone CR outside quotes get a note when the first line's ending is mixed with others?
4. **A table with one column loses its empty rows, with no note,** since they're blank lines. `printf 'name\nAnn\n\nBo\n' | lineup` has two rows, so what `cut -f2` gives may no longer match its source row for row. Should they be kept there?
5. **A column goes over a cap that's too small, with no note,** which is NOTES.md's open question. One cell decides it for every row: a single family emoji makes a column with `--max a=1` eight wide, and the other rows then wrap at eight.
