# Reviews

## 2027-01-07, of ddb35d8
**I found no bug.**

### What I tried
- 12,000 random CSV and TSV tables of marks, controls, emoji, jamo, no-break characters and numbers, with random `--min`, `--max`, `--priority` and `--number`, under both policies. By my own code, every line had the same width and fitted, and no text was lost. None panicked, and the width that a refusal asked for was always just enough.
- Reading: byte-order marks, stray and unclosed quotes, mixed line endings, a file cut short, a link, and the program's own output.
- Options: caps of 1 and 65535, repeated and empty headings, a `--min` above its `--max`, and control characters in values. Terminals of 0, 12 and 200 cells, and closed or full streams.
- Size: nearly every code point, runs of 500,000 marks, joiners or quotes, and 45 MB at a width of 65535. Each took under 10 seconds, but for one that I stopped after a minute, whose cap made the table itself many gigabytes.
- Height: 84 tables of 6 to 20 columns, against a search of my own. See 2 below.

### For the owner to decide
The rules allow each of these, or name it as a gap, but each could hurt a user.

1. **A cap can cut a word that would have fitted under it.** `printf 'id,note\n1,taro.yamada@example.jp is late\n' | lineup -w 200 --max note=25` makes the column 15 wide, and prints `taro.yamada@exa` above `mple.jp is late`. At 22, the address would be whole, in the same two lines. A column is only widened to save a line, so a narrow screen does the same, but here the cap and the screen both have room. Should spare width go to keeping words whole?
2. **A table of ten rows can be taller than it has to be,** though NOTES.md says that only of "a very large table". This one has 66 lines at `-w 210`, and 67 on the wider screen of `-w 215`:
   ```python
   print(",".join(f"c{c}" for c in range(16)))
   for r in range(10):
       print(",".join("word " * ((r*r + 3*c*c + r*c) % 13) + "word" for c in range(16)))
   ```
   I could shorten 23 of my 84 tables, by under 4% each. All of those had ten or more columns that wrap, or eight and 1,000 rows. Is that close enough? If so, NOTES.md should say so.
3. **Rows can be joined or split at a lone CR, with no note,** in a table with one column. `printf 'amount\n1\r200\r300\r' | lineup -n amount`, which is a heading put on top of an old Mac's file, prints the one number `1 200 300`. And `printf 'a\rb\n1\n' | lineup` makes a row of `b`, as README.md says. Should a lone CR outside quotes get a note when the first line's ending is mixed with others?
4. **A table with one column loses its empty rows, with no note,** since they're blank lines. `printf 'name\nAnn\n\nBo\n' | lineup` has two rows, so what `cut -f2` gives may no longer match its source row for row. Should they be kept there?
5. **A column goes over a cap that's too small, with no note,** which is NOTES.md's open question. One cell decides it for every row: a single family emoji makes a column with `--max a=1` eight wide, and the other rows then wrap at eight.

## 2027-01-07, of 8af4c08
**I found two small bugs, both in where a line breaks.** Neither loses text or makes a table ragged.

### Bugs
1. **A Thai syllable is split, even right after its first vowel.** `printf 'note\nจัดส่งสินค้าไปที่เชียงใหม่\n' | lineup -w 16` prints `จัดส่งสินค้าไปที่เ` above `ชียงใหม่`. The vowel `เ` is written before the consonant that it belongs to, and can't be read without it. NOTES.md says that a syllable is never split, so `เชียง` should be whole on the second line, where it fits. Thai has no spaces between words, so ordinary sentences are cut wherever the width runs out. Kannada's `ಕನ್ನಡ` at `--max note=2` is likewise cut inside `ನ್ನ`, as `ಕನ್` above `ನಡ`. If NOTES.md only means Korean syllables, it promises too much.
2. **Punctuation is stranded beside a wide character.** `printf 'note\n昨日お客様は"至急"と言った\n' | lineup -w 18` prints `昨日お客様は"` above `至急"と言った`. NOTES.md says that a line may break beside a wide character "unless that would strand punctuation". So it should be `昨日お客様は` above `"至急"と言った`, as it is with curly quotes. These do the same, each as a cell under `note`:

   | Cell | Options | Printed | What belongs together |
   |-|-|-|-|
   | `See it ("東京") now` | `-w 14` | `See it ("` above `東京") now` | `("東` |
   | `sent to @山田 today` | `-w 14` | `sent to @` above `山田 today` | `@山` |
   | `Er mag „東京“ sehr` | `--min note=12 --max note=12` | `Er mag „東京` above `“ sehr` | `京“` |

### What I tried
- Real text in Thai, Khmer, Burmese, Tibetan, Indic scripts, Persian, Korean and halfwidth kana, and quotes, signs and amounts beside wide characters.
- Height, through the built program: 250 small tables with caps, minimums and number columns, against trying every width. Each was the shortest. Also 200 tables whose rows were repeated up to 100,000, against the same rows given once. See 1 below.
- Surroundings: a release build that was moved or reached through a link, hostile `PYTHON*` variables and modules in the working folder, an empty environment, a named pipe, odd file names, non-blocking streams, input that's typed or comes a byte at a time, and stopping and resuming. All worked.
- Reading and options: about 40 odd CSV and TSV files, and headings that have commas, dashes, `=`, direction marks or 5,000 characters, in options and in messages.
- Size: 16,384 columns, 300,000 flags or conjuncts in a cell, 500,000 rows of stray quotes, and a million that end in CR. Each took under 5 seconds.

### For the owner to decide
The five cases of the review above still stand, as the code hasn't changed.

1. **A large table can be a quarter taller than it has to be,** where README.md's example is 18%. At `-w 200`, these rows take 125,000 lines. The widths that are chosen for the first two alone would give 100,000. Of my 200 repeated tables, 33 were taller in this way, and none by more than 25%. Is that still "somewhat taller"?
   ```python
   print("a,b,c,d,e,f,g")
   for row in [[10, 5, 12, 10, 9, 5, 10], [12, 2, 8, 12, 11, 7, 12]] * 25000:
       print(",".join(" ".join(["word"] * n) for n in row))
   ```
2. **Some common ways to write a number are still cut in a number column,** since the rules don't count them as numbers. With `-n a -w 16`, `1.2345678901234e-07`, as Python writes it, comes out as `1.2345678901` above `234e-07`. The Swiss `1’234’567’890.50`, with U+2019, comes out as `1’234’567’89` above `0.50`. A note says that the column has cells that aren't numbers, but not that one was cut. Should they count?
3. **A line may break between any two wide characters, even in a Korean word or a fullwidth number that would fit.** In a column of 11, `담당자 김철수 과장` splits the name as `김` above `철수`, though Korean has spaces to break at. In one of 12, `合計は１２３４円です` has `１２３` above `４円です`, which reads as two amounts. Should those be words?
4. **Ditto marks join two rows, with no note.** `printf 'a,b\n1,"\n2,"\n3,x\n' | lineup` has no row 2, and shows `2,` inside row 1. That's valid CSV, but a hand-written file can have it, and its other stray quotes are accepted as text.
5. **Through a pipe, the width is 80 whatever the terminal's is,** and `COLUMNS` is ignored. So `lineup file | less` can overflow a narrower terminal, or drop columns that a wider one has room for. Should it ask the terminal there too?
6. **A character that's newer than Unicode 14 takes two cells,** even a combining mark such as Lao's U+0ECE, because Python 3.11 calls every unassigned character fullwidth. It does get a note. README.md doesn't say which width is used.
