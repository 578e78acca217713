# Notes

## Open questions
- **What is a column's minimum width?** SPEC.md doesn't say. It's taken to be the column's longest word, up to 12 cells, and the user can set another.
- **May a dropped column come back?** Dropping a wide column can free enough room for a narrow one of lower priority that went before it. It stays out, since "the lowest priority goes first" is taken to mean that no column is shown in place of a more important one.
- **What if not even the most important column fits?** The command fails and says what width it needs, rather than print an empty table or one that's too wide.
- **Are the direction marks control characters?** U+200E, U+200F and U+061C can change the order in which a terminal shows their neighbors, but so can any Arabic or Hebrew letter, and such text needs them. They're printed as format characters, with a note. The embeddings, overrides and isolates are escaped.
- **Is a somewhat taller table all right when it's large?** The search gets a fixed amount of work. Tables of 100,000 rows came out up to 6% taller than they could be, and of 300,000 up to 18%. Letting the work grow with the table would shorten them, but take longer.
- **Should `1, "x"` be read?** A quoted cell after a space is refused, since it may mean either `x` or `"x"`. It could be read as `x`, but then a cell that only starts with a quote would run on into the next lines.
- **Should a pasted CR ever end a row?** It does if the first line ends with a lone CR, has one pasted in it, or ends in CR CR LF. The table is then usually refused, but one with a single column gains a row with no note. The alternative is to stop reading files from old Macs.
- **Should a no-break space or a word joiner hold on to a wide character?** They don't, so a line may break before the 円 of `100 円` even if that's a no-break space.

## Rules that must always hold
1. Every line of the table has exactly the same width under the chosen policy, and fits the screen.
2. A combining mark always stays with its base character.
3. A column is dropped only when the minimum widths can't fit, and the lowest priority goes first.
4. Wrapping loses none of a cell's text, apart from spaces at the ends of lines, and keeps it in order.
5. No pasted control character reaches the terminal.
6. I'm told of each column that was dropped, and of each kind of character whose width is uncertain.

## Other rules
- A blank line in the input is skipped. A row with more or fewer cells than the headings is refused, and so is empty input.
- In CSV, a quote inside an unquoted cell is text, and a cell such as `"Chef" knife` keeps its quotes. But a quoted cell after a space is refused. Outside quotes, and in TSV, a lone CR is read as a space, or dropped at either end of a line. But if the first line ends with one, each ends a line.
- Cells are aligned left. Spaces at the start or end of a cell's line aren't shown, and nor is a line break at the very end of a cell.
- Only U+0020 and a tab count as spaces. Others, such as the no-break and ideographic spaces, are text.
- A line may break at a space, after a zero-width space that follows something visible, after a hyphen inside a word if a letter follows, or beside a wide character unless that would strand punctuation. A word is cut, with no hyphen, only if it's wider than its column. An invisible character between spaces is a word too, and may get a line to itself.
- An emoji sequence, a flag, a syllable and an escape are never split, so a minimum width is raised to hold the widest one, even if the user set it.
- A combining mark with no base, as at the start of a cell or after an escape, is shown on a dotted circle, ◌.
- For the default minimum, only spaces and line breaks end a word, and not a space that has a combining mark on it. On a screen of under 16 cells, its limit of 12 shrinks to what one column can have.
- A column is as wide as its `--min` even if its text is narrower. The table doesn't stretch to fill the screen.
- A heading in an option matches every column that has it, ignoring the spaces around it and how its accents are composed. A tab or a line break inside it has to be given as it is, though a note shows it as a space. The last value given counts, and a heading that no column has is refused.
- Uncertain characters are noted once for each kind, with up to five examples, and only for the columns that are shown. Rows are counted from the one below the headings. Notes don't change the exit code.
