# Notes

## Open questions
None.

## Rules that must always hold
1. Every line of the table has exactly the same width under the chosen policy, and fits the screen.
2. A combining mark always stays with its base character.
3. A column is dropped only when the minimum widths can't fit, and the lowest priority goes first.
4. Wrapping loses none of a cell's text, apart from spaces at the ends of lines, and keeps it in order.
5. No pasted control character reaches the terminal.
6. I'm told of each column that was dropped, and of each kind of character whose width is uncertain.
7. A line never breaks right before or after a no-break character (U+00A0, U+2007, U+202F, U+2011, U+2060 or U+FEFF), with or without a mark on it, unless what's held together is wider than the column. It still breaks at a space, a tab or a line break, and right after a zero-width space.
8. The hyphens that begin a word stay with the letter after them, unless the word is wider than the column, or one of those characters is wide.
9. A number in a number column is never cut or wrapped. It's printed whole on one line, or its column isn't shown and I'm told.
10. The whole parts of a column's numbers all end at the same place on the screen, under either width policy.
11. Capping a column loses none of its text.
12. A word is cut only if its column's cap, or the width left on the screen, can't hold it.
13. Widening a column to keep a word whole never drops a column, and never makes the table taller.

## Other rules
- A blank line in the input is skipped. A row with more or fewer cells than the headings is refused, and so is empty input.
- In CSV, a quote inside an unquoted cell is text, and a cell such as `"Chef" knife` keeps its quotes. But a quoted cell after a space or a tab is refused, with `line 2: a space comes before a cell's opening quote`.
- Cells are aligned left, except in a number column. Spaces at the start or end of a cell's line aren't shown, and nor is a line break at the very end of a cell.
- Only U+0020 and a tab count as spaces. Others, such as the no-break and ideographic spaces, are text.
- A line may break at a space, after a zero-width space that follows something visible, or beside a wide character unless README.md says that punctuation holds it. An escape counts there as a narrow letter does. A word is cut, with no hyphen, only if it's wider than its column. An invisible character between spaces is a word too, and may get a line to itself, since no text may be lost.
- A line may also break after a hyphen or a dash if a letter follows it, and a letter or a digit has come since the last place where the line could break. Those of an escape such as `\x1b` don't count. So an option that's joined to the word before it, as in `は"-v"` or by a no-break space, may break at its hyphens.
- What no-break characters hold together is one word. They hold through an invisible character, such as a direction mark, but not through a zero-width space. A zero-width space only ends a word if no mark or other invisible character, such as a word joiner, is right after it.
- A straight quote holds its neighbors as a no-break character does. A run of punctuation goes on through marks and invisible characters, but a line may still break right after a zero-width space in it. An escape isn't punctuation. A run can reach a space that has a combining mark on it, but doesn't follow one.
- An emoji sequence, a flag, a Korean syllable and an escape are never split, and nor are the three groups of letters that README.md lists, such as a Thai leading vowel and its consonant. So a minimum width is raised to hold the widest one, even if the user set it, and even above `--max`.
- In those groups, the consonants are U+0E01 to 0E2E, and the letters in U+0E81 to 0EAE and 0EDC to 0EDF. Apart from a consonant's marks, anything that comes between two letters ends the group, even an invisible character.
- A combining mark with no base, as at the start of a cell or after an escape, is shown on a dotted circle, ◌.
- The direction marks, U+200E, U+200F and U+061C, aren't escaped, since right-to-left text needs them. They're printed as format characters, with a note.
- A column's default minimum is its longest word, up to 12 cells. For that, only spaces and line breaks end a word, and not a space that has a combining mark on it. On a screen of under 16 cells, its limit of 12 shrinks to what one column can have. It comes down to the column's `--max`, if that's lower, and dropping goes by the lower minimum.
- A number column's minimum is raised to its widest lead and whole part, plus its widest fraction, exponent and unit. That outranks the limit of 12, the smaller one on a narrow screen, `--min` and `--max`.
- A tab is a space in a number too, so it may separate digits. A space that has a combining mark on it is shown, so it counts toward a lead or a unit.
- An invisible character, such as a zero-width space, counts toward a lead or a unit, and a cell that has one isn't blank. Nor is one that has a no-break or an ideographic space.
- A column is as wide as its `--min` even if its text is narrower. The table doesn't stretch to fill the screen.
- A column is no wider than its `--max`, unless its minimum was raised above that. It then gets just that minimum. Neither wrapping to a cap nor going over one gets a note.
- A column whose last `--min` is above its last `--max` is refused, even if it would have been dropped, or nothing would have fit. The message names the leftmost one, as a note would. A value outside 1 to 65535 is refused even if a later one replaces it.
- A dropped column stays out, even if dropping a wider one then frees room for it, so that none is shown in place of a more important one.
- If not even the most important column fits, the command prints no table, and says what width it needs.
- A very large table may be somewhat taller than it has to be, since the search for its widths gets a fixed amount of work.
- A heading in an option matches every column that has it, ignoring the spaces around it and how its accents are composed. A tab or a line break inside it has to be given as it is, though a note shows it as a space. The last value given counts, and a heading that no column has is refused.
- Uncertain characters are noted once for each kind, with up to five examples, and only for the columns that are shown. Rows are counted from the one below the headings. Notes don't change the exit code.
- A number column that's shown gets one note if a cell below its heading is neither a number nor blank, however the column was chosen. Those notes come last, in column order.
