# Notes

## Open questions
None.

## Rules that must always hold
1. Every line of the table has exactly the same width under the chosen policy, and fits the screen.
2. A combining mark always stays with its base character.
3. A column is dropped only when the minimum widths can't fit, and the lowest priority goes first.
4. Wrapping loses none of a cell's text, whether or not its column is capped, apart from spaces at the ends of lines. It keeps the text in order.
5. No pasted control character reaches the terminal.
6. I'm told of each column that was dropped, and of each kind of character whose width is uncertain.
7. A line never breaks right before or after a no-break character (U+00A0, U+2007, U+202F, U+2011, U+2060 or U+FEFF), with or without a mark on it, unless what's held together is wider than the column. It still breaks at a space, a tab or a line break, and right after a zero-width space.
8. The hyphens that begin a word stay with the letter after them, unless the word is wider than the column, or one of those characters is wide.
9. A number in a number column is never cut or wrapped. It's printed whole on one line, or its column is dropped.
10. The whole parts of a column's numbers all end at the same place on the screen, under either width policy.
11. A word is cut only if its column's cap, or the width left on the screen, can't hold it.
12. Widening a column to keep a word whole never drops a column, and never makes the table taller.

## Other rules
These are the rules that neither SPEC.md nor README.md gives.

### Input and options
- A blank line in the input is skipped. A row with more or fewer cells than the headings is refused, and so is empty input.
- In CSV, a quote inside an unquoted cell is text, and a cell such as `"Chef" knife` keeps its quotes. But a quoted cell after a space or a tab is refused, with `line 2: a space comes before a cell's opening quote`.
- A heading in an option matches every column that has it, ignoring the spaces around it and how its accents are composed. A tab or a line break inside it has to be given as it is, though a note shows it as a space. The last value given counts, and a heading that no column has is refused.
- A `--min` or a `--max` outside 1 to 65535 is refused even if a later one replaces it.
- A `--min` above its `--max` is refused even if nothing would have fit. The message names the column as a note would.

### A cell's text
- Cells are aligned left, except in a number column. A line break at the very end of a cell isn't shown.
- Only U+0020 and a tab count as spaces, in a number as elsewhere. A no-break space, an ideographic space, an invisible character and a space that has a combining mark on it are text. So they count toward a column's default minimum and a number's lead or unit, and a cell that has one isn't blank.
- A combining mark has no base at the start of a cell's line or after an escape, for instance, so that's where it's shown on a dotted circle, ◌.
- The direction marks, U+200E, U+200F and U+061C, aren't escaped, since right-to-left text needs them. They're printed as format characters, with a note.

### Where lines break
- A word that's cut gets no hyphen. An invisible character between spaces is a word too, and may get a line to itself, since no text may be lost.
- A zero-width space only ends a word if it follows something visible, and no mark or other invisible character, such as a word joiner, is right after it.
- A line may break after a hyphen or a dash if a letter follows it, and a letter or a digit has come since the last place where the line could break. Those of an escape such as `\x1b` don't count. So an option that's joined to the word before it, as in `は"-v"` or by a no-break space, may break at its hyphens.
- No-break characters, straight quotes and runs of punctuation hold through marks and invisible characters, such as a direction mark. But a line may still break right after a zero-width space among them.
- A run of punctuation can reach a space that has a combining mark on it, but doesn't follow one.
- Beside a wide character, an escape counts as a narrow letter does, and not as punctuation.
- A flag and a Korean syllable are never split, and raise a column's minimum as an emoji sequence does.
- In the three groups of letters that README.md says are never split, the consonants are U+0E01 to 0E2E, and the letters in U+0E81 to 0EAE and 0EDC to 0EDF. Apart from a consonant's marks, anything that comes between two letters ends the group, even an invisible character.

### Widths
- The table doesn't stretch to fill the screen.
- Lined up, a column's numbers need their widest lead and whole part, plus their widest fraction, exponent and unit.
- If not even the most important column fits, the command prints no table, and says what width it needs.

### Notes
- Uncertain characters are noted once for each kind, with up to five examples. Rows are counted from the one below the headings. Notes don't change the exit code.
- A number column that's shown gets one note for the cells below its heading that are neither numbers nor blank, however the column was chosen. Those notes come last, in column order.
- Wrapping to a cap gets no note.
