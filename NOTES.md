# Notes

## Open questions
- **What is a column's minimum width?** SPEC.md doesn't say. It's taken to be the column's longest word, up to 12 cells, and the user can set another.
- **May a dropped column come back?** Dropping a wide column can free enough room for a narrow one of lower priority that went before it. It stays out, since "the lowest priority goes first" is taken to mean that no column is shown in place of a more important one.
- **What if not even the most important column fits?** The command fails and says what width it needs, rather than print an empty table or one that's too wide.

## Rules that must always hold
1. Every line of the table has exactly the same width under the chosen policy, and fits the screen.
2. A combining mark always stays with its base character.
3. A column is dropped only when the minimum widths can't fit, and the lowest priority goes first.
4. Wrapping loses none of a cell's text, apart from spaces at the ends of lines, and keeps it in order.
5. No pasted control character reaches the terminal.
6. I'm told of each column that was dropped, and of each kind of character whose width is uncertain.
