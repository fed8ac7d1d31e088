# Notes

## Rules that must always hold
1. A diagram is called finished only if it uses every strand label exactly twice and can be drawn on a sphere.
2. The form never blames entries that could still belong to a flat drawing.
3. Renumbering my strands never changes my results.
4. The count of colorings and every coefficient are exact.
5. An entry is listed when its results match mine, and only ever as a possible match.
6. Saving never loses another entry in my notebook, and replaces one only if I opened it or agreed to.
7. My diagram is discarded without a question only if the notebook's file has it at that moment.
8. Typing `,` or `, ` after each label gives the same diagram as typing a Space after each.
9. After I change the diagram or open another, the report is shown from its first line.
10. In any window of at least 40 columns and 10 rows, with no dialog open, I can read the cell at the cursor, and "(not saved)" whenever it applies.
11. A shortened label never looks like a whole one.
12. Pasting the code that `c` gives always yields my diagram's results, and then the same code again.
13. Pasting a table never changes or removes an entry in my notebook. Where the terminal doesn't mark pastes, the text can still save the form, as README.md warns.
14. A Jones polynomial is always exactly the one that its writhe and my bracket give.
15. Every drawing of a knot has the same Jones polynomial, and its mirror image has that one with t^-1 for t.
16. No plain text (printable characters, tabs and line breaks) ever removes an entry from my notebook, whether or not the terminal marks it as a paste. It takes Del or Backspace to bring up the question that `y` answers.
17. The list never shortens a name that would fit in its row.
18. In any window of at least 40 columns and 10 rows, I can read all of the help.

## Other rules
The form:
- A label is any whole number from 0 to 2^63 - 1, and labels needn't be consecutive.
- A label counts once the cursor leaves it, or another key acts on it. Esc drops one that's half typed. `c` counts it toward the code, but leaves it half typed.
- A comma that ends no label does nothing. Nor does a Space straight after any comma, unless a paste or a move of the cursor by the mouse came between them. In a name, both are ordinary characters.
- Undo goes back as far as the last `n`, pasted code or opened entry. Changes to the notebook can't be undone.

The diagram:
- A form with no crossings isn't a finished diagram, so a plain loop is entered with a kink, as `1 1 2 2`.
- A diagram may be in separate pieces. Each has its regions listed as if it were alone on the sphere.
- Where strands can't all be drawn, the one whose second end is lower in the form gets the `!`, and regions are traced without it. A label that's used three times or more joins nothing. That's so at every size.
- When a strand can't be drawn, a crossing gets a `?` only if removing it would leave no mistake at all. If reversing some of those would too, only they get it.
- A diagram that's unfinished, impossible or too large for results is still traced, checked and saved, but never matches. Any other saved knot is among its own matches.

The notebook:
- Names are compared exactly, once spaces around them are trimmed, whether they're typed or in a table.
- A file that isn't a notebook is refused and left alone. A missing or empty one is an empty notebook.
- The notebook is read at the start, at `o`, before leaving a diagram that seems saved, when a table is added, and at each save or removal that succeeds or finds the entry changed. What another copy saves shows up then.
- The question of rule 7 comes at `q`, `n`, pasting a code and opening an entry. A saved diagram gets it too if its entry has since been changed or removed, or the notebook can't be read. After Ctrl-C or a signal, the diagram is printed instead.

The list:
- Each `/` starts an empty search, in which spaces count, and each edit of it selects the first name that's listed. When Esc restores the whole list, the same entry stays selected. Once Enter has kept a search, keys and pastes act on the list again, so Esc closes it.
- The list stays open and keeps its search after a table is pasted or a removal is asked for, whatever comes of it. After a removal, the selection stays on its entry, even if another copy has moved that. If the entry has gone, it stays on the same row, or else the last.
- `x` only gives a notice that names Del, even if the list is empty.
- A table with only blank lines adds nothing, and nothing is asked. If names are taken, the notice gives the first in the table's order.

Codes:
- `X` and `PD` are capitals, a label has no sign, and white space is any of Unicode's. Bare labels have no brackets around them, and no comma comes before the first label or crossing, or after the last.
- A paste does nothing while the help, a question or the code is showing.
- An underpass is written from the first entry to the third, or after `u` from the second to the fourth. A loop of two strands that never passes underneath has the same code in either direction.

The screen:
- Where the report doesn't fit beside the table, it goes below. The picture of a crossing is left out of a short window.
- Where a row of the table doesn't fit, the room that the cursor's column leaves goes to the columns on its left, nearest first, and then to those on its right.
- What gives way is shortened with "…": a name in the title for "(not saved)", a notice for the cursor's row, and an entry's counts for its name in the list, which may leave them out.
- The form's line of keys leaves out keys from its end where they don't fit, but never "? help". A notice takes that line's place.
- Rule 9 applies even to reopening the same entry. Otherwise the report stays the same number of lines down, so a save that adds a match shifts what's below that.
