# Notes

## Open questions about the spec
- On a terminal that doesn't mark pastes, may pasted text replace an entry's diagram? It's taken that it may, as part of saving the form, though rule 13 forbids it elsewhere. A table's line break opens the selected entry, its next line edits the form, and an `s` just before a later line break saves that under the entry's name, with no question. To rule it out, saving would need a key that isn't a character, as removing has.

The owner has settled these:
- "Small" means 24 crossings or fewer. A larger diagram is still traced, checked and saved, but has no results.
- Matches compare the normalized bracket.
- Links are allowed, so a diagram may have several loops, even in separate pieces.
- Closing the terminal may lose unsaved work. No drafts go in the notebook.
- If another program empties or removes the notebook, the next save starts a new one, with no offer to restore.
- The program asks before discarding a saved diagram whose entry has since been changed or removed.
- `c` leaves a half-typed label as it is, though the code is that of the diagram with it.
- A link whose writhe would change with its numbering gets neither the writhe nor the Jones polynomial.
- Rule 15 is for knots alone. A link and its mirror image can show the same Jones polynomial.

## Rules that must always hold
1. A diagram is called finished only if it uses every strand label exactly twice and can be drawn on a sphere.
2. The form never blames entries that could still belong to a flat drawing.
3. Renumbering my strands never changes my results.
4. The count of colorings and every coefficient are exact.
5. An entry is listed when its results match mine, and only ever as a possible match.
6. Saving never loses another entry in my notebook, and replaces one only if I opened it or agreed to.
7. My diagram is discarded without a question only if the notebook's file has it at that moment.
8. Typing `,` or `, ` after each label gives the same diagram as typing a Space after each.
9. After I change the diagram or open another, the report is shown from its first line.
10. In any window of at least 40 columns and 10 rows, with no dialog open, I can read the cell at the cursor, and "(not saved)" whenever it applies.
11. A shortened label never looks like a whole one.
12. Pasting the code that `c` gives always yields my diagram's results, and then the same code again.
13. Pasting a table never changes or removes an entry in my notebook. Where the terminal doesn't mark pastes, the text can still save the form, as README.md warns.
14. A Jones polynomial is always exactly the one that its writhe and my bracket give.
15. Every drawing of a knot has the same Jones polynomial, and its mirror image has that one with t^-1 for t.
16. No plain text (printable characters, tabs and line breaks) ever removes an entry from my notebook, whether or not the terminal marks it as a paste. It takes Del or Backspace to bring up the question that `y` answers.
17. The list never shortens a name that would fit in its row.
18. In any window of at least 40 columns and 10 rows, I can read all of the help.

## Other rules
- A label is any whole number from 0 to 2^63 - 1, and labels needn't be consecutive.
- A label counts once the cursor leaves it, or another key acts on it. Esc drops one that's half typed.
- Ctrl-H is Backspace everywhere, since some terminals send that key as the byte 8.
- A comma after a half-typed label does what Space does, and any other comma in the form does nothing. In a name, commas and spaces are ordinary characters.
- A Space straight after any comma in the form does nothing. It acts as usual if another key or a paste came between them, or the mouse moved the cursor.
- A form with no crossings isn't a finished diagram. A loop with no crossings is entered with a kink, as `1 1 2 2`.
- A partial diagram is flat if some way of filling its blanks and adding crossings would finish it.
- Where strands can't all be drawn, the one whose second end is lower in the form gets the `!`, and regions are traced without it.
- When a strand can't be drawn, a crossing gets a `?` only if removing it would leave no mistake at all. If reversing some of those would too, only they get it. Above 1,000 crossings none does, and the report says so. The verdict and the `!` marks are the same at every size.
- A label that's used three times or more joins nothing until that's mended.
- Each separate piece of a diagram has its regions listed as if it were alone on the sphere.
- Unfinished and impossible diagrams can be saved, but never match. A saved knot is listed among its own matches.
- Names are compared exactly, once spaces around them are trimmed.
- The notebook is read at the start, at `o`, before leaving a diagram that seems saved, when a table is added, and at each save or removal that succeeds or finds the entry changed. What another copy saves shows up then.
- A file that isn't a notebook is refused and left alone. A missing or empty one is an empty notebook.
- `q`, `n`, pasting a code and opening an entry ask before discarding unsaved work, which includes a saved diagram whose entry has since been changed or removed, or whose notebook can't be read. After Ctrl-C or a signal, it's printed instead.
- Where the report doesn't fit beside the table, it goes below. The picture of a crossing is left out of a short window.
- Where a row doesn't fit, the cursor's column is whole. The room that's left goes to the columns on its left, nearest first, and then to those on its right. A label that's shortened, in the table or the picture, ends in "…".
- The form's line of keys always includes "? help", and leaves out other keys from its end where they don't fit. A notice takes that line's place.
- A notice at the foot of the screen is shortened with "…" where it would crowd out the cursor's row.
- A name that doesn't fit in the title is shortened with "…", to leave room for "(not saved)".
- In the list, a name that doesn't fit fills its row and ends in "…". The counts of crossings and colorings get the room that a name leaves, and are shortened with "…" or left out.
- The report goes back to its top at each change to the diagram, undo included, at `n`, and when a code is pasted or an entry is opened, even the same one. Otherwise it stays the same number of lines down, so a save that adds a match shifts what's below that.
- Undo goes back as far as the last `n`, pasted code or opened entry. Removing an entry from the notebook, or adding a table, can't be undone.
- In a code, `X` and `PD` are capitals, a label has no sign, and white space is any of Unicode's. Bare labels have no brackets around them, and no comma comes before the first label or crossing, or after the last.
- A paste does nothing while the help, a question or the code is showing.
- A table's names are trimmed like any other. A table with only blank lines adds nothing, and nothing is asked.
- The first taken name is the first in the table's order.
- The list stays open whether a table is added, refused or declined, and a search that was kept still applies.
- In the list, `x` only gives a notice that names Del, even if the list is empty.
- The list stays open after Del or Backspace, whatever the answer and whether or not the removal succeeds, and keeps its search. The selection stays on its entry, even if another copy's changes have moved that. If the entry has gone, it stays on the same row, or else the last.
- Each `/` starts an empty search, and each edit of it selects the first name that's listed. When Esc restores the whole list, the same entry stays selected. Spaces in a search count.
- Once Enter has kept a search, keys and pastes act on the list again, so Esc closes it.
- An underpass is written from the first entry to the third, or after `u` from the second to the fourth. A loop of two strands that never passes underneath has the same code in either direction.
- The writhe and the Jones polynomial are given together or not at all. A diagram that has results lacks them only if some renumbering would change its writhe.
