# Notes

## Open questions about the spec
- **How small is "small"?** We take it to be 24 crossings or fewer. A larger diagram is still traced, checked and saved, but has no results.
- **Which results have to match?** A twist in a strand changes the bracket without changing the knot. So the notebook compares the bracket with its twists taken out, and the form shows both.
- **Is a link a knot?** The spec speaks of loops, so a diagram may have several, even in separate pieces.
- **Should unsaved work outlive the terminal?** Closing the window loses it, since it's printed to a terminal that's gone. It could be saved as a draft in the notebook.
- **Should the form take a pasted or punctuated code?** The spec says single keys, so a paste is ignored, and so is a comma: `1,4,2,5` is the one label 1425. Both could enter labels.
- **Should a save put back entries that vanished?** If another program empties or removes the file, the next save starts a new notebook, though the window still knew the old entries. It could offer to restore them.

## Rules that must always hold
1. A diagram is called finished only if it uses every strand label exactly twice and can be drawn on a sphere.
2. The form never blames entries that could still belong to a flat drawing.
3. Renumbering my strands never changes my results.
4. The count of colorings and every coefficient are exact.
5. An entry is listed when its results match mine, and only ever as a possible match.
6. Saving never loses another entry in my notebook, and replaces one only if I opened it or agreed to.
7. My diagram is discarded without a question only if the notebook's file has it at that moment.

## Other rules
- A label is any whole number from 0 to 2^63 - 1, and labels needn't be consecutive.
- A label counts once the cursor leaves it, or another key acts on it. Esc drops one that's half typed.
- A form with no crossings isn't a finished diagram. A loop with no crossings is entered with a kink, as `1 1 2 2`.
- A partial diagram is flat if some way of filling its blanks and adding crossings would finish it.
- Where strands can't all be drawn, the one whose second end is lower in the form gets the `!`, and regions are traced without it.
- When a strand can't be drawn, a crossing gets a `?` only if removing it would leave no mistake at all. If reversing some of those would too, only they get it.
- A label that's used three times or more joins nothing until that's mended.
- Each separate piece of a diagram has its regions listed as if it were alone on the sphere.
- Unfinished and impossible diagrams can be saved, but never match. A saved knot is listed among its own matches.
- Names are compared exactly, once spaces around them are trimmed.
- The notebook is read at the start, at `o`, before leaving a diagram that seems saved, and at each save or removal that succeeds or finds the entry changed. What another copy saves shows up then.
- A file that isn't a notebook is refused and left alone. A missing or empty one is an empty notebook.
- `q`, `n` and opening an entry ask before discarding unsaved work, which includes a saved diagram whose entry has since been changed or removed, or whose notebook can't be read. After Ctrl-C or a signal, it's printed instead.
- Where the report doesn't fit beside the table, it goes below. The picture of a crossing is left out of a short window.
- Undo goes back as far as the last `n` or opened entry. Removing an entry from the notebook can't be undone.
