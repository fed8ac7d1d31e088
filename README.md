# Knot Crossing Form
A full-screen terminal form for copying a hand-drawn knot or link, crossing by crossing. It traces the loops and regions as you go, and points to entries that can't belong to a flat drawing. For a finished diagram of up to 24 crossings, it counts three-colorings, computes the Kauffman bracket, and lists possible matches in your notebook.

    stet build -o tmp/knots
    tmp/knots               # keeps the notebook in notebook.json
    tmp/knots links.json    # or in this file

## Entering a knot
Number the strands of your sketch, with a new number after every crossing, whether the strand goes over or under. At each crossing, enter the four strands counterclockwise, with Space or a comma after each. So `1 4 2 5`, `1,4,2,5` and `1, 4, 2, 5` are all the same crossing. The first and third pass underneath, as in the knot tables' PD codes, unless you press `u`.

For a left-handed trefoil, type `1 4 2 5 3 6 4 1 5 2 6 3` and Space:

    Three-colorings: 9 (6 nontrivial)
    Bracket: A^7 - A^3 - A^-5
    Normalized: -A^16 + A^12 + A^4

Press `s` to save it under a name, `o` to open the notebook, `n` for a new knot and `q` to quit. `?` lists all the keys.

- `!` marks an entry that can't be drawn along with the others, and `?` a crossing that may be the cause. To see both, type `1 5 2 4 3 6 4 1 5 2 6 3` and Space, in which the first crossing was read clockwise. Home and then `r` mends it.
- The bracket of a plain circle is 1. The normalized bracket is the bracket times (-A^3)^-w, where w adds up the signs of the crossings at which a loop meets itself. It's the same for every drawing. For a knot, it's the Jones polynomial with A^-4 for t.
- An entry is a possible match if it has the same number of loops, number of colorings and normalized bracket, or those of your knot's mirror image. Different knots can match, so that's never proof.

## Keeping your work
- **Save before you close the terminal.** Closing it may lose unsaved work, since no drafts are kept.
- If another program empties or removes the notebook, the next save starts a new one. It doesn't offer to restore the old entries.

## What's proved
Each proof is about calculations that return an answer.

- A diagram counts as finished exactly when it has a crossing, has no blanks, uses every label exactly twice and can be drawn on a sphere. That last means that it fits Euler's formula, which src/sphere.stet states apart from the program's own check.
- No entry or crossing is blamed while some way of filling the blanks and adding crossings would finish the diagram. If there's none, which ones get the blame is only tested, and so is that a diagram which is "flat so far" can be finished.
- A finished diagram has results exactly when it has 24 crossings or fewer.
- Every coefficient of its bracket is that of the sum over all states (src/kauffman.stet), and working the bracket out can't overflow.
- The normalized bracket is exactly the bracket times a power of -A^3. That it's the right power is only tested, and so is the number of loops.
- The count of three-colorings is the number of ways to color the strands by the rules (src/coloring_rules.stet).
- Renumbering the strands never changes whether a diagram is finished, or its results.
- The search of the notebook finds every entry whose results match, mirror images included, and no other. Each entry has the results of its own diagram. That the search is given your results and the notebook that was read is only tested.
- The report is never stale: after every command, it's the one for the diagram in the form and the entries as they were last read. Putting the findings into words, drawing them, and when the notebook is read again are only tested.
- Every command that changes the diagram starts a new revision of it. That the report then goes back to its top is only tested.
- Putting a knot in the notebook, or removing one, changes no other entry. It's refused exactly when it would lose a diagram other than the one that it was told it could. Asking you about that, and writing the file, are only tested.

## What's only tested
Random diagrams are closed braids, and sketches that can be any flat diagram.

- "Flat so far" agrees with trying every completion of all 140,152 wirings of three crossings, and never leads to a dead end as up to 24 crossings are joined at random.
- The traced loops and regions, and which entries and crossings are marked. Each `?` hint is tried by following it, on sketches with up to three slips.
- The normalized bracket agrees with the knot tables, and with the formula for a torus knot of 24 crossings. A match survives Reidemeister moves, and the results survive copying a sketch in another order.
- As a check on the proofs' definitions, the bracket and the colorings agree with the knot tables, and with slow models on sketches of up to 24 crossings. The loops and colorings are those that the polynomial implies.
- Two windows press random keys, which edit, undo, save, open, remove, start anew and quit, on a disk that's sometimes full, with a file that's sometimes cut short or loses its entries. After each key, the file, the form, the questions and the possible matches agree with a model. So no other entry is lost, unsaved work goes only after `y`, and a match is never shown as proof.
- The whole report can be read in any window of at least 40 columns and 10 rows, however long the labels are.
- So can the cell at the cursor and "(not saved)", after random keys and resizes, with long names and notices. A label that's shortened, in the table or the picture, ends in "…".
- The report is at its top after a change, an undo, `n` or opening an entry, and other keys leave it where it was paged to.
- Labels that are ended by commas give the same form as those that are ended by Space.
- The notebook survives a power cut, a full disk and two copies of the program saving at once.

Outside the bracket, overflow is checked at run time, so the count of colorings or a power can't wrap around.

## Where things are
| In src/ | |
|-|-|
| crossing, wiring | A diagram as it's entered, and with its labels taken off |
| tracing, flatness, rings, groups, mistakes | Loops and regions, and what can't be drawn |
| polynomial, bracket, colorings, results | The results |
| sphere, kauffman, coloring_rules | The definitions that the claims compare with. Read these to judge the proofs |
| euler, skein, sums, elimination, renumbering | Proofs alone: of flatness, the bracket (two), the colorings, and that labels don't matter |
| notebook, storage, catalog | The notebook, its file, and the search for matches |
| form, app, report | The state of the interface, and its wording |
| view, form_view, dialogs, main | The screen and the keys |
