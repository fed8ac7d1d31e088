# Knot Crossing Form
A full-screen terminal form for copying a hand-drawn knot or link, crossing by crossing. It traces the loops and regions as you go, and points to entries that can't belong to a flat drawing. For a finished diagram of up to 24 crossings, it counts three-colorings, computes the Kauffman bracket and the Jones polynomial, and lists possible matches in your notebook.

    stet build -o tmp/knots
    tmp/knots               # keeps the notebook in notebook.json
    tmp/knots links.json    # or in this file

## Entering a knot
Number the strands of your sketch, with a new number after every crossing, whether the strand goes over or under. At each crossing, enter the four strands counterclockwise, with Space or a comma after each. So `1 4 2 5`, `1,4,2,5` and `1, 4, 2, 5` are all the same crossing. The first and third pass underneath, as in the knot tables' PD codes, unless you press `u`.

For a left-handed trefoil, type `1 4 2 5 3 6 4 1 5 2 6 3` and Space:

    Three-colorings: 9 (6 nontrivial)
    Bracket: A^7 - A^3 - A^-5
    Normalized: -A^16 + A^12 + A^4
    Writhe: -3
    Jones: -t^-4 + t^-3 + t^-1

Press `s` to save it under a name, `o` to open the notebook, `n` for a new knot and `q` to quit. `?` lists all the keys.

- `!` marks an entry that can't be drawn along with the others, and `?` a crossing that may be the cause. To see both, type `1 5 2 4 3 6 4 1 5 2 6 3` and Space, in which the first crossing was read clockwise. Home and then `r` mends it. Above 1,000 crossings the `?` hints are left out, since finding them could take minutes, and the report says so.
- The bracket of a plain circle is 1. The normalized bracket is the bracket times (-A^3)^-w, where w adds up the signs of the crossings at which a loop meets itself. It's the same for every drawing. For a knot, it's the Jones polynomial with A^-4 for t.
- The writhe adds up the signs of all the crossings, with the loops directed as `c` directs them. A crossing is +1 if, looking along its under-strand, the over-strand runs from left to right, and else -1.
- The Jones polynomial is the bracket times (-A^3)^-w, where w is that writhe, with t for A^-4. It's written from the lowest power to the highest, and a power that isn't whole is in halves, as in `t^(-7/2)`.
- **Some links get neither line,** and the report says why. `c` directs a loop of more than two strands by its labels, so where loops are linked, renumbering could change the writhe, and results never depend on your numbering. Every knot gets both, and so does every link whose linking numbers are all 0. A loop of two strands is directed by how its rows are written, so the Hopf link of two crossings gets both too, for those directions.
- **A link and its mirror image can show the same Jones polynomial,** since their loops may be directed differently. The Hopf link `4 1 3 2 3 1 4 2` with `u` on its second row has -t^(1/2) - t^(5/2), and still has it after `u` on both rows. Only for a knot does every drawing have the same polynomial, and its mirror image that one with t^-1 for t.
- An entry is a possible match if it has the same number of loops, number of colorings and normalized bracket, or those of your knot's mirror image. Different knots can match, so that's never proof.

## PD codes
**Pasting needs a terminal that marks pastes** (bracketed paste), as most do. In any other, the text acts as keys. It never removes an entry from the notebook, but it can still edit the form, save it, or agree to discard unsaved work. Such a save can replace an entry's diagram, as yours can.

A code is one or more crossings, with or without a comma between them. Each is four labels separated by commas, in `[]`, `()` or `{}`, with an optional `X` before it, and its first and third pass underneath. The whole may be in one more pair of brackets, with an optional `PD` before that. Bare labels are a code too, if they come in fours. So these are all the trefoil:

    PD[X[1,4,2,5], X[3,6,4,1], X[5,2,6,3]]
    {{1, 4, 2, 5}, {3, 6, 4, 1}, {5, 2, 6, 3}}
    (1,4,2,5) (3,6,4,1) (5,2,6,3)
    1 4 2 5 3 6 4 1 5 2 6 3

**Paste a code in the form** to start a new, unnamed knot with its rows. It needn't be finished or flat. You're asked about unsaved work, as at `n`. Any other paste changes nothing, and a notice says where it went wrong.

**Paste a table in the notebook's list** (`o`) to add it. Each line that isn't blank is a name and a finished diagram's code. The name ends at the line's last colon, or else its first tab.

    3_1: [[1,5,2,4],[3,1,4,6],[5,3,6,2]]
    p. 12: Hopf: X[4,1,3,2], X[2,3,1,4]

If a line is wrong or repeats an earlier line's name, nothing is added, and you're told which and why. Otherwise you're asked, and the entries are saved together. A name that's in the notebook keeps its diagram, and counts as "already there" if the rows are the same, or else as "taken".

**Press `/` in the list** to see only the names that contain what you type or paste, whatever their case. Enter keeps the shorter list, and Esc restores the whole. Closing the list forgets the search.

**Press Del or Backspace in the list** to remove the selected entry. You're asked first, and the list stays open. While you're typing a search, they edit that instead.

**Press `c`** to see a finished diagram's code, until Esc. The arrows, PgUp, PgDn, Home, End and the wheel scroll it. It also goes to the clipboard, if the terminal allows that (OSC 52), though many drop a code of more than about 75 KB. To select it with the mouse, most terminals need Shift held. Your form keeps its labels, but other tools read directions from them, so the code is renumbered as in the tables:

- Loops are taken in order of their lowest label, and strands are numbered along them from 1.
- Each loop starts at its lowest label, and heads for the lower of that strand's two neighbors. A loop of two strands heads the way that its first underpass in the form is written.
- Crossings keep their order. Each begins at its incoming under-strand, and goes counterclockwise.

## Keeping your work
- **Save before you close the terminal.** Closing it may lose unsaved work, since no drafts are kept.
- If another program empties or removes the notebook, the next save starts a new one. It doesn't offer to restore the old entries.

## What's proved
The proofs cover the calculations, whenever they return an answer. **What surrounds them is only tested:** reading keys and pastes, handing the right diagram and notebook to each calculation, wording and drawing its answer, asking you questions, and reading and writing the notebook's file.

The diagram:
- It counts as finished exactly when it has a crossing, has no blanks, uses every label exactly twice and can be drawn on a sphere, as judged by Euler's formula.
- No entry or crossing is blamed while some way of filling the blanks and adding crossings would finish it. Otherwise, which ones get the blame is only tested, and so is that a diagram which is "flat so far" can be finished.
- It has a code for `c` exactly when it's finished. What the code says is only tested.

The results:
- A finished diagram has results exactly when it has 24 crossings or fewer.
- The count of three-colorings is exact.
- Every coefficient of the bracket is exactly that of Kauffman's sum over all states, and working it out can't overflow.
- The normalized bracket is exactly the bracket times a power of -A^3. That it's the right power is only tested, and so is the number of loops.
- A Jones polynomial is exactly the bracket times (-A^3)^-w, where w is the writhe that's given with it. The writhe itself, which diagrams get the two lines, and writing the polynomial in t are only tested.
- Renumbering the strands never changes whether a diagram is finished, or its results. That includes the writhe and the Jones polynomial, and whether they're given.
- The possible matches are all the entries whose results match, mirror images included, and no others. Each entry's results are those of its own diagram. Finding a name with `/` is only tested.
- The report is never left over from an earlier diagram. It doesn't count a half-typed label, and its matches go by the copy of the notebook that the program holds. Keeping that copy up to date is only tested.
- Every change to the diagram is noticed. That the report then goes back to its top is only tested.

The notebook:
- Saving or removing a knot changes no other entry. Either is refused exactly when it would lose a diagram other than the one that you opened, saved or agreed to lose. Remembering that one is only tested.
- Adding a table changes or removes no entry. It adds each knot whose name is free, and nothing else. The three counts are only tested.
- A table is accepted only if every diagram in it is finished. That a good table is accepted is only tested.

## What's only tested
Random diagrams are closed braids, and sketches that can be any flat diagram.

- "Flat so far" agrees with trying every completion of all 140,152 wirings of three crossings, and never leads to a dead end as up to 24 crossings are joined at random.
- The traced loops and regions, and which entries and crossings are marked. Each `?` hint is tried by following it, on sketches with up to three slips.
- The normalized bracket agrees with the knot tables, and with the formula for a torus knot of 24 crossings. A match survives Reidemeister moves, and the loops, colorings and both brackets survive copying a sketch in another order.
- The writhe is that of the code from `c`, by a slow model, and is left out exactly when some renumbering would change it.
- The Jones polynomial agrees with the knot tables, and its text reads back as the one that the writhe and the bracket give. A knot's survives Reidemeister moves and copying in another order, and its mirror image's has t^-1 for t.
- As a check on the proofs' definitions, the bracket and the colorings agree with the knot tables, and with slow models on sketches of up to 24 crossings. The loops and colorings are those that the polynomial implies.
- Two windows press random keys, which edit, undo, save, open, remove, paste codes and tables, search, show the code, start anew and quit, on a disk that's sometimes full, with a file that's sometimes cut short or loses its entries. After each key, the file, the form, the questions and the possible matches agree with a model. So no other entry is lost, unsaved work goes only after `y`, and a match is never shown as proof.
- The whole report can be read in any window of at least 40 columns and 10 rows, however long the labels are.
- So can the cell at the cursor and "(not saved)", after random keys and resizes, with long names and notices. A label that's shortened, in the table or the picture, ends in "…".
- So can all of the help, and "? help" at the foot of the form, unless a notice is there.
- The report is at its top after a change, an undo, `n`, pasting a code or opening an entry, and other keys leave it where it was paged to.
- Backspace does the same on every screen, whether the terminal sends it as the byte 127 or as Ctrl-H.
- Labels that are ended by commas give the same form as those that are ended by Space.
- A code is read back as its rows with any brackets and spacing, and is refused without one of its brackets or labels.
- The code that `c` gives follows the numbering rules, by a slow model. Pasted, it yields the diagram's results and then the same code again. That's tried on braids, and on sketches of up to 48 crossings.
- All of a code can be read in any window of at least 40 columns and 10 rows, with nothing else on its rows and no crossing split.
- A name in the list is whole if it fits in its row, and else fills the row and ends in "…". That's tried in windows of 16 to 140 columns.
- No plain text removes an entry or asks to, on any screen, whether or not it's marked as a paste. Only `y` after your own Del or Backspace does.
- After any search, Enter and Del act on the entry that's seen selected. After Del, the list keeps its search and its selection, even if the removal fails or another window has changed the notebook.
- The notebook survives a power cut, a full disk and two copies of the program saving or adding tables at once. A table is added whole or not at all.
- The built program adds 3,000 knots of 12 crossings in under five seconds. It takes less than that to check a miscopied diagram of 1,000 or 10,001 crossings, when it's pasted and after an edit.

Outside the bracket, overflow is checked at run time, so the count of colorings or a power can't wrap around.

## Where things are
| In src/ | |
|-|-|
| crossing, wiring | A diagram as it's entered, and with its labels taken off |
| tracing, flatness, rings, groups, mistakes | Loops and regions, and what can't be drawn |
| polynomial, bracket, colorings, results, signs, jones | The results |
| sphere, kauffman, coloring_rules | The definitions of a flat drawing, the bracket and a coloring that the claims compare with. Read these, and the top of groups, to judge the proofs |
| euler, skein, sums, elimination, renumbering | Proofs alone: of flatness, the bracket (two), the colorings, and that labels don't matter |
| pd_code, knot_table, numbering | Codes and tables as text, and the tables' way of numbering strands |
| notebook, storage, catalog | The notebook, its file, and the searches for names and matches |
| form, app, report | The state of the interface, and its wording |
| view, form_view, code_view, dialogs, main | The screen and the keys |
