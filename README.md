# Knot Crossing Form
This is a full-screen terminal program for someone who has sketched a knot or a link, and wants to know which one it is. You copy the sketch into a form, crossing by crossing. The program traces the loops and regions as you go, and points to entries that can't belong to a flat drawing. For a finished diagram of up to 24 crossings, it counts three-colorings, computes the Kauffman bracket and the Jones polynomial, and lists possible matches in your notebook of saved knots.

## Your first knot
Build the program, and start it in a terminal of at least 40 columns and 10 rows:

    stet build -o tmp/knots
    tmp/knots

Type these labels, with Space after each one, including the last. They're the three crossings of a left-handed trefoil.

    1 4 2 5 3 6 4 1 5 2 6 3

The report now begins:

    Finished: it can be drawn on a sphere.

    Results
    Three-colorings: 9 (6 nontrivial)
    Bracket: A^7 - A^3 - A^-5
    Normalized: -A^16 + A^12 + A^4
    Writhe: -3
    Jones: -t^-4 + t^-3 + t^-1

Press `s`, type `trefoil` and press Enter to save it. From now on, any drawing of a trefoil that has results lists `trefoil` as a possible match. Press `n` for a new knot, `o` to open the notebook, `?` to see all the keys, and `q` to quit.

The notebook is kept in notebook.json, in the folder where you start the program. To use another file, name it, as in `tmp/knots links.json`.

## Entering your own sketch
Number the strands of your sketch, with a new number after every crossing, whether the strand goes over or under. At each crossing, enter the four strands counterclockwise. The first and third pass underneath, as in the knot tables' PD codes, unless you press `u`.

Space or a comma ends a label, so `1 4 2 5`, `1,4,2,5` and `1, 4, 2, 5` are all the same crossing. Backspace takes back a digit or an entry, and `z` undoes a change. Ctrl-H is Backspace on every screen, since some terminals send it that way.

An unfinished diagram is "flat so far" if some way of filling its blanks and adding crossings would finish it. Otherwise, `!` marks an entry that can't be drawn along with the others, and `?` marks a crossing that may be the cause. To see both, type `1 5 2 4 3 6 4 1 5 2 6 3` and Space in a new form. That trefoil's first crossing was read clockwise, so Home and then `r` mends it. Above 1,000 crossings the `?` hints are left out, since finding them could take minutes, and the report says so.

## Reading the results
- The bracket is scaled so that a plain circle's is 1.
- The normalized bracket is the bracket times (-A^3)^-w, where w adds up the signs of the crossings at which a loop meets itself. It's the same for every drawing. For a knot, it's the Jones polynomial with A^-4 for t.
- The writhe adds up the signs of all the crossings, with the loops directed as `c` directs them. A crossing is +1 if, looking along its under-strand, the over-strand runs from left to right, and else -1.
- The Jones polynomial is the bracket times (-A^3)^-w, where w is that writhe, with t for A^-4. It's written from the lowest power to the highest, and a power that isn't whole is in halves, as in `t^(-7/2)`.
- An entry is a possible match if it has the same number of loops, number of colorings and normalized bracket, or those of your knot's mirror image. Different knots can match, so that's never proof.

PgUp and PgDn scroll the report. It goes back to its top after a change, an undo, `n`, pasting a code or opening an entry.

### Two warnings about links
**Some links get neither a writhe nor a Jones polynomial,** and the report says why. `c` directs a loop of more than two strands by its labels, so where loops are linked, renumbering could change the writhe, and results never depend on your numbering. Every knot gets both, and so does every link whose linking numbers are all 0. A loop of two strands is directed by how its rows are written, so the Hopf link of two crossings gets both too, for those directions.

**A link and its mirror image can show the same Jones polynomial,** since their loops may be directed differently. The Hopf link `4 1 3 2 3 1 4 2` with `u` on its second row has -t^(1/2) - t^(5/2), and still has it after `u` on both rows. Only for a knot does every drawing have the same polynomial, and its mirror image that one with t^-1 for t.

## The notebook
Press `o` to list the notebook's entries, and Enter to open the one that's selected.

**Press `/` in the list** to see only the names that contain what you type or paste, whatever their case. Enter keeps the shorter list, and Esc restores the whole. Closing the list forgets the search.

**Press Del or Backspace in the list** to remove the selected entry. You're asked first, and the list stays open. While you're typing a search, they edit that instead.

**Save before you close the terminal.** Closing it may lose unsaved work, since no drafts are kept.

If another program empties or removes the notebook, the next save starts a new one. It doesn't offer to restore the old entries.

## Pasting and copying PD codes
**Pasting needs a terminal that marks pastes** (bracketed paste), as most do. In any other, the text acts as keys. It never removes an entry from the notebook, but it can still edit the form, save it, or agree to discard unsaved work. Such a save can replace an entry's diagram, as yours can.

A code is one or more crossings, with or without a comma between them. Each is four labels separated by commas, in `[]`, `()` or `{}`, with an optional `X` before it, and its first and third pass underneath. The whole may be in one more pair of brackets, with an optional `PD` before that. Bare labels are a code too, if they come in fours. So these are all the trefoil:

    PD[X[1,4,2,5], X[3,6,4,1], X[5,2,6,3]]
    {{1, 4, 2, 5}, {3, 6, 4, 1}, {5, 2, 6, 3}}
    (1,4,2,5) (3,6,4,1) (5,2,6,3)
    1 4 2 5 3 6 4 1 5 2 6 3

**Paste a code in the form** to start a new, unnamed knot with its rows. It needn't be finished or flat. You're asked about unsaved work, as at `n`. Any other paste changes nothing, and a notice says where it went wrong.

**Paste a table in the notebook's list** (`o`) to add it. Each line that isn't blank is a name and a finished diagram's code. The name ends at the line's last colon, or else its first tab.

    3_1: [[1,5,2,4],[3,1,4,6],[5,3,6,2]]
    p. 12: Hopf: X[4,1,3,2], X[2,3,1,4]

If a line is wrong or repeats an earlier line's name, nothing is added, and you're told which and why. Otherwise you're asked, and the entries are saved together. A name that's in the notebook keeps its diagram, and counts as "already there" if the rows are the same, or else as "taken".

**Press `c`** to see a finished diagram's code, until Esc. The arrows, PgUp, PgDn, Home, End and the wheel scroll it. It also goes to the clipboard, if the terminal allows that (OSC 52), though many drop a code of more than about 75 KB. To select it with the mouse, most terminals need Shift held. Your form keeps its labels, but other tools read directions from them, so the code is renumbered as in the tables:

- Loops are taken in order of their lowest label, and strands are numbered along them from 1.
- Each loop starts at its lowest label, and heads for the lower of that strand's two neighbors. A loop of two strands heads the way that its first underpass in the form is written.
- Crossings keep their order. Each begins at its incoming under-strand, and goes counterclockwise.

## What's proved
The proofs cover the calculations, whenever they return an answer. **What surrounds them is only tested:** reading keys and pastes, handing the right diagram and notebook to each calculation, wording and drawing its answer, asking you questions, and reading and writing the notebook's file.

The diagram:
- It counts as finished exactly when it has a crossing, has no blanks, uses every label exactly twice and can be drawn on a sphere, as judged by Euler's formula.
- No entry or crossing is blamed while some way of filling the blanks and adding crossings would finish it. Otherwise, which ones get the blame is only tested, and so is that a diagram which is "flat so far" can be finished.
- It has a code for `c` exactly when it's finished. What the code says is only tested.

The results:
- A finished diagram has results exactly when it has 24 crossings or fewer.
- The count of three-colorings is exact.
- Every coefficient of the bracket is exactly that of Kauffman's sum over all states, and working it out can't overflow.
- The normalized bracket is exactly the bracket times a power of -A^3. That it's the right power is only tested, and so is the number of loops.
- A Jones polynomial is exactly the bracket times (-A^3)^-w, where w is the writhe that's given with it. The writhe itself, which diagrams get the two lines, and writing the polynomial in t are only tested.
- Renumbering the strands never changes whether a diagram is finished, or its results. That includes the writhe and the Jones polynomial, and whether they're given.
- The possible matches are all the entries whose results match, mirror images included, and no others. Each entry's results are those of its own diagram. Finding a name with `/` is only tested.
- The report is never left over from an earlier diagram. It doesn't count a half-typed label, and its matches go by the copy of the notebook that the program holds. Keeping that copy up to date is only tested.
- Every change to the diagram is noticed. That the report then goes back to its top is only tested.

The notebook:
- Saving or removing a knot changes no other entry. Either is refused exactly when it would lose a diagram other than the one that you opened, saved or agreed to lose. Remembering that one is only tested.
- Adding a table changes or removes no entry. It adds each knot whose name is free, and nothing else. The three counts are only tested.
- A table is accepted only if every diagram in it is finished. That a good table is accepted is only tested.

Outside the bracket, overflow is checked at run time, so the count of colorings or a power can't wrap around.

## What's only tested
The tests use knots from the tables, and random diagrams. Those are closed braids, and sketches that can be any flat diagram.

**Finding mistakes.** "Flat so far" agrees with trying every completion of all 140,152 wirings of three crossings, and never leads to a dead end as up to 24 crossings are joined at random. Tests check the traced loops and regions, and which entries and crossings are marked. They follow each `?` hint, on sketches with up to three slips.

**The results.** The normalized bracket and the Jones polynomial agree with the knot tables, and with the formula for a torus knot of 24 crossings. Reidemeister moves keep a match and a knot's Jones polynomial. Copying a sketch in another order keeps those, the loops, the colorings and both brackets. Mirroring a knot puts t^-1 for t. The Jones polynomial's text reads back as the one that the writhe and the bracket give. The writhe agrees with a slow model, and is left out exactly when some renumbering would change it. As a check on the proofs' own definitions, the bracket and the colorings are also compared with the tables, with slow models and with each other, at up to 24 crossings.

**Codes.** A code is read back as its rows with any brackets and spacing, and is refused if a bracket or a label is missing. The code that `c` gives follows the numbering rules, by a slow model, at up to 48 crossings. Pasting it yields the diagram's results, and then the same code again.

**Keeping your work.** Two windows that share a notebook press random keys, while the disk is sometimes full and the file is sometimes damaged. After each key, the file, the form, the questions and the possible matches have to agree with a model. So no other entry is lost, unsaved work goes only after `y`, and a match is never shown as proof. The notebook also survives a power cut, and two copies of the program that save at once. A table is added whole or not at all.

**The keys.** Commas give the same form as Spaces, and Ctrl-H does the same as Backspace. No plain text removes an entry or asks to, on any screen. After any search, Enter and Del act on the entry that's seen selected. After Del, the list keeps its search and its selection, even if the removal fails or another window has changed the notebook.

**The screen.** In any window of at least 40 columns and 10 rows, you can read all of the report, the help and a code, as well as the cell at the cursor and "(not saved)". The foot of the form names the help's key unless a notice is there. A code has its rows to itself, and no crossing is split. A label that's shortened ends in "…", and so does a name in the list, which is only shortened once it fills its row. The report goes back to its top when it should, and otherwise stays where it was paged to.

**Speed.** The built program adds 3,000 knots of 12 crossings in under five seconds. It takes less than that to check a miscopied diagram of 1,000 or 10,001 crossings, when it's pasted and after an edit.

## Where things are
`stet prove --thorough` checks the proofs, and `stet test --thorough --scripts` runs the tests. NOTES.md has the rules that a change has to keep.

| In src/ | |
|-|-|
| crossing, wiring | A diagram as it's entered, and with its labels taken off |
| tracing, flatness, rings, groups, mistakes | Loops and regions, and what can't be drawn |
| polynomial, bracket, colorings, results, signs, jones | The results |
| sphere, kauffman, coloring_rules | The definitions of a flat drawing, the bracket and a coloring that the claims compare with. Read these, and the top of groups, to judge the proofs |
| euler, skein, sums, elimination, renumbering | Proofs alone: of flatness, the bracket (two), the colorings, and that labels don't matter |
| pd_code, knot_table, numbering | Codes and tables as text, and the tables' way of numbering strands |
| notebook, storage, catalog | The notebook, its file, and the searches for names and matches |
| form, listing, app, report | The state of the interface, and the report's wording |
| input, form_keys, list_keys | What each key does in the form and in the notebook's list |
| view, form_view, list_view, code_view, key_line | The screen |
| dialogs, help | The questions and the help, with their keys |
| main | The command line and the terminal |

A module's tests are in the .tests file that has its name, and the screen's are filed by subject.

| Tests in src/ | |
|-|-|
| editing, commas, backspace, pasting, form_view | Entering a diagram, and its table |
| report, report_paging, title | What the report says, which part is in view, and the name above it |
| saving, discarding, listing, plain_text | Saving, the question about unsaved work, the notebook's list, and text that mustn't remove an entry |
| help, key_line, code_view | The help, the line of keys, and the code that `c` shows |
| app, sharing | Two windows against a model, and several copies of the whole program |
| samples, window | Helpers: the sample knots, and a window with no terminal |

test/run.stet types into the built program, and times it on large inputs.
