# Knot Crossing Form
A full-screen terminal form for copying a hand-drawn knot or link, crossing by crossing. It traces the loops and regions as you go, and points to entries that can't belong to a flat drawing. For a finished diagram of up to 24 crossings, it counts three-colorings, computes the Kauffman bracket, and lists possible matches in your notebook.

    stet build -o tmp/knots
    tmp/knots               # keeps the notebook in notebook.json
    tmp/knots links.json    # or in this file

## Entering a knot
Number the strands of your sketch, with a new number after every crossing, whether the strand goes over or under. At each crossing, enter the four strands counterclockwise, with Space after each. The first and third pass underneath, as in the knot tables' PD codes, unless you press `u`.

For a left-handed trefoil, type `1 4 2 5 3 6 4 1 5 2 6 3` and Space:

    Three-colorings: 9 (6 nontrivial)
    Bracket: A^7 - A^3 - A^-5
    Normalized: -A^16 + A^12 + A^4

Press `s` to save it under a name, `o` to open the notebook, `n` for a new knot and `q` to quit. `?` lists all the keys.

- `!` marks an entry that can't be drawn along with the others, and `?` a crossing that may be the cause. To see both, type `1 5 2 4 3 6 4 1 5 2 6 3` and Space, in which the first crossing was read clockwise. Home and then `r` mends it.
- The bracket of a plain circle is 1. The normalized bracket is the bracket times (-A^3)^-w, where w adds up the signs of the crossings at which a loop meets itself. It's the same for every drawing. For a knot, it's the Jones polynomial with A^-4 for t.
- An entry is a possible match if it has the same number of loops, number of colorings and normalized bracket, or those of your knot's mirror image. Different knots can match, so that's never proof.

## What's proved
- A diagram counts as finished exactly when it has a crossing, has no blanks, uses every label exactly twice and passes the flatness check. That the check is right is only tested.
- Renumbering the strands never changes whether a diagram is finished, or its results.
- Adding a multiple of one polynomial to another, and mirroring one, give exact coefficients.
- The search of the notebook finds every entry whose results match, and no other. Keeping each entry's results up to date is only tested.
- Putting a knot in the notebook, or removing one, changes no other entry. It's refused exactly when it would lose a diagram other than the one that it was told it could. Asking you about that, and writing the file, are only tested.

## What's only tested
- The flatness check agrees with Euler's formula on all 140,152 partial and complete wirings of three crossings, and on random braids with and without mistakes.
- The bracket and the colorings agree with the knot tables, and with trying every state and coloring of random braids. A match survives Reidemeister moves.
- The traced loops and regions, the marks, the screen and its keys.
- The notebook survives a power cut, a full disk and two copies of the program saving at once.

Overflow is checked at run time, so a number can't wrap around. src/bracket.stet explains why 24 crossings can't reach it.

## Where things are
| In src/ | |
|-|-|
| crossing, wiring | A diagram as it's entered, and with its labels taken off |
| tracing, flatness, mistakes | Loops and regions, and what can't be drawn |
| polynomial, bracket, colorings, results, renumbering | The results, and the proof that labels don't affect them |
| notebook, storage, catalog | The notebook, its file, and the search for matches |
| form, app, report | The state of the interface, and its wording |
| view, form_view, dialogs, main | The screen and the keys |
