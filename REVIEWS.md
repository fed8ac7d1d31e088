# Reviews

## 2027-01-07, at b8e5c2e
One small bug, on the screen. I found no wrong result, crash or undocumented loss of work.

### Bug: in a narrow window, the notebook's list hides the names
**Input.** In a window of 40 columns and 24 rows, with an empty notebook, press `o`, paste this table and answer `y`:

    10_124: 0 1 3 2 2 3 5 4 4 5 7 6 6 7 9 8 8 9 11 10 10 11 13 12 12 13 15 14 14 15 17 16 16 17 19 18 18 19 1 0
    10_125: 0 1 3 2 2 3 5 4 4 5 7 6 6 7 9 8 8 9 11 10 10 11 13 12 12 13 15 14 14 15 17 16 16 17 19 18 18 19 1 0

**Right answer.** Both names can be read. The list is for choosing an entry by name, these have only six characters, and the form, the report and the code are all meant to work at 40 columns. No rule promises that for the list, but it's no use without names.

**What it did.** The rows look the same, so I can't tell which entry Enter will open:

    10_…  10 crossings, 3 colorings
    10_…  10 crossings, 3 colorings

An entry of 25 crossings shows none of its name, at 40, 44 or 48 columns: `…  25 crossings, too large for…`. Nothing is lost by it, since the question at `x` gives the name.

### For the owner to decide
README.md or NOTES.md names each of these, so I haven't counted them as bugs.

1. **Many links get no writhe or Jones polynomial,** though the ticket defines both for them, by the directions from `c`. Paste the tables' `6 1 7 2 8 3 5 4 2 5 3 6 4 7 1 8`: `c` gives a code, but the report gives neither line. Nor does it for a Hopf link with a kink, `4 1 3 2 2 3 1 5 5 6 6 4`. That was so for 67 of my 146 random links, which you'd still have to convert by hand. It's the first question in NOTES.md.
2. **A link and its mirror image can be shown the same lopsided Jones polynomial, with no warning.** Type `4 1 3 2 3 1 4 2u` and Space, a Hopf link. It has "Writhe: 2" and "Jones: -t^(1/2) - t^(5/2)". Press `u` on both rows, which mirrors it, and both lines stay the same, where t^-1 for t would give -t^(-5/2) - t^(-1/2). Each is right for the directions from `c`, which change too. If rule 15 covers links, this breaks it. NOTES.md's second question asks that, but has no example of mirroring.
3. **A missing notebook is replaced silently.** Save two knots, remove the file and save a third. The notice is just "Saved as …", and the first two are gone, though the program still had them. You've already settled this one.

### What I tried
All of it was in the built program, on a terminal.

- 300 random flat diagrams of up to 9 crossings, with random labels and underpasses, against a model of my own. Both brackets, the writhe, the Jones polynomial, whether those two are given, and the code from `c` all agreed, and did again after pasting that code. The ticket's longest Jones polynomial is whole at every width from 40 to 109.
- Notebooks that are cut short, aren't notebooks, have unknown or repeated fields, are behind a link or a dangling one, or are in a missing folder. Piped input, Ctrl-C and SIGTERM.
- Two windows that replace, remove and discard the same entry, and that save 60 knots each at once. Adding the same knot twice, and `x` in the middle and at the end of a long list.
- Names and searches with accents, Greek, Japanese, control characters, no-break spaces and a byte-order mark.
- Diagrams of 10,000 crossings, with and without mistakes, and tables of 13,000 diagrams of 13 crossings and 3,000 of 24. No step took a second.
- 12,000 random keys, pastes and clicks, in windows from 1 by 1 to 80 by 24.

## 2027-01-07, at ad0e6a7
A second review of the same code, which looks where the first didn't. One small bug, at the keyboard. I found no wrong result, crash or undocumented loss of work.

### Bug: Backspace does nothing in the form, on a terminal that sends it as Ctrl-H
**Input.** Use a terminal whose Backspace key sends the byte 8, as some are set to, with `stty erase ^H`. Type `13`, Backspace, `2` and Space. On any other terminal, Ctrl-H sends that byte.

**Right answer.** The label is 12. The help says that Backspace will "take back a digit or an entry", and the same key works in the name field, where `ab`, Backspace and `c` save the knot as `ac`.

**What it did.** It ignored the key, with no notice, and entered 132. That was so with TERM as `xterm` and as `vt100`. The wrong label is in plain view, and Esc drops a half-typed one.

### For the owner to decide
1. **On a terminal that doesn't mark pastes, pasting a table can remove an entry for good.** README.md warns that the text "acts as keys", but not of this, and a code pasted in the form can still work there, so you might not suspect it. Save knots as `kink` and `trefoil`, press `n` and `o`, and paste `Example by Kim: X[4,1,3,2], X[2,3,1,4]` with its line break. The `x` asks to remove `kink`, the `y` agrees, and the line break opens `trefoil`. No notice is left, and a removal can't be undone. That's what rule 13 forbids, if you meant it for such terminals too.
2. **In a narrow window, the help's list of keys is cut short,** and can't be scrolled sideways. At 40 columns, 10 of its 15 lines end in "…", as in `s o n  save, open the not…`. It's whole from 63. Up to 64 columns, the foot of the screen doesn't show that `?` is the help. No rule promises either.
3. **One slip in a huge diagram can make every edit slow.** Take two strings that twist n times, whose row i, from 0, is `2i 2i+1 2i+3 2i+2` modulo 2n, and swap the first two labels. Every crossing then gets a `?`. Pasting that takes 0.1 s at 301 crossings, 0.7 s at 1,001, 6 s at 3,001 and 72 s at 10,001. Pressing `u` took as long again, which I tried up to 3,001. Nobody draws that many by hand, so I haven't counted it.

### What I tried
All of it was in the built program, on a terminal.

- 900 typed sketches of up to 12 crossings, with up to three slips, blanks or missing rows, against a model of my own. 342 were impossible and 384 unfinished. The verdict, every `!` and `?`, the labels used once, the counts of loops and regions, and the closed regions' borders all agreed.
- A notebook of 441 knots and links of up to 24 crossings, some in separate pieces, added as a table with tabs and CRLF. After a restart I pasted each, half of them mirrored. The colorings, both brackets and all 5,359 possible matches agreed with my model.
- 25 runs of 30 random edits, moves and clicks, each undone a step at a time, back to the pasted code.
- Keys typed ahead through the list and its questions, clicks behind a dialog, the wheel, other terminals' Home and Up keys, and the report's place across a change of layout.
- Ctrl-C in six dialogs, SIGHUP, SIGINT and SIGQUIT with a half-typed name, and Ctrl-Z with a resize before `fg`.
- Opening an entry that another window has just removed, notebooks edited by hand, the largest labels through the file, and a private file's permissions after a save.
- Names with tabs, quotes, bad UTF-8 or 400 characters, and 3 MB pasted by mistake as a name or a search.
- A notebook of 60,000 diagrams of 14 crossings, which is 44 MB. Adding them and starting took up to 3 s, and a save 0.5 s.
