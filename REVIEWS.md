# Reviews

## 2027-01-09, after evening out (f291fc0)
**No bug found.**

### What was tried
All of it was in the built program, on a terminal.
- 1,500 sessions of random keys, on screens from 1 × 1 to 200 × 60. None panicked, and every file opened again. In each cut list, the boards less their grooves, with the openings, made up the case's area exactly.
- `e` or `E` 6,000 times on those designs, against a new model written from the ticket and NOTES.md. Sizes, joints and things all agreed, and so did which were refused (911, for locks, room or joints). Where boards moved, the same key again changed nothing, and one `u` took it back.
- Files that were cut short, empty, wrongly edited, without a fitting, behind a link, in a missing folder, deleted while open, or open in two copies. The sheets were piped back in as a design. A signal or a closed terminal just after a key still saved it.
- Alcoves of 0.8 mm and 100 m, the largest things, names with wide or control characters, and design keys pressed while a dialog is open.
- 900 staggered openings with things and locks. Evening out, a new stock, a new alcove and the sheets each took under 0.4 s.

### For the owner to decide
These follow the rules as they're written, or nearly, but could hurt. The worst is first. Each starts from a new file with the defaults, and the true sags are worked out from beam formulas.

1. **A deep groove in the middle of a shelf gets no warning at all.** Make the alcove 900 wide, with `s`, `d` above the shelf, and 25 records beside the divider. Groove the divider's foot 13.5 deep. S2 has 4.5 mm left at mid-span, a 64th of its stiffness there. It isn't WEAK, and it "sags 1.24, within 1.47", as it does with no groove. Should a grooved span's verdict say that the groove is left out?
2. **`e` can squeeze an opening in another bay to nothing, with no notice.** In 1200 × 2100, add a shelf, `s` above it, `d` below it, and `s` to the right of that divider. Make the lowest right opening 657.8 high, and drop paperbacks in the one above it. `e` on the lower left opening takes theirs from 347.2 high to 0.2, and FIT says "197.8 too tall". A new stock or alcove may do the same. Should there be a notice when things stop fitting?
3. **A file that's deleted while it's open is lost on quitting.** Open a design, delete its file, and press `q`. The program had the only copy, but it exits with 0, saves nothing and says nothing.
4. **Once another program has changed the file, there's no way to save.** Open one file in two copies, and change it in each. The second says "Not saved", and prints its design as JSON on `q`. If its terminal is closed instead, that work is gone. Should it go to a file beside the first?
5. **A shelf under a divider can sag twice its estimate.** Make the alcove 900 wide, with `2s`, `d` between the shelves, and 50 records on the upper one. The lower one "sags 0.49", but the divider makes both sag about 0.97. README.md warns of this, but rule 8 has no such exception, and the sheets don't mention it.
6. **Sag is taken at the middle of a span, which isn't always its lowest point.** Make the alcove 1000 wide, with `s`, `d` above the shelf, that divider's left bay 100 wide, and `s` in that bay. On the small shelf, drop one Other, 90 wide, of 42 kg. S2 "sags 1.63, within 1.64", but 426 along it sags 1.66. The difference is always under 3%. Should rule 8 say "at its middle"?
7. **A board that's longer than a sheet gets no warning.** An alcove 2700 high lists sides of 2700 with no remark, though a back panel of that length is TOO BIG.
8. **With one opening's width locked, `E` depends on which opening is selected.** In 2400 × 2100, with `2d` and `s` in the left bay, make the lower left opening 600 wide and lock that. `E` there gives 600, 864 and 864. From the opening above it, it's refused for the lock. This is the open question in NOTES.md.

## 2027-01-09, a second look at the same code (25c386d)
**One bug found.** It's narrow, since it takes two copies open on one file. None was found in the cutting figures.

### The bug
**A copy that says "Not saved" can still write over what another copy has saved, and neither says so.**

Input: make a new file with the defaults, and open it in two terminals, A and B. Wait a second after each change.
1. In B, make the alcove 1000 wide. It's saved.
2. In A, make it 900 wide, and then 950. A says "Not saved: another program has changed the file".
3. In B, make it 900 wide, and press `q`. Then press `q` in A.

The right answer: the file holds B's 900, and A still says "Not saved", prints its design and exits with 1. NOTES.md says that a file that another program has changed is never written over, and rule 7 that a saved design is never lost. That's just what happens if B types 910 in step 3.

What it did: once B had saved, A's warning went away. B still showed 900, with no warning. Both exited with 0, and `--print` gave the sheets for an alcove 950 wide. It needs B to save the very design that A had earlier failed to save, as it may when someone sees "Not saved" and types the same figure in the other window.

### What was tried
All of it was in the built program, on a terminal.
- 4,000 changes of stock or alcove, on generated designs with locks and pinwheels, against a new model. None was refused that had room with its boards in line. Locks held, boards parted only where forced, and the screen said so just then. The hardest hit opening lost what it had to, give or take rounding.
- About 3,900 typed sizes and 6,600 moves, on 658 designs with swapped and grooved joints. Each that was accepted gave the figure that was asked for, and kept its selection. After extending and removing boards too, undoing it all and redoing it all each gave the same sheets as before.
- The panels, plinth, fillers and ceiling on those designs' sheets, against a new model written from the ticket. All agreed.
- Figures typed as `1,200`, `12,5`, `1e3`, `900.55` or `900mm`, and pasted with tabs or line breaks. None was misread. Resizing the terminal in a form or the sheets lost nothing.
- Saving while a form or the sheets are open, Ctrl-Z and then closing the terminal, a write that fails for its size, and file names that are 255 bytes long or aren't UTF-8. Files with a byte order mark or CR LF open. Those with a repeated or unknown key, or the design twice, are refused.
- A new stock that forces boards out of line among 900 openings, and a spiral of 150 loaded boards. Each took under 0.2 s.

A file that the user has no right to write wasn't tried.

### For the owner to decide
These go on from the eight above. Each starts from a new file with the defaults.

9. **Grooves in opposite faces that just miss each other leave a thin neck, with no warning.** Press `d`, and `s` in each bay. Set the groove depth to 9, move the left shelf up with `++`, and groove both shelves into the divider. U2 is cut half through from the right at 1023 to 1041, and half through from the left at 1043 to 1061. So its two halves are joined by 2 mm of wood, or by 0.1 with the shelf at 1059.1, and it isn't WEAK. The rule only covers grooves that overlap or touch. But such grooves are refused when they're level, so nudging one shelf is the natural thing to try. Should the wood between them count?
10. **The upper of two shelves that a divider joins can sag more than it says, though README.md says less.** Make the alcove 900 wide, with `2s`, `d` in the middle and top openings, `s` at the top left, and 50 records on that small shelf. The dividers' whole load goes to S2, which "SAGS 1.75". S3, which the upper divider stands on, "sags 0.21", as if it bore nothing. But S2, S3 and the top are fixed to the dividers and go down together, by about 0.7. This belongs with point 5.
11. **A new alcove can move the selection to another board.** Press `5s`, select S5, and make the alcove 2400 high. S4 is now selected, so a `+` or an `x` that was meant for S5 goes to S4.
12. **`>` only works once on a board.** Make the alcove 2400 wide, with `2d`, and `s` in the left bay. `>` on that shelf adds a second one in the middle bay. `>` again says "There's no opening past that end", since the first is still selected. Should the new one be selected?
