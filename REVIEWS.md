# Reviews

## 2027-01-09, after evening out (f291fc0)
**No bug found.**

### What was tried
All of it was in the built program, on a terminal.
- 1,500 sessions of random keys, on screens from 1 × 1 to 200 × 60. None panicked, and every file opened again. In each cut list, the boards less their grooves, with the openings, made up the case's area exactly.
- `e` or `E` 6,000 times on those designs, against a new model written from the ticket and NOTES.md. Sizes, joints and things all agreed, and so did which were refused (911, for locks, room or joints). Where boards moved, the same key again changed nothing, and one `u` took it back.
- Files that were cut short, empty, wrongly edited, without a fitting, behind a link, in a missing folder, deleted while open, or open in two copies. The sheets were piped back in as a design. A signal or a closed terminal just after a key still saved it.
- Alcoves of 0.8 mm and 100 m, the largest things, names with wide or control characters, and design keys pressed while a dialog is open.
- 900 staggered openings with things and locks. Evening out, a new stock, a new alcove and the sheets each took under 0.4 s.

### For the owner to decide
These follow the rules as they're written, or nearly, but could hurt. The worst is first. Each starts from a new file with the defaults, and the true sags are worked out from beam formulas.

1. **A deep groove in the middle of a shelf gets no warning at all.** Make the alcove 900 wide, with `s`, `d` above the shelf, and 25 records beside the divider. Groove the divider's foot 13.5 deep. S2 has 4.5 mm left at mid-span, a 64th of its stiffness there. It isn't WEAK, and it "sags 1.24, within 1.47", as it does with no groove. Should a grooved span's verdict say that the groove is left out?
2. **`e` can squeeze an opening in another bay to nothing, with no notice.** In 1200 × 2100, add a shelf, `s` above it, `d` below it, and `s` to the right of that divider. Make the lowest right opening 657.8 high, and drop paperbacks in the one above it. `e` on the lower left opening takes theirs from 347.2 high to 0.2, and FIT says "197.8 too tall". A new stock or alcove may do the same. Should there be a notice when things stop fitting?
3. **A file that's deleted while it's open is lost on quitting.** Open a design, delete its file, and press `q`. The program had the only copy, but it exits with 0, saves nothing and says nothing.
4. **Once another program has changed the file, there's no way to save.** Open one file in two copies, and change it in each. The second says "Not saved", and prints its design as JSON on `q`. If its terminal is closed instead, that work is gone. Should it go to a file beside the first?
5. **A shelf under a divider can sag twice its estimate.** Make the alcove 900 wide, with `2s`, `d` between the shelves, and 50 records on the upper one. The lower one "sags 0.49", but the divider makes both sag about 0.97. README.md warns of this, but rule 8 has no such exception, and the sheets don't mention it.
6. **Sag is taken at the middle of a span, which isn't always its lowest point.** Make the alcove 1000 wide, with `s`, `d` above the shelf, that divider's left bay 100 wide, and `s` in that bay. On the small shelf, drop one Other, 90 wide, of 42 kg. S2 "sags 1.63, within 1.64", but 426 along it sags 1.66. The difference is always under 3%. Should rule 8 say "at its middle"?
7. **A board that's longer than a sheet gets no warning.** An alcove 2700 high lists sides of 2700 with no remark, though a back panel of that length is TOO BIG.
8. **With one opening's width locked, `E` depends on which opening is selected.** In 2400 × 2100, with `2d` and `s` in the left bay, make the lower left opening 600 wide and lock that. `E` there gives 600, 864 and 864. From the opening above it, it's refused for the lock. This is the open question in NOTES.md.
