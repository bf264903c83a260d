# shelves

This is a full-screen terminal program for designing built-in shelves. You draw shelves and dividers in an alcove, choose which board runs through at each joint and whether the other sits in a groove, and drop in what's to be stored. It checks the fit, estimates the sag, and warns where grooves leave less than a quarter of a board. It then prints a report for the workshop, with a cut list, groove positions and an assembly order.

If you give it the gaps, a plinth and a back, it sizes the case to suit, and adds those parts and the fillers to the report. It also says how high a ceiling you need to stand the case up.

## A first bookcase
Build the program, and start it on a new file. The design is saved there as it changes.

    stet build
    tmp/main hall.json

1. Type `900` and press Enter. The alcove is now 900 wide, and keeps its height of 2100 and its depth of 330.
2. Press `d` to add a divider.
3. Type `2s` to add two shelves in the left bay.
4. Press `i`, and then Enter twice, to drop in 50 records.
5. Press `q` to quit.

Now print the report. You can also see it while you draw, by pressing `p`.

    tmp/main hall.json --print

It begins like this. The uprights are U1 to U3 from the left, and the level boards are S1 to S4 from the bottom.

    Alcove 900 wide × 2100 high × 330 deep
    Case 900 wide × 2100 high × 330 deep, in 18 mm stock
    Needs a ceiling of 2125.8.

    CUT LIST
    Lengths include what sits in grooves, and nothing for the saw's kerf.
    Qty  Length  Width  Thick  Boards
      2    2100    330     18  U1 U3
      1    2064    330     18  U2
      2     864    330     18  S1 S4
      2     423    330     18  S2 S3

The rest gives the grooves, the assembly order, whether the records fit, each shelf's sag and a front view.

## Keys
Tab switches between openings, boards and joints. The arrows select one, and `n` goes through them all. For an opening, the screen adds up all that a tape would cross when it's laid across the alcove there, or up it. Those are its Across and Up sums.

| Where | Key | What it does |
|-|-|-|
| Anywhere | `a` | Sets the alcove's size. |
| | `f` | Sets the fitting, which is the gaps, the plinth, the back and the ceiling. |
| | `t` | Sets the stock's thickness, the depth of grooves and the material's figures. |
| | `p` | Shows the report. Esc, `p` or `q` goes back to the drawing. |
| | `u`, `r` | Undoes or redoes a change. |
| | `q` | Quits. |
| An opening | `s`, `d` | Adds a shelf or a divider. After a digit, it adds that many. |
| | `w`, `h` | Sets the width or the height. |
| | `W`, `H` | Locks or unlocks the width or the height. |
| | `e`, `E` | Evens out the heights in its Up sum, or the widths in its Across sum. |
| | `i` | Drops something in. |
| | `x` or Delete | Takes out what was last dropped in. |
| A board | `+` or `=` | Moves it 10 mm up or to the right. |
| | `-` | Moves it 10 mm down or to the left. |
| | `m` | Moves it to a position. |
| | `<`, `>` | Extends it across the next opening. |
| | `x` or Delete | Removes it. |
| A joint | Enter or Space | Swaps which board runs through. |
| | `g` | Switches between a groove and a butt joint. |

In a form, Enter applies the figures and Esc cancels. A field that's left blank keeps the value that it shows. In the fitting form, 0 means none.

## Limits to know before you cut
### Sizes and parts
- Lengths are in millimetres, to a tenth. There are no inches.
- There's one stock, so every board has the same thickness, depth and material. The plinth and the fillers are of its thickness too.
- Until you set gaps or a plinth with `f`, the case is exactly the alcove's size. Positions are from the case's bottom left corner, so add the plinth to get a height above the floor.
- The back's panels are as high as the case, and only join behind dividers that are in line, unbroken, from the bottom to the top.
- Any part that won't come out of a 2440 × 1220 sheet, either way round, is marked TOO BIG at the end of the cut list. It isn't split for you.
- The ceiling that's needed has no clearance added, and there's no warning unless you give the room's.

### Changing a design
- A new thickness is refused if the locks leave nothing to take it up, so unlock something first. It's also refused if the new spacing would break a rule about joints or grooves, even where other spacing would do. Move the board or change the joint first.
- Boards that are in line stay so through a new stock, alcove, gap or plinth, even if that squeezes an unlocked opening down to 0.1. If the locks or the room force them apart, the screen says so until the next key.
- `e` and `E` leave a locked opening in the sum as it is, and even out the others. They're refused if a lock outside the sum is in the way. A board that runs on into another bay changes the openings there too, so check that things still fit.

### Sag
- Sag is an estimate, and hasn't been compared with real shelves. It's for the middle of a span, in new wood, with each row of things wherever in its opening it bends that span most. It ignores grooves.
- A span that a divider meets between its supports, from above or below, never says "within". It says "unsure", unless it SAGS or is NOT HELD UP, and it may sag several times its figure, and past its limit. Take the divider down to the floor to be sure.
- The figures put such a divider's load on the lowest shelf that runs past it and is held up, and pass no load down it from other shelves that run past it. How it really shares the load depends on how you fix it, so an upper shelf and a lower one can each sag more than they say.
- A span's figure is measured from its own two ends. If one is on a divider that doesn't reach the floor, the span also goes down with that divider.

### Saving
- Once another program or copy has changed the file, this copy won't write over it.
- Work that's marked "Not saved" is lost if the terminal is closed. Quit with `q` instead, which prints the design as JSON, and keep that in a file.
- Quitting doesn't bring back a file that was deleted while it was open. Only a change to the design writes it again.

## What's proved and what's tested
`stet prove` runs the proofs, and `stet test --scripts` runs the tests.

These things are **proved** of the figures that the program works out, for every design:
- Along any line across or up the case, the openings and boards add up exactly to its outside size. With the back, the plinth and the gaps, it adds up exactly to the alcove.
- Locked sizes stay as they are through a new stock, alcove or fitting, and when boards are added, moved, evened out or removed. A refused change alters nothing.
- An accepted alcove or fitting has just the figures that were asked for, and moves no board unless the case's width or height changes. Work on boards and joints leaves those figures alone.
- Every opening has boards all round it, and two boards never both run through one joint. Each end is cut to suit its joint, and its mark or groove is just where it has to go. Adding or removing a board leaves the other joints as they were chosen.
- The assembly order has every board once, and fixes each joint once, never before both boards are in.
- Things are found to fit, a board to be weak and a ceiling to be too low just when they are. The wood that's found at a weak groove is what's really left, and the ceiling that's needed is the lowest that will do.
- The unlocked openings in an evened sum differ by 0.1 at most. They keep their things, and their sizes in the other direction.
- The back's panels cover the case's width exactly, and each is the widest that its joins and a sheet allow. No panel, plinth part or filler has a length or width of 0, and a bearer with two rails is as deep as the boards.

Some rules are **checked on every call**, and it's proved that no design gets past the checks. The sums are checked whenever boards move or a file is opened. Every change and file is also checked for a groove that cuts a board in two, a board that's cut within a thickness of another joint, and a plinth with no room for bearers.

Everything else is **only tested**, mostly on generated designs and against separate models:
- The keys, the forms, the selection, undo, the screen and the report are tested, as is that the program never stops with an error. That includes passing your figures to the proved code, and showing its answers and warnings.
- The case as a whole is tested by building it from nothing but the printed report. That covers there being a joint at every meeting and no part too many or too few, which faces of a joint have a board on them, where panels may join, the bearers' places, the other sizes of the plinth and the fillers, and TOO BIG.
- Where boards go is tested: that they stay in line, share a change in proportion and take their joints along, and that evening out twice changes nothing. So is that a change is accepted unless a rule is against it.
- Sag, and which shelves are held up, are tested against the textbook formulas and a model that follows every load to the floor.
- Saving is tested through power cuts, a failing disk and two copies that save in any order.

NOTES.md has the rest of the rules.
