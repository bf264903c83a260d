# Notes

## Rules that must always hold
1. **Sums.** Openings and board thicknesses add up exactly to the case's outside size, in both directions. The case, back, plinth and gaps add up exactly to the alcove: across, up, and front to back.
2. **Locks.** A locked opening keeps its size, whatever happens to the stock, the alcove, the gaps, the plinth or the other boards. That size can't be typed over, divided or joined to another until it's unlocked.
3. **Crossings.** Two boards never both run through one crossing.
4. **Cutting.** Boards that are cut and grooved as listed go together with no gap and no overlap. A change that would leave a part no length or width, or have grooves cut a board in two, is refused.
5. **Assembly.** The assembly order has every part once, and never fixes one to a part that isn't there yet. If boards end on each other in a ring, it says which one to prop.
6. **Fit.** Nothing is said to fit an opening that's too small for it. Things stand side by side, and are never turned or stacked. One that doesn't fit stays, with a warning.
7. **Refusals.** A refused change gives the reason, and leaves the design as it was.
8. **Saving.** A saved design is never lost, and no copy writes over a damaged file, or over what another copy or program has saved.
   - A copy only replaces the contents that it read or last wrote, or a new file's starting design. Copies go by the file's contents, so a change that another copy saved and undid, unseen, doesn't stop a save.
   - Once a copy has found the file changed, it writes nothing more while that file is there, even if the old contents come back. It says "Not saved" unless the file holds the very design that it shows.
9. **Weak boards.** No board is left with under a quarter of its thickness without a warning, which isn't a refusal.
   - What's left is the wood behind one groove, or between grooves in opposite faces. Between two, that's the gap along the board, or the thickness less both depths, whichever is more.
   - The warning gives the least that's left in the board. It's at the end of GROOVES, under the picture on the screen, and in the details of the board and its weak joints, which are drawn in red.
10. **Sag.** A span that says "within" sags no more than its figure, wherever the rows of things are slid within their openings.
    - A span rests on simple supports, and the back bears nothing. The bottom board lies on the floor, and a plinth counts as the floor.
    - A divider that doesn't reach the floor is a load and not a support, and so is whatever stands on top of it. If no shelf that's held up runs past it, the shelves that end on it say NOT HELD UP in place of a figure.
    - Each row is placed to a tenth, without regard to the other rows, whether it stands on the span or its weight comes down through dividers. It counts once on a span, and may count in full on several. The span's kg is its load with the rows placed so, and its sag is given to the nearest hundredth.
    - An unsure span reads "about 0.49, unsure, limit 1.47", in neither green nor red, and gets no ▼. SAG then ends with a line that says why.
11. **Staying in line.** A new stock, alcove, gap or plinth never parts boards that were in line, unless the locks or the room force it, and then the screen says so.
    - Shelves at one height, and dividers one above the other, are in line whether or not they meet.
    - If some have to part, the others still stay in line. Where there's a choice, boards that meet are kept together first, and then a board goes with the leftmost shelf or the lowest divider that it can.
12. **Evening out.** The unlocked openings in a sum that was evened out differ by 0.1 at most, and evening it out again changes nothing. Odd tenths fall as they do for `s` and `d`.
    - The boards move all at once, each as it would by hand, and only the result has to be buildable. Things stay in their openings.
    - A lock on the width of another opening in the same bay is outside the sum, so it has `E` refused.
    - It's one step to undo, or none if no board moves, and the same opening stays selected.
13. **The ceiling.** No case is too tall for the given ceiling without a warning, which isn't a refusal.
    - The case needs a ceiling as high as the diagonal of its side, back included, rounded up to a tenth, or as its top when it's on the plinth, if that's more. The report always gives that figure.
    - If the ceiling is lower, it says WON'T STAND UP, and so does the screen, whatever is selected. A ceiling that's lower than the alcove has no warning of its own.

## Other rules

### The case and the alcove
- No length is over 100 m.
- The case always has two sides, a top and a bottom. The screen and the report give its size and the alcove's, and the screen's sums include the gaps and the plinth.
- The gaps, plinth, back and ceiling are saved, and a file that doesn't have them has none. They're applied together, as one step to undo, and a new alcove keeps them. If they change the case's size, it's refitted or refused as for a new alcove.
- Unlocked openings share a change of stock or alcove in proportion to their sizes. Where bays side by side can't all do that, the opening that's hardest hit loses as little as it can, and each bay shares out what it's left with.

### Boards and joints
- Only the last digit from 2 to 9 counts before `s` or `d`, so `12s` adds two shelves. When an opening is divided, its things go in the left or lower part.
- A new board butts against those that were there, unless it lines up with a joint on the far face. Then it shares that joint, and so may sit in a groove, or become one with the board beyond.
- A board can't be removed while another ends on it, unless that one is in line with a board on the far face, and then the two become one.
- A board that's moved goes whole, with its joints and any boards that locked openings tie to it. Those that are only in line with it stay behind, with no notice.
- Sizing an opening moves the board above it or to its right, or the other one if that can't move.
- Grooves all have one depth and run from front to back.
- A board can't be cut at a joint that's within a thickness of another on its far side, and two joints only line up into a crossing if they're made alike.
- After a new alcove, fitting or stock, the same piece of wood, or the same meeting of boards, is selected, even if its name has changed. So is a board that's moved or extended. If it has become one with another, that one is selected. If a crossing has parted, one of its two joints is, and if the piece between two cuts is gone, one of those beside it.

### The back, the plinth and the fillers
- The back is fixed behind the boards and covers the case, so it stops above the plinth. Every board is narrower by its thickness, and fit and sag use that width.
- The back's panels are B1, B2… from the left. A join is at the middle of its dividers, rounded down to a tenth. From the left, each panel is the widest that comes out of a sheet. If none does, it ends at the next join or the case's edge.
- The plinth is a frame on edge, as wide as the case and as deep as its boards, and stands right under them. P1 and P2 are its front and rear rails. Bearers P3, P4… from the left butt between them, one squarely under each side and each divider that reaches the bottom board.
- A filler, FL, FR or FT, covers each gap, and is cut 10 wider for scribing. FL and FR are as long as the alcove is high, and FT as the case is wide.
- In the cut list, the back, the plinth and the fillers follow the boards, if the case has them. The TOO BIG lines go by each part's size as it's cut, in the order of the rows.
- After the boards, the assembly order checks the diagonals, fixes the back, makes and sets the plinth, puts the case in, and fits the fillers. It gives the mark for each bearer's left face from the rails' left end, and how far the plinth and the case stand from the left wall.
