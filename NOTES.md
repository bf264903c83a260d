# Notes

## Open questions
- **Should a copy be refused after another has saved a change and then undone it?** Copies go by the file's contents. If the file is back to just what a copy read or last wrote, and that copy didn't try to save in between, it can't tell, and saves its next change. The design that it replaces is one that it had itself. Telling would take a mark in the file that changes at every save, or the file's time, which a backup or `touch` would trip.

## Rules that must always hold
1. Openings and board thicknesses add up exactly to the case's outside size, in both directions.
2. A locked opening keeps its size, whatever happens to the stock, the alcove, the gaps, the plinth or the other boards.
3. Two boards never both run through one crossing.
4. Boards that are cut and grooved as listed go together with no gap and no overlap.
5. The assembly order has every part once, and never fixes one to a part that isn't there yet.
6. Nothing is said to fit an opening that's too small for it.
7. A saved design is never lost, and a refused change leaves the design as it was.
8. A span that says "within" sags no more than its figure, wherever the rows of things are slid within their openings.
9. A new stock, alcove, gap or plinth never parts boards that were in line, unless the locks or the room force it, and then the screen says so.
10. No board is left with under a quarter of its thickness, behind a groove or between opposite ones, without a warning.
11. The case, back, plinth and gaps add up exactly to the alcove: across, up, and front to back.
12. No case is too tall for the given ceiling without a warning.
13. With the gaps, plinth, back and ceiling all at 0, the case is the alcove's size, and has no parts but its boards.
14. No part is left with no length or width. A change that would do that is refused, with the reason.
15. Openings that were evened out differ by 0.1 at most.
16. Evening out the same sum again changes nothing.
17. No copy ever writes over what another has saved.

## Other rules
- Lengths are millimetres, exact to a tenth, and at most 100 m.
- There's one stock, so every board has the same thickness, depth and material.
- The case always has two sides, a top and a bottom. It's the alcove less the left, right and top gaps and the plinth, and with its back it's as deep as the alcove. Positions are measured from the case's bottom left corner.
- The gaps, plinth, back and ceiling are saved, and 0 means none, as in a file that doesn't have them. They're applied together, as one step to undo, and a new alcove keeps them. If they change the case's size, it's refitted or refused as for a new alcove. The back and the ceiling move no board.
- The screen and the sheets give the alcove's size and the case's. The screen's sums include the gaps and the plinth.
- The back is fixed behind the boards and covers the case. Every board is narrower by its thickness, and fit and sag use that width. Sag ignores the back itself.
- The back is cut in panels of the case's height, so it stops above the plinth. They're B1, B2… from the left. They join only behind an unbroken line of dividers from the bottom to the top, at its middle, rounded down to a tenth. From the left, each is the widest that comes out of a 2440 × 1220 sheet, either way round. If none does, it ends at the next join or the case's edge.
- The plinth is a frame on edge, as wide as the case and as deep as its boards, and stands right under them. P1 and P2 are its front and rear rails. Bearers P3, P4… from the left butt between them, one squarely under each side and each divider that reaches the bottom board.
- A filler, FL, FR or FT, covers each gap, and is cut 10 wider for scribing. FL and FR are as long as the alcove is high, and FT as the case is wide.
- The back, the plinth and the fillers follow the boards in the cut list. All but the back are of the stock's thickness.
- The cut list ends with a TOO BIG line for every part that won't come out of a 2440 × 1220 sheet, either way round and as it's cut, in the order of its rows. That's a warning, and no part is split for it.
- After the boards, the assembly order checks the diagonals, fixes the back, makes and sets the plinth, puts the case in, and fits the fillers. It gives the mark for each bearer's left face from the rails' left end, and how far the plinth and the case stand from the left wall.
- The case needs a ceiling as high as the diagonal of its side, back included, rounded up to a tenth, or as its top when it's on the plinth, if that's more. The sheets always give that figure. If the ceiling is lower, they say WON'T STAND UP, and so does the screen, whatever is selected. That's a warning and not a refusal. A ceiling that's lower than the alcove has no warning of its own.
- A thickness is refused if the locks leave nothing to take it up, or if the spacing would break a rule about joints or grooves. No other spacing is tried.
- Unlocked openings share a change of stock or alcove in proportion to their sizes. Where bays side by side can't all do that, the opening that's hardest hit loses as little as it can, and each bay shares out what it's left with.
- Shelves at one height, and dividers one above the other, move as one through a change of stock or alcove, whether or not they meet. If some have to part, the others still stay in line. Where there's a choice, boards that meet are kept together first, and then a board goes with the leftmost shelf or the lowest divider that it can. The screen says that some had to part until the next key.
- Staying in line may cost any amount. Boards only part when there's no room at all, so one that follows a locked board may squeeze an unlocked opening down to 0.1.
- After a new alcove, fitting or stock, the same piece of wood, or the same meeting of boards, is selected, even if its name has changed. So is a board that's moved or extended. If it has become one with another, that one is selected. If a crossing has parted, one of its two joints is, and if the piece between two cuts is gone, one of those beside it.
- Sizing an opening moves the board above it or to its right, or the other one if that can't move. A moved board takes along any that locked openings tie to it. Moving a board gives no notice that boards went out of line.
- With an opening selected, `e` evens out the unlocked heights in its Up sum, and `E` the unlocked widths in its Across sum. Odd tenths fall as they do for `s` and `d`. The keys do nothing on a board or a joint.
- A locked opening in the sum keeps its size, and the others share the rest. A lock outside the sum that's in the way, such as on the width of another opening in the same bay, has the key refused, with the reason.
- Evening out moves the boards between those openings all at once, and only the result has to be buildable, or else it's refused with the reason. Each moves as it would by hand: whole, with its joints and any boards that locks tie to it, and without those that are only in line with it. There's no notice, and things stay in their openings.
- Evening out is one step to undo, or none if no board moves, and the same opening stays selected.
- A locked size can't be typed over, divided or joined to another until it's unlocked.
- A new board butts against those that were there, unless it lines up with a joint on the far face. Then it shares that joint, and so may sit in a groove, or become one with the board beyond. A board can't be removed while another ends on it, unless that one is in line with a board on the far face, and then the two become one.
- Grooves all have one depth and run from front to back. They may not cut a board in two, alone or from both faces.
- A board is weak where less than a quarter of its thickness is left, behind one groove or between grooves in opposite faces. Between two, what's left is the gap along the board, or the thickness less both depths, whichever is more. That's a warning and not a refusal. GROOVES ends with a line for each weak board, giving the least that's left. The screen lists them on a line under the picture, and draws their weak joints in red. The details of such a board or joint give the least that's left in the board.
- A board can't be cut at a joint that's within a thickness of another on its far side, and two joints only line up into a crossing if they're made alike.
- Things stand side by side, and are never turned or stacked. One that doesn't fit stays, with a warning. When an opening is divided, they go in its left or lower part.
- Sag is for new wood on simple supports. The bottom board lies on the floor, and a plinth counts as the floor. A divider that doesn't reach the floor is a load and not a support, and so is whatever stands on top of it. It rests on the lowest shelf that runs past it and is held up. If there's none, the shelves that end on it aren't held up, and get a warning in place of an estimate.
- The figures for sag ignore grooves, and a shelf passes no load through a divider to the shelf below if both run past it.
- A span is unsure if a divider meets it between its supports, from above or below. In place of "sags 0.49, within 1.47" it says "about 0.49, unsure, limit 1.47", in neither green nor red, and it gets no ▼. "SAGS" and "NOT HELD UP" take precedence. If any span says "unsure", SAG ends with a line that says why.
- Sag is given to the nearest hundredth. For each span, each row of things is taken wherever in its opening, to a tenth, it bends that span most, whether it stands on the span or its weight comes down through dividers. It counts once on a span, and is placed without regard to the other rows. The span's kg is its load with the rows placed so, and one row may count in full on several spans.
- If boards end on each other in a ring, the assembly order says which one to prop.
- Only the last digit from 2 to 9 counts before `s` or `d`, so `12s` adds two shelves.
- A file that's damaged, or that another program has changed, is never written over. One that's deleted while it's open is only written again after a change. If the last save fails, the design is printed as JSON.
- A copy only replaces the contents that it read or last wrote, or a new file's starting design. Once it has found the file changed, it writes nothing more while that file is there, even if the old contents come back. It says "Not saved" unless the file holds the very design that it shows.
