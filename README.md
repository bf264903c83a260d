# shelves

A full-screen terminal program for designing built-in shelves. Draw shelves and dividers in an alcove, choose which board runs through at each joint and whether the other sits in a groove, and drop in what's to be stored. It checks the fit, estimates the sag, warns where grooves leave less than a quarter of a board, and prints a cut list, groove positions and an assembly order. Give it the gaps, a plinth and a back, and it sizes the case to suit, adds those parts and the fillers to the sheets, and says what ceiling the case needs to be stood up.

    stet build
    tmp/main hall.json            # draw; the file is saved as it changes
    tmp/main hall.json --print    # print the sheets for the workshop

To try it, press Enter to accept the alcove, `d` for a divider, `3s` for three shelves, `i` and Enter twice for some records, and `p` for the cut list.

## Keys
Tab switches between openings, boards and joints. The arrows select one, and `n` goes through them all.

| Where | Keys |
|-|-|
| Anywhere | `a` alcove size, `f` fitting (gaps, plinth, back and ceiling), `t` stock thickness and material, `p` cut list, `u` undo, `r` redo, `q` quit |
| An opening | `s` shelf, `d` divider (after a digit, that many), `w` `h` set the width or height, `W` `H` lock or unlock it, `e` `E` even out the heights in its Up sum or the widths in its Across sum, `i` drop something in, `x` take it out |
| A board | `+` `-` move by 10 mm, `m` move to a position, `<` `>` extend across the next opening, `x` remove |
| A joint | Enter swaps which board runs through, `g` groove or butt |

In a form, a field that's left blank keeps the value that it shows. In the fitting form, 0 means none.

## Limits to know before you cut
- Lengths are in millimetres, to a tenth. There are no inches.
- There's one stock, so every board has the same thickness, depth and material. The plinth and the fillers are of its thickness too.
- Until you set gaps with `f`, the case is exactly the alcove's size. Positions are from the case's corner, so add the plinth to get a height above the floor.
- The back's panels are as high as the case, and only join behind dividers that are in line from the bottom to the top.
- Any part that won't come out of a 2440 × 1220 sheet, either way round, is marked TOO BIG at the end of the cut list. It isn't split for you.
- The ceiling that's needed has no clearance added, and there's no warning unless you give the room's.
- A new thickness is refused if the locks leave nothing to take it up, so unlock something first. It's also refused if the new spacing would break a rule about joints or grooves, even where other spacing would do. Move the board or change the joint first.
- Boards that are in line stay so through a new stock, alcove, gap or plinth, even if that squeezes an unlocked opening down to 0.1. If the locks or the room force them apart, the screen says so until the next key.
- `e` and `E` leave a locked opening in the sum as it is, and even out the others. They're refused if a lock outside the sum is in the way. A board that runs on into another bay changes the openings there too.
- Sag is at the middle of a span, for new wood, with each row of things wherever in its opening it bends that span most.
- A span that a divider meets between its supports, from above or below, never says "within". It says "unsure", unless it SAGS or is NOT HELD UP, and it may sag several times its figure, and past its limit. The figures put a divider's load on the lowest shelf that runs past it and is held up, pass no load down it from the shelves above, and ignore its grooves. How it really shares the load depends on how you fix it, so an upper shelf and a lower one can each sag more than they say. Take the divider down to the floor to be sure.
- A span's figure is measured from its own two ends. If one is on a divider that doesn't reach the floor, the span also goes down with that divider.
- Work that's marked "Not saved" is lost if the terminal is closed. Quit with `q` instead, which prints the design as JSON, and keep that in a file. Once another program or copy has changed the file, this copy won't write over it.
- Quitting doesn't bring back a file that was deleted while it was open. Only a change to the design writes it again.

## What's proved and what's tested
The proofs are about the figures that the program works out. Taking your figures from the keys and forms, and putting the answers and warnings on the screen and the sheets, are only tested. So is that the program never stops with an error.

Proved:
- A design has at least one opening, and a board's thickness between any two. Along any line across or up it, the openings and board thicknesses add up exactly to the case's outside size. Adding and removing a board are proved to keep this. After a move, a resize, evening out or loading a file, it's checked on every call.
- The case, the back, the plinth and the gaps add up exactly to the alcove: across, up, and front to back.
- A new alcove or fitting that's accepted has just the figures that were asked for, and moves no board unless the case's width or height changes. Choosing a joint, sizing an opening, evening out, and adding, moving or removing a board leave the alcove and the fitting as they were.
- The ceiling that's needed is the lowest, to a tenth, that the case clears both as it's tipped up and on its plinth. A ceiling is found too low just when one is given and the case wouldn't clear it.
- The back is divided into panels that cover the case's width exactly. Each is the widest that comes out of a sheet, or if none does, it ends at the next join or the edge. Finding where panels may join, carrying their widths into the cut list, and marking a panel or any other part TOO BIG are only tested.
- No panel, rail, bearer or filler has a length or width of 0, and a bearer with two rails is as deep as the boards. That none of these parts is missing, their other sizes, and where the bearers go are only tested.
- Changing the stock, the alcove or the fitting, sizing an opening, evening out, and adding, moving or removing a board leave every locked size as it was.
- After evening out an opening's Up or Across sum, unless it's refused, the unlocked openings in that sum differ by 0.1 at most. Things stay in their openings. Evening out heights changes no width, and evening out widths changes no height. Where the odd tenths fall, and what happens to openings outside the sum, are only tested.
- Adding or removing a board leaves the other joints as they were chosen. That they go along with a board that moves is only tested.
- An upright and a level board are never both cut to run through one joint.
- There are boards all along every side of every opening. Each end of a board is cut to touch the board that it butts against, to reach the floor of its groove, or to be flush with the board that it runs past. That there's no board too many is only tested.
- Each end that doesn't run through is fixed to one board. That board has wood all across the joint, and the mark or groove on it is just where the end has to go.
- The assembly order has every board once. It fixes each end that doesn't run through in just one step, and never before both boards are in.
- Things fit just when their widths together and each one's height are within the opening, and none is deeper than the alcove less the back.
- A board is found to be weak just when grooves leave less than a quarter of its thickness, behind one or between two in opposite faces, even if those miss each other. The least wood that's found in it is what's really left. Giving this search the stock's thickness and groove depth is only tested.
- A refused change leaves the design and its undo history as they were.

Checked on every change, and on loading a file:
- Every meeting has a joint.
- A plinth has room for bearers between its rails.
- No groove goes through its board, grooves from both faces leave wood between them, and no board is cut within a thickness of another joint. It's proved that no design gets past these checks. Finding which faces of a joint have a board on them is only tested.

Only tested:
- The case as a whole. On generated designs, a test builds it from nothing but the printed cut list, grooves and assembly order. Each board has to be in one piece, and with the openings they have to fill the case exactly once. The sheets have to warn of just the boards that come out weak, and just the parts that are too big for a sheet. It then fixes the back, the plinth and the fillers, each part once, and with the gaps they have to make up the alcove.
- That a change is accepted unless a rule is against it. A separate model says which, on generated designs, up to the thickest stock that the locks allow.
- That evening out the same sum again changes nothing, and that an evened bay is just like one that's freshly divided. On generated designs, every sum is evened out and compared with a model that carries each board to its place.
- That unlocked openings share a difference in proportion, that the hardest hit loses no more than it must, and that boards in line, whether or not they meet, only part where the locks or the room force it, and that the screen says when they do. The proofs would let an unlocked opening be any size.
- Sag, and which shelves are held up, against the textbook formulas and a model that follows every load down, for generated designs and stock. The model tries each row at every tenth of its opening, and the middle of a span may never sag more than its estimate when the rows are slid at random. A span that says "within" has to have no divider fixed between its supports, and to stay under its figure away from its middle too, whether dividers load the lowest shelf or the highest. It's an estimate, and hasn't been compared with real shelves.
- Saving, through power cuts, a failing disk and two copies that save in any order, and opening a file from before there were gaps.
- That the same board or joint stays selected through a new alcove, fitting or stock, or a move.
- The screen, the keys, undo and redo, the forms, the wording of the sheets, and that each name and size in their picture can be read.
