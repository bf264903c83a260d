# shelves

A full-screen terminal program for designing built-in shelves. Draw shelves and dividers in an alcove, choose which board runs through at each joint and whether the other sits in a groove, and drop in what's to be stored. It checks the fit, estimates the sag, and prints a cut list, groove positions and an assembly order. Lengths are in millimetres, to a tenth.

    stet build
    tmp/main hall.json            # draw; the file is saved as it changes
    tmp/main hall.json --print    # print the sheets for the workshop

To try it, press Enter to accept the alcove, `d` for a divider, `3s` for three shelves, `i` and Enter twice for some records, and `p` for the cut list.

## Keys
Tab switches between openings, boards and joints. The arrows select one, and `n` goes through them all.

| Where | Keys |
|-|-|
| Anywhere | `a` alcove size, `t` stock thickness and material, `p` cut list, `u` undo, `r` redo, `q` quit |
| An opening | `s` shelf, `d` divider (after a digit, that many), `w` `h` set the width or height, `W` `H` lock or unlock it, `i` drop something in, `x` take it out |
| A board | `+` `-` move by 10 mm, `m` move to a position, `<` `>` extend across the next opening, `x` remove |
| A joint | Enter swaps which board runs through, `g` groove or butt |

In a form, a field that's left blank keeps the value that it shows.

## What's proved and what's tested
Proved:
- Along any line across or up a design, the openings and board thicknesses add up exactly to the outside size. Adding and removing a board are proved to keep this. After a move, a resize or loading a file, it's checked on every call.
- Changing the stock or the alcove, sizing an opening, and adding or moving a board leave every locked size as it was. That removing a board does too is only tested.
- An upright and a level board are never both cut to run through one joint. That every meeting has a joint is checked on every change.
- The assembly order has every board once, and fixes no joint before both of its boards are in. That it fixes every joint is only tested.
- Things fit a given space exactly when their widths together, and each one's height and depth, are within it. Measuring that space from the opening is only tested.
- A refused change leaves the design and its undo history as they were.

Only tested:
- Cutting lengths and grooves: on generated designs, the boards, less their grooves, and the openings cover the alcove exactly once.
- That changes which can be made are accepted, and how unlocked openings share a difference.
- Sag, against the textbook formulas for a beam. It's an estimate.
- Saving, through power cuts, a failing disk and two copies at once.
- The screen, the keys and the wording of the sheets.
