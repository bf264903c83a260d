# Notes

## Open questions
- **Which units?** The spec names none. Lengths are millimetres, exact to a tenth. There are no inches.
- **Is the outside size the alcove's size?** It's taken to be, so the carpenter takes off his own fitting gap. The case always has two sides, a top and a bottom, and has no back.
- **Is there one stock?** The spec says "the stock thickness", so every board has the same thickness, depth and material.
- **What if the locks leave nothing to take up a new thickness?** The sizes couldn't both add up and stay fixed, so the change is refused until something is unlocked.

## Rules that must always hold
1. Openings and board thicknesses add up exactly to the outside size, in both directions.
2. A locked opening keeps its size, whatever happens to the stock, the alcove or the other boards.
3. Two boards never both run through one crossing.
4. Boards that are cut and grooved as listed go together with no gap and no overlap.
5. The assembly order has every board once, and never fixes one to a board that isn't there yet.
6. Nothing is said to fit an opening that's too small for it.
7. A saved design is never lost, and a refused change leaves the design as it was.
