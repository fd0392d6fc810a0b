# Notes

## Open questions
- **Is the overlap a length or a percentage?** The spec says "amount", so it's a length in
  micrometres, the same along both axes.
- **Does a rerun need fresh focus points?** Here it gives the same tiles again. For a sample that
  was remounted, the user sends the saved scan with new points, which makes a new plan.
- **What are the instrument's limits of travel?** The spec gives none, so a plan isn't checked
  against them. Focus points that are bunched together, or nearly in a line, can give heights far
  from any that were measured. So a plan gives its lowest and highest focus height for the user
  to check, and is refused only if one is beyond a metre.
- **May the manager see users' plans?** The spec doesn't say so, so they may not.

## Rules that must always hold
1. No part of my region is missed: every point of it lies inside at least one tile.
2. Adjacent tiles overlap by at least the amount that I asked for.
3. From one tile to the next, the stage moves exactly one grid step along exactly one axis.
4. I get rows × columns tiles, and no place is imaged twice.
5. Each tile's focus height is on the least-squares plane through my focus points.
6. A plan that I saved gives the same tiles whenever I rerun it, and nobody else can read or
   change it.
7. Only people whom the manager added can get in, and only a code mailed to me sets my password.
