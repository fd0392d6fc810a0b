# Notes

## Open questions
- **Should a plan be refused when its heights are far from the measured ones?** Focus points that
  are bunched together, or nearly in a line, give such heights, which could drive the objective into
  the sample. Over a 10 mm square, (0, 0, 50), (5000, 5002, 51) and (10000, 10000, 50) give heights
  from -4,900 to 5,000 µm. That is the least-squares plane, so it's accepted. The only warning is
  the plan's `lowest_z` and `highest_z`. Refusing it needs a margin from the facility.
- **How does a manager leave?** Nobody can remove one. A new `MANAGER_EMAIL` adds a second manager,
  and the first can still log in and remove users, which deletes their plans. Nor does naming an
  existing user there make them a manager. Letting managers remove each other would settle it, but
  then one stolen account could lock out the rest.
- **May anyone renew an invitation?** Anyone who knows the address can, by asking for a reset, and
  can do so for ever. The new code goes only to that address, and ends the old one. The alternative
  is that someone who loses their invitation has to ask the manager.
- **Is the overlap a length or a percentage?** The spec says "amount", so it's a length in
  micrometres, the same along both axes.
- **Does a rerun need fresh focus points?** Here it gives the same tiles again. For a sample that
  was remounted, the user sends the saved scan with new points, which makes a new plan.
- **What are the instrument's limits of travel?** The spec gives none, so a plan isn't checked
  against them. It's refused only if a focus height is beyond a metre. A region that starts at a
  metre and is a metre wide has tiles nearly two metres out.
- **May the manager see users' plans?** The spec doesn't say so, so they may not.

## Rules that must always hold
1. No part of my region is missed: every point of it lies inside at least one tile.
2. Adjacent tiles overlap by at least the amount that I asked for.
3. From one tile to the next, the stage moves exactly one grid step along exactly one axis.
4. I get rows × columns tiles, and no place is imaged twice.
5. Each tile's focus height is on the least-squares plane through my focus points.
6. A plan that I saved gives the same tiles whenever I rerun it, and nobody else can read or
   change it.
7. Only people whom the manager added can get in, and only a code mailed to me sets my password.

## Other rules
- Tiles overlap by exactly the amount asked for, and what's left over hangs out equally on both
  sides of the region. So the outer tiles may image a little beyond it.
- The first tile has the lowest x and y. Even rows run towards higher x, and odd rows run back.
- A focus height is rounded to four decimal places, and one that's exactly halfway goes to the even
  digit. The limit of a metre applies after that.
- The overlap may be zero, and has to be less than both sides of the field of view.
- A scan that's malformed or out of range gets 400. One that can't be planned gets 422, with
  `too_many_tiles`, `focus_points_in_line` or `focus_out_of_range`, whichever applies first. Neither
  is saved.
- A plan's name has 1 to 200 characters, and needn't be unique. Plans are listed newest first.
- Someone else's plan gets 404, as if it didn't exist.
- An address that mail can't be sent to, such as one with `%` or `!` before its `@`, gets 400 with
  `bad_name`. The server won't start with one in `MANAGER_EMAIL`.
- An invitation lasts seven days, and a reset code an hour. Each works once, and a newer one ends
  it. Adding someone again before they've accepted sends a new invitation.
- Asking for a reset for someone who hasn't accepted yet replaces their invitation with a new one,
  for seven more days. Once it has ended, only the manager can send another.
- A mail that fails is tried again for three days, unless the relay refuses it for good. Only the
  server's log says that it was given up.
- Asking for a reset gets 202 whether or not the address is a user's, and mails nothing while that
  user has an unused code that's under ten minutes old. Setting a password ends their sessions.
- Removing a user deletes their plans. A manager can't remove themselves or another manager, and
  can have plans like any user.
