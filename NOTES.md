# Notes

## Rules that must always hold
1. No part of my region is missed: every point of it lies inside at least one tile.
2. Adjacent tiles overlap by at least the amount that I asked for.
3. From one tile to the next, the stage moves exactly one grid step along exactly one axis.
4. I get rows × columns tiles, unless I ask for a stretch of them, and no place is imaged twice.
5. Each tile's focus height is on the least-squares plane through my focus points.
6. A plan that I saved gives the same tiles whenever I rerun it, whatever has happened to the
   margin, and nobody else can read or change it.
7. Only people whom the manager added can get in, and only a code mailed to me sets my password.
8. No plan is saved with a tile whose focus height is more than the margin outside the heights that
   I measured, and no other scan is refused for that reason.
9. A manager can be removed only by one who was added later, so the facility always has one.
10. My bookings together image every tile from `first` on exactly once, in order. Each fits its
    minutes and the longest booking allowed, and no fewer bookings would do.
11. I'm never given bookings that send the instrument beyond its limits of travel.
12. Only a manager can change instruments, and that never changes a saved plan's summary or tiles.
13. No plan is saved with a focus point that's beyond the limit from the fitted plane, and no other
    scan is refused for that reason.
14. A removed manager never comes back by a restart, however their address is spelled. README.md
    gives the one exception, for those whom an earlier build removed.

## Other rules
- Tiles overlap by exactly the amount asked for, and what's left over hangs out equally on both
  sides of the region. So the outer tiles may image a little beyond it.
- The first tile has the lowest x and y. Even rows run towards higher x, and odd rows run back.
- A focus height is rounded to four decimal places, and one that's exactly halfway goes to the even
  digit. The limit of a metre and the margin apply after that. Exactly the margin is accepted.
- The overlap is a length, the same along both axes. It may be zero, and has to be less than both
  sides of the field of view.
- A length's value decides how many decimal places it has, so 50.12300 and 5.0123e1 have three. The
  same goes for `FOCUS_MARGIN`.
- A scan that's malformed or out of range gets 400. One that can't be planned gets 422, with
  `too_many_tiles`, `focus_points_in_line` or `focus_out_of_range`, whichever applies first. Neither
  is saved.
- After those comes the limit of 10,000 plans, which gets 409, then 422 `focus_points_disagree`, and
  last 422 `focus_beyond_margin`.
- A `FOCUS_MARGIN` that isn't allowed, even an empty one, stops the server before its data is
  touched.
- A rerun needs no fresh focus points. For a sample that was remounted, the user sends the saved scan
  with new points, which makes a new plan.
- A plan's name has 1 to 200 characters, and needn't be unique. Plans are listed newest first.
- Someone else's plan gets 404, as if it didn't exist, even for a manager.
- An address that mail can't be sent to, such as one with `%` or `!` before its `@`, gets 400 with
  `bad_name`. The server won't start with one in `MANAGER_EMAIL`.
- An invitation lasts seven days, and a reset code an hour. Each works once, and a newer one ends
  it. Adding someone again before they've accepted sends a new invitation.
- Asking for a reset for someone who hasn't accepted yet replaces their invitation with a new one,
  for seven more days. Anyone may ask, since the code goes only to the invitee. Once it has ended,
  only a manager can send another.
- Both mails say that only the newest code works. A code that's wrong, used, expired or replaced
  gets 403 `bad_code`, in the same words for all four, which say how to get another.
- A mail that fails is tried again for three days, unless the relay refuses it for good. Only the
  server's log says that it was given up.
- Asking for a reset gets 202 whether or not the address is a user's, and mails nothing while that
  user has an unused code that's under ten minutes old. Setting a password ends their sessions.
- Removing a user or a manager ends their sessions and deletes their plans. A manager can have plans
  like any user, and gets 403 `outranked` for removing themselves or a later manager, with a message
  that says who can.
- A removed manager's address is kept for good, as a hash. They can still be invited as a user.
- Managers who were added by a build that couldn't remove managers count as added together. They
  can't remove each other, and any later one can remove them.
- An instrument's name is like a plan's, and its limits are written and refused like a scan's
  coordinates. A `min` above its `max` is refused as the axis's field, such as `x`.
- An instrument's whole numbers can't be written in quotes or with an exponent.
- Any manager can replace or remove any instrument, and it outlasts the manager who added it.
  Instruments are listed oldest first, and replacing one keeps its id and its place.
- The body that replaces an instrument has no `id`. A bad body gets 400 even if the id is unknown.
- Bookings are refused for the first of these that applies: 400 for a missing, empty or bad
  parameter, 404 for the plan or the instrument, 400 for a `first` beyond the last tile, 422
  `beyond_travel`, and 422 `too_long`. A `first` too large for 64 bits counts as a bad parameter.
- A tile exactly at a limit of travel is accepted, and its field's edge may be beyond it. The
  refusal names the first of x, y and z that's outside, with the range needed and the range allowed.
- Each booking takes as many tiles as fit, and exactly full fits. If that leaves it partway along a
  row, it gives those tiles to the next booking and stops at the end of the row before. It keeps
  them if it holds no row's end, or if the plan would then need more bookings, however the rest
  were cut.
- That's decided for each booking in order, so earlier ones get the straight seams if not all can.
  Another split into as few bookings might have more straight seams, or take fewer minutes in all.
- A stretch of tiles gets 400 if `first` or `count` is alone, empty or not a whole number, or if the
  stretch is empty or isn't wholly within the plan. An unknown plan, or someone else's, gets 404
  ahead of all those.
- On the tiles and bookings routes, an unknown query parameter is refused where that route's other
  bad parameters are, and ahead of them. Names are compared once they're decoded, and case counts.
- A refusal's `message` is in words, and is never just its `error`.
