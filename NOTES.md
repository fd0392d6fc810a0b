# Notes

## Rules that must always hold
1. No part of my region is missed: every point of it lies inside at least one tile.
2. Adjacent tiles overlap by at least the amount that I asked for.
3. From one tile to the next, the stage moves exactly one grid step along exactly one axis.
4. I get rows × columns tiles, unless I ask for a stretch of them, and no place is imaged twice.
5. Each tile's focus height is on the least-squares plane through my focus points.
6. A plan that I saved gives the same summary and tiles whenever I rerun it, whatever has happened
   to the margin or the instruments, and nobody else can read or change it.
7. No plan is saved with a focus point that's beyond the limit from the fitted plane, or with a tile
   whose focus height is more than the margin outside the heights that I measured. No other scan is
   refused for those reasons.
8. My bookings together image every tile from `first` on exactly once, in order. Each fits its
   minutes and the longest booking allowed, and no fewer bookings would do.
9. I'm never given bookings that send the instrument beyond its limits of travel.
10. Only people whom the manager added can get in, and only a code mailed to me sets my password.
11. Only a manager can change instruments.
12. A manager can be removed only by one who was added later, so the facility always has one.
13. A removed manager never comes back by a restart, however their address is spelled. README.md
    gives the one exception, for those whom an earlier build removed.

## Other rules

### Plans and tiles
- A scan is refused for the first of these that applies, and isn't saved: 400 if it's malformed or
  out of range, 422 `too_many_tiles`, 422 `focus_points_in_line`, 422 `focus_out_of_range`, 409 if
  the user has 10,000 plans, 422 `focus_points_disagree`, and 422 `focus_beyond_margin`.
- The overlap is the same along both axes. It may be zero, and has to be less than both sides of the
  field of view.
- Even rows run towards higher x, and odd rows run back.
- The limit of a metre and the margin apply to a focus height once it's rounded.
- A length's value decides how many decimal places it has, so 50.12300 and 5.0123e1 have three. The
  same goes for `FOCUS_MARGIN`.
- A `FOCUS_MARGIN` that isn't allowed, even an empty one, stops the server before its data is
  touched.
- A plan's name has 1 to 200 characters, and needn't be unique. Plans are listed newest first.
- Someone else's plan gets 404, as if it didn't exist, even for a manager.
- Tiles are refused for the first of these that applies: 404 for the plan, 400 for an unknown
  parameter, and 400 for a bad stretch. A stretch is bad if `first` or `count` is alone, empty or
  not a whole number, or if it has no tiles or isn't wholly within the plan.

### Instruments and bookings
- An instrument's name is like a plan's, and its limits are written and refused like a scan's
  coordinates. A `min` above its `max` is refused as the axis's field, such as `x`. Its whole
  numbers can't be written in quotes or with an exponent.
- Any manager can replace or remove any instrument. Instruments are listed oldest first, and
  replacing one keeps its id and its place.
- The body that replaces an instrument has no `id`. A bad body gets 400 even if the id is unknown.
- Bookings are refused for the first of these that applies: 400 for an unknown parameter, 400 for a
  missing, empty or bad one, 404 for the plan or the instrument, 400 for a `first` beyond the last
  tile, 422 `beyond_travel`, and 422 `too_long`. A `first` too large for 64 bits counts as a bad
  parameter.
- A tile exactly at a limit of travel is accepted, and its field's edge may be beyond it. The
  refusal names the first of x, y and z that's outside, with the range needed and the range allowed.
- A booking that's exactly full fits. Another split into as few bookings might have more straight
  seams.

### Accounts and mail
- An address that mail can't be sent to, such as one with `%` or `!` before its `@`, gets 400 with
  `bad_name`. The server won't start with one in `MANAGER_EMAIL`.
- An invitation lasts seven days, and a reset code an hour. Each works once, and a newer one ends
  it, as both mails say. A code that's wrong, used, expired or replaced gets 403 `bad_code`, in the
  same words for all four, which say how to get another.
- Someone who hasn't accepted yet gets a new invitation, for seven more days, if a manager adds them
  again or anyone asks for their reset. Once it has ended, only a manager can send another.
- Asking for a reset gets 202 whether or not the address is a user's, and mails nothing while that
  user has an unused code that's under ten minutes old.
- A mail that fails is tried again for three days, unless the relay refuses it for good. Only the
  server's log says that it was given up.
- Setting a user's password, or removing them, ends their sessions.
- A manager who tries to remove themselves, or one who wasn't added before them, gets 403
  `outranked`, with a message that says who can.
- A removed manager's address is kept for good, as a hash. They can still be invited as a user.

### Any route
- A query parameter's name is compared once it's decoded, and case counts.
- A request's body has at most 65,536 bytes, and a larger one gets 413 `too_large`.
- A refusal's `message` is in words, and is never just its `error`.
