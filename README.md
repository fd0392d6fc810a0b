# Microscope tile planner

An HTTP service that plans tiled scans for a shared microscope. Give it a region, the field of view,
the overlap and some focus points. It lays tiles over the region in serpentine order, and gives each
one's stage position and its focus height on the least-squares plane. Plans are saved for reruns.
It also says whether one of the facility's instruments can run a plan, and how long to book it.
The facility manager adds users by email, and users set or reset a password with a mailed code.

## Run it

    stet build -o tmp/planner
    SMTP=log MAIL_FROM=facility@example.com \
      MANAGER_EMAIL=manager@example.com MANAGER_PASSWORD='a long password' tmp/planner

`SMTP=log` prints mail instead of sending it. In real use, set `SMTP` to the relay's `HOST:PORT`,
which has to offer TLS, and `SMTP_LOGIN` to `user:password@HOST` if it needs a login. If its
certificate comes from an in-house authority, set `SSL_CERT_FILE` to that authority's PEM file.
`MANAGER_EMAIL` and `MANAGER_PASSWORD` create a manager's account, once for each address. `HOST`,
`PORT` and `DATA` default to 127.0.0.1, 8080 and `data`. `FOCUS_MARGIN` is how far a tile's focus
height may be outside the measured ones, in micrometres. It's 100 if it isn't set, and runs from 0 to
1,000,000, with at most three decimal places.

It serves plain HTTP, so put it behind a TLS proxy that adds `X-Forwarded-For`. List the names that
it answers to in `HOSTS`, and set `STET_BEHIND_PROXY=https`. Without that setting all callers share
one rate limit, so one stranger could stop everyone's password resets.

The manager logs in and adds Ann, who chooses a password with the code that she's mailed:

    curl 127.0.0.1:8080/login --json '{"email": "manager@example.com", "password": "a long password"}'
    curl 127.0.0.1:8080/users -H "Authorization: Bearer $MANAGER_TOKEN" --json '{"email": "ann@example.com"}'
    curl 127.0.0.1:8080/password --json '{"code": "'$CODE'", "password": "her own password"}'
    curl 127.0.0.1:8080/login --json '{"email": "ann@example.com", "password": "her own password"}'

With the token from her login, she saves a plan, and gets its tiles by the id that comes back:

    curl 127.0.0.1:8080/plans -H "Authorization: Bearer $TOKEN" --json '{"name": "slide 1", "scan": {
      "region": {"x": 0, "y": 0, "width": 280, "height": 150},
      "field_of_view": {"width": 100, "height": 80}, "overlap": 10,
      "focus_points": [{"x": 0, "y": 0, "z": 50}, {"x": 200, "y": 0, "z": 52}, {"x": 0, "y": 100, "z": 48}]}}'
    curl 127.0.0.1:8080/plans/$ID/tiles -H "Authorization: Bearer $TOKEN"

The first of her six tiles is `{"row":0,"column":0,"x":50.0000,"y":40.0000,"z":49.7000}`.

Every length is in micrometres. Those that you send have at most three decimal places, and are
within a metre. A region's `x` and `y` are its lowest corner, and a tile's are its centre. A plan
takes 3 to 200 focus points, which can't all be in one line, and has at most 250,000 tiles.

Measure focus points near the region's corners. Points that are bunched together or nearly in a line
can give heights that are millimetres off. So a scan gets 422 `focus_beyond_margin` if any tile's
height is more than the margin below the lowest measured `z` or above the highest. Heights are never
adjusted to fit.

One mistyped height would move every tile. So a scan gets 422 `focus_points_disagree`, ahead of the
margin's refusal, if any point's `z` is more than the limit from the fitted plane's height there,
rounded like a tile's. The limit is the margin or 100 µm, whichever is greater, and exactly the
limit is accepted. The message gives the furthest point (the first, if tied, counting from 0), its
distance and the limit. That point needn't be the wrong one, so check them all.

Still check a plan before you run it, starting with its `lowest_z` and `highest_z`:
- Three points always pass the check on their distance, however wrong one is, since the plane goes
  through all three. Measure four or more.
- Smaller slips can pass too, even some that are over the limit, because a wrong point pulls the
  plane towards itself. With a point at each of four corners, a slip shows as a quarter of its size.
- Both checks are made only when a plan is saved. A plan that's already saved gives the same replies
  whatever the margin is now, even if it was saved before there were such checks.
- Saving a plan needs no instrument, and checks no travel. Nor does listing its tiles. A region that
  starts at a metre and is a metre wide has tiles nearly two metres out. Only asking for a plan's
  bookings checks it against an instrument.

| Route | Who | What it does |
|-|-|-|
| `POST /login`, `POST /logout` | a user | Starts or ends a session. |
| `POST /password/forgot` | anyone | Takes `email`, and mails that user a code. |
| `POST /password` | anyone | Takes `code` and `password`, and sets the password. |
| `POST /users`, `GET /users`, `DELETE /users/:id` | a manager | Adds, lists or removes users. |
| `POST /plans`, `GET /plans`, `DELETE /plans/:id` | a user | Saves, lists or deletes their plans. |
| `GET /plans/:id` | its owner | Gives the scan, its size, and its lowest and highest focus height. |
| `GET /plans/:id/tiles` | its owner | Runs the plan, or reruns it. May take `first` and `count`. |
| `GET /plans/:id/bookings` | its owner | Takes `instrument` and `exposure_ms`, and says how to book it. May take `first`. |
| `POST /instruments`, `PUT /instruments/:id`, `DELETE /instruments/:id` | a manager | Adds, replaces or removes an instrument. |
| `GET /instruments`, `GET /instruments/:id` | a user | Lists the instruments, or gives one. |
| `GET /healthz` | anyone | Says that the server is up. |

A list takes `limit`, and `from`, which is the `next` of the page before. On the tiles and bookings
routes, an unknown query parameter gets 400 `unknown_name`, with the first such name as `field`.
Other routes ignore one.

## Book an instrument

A manager describes each instrument once:

    curl 127.0.0.1:8080/instruments -H "Authorization: Bearer $MANAGER_TOKEN" --json '{"name": "A",
      "x": {"min": 0, "max": 1000, "speed": 900},
      "y": {"min": 0, "max": 1000, "speed": 300},
      "z": {"min": 0, "max": 100, "speed": 100},
      "settle_ms": 50, "setup_minutes": 1, "slot_minutes": 1, "max_slots": 2}'

Every field is required. `min` and `max` are the limits of travel, and the rest are whole numbers:
`speed` in micrometres per second (1 to 1,000,000), `settle_ms` (0 to 60,000), `setup_minutes` (0 to
1,440), `slot_minutes` (1 to 1,440) and `max_slots`, the most that one booking may take (1 to
1,000).

Ann asks how to book it for her plan, given the time to image one tile (1 to 3,600,000 ms):

    curl "127.0.0.1:8080/plans/$ID/bookings?instrument=$INSTRUMENT&exposure_ms=15000" -H "Authorization: Bearer $TOKEN"

    {"bookings":[{"first":0,"count":3,"duration_ms":105350,"minutes":2},
                 {"first":3,"count":3,"duration_ms":105350,"minutes":2}],"total_minutes":4}

A booking begins with the setup, which includes reaching its first tile. Each tile then takes the
settling time and the exposure. A move between tiles takes as long as its slowest axis, rounded up
to a millisecond. `minutes` is the duration rounded up to whole slots. For the second booking's
tiles:

    curl "127.0.0.1:8080/plans/$ID/tiles?first=3&count=3" -H "Authorization: Bearer $TOKEN"

That reply's `rows` and `columns` are still the whole plan's. A plan gets 422 `beyond_travel` if a
tile's x, y or z is outside the limits, and otherwise 422 `too_long` if it needs over 100 bookings
or one tile doesn't fit in a booking. Asking reserves and saves nothing, and uses the instrument as
it is now, so ask again if the manager changes it.

### Carry on partway through a plan

Asking again can move the cuts, so once you've run a booking, don't take the next one from a reply
for the whole plan. Pass `first`, the place of the next tile to image, which is the `first` plus the
`count` of the last booking that you ran. After her first three tiles, Ann asks:

    curl "127.0.0.1:8080/plans/$ID/bookings?instrument=$INSTRUMENT&exposure_ms=15000&first=3" -H "Authorization: Bearer $TOKEN"

    {"bookings":[{"first":3,"count":3,"duration_ms":105350,"minutes":2}],"total_minutes":2}

That books just the tiles from there to the plan's end, and every rule applies to those alone,
including travel and `too_long`. Rows end where they do in the plan, and each booking's `first`
still counts from the plan's start, so pass it to the tiles' route as it is. A `first` beyond the
last tile gets 400.

### Where a booking ends

A booking ends at the end of a row where it can, so that the seam in the stitched image is straight.
Each takes as many tiles as fit, and if that leaves it partway along a row, it gives that part of
the row to the next booking. With an exposure of 10000, Ann's first booking has room for five tiles,
and takes the three of her first row. Its times are for just the tiles that it ends up with, so the
total may be more minutes than another split would take.

A booking stops partway along a row in just two cases:
- It holds no row's end, because the row is longer than a booking.
- Giving back would cost an extra booking, since you always get the fewest that will do. With an
  exposure of 29000, Ann gets three bookings of two tiles, where stopping at the first row's end
  would take four. Bookings decide in order, so an earlier one may give back and a later one not.

## Hand over to a new manager

A manager can remove any manager who was added before them, but not themselves or a later one.

1. The manager who's leaving downloads any plans of their own that are still wanted.
2. Restart the server with the successor's `MANAGER_EMAIL` and `MANAGER_PASSWORD`. Use an address
   that has never had an account here. Naming a user doesn't make them a manager, and naming a
   manager who was removed doesn't bring them back, in any spelling that signing in takes as the
   same address, such as `JOSÉ@` for `josé@`. The server then starts with a warning in its log.
3. The successor logs in, and finds the old manager's `id` in `GET /users`.
4. They send `DELETE /users/:id`. That ends the old manager's sessions at once, and deletes their
   plans. The users whom they added or invited stay, so look through the list. Instruments stay
   too.

Managers from before this was possible count as added together. They can't remove each other, and a
new one can remove any of them.

There's one limit. Builds up to commit 073014d kept only a hash of the spelling that a manager was
added with. So a manager whom one of those builds *removed* is recognised only by that spelling, in
any case of A to Z. If their address has a letter that isn't ASCII, another spelling of it still
adds them, with no warning. A manager who's removed now is covered, whenever they were added.

## How sure it is

**Proved,** of the planner, for every scan within the limits above:
- A scan gets its tiles unless it needs over 250,000, its focus points are all in one line, or a
  tile's focus height is beyond a metre. It's refused for the first of those that's true.
- Every point of the region lies inside a tile, and no tile's centre is outside the region.
- Adjacent tiles overlap by exactly the amount asked for.
- The order is serpentine, row by row from the lowest x and y, and rows and columns count from
  there. Each tile is one grid step, along one axis, from the one before.
- There are rows × columns tiles, and no place is imaged twice.
- There are no more rows and columns than that overlap needs, and what's left over hangs out equally
  on both sides.
- Each focus height is on a plane whose squared error no other plane beats, rounded to the nearest
  0.1 nm. One that's exactly halfway goes to the even digit.
- A plan's summary has the same rows and columns as its tiles, and their lowest and highest height.

Together these allow a scan only one list of tiles, so a change that moves a tile fails the proof
unless it changes the claims too. The planner is also proved to finish without a panic. That leaves
out running out of memory or time, or out of stack in the library for big numbers.

**Proved,** of bookings, for any tiles, instrument and exposure. With `first`, these hold of the
tiles from there on, and the bookings' places count from the plan's start:
- A plan is refused for travel if a tile's centre or focus height is beyond the instrument's limits,
  and only then.
- Its bookings image every tile exactly once, in order.
- Each stops at the last row's end that fits, or else takes as many tiles as fit. It stops partway
  along a row only if it holds no row's end, or if stopping at one would take more bookings.
- Each gives its exact duration and the fewest whole slots that hold it, and is no longer than the
  instrument allows.
- No fewer bookings would image the tiles in that order. There are at most 100, and a plan is
  refused as too long only if no 100 would do.
- Working them out from the tiles finishes without a panic.

**Proved,** of the server:
- A plan is saved only if it can be run. `POST /plans` never changes the name or scan that was sent.
- No plan is saved with a tile whose focus height is more than the margin below the lowest measured
  height, or above the highest. The margin's check refuses no other scan. A height can still be far
  from every measured one, if those are far apart.
- No plan is saved with a focus point that's beyond the limit from the fitted plane. That check
  refuses no other scan, and picks the first of the furthest points. That it doesn't panic, and that
  three points always pass, are only tested.
- The JSON for a plan's tiles has exactly the planner's tiles, or just the stretch that was asked
  for. A stretch is refused if it has only one of `first` and `count`, or runs past the last tile.
- The JSON for a plan's bookings has exactly the bookings of those tiles from `first` on, and their
  total minutes. A `first` beyond the last tile is refused.
- Only a manager can add, replace or remove an instrument.
- No route edits a saved plan in place, or makes a plan for someone else. None changes another
  user's plans, though removing a user has theirs deleted afterwards.
- The server can open a saved plan only for its owner. Looking up a plan by its id gives the same
  answer, or the same refusal, whatever plans other users have. This says nothing of timing.

These trust the server library, including its store, and that sign-in is right about who is asking.
They could seem to cover the following, which are only tested:
- That a good plan is accepted and stored. The proofs would allow a route to refuse or drop it.
- Who counts as a manager. The proofs would allow an invited user to count as one.
- That a plan, once opened for its owner, is sent to nobody else.

**Checked when it's built:** the code calls none of the account library's ways to add a user or set
a password, except the manager's invitation, the mailed code and the manager's own account at
startup. That those work as they should is only tested. Nor can the code take the library's right to
act as any user.

**Checked on every change to the data:** the limit of 10,000 plans for each user, and the rules
above about who may change a plan or an instrument. No record of a manager's removal is deleted.

**Only tested:**
- Reading a scan, an instrument or a query from a request, the JSON's field names, a refusal's
  status and code, and that each route passes on the right plan, instrument and query, and sends the
  reply that was made for it. test/random_scans.py compares the replies for 1,600 random scans, at four
  margins, with exact arithmetic, and books each that's saved on random instruments, from its start
  and from a random tile.
- That the tiles and bookings routes refuse an unknown parameter.
- Reading the margin from `FOCUS_MARGIN`.
- What a refusal says, such as the axis that's beyond travel and its ranges, and which one comes
  first when the margin or the focus points' limit is among several that apply.
- That a saved plan gives the same replies after the margin or an instrument has changed.
- That an instrument is saved as it was sent, is listed in order, and outlasts restarts and the
  manager who added it.
- That a manager can be removed only by a later one. test/earlier_managers.py tries it on data that
  an earlier build saved.
- That a removed manager stays out. Drawn pairs of spellings are compared with what signing in does.
- That the list has just your own plans, in order, and that no route gives away that someone else
  has one.
- That plans survive crashes and disk faults, and are deleted with their user.
- That a deleted plan's id isn't given to another. The proofs would allow a route that did that.
- That plans saved by an earlier build give the same replies. test/earlier_build.py reruns four that
  the first build saved, and test/earlier_plan_booked.py books one from before there were
  instruments.
- Everything else about accounts, codes and mail. Mail is tested with a simulated relay, and by
  test/relay.py with one that needs TLS and a login. That script needs `openssl`.
