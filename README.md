# Microscope tile planner

This is an HTTP service with which the users of a shared microscope plan large tiled scans before
they book it. You give it a region, the field of view, the overlap and some focus points. It lays
tiles over the region in serpentine order, and gives each one's stage position and its focus height
on the least-squares plane through your points. It saves the plan so that you can rerun it, and says
whether one of the facility's instruments can run it and how long to book.

- [Try it](#try-it) goes from an empty folder of data to tiles and bookings.
- [For users](#for-users) is about plans and bookings.
- [For the manager](#for-the-manager) is about adding people and instruments.
- [For the operator](#for-the-operator) is about running the server and keeping its data.
- [How sure it is](#how-sure-it-is) says what's proved and what's only tested.

## Try it

Run these commands in one shell, from the project's folder. They need `stet`, `jq` and curl 7.82 or
later. First build the server, and start it on an empty folder. `SMTP=log` makes it print its mail
instead of sending it.

```sh
stet build -o tmp/planner
DATA=$(mktemp -d) SMTP=log MAIL_FROM=facility@example.com MANAGER_EMAIL=manager@example.com \
  MANAGER_PASSWORD='a long password' tmp/planner > tmp/planner.log 2>&1 &
SERVER=$!
curl -s --retry 5 --retry-connrefused 127.0.0.1:8080/healthz
```

The manager logs in, describes an instrument and adds Ann.

```sh
MANAGER_TOKEN=$(curl -s 127.0.0.1:8080/login \
  --json '{"email": "manager@example.com", "password": "a long password"}' | jq -r .token)
INSTRUMENT=$(curl -s 127.0.0.1:8080/instruments -H "Authorization: Bearer $MANAGER_TOKEN" --json '{
  "name": "A",
  "x": {"min": 0, "max": 1000, "speed": 900},
  "y": {"min": 0, "max": 1000, "speed": 300},
  "z": {"min": 0, "max": 100, "speed": 100},
  "settle_ms": 50, "setup_minutes": 1, "slot_minutes": 1, "max_slots": 2}' | jq -r .id)
curl -s 127.0.0.1:8080/users -H "Authorization: Bearer $MANAGER_TOKEN" \
  --json '{"email": "ann@example.com"}'
```

Ann is mailed a code, which here is in the log. She chooses a password with it, and logs in.

```sh
sleep 2
CODE=$(sed -n 's/.*"Code: \(.*\)"/\1/p' tmp/planner.log)
curl -s 127.0.0.1:8080/password --json '{"code": "'$CODE'", "password": "her own password"}'
TOKEN=$(curl -s 127.0.0.1:8080/login \
  --json '{"email": "ann@example.com", "password": "her own password"}' | jq -r .token)
```

She saves a plan, and gets its tiles. Every length is in micrometres.

```sh
ID=$(curl -s 127.0.0.1:8080/plans -H "Authorization: Bearer $TOKEN" --json '{
  "name": "slide 1",
  "scan": {
    "region": {"x": 0, "y": 0, "width": 280, "height": 150},
    "field_of_view": {"width": 100, "height": 80},
    "overlap": 10,
    "focus_points": [
      {"x": 0, "y": 0, "z": 50}, {"x": 200, "y": 0, "z": 52}, {"x": 0, "y": 100, "z": 48}
    ]}}' | jq -r .id)
curl -s "127.0.0.1:8080/plans/$ID/tiles" -H "Authorization: Bearer $TOKEN"
```

The first of her six tiles is `{"row":0,"column":0,"x":50.0000,"y":40.0000,"z":49.7000}`. She asks
how to book the instrument, if each tile takes 15 seconds to image.

```sh
curl -s "127.0.0.1:8080/plans/$ID/bookings?instrument=$INSTRUMENT&exposure_ms=15000" \
  -H "Authorization: Bearer $TOKEN"
```

She needs two bookings, each of three tiles and two minutes:

```json
{"bookings":[{"first":0,"count":3,"duration_ms":105350,"minutes":2},
             {"first":3,"count":3,"duration_ms":105350,"minutes":2}],"total_minutes":4}
```

Last, she gets just the second booking's tiles, and you stop the server.

```sh
curl -s "127.0.0.1:8080/plans/$ID/tiles?first=3&count=3" -H "Authorization: Bearer $TOKEN"
kill $SERVER
```

## For users

The manager adds you by email, and you choose your password with the code that you're mailed. If you
forget it, ask for another code. Once you've logged in, send your token as the example does.

| Route | Who | What it does |
|-|-|-|
| `POST /password/forgot` | anyone | Takes `email`, and mails that user a code. |
| `POST /password` | anyone | Takes `code` and `password`, and sets the password. |
| `POST /login`, `POST /logout` | a user | Starts or ends a session. |
| `POST /plans`, `GET /plans`, `DELETE /plans/:id` | a user | Saves, lists or deletes their plans. |
| `GET /plans/:id` | its owner | Gives the scan, its size, and its lowest and highest focus height. |
| `GET /plans/:id/tiles` | its owner | Runs the plan, or reruns it. May take `first` and `count`. |
| `GET /plans/:id/bookings` | its owner | Takes `instrument` and `exposure_ms`, and says how to book it. May take `first`. |
| `GET /instruments`, `GET /instruments/:id` | a user | Lists the instruments, or gives one. |

A list takes `limit`, which is 1 to 200 and 50 if you leave it out, and `from`, which is the `next`
of the page before. On the tiles and bookings routes, an unknown query parameter gets 400
`unknown_name`, with the first such name as `field`. Other routes ignore one.

### Plan a scan

Every length is in micrometres. Those that you send have at most three decimal places, and are
within a metre. A region's `x` and `y` are its lowest corner, and a tile's are its centre. A plan
takes 3 to 200 focus points, which can't all be in one line, and has at most 250,000 tiles.

**The overlap is a length too, so 0.1 means 0.1 µm and not 10%.** Tiles overlap by exactly that
much, and what's left over hangs out equally on both sides of the region. The first tile has the
lowest x and y. A focus height is rounded to four decimal places, and one that's exactly halfway
goes to the even digit.

Measure focus points near the region's corners. Points that are bunched together or nearly in a line
can give heights that are millimetres off. So a scan gets 422 `focus_beyond_margin` if any tile's
height is more than the facility's margin below the lowest measured `z` or above the highest. The
margin is 100 µm unless the operator has changed it. Heights are never adjusted to fit.

One mistyped height would move every tile. So a scan gets 422 `focus_points_disagree` if any point's
`z` is more than the limit from the fitted plane's height there, rounded like a tile's. The limit is
the margin or 100 µm, whichever is greater, and exactly the limit is accepted. The message gives the
furthest point (the first, if tied, counting from 0), its distance and the limit. That point needn't
be the wrong one, so check them all.

Still check a plan before you run it, starting with its `lowest_z` and `highest_z`:
- Three points always pass the check on their distance, however wrong one is, since the plane goes
  through all three. Measure four or more.
- Smaller slips can pass too, even some that are over the limit, because a wrong point pulls the
  plane towards itself. With a point at each of four corners, a slip shows as a quarter of its size.
- Both checks are made only when a plan is saved. A plan that's already saved gives the same replies
  whatever the margin is now, even if it was saved before there were such checks.
- Saving a plan needs no instrument, and checks no travel. Nor does listing its tiles. A region that
  starts at a metre and is a metre wide has tiles nearly two metres out. Only asking for a plan's
  bookings checks it against an instrument.

A rerun uses the saved focus points. If you've remounted the sample, send the plan's `scan` again
with new points, which makes a new plan.

### Book an instrument

`exposure_ms` is the time to image one tile, from 1 to 3,600,000. A booking begins with the setup,
which includes reaching its first tile. Each tile then takes the settling time and the exposure. A
move between tiles takes as long as its slowest axis, rounded up to a millisecond. `minutes` is the
duration rounded up to whole slots. To get a booking's tiles, pass its `first` and `count` to the
tiles' route. That reply's `rows` and `columns` are still the whole plan's.

A plan gets 422 `beyond_travel` if a tile's x, y or z is outside the instrument's limits, and
otherwise 422 `too_long` if it needs over 100 bookings or one tile doesn't fit in a booking. Asking
reserves and saves nothing, and uses the instrument as it is now, so ask again if the manager
changes it.

### Carry on partway through a plan

Asking again can move the cuts, so once you've run a booking, don't take the next one from a reply
for the whole plan. Pass `first`, the place of the next tile to image, which is the `first` plus the
`count` of the last booking that you ran. After her first three tiles, Ann adds `&first=3` to her
request for bookings, and gets just the second one.

That books just the tiles from there to the plan's end, and every rule applies to those alone,
including travel and `too_long`. Rows end where they do in the plan, and each booking's `first`
still counts from the plan's start, so pass it to the tiles' route as it is. A `first` beyond the
last tile gets 400.

### Where a booking ends

A booking ends at the end of a row where it can, so that the seam in the stitched image is straight.
Each takes as many tiles as fit, and if that leaves it partway along a row, it gives that part of
the row to the next booking. With an exposure of 10000, Ann's first booking has room for five tiles,
and takes the three of her first row. Its times are for just the tiles that it ends up with, so the
total may be more minutes than another split would take.

A booking stops partway along a row in just two cases:
- It holds no row's end, because the row is longer than a booking.
- Giving back would cost an extra booking, since you always get the fewest that will do. With an
  exposure of 29000, Ann gets three bookings of two tiles, where stopping at the first row's end
  would take four. Bookings decide in order, so an earlier one may give back and a later one not.

## For the manager

A manager can do all that a user can, and has these routes too.

| Route | What it does |
|-|-|
| `POST /users` | Takes `email`, adds that user and mails them an invitation. |
| `GET /users`, `DELETE /users/:id` | Lists the users, or removes one. |
| `POST /instruments`, `PUT /instruments/:id`, `DELETE /instruments/:id` | Adds, replaces or removes an instrument. |

**Removing a user deletes their plans for good.** Adding the same address again gives them an empty
account.

An invitation that bounces shows only in the server's log. So does one whose address needs SMTPUTF8,
such as `josé@example.com`, if the mail relay lacks that. You just see someone who hasn't accepted
yet, so ask the operator if a mail doesn't arrive.

An instrument needs every field that the example gives. `min` and `max` are the limits of travel,
and its other numbers are whole: `speed` in micrometres per second (1 to 1,000,000), `settle_ms` (0
to 60,000), `setup_minutes` (0 to 1,440), `slot_minutes` (1 to 1,440) and `max_slots`, the most that
one booking may take (1 to 1,000).

## For the operator

Build and start the server as the example does. It reads these environment variables:

| Setting | What it says |
|-|-|
| `HOST`, `PORT` | It listens there. They default to 127.0.0.1 and 8080. |
| `DATA` | It keeps its data in this folder. The default is `data`, in the folder where it's started. |
| `DATA_THERE` | If this is 1, it refuses to start without a store. |
| `SMTP` | This is the mail relay's `HOST:PORT`, which has to offer TLS. With `log`, mail is printed instead. |
| `SMTP_LOGIN` | This is `user:password@HOST`, if the relay needs a login. |
| `SSL_CERT_FILE` | This is the authority's PEM file, if the relay's certificate comes from an in-house one. |
| `MAIL_FROM` | Mail is sent from this address. |
| `MANAGER_EMAIL`, `MANAGER_PASSWORD` | These create a manager's account, once for each address. |
| `FOCUS_MARGIN` | This is the margin, in micrometres. It's 100 if it isn't set, and runs from 0 to 1,000,000, with at most three decimal places. |

Changing `MANAGER_PASSWORD` changes no password. A manager changes theirs with a mailed code, as any
user does.

The server speaks plain HTTP, so put it behind a TLS proxy that adds `X-Forwarded-For`. List the
names that it answers to in `HOSTS`, and set `STET_BEHIND_PROXY=https`. Without that setting all
callers share one rate limit, so one stranger could stop everyone's password resets. Anyone may ask
`GET /healthz` whether the server is up.

### Keep the data

**A wrong `DATA` starts an empty store unless `DATA_THERE=1` is set,** so set that after the first
start. The server makes no backups by itself. To make one, stop it and copy the folder.

### Hand over to a new manager

A manager can remove any manager who was added before them, but not themselves or a later one.

1. The manager who's leaving downloads any plans of their own that are still wanted.
2. Restart the server with the successor's `MANAGER_EMAIL` and `MANAGER_PASSWORD`. Use an address
   that has never had an account here. Naming a user doesn't make them a manager, and naming a
   manager who was removed doesn't bring them back, in any spelling that signing in takes as the
   same address, such as `JOSÉ@` for `josé@`. The server then starts with a warning in its log.
3. The successor logs in, and finds the old manager's `id` in `GET /users`.
4. They send `DELETE /users/:id`. That ends the old manager's sessions at once, and deletes their
   plans. The users whom they added or invited stay, so look through the list. Instruments stay
   too.

Two limits apply only if an older version of this program has used your data:
- Managers who were added by a version that couldn't remove managers count as added together. They
  can't remove each other, and a new one can remove any of them.
- The versions whose bookings didn't yet take `first` remembered only the spelling that a manager
  was added with, in any case of A to Z. If one of those *removed* a manager whose address has a
  letter that isn't ASCII, another spelling of it still adds them, with no warning. A manager who's
  removed now is covered, whenever they were added.

## How sure it is

`stet prove` proves the first three lists for every input, and `stet test --scripts` runs the tests.

**These are proved of the planner,** and allow a scan only one list of tiles:
- A scan gets its tiles unless it needs over 250,000, its focus points are all in one line, or a
  height is beyond a metre.
- The tiles cover the region, centred on it, with exactly the overlap and no spare row or column.
- There are rows × columns of them, in serpentine order, each one grid step from the one before.
- Each height is on the least-squares plane, rounded as above, and a plan's summary agrees with its
  tiles.
- It finishes without a panic, unless it runs out of memory, time or stack.

**These are proved of bookings,** for the tiles from `first` on:
- They're refused exactly when a tile is beyond the limits of travel, or no 100 bookings would do.
- They image every tile once, in order. One stops partway along a row only if it's full, and either
  holds no row's end or would cost a booking by stopping at one.
- Each has its exact duration, in the fewest slots, and is no longer than the instrument allows.
- No fewer bookings would do, and working them out doesn't panic.

**These are proved of the server,** if its library and sign-in are right:
- No plan is saved unless it's just as it was sent, can be run and passes both checks on its focus.
  Each check refuses just the scans that "Plan a scan" describes.
- The JSON that's made for tiles or bookings has exactly those that were asked for.
- Only a manager can change instruments.
- No route edits a saved plan, or makes or changes someone else's, though removing a user has theirs
  deleted.
- A plan can be opened only for its owner, and other users' plans never change the answer to looking
  one up by its id.

The build also checks that the code uses none of the account library's ways to add a user or set a
password, except an invitation, a mailed code and the manager's settings. The limit of 10,000 plans
for each user is checked on every change to the data.

**Everything else is only tested,** including these, which the proofs could seem to cover:
- Requests and settings are read correctly, and each route passes on the right plan, instrument and
  query. test/random_scans.py compares 1,600 random scans and their bookings with an exact model.
- Each refusal has the right status and words, and they come in the right order.
- The check on focus points doesn't panic, and three points always pass it.
- A good plan or instrument is really stored. Plans survive crashes and disk faults, and a deleted
  one's id isn't reused.
- A saved plan gives the same replies after a change to the margin, the instruments or the program.
- A plan that's opened for its owner is sent to nobody else, and no route gives away that it exists.
- The right people count as managers, only a later one can remove one, and a removed one stays out.
- Accounts, codes and mail work as described. The test of a real mail relay needs `openssl`.
