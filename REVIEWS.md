# Reviews

## 2027-01-07, of b01a5b9

**No bug found.** These were tried on the built server:
- Bookings, against a separate model: 3,200 random requests on plans of up to 60 by 60 tiles, and
  the ticket's slide at about 500 exposures. Every reply followed NOTES.md, and was the ticket's cut
  wherever that takes no more bookings.
- Odd lengths (huge exponents, thousands of digits, repeated and unknown fields), names, addresses
  and query parameters, and paging through each list while deleting from it.
- A stranger, another user and a manager asking for someone's plan. Repeated requests, six callers
  using one code at once, adding a removed user again, and bad or reused manager settings.
- Four kills while eight callers saved plans, which lost no acknowledged plan. A store that was cut
  short, damaged, replaced while in use, reached through a link, or opened by a second server.
- A relay that refuses, defers or stalls on some addresses among good ones, with a kill meanwhile.
- Plans of 250,000 tiles and 200 points, as a square, a row and a column. Each reply took under
  0.2 s, and 64 full lists at once took 2.2 s and about 420 MB.

### For the owner to decide
These break no rule in SPEC.md, README.md or NOTES.md, but could hurt a user. The worst is first.
"The slide" and instrument B are those of the ticket "End a booking at the end of a row".

1. **One mistyped height can move every tile, and the margin lets it through.** Give the slide a
   fifth point, (40000, 22000, 8003), where 3003 was meant. It's saved, and B books it, with every
   height between 3994 and 4012 µm. That's about a millimetre from the sample, and from the nearest
   measured height, because the wrong point widens the allowed range too. README.md warns of this.
   Should a scan be refused if a point is far from the fitted plane?
2. **Seams are often still stepped, although the ticket says that a booking gives back its part of a
   row.** This is NOTES.md's open question, and it isn't rare. On B, the slide's cut differs from
   the ticket's at 52 of the 491 exposures from 100 to 5000, in steps of 10. The reply doesn't mark
   a stepped seam. Which matters more, straight seams or the fewest bookings?

   | Exposure | Bookings now | Stepped seams now | Bookings by the ticket, all straight |
   |-|-|-|-|
   | 1560 | 2 | 1 of 1 | 3 |
   | 10000 | 12 | 9 of 11 | 14 |
   | 30000 | 36 | 30 of 35 | 41 |
3. **A plan that's beyond today's margin still gets tiles and bookings, with no warning.** With a
   margin of 10000, save the slide with the points (10000, 22000, 3000), (70000, 22000, 3012) and
   (40000, 22010, 3007). Its heights run from 1802 to 4210 µm. Once the margin is back at 100, that
   scan gets 422, but the saved plan's tiles and bookings get 200. Rule 6 keeps its tiles the same.
   Should its bookings warn?
4. **Tiles are listed whether or not any instrument can reach them.** A region that starts at a
   metre and is a metre wide, with a field of view of 100000, gives a tile at x = 1950000. Only its
   bookings are refused. Should listing tiles take an instrument too?
5. **A stretch with both names wrong gets the whole plan.** For README.md's plan,
   `tiles?start=3&limit=3` and `tiles?First=3&Count=3` give 200 and all six tiles, so a script would
   image the first booking's tiles again. An empty value is refused, and so is an unknown field in a
   body. Should an unknown query parameter be?
6. **Removing a user deletes their plans for good.** Adding the same address again gives an empty
   account. Should a user whose training has lapsed keep their plans?
7. **A manager can't see that an invitation bounced.** When the relay answers 550, `POST /users` has
   given 201, and `GET /users` shows someone who just hasn't accepted yet. The log's line names a
   job, and not the address. Should the list show it?
8. **Behind a proxy, without `STET_BEHIND_PROXY`, a stranger can stop everyone's resets.** After 60
   requests to `POST /password/forgot`, a user with another `X-Forwarded-For` gets 429. README.md
   says to set it. Is it set where the server runs?

## 2027-01-07, a second review, of 931e19f

**One bug found.** It's rare, since it takes a manager whose address has a letter that isn't ASCII.

### Bug: a removed manager comes back if their accented address is spelled another way
**Input.** Use one data folder and one `MANAGER_PASSWORD` throughout.
1. Start with `MANAGER_EMAIL=josé@example.com`.
2. Restart with `MANAGER_EMAIL=second@example.com`. That manager removes José, and gets 204.
3. Restart with `MANAGER_EMAIL=JOSÉ@example.com`.

**Right answer.** Nobody is added, and the log has a warning. README.md says that "naming a manager
who was removed doesn't bring them back", and that a manager's account is created "once for each
address". The server itself takes these for one address: without step 2, step 3 adds no account.

**What it did.** With no warning, it made José a manager again, and now the latest one. He logged in
as `josé@example.com`. The second manager got 403 for removing him, and he removed her, with 204.

It also happens with spellings that look identical: `é` as U+00E9 in one of steps 1 and 3, and as
`e` and U+0301 in the other, or the two forms of `ü` in `dan@müller.de`. He stays out if step 3 has
exactly the bytes of step 1, and so does `old@example.com` when named as `OLD@Example.COM`.

### What else was tried
These were tried on the built server, and showed nothing wrong:
- 4,500 random scans against a separate exact model, from nanometres wide to a metre from the
  origin, with repeated points, at three margins. That included every number in the margin's and the
  travel's refusals, and sending each saved scan again with its points shuffled.
- Requests that were half sent when their user or manager was removed, or their password was reset.
  One idempotency key across users and bodies, and after a deletion. Another user's paging cursor.
- Handovers with a weak or missing password, among 12,000 users, and on an earlier build's data.
- 10,000 plans of 200 points each, and removing their user just before a kill. A store that ran out
  of room (by a limit on file size) and then had room again.
- The largest plan, downloaded over 94 s, and with as little as 128 MB for 32 readers at once or 24
  stalled ones.
- A relay with a wrong login, an untrusted certificate or no TLS, or that hangs up after taking a
  mail. Removing people whose mail was still waiting.
- README.md's proxy settings, with a forged `X-Forwarded-For`, and whether a reset request's timing
  gives away who's a user.

### For the owner to decide
These add to the first review's eight, and break no rule. The worst is first.

9. **Asking again partway through a plan can skip tiles.** README.md says to ask again if the
   manager changes the instrument, but the answer is always for the whole plan. On B with an
   exposure of 1200, the slide's first booking has 10251 tiles. If that's been run, and `settle_ms`
   then goes from 100 to 50, the second booking now begins at 10653. Whoever runs it misses 402
   tiles, two whole rows. `first` and `count` are ignored on that route. Should it take a first tile?
10. **Starting in another folder looks like losing everything.** `DATA` defaults to the relative
    path `data`. If that has no store, the server makes an empty one, adds the manager and reports
    that it's healthy. Only its log warns. With `DATA_THERE=1` it refuses to start, but README.md
    mentions neither that nor backups. Is it set, and is the data backed up?
11. **An overlap that was meant as a fraction is accepted.** The slide with an overlap of 0.1, meant
    as 10%, is saved with 73 rows of 181 tiles that share 0.1 µm, which is too little to stitch by.
    You've settled that it's a length. Should a tiny one that isn't zero be refused?
12. **A stranger can keep ending someone's code.** Ten minutes after an invitation or a reset was
    mailed, anyone's `POST /password/forgot` replaces it, and the first code gets 403 with just
    `bad_code`. NOTES.md allows this, but the mails promise seven days or an hour. Should they say
    that only the newest works?
13. **An address that isn't ASCII before its `@` needs a relay that offers SMTPUTF8.** Without one,
    adding `josé@example.com` gets 201, and the mail is given up at the first try. As in 7, the
    manager can't see that. Does the facility's relay offer it?
14. **Changing `MANAGER_PASSWORD` changes nothing.** After a restart the old password still works,
    and the log says nothing, so someone who does that after a leak isn't safe. The way to change it
    is a mailed code. Should README.md say so?
