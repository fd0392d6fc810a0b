# Reviews

## 2027-01-07, of b01a5b9

**No bug found.** These were tried on the built server:
- Bookings, against a separate model: 3,200 random requests on plans of up to 60 by 60 tiles, and
  the ticket's slide at about 500 exposures. Every reply followed NOTES.md, and was the ticket's cut
  wherever that takes no more bookings.
- Odd lengths (huge exponents, thousands of digits, repeated and unknown fields), names, addresses
  and query parameters, and paging through each list while deleting from it.
- A stranger, another user and a manager asking for someone's plan. Repeated requests, six callers
  using one code at once, adding a removed user again, and bad or reused manager settings.
- Four kills while eight callers saved plans, which lost no acknowledged plan. A store that was cut
  short, damaged, replaced while in use, reached through a link, or opened by a second server.
- A relay that refuses, defers or stalls on some addresses among good ones, with a kill meanwhile.
- Plans of 250,000 tiles and 200 points, as a square, a row and a column. Each reply took under
  0.2 s, and 64 full lists at once took 2.2 s and about 420 MB.

### For the owner to decide
These break no rule in SPEC.md, README.md or NOTES.md, but could hurt a user. The worst is first.
"The slide" and instrument B are those of the ticket "End a booking at the end of a row".

1. **One mistyped height can move every tile, and the margin lets it through.** Give the slide a
   fifth point, (40000, 22000, 8003), where 3003 was meant. It's saved, and B books it, with every
   height between 3994 and 4012 µm. That's about a millimetre from the sample, and from the nearest
   measured height, because the wrong point widens the allowed range too. README.md warns of this.
   Should a scan be refused if a point is far from the fitted plane?
2. **Seams are often still stepped, although the ticket says that a booking gives back its part of a
   row.** This is NOTES.md's open question, and it isn't rare. On B, the slide's cut differs from
   the ticket's at 52 of the 491 exposures from 100 to 5000, in steps of 10. The reply doesn't mark
   a stepped seam. Which matters more, straight seams or the fewest bookings?

   | Exposure | Bookings now | Stepped seams now | Bookings by the ticket, all straight |
   |-|-|-|-|
   | 1560 | 2 | 1 of 1 | 3 |
   | 10000 | 12 | 9 of 11 | 14 |
   | 30000 | 36 | 30 of 35 | 41 |
3. **A plan that's beyond today's margin still gets tiles and bookings, with no warning.** With a
   margin of 10000, save the slide with the points (10000, 22000, 3000), (70000, 22000, 3012) and
   (40000, 22010, 3007). Its heights run from 1802 to 4210 µm. Once the margin is back at 100, that
   scan gets 422, but the saved plan's tiles and bookings get 200. Rule 6 keeps its tiles the same.
   Should its bookings warn?
4. **Tiles are listed whether or not any instrument can reach them.** A region that starts at a
   metre and is a metre wide, with a field of view of 100000, gives a tile at x = 1950000. Only its
   bookings are refused. Should listing tiles take an instrument too?
5. **A stretch with both names wrong gets the whole plan.** For README.md's plan,
   `tiles?start=3&limit=3` and `tiles?First=3&Count=3` give 200 and all six tiles, so a script would
   image the first booking's tiles again. An empty value is refused, and so is an unknown field in a
   body. Should an unknown query parameter be?
6. **Removing a user deletes their plans for good.** Adding the same address again gives an empty
   account. Should a user whose training has lapsed keep their plans?
7. **A manager can't see that an invitation bounced.** When the relay answers 550, `POST /users` has
   given 201, and `GET /users` shows someone who just hasn't accepted yet. The log's line names a
   job, and not the address. Should the list show it?
8. **Behind a proxy, without `STET_BEHIND_PROXY`, a stranger can stop everyone's resets.** After 60
   requests to `POST /password/forgot`, a user with another `X-Forwarded-For` gets 429. README.md
   says to set it. Is it set where the server runs?
