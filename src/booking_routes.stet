// The route that says how to book an instrument for a plan. It reserves and saves nothing.
import error
import json { Json }
import server/http { Request, Response, SignedIn }
import server/verbs { Verbs }
import ./access
import ./booking { Booking, ExposureMs, TooLong }
import ./instrument { Instrument }
import ./planner
import ./queries
import ./refusals
import ./scan { Scan }
import ./state { database }
import ./stretch { Place }
import ./travel { BeyondTravel }

pub fn add_routes(edit router: http.Router<Text>) { router.read("GET /plans/:id/bookings", show) }

type InstrumentId = Text where not it.is_empty(), "can't be empty"

data BookingsQuery is http.Query {
  instrument: InstrumentId,
  exposure_ms: ExposureMs,
  first: Place = 0,
}

data BookingsResponse is Json { bookings: List<Booking>, total_minutes: Int }

fn bookings_as_json(
  scan: Scan,
  first: Place,
  instrument: Instrument,
  exposure_ms: ExposureMs,
) -> Text {
  // This returns whenever the scan has tiles from `first` on that can be booked, and what it writes
  // reads back as their bookings.
  claim planner.run(scan) returns planned
    and succeeds
      == (first < planned.tiles.size
        and booking.book_from(planned.tiles, first, instrument, exposure_ms) succeeds)
  claim if succeeds {
    planner.run(scan) returns planned
      and booking.book_from(planned.tiles, first, instrument, exposure_ms) returns bookings
      and json.spells(result, BookingsResponse {
        bookings,
        total_minutes: bookings.sum(it => it.minutes),
      })
  }

  planned = planner.run(scan) catch _ { panic("only a scan that can be planned is saved") }
  stretch.check_first(first, planned.tiles.size)
  bookings = booking.book_from(planned.tiles, first, instrument, exposure_ms) catch refusal {
    fail match refusal {
      BeyondTravel(beyond) => refusals.beyond_travel(beyond)
      TooLong(too_long) => refusals.too_long(too_long)
    }
  }

  total_minutes = bookings.sum(booked => booked.minutes)
  json.encode(BookingsResponse { bookings, total_minutes })
}

// This goes through every tile, so other requests are served meanwhile.
fn show(
  caller: SignedIn<Text>,
  request: Request,
  id: Str,
  sent: http.Later<BookingsQuery>,
) -> Response {
  query = queries.read(request, sent)
  state = database.state()
  saved = access.plan(state, access.viewer_for(caller), id)
  instrument = error.found(state.instruments.get(query.instrument))
  http.json(
    200,
    request.compute(() => bookings_as_json(saved.scan, query.first, instrument, query.exposure_ms)),
  )
}
