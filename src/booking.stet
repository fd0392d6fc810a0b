// Splits a plan's tiles into bookings on an instrument, and works out how long each one takes.
part proofs/booking

import ./instrument { Instrument, Speed }
import ./planner { Tile }
import ./scan { Microns }
import ./travel

pub const max_bookings = 100
const ms_per_minute = 60_000

// The time to image one tile.
pub type ExposureMs = Int where 1 <= it <= 3_600_000

// `first` is a place in the plan's order, and `minutes` is the duration rounded up to whole slots.
pub data Booking { first: Int, count: Int, duration_ms: Int, minutes: Int }

pub type TooLong = for_one_booking | for_all_bookings

// What's to be booked. The claims below say what its bookings have to be.
pub spec data Job { tiles: [Tile], instrument: Instrument, exposure_ms: Int }

// The distance in micrometres over the speed, in milliseconds, and rounded up.
pub spec fn time_along(from: Microns, to: Microns, speed: Speed) -> Int {
  (1000 * (to.units - from.units).abs()).ceil_div(10_000 * speed)
}

pub spec fn time_between(instrument: Instrument, from: Tile, to: Tile) -> Int {
  max(
    time_along(from.x, to.x, instrument.x.speed),
    max(time_along(from.y, to.y, instrument.y.speed), time_along(from.z, to.z, instrument.z.speed)),
  )
}

// How long one booking takes for the tiles in `first..end`.
pub spec fn Job.time_for(self, first: Int, end: Int) -> Int {
  decreases end - first

  if not 0 <= first < end <= @tiles.size { return @instrument.setup_minutes * 60_000 }
  is_first = end == first + 1
  move = if is_first { 0 } else { time_between(@instrument, @tiles[end - 2], @tiles[end - 1]) }
  @time_for(first, end - 1) + move + @instrument.settle_ms + @exposure_ms
}

pub spec fn Job.fits(self, first: Int, end: Int) -> Bool {
  @time_for(first, end) <= @instrument.max_slots * @instrument.slot_minutes * 60_000
}

// Where the first `count` bookings leave off.
pub spec fn end_of(bookings: [Booking], count: Int) -> Int {
  if 1 <= count <= bookings.size {
    bookings[count - 1].first + bookings[count - 1].count
  } else {
    0
  }
}

// Whether each booking has some tiles, starts where the one before left off, and fits.
pub spec fn Job.is_begun_by(self, bookings: [Booking]) -> Bool {
  every i, it in bookings {
    it.first == end_of(bookings, i)
      and 0 <= it.first < it.first + it.count <= @tiles.size
      and @fits(it.first, it.first + it.count)
  }
}

// Whether the bookings image every tile exactly once, in order, whatever times they give.
pub spec fn Job.is_done_by(self, bookings: [Booking]) -> Bool {
  @is_begun_by(bookings) and end_of(bookings, bookings.size) == @tiles.size
}

// Whether a booking has every tile that's left, or has no room for the next.
pub spec fn Job.is_full(self, it: Booking) -> Bool {
  it.first + it.count == @tiles.size or not @fits(it.first, it.first + it.count + 1)
}

// Whether a booking gives its true duration, and the fewest whole slots that hold it.
pub spec fn Job.is_timed(self, it: Booking) -> Bool {
  slot = @instrument.slot_minutes
  it.duration_ms == @time_for(it.first, it.first + it.count)
    and it.minutes % slot == 0
    and (it.minutes - slot) * 60_000 < it.duration_ms <= it.minutes * 60_000
    and it.minutes <= @instrument.max_slots * slot
}

// A micrometre a second is ten of the units of `Microns` a millisecond.
fn axis_ms(from: Microns, to: Microns, speed: Speed) -> Int {
  claim result == time_along(from, to, speed)

  (to.units - from.units).abs().ceil_div(10 * speed)
}

// All three axes move at once.
fn move_ms(instrument: Instrument, from: Tile, to: Tile) -> Int {
  x = axis_ms(from.x, to.x, instrument.x.speed)
  y = axis_ms(from.y, to.y, instrument.y.speed)
  z = axis_ms(from.z, to.z, instrument.z.speed)
  max(x, max(y, z))
}

// Returns the booking that starts at `first`, and takes as many tiles as fit.
fn fill(tiles: [Tile], instrument: Instrument, exposure_ms: ExposureMs, first: Int) -> Booking {
  require 0 <= first < tiles.size

  spec job = Job { tiles, instrument, exposure_ms }
  claim succeeds == job.fits(first, first + 1)
  claim if succeeds {
    result.first == first
      and 1 <= result.count <= tiles.size - first
      and job.fits(first, first + result.count)
  }

  claim if succeeds { job.is_full(result) and job.is_timed(result) }

  slot_ms = instrument.slot_minutes * ms_per_minute
  longest_ms = instrument.max_slots * slot_ms
  tile_ms = instrument.settle_ms + exposure_ms

  // The setup includes the move to the first tile.
  var duration_ms = instrument.setup_minutes * ms_per_minute + tile_ms, end = first + 1
  if duration_ms > longest_ms { fail TooLong.for_one_booking }

  while end < tiles.size {
    invariant duration_ms == job.time_for(first, end) and 1 <= duration_ms <= longest_ms

    with_next = duration_ms + move_ms(instrument, tiles[end - 1], tiles[end]) + tile_ms
    if with_next > longest_ms { break }
    duration_ms = with_next
    end += 1
  }

  minutes = duration_ms.ceil_div(slot_ms) * instrument.slot_minutes
  Booking { first, count: end - first, duration_ms, minutes }
}

pub fn book(tiles: [Tile], instrument: Instrument, exposure_ms: ExposureMs) -> List<Booking> {
  claim never panics
  claim terminates

  // The instrument is never sent beyond its limits, and that refusal comes first.
  claim (fails travel.BeyondTravel { .. }) == not travel.can_reach(instrument, tiles)

  // The bookings image every tile exactly once, in order, and none is longer than is allowed.
  spec job = Job { tiles, instrument, exposure_ms }
  claim if succeeds { job.is_done_by(result) and result.size <= 100 }

  // Each takes as many tiles as fit, and says how long they take.
  claim if succeeds {
    every it in result { job.is_full(it) and job.is_timed(it) }
  }

  // No fewer bookings would do.
  claim if succeeds {
    every other: List<Booking> {
      if job.is_done_by(other) { other.size >= result.size }
    }
  }

  // Tiles that can be reached are refused only if no 100 bookings would do.
  claim if fails and travel.can_reach(instrument, tiles) {
    every other: List<Booking> {
      if job.is_done_by(other) { other.size > 100 }
    }
  }

  travel.check(tiles, instrument)

  var bookings = List<Booking>(), done = 0
  while done < tiles.size {
    invariant job.is_begun_by(bookings) and done == end_of(bookings, bookings.size)
    invariant bookings.size <= 100 and 0 <= done <= tiles.size
    invariant every it in bookings { job.is_full(it) and job.is_timed(it) }

    proof more_are_needed(job, bookings)
    proof one_tile_has_to_fit(job, done)
    if bookings.size == max_bookings { fail TooLong.for_all_bookings }
    booking = fill(tiles, instrument, exposure_ms, done)
    bookings.push(booking)
    done += booking.count
  }

  proof no_fewer_would_do(job, bookings)
  bookings
}
