// Splits a plan's tiles into bookings on an instrument, and works out how long each one takes.
part proofs/booking

import ./instrument { Instrument, Speed }
import ./planner { Tile }
import ./scan { Microns }
import ./travel

pub const max_bookings = 100
const ms_per_minute = 60_000

// The time to image one tile.
pub type ExposureMs = Int where 1 <= it <= 3_600_000

// `first` is a place in the plan's order, and `minutes` is the duration rounded up to whole slots.
pub data Booking { first: Int, count: Int, duration_ms: Int, minutes: Int }

pub type TooLong = for_one_booking | for_all_bookings

// What's to be booked. The claims below say what its bookings have to be.
pub spec data Job { tiles: [Tile], instrument: Instrument, exposure_ms: Int }

// The distance in micrometres over the speed, in milliseconds, and rounded up.
pub spec fn time_along(from: Microns, to: Microns, speed: Speed) -> Int {
  (1000 * (to.units - from.units).abs()).ceil_div(10_000 * speed)
}

pub spec fn time_between(instrument: Instrument, from: Tile, to: Tile) -> Int {
  max(
    time_along(from.x, to.x, instrument.x.speed),
    max(time_along(from.y, to.y, instrument.y.speed), time_along(from.z, to.z, instrument.z.speed)),
  )
}

// How long one booking takes for the tiles in `first..end`.
pub spec fn Job.time_for(self, first: Int, end: Int) -> Int {
  decreases end - first

  if not 0 <= first < end <= @tiles.size { return @instrument.setup_minutes * 60_000 }
  is_first = end == first + 1
  move = if is_first { 0 } else { time_between(@instrument, @tiles[end - 2], @tiles[end - 1]) }
  @time_for(first, end - 1) + move + @instrument.settle_ms + @exposure_ms
}

pub spec fn Job.fits(self, first: Int, end: Int) -> Bool {
  @time_for(first, end) <= @instrument.max_slots * @instrument.slot_minutes * 60_000
}

// Where the first `count` bookings leave off.
pub spec fn end_of(bookings: [Booking], count: Int) -> Int {
  if 1 <= count <= bookings.size {
    bookings[count - 1].first + bookings[count - 1].count
  } else {
    0
  }
}

// Whether each booking has some tiles, starts where the one before left off, and fits.
pub spec fn Job.is_begun_by(self, bookings: [Booking]) -> Bool {
  every i, it in bookings {
    it.first == end_of(bookings, i)
      and 0 <= it.first < it.first + it.count <= @tiles.size
      and @fits(it.first, it.first + it.count)
  }
}

// Whether the bookings image every tile exactly once, in order, whatever times they give.
pub spec fn Job.is_done_by(self, bookings: [Booking]) -> Bool {
  @is_begun_by(bookings) and end_of(bookings, bookings.size) == @tiles.size
}

// Whether the tile before `end` is the last of its row.
pub spec fn Job.is_row_end(self, end: Int) -> Bool {
  end == @tiles.size or (0 < end < @tiles.size and @tiles[end - 1].row != @tiles[end].row)
}

// Whether a booking has no room to reach a later row's end, and, if it stops partway along a row,
// none for the next tile.
pub spec fn Job.is_full(self, it: Booking) -> Bool {
  end = it.first + it.count
  (every later in end + 1..@tiles.size + 1 { not (@is_row_end(later) and @fits(it.first, later)) })
    and (@is_row_end(end) or not @fits(it.first, end + 1))
}

// Whether a booking gives its true duration, and the fewest whole slots that hold it.
pub spec fn Job.is_timed(self, it: Booking) -> Bool {
  slot = @instrument.slot_minutes
  it.duration_ms == @time_for(it.first, it.first + it.count)
    and it.minutes % slot == 0
    and (it.minutes - slot) * 60_000 < it.duration_ms <= it.minutes * 60_000
    and it.minutes <= @instrument.max_slots * slot
}

// A micrometre a second is ten of the units of `Microns` a millisecond.
fn axis_ms(from: Microns, to: Microns, speed: Speed) -> Int {
  claim result == time_along(from, to, speed)

  (to.units - from.units).abs().ceil_div(10 * speed)
}

// All three axes move at once.
fn move_ms(instrument: Instrument, from: Tile, to: Tile) -> Int {
  x = axis_ms(from.x, to.x, instrument.x.speed)
  y = axis_ms(from.y, to.y, instrument.y.speed)
  z = axis_ms(from.z, to.z, instrument.z.speed)
  max(x, max(y, z))
}

fn longest_ms(instrument: Instrument) -> Int {
  instrument.max_slots * instrument.slot_minutes * ms_per_minute
}

// The setup includes the move to the first tile.
fn first_tile_ms(instrument: Instrument, exposure_ms: ExposureMs) -> Int {
  instrument.setup_minutes * ms_per_minute + instrument.settle_ms + exposure_ms
}

fn next_tile_ms(instrument: Instrument, exposure_ms: ExposureMs, from: Tile, to: Tile) -> Int {
  move_ms(instrument, from, to) + instrument.settle_ms + exposure_ms
}

// Fills bookings from the last tile backwards. Item n is the earliest place from which n bookings
// can finish the plan, and the list ends with the first that's 0.
fn earliest_starts(tiles: [Tile], instrument: Instrument, exposure_ms: ExposureMs) -> List<Int> {
  proved require travel.can_reach(instrument, tiles)
  claim never panics

  spec job = Job { tiles, instrument, exposure_ms }
  claim if succeeds {
    job.is_filled_backwards(result) and result.size <= 101 and result[result.size - 1] == 0
  }

  claim if fails {
    every other: List<Booking> {
      if job.is_done_by(other) { other.size > 100 }
    }
  }

  var starts: List<Int> = [tiles.size], first = tiles.size
  while first > 0 {
    // `no_fewer_would_do` works from this, if the plan turns out to be too long.
    invariant job.is_filled_backwards(starts) and starts.size <= 101
    invariant first == starts[starts.size - 1] and 0 <= first <= tiles.size
    decreases first

    proof one_tile_has_to_fit(job, first - 1)
    proof no_fewer_would_do(job, starts)
    var duration_ms = first_tile_ms(instrument, exposure_ms)
    if duration_ms > longest_ms(instrument) { fail TooLong.for_one_booking }
    if starts.size > max_bookings { fail TooLong.for_all_bookings }

    spec end = first
    first -= 1
    while first > 0 {
      invariant 0 <= first < end and duration_ms == job.time_for(first, end)
      invariant 1 <= duration_ms <= longest_ms(instrument)

      proof one_more_in_front(job, first, end)
      duration_ms += next_tile_ms(instrument, exposure_ms, tiles[first - 1], tiles[first])
      if duration_ms > longest_ms(instrument) { break }
      first -= 1
    }

    starts.push(first)
  }

  starts
}

fn in_whole_slots(instrument: Instrument, first: Int, end: Int, duration_ms: Int) -> Booking {
  slots = duration_ms.ceil_div(instrument.slot_minutes * ms_per_minute)
  Booking { first, count: end - first, duration_ms, minutes: slots * instrument.slot_minutes }
}

// Returns the booking that starts at `first`. It takes as many tiles as fit, and then gives back
// its part of a row, unless it would end before `must_reach`.
fn fill(
  tiles: [Tile],
  instrument: Instrument,
  exposure_ms: ExposureMs,
  first: Int,
  must_reach: Int,
) -> Booking {
  proved require 0 <= first < must_reach <= tiles.size

  spec job = Job { tiles, instrument, exposure_ms }
  proved require job.fits(first, must_reach) and travel.can_reach(instrument, tiles)
  claim never panics
  claim result.first == first and must_reach <= first + result.count <= tiles.size
  claim job.fits(first, first + result.count) and job.is_full(result) and job.is_timed(result)
  claim job.is_row_end(first + result.count)
    or every end in must_reach..first + result.count { not job.is_row_end(end) }

  proof fewer_take_less(job, first, first, first + 1, must_reach)
  var duration_ms = first_tile_ms(instrument, exposure_ms), end = first + 1
  var to_row_end: Booking? = none
  while end < tiles.size {
    invariant duration_ms == job.time_for(first, end) and 1 <= duration_ms <= longest_ms(instrument)
    invariant first < end <= tiles.size
    invariant if to_row_end is some(it) {
      it.first == first
        and must_reach <= first + it.count <= end
        and job.is_row_end(first + it.count)
        and job.fits(first, first + it.count)
        and job.is_timed(it)
        and every later in first + it.count + 1..end { not job.is_row_end(later) }
    } else {
      every later in must_reach..end { not job.is_row_end(later) }
    }

    if end >= must_reach and tiles[end - 1].row != tiles[end].row {
      to_row_end = in_whole_slots(instrument, first, end, duration_ms)
    }

    with_next = duration_ms + next_tile_ms(instrument, exposure_ms, tiles[end - 1], tiles[end])
    if with_next > longest_ms(instrument) {
      proof no_more_fit(job, first, end + 1)
      return to_row_end else in_whole_slots(instrument, first, end, duration_ms)
    }

    duration_ms = with_next
    end += 1
  }

  in_whole_slots(instrument, first, end, duration_ms)
}

pub fn book(tiles: [Tile], instrument: Instrument, exposure_ms: ExposureMs) -> List<Booking> {
  claim never panics
  claim terminates

  // The instrument is never sent beyond its limits, and that refusal comes first.
  claim (fails travel.BeyondTravel { .. }) == not travel.can_reach(instrument, tiles)

  // The bookings image every tile exactly once, in order, and none is longer than is allowed.
  spec job = Job { tiles, instrument, exposure_ms }
  claim if succeeds { job.is_done_by(result) and result.size <= 100 }

  // Each stops at the last row's end that fits, or else takes as many tiles as fit. It says how
  // long its own tiles take.
  claim if succeeds {
    every it in result { job.is_full(it) and job.is_timed(it) }
  }

  // One stops partway along a row only if stopping at a row's end that it holds would take more
  // bookings, however the others were cut.
  claim if succeeds {
    every other: List<Booking> {
      every n in 1..result.size {
        if job.is_done_by(other)
            and not job.is_row_end(end_of(result, n))
            and job.is_row_end(end_of(other, n))
            and end_of(result, n - 1) < end_of(other, n) < end_of(result, n) {
          other.size > result.size
        }
      }
    }
  }

  // No fewer bookings would do.
  claim if succeeds {
    every other: List<Booking> {
      if job.is_done_by(other) { other.size >= result.size }
    }
  }

  // Tiles that can be reached are refused only if no 100 bookings would do.
  claim if fails and travel.can_reach(instrument, tiles) {
    every other: List<Booking> {
      if job.is_done_by(other) { other.size > 100 }
    }
  }

  travel.check(tiles, instrument)

  // Each booking has to get far enough that those that are left can finish the plan.
  starts = earliest_starts(tiles, instrument, exposure_ms)
  var bookings = List<Booking>(), done = 0
  for left in reverse 0..starts.size - 1 {
    invariant job.is_begun_by(bookings) and done == end_of(bookings, bookings.size)
    invariant bookings.size + left == starts.size - 1

    // The bookings that are left can finish the plan, and one fewer couldn't.
    invariant starts[left] <= done <= tiles.size and (left == 0 or done < starts[left - 1])

    // `giving_back_would_cost` works from this.
    invariant job.gives_back_where_it_can(starts, bookings)

    proof fewer_take_less(job, starts[left + 1], done, starts[left], starts[left])
    booking = fill(tiles, instrument, exposure_ms, done, must_reach: starts[left])
    proof falls_short(job, starts, left, done, done + booking.count)
    bookings.push(booking)
    done += booking.count
  }

  proof no_fewer_would_do(job, starts)
  proof giving_back_would_cost(job, starts, bookings)
  bookings
}

// Books just the tiles from `first` on, as if there were no others. Each tile knows its row, so
// rows still end where they do in the plan.
pub fn book_from(
  tiles: [Tile],
  first: Int,
  instrument: Instrument,
  exposure_ms: ExposureMs,
) -> List<Booking> {
  proved require 0 <= first < tiles.size
  claim never panics

  // They follow every rule of `book`, and their places count from the plan's start.
  claim succeeds == (book(tiles[first..], instrument, exposure_ms) succeeds)
  claim if succeeds {
    book(tiles[first..], instrument, exposure_ms) returns alone
      and result.size == alone.size
      and every i, it in alone { result[i] == Booking { ..it, first: first + it.first } }
  }

  // Whoever carries on from `first` skips no tile, and images none again.
  claim if succeeds {
    end_of(result, result.size) == tiles.size and every i, it in result {
      it.count > 0 and it.first == if i == 0 { first } else { end_of(result, i) }
    }
  }

  book(tiles[first..], instrument, exposure_ms).map(it => Booking { ..it, first: first + it.first })
}
