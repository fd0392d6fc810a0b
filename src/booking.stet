// Splits a plan's tiles into bookings on an instrument, and works out how long each one takes.
import ./instrument { Instrument, Speed }
import ./planner { Tile }
import ./scan { Microns }
import ./travel

pub const max_bookings = 100
const ms_per_minute = 60_000

// The time to image one tile.
pub type ExposureMs = Int where 1 <= it <= 3_600_000

// `first` is a place in the plan's order, and `minutes` is the duration rounded up to whole slots.
pub data Booking { first: Int, count: Int, duration_ms: Int, minutes: Int }

pub type TooLong = for_one_booking | for_all_bookings

// A micrometre a second is ten of the units of `Microns` a millisecond.
fn axis_ms(from: Microns, to: Microns, speed: Speed) -> Int {
  (to.units - from.units).abs().ceil_div(10 * speed)
}

// All three axes move at once.
fn move_ms(instrument: Instrument, from: Tile, to: Tile) -> Int {
  x = axis_ms(from.x, to.x, instrument.x.speed)
  y = axis_ms(from.y, to.y, instrument.y.speed)
  z = axis_ms(from.z, to.z, instrument.z.speed)
  max(x, max(y, z))
}

// Returns the booking that starts at `first`, and takes as many tiles as fit.
fn fill(tiles: [Tile], instrument: Instrument, exposure_ms: ExposureMs, first: Int) -> Booking {
  require 0 <= first < tiles.size

  slot_ms = instrument.slot_minutes * ms_per_minute
  longest_ms = instrument.max_slots * slot_ms
  tile_ms = instrument.settle_ms + exposure_ms

  // The setup includes the move to the first tile.
  var duration_ms = instrument.setup_minutes * ms_per_minute + tile_ms, end = first + 1
  if duration_ms > longest_ms { fail TooLong.for_one_booking }

  while end < tiles.size {
    with_next = duration_ms + move_ms(instrument, tiles[end - 1], tiles[end]) + tile_ms
    if with_next > longest_ms { break }
    duration_ms = with_next
    end += 1
  }

  minutes = duration_ms.ceil_div(slot_ms) * instrument.slot_minutes
  Booking { first, count: end - first, duration_ms, minutes }
}

pub fn book(tiles: [Tile], instrument: Instrument, exposure_ms: ExposureMs) -> List<Booking> {
  travel.check(tiles, instrument)

  var bookings = List<Booking>(), done = 0
  while done < tiles.size {
    if bookings.size == max_bookings { fail TooLong.for_all_bookings }
    booking = fill(tiles, instrument, exposure_ms, done)
    bookings.push(booking)
    done += booking.count
  }

  bookings
}
