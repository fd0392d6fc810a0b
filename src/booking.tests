import ./instrument { Travel }
import ./planner
import ./samples { sample_instrument, sample_scan }

// Books the sample scan, and gives each booking as (first, count, duration_ms, minutes).
fn booked(instrument: Instrument, exposure_ms: ExposureMs) -> List<(Int, Int, Int, Int)> {
  book(planner.run(sample_scan()).tiles, instrument, exposure_ms)
    .map(it => (it.first, it.count, it.duration_ms, it.minutes))
}

test "a move takes as long as its slowest axis, rounded up to a millisecond" {
  expect booked(sample_instrument(), 1000) == [(0, 6, 66_934, 2)]

  slow_focus = Instrument { ..sample_instrument(), z: Travel { min: 0, max: 100, speed: 1 } }
  expect booked(slow_focus, 1000) == [(0, 6, 71_300, 2)]
}

test "each booking takes as many tiles as fit, and exactly full fits" {
  a = sample_instrument()
  expect booked(a, 29_900)
    == [(0, 2, 120_000, 2), (2, 1, 89_950, 2), (3, 2, 120_000, 2), (5, 1, 89_950, 2)]
  expect booked(a, 29_901) == List.filled_by(6, i => (i, 1, 89_951, 2))
  expect booked(a, 59_950) == List.filled_by(6, i => (i, 1, 120_000, 2))
  expect booked(a, 59_951) fails TooLong.for_one_booking
}

test "a booking's minutes are whole slots, and only as many as it needs" {
  expect booked(Instrument { ..sample_instrument(), slot_minutes: 15 }, 29_900)
    == [(0, 6, 240_334, 15)]
}

test "there are at most 100 bookings" {
  tile = Tile { row: 0, column: 0, x: 0, y: 0, z: 0 }
  expect book(List.filled(100, tile), sample_instrument(), 59_950).size == 100
  expect book(List.filled(101, tile), sample_instrument(), 59_950) fails TooLong.for_all_bookings
}

test "tiles that are out of reach are refused for that, even if they'd also take too long" {
  tile = Tile { row: 0, column: 0, x: 0, y: -1, z: 0 }
  expect book([tile], sample_instrument(), 59_951) fails travel.BeyondTravel { axis: :y, .. }
}

test "the longest move there can be starts a new booking, and costs nothing" {
  crawl = Travel { min: -1_000_000, max: 1_000_000, speed: 1 }
  instrument = Instrument { ..sample_instrument(), x: crawl }
  tiles = [-1_000_000, 1_000_000].map(x => Tile { row: 0, column: 0, x: Microns(x), y: 0, z: 0 })
  expect book(tiles, instrument, 1).map(booking => booking.duration_ms) == [60_051, 60_051]
}
