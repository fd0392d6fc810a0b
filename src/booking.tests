import ./instrument { Travel }
import ./planner
import ./samples { flat_scan, sample_instrument, sample_scan }
import ./scan { Scan }

// Gives each booking as (first, count, duration_ms, minutes).
fn booked(
  instrument: Instrument,
  exposure_ms: ExposureMs,
  scan: Scan = sample_scan(),
) -> List<(Int, Int, Int, Int)> {
  book(planner.run(scan).tiles, instrument, exposure_ms)
    .map(it => (it.first, it.count, it.duration_ms, it.minutes))
}

// How many tiles each booking of a flat scan gets, if exactly `room` of them fit in one.
fn counts(rows: Int, columns: Int, room: Int) -> List<Int> {
  exposure_ms = 60_010 / room - 60
  booked(sample_instrument(), exposure_ms, flat_scan(rows, columns)).map(it => it.1)
}

test "a move takes as long as its slowest axis, rounded up to a millisecond" {
  expect booked(sample_instrument(), 1000) == [(0, 6, 66_934, 2)]

  slow_focus = Instrument { ..sample_instrument(), z: Travel { min: 0, max: 100, speed: 1 } }
  expect booked(slow_focus, 1000) == [(0, 6, 71_300, 2)]
}

test "each booking takes as many tiles as fit, and exactly full fits" {
  a = sample_instrument()
  expect booked(a, 29_900)
    == [(0, 2, 120_000, 2), (2, 1, 89_950, 2), (3, 2, 120_000, 2), (5, 1, 89_950, 2)]
  expect booked(a, 29_901) == List.filled_by(6, i => (i, 1, 89_951, 2))
  expect booked(a, 59_950) == List.filled_by(6, i => (i, 1, 120_000, 2))
  expect booked(a, 59_951) fails TooLong.for_one_booking
}

test "a booking gives back its part of a row, and is timed without it" {
  a = sample_instrument()
  expect booked(a, 10_000) == [(0, 3, 90_350, 2), (3, 3, 90_350, 2)]
  expect booked(a, 14_000) == [(0, 3, 102_350, 2), (3, 3, 102_350, 2)]

  // These take five minutes in all, where ten tiles and then two would take four.
  no_setup = Instrument { ..a, setup_minutes: 0, max_slots: 3 }
  expect booked(no_setup, 17_000, flat_scan(rows: 3, columns: 4))
    == [(0, 8, 136_470, 3), (8, 4, 68_230, 2)]
}

test "a booking that stops at a row's end gives nothing back" {
  a = sample_instrument()
  expect booked(a, 15_000) == [(0, 3, 105_350, 2), (3, 3, 105_350, 2)]
  expect booked(a, 15_000, flat_scan(rows: 5, columns: 1))
    == [(0, 3, 105_170, 2), (3, 2, 90_110, 2)]
}

test "in a row that's longer than a booking, only one that holds the row's end gives back" {
  expect booked(sample_instrument(), 15_000, flat_scan(rows: 2, columns: 5))
    == [(0, 3, 105_170, 2), (3, 2, 90_110, 2), (5, 3, 105_170, 2), (8, 2, 90_110, 2)]
}

test "a booking keeps its part of a row if giving it back would cost a booking" {
  expect counts(rows: 3, columns: 4, room: 6) == [6, 6]
  expect booked(sample_instrument(), 29_000)
    == [(0, 2, 118_200, 2), (2, 2, 118_334, 2), (4, 2, 118_200, 2)]

  // The first can give back, which leaves too little room for the others to.
  expect counts(rows: 6, columns: 4, room: 7) == [4, 7, 7, 6]

  // The first can't give back three tiles, but the second can give back one.
  expect counts(rows: 6, columns: 5, room: 8) == [8, 7, 8, 7]
}

test "giving back never makes a plan too long" {
  expect counts(rows: 150, columns: 2, room: 3) == List.filled(100, 3)
  expect counts(rows: 151, columns: 2, room: 3) fails TooLong.for_all_bookings
}

test "a booking's minutes are whole slots, and only as many as it needs" {
  expect booked(Instrument { ..sample_instrument(), slot_minutes: 15 }, 29_900)
    == [(0, 6, 240_334, 15)]
}

test "there are at most 100 bookings" {
  tile = Tile { row: 0, column: 0, x: 0, y: 0, z: 0 }
  expect book(List.filled(100, tile), sample_instrument(), 59_950).size == 100
  expect book(List.filled(101, tile), sample_instrument(), 59_950) fails TooLong.for_all_bookings
}

test "tiles that are out of reach are refused for that, even if they'd also take too long" {
  tile = Tile { row: 0, column: 0, x: 0, y: -1, z: 0 }
  expect book([tile], sample_instrument(), 59_951) fails travel.BeyondTravel { axis: :y, .. }
}

test "the longest move there can be starts a new booking, and costs nothing" {
  crawl = Travel { min: -1_000_000, max: 1_000_000, speed: 1 }
  instrument = Instrument { ..sample_instrument(), x: crawl }
  tiles = [-1_000_000, 1_000_000].map(x => Tile { row: 0, column: 0, x: Microns(x), y: 0, z: 0 })
  expect book(tiles, instrument, 1).map(booking => booking.duration_ms) == [60_051, 60_051]
}
