part of booking

// Leaving tiles off either end of a booking never makes it longer.
proof fn fewer_take_less(job: Job, first: Int, from: Int, to: Int, end: Int) {
  require job.exposure_ms >= 0, 0 <= first <= from <= to <= end <= job.tiles.size
  decreases end - first
  claim job.time_for(from, to) <= job.time_for(first, end)

  if to < end {
    fewer_take_less(job, first, from, to, end - 1)
  } else if from < to {
    fewer_take_less(job, first, from, to - 1, end - 1)
  } else if first < end {
    fewer_take_less(job, first, first, first, end - 1)
  }
}

// Once a tile doesn't fit, no later one does.
proof fn no_more_fit(job: Job, first: Int, end: Int) {
  require job.exposure_ms >= 0, 0 <= first <= end <= job.tiles.size, not job.fits(first, end)
  claim every later in end..job.tiles.size + 1 { not job.fits(first, later) }
}

// A tile adds as much time at the start of a booking as it would at the end of one.
proof fn one_more_in_front(job: Job, first: Int, end: Int) {
  require 0 < first < end <= job.tiles.size
  decreases end - first
  claim job.time_for(first - 1, end)
    == job.time_for(first, end)
      + time_between(job.instrument, job.tiles[first - 1], job.tiles[first])
      + job.instrument.settle_ms
      + job.exposure_ms

  if end > first + 1 { one_more_in_front(job, first, end - 1) }
}

// Whether, going back from the last tile, each start is as early as fits in one more booking.
spec fn Job.is_filled_backwards(self, starts: [Int]) -> Bool {
  @exposure_ms >= 0
    and starts.size >= 1
    and starts[0] == @tiles.size
    and every n in 1..starts.size {
      0 <= starts[n] < starts[n - 1] <= @tiles.size
        and @fits(starts[n], starts[n - 1])
        and (starts[n] == 0 or not @fits(starts[n] - 1, starts[n - 1]))
    }
}

// A booking that begins before one of the starts can't get as far as the next.
proof fn falls_short(job: Job, starts: [Int], left: Int, first: Int, end: Int) {
  require job.is_filled_backwards(starts), 0 <= left < starts.size
  require 0 <= first < starts[left], end <= job.tiles.size, job.fits(first, end)
  claim left == 0 or end < starts[left - 1]

  if left > 0 and end >= starts[left - 1] {
    fewer_take_less(job, first, starts[left] - 1, starts[left - 1], end)
  }
}

// If the first n bookings leave off before `starts[left]`, over `left` more are needed.
proof fn more_are_needed(job: Job, starts: [Int], other: [Booking], n: Int, left: Int) {
  require job.is_filled_backwards(starts), job.is_done_by(other)
  require 0 <= n <= other.size, 0 <= left < starts.size, end_of(other, n) < starts[left]
  decreases left
  claim other.size > n + left

  if left == 0 { return }
  falls_short(job, starts, left, end_of(other, n), end_of(other, n + 1))
  more_are_needed(job, starts, other, n + 1, left - 1)
}

proof fn no_fewer_would_do(job: Job, starts: [Int]) {
  require job.is_filled_backwards(starts)

  spec last = starts.size - 1
  claim every other: List<Booking> {
    if job.is_done_by(other) {
      other.size >= if starts[last] > 0 { last + 1 } else { last }
    }
  } by {
    if starts[last] > 0 {
      more_are_needed(job, starts, other, 0, last)
    } else if last > 0 {
      more_are_needed(job, starts, other, 0, last - 1)
    }
  }
}

// Whether each booking that stops partway along a row holds no row's end from which the bookings
// that are left could finish.
spec fn Job.gives_back_where_it_can(self, starts: [Int], bookings: [Booking]) -> Bool {
  bookings.size < starts.size and every n in 1..bookings.size + 1 {
    @is_row_end(end_of(bookings, n))
      or every end in starts[starts.size - 1 - n]..end_of(bookings, n) { not @is_row_end(end) }
  }
}

proof fn giving_back_would_cost(job: Job, starts: [Int], ours: [Booking]) {
  require job.is_filled_backwards(starts), job.is_done_by(ours), ours.size == starts.size - 1
  require job.gives_back_where_it_can(starts, ours)
  claim every other: List<Booking> {
    every n in 1..ours.size {
      if job.is_done_by(other)
          and not job.is_row_end(end_of(ours, n))
          and job.is_row_end(end_of(other, n))
          and end_of(ours, n - 1) < end_of(other, n) < end_of(ours, n) {
        other.size > ours.size
      }
    }
  } by {
    more_are_needed(job, starts, other, n, ours.size - n)
  }
}

// Any one tile takes as long as any other, so if one doesn't fit, no booking does.
proof fn one_tile_has_to_fit(job: Job, at: Int) {
  require job.exposure_ms >= 0, 0 <= at < job.tiles.size
  claim every other: List<Booking> {
    if job.is_done_by(other) { job.fits(at, at + 1) }
  } by {
    fewer_take_less(job, 0, 0, 1, other[0].count)
  }
}
