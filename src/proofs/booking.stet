part of booking

// Leaving tiles off either end of a booking never makes it longer.
proof fn fewer_take_less(job: Job, first: Int, from: Int, to: Int, end: Int) {
  require job.exposure_ms >= 0, 0 <= first <= from <= to <= end <= job.tiles.size
  decreases end - first
  claim job.time_for(from, to) <= job.time_for(first, end)

  if to < end {
    fewer_take_less(job, first, from, to, end - 1)
  } else if from < to {
    fewer_take_less(job, first, from, to - 1, end - 1)
  } else if first < end {
    fewer_take_less(job, first, first, first, end - 1)
  }
}

spec fn Job.is_filled_by(self, bookings: [Booking]) -> Bool {
  @exposure_ms >= 0 and @is_begun_by(bookings) and every it in bookings { @is_full(it) }
}

// After any number of bookings, full ones have got at least as far as any others.
proof fn full_ones_stay_ahead(job: Job, full: [Booking], other: [Booking], count: Int) {
  require job.is_filled_by(full), job.is_begun_by(other)
  require 0 <= count <= full.size, count <= other.size
  decreases count
  claim end_of(other, count) <= end_of(full, count)

  if count == 0 { return }
  full_ones_stay_ahead(job, full, other, count - 1)

  // Had the other one gone further, it would hold the full one's tiles and the next as well.
  (ours, theirs) = (full[count - 1], other[count - 1])
  if end_of(other, count) > end_of(full, count) {
    fewer_take_less(job, theirs.first, ours.first, end_of(full, count) + 1, end_of(other, count))
  }
}

proof fn no_fewer_would_do(job: Job, full: [Booking]) {
  require job.is_filled_by(full)
  claim every other: List<Booking> {
    if job.is_done_by(other) { other.size >= full.size }
  } by {
    if other.size < full.size { full_ones_stay_ahead(job, full, other, other.size) }
  }
}

proof fn more_are_needed(job: Job, full: [Booking]) {
  require job.is_filled_by(full), end_of(full, full.size) < job.tiles.size
  claim every other: List<Booking> {
    if job.is_done_by(other) { other.size > full.size }
  } by {
    if other.size == full.size { full_ones_stay_ahead(job, full, other, other.size) }
  }
}

// Any one tile takes as long as any other, so if one doesn't fit, no booking does.
proof fn one_tile_has_to_fit(job: Job, at: Int) {
  require job.exposure_ms >= 0, 0 <= at < job.tiles.size
  claim every other: List<Booking> {
    if job.is_done_by(other) { job.fits(at, at + 1) }
  } by {
    fewer_take_less(job, 0, 0, 1, other[0].count)
  }
}
