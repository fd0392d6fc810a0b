part of booking

// Leaving tiles off either end of a booking never makes it longer.
proof fn fewer_take_less(job: Job, first: Int, from: Int, to: Int, end: Int) {
  require job.exposure_ms >= 0, 0 <= first <= from <= to <= end <= job.tiles.size
  decreases end - first
  claim job.time_for(from, to) <= job.time_for(first, end)

  if to < end {
    fewer_take_less(job, first, from, to, end - 1)
  } else if from < to {
    fewer_take_less(job, first, from, to - 1, end - 1)
  } else if first < end {
    fewer_take_less(job, first, first, first, end - 1)
  }
}

// Any one tile takes as long as any other, so if one doesn't fit, no booking does.
proof fn one_tile_has_to_fit(job: Job, at: Int) {
  require job.exposure_ms >= 0, 0 <= at < job.tiles.size
  claim every other: List<Booking> {
    if job.is_done_by(other) { job.fits(at, at + 1) }
  } by {
    fewer_take_less(job, 0, 0, 1, other[0].count)
  }
}
