// Words each 422: a scan that's well formed and can't be saved, or a plan that can't be booked.
import error
import ./agreement { Disagreement }
import ./booking { TooLong, max_bookings }
import ./grid { max_tiles }
import ./margin { BeyondMargin }
import ./planner
import ./scan { Microns }
import ./travel { BeyondTravel }

// A message can hold numbers but not text, and a float is written without the trailing zeros that a
// `Microns` has. Every length here has few enough digits to come out exactly.
fn written(length: Microns) -> F64 { F64(length) }

pub fn cannot_be_planned(refusal: planner.Refusal) -> error.Error {
  match refusal {
    :too_many_tiles =>
      error.new(422, "A plan can have at most {max_tiles} tiles.", code: "too_many_tiles")
    :focus_points_in_line =>
      error.new(422, "The focus points can't all be in one line.", code: "focus_points_in_line")
    :focus_out_of_range =>
      error.new(422, "A tile's focus height would be beyond a metre.", code: "focus_out_of_range")
  }
}

pub fn points_disagree(furthest: Disagreement) -> error.Error {
  error.new(
    422,
    "scan.focus_points[{furthest.point}] is {written(furthest.distance)} µm from the fitted plane, and the limit is {written(furthest.limit)} µm. Check every point, since the wrong one may be another.",
    code: "focus_points_disagree",
  )
}

pub fn beyond_margin(beyond: BeyondMargin) -> error.Error {
  error.new(
    422,
    "The tiles' focus heights would be {written(beyond.lowest_z)} to {written(beyond.highest_z)} µm, and the allowed range is {written(beyond.lowest_allowed)} to {written(beyond.highest_allowed)} µm. Measure points nearer the region's corners.",
    code: "focus_beyond_margin",
  )
}

pub fn beyond_travel(beyond: BeyondTravel) -> error.Error {
  error.new(
    422,
    "Along {beyond.axis}, the tiles need {written(beyond.lowest)} to {written(beyond.highest)} µm, and the allowed range is {written(beyond.allowed.min)} to {written(beyond.allowed.max)} µm.",
    code: "beyond_travel",
  )
}

pub fn too_long(refusal: TooLong) -> error.Error {
  match refusal {
    :for_one_booking =>
      error.new(422, "The setup and one tile don't fit in a booking.", code: "too_long")
    :for_all_bookings =>
      error.new(422, "The plan would take more than {max_bookings} bookings.", code: "too_long")
  }
}
