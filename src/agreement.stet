// Keeps a new plan's focus points near the plane that's fitted through them, since one mistyped
// height would move every tile. Like the margin, it's checked only as a plan is saved.
import ./focus
import ./scan { FocusPoint, FocusPoints, Margin, Microns }

// A narrower margin doesn't bring the limit below this.
const lowest_limit: Margin = 100

// How far a point is from the plane's height there, rounded like a tile's, in the units of
// `Microns`.
pub spec fn distance_of(points: [FocusPoint], point: FocusPoint) -> Int {
  (point.z.units - focus.best_plane(points).height_at(point.x.units, point.y.units)).abs()
}

// Whether every point is within the margin of the plane, or within 100 µm of it.
pub spec fn is_kept(points: [FocusPoint], margin: Margin) -> Bool {
  every point in points { distance_of(points, point) <= max(margin.units, 1_000_000) }
}

// `point` is the place in the list of the furthest, or the first of those that are tied.
pub data Disagreement { point: Int, distance: Microns, limit: Margin }

pub fn check(points: FocusPoints, margin: Margin) {
  proved require not focus.are_in_line(points)
  claim succeeds == is_kept(points, margin)
  claim if fails Disagreement { point, distance, limit } {
    0 <= point < points.size
      and distance.units == distance_of(points, points[point])
      and limit.units == max(margin.units, 1_000_000)
      and every other in points { distance_of(points, other) <= distance.units }
      and every earlier in 0..point { distance_of(points, points[earlier]) < distance.units }
  }

  plane = focus.fit(points) else panic("the points aren't in a line")
  distances = points.map(point => {
    // The plane can pass a point at over a metre's height, but it fits no worse than z = 0 does.
    distance = plane.units_at(point.x, point.y).sub_int(point.z.units).abs()
    Microns.units(distance.to_int() else panic("a point is within 15 metres of the plane"))
  })

  point = distances.find_max_by(distance => distance) else panic("a scan has focus points")
  limit = max(margin, lowest_limit)
  if distances[point] > limit {
    fail Disagreement { point, distance: distances[point], limit }
  }
}
