// Keeps a new plan's focus points near the plane that's fitted through them, since one mistyped
// height would move every tile. Like the margin, it's checked only as a plan is saved.
import ./focus
import ./scan { FocusPoint, Margin }

// How far a point is from the plane's height there, rounded like a tile's, in the units of
// `Microns`.
pub spec fn distance_of(points: [FocusPoint], point: FocusPoint) -> Int {
  (point.z.units - focus.best_plane(points).height_at(point.x.units, point.y.units)).abs()
}

// Whether every point is within the margin of the plane, or within 100 µm of it.
pub spec fn is_kept(points: [FocusPoint], margin: Margin) -> Bool {
  every point in points { distance_of(points, point) <= max(margin.units, 1_000_000) }
}
