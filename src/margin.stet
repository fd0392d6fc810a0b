// Keeps a new plan's focus heights near the measured ones, so that the objective isn't driven into
// the sample. It's apart from the planner because a saved plan has to run whatever the margin is
// now.
import ./focus { Height }
import ./scan { Margin, Microns, Scan }

pub data BeyondMargin { lowest_allowed: Microns, highest_allowed: Microns }

// Takes the lowest and the highest of the scan's tiles' heights.
pub fn check(scan: Scan, lowest_z: Height, highest_z: Height, margin: Margin) {
  measured = scan.focus_points.map(point => point.z)
  lowest_allowed = (measured.min() else panic("a scan has focus points")) - margin
  highest_allowed = (measured.max() else panic("a scan has focus points")) + margin
  if lowest_z < lowest_allowed or highest_z > highest_allowed {
    fail BeyondMargin { lowest_allowed, highest_allowed }
  }
}
