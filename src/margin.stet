// Keeps a new plan's focus heights near the measured ones, so that the objective isn't driven into
// the sample. It's apart from the planner because a saved plan has to run whatever the margin is
// now.
import settings
import ./focus { Height }
import ./grid { columns_for, rows_for }
import ./planner
import ./scan { Margin, Microns, Scan }

// Whether a height is at most the margin below some measured one, and at most that above some
// other.
pub spec fn is_near_measured(scan: Scan, margin: Margin, z: Int) -> Bool {
  (any point in scan.focus_points { point.z.units - z <= margin.units })
    and (any point in scan.focus_points { z - point.z.units <= margin.units })
}

pub spec fn is_kept(scan: Scan, margin: Margin) -> Bool {
  every row in 0..rows_for(scan) {
    every column in 0..columns_for(scan) {
      is_near_measured(scan, margin, planner.z_of(scan, row, column))
    }
  }
}

// The margin that the server was started with.
pub fn current() -> Margin { settings.Given<Margin>.get() }

pub data BeyondMargin {
  lowest_z: Height,
  highest_z: Height,
  lowest_allowed: Microns,
  highest_allowed: Microns,
}

pub fn check(scan: Scan, margin: Margin) {
  proved require planner.can_be_planned(scan)
  claim never panics except ["deep recursion"]
  claim succeeds == is_kept(scan, margin)

  planner.Outline { lowest_z, highest_z, .. } = planner.outline(scan) catch _ {
    panic("the scan can be planned")
  }

  measured = scan.focus_points.map(point => point.z)
  lowest_allowed = (measured.min() else panic("a scan has focus points")) - margin
  highest_allowed = (measured.max() else panic("a scan has focus points")) + margin
  if lowest_z < lowest_allowed or highest_z > highest_allowed {
    fail BeyondMargin { lowest_z, highest_z, lowest_allowed, highest_allowed }
  }
}

// The margin is checked without making the tiles, but it's about the ones that the user is sent.
pub proof fn is_about_the_tiles(scan: Scan, margin: Margin) {
  claim if planner.run(scan) returns planned {
    is_kept(scan, margin)
      == every tile in planned.tiles { is_near_measured(scan, margin, tile.z.units) }
  }
}
