// Checks that an instrument can reach every tile. It's the tiles' centres that the stage goes to,
// so a field's edge may be beyond a limit.
import ./instrument { Instrument, Travel }
import ./planner { Tile }
import ./scan { Microns }

pub type Axis = x | y | z

// The tiles need `lowest` to `highest` along this axis.
pub data BeyondTravel { axis: Axis, lowest: Microns, highest: Microns, allowed: Travel }

pub spec fn allows(travel: Travel, position: Microns) -> Bool {
  travel.min <= position <= travel.max
}

pub spec fn can_reach(instrument: Instrument, tiles: [Tile]) -> Bool {
  every tile in tiles {
    allows(instrument.x, tile.x) and allows(instrument.y, tile.y) and allows(instrument.z, tile.z)
  }
}

fn check_axis(axis: Axis, positions: [Microns], allowed: Travel) {
  (some(lowest), some(highest)) = (positions.min(), positions.max()) else return
  if lowest < allowed.min or highest > allowed.max {
    fail BeyondTravel { axis, lowest, highest, allowed }
  }
}

// Fails for the first of x, y and z along which a tile is outside the limits.
pub fn check(tiles: [Tile], instrument: Instrument) {
  claim never panics
  claim succeeds == can_reach(instrument, tiles)

  check_axis(:x, tiles.map(tile => tile.x), instrument.x)
  check_axis(:y, tiles.map(tile => tile.y), instrument.y)
  check_axis(:z, tiles.map(tile => tile.z), instrument.z)
}
