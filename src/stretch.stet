// Checks the part of a plan that a query asks for: a stretch of its tiles, such as one booking's,
// or all that are left from some tile on.
import error
import server/http
import ./planner { Tile }

// A tile's position in the plan's order, from 0.
pub type Place = Int where it >= 0
type Count = Int where it >= 1

// With neither of these, it's the whole plan. An empty value is refused, since a script that lost
// its numbers would otherwise be sent every tile.
pub data Stretch { first: Place?, count: Count? }
pub Stretch is http.Query { null_is_none = false }

// Fails with 400 unless the stretch is wholly within the tiles.
pub fn Stretch.pick(self, take tiles: List<Tile>) -> List<Tile> {
  claim match (@first, @count) {
    (none, none) => succeeds and result == old tiles
    (some(first), some(count)) if first + count <= (old tiles).size =>
      succeeds and result == (old tiles)[first..first + count]
    else => fails
  }

  if @first is none and @count is none { return tiles }

  first = error.check_field("first", @first, "is needed with count")
  count = error.check_field("count", @count, "is needed with first")
  if count > tiles.size - first {
    fail error.bad_request("The stretch has to be within the plan's {tiles.size} tiles.")
  }

  copy tiles[first..first + count]
}

// Fails with 400 unless the plan has a tile at this place.
pub fn check_first(first: Place, tile_count: Size) {
  claim succeeds == (first < tile_count)

  if first >= tile_count {
    beyond = error.bad_request("must be 0 to {tile_count - 1}, the plan's last tile")
    fail error.with_field(beyond, "first")
  }
}
