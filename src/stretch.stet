// Picks out part of a plan's tiles, such as those of one booking.
import error
import server/http
import ./planner { Tile }

pub type Place = Int where it >= 0
type Count = Int where it >= 1

// With neither of these, it's the whole plan. An empty value is refused, since a script that lost
// its numbers would otherwise be sent every tile.
pub data Stretch { first: Place?, count: Count? }
pub Stretch is http.Query { null_is_none = false }

// Fails with 400 unless the stretch is wholly within the tiles.
pub fn Stretch.pick(self, take tiles: List<Tile>) -> List<Tile> {
  claim match (@first, @count) {
    (none, none) => succeeds and result == old tiles
    (some(first), some(count)) if first + count <= (old tiles).size =>
      succeeds and result == (old tiles)[first..first + count]
    else => fails
  }

  if @first is none and @count is none { return tiles }

  first = error.check_field("first", @first, "is needed with count")
  count = error.check_field("count", @count, "is needed with first")
  if count > tiles.size - first {
    fail error.bad_request("The stretch has to be within the plan's {tiles.size} tiles.")
  }

  copy tiles[first..first + count]
}
