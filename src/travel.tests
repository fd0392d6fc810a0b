import ./planner
import ./samples { End, narrowed, sample_scan, snug_instrument }

test "a tile may be exactly at a limit, and the first axis on which one is beyond is named" {
  exact = snug_instrument()
  x = narrowed(exact.x, each(End.all))
  y = narrowed(exact.y, each(End.all))
  z = narrowed(exact.z, each(End.all))
  (tiles, instrument) = (planner.run(sample_scan()).tiles, Instrument { ..exact, x, y, z })

  if x != exact.x {
    expect check(tiles, instrument) fails BeyondTravel {
      axis: :x,
      lowest: 50,
      highest: 230,
      allowed: x,
    }
  } else if y != exact.y {
    expect check(tiles, instrument) fails BeyondTravel {
      axis: :y,
      lowest: 40,
      highest: 110,
      allowed: y,
    }
  } else if z != exact.z {
    expect check(tiles, instrument) fails BeyondTravel {
      axis: :z,
      lowest: 48.3,
      highest: 51.5,
      allowed: z,
    }
  } else {
    check(tiles, instrument)
  }
}

test "a tile that's a tenth of a nanometre beyond a limit is refused" {
  tile = Tile { row: 0, column: 0, x: 50, y: 40, z: each(48.2999, 51.5001) }
  expect check([tile], snug_instrument()) fails BeyondTravel { axis: :z, .. }
}
