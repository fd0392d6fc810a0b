import ./planner
import ./samples { sample_instrument, sample_scan }

// The sample scan's tiles reach each of this instrument's six limits exactly.
fn snug() -> Instrument {
  Instrument {
    ..sample_instrument(),
    x: Travel { min: 50, max: 230, speed: 1 },
    y: Travel { min: 40, max: 110, speed: 1 },
    z: Travel { min: 48.3, max: 51.5, speed: 1 },
  }
}

type End = neither | low | high

fn narrowed(travel: Travel, end: End) -> Travel {
  match end {
    :neither => travel
    :low => Travel { ..travel, min: travel.min + 0.001 }
    :high => Travel { ..travel, max: travel.max - 0.001 }
  }
}

test "a tile may be exactly at a limit, and the first axis on which one is beyond is named" {
  exact = snug()
  x = narrowed(exact.x, each(End.all))
  y = narrowed(exact.y, each(End.all))
  z = narrowed(exact.z, each(End.all))
  (tiles, instrument) = (planner.run(sample_scan()).tiles, Instrument { ..exact, x, y, z })

  if x != exact.x {
    expect check(tiles, instrument) fails BeyondTravel {
      axis: :x,
      lowest: 50,
      highest: 230,
      allowed: x,
    }
  } else if y != exact.y {
    expect check(tiles, instrument) fails BeyondTravel {
      axis: :y,
      lowest: 40,
      highest: 110,
      allowed: y,
    }
  } else if z != exact.z {
    expect check(tiles, instrument) fails BeyondTravel {
      axis: :z,
      lowest: 48.3,
      highest: 51.5,
      allowed: z,
    }
  } else {
    check(tiles, instrument)
  }
}

test "a tile that's a tenth of a nanometre beyond a limit is refused" {
  tile = Tile { row: 0, column: 0, x: 50, y: 40, z: each(48.2999, 51.5001) }
  expect check([tile], snug()) fails BeyondTravel { axis: :z, .. }
}
