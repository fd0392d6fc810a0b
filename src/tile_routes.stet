// The route that gives a saved plan's tiles, or a stretch of them.
import json { Json }
import server/http { Request, Response, SignedIn }
import server/verbs { Verbs }
import ./access
import ./planner
import ./queries
import ./state { database, SavedPlan }
import ./stretch { Stretch }

pub fn add_routes(edit router: http.Router<Text>) { router.read("GET /plans/:id/tiles", show) }

data TilesResponse is Json { name: Text, rows: Int, columns: Int, tiles: List<planner.Tile> }

fn tiles_as_json(saved: SavedPlan, stretch: Stretch) -> Text {
  // This returns only for a scan that can be planned, and what it writes reads back as that run,
  // with just the tiles that were asked for.
  claim planner.run(saved.scan) returns planned
    and succeeds == (stretch.pick(planned.tiles) succeeds)
  claim if succeeds {
    planner.run(saved.scan) returns planned
      and stretch.pick(planned.tiles) returns tiles
      and json.spells(result, TilesResponse {
        name: saved.name,
        rows: planned.rows,
        columns: planned.columns,
        tiles,
      })
  }

  planned = planner.run(saved.scan) catch _ { panic("only a scan that can be planned is saved") }
  planner.Run { rows, columns, tiles } = take planned
  json.encode(TilesResponse { name: saved.name, rows, columns, tiles: stretch.pick(tiles) })
}

// A large plan is many megabytes of JSON, so other requests are served while it's worked out.
fn show(caller: SignedIn<Text>, request: Request, id: Str, sent: http.Later<Stretch>) -> Response {
  saved = access.plan(database.state(), access.viewer_for(caller), id)

  // Someone else's plan gets 404, whatever is asked of it.
  stretch = queries.read(request, sent)
  http.json(200, request.compute(() => tiles_as_json(saved, stretch)))
}
