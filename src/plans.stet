// The routes for each user's saved plans.
import json { Json }
import server/http { Created, Reply, Request, Response, SignedIn }
import server/private_rows { Private }
import server/verbs { Verbs }
import ./access
import ./scan { Scan }
import ./state { database, PlanName, SavedPlan }

pub fn add_routes(edit router: http.Router<Text>) { router.write("POST /plans", create) }

data NewPlan is Json { name: PlanName, scan: Scan }
data PlanResponse is Json { id: Text, name: Text, created_at: Moment, scan: Scan }

fn describe(id: Str, saved: SavedPlan) -> PlanResponse {
  PlanResponse { id, name: saved.name, created_at: saved.created_at, scan: saved.scan }
}

fn create(caller: SignedIn<Text>, request: Request, new: NewPlan) -> Response {
  database.write(request, caller, (state, tx) => {
    viewer = access.writer_for(tx)
    id = tx.new_id()
    saved = SavedPlan { name: new.name, created_at: tx.now, scan: new.scan }
    state.plans.insert(viewer.key(id), Private(tx.user_id, saved))
    Created(describe(id, saved)).respond()
  })
}
