// The routes that save, list, sum up and delete each user's plans.
import error
import json { Json }
import server/http { Created, Reply, Request, Response, SignedIn }
import server/private_rows { Private }
import server/verbs { Verbs }
import ./access
import ./agreement
import ./decimal_rewording
import ./focus { Height }
import ./margin
import ./names { Name }
import ./paging { PageQuery }
import ./planner { Outline }
import ./refusals
import ./scan { Margin, Scan }
import ./state { database, max_plans, SavedPlan, too_many_plans }

pub fn add_routes(edit router: http.Router<Text>) {
  router.write("POST /plans", create)
  router.read("GET /plans", list)
  router.read("GET /plans/:id", show)
  router.write("DELETE /plans/:id", delete)
}

data NewPlan is Json { name: Name, scan: Scan }

data PlanResponse is Json {
  id: Text,
  name: Text,
  created_at: Moment,
  scan: Scan,
  rows: Int,
  columns: Int,
  tile_count: Int,
  lowest_z: Height,
  highest_z: Height,
}

// Fails with 422 if the scan can't be planned.
fn outline_of(scan: Scan) -> Outline {
  claim succeeds == planner.can_be_planned(scan)
  claim if succeeds { planner.outline(scan) returns result }

  planner.outline(scan) catch refusal { fail refusals.cannot_be_planned(refusal) }
}

// Refuses a new plan for the first of these reasons that applies, or else returns its outline.
fn admit(scan: Scan, plans_saved: Int, focus_margin: Margin) -> Outline {
  claim succeeds
    == (planner.can_be_planned(scan)
      and plans_saved < 10_000
      and agreement.is_kept(scan.focus_points, focus_margin)
      and margin.is_kept(scan, focus_margin))
  claim if succeeds { planner.outline(scan) returns result }

  outline = outline_of(scan)

  // `State.rules` refuses this too, but only after the checks below.
  if plans_saved >= max_plans { fail error.conflict("{too_many_plans}") }

  agreement.check(scan.focus_points, focus_margin) catch furthest {
    fail refusals.points_disagree(furthest)
  }

  margin.check(scan, focus_margin) catch beyond { fail refusals.beyond_margin(beyond) }
  outline
}

fn describe(id: Str, saved: SavedPlan, outline: Outline) -> PlanResponse {
  proved require planner.outline(saved.scan) returns outline
  claim planner.outline(saved.scan) returns summary
    and result.scan == saved.scan
    and (result.rows, result.columns) == (summary.rows, summary.columns)
    and result.tile_count == summary.rows * summary.columns
    and (result.lowest_z, result.highest_z) == (summary.lowest_z, summary.highest_z)

  PlanResponse {
    id,
    name: saved.name,
    created_at: saved.created_at,
    scan: saved.scan,
    rows: outline.rows,
    columns: outline.columns,
    tile_count: outline.rows * outline.columns,
    lowest_z: outline.lowest_z,
    highest_z: outline.highest_z,
  }
}

fn create(
  caller: SignedIn<Text>,
  request: Request,
  body: http.Body,
  sent: http.Later<NewPlan>,
) -> Response {
  // With the first claim on `save`, what's saved is what the user sent.
  claim before save(_, _, passed) {
    any http.Later<NewPlan>.read(_) returned given { passed == given }
  }

  claim never uses Private.new except [save]

  new = sent.read() catch refusal { fail decimal_rewording.reword<NewPlan>(refusal, body.bytes) }

  save(caller, request, new)
}

fn save(caller: SignedIn<Text>, request: Request, new: NewPlan) -> Response {
  claim before Private<SavedPlan>.new(_, saved) {
    saved.name == new.name and saved.scan == new.scan
  }

  // main.stet claims these of every route. Without them here, that takes a long search.
  claim before Private<SavedPlan>.new(_, saved) { planner.can_be_planned(saved.scan) }
  claim before Private<SavedPlan>.new(_, saved) {
    any margin.current() returned given { margin.is_kept(saved.scan, given) }
  }

  claim before Private<SavedPlan>.new(_, saved) {
    any margin.current() returned given { agreement.is_kept(saved.scan.focus_points, given) }
  }

  database.write(request, caller, (state, tx) => {
    outline = admit(new.scan, state.plans.count_under(tx.user_id), margin.current())
    viewer = access.writer_for(tx)
    id = tx.new_id()
    saved = SavedPlan { name: new.name, created_at: tx.now, scan: new.scan }
    state.plans.insert(viewer.key(id), Private(tx.user_id, saved))
    Created(describe(id, saved, outline)).respond()
  })
}

data ListedPlan { id: Text, name: Text, created_at: Moment }
data PlansResponse { plans: List<ListedPlan>, next: Text? }
PlansResponse is Json { writes_null = true }

// Lists the newest first.
fn list(caller: SignedIn<Text>, request: Request, query: PageQuery) -> PlansResponse {
  database.read(request, state => {
    viewer = access.viewer_for(caller)
    rows = state.plans.all().under(viewer.user_id()).reversed()
    page = rows.page(query.from, query.limit, ((_, id), stored) => {
      saved = try access.read_plan(viewer, stored)
      ListedPlan { id, name: saved.name, created_at: saved.created_at }
    })

    PlansResponse { plans: page.items, next: page.next }
  })
}

fn show(caller: SignedIn<Text>, id: Str) -> PlanResponse {
  saved = access.plan(database.state(), access.viewer_for(caller), id)
  describe(id, saved, outline_of(saved.scan))
}

fn delete(caller: SignedIn<Text>, request: Request, id: Str) -> Response {
  database.write(request, caller, (state, tx) => {
    viewer = access.writer_for(tx)
    _ = access.plan(state, viewer, id)  // This fails unless the viewer has such a plan.
    state.plans.remove(viewer.key(id))
    http.empty(204)
  })
}
