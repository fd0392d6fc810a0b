// Proves that one user's plans make no difference to what another finds. Nothing calls this code.
import error
import server/http
import server/private_rows { Private }
import ./access { Viewer }
import ./state { SavedPlan, State }

type Outcome = found(SavedPlan) | refused(error.Error)

fn look_up(state: State, viewer: Viewer, id: Str) -> Outcome {
  :found(access.plan(state, viewer, id) catch refusal { return :refused(refusal) })
}

// Saving or deleting someone else's plan changes neither the plan nor the refusal that a user gets
// for any id. Every route that takes a plan's id starts with that lookup. The list isn't covered.
pub fn other_plans_change_no_lookup(
  edit state: State,
  caller: http.SignedIn<Text>,
  asked_id: Str,
  owner: Str,
  id: Str,
  other_plan: Private<SavedPlan>?,
) -> ProofOnly<Bool> fails nothing {
  claim result

  if owner == caller.id { return proof_only(true) }

  viewer = access.viewer_for(caller)
  before = look_up(state, viewer, asked_id)
  if other_plan is some(plan) {
    state.plans.put((owner, id), plan)
  } else {
    state.plans.remove((owner, id))
  }

  proof_only(identical(before, look_up(state, viewer, asked_id)))
}
