// Who may see which plan: only the user who made it. Handlers look inside rows only through these
// functions.

import error
import server/http
import server/private_rows { Private, Reader }
import server/saved_state { Tx }
import ./state { SavedPlan, State }

// Who is asking. The field is private, so that handlers can't read a row themselves.
pub check Viewer { reader: Reader }

pub fn viewer_for(caller: http.SignedIn<Text>) -> Viewer {
  claim result.reader.owner == caller.id

  Viewer { reader: private_rows.read_as(caller.id) }
}

// Who a change is for, which a handler can't set.
pub fn writer_for(tx: Tx) -> Viewer {
  claim result.reader.owner == tx.user_id

  Viewer { reader: private_rows.read_as(tx.user_id) }
}

pub fn Viewer.user_id(self) -> Str { @reader.owner }

// The key of the viewer's plan that has this id.
pub fn Viewer.key(self, id: Str) -> (Text, Text) { (@user_id(), id) }

// Returns none if the viewer may not see this plan.
pub fn read_plan(viewer: Viewer, stored: Private<SavedPlan>) -> SavedPlan? {
  claim (result is not none) == (stored.owner == viewer.reader.owner)

  stored.read(viewer.reader)
}

// Someone else's plan gets 404, as if it didn't exist.
pub fn plan(state: State, viewer: Viewer, id: Str) -> SavedPlan {
  stored = error.found(state.plans.get(viewer.key(id)))
  error.found(read_plan(viewer, stored))
}
