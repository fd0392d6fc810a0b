// Who may see which plan: only the user who made it. Handlers look inside rows only through these
// functions.

import server/private_rows { Reader }
import server/saved_state { Tx }

// Who is asking. The field is private, so that handlers can't read a row themselves.
pub check Viewer { reader: Reader }

// Who a change is for, which a handler can't set.
pub fn writer_for(tx: Tx) -> Viewer {
  claim result.reader.owner == tx.user_id

  Viewer { reader: private_rows.read_as(tx.user_id) }
}

pub fn Viewer.user_id(self) -> Str { @reader.owner }

// The key of the viewer's plan that has this id.
pub fn Viewer.key(self, id: Str) -> (Text, Text) { (@user_id(), id) }
