// What makes a manager: who counts as one, which role a new one gets, and who can't be one again.
// It's given the data that it needs, so that state.stet can use it too.
import server/members { Member, Members }
import server/store
import ./addresses { Fingerprint }

// The lowest role that a manager has. The library lets a manager remove only those whose role is
// lower than their own, so each new manager is given a higher one than any before.
pub const lowest_role = 1

pub fn is_manager(role: Int) -> Bool { role >= lowest_role }

fn next_role(everyone: [Member]) -> Int {
  claim result >= lowest_role and every member in everyone { member.role < result }

  var role = lowest_role
  for member in everyone { role = max(role, member.role + 1) }
  role
}

// This is `State.removed_managers`, which stops a restart from adding one of them again. The
// library keeps a removed manager out too, but knows only the spelling that added them.
type Removals = store.Table<Fingerprint, Moment>

// Call this in the change that removes a member. Only a manager's removal is kept.
pub fn record_removal(edit removals: Removals, member: Member, now: Moment) {
  if is_manager(member.role) { removals.put(addresses.fingerprint(member.name), now) }
}

// The role to ask the library for when a start names this address as a manager's. Returns none if a
// manager who had it was removed.
pub fn role_for(email: Str, everyone: Members, removals: Removals) -> Int? {
  if removals.has(addresses.fingerprint(email)) { return none }

  // The library never adds or promotes someone who has an account. But it logs a warning if their
  // role is below this one, which shouldn't happen to a manager at every restart.
  if everyone.by_name(email) is not none { return lowest_role }
  next_role(everyone.list().items)
}
