// The stored data, and the rules that it follows. Rows are kept in memory, and each change is
// synced to a log on disk before its response is sent.
import server/private_rows { Private }
import server/saved_state { Tx }
import server/store
import ./addresses { Fingerprint }
import ./instrument { Instrument }
import ./managers { is_manager }
import ./names { Name }
import ./scan { Scan }

pub const max_plans = 10_000
pub const too_many_plans: Literal = "You have too many plans."

// The tiles aren't stored, since the scan determines them.
pub data SavedPlan { name: Name, created_at: Moment, scan: Scan }

pub type State {
  // A plan's key is its owner and its id. Only access.stet can look inside a `Private` row.
  pub plans: store.Table<(Text, Text), Private<SavedPlan>> = store.Table(),

  // An instrument's key is its id, and later ids sort after earlier ones.
  pub instruments: store.Table<Text, Instrument> = store.Table(),

  // When each manager was removed, by their address. managers.stet writes and reads it.
  pub removed_managers: store.Table<Fingerprint, Moment> = store.Table(),
}

pub State is store.Tables

pub const database = saved_state.Database<State>.new()

// Deletes a removed user's plans. The library calls it as that user. The instruments are the
// facility's, so they stay, and so does the record of a manager's removal.
pub fn State.remove_member(edit self, edit tx: Tx, _member_id: Str) {
  // A new table won't compile until it's listed here.
  State { plans: _, instruments: _, removed_managers: _ } = self
  _ = @plans.remove_range(:under(tx.user_id))
}

pub State is saved_state.Stored {
  keeps_members = true
  keeps_jobs = true  // The mails that are yet to be sent.

  // This runs after every change. If a rule is broken, nothing is saved.
  fn rules(before: State, after: State, edit tx: Tx) {
    // A new table won't compile until it's listed here.
    State { plans, instruments, removed_managers } = after

    only_own_plans = plans.all_changes(before.plans, ((owner, _), _, _) => owner == tx.user_id)
    kept_only_own_plans = tx.keeps_rule("a user can change only their own plans", only_own_plans)
    proved require kept_only_own_plans

    // A plan's owner decides who can read it.
    true_owner = plans.all_new_values(before.plans, row => row.owner, id => id == tx.user_id)
    kept_true_owner = tx.keeps_rule("a plan belongs to the user who made it", true_owner)
    proved require kept_true_owner

    never_edited = plans.all_changes(before.plans, (_, was, now) => was is none or now is none)
    kept_never_edited = tx.keeps_rule("a saved plan is never edited", never_edited)
    proved require kept_never_edited

    by_manager = instruments.all_changes(before.instruments, (_, _, _) => is_manager(tx.role))
    kept_by_manager = tx.keeps_rule("only a manager can change instruments", by_manager)
    proved require kept_by_manager

    remembered =
      removed_managers.all_changes(before.removed_managers, (_, _, now) => now is not none)
    kept_remembered = tx.keeps_rule("a removed manager is never forgotten", remembered)
    proved require kept_remembered

    // A request may break this rule. It has a message, so that gets 409 and not 500.
    plan_count = plans.count_under(tx.user_id)
    within_limit = plan_count <= max_plans or plan_count <= before.plans.count_under(tx.user_id)
    tx.guard_rule("a user has at most 10,000 plans", within_limit, message: too_many_plans)
  }
}
