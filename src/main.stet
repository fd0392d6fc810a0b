// A service that plans tiled microscope scans.
//
// Where things are:
// - planner.stet works out a scan's tiles, and booking.stet their bookings on an instrument.
//   margin.stet and agreement.stet check a new plan's focus.
// - The routes are in account_routes.stet, plan_routes.stet, tile_routes.stet,
//   instrument_routes.stet and booking_routes.stet. queries.stet, stretch.stet and paging.stet read
//   and check their queries.
// - refusals.stet words the refusals of a plan and of its bookings. account_rewording.stet and
//   decimal_rewording.stet only reword some of the libraries'.
// - state.stet has the data, access.stet says who may see a plan, and managers.stet says who is a
//   manager.
// - scenes/ tests the running server, with a file for each subject.
//
// What must never happen, and what stops it:
// - A scan has a gap, too little overlap, a jump or a wrong focus height. The claims on
//   `planner.run` rule those out.
// - A plan is saved that can't be run. A claim below rules that out, with those on `planner.run`.
// - A plan is saved with a focus height beyond the margin, or a focus point far from its plane. Two
//   more claims below rule those out.
// - A later build gives a saved plan other tiles. The claims on `planner.run` allow just one
//   answer, and test/earlier_build.py compares it with the first build's.
// - Bookings miss or repeat a tile, overrun, are more than are needed, or send an instrument beyond
//   its limits of travel. The claims on `booking.book` and `book_from` rule those out.
// - Someone who isn't a manager changes an instrument. `State.rules` refuses that, and every route
//   is proved to pass it.
// - Someone gets in whom the manager didn't add. package.stet lets no route sign anyone up, and the
//   one that invites takes a `Staff` caller.
// - The facility is left with no manager. Each has a higher role than those before, and the library
//   lets a manager remove only those with a lower one.
// - A removed manager comes back at a restart. `managers.role_for` looks for their address among
//   the removed ones, which `State.rules` lets nothing forget.
// - Someone reads another user's plan. access.stet's claims refuse that, whichever route tries, and
//   privacy.stet proves that a lookup doesn't give one away.
// - Someone changes another user's plan, or a saved plan is edited. `State.rules` refuses that, and
//   every route is proved to pass it.
// - A user's plans are kept after they're removed. `State.remove_member` won't compile until it
//   lists every table.

import cores
import settings
import smtp
import system
import server/auth
import server/config
import server/http
import server/mail
import server/members
import server/private_rows
import server/saved_state
import ./access
import ./account_mail
import ./account_rewording
import ./account_routes
import ./agreement
import ./booking_routes
import ./instrument_routes
import ./managers
import ./margin
import ./plan_routes
import ./planner
import ./privacy
import ./scan { Margin, Microns }
import ./state { database, SavedPlan }
import ./tile_routes

// A saved plan can only be read for its owner, once they've signed in or in a change that's made
// for them. That takes this claim and those in src/access.stet.
// - It trusts sign-in, and doesn't cover another program that opens the same data.
// - It doesn't follow a plan's contents once they're read. Nor does it hide keys, counts or what's
//   in an index, and `==` can confirm an exact guess.
claim never uses private_rows.read_as except [access.viewer_for, access.writer_for]

// Every plan that a route saves can be run. The tables hold plans only as `Private` rows.
claim before private_rows.Private<SavedPlan>.new(_, saved) { planner.can_be_planned(saved.scan) }

// Its focus heights are within the facility's margin of the measured ones.
claim before private_rows.Private<SavedPlan>.new(_, saved) {
  any margin.current() returned given { margin.is_kept(saved.scan, given) }
}

// None of its focus points is beyond the limit from the fitted plane.
claim before private_rows.Private<SavedPlan>.new(_, saved) {
  any margin.current() returned given { agreement.is_kept(saved.scan.focus_points, given) }
}

fn add_routes(edit router: http.Router<Text>, sender: smtp.Address) {
  account_routes.add_routes(edit router)
  plan_routes.add_routes(edit router)
  tile_routes.add_routes(edit router)
  instrument_routes.add_routes(edit router)
  booking_routes.add_routes(edit router)
  router.background(() => account_mail.send_codes(sender))
  router.health("/healthz", () => true)
}

fn sign_in(request: http.SignInRequest) -> auth.SignIn<Text> {
  members.identify_caller(request, database.members())
}

// `settings` would take an empty value as unset, and 100 may be more than the facility meant.
fn read_margin() -> Margin {
  given = Env.get("FOCUS_MARGIN") else return 100
  if Microns.read(given.trim()) is some(length) and Margin.of(length) is some(allowed) {
    return allowed
  }

  fail settings.invalid("FOCUS_MARGIN", "must be 0 to 1000000, with at most 3 decimal places")
}

fn add_manager() {
  email = settings.text("MANAGER_EMAIL") else return
  role = managers.role_for(email, database.members(), database.state().removed_managers) else {
    Log.line(
      "WARNING: no working admin has the address in MANAGER_EMAIL. A manager who had it was removed, so it isn't added again. To add a manager, give a new address"
    )
    return
  }

  members.add_admin_from_env("MANAGER_EMAIL", "MANAGER_PASSWORD", database, role)
}

// HOSTS lists the names that the server answers to, and DATA is the folder for its data.
fn main() {
  system.private_file_modes()  // so that this machine's other users can't read what it saves
  host = settings.host("HOST") else "127.0.0.1"
  port = settings.port("PORT") else 8080
  sender = account_mail.sender()

  http_config = http.Config {
    max_body: 65_536,
    staff_role: managers.lowest_role,
    logged_params: ["id"],  // The log shows each write's :id, so it mustn't be a secret.
  }

  // Check the settings first, since opening the data may upgrade it, and that can't be undone.
  http_config.validate(host)
  _ = account_mail.relay()
  focus_margin = read_margin()
  if settings.text("MANAGER_EMAIL") is some(email) and not account_mail.can_mail(email) {
    fail settings.invalid("MANAGER_EMAIL", "mail can't be sent to that address")
  }

  options = saved_state.Options { members: members.Options { names: :confirmed_emails } }
  with saved_state.Store = database.open(options), settings.Given = settings.give(focus_margin) {
    add_manager()

    // Up to four cores serve requests. They share what's provided above, and each has its own
    // copy of anything that's created inside this call.
    cores.each(config.core_count(port), _ => {
      with mail.Transport = account_mail.relay() {
        http.serve(
          host,
          port,
          http_config,
          sign_in,
          account_rewording.respond,
          router => add_routes(edit router, sender),
          store: database.upkeep(),
        )
      }
    })
  }
}
