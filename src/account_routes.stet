// Who can get in. Nobody joins by themselves: the manager adds each user, who then chooses a
// password with a mailed code. So the manager never knows a user's password.
import error
import json { Json }
import server/account
import server/http { Anyone, Created, NoLimit, Request, Response, SignedIn, Staff }
import server/members { Member }
import server/password_reset
import server/verbs { Verbs }
import ./account_mail
import ./managers
import ./paging { PageQuery }
import ./state { database, State }

pub fn add_routes(edit router: http.Router<Text>) {
  router.write("POST /users", invite)
  router.read("GET /users", list)
  router.write("DELETE /users/:id", remove)
  router.write("POST /password/forgot", forgot_password)
  router.write("POST /logout", log_out)

  // These hash a password, so they get a longer time limit.
  router.with(members.slow, group => {
    group.write("POST /password", set_password)
    group.write("POST /login", log_in)
  })

  members.on_removed(edit router, database, State.remove_member)
}

data NewUser is Json { email: Text }
data User is Json { id: Text, email: Text, is_manager: Bool, has_password: Bool }

fn user_of(member: Member) -> User {
  User {
    id: member.id,
    email: member.name,
    is_manager: managers.is_manager(member.role),
    has_password: not member.invited,
  }
}

// Adding someone again before they've chosen a password sends them a new code.
fn invite(manager: Staff<Text>, request: Request, new: NewUser) -> Response {
  if not account_mail.can_mail(new.email) {
    fail error.bad_request("Mail can't be sent to that address.", code: "bad_name")
  }

  database.write(request, manager, (_, tx) => {
    member = password_reset.invite(edit tx, new.email, members.as_staff(manager), database)
    Created(user_of(member)).respond()
  })
}

data UsersResponse { users: List<User>, next: Text? }
UsersResponse is Json { writes_null = true }

fn list(_: Staff<Text>, query: PageQuery) -> UsersResponse {
  page = database.members().list(query.from, query.limit)
  UsersResponse { users: page.items.map(user_of), next: page.next }
}

// This also removes an earlier manager, or withdraws an invitation, such as one that went to the
// wrong address.
fn remove(manager: Staff<Text>, request: Request, id: Str) -> Response {
  database.write(request, manager, (state, tx) => {
    found = tx.members.get(id)

    // This fails unless there's such a member, and this manager may remove them.
    members.remove_account(edit tx, id, members.as_staff(manager), database)
    if found is some(removed) {
      managers.record_removal(edit state.removed_managers, removed, tx.now)
    }

    http.empty(204)
  })
}

// The library limits the rate of each route here that anyone may call. This one answers the same
// whether or not the address is a user's.
fn forgot_password(_: Anyone<NoLimit>, request: Request) -> Response {
  password_reset.request_code(request, account.text_in(request, "email"), database)
  http.empty(202)
}

// Takes the code from an invitation or a reset, and ends the user's sessions.
fn set_password(_: Anyone<NoLimit>, request: Request) -> Response {
  (code, password) = (account.text_in(request, "code"), account.password_in(request))
  password_reset.finish(request, code, password, database, (_, _) => http.empty(204))
}

fn log_in(_: Anyone<NoLimit>, request: Request) -> Response {
  members.log_in(request, members.login_in(request, "email"), database, (_, member) => {
    http.json(200, json.encode(user_of(member)))
  })
}

fn log_out(caller: SignedIn<Text>, request: Request) -> Response {
  members.log_out(request, caller, database)
}
