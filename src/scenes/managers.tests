// Adding a manager at a restart, handing over, and keeping a removed manager out.
import tasks
import server/scenarios { TestClient, as_user, becomes_true, checkpoint, kill, start, stored_rows }
import ../main { with_server }
import ./helpers {
  add_plan, add_user, invitation_code, invite, log_in, mailed_code, reset_code,
  restart_with_manager, save_plan, set_password, try_login, user_path,
}

test "the server won't start with a manager whom no reset code could reach" with scenarios {
  with_server(() => {
    kill()
    since = checkpoint()
    start(["MANAGER_EMAIL=deputy%lab@example.com"])
    expect since.exit_codes() == [2] and since.was_logged("MANAGER_EMAIL")
  })
}

test "naming a user in MANAGER_EMAIL doesn't make them a manager" with scenarios {
  with_server(() => {
    _ = (add_user("ann"), invitation_code("bo"))
    restart_with_manager(each("ann", "bo"))
    expect log_in("ann").get("/users").status() == 403
    expect try_login("bo@example.com", "bo password").status() == 401
    expect log_in("manager").get("/users").body.count(`"is_manager":true`) == 1
  })
}

test "a restart warns about MANAGER_EMAIL only if that's not a manager" with scenarios {
  with_server(() => {
    _ = add_user("ann")
    for name in ["manager", "second", "second", "SECOND", "manager", "ann"] {
      since = checkpoint()
      restart_with_manager(name)
      expect since.was_logged("no working admin") == (name == "ann")
    }
  })
}

test "another MANAGER_PASSWORD doesn't change a manager's password" with scenarios {
  with_server(() => {
    start(["MANAGER_PASSWORD=another password"])
    expect try_login("manager@example.com", "manager password").status() == 200
    expect try_login("manager@example.com", "another password").status() == 401
  })
}

test "a successor does all that a manager does, and sees nobody's plans" with scenarios {
  with_server(() => {
    ann = add_user("ann")
    path = add_plan(ann)
    restart_with_manager("second")
    expect set_password(reset_code("second"), "second password").status() == 204

    second = log_in("second")
    expect second.get(path).status() == 404
    expect invite(second, "bo").status() == 201 and invite(second, "manager").status() == 409
    expect second.delete(user_path(second, 1)).status() == 204
  })
}

test "a successor removes a manager, who stays out even if they're named again" with scenarios {
  with_server(() => {
    (first, ann) = (log_in("manager"), add_user("ann"))
    tiles_path = "{add_plan(ann)}/tiles"
    tiles = ann.get(tiles_path).body
    expect save_plan(first).status() == 201
    code = reset_code("manager")

    restart_with_manager("second")
    second = log_in("second")
    (first_path, second_path) = (user_path(second, 0), user_path(second, 2))
    expect first.delete(second_path).status() == 403 and second.delete(second_path).status() == 403
    expect ann.get(tiles_path).body == tiles
    expect second.delete(first_path).status() == 204

    for named in [none, some("manager"), some("MANAGER")] {
      if named is some(name) { restart_with_manager(name) }
      expect first.get("/users").status() == 401
      expect set_password(code, "manager password").status() == 403
      expect try_login("manager@example.com", "{named else "manager"} password").status() == 401

      users = second.get("/users")
      expect users.int_at("users.size") == 2 and not users.contains("manager@")
      expect users.json_at("users.1.is_manager") == "true"
      expect becomes_true(1m, () => stored_rows("plans").size == 1)
      expect ann.get(tiles_path).body == tiles
    }
  })
}

test "a manager who can't remove a manager is told who can" with scenarios {
  with_server(() => {
    restart_with_manager("second")
    first = log_in("manager")
    for position in [0, 1] {
      refused = first.delete(user_path(first, position))
      expect refused.status() == 403 and refused.text_at("error") == "outranked"
      expect refused.text_at("message")
        == "Only a manager who was added later than this one can remove them."
    }
  })
}

test "a refused removal isn't remembered, and a removed manager can return as just a user"
    with scenarios {
  with_server(() => {
    first = log_in("manager")
    _ = add_plan(first)
    expect first.delete(user_path(first, 0)).status() == 403
    after_refusal = checkpoint()
    restart_with_manager("manager")
    expect not after_refusal.was_logged("MANAGER_EMAIL")

    restart_with_manager("second")
    second = log_in("second")
    expect second.delete(user_path(second, 0)).status() == 204
    after_removal = checkpoint()
    expect invite(second, "manager").status() == 201
    expect set_password(mailed_code(after_removal, "manager"), "manager password").status() == 204
    returned = log_in("manager")
    expect returned.get("/plans").int_at("plans.size") == 0
    expect returned.get("/users").status() == 403

    after_return = checkpoint()
    restart_with_manager("manager")
    expect after_return.was_logged("MANAGER_EMAIL")
    expect log_in("manager").get("/users").status() == 403
  })
}

type Person = Int where 0 <= it <= 3
type Handover = restart_naming(Person) | remove(by: Person, whom: Person)
type Handovers = List<Handover> where it.size <= 12

// The model is just the order in which they were first named, and who has been removed.
test "a manager can be removed only by a later one, whatever came before" (steps: Handovers)
    with scenarios {
  with_server(() => {
    var managers = Map<Person, (TestClient, Text)>()
    var named = List<Person>()
    var removed = Set<Person>()
    for step in [Handover.restart_naming(0), :restart_naming(1)] + steps {
      match step {
        :restart_naming(person) => {
          restart_with_manager("m{person}")
          login = try_login("m{person}@example.com", "m{person} password")
          expect login.status() == if removed.has(person) { 401 } else { 200 }
          if named.has(person) { continue }
          named.push(person)
          managers[person] = (as_user("m{person}").with_login(login), login.text_at("id"))
        }
        :remove(by, whom) => {
          ((client, _), (_, id)) =
            (managers.get(by) else continue, managers.get(whom) else continue)
          is_later = (named.find(by) else 0) > (named.find(whom) else 0)
          status = client.delete("/users/{id}").status()
          if removed.has(by) {
            expect status == 401
          } else if removed.has(whom) {
            expect status == 404
          } else {
            expect status == if is_later { 204 } else { 403 }
          }

          if status == 204 { removed.add(whom) }
        }
      }
    }
  })
}

test "when three managers try to remove each other at once, the latest is left" with scenarios {
  with_server(() => {
    for name in ["second", "third"] { restart_with_manager(name) }
    managers = ["manager", "second", "third"].map(name => log_in(name))
    paths = List.filled_by(3, i => user_path(managers[2], i))
    attempts = [(0, 2), (1, 0), (1, 2), (2, 1)]
    statuses = simulate(only: [], () => {
      tasks.map(attempts, ((by, whom)) => managers[by].delete(paths[whom]).status())
    })

    expect statuses[0] is 401 | 403 and statuses[2] is 401 | 403 and statuses[3] == 204
    expect statuses[1] is 204 | 401
    expect managers.map(manager => manager.get("/users").status())
      == [if statuses[1] == 204 { 401 } else { 200 }, 401, 200]
  })
}

// Adds a manager with this address, and returns a later one, who has removed everyone else.
fn remove_manager_at(email: Str) -> TestClient {
  start(["MANAGER_EMAIL={email}", "MANAGER_PASSWORD=removed password"])
  restart_with_manager("second")
  second = log_in("second")
  for _ in 0..2 { expect second.delete(user_path(second, 0)).status() == 204 }
  second
}

fn expect_to_stay_out(email: Str, only_manager: TestClient) {
  since = checkpoint()
  start(["MANAGER_EMAIL={email}", "MANAGER_PASSWORD=removed password"])
  expect since.was_logged("WARNING: no working admin")
  expect only_manager.get("/users").int_at("users.size") == 1
  expect try_login(email, "removed password").status() == 401
}

test "a removed manager stays out when their accented address is spelled another way"
    with scenarios {
  with_server(() => {
    (removed, named) = each(
      ("jos\u{e9}@example.com", ["JOS\u{c9}@example.com", "jose\u{301}@example.com"]),
      ("dan@m\u{fc}ller.de", ["dan@mu\u{308}ller.de", "dan@m\u{fc}ller.de"]),
      ("dan@mu\u{308}ller.de", ["dan@m\u{fc}ller.de", "dan@mu\u{308}ller.de"]),
    )

    second = remove_manager_at(removed)
    for email in named { expect_to_stay_out(email, second) }

    restart_with_manager("jose")
    expect log_in("jose").get("/users").int_at("users.size") == 2
  })
}

// Signing in takes some of each row's spellings as the same, and not others.
const alike: List<List<Text>> = [
  ["\u{e9}", "\u{c9}", "e\u{301}", "E\u{301}", "e"],
  ["\u{df}", "\u{1e9e}", "ss", "SS", "\u{17f}s"],
  ["i", "I", "\u{130}", "I\u{307}", "i\u{307}"],
  ["k", "K", "\u{212a}", "\u{1e31}", "\u{212a}\u{301}"],
  ["\u{3c3}", "\u{3c2}", "\u{3a3}", "\u{3f2}", "\u{3f9}"],
  ["\u{1fb3}", "\u{1fbc}", "\u{3b1}\u{345}", "\u{391}\u{345}", "\u{3b1}\u{3b9}"],
  ["\u{1f0}", "j\u{30c}", "J\u{30c}", "j\u{323}\u{30c}", "J\u{30c}\u{323}"],
  ["\u{e5}", "\u{c5}", "\u{212b}", "a\u{30a}", "\u{ff41}\u{30a}"],
]

type Row = Int where 0 <= it < 8
type Spelling = Int where 0 <= it < 5
data Letter { row: Row, removed: Spelling, named: Spelling }

test "a restart adds a manager only if signing in wouldn't have taken them for the removed one" (
  in_name: Letter,
  in_domain: Letter,
) with scenarios {
  with_server(() => {
    (name, domain) = (alike[in_name.row], alike[in_domain.row])
    removed = "m{name[in_name.removed]}@lab{domain[in_domain.removed]}.org"
    named = "m{name[in_name.named]}@lab{domain[in_domain.named]}.org"
    start(["MANAGER_EMAIL={removed}", "MANAGER_PASSWORD=removed password"])
    is_same = try_login(named, "removed password").status() == 200

    second = remove_manager_at(removed)
    if is_same { return expect_to_stay_out(named, second) }
    start(["MANAGER_EMAIL={named}", "MANAGER_PASSWORD=another password"])
    expect try_login(named, "another password").json_at("is_manager") == "true"
  })
}
