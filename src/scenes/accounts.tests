// Adding and removing users, their sessions, and the mailed codes that set their passwords.
import json
import tasks
import server/scenarios {
  Reply, anonymous, as_user, becomes_true, checkpoint, count_files_containing, day, kill,
  last_as_reply, set_peer, start, stored_rows, wait,
}
import ../main { with_server }
import ./helpers {
  add_plan, add_user, forgot_password, invitation_code, invite, log_in, mailed_code, reset_code,
  save_plan, set_password, try_login, user_path,
}

test "an invited user gets in once they've chosen a password with the mailed code" with scenarios {
  with_server(() => {
    code = invitation_code("ann")
    expect try_login("ann@example.com", "ann password").status() == 401
    expect set_password("x{code}", "ann password").status() == 403
    expect set_password(code, "short").status() == 400
    expect set_password(code, "ann password").status() == 204
    expect set_password(code, "another password").status() == 403
    expect try_login("ann@example.com", "ann password").json_at("is_manager") == "false"
  })
}

test "only the manager adds users, and only by a new email address" with scenarios {
  with_server(() => {
    (manager, ann) = (log_in("manager"), add_user("ann"))
    expect invite(ann, "bo").status() == 403 and invite(anonymous(), "bo").status() == 401
    expect invite(manager, "ANN").status() == 409
    expect manager.post("/users", `{"email":"bo"}`).status() == 400
  })
}

test "the manager is told when an address can't be mailed, and nobody is added" with scenarios {
  with_server(() => {
    manager = log_in("manager")
    refused = manager.post("/users", `{"email":"ann@-example.com"}`)
    expect refused.status() == 400 and refused.text_at("error") == "bad_name"
    expect manager.get("/users").int_at("users.size") == 1
  })
}

// The account library and the mailer each have their own idea of an address. This puts each
// printable character, and a few that aren't ASCII, in each part of one.
test "everyone whom the manager adds is mailed, however their address is spelled" with scenarios {
  with_server(() => {
    manager = log_in("manager")
    var marks = "éü．＠％。".char_list()
    for byte in u8(32)..127 { marks.push(Char(byte)) }

    for i, mark in marks {
      for email in [
        "{mark}a/{i}@example.com",
        "a{i}={mark}b@example.com",
        "a{i}@{mark}example.com",
        "a{i}@example{mark}.com",
      ] {
        since = checkpoint()
        status = manager.post("/users", json.object().put("email", email).finish()).status()
        if status == 201 {
          expect becomes_true(20s, () => since.outgoing_calls("MAIL").size == 1)
        } else {
          expect status == 400 and mark is not 'a'..='z' | 'A'..='Z' | '0'..='9' | 'é' | 'ü'
        }
      }
    }

    for name in ["o'brien", "ann+lab", "ann.lee", "ann_lee", "ann-lee"] {
      _ = invitation_code(name)
    }
  })
}

test "an invitation ends after a week, or when another is sent" with scenarios {
  with_server(() => {
    (replaced, expired) = (invitation_code("ann"), invitation_code("ann"))
    expect set_password(replaced, "ann password").status() == 403
    wait(7 * day + 1m)
    expect set_password(expired, "ann password").status() == 403

    code = invitation_code("ann")
    wait(7 * day - 1m)
    expect set_password(code, "ann password").status() == 204
  })
}

test "asking for a reset renews an invitation, but not one that has ended" with scenarios {
  with_server(() => {
    (first, _) = (invitation_code("ann"), invitation_code("bo"))
    wait(6 * day)
    renewed = reset_code("ann")
    expect set_password(first, "ann password").status() == 403

    wait(6 * day)
    since = checkpoint()
    expect forgot_password("bo").status() == 202
    wait(1m)
    expect since.outgoing_calls("MAIL").is_empty()
    expect set_password(renewed, "ann password").status() == 204
  })
}

test "a mail is given up after three days, and the manager can then invite again" with scenarios {
  with_server(() => {
    set_peer("smtp", :down)
    expect invite(log_in("manager"), "ann").status() == 201
    wait(3 * day + 2h)

    since = checkpoint()
    set_peer("smtp", :ok)
    wait(2h)
    expect since.outgoing_calls("MAIL").is_empty()
    expect add_user("ann").get("/plans").status() == 200
  })
}

test "an invitation is sent after the relay has been down, and the server too" with scenarios {
  with_server(() => {
    set_peer("smtp", :down)
    expect invite(log_in("manager"), "ann").status() == 201
    wait(5s)
    kill()

    since = checkpoint()
    set_peer("smtp", :ok)
    start([])
    expect set_password(mailed_code(since, "ann"), "ann password").status() == 204
  })
}

test "a reset replaces the password and ends old sessions, and the plans stay" with scenarios {
  with_server(() => {
    name = each("ann", "manager")
    _ = add_user("ann")
    before = log_in(name)
    expect save_plan(before).status() == 201

    code = reset_code(name)
    expect before.get("/plans").status() == 200
    expect set_password(code, "a new password").status() == 204
    expect before.get("/plans").status() == 401
    expect try_login("{name}@example.com", "{name} password").status() == 401

    after = as_user(name).with_login(try_login("{name}@example.com", "a new password"))
    expect after.get("/plans").int_at("plans.size") == 1
  })
}

test "a reset code goes only to its user, and a stranger gets the same answer" with scenarios {
  with_server(() => {
    _ = (add_user("ann"), add_user("bo"))
    since = checkpoint()
    (known, unknown) = (forgot_password("ann"), forgot_password("stranger"))
    expect known.status() == unknown.status() and known.body == unknown.body

    code = mailed_code(since, "ann")
    expect forgot_password("ann").status() == 202  // It's too soon for another mail.
    wait(5m)
    expect since.outgoing_calls("MAIL").size == 1
    expect since.places_reached(code) == [:mail("ann@example.com")]
    expect count_files_containing(code) == 0
  })
}

test "behind a proxy, a stranger who floods the reset route shuts out only themselves"
    with scenarios {
  with_server(() => {
    _ = add_user("ann")
    start(["HOSTS=planner.example.com", "STET_BEHIND_PROXY=https"])  // as README.md says

    stranger = anonymous().with_header("x-forwarded-for", "203.0.113.9")
    replies =
      List.filled_by(70, _ => stranger.post("/password/forgot", `{"email":"x@example.com"}`))
    expect replies[69].status() == 429

    (ann, since) = (anonymous().with_header("x-forwarded-for", "198.51.100.7"), checkpoint())
    expect ann.post("/password/forgot", `{"email":"ann@example.com"}`).status() == 202
    expect set_password(mailed_code(since, "ann"), "a new password").status() == 204
  })
}

test "a reset code ends after an hour" with scenarios {
  with_server(() => {
    _ = add_user("ann")
    code = reset_code("ann")
    wait(61m)
    expect set_password(code, "a new password").status() == 403
    expect try_login("ann@example.com", "ann password").status() == 200
  })
}

test "a reset code lasts its whole hour, unless a newer one is sent" with scenarios {
  with_server(() => {
    _ = add_user("ann")
    replaced = reset_code("ann")
    wait(11m)
    code = reset_code("ann")
    expect set_password(replaced, "a new password").status() == 403
    wait(59m)
    expect set_password(code, "a new password").status() == 204
  })
}

test "a code that doesn't work gets the same advice, whatever is wrong with it" with scenarios {
  with_server(() => {
    (replaced, used) = (invitation_code("ann"), invitation_code("ann"))
    var replies: List<Reply> = [
      set_password("made-up", "a password"),
      set_password(replaced, "a password"),
    ]
    expect set_password(used, "ann password").status() == 204
    replies.push(set_password(used, "a new password"))
    expired = reset_code("ann")
    wait(61m)
    replies.push(set_password(expired, "a new password"))

    for reply in replies {
      expect reply.status() == 403 and reply.text_at("error") == "bad_code"
      expect reply.text_at("message")
        == "That code is wrong, used, expired or replaced by a newer one. To get another, POST your"
          + " email to /password/forgot. If your invitation has expired, ask a manager for a new"
          + " one."
    }
  })
}

test "an invitation and a reset mail each say that only the newest code works" with scenarios {
  with_server(() => {
    since = checkpoint()
    _ = (invitation_code("ann"), reset_code("manager"))
    for name in ["ann", "manager"] {
      mail = last_as_reply(since.outgoing_calls("MAIL {name}@example.com"))
      expect mail.body.contains("only the newest code works")
    }
  })
}

test "when two requests use the same code, only one sets the password" with scenarios {
  with_server(() => {
    _ = add_user("ann")
    code = reset_code("ann")
    statuses = simulate(only: [], () => {
      tasks.map_index(2, i => set_password(code, "new password {i}").status())
    })

    expect statuses.sorted() == [204, 403]
    for i, status in statuses {
      expect (try_login("ann@example.com", "new password {i}").status() == 200) == (status == 204)
    }
  })
}

test "logging out ends that session, and no other" with scenarios {
  with_server(() => {
    (first, second) = (add_user("ann"), log_in("ann"))
    expect first.post("/logout", "").status() == 204
    expect first.get("/plans").status() == 401 and second.get("/plans").status() == 200
  })
}

test "the manager lists users in pages, and sees who has yet to accept" with scenarios {
  with_server(() => {
    (manager, ann) = (log_in("manager"), add_user("ann"))
    _ = invite(manager, "bo")
    expect ann.get("/users").status() == 403

    first = manager.get("/users?limit=2")
    expect first.json_at("users.0.is_manager") == "true"
    expect first.json_at("users.1.has_password") == "true"
    second = manager.get("/users?limit=2&from={first.text_at("next")}")
    expect second.text_at("users.0.email") == "bo@example.com"
    expect second.json_at("users.0.has_password") == "false" and second.json_at("next") == "null"
  })
}

test "a removed user can't get back in, and their plans are deleted" with scenarios {
  with_server(() => {
    (manager, ann, bo) = (log_in("manager"), add_user("ann"), add_user("bo"))
    _ = (save_plan(ann), save_plan(bo))
    (code, path) = (reset_code("ann"), user_path(manager, 1))
    expect bo.delete(path).status() == 403
    expect manager.delete(path).status() == 204 and manager.delete(path).status() == 404

    expect ann.get("/plans").status() == 401
    expect try_login("ann@example.com", "ann password").status() == 401
    expect set_password(code, "a new password").status() == 403
    expect becomes_true(1m, () => stored_rows("plans").size == 1)
    expect bo.get("/plans").int_at("plans.size") == 1
  })
}

test "a removed user who's invited again starts with nothing" with scenarios {
  with_server(() => {
    (manager, before) = (log_in("manager"), add_user("ann"))
    (plan, path) = (add_plan(before), user_path(manager, 1))
    expect manager.delete(path).status() == 204

    after = add_user("ann")
    expect user_path(manager, 1) != path
    expect after.get("/plans").int_at("plans.size") == 0 and after.get(plan).status() == 404
    expect before.get("/plans").status() == 401
  })
}

test "the manager can withdraw an invitation, and can't remove themselves" with scenarios {
  with_server(() => {
    (manager, code) = (log_in("manager"), invitation_code("typo"))
    expect manager.delete(user_path(manager, 1)).status() == 204
    expect set_password(code, "typo password").status() == 403
    expect manager.delete(user_path(manager, 0)).status() == 403
  })
}

test "a plan that's saved while its user is being removed isn't left behind" with scenarios {
  with_server(() => {
    (manager, ann) = (log_in("manager"), add_user("ann"))
    path = user_path(manager, 1)
    statuses = simulate(only: [], () => {
      tasks.map_index(3, i => if i == 1 {
        manager.delete(path).status()
      } else {
        save_plan(ann).status()
      })
    })

    expect statuses[1] == 204 and statuses[0] is 201 | 401 and statuses[2] is 201 | 401
    wait(1m)
    expect stored_rows("plans").is_empty()
  })
}
