import json
import tasks
import server/scenarios {
  Reply, TestClient, anonymous, as_user, day, move_clock, power_loss, set_disk_fault, start, wait,
}
import ../testing {
  add_entry, add_trustee, delete_register, found_register, invite, new_password, password_of,
  promote, refusal, send_change, send_confirmation, send_join, send_login, set_up_circle,
  set_up_example, sign_up, with_server,
}

with scenarios

test "a member can join and log in with a form, as well as with JSON" {
  with_server(() => {
    for path in ["/join", "/login"] {
      reply = anonymous().post(path, "name=ann&password=ann+password", :form)
      expect as_user("ann").with_login(reply).get("/registers").status() == 200
    }
  })
}

test "a trustee who closes their login loses their seat and their confirmations" {
  with_server(() => {
    (ann, bob, register) = set_up_circle()
    move_clock(day)
    expect bob.delete("/me").status() == 403
    expect bob.call("DELETE", "/me", `{"password":"bob password"}`).status() == 204

    expect bob.get("/registers").status() == 401
    expect ann.get("{register}/seats").int_at("seats.size") == 1
    expect ann.get("{register}/holdings").text_at("holdings.1.status") == "unconfirmed"
  })
}

test "closing a login gives up its seats in every register, or in none" {
  with_server(() => {
    (ann, bob, first) = set_up_circle()
    (own, last) = (found_register(bob), found_register(ann))
    expect bob.post("/invitations/accept", invite(ann, last, "bob")).status() == 200

    expect refusal(bob.delete("/me")) == "409 last_administrator"
    expect bob.get("/registers").int_at("registers.size") == 3
    expect bob.get("{first}/my/holdings").text_at("holdings.0.status") == "confirmed"

    expect delete_register(bob, own).status() == 204 and bob.delete("/me").status() == 204
    for register in [first, last] { expect ann.get("{register}/seats").int_at("seats.size") == 1 }
  })
}

test "the last administrator can't close her login while the register exists" {
  with_server(() => {
    (ann, _, register) = set_up_circle()
    expect refusal(ann.delete("/me")) == "409 last_administrator"
    expect delete_register(ann, register).status() == 204
    expect ann.delete("/me").status() == 204
  })
}

test "a login that's closed while it accepts an invitation is left with no seat" {
  with_server(() => {
    (ann, bob) = (sign_up("ann"), sign_up("bob"))
    register = found_register(ann)
    code = invite(ann, register, "bob")
    replies = simulate(only: [], () => tasks.map_index(2, i => {
      if i == 0 { bob.delete("/me") } else { bob.post("/invitations/accept", code) }
    }))

    expect replies[0].status() == 204
    expect ann.get("{register}/seats").int_at("seats.size") == 1
  })
}

test "a new password ends every earlier token and the old password, even after a restart" {
  with_server(() => {
    (first, register) = set_up_example()
    holdings = first.get("{register}/holdings").body
    second = testing.log_in("ann")
    reply = send_change(second)
    expect reply.status() == 200
    third = as_user("ann").with_login(reply)

    if each(false, true) {
      power_loss()
      start([])
    }

    expect [first, second, third].map(ann => ann.get("/registers").status()) == [401, 401, 200]
    expect send_change(second, from: new_password).status() == 401
    expect send_login("ann").status() == 401
    expect send_login("ann", new_password).status() == 200
    expect third.get("{register}/holdings").body == holdings
    expect third.get("{register}/recovery").json_at("recoverable") == `["email","vault"]`
  })
}

test "a refused change of password leaves the token, the password and an invitation working" {
  with_server(() => {
    (ann, register) = set_up_example()
    code = invite(ann, register, "bob")
    for reply in [
      send_change(ann, from: "a wrong password"),
      ann.post("/me/password", `{"new_password":"another long one"}`),
    ] {
      expect refusal(reply) == "403 bad_password"
    }

    expect send_change(ann, to: "short").status() == 400
    expect ann.post("/me/password", `{"password":"ann password"}`).status() == 400
    expect send_change(anonymous()).status() == 401

    expect ann.get("/registers").status() == 200
    expect send_login("ann").status() == 200
    expect send_login("ann", new_password).status() == 401
    expect sign_up("bob").post("/invitations/accept", code).status() == 200
  })
}

test "a new password is refused just when joining would refuse it, and in the same words" {
  passwords: List<Text> = [
    "",
    "seven 7",
    "eight 88",
    "iloveyou",
    "ab".repeat(2_048),
    "ab".repeat(2_049),
    "with a \u{0} in it",
    "Renée Strauss",
    " RENÉE STRAUSS\u{a0}",
    "rene\u{301}e strauß",
    "Renee Strauss",
    "Renée  Strauss",
    "Ｒenée Strauss",
  ]
  password = each(passwords)
  with_server(() => {
    renee = as_user("renee").with_login(send_join("Renée Strauss", password_of("renee")))
    changed = send_change(renee, to: password)
    latest = if changed.status() == 200 { as_user("renee").with_login(changed) } else { renee }
    expect latest.delete("/me").status() == 204

    joined = send_join("Renée Strauss", password)
    expect changed.status() == joined.status()
    if joined.status() != 200 { expect changed.body == joined.body }
  })
}

test "guesses at a password are slowed as logins are, and hold up no other change" {
  with_server(() => {
    (ann, register) = set_up_example()
    for _ in 0..5 { expect send_change(ann, from: "a guess").status() == 403 }

    began = Clock.monotonic()
    times = tasks.map_index(2, i => {
      if i == 0 {
        expect send_change(ann, from: "a guess").status() == 403
      } else {
        wait(100ms)
        expect send_confirmation(ann, register, "phone").status() == 200
      }

      Clock.monotonic() - began
    })

    expect times[0] > 1s and times[1] < 500ms

    for _ in 6..10 { expect send_change(ann, from: "a guess").status() == 403 }
    expect send_change(ann).status() == 429
    wait(30s)
    expect send_change(ann).status() == 200
  })
}

test "a new password ends the invitations that its member sent, in every register, and no others" {
  with_server(() => {
    (ann, register) = set_up_example()
    (bob, cyd, dee) = (add_trustee(ann, register, "bob"), sign_up("cyd"), sign_up("dee"))
    expect promote(ann, register, "bob").status() == 204
    from_ann = [invite(ann, register, "cyd"), invite(ann, found_register(ann), "cyd")]
    from_bob = invite(bob, register, "dee")
    seats = ann.get("{register}/seats").json_at("seats")
    expect send_change(ann).status() == 200

    unknown = cyd.post("/invitations/accept", `{"code":"unknown"}`)
    for code in from_ann {
      reply = cyd.post("/invitations/accept", code)
      expect reply.status() == 404 and reply.body == unknown.body
    }

    listed = bob.get("{register}/seats")
    expect listed.json_at("seats") == seats and listed.text_at("seats.1.role") == "administrator"
    expect listed.int_at("invitations.size") == 1
      and listed.text_at("invitations.0.person") == "dee"
    expect dee.post("/invitations/accept", from_bob).status() == 200
  })
}

test "a trustee's new password keeps their seat and confirmation, and others' invitations" {
  with_server(() => {
    (ann, bob, register) = set_up_circle()
    _ = invite(ann, register, "cyd")
    (seats, holdings) = (ann.get("{register}/seats").body, bob.get("{register}/my/holdings").body)
    changed = as_user("bob").with_login(send_change(bob))
    expect ann.get("{register}/seats").body == seats
    expect changed.get("{register}/my/holdings").body == holdings
  })
}

test "an invitation or a login that races with a new password doesn't outlast it" {
  with_server(() => {
    (phone, register) = set_up_example()
    (ann, thief) = (testing.log_in("ann"), sign_up("thief"))
    add_entry(ann, register, "bob", "person", "Bob")
    replies = simulate(only: [], () => tasks.map_index(3, i => match i {
      0 => send_change(ann)
      1 => phone.post("{register}/seats/bob/invitation", "")
      else => send_login("ann")
    }))

    (changed, invited, logged_in) = (replies[0], replies[1], replies[2])
    expect as_user("ann").with_login(changed).get("{register}/seats").json_at("invitations") == "[]"
    if invited.status() == 201 {
      code = json.object().put("code", invited.text_at("code")).finish()
      expect thief.post("/invitations/accept", code).status() == 404
    }

    if logged_in.status() == 200 {
      expect as_user("ann").with_login(logged_in).get("/registers").status() == 401
    }
  })
}

test "an invitation that was on its way when the password changed isn't made" {
  with_server(() => {
    (ann, register) = set_up_example()
    add_entry(ann, register, "bob", "person", "Bob")
    replies = tasks.map_index(2, i => {
      if i == 0 {
        return ann.with_slow_body(400ms).post("{register}/seats/bob/invitation", `{   }`)
      }

      wait(100ms)
      send_change(ann)
    })

    expect replies[0].status() == 401
    expect as_user("ann").with_login(replies[1]).get("{register}/seats").json_at("invitations")
      == "[]"
  })
}

test "of two changes of password at once, just one works" {
  with_server(() => {
    (ann, _) = set_up_example()
    passwords = [new_password, "a third long one"]
    replies = simulate(only: [], () => tasks.map_index(2, i => send_change(ann, to: passwords[i])))
    expect replies.count(reply => reply.status() == 200) == 1

    for i, reply in replies {
      has_won = reply.status() == 200
      expect send_login("ann", passwords[i]).status() == if has_won { 200 } else { 401 }
      if has_won {
        expect as_user("ann").with_login(reply).get("/registers").status() == 200
      }
    }
  })
}

test "whatever fails, the old password, token and invitation all end or all stay" {
  with_server(() => {
    (ann, register) = set_up_example()
    (bob, code) = (sign_up("bob"), invite(ann, register, "bob"))
    reply = simulate(() => send_change(ann))

    is_changed = send_login("ann", new_password).status() == 200
    if reply.end is :status(200) { expect is_changed }
    if reply.end is :status(400..=499 | 507) { expect not is_changed }
    old_ways_in = [send_login("ann"), ann.get("/registers"), bob.post("/invitations/accept", code)]
    expect old_ways_in.map(way => way.status())
      == if is_changed { [401, 401, 404] } else { [200, 200, 200] }
  })
}

test "logging out everywhere stops a guesser, and ends nothing but the member's tokens" {
  with_server(() => {
    (phone, register) = set_up_example()
    (bob, code) = (add_trustee(phone, register, "bob"), invite(phone, register, "cyd"))
    (seats, holdings) = (phone.get("{register}/seats").body, phone.get("{register}/holdings").body)
    for _ in 0..10 { expect send_change(phone, from: "a guess").status() == 403 }
    expect send_change(phone, from: "a guess").status() == 429
    last_guess = Clock.monotonic()

    laptop = testing.log_in("ann")
    expect anonymous().post("/logout/everywhere", "").status() == 401
    expect laptop.post("/logout/everywhere", "").status() == 204
    if each(false, true) {
      power_loss()
      start([])
    }

    expect [phone, laptop, bob].map(client => client.get("/registers").status()) == [401, 401, 200]
    ann = testing.log_in("ann")
    expect ann.get("{register}/seats").body == seats
    expect ann.get("{register}/holdings").body == holdings
    expect sign_up("cyd").post("/invitations/accept", code).status() == 200

    // The phone's guesses no longer count against her.
    wait(30s - (Clock.monotonic() - last_guess))
    expect send_change(phone, from: "a guess").status() == 401
    expect send_change(ann).status() == 200
  })
}

test "neither guesses nor a burst of changes from the phone hold off logging out everywhere" {
  with_server(() => {
    (phone, register) = set_up_example()
    laptop = testing.log_in("ann")
    set_disk_fault(:slow(100ms))
    _ = tasks.map_index(61, i => {
      if i < 20 { return send_change(phone, from: "a guess") }
      if i < 60 { return send_confirmation(phone, register, "phone") }

      wait(500ms)
      began = Clock.monotonic()
      reply = laptop.post("/logout/everywhere", "")
      expect reply.status() == 204 and Clock.monotonic() - began < 1s
      reply
    })
  })
}

test "logging out everywhere ends the tokens even if its idempotency key has been used" {
  with_server(() => {
    _ = set_up_example()
    for _ in 0..2 {
      ann = testing.log_in("ann")
      expect ann.with_header("idempotency-key", "k").post("/logout/everywhere", "").status() == 204
      expect ann.get("/registers").status() == 401
    }
  })
}

test "whatever fails, logging out everywhere ends all of the tokens or none" {
  with_server(() => {
    (phone, _) = set_up_example()
    laptop = testing.log_in("ann")
    reply = simulate(() => laptop.post("/logout/everywhere", ""))

    statuses = [phone, laptop].map(client => client.get("/registers").status())
    expect statuses == [401, 401] or (statuses == [200, 200] and reply.end is not :status(204))
  })
}

// The routes that always take a password.
type Route = promotion | deletion | password_change

fn guess(client: TestClient, register: Str, route: Route, password: Str = "a guess") -> Reply {
  match route {
    :promotion => promote(client, register, "bob", password)
    :deletion => delete_register(client, register, password)
    :password_change => send_change(client, from: password)
  }
}

test "guesses count together and wait alike, whichever routes they're sent to" {
  with_server(() => {
    (ann, register) = set_up_example()
    bob = add_trustee(ann, register, "bob")
    for (client, routes) in [
      (bob, [Route.password_change; 2]),
      (ann, [Route.promotion, Route.deletion]),
    ] {
      for i in 0..10 {
        began = Clock.monotonic()
        expect refusal(guess(client, register, routes[i / 5])) == "403 bad_password"
        expect (Clock.monotonic() - began >= 1s) == (i >= 5)
      }
    }

    for route in Route.all {
      expect guess(ann, register, route, password_of("ann")).status() == 429
    }

    wait(30s)
    route = each(Route.all)
    expect guess(ann, register, route, password_of("ann")).status()
      == if route is :password_change { 200 } else { 204 }
  })
}

test "guesses at a promotion or a deletion hold up no change, nor logging out everywhere" {
  with_server(() => {
    (ann, register) = set_up_example()
    _ = add_trustee(ann, register, "bob")
    route = each(Route.promotion, Route.deletion)
    for _ in 0..8 { expect guess(ann, register, route).status() == 403 }

    _ = tasks.map_index(2, i => {
      if i == 0 {
        // This one is right, but by the end of its wait the token has ended.
        expect guess(ann, register, route, password_of("ann")).status() == 401
        return
      }

      wait(100ms)
      began = Clock.monotonic()
      add_entry(ann, register, "fob", "device", "Fob")
      expect ann.post("/logout/everywhere", "").status() == 204
      expect Clock.monotonic() - began < 500ms
    })

    seats = testing.log_in("ann").get("{register}/seats")
    expect seats.text_at("seats.1.role") == "trustee"
  })
}

test "an administrator who is demoted while her password waits is refused as a trustee" {
  with_server(() => {
    (ann, register) = set_up_example()
    bob = add_trustee(ann, register, "bob")
    expect promote(ann, register, "bob").status() == 204
    for _ in 0..6 { expect send_change(ann, from: "a guess").status() == 403 }

    route = each(Route.promotion, Route.deletion)
    replies = tasks.map_index(2, i => {
      if i == 0 { return guess(ann, register, route, password_of("ann")) }
      wait(100ms)
      bob.put("{register}/seats/ann/role", `{"role":"trustee"}`)
    })

    expect refusal(replies[0]) == "403 not_administrator" and replies[1].status() == 204
  })
}
