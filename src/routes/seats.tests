import json
import tasks
import server/scenarios { day, move_clock, power_loss, start }
import ../testing {
  add_trustee, delete_register, found_register, invite, password_of, promote, record_holder,
  refusal, set_up_circle, set_up_example, set_up_trustee, sign_up, with_server,
}

with scenarios

const administrator = `{"role":"administrator"}`
const trustee = `{"role":"trustee"}`

test "an invitation seats one trustee, even if two members race for it" {
  with_server(() => {
    (ann, rivals) = (sign_up("ann"), [sign_up("bob"), sign_up("cyd")])
    register = found_register(ann)
    code = invite(ann, register, "treasurer")
    statuses = simulate(
      only: [],
      () => tasks.map_index(2, i => rivals[i].post("/invitations/accept", code).status()),
    )
    expect statuses.sorted() == [200, 404]

    winner = rivals[statuses.find(200) else panic("somebody won")]
    expect ann.get("{register}/seats").text_at("seats.1.login") == winner.name
    expect winner.get("/registers").text_at("registers.0.role") == "trustee"
    expect winner.get("{register}/entries").status() == 403
    expect ann.post("{register}/seats/treasurer/invitation", "").status() == 409
  })
}

test "an invitation ends when it's replaced, withdrawn or a week old" {
  with_server(() => {
    (ann, bob) = (sign_up("ann"), sign_up("bob"))
    register = found_register(ann)
    code = invite(ann, register, "bob")
    match each(0..4) {
      0 => _ = invite(ann, register, "bob")
      1 => expect ann.delete("{register}/seats/bob").status() == 204
      2 => expect ann.delete("{register}/entries/bob").status() == 204
      else => move_clock(day * 7)
    }

    expect bob.post("/invitations/accept", code).status() == 404
  })
}

test "a member can't take a second seat" {
  with_server(() => {
    ann = sign_up("ann")
    expect ann.post("/invitations/accept", invite(ann, found_register(ann), "bob")).status() == 409
  })
}

test "an administrator hands over, and her invitations end with her role" {
  with_server(() => {
    ann = sign_up("ann")
    register = found_register(ann)
    (bob, code) = (add_trustee(ann, register, "bob"), invite(ann, register, "cyd"))
    expect ann.put("{register}/seats/ann/role", trustee).status() == 409
    expect promote(ann, register, "bob").status() == 204
    expect ann.put("{register}/seats/ann/role", trustee).status() == 204

    expect ann.get(register).status() == 403 and bob.get(register).status() == 200
    expect sign_up("cyd").post("/invitations/accept", code).status() == 404
    expect bob.delete("{register}/seats/ann").status() == 204
    expect ann.get(register).status() == 404
  })
}

test "two administrators who remove each other at once leave one" {
  with_server(() => {
    ann = sign_up("ann")
    register = found_register(ann)
    both = [ann, add_trustee(ann, register, "bob")]
    expect promote(ann, register, "bob").status() == 204
    statuses = simulate(
      only: [],
      () => tasks.map_index(2, i => both[i].delete("{register}/seats/{both[1 - i].name}").status()),
    )
    expect statuses.sorted() == [204, 404]
  })
}

test "a trustee can give up their seat, and the last administrator can't" {
  with_server(() => {
    (ann, bob, register) = set_up_circle()
    expect refusal(ann.delete("{register}/my/seat")) == "409 last_administrator"
    expect bob.delete("{register}/my/seat").status() == 204
    expect bob.get("/registers").json_at("registers") == "[]"
    expect ann.get("{register}/holdings").text_at("holdings.1.status") == "unconfirmed"
  })
}

test "however a seat is lost, whoever takes it next has to confirm afresh" {
  with_server(() => {
    (ann, bob, register) = set_up_circle()
    expect ann.put("{register}/withdrawals/bob", `{"entry":"bob","on":"2027-03-03"}`).status()
      == 200
    reply = match each(0..5) {
      0 => bob.delete("{register}/my/seat")
      1 => bob.delete("/me")
      2 => ann.delete("{register}/seats/bob")
      3 => ann.delete("{register}/entries/bob")
      else => ann.post("{register}/withdrawals/bob/completion", `{}`)
    }

    expect reply.status() == 204

    cyd = sign_up("cyd")
    expect cyd.post("/invitations/accept", invite(ann, register, "bob")).status() == 200
    record_holder(ann, register, "kit", "bob")
    expect cyd.get("{register}/my/holdings").text_at("holdings.0.status") == "unconfirmed"
    expect ann.get("{register}/recovery?lost=phone").json_at("recoverable") == "[]"
    expect ann.get("{register}/my/holdings").text_at("holdings.0.status") == "confirmed"
  })
}

test "however an administrator loses access, repeating a request doesn't get its old reply" {
  with_server(() => {
    (ann, bob, register) = set_up_circle()
    expect promote(ann, register, "bob").status() == 204
    plan = bob.with_header("idempotency-key", "k")
      .new_request("PUT", "{register}/withdrawals/bob", `{"entry":"bob","on":"2027-06-01"}`)
    first = plan.send()
    expect first.status() == 200 and plan.send().body == first.body

    reply = match each(0..6) {
      0 => bob.delete("{register}/my/seat")
      1 => ann.put("{register}/seats/bob/role", trustee)
      2 => ann.delete("{register}/seats/bob")
      3 => ann.delete("{register}/entries/bob")
      4 => ann.post("{register}/withdrawals/bob/completion", `{}`)
      else => delete_register(ann, register)
    }

    expect reply.status() == 204
    expect refusal(plan.send()) == "409 already_done"
  })
}

test "making an administrator takes the caller's own password, and making a trustee takes none" {
  with_server(() => {
    (ann, register) = set_up_example()
    bob = add_trustee(ann, register, "bob")
    expect refusal(ann.put("{register}/seats/bob/role", administrator)) == "403 bad_password"
    expect refusal(promote(ann, register, "bob", password_of("bob"))) == "403 bad_password"
    expect bob.get("/registers").text_at("registers.0.role") == "trustee"

    expect promote(ann, register, "bob").status() == 204
    power_loss()
    start([])
    expect bob.get("/registers").text_at("registers.0.role") == "administrator"

    expect ann.put("{register}/seats/bob/role", trustee).status() == 204
    expect bob.get("/registers").text_at("registers.0.role") == "trustee"
  })
}

test "a promotion's password is checked before its seat is looked up" {
  with_server(() => {
    (ann, _, register) = set_up_trustee()
    for (person, status) in [("nobody", 404), ("ann", 204)] {
      expect refusal(ann.put("{register}/seats/{person}/role", administrator)) == "403 bad_password"
      expect promote(ann, register, person).status() == status
    }
  })
}

test "a trustee and a stranger are refused as such, whatever password they send" {
  with_server(() => {
    (ann, register) = set_up_example()
    for (client, expected) in [
      (add_trustee(ann, register, "bob"), "403 not_administrator"),
      (sign_up("cyd"), "404 not_found"),
    ] {
      role = "{register}/seats/bob/role"
      expect refusal(client.put(role, administrator)) == expected
      expect refusal(client.delete(register)) == expected
      (own, anns) = (json.quote(password_of(client.name)), json.quote(password_of("ann")))
      for password in [own[..], anns[..], `"a guess"`, `""`, "null", "7", "[]"] {
        field = `"password":` + password + "}"
        expect refusal(client.put(role, `{"role":"administrator",` + field)) == expected
        expect refusal(client.call("DELETE", register, `{` + field)) == expected
      }
    }
  })
}

test "a repeated promotion or deletion is already done, and a demotion gets its first reply" {
  with_server(() => {
    (ann, bob, register) = set_up_circle()
    [first, second, third] = ["a", "b", "c"].map(key => ann.with_header("idempotency-key", key))
      else panic("there are three")
    expect promote(first, register, "bob").status() == 204

    // These count as one request, so nothing that's saved depends on the password.
    for body in [`{"role":"trustee","password":"a guess"}`, trustee] {
      expect second.put("{register}/seats/bob/role", body).status() == 204
    }

    expect refusal(promote(first, register, "bob")) == "409 already_done"
    expect bob.get(register).status() == 403
    expect delete_register(third, register).status() == 204
    expect refusal(delete_register(third, register)) == "409 already_done"
  })
}
