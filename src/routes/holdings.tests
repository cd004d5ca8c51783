import json
import tasks
import server/scenarios { TestClient, day, move_clock, set_disk_fault, wait }
import ../testing {
  add_entry, add_trustee, found_register, record_holder, send_confirmation, set_up_trustee, sign_up,
  with_server,
}

with scenarios

// Ann administers the register and has a phone, and Bob is a trustee who has some codes.
fn set_up() -> (TestClient, TestClient, Text) {
  ann = sign_up("ann")
  register = found_register(ann)
  bob = add_trustee(ann, register, "bob")
  add_entry(ann, register, "phone", "device", "Ann's phone")
  add_entry(ann, register, "codes", "paper_code", "Email codes")
  record_holder(ann, register, "phone", "ann")
  record_holder(ann, register, "codes", "bob")
  (ann, bob, register)
}

test "a confirmation counts for the register's number of days, and can be renewed or retracted" {
  with_server(() => {
    (ann, bob, register) = set_up()
    (mine, confirmation) = ("{register}/my/holdings", "{register}/my/holdings/codes/confirmation")
    expect ann.put(register, `{"name":"Pantry","confirmation_days":10}`).status() == 200
    expect bob.get(mine).text_at("holdings.0.status") == "unconfirmed"
    expect bob.post(confirmation, "").text_at("confirmed_until").starts_with("2027-03-11T09:0")

    // Saying again that he holds it loses nothing.
    record_holder(ann, register, "codes", "bob")
    move_clock(day * 9)
    expect bob.get(mine).text_at("holdings.0.status") == "confirmed"

    // A longer setting doesn't bring an old confirmation back.
    move_clock(day)
    expect ann.put(register, `{"name":"Pantry","confirmation_days":365}`).status() == 200
    expect ann.get("{register}/holdings").text_at("holdings.1.status") == "expired"

    expect bob.post(confirmation, "").status() == 200
    expect bob.get(mine).text_at("holdings.0.status") == "confirmed"
    expect bob.delete(confirmation).status() == 204
    expect bob.get(mine).text_at("holdings.0.status") == "unconfirmed"
  })
}

test "a lower number of days applies only to later confirmations" {
  with_server(() => {
    (ann, _, register) = set_up_trustee()
    before = ann.get("{register}/holdings")
    expect before.text_at("holdings.0.confirmed_until").starts_with("2027-08-28T09:0")
    expect ann.put(register, `{"name":"Food bank","confirmation_days":1}`).status() == 200
    expect ann.get("{register}/holdings").body == before.body

    sent = Clock.now()
    expect send_confirmation(ann, register, "phone").status() == 200
    answered = Clock.now()
    until =
      json.decode<Moment>(ann.get("{register}/holdings").json_at("holdings.0.confirmed_until"))
    expect sent.ms() <= (until - 24h).ms() <= answered.ms()
  })
}

test "people see and confirm only what they hold" {
  with_server(() => {
    (ann, bob, register) = set_up()
    expect bob.get("{register}/my/holdings").json_at("holdings")
      == `[{"object":"codes","name":"Email codes","person":"bob","status":"unconfirmed"}]`
    expect send_confirmation(bob, register, "phone").status() == 404
    expect send_confirmation(ann, register, "codes").status() == 404
    expect bob.put("{register}/objects/phone/holders/bob", "").status() == 403
  })
}

test "only a person holds, and only an object is held" {
  with_server(() => {
    (ann, _, register) = set_up()
    for path in ["bob/holders/ann", "codes/holders/phone", "codes/holders/cyd"] {
      expect ann.put("{register}/objects/{path}", "").status() == 404
    }
  })
}

test "confirmations end with the seat that gave them, even if one races with its removal" {
  with_server(() => {
    (ann, bob, register) = set_up()
    _ = simulate(only: [], () => tasks.map_index(2, i => {
      if i == 0 {
        send_confirmation(bob, register, "codes")
      } else {
        ann.delete("{register}/seats/bob")
      }
    }))

    expect ann.get("{register}/holdings").text_at("holdings.1.status") == "unconfirmed"
  })
}

test "whatever fails, each acknowledged confirmation is kept" {
  with_server(() => {
    (ann, bob, register) = set_up()
    holders = [(ann, "phone"), (bob, "codes")]
    replies = simulate(() => tasks.map_index(2, i => {
      send_confirmation(holders[i].0, register, holders[i].1)
    }))

    saved = ann.get("{register}/holdings")
    for i, reply in replies {
      if reply.end is :status(200) { expect saved.text_at("holdings.{i}.status") == "confirmed" }
    }
  })
}

test "one member's burst of changes is all saved, and doesn't hold up another's" {
  with_server(() => {
    (ann, bob, register) = set_up()
    set_disk_fault(:slow(100ms))
    times = tasks.map_index(41, i => {
      (holder, object) = if i < 40 { (bob, "codes") } else { (ann, "phone") }
      if i == 40 { wait(500ms) }
      began = Clock.monotonic()
      expect send_confirmation(holder, register, object).status() == 200
      Clock.monotonic() - began
    })

    expect times[40] < 1s
  })
}
