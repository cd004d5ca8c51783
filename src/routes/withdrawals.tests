import json
import tasks
import server/scenarios { TestClient, day, move_clock, power_loss, start }
import ../testing {
  add_confirmed_holder, add_entry, add_trustee, holdings_at, keep_in, promote, record_holder,
  refusal, send_confirmation, set_need, set_up_circle, set_up_example, set_up_office,
  set_up_trustee, whereabouts, with_server,
}

with scenarios

const bob_leaves = `{"entry":"bob","on":"2027-03-03"}`
const phone_returned = `{"entry":"phone","holder":"ann","on":"2027-03-02"}`

test "a withdrawal is checked when it's planned, and again whenever it's listed" {
  with_server(() => {
    (ann, _, register) = set_up_circle()
    planned = "{register}/withdrawals"
    expect ann.put("{planned}/bob", bob_leaves).json_at("stranded") == "[]"
    expect ann.put("{planned}/phone", phone_returned).json_at("stranded") == "[]"
    expect ann.get(planned).json_at("withdrawals.1")
      == `{"key":"bob","entry":"bob","on":"2027-03-03","is_overdue":false,"stranded":[`
        + `{"account":"email","cause":"other_withdrawals"},{"account":"vault","cause":"other_withdrawals"}]}`

    expect ann.delete("{planned}/phone").status() == 204
    expect ann.delete("{planned}/phone").status() == 404
    move_clock(day * 3)
    expect ann.get(planned).json_at("withdrawals")
      == `[{"key":"bob","entry":"bob","on":"2027-03-03","is_overdue":true,"stranded":[]}]`
  })
}

test "withdrawals are listed by their days, whatever query or body is sent" {
  with_server(() => {
    (ann, _, register) = set_up_trustee()
    planned = "{register}/withdrawals"
    expect ann.put("{planned}/a", `{"entry":"bob","on":"2027-06-01"}`).status() == 200
    expect ann.put("{planned}/z", `{"entry":"bob","on":"2027-05-01"}`).status() == 200
    expect planned_keys(ann, register) == ["z", "old-phone", "a"]

    listed = ann.get(planned).body
    expect ann.get("{planned}?lost=phone").body == listed
    expect ann.call("GET", planned, `{"lost":["phone"]}`).body == listed
  })
}

fn planned_keys(admin: TestClient, register: Str) -> List<Text> {
  listed = json.parse(admin.get("{register}/withdrawals").body)
  listed.at("withdrawals").items().map(each => each.at("key").text())
}

test "a withdrawal is of something recorded, and is dropped along with it" {
  with_server(() => {
    (ann, _, register) = set_up_circle()
    planned = "{register}/withdrawals"
    expect ann.put("{planned}/a", bob_leaves.replace("bob", "cyd")).status() == 400
    expect ann.put("{planned}/a", phone_returned.replace("ann", "bob")).status() == 400
    expect ann.put("{planned}/a", bob_leaves).status() == 200
    expect ann.put("{planned}/b", phone_returned).status() == 200

    expect ann.delete("{register}/objects/phone/holders/ann").status() == 204
    expect ann.delete("{register}/entries/bob").status() == 204
    add_entry(ann, register, "bob", "person", "Another Bob")
    expect ann.get(planned).json_at("withdrawals") == "[]"
  })
}

test "a safe withdrawal is carried out, and the person who leaves loses their seat" {
  with_server(() => {
    (ann, bob, register) = set_up_circle()
    expect ann.put("{register}/withdrawals/bob", bob_leaves).status() == 200
    expect ann.post("{register}/withdrawals/bob/completion", `{}`).status() == 204
    expect ann.post("{register}/withdrawals/bob/completion", `{}`).status() == 404
    expect bob.get("{register}/my/holdings").status() == 404
    expect ann.get("{register}/holdings").int_at("holdings.size") == 1
  })
}

test "a withdrawal that has become unsafe is refused until each stranded account is named" {
  with_server(() => {
    (ann, bob, register) = set_up_circle()
    expect ann.put("{register}/withdrawals/phone", phone_returned).json_at("stranded") == "[]"
    expect bob.delete("{register}/my/holdings/kit/confirmation").status() == 204

    completion = "{register}/withdrawals/phone/completion"
    refused = ann.post(completion, `{"accept_stranded":["email"]}`)
    expect refused.status() == 409 and refused.json_at("accounts") == `["vault"]`
    expect ann.get("{register}/recovery").json_at("stranded") == "[]"

    expect ann.post(completion, `{"accept_stranded":["email","vault"]}`).status() == 204
    expect ann.get("{register}/recovery").json_at("recoverable") == "[]"
    expect ann.get("{register}/recovery").int_at("stranded.size") == 2  // Both are still recorded.
    expect ann.get("{register}/entries").text_at("entries.2.key") == "phone"
  })
}

test "of two withdrawals at once that are only safe apart, one is refused" {
  with_server(() => {
    (ann, _, register) = set_up_circle()
    expect ann.put("{register}/withdrawals/0", bob_leaves).status() == 200
    expect ann.put("{register}/withdrawals/1", phone_returned).status() == 200
    statuses = simulate(
      only: [],
      () => tasks.map_index(
        2,
        i => ann.post("{register}/withdrawals/{i}/completion", `{}`).status(),
      ),
    )
    expect statuses.sorted() == [204, 409]
    expect ann.get("{register}/recovery").json_at("stranded") == "[]"
  })
}

test "the last administrator has to hand over before she leaves" {
  with_server(() => {
    (ann, bob, register) = set_up_circle()
    expect ann.put("{register}/withdrawals/ann", bob_leaves.replace("bob", "ann")).status() == 200
    completion = "{register}/withdrawals/ann/completion"
    expect refusal(ann.post(completion, `{}`)) == "409 last_administrator"
    expect promote(ann, register, "bob").status() == 204
    expect ann.post(completion, `{}`).status() == 204
    expect ann.get(register).status() == 404 and bob.get(register).status() == 200
  })
}

test "withdrawing a place strands what its contents opened, until one of them is confirmed again" {
  with_server(() => {
    (ann, register) = set_up_office()
    planned = "{register}/withdrawals/move"
    expect ann.put(planned, `{"entry":"office","on":"2027-03-01"}`).json_at("stranded")
      == `[{"account":"email","cause":"this_withdrawal"},{"account":"vault","cause":"this_withdrawal"}]`

    expect refusal(ann.post("{planned}/completion", `{}`)) == "409 would_strand"
    expect holdings_at(ann, "{register}/holdings")
      == ["phone with ann, confirmed", "number with ann, confirmed", "sheet with ann, confirmed"]

    expect ann.post("{planned}/completion", `{"accept_stranded":["email","vault"]}`).status() == 204
    expect whereabouts(ann, register) == ["sheet in safe"]
    expect holdings_at(ann, "{register}/holdings") == [
      "phone with ann, unconfirmed",
      "number with ann, confirmed",
      "sheet with ann, unconfirmed",
    ]

    expect send_confirmation(ann, register, "sheet").status() == 200
    if each(false, true) {
      power_loss()
      start([])
    }

    expect ann.get("{register}/recovery").json_at("recoverable") == `["email","vault"]`
    expect whereabouts(ann, register) == ["sheet in safe"]
  })
}

// README.md's example with no plans, and with two trustees. Bob holds a sheet, and a fob that's in
// the safe. Returns Ann, Bob, Cyd and the register's path.
fn set_up_handover() -> (TestClient, TestClient, TestClient, Text) {
  (ann, register) = set_up_example()
  expect ann.delete("{register}/withdrawals/old-phone").status() == 204
  (bob, cyd) = (add_trustee(ann, register, "bob"), add_trustee(ann, register, "cyd"))
  add_entry(ann, register, "sheet", "paper_code", "Code sheet")
  add_entry(ann, register, "fob", "device", "Fob")
  add_entry(ann, register, "safe", "place", "Safe")
  expect keep_in(ann, register, "fob", "safe").status() == 204
  for object in ["sheet", "fob"] { record_holder(ann, register, object, "bob") }

  (ann, bob, cyd, register)
}

// The body of a plan for the day on which a scene starts.
fn plan_for(entry: Str, holder: Str? = none, successor: Str? = none) -> Text {
  var body = json.object().put("entry", entry).put("on", "2027-03-01")
  if holder is some(person) { body = body.put("holder", person) }
  if successor is some(person) { body = body.put("successor", person) }
  body.finish()
}

const bobs_plan = `{"entry":"bob","successor":"cyd","on":"2027-03-01"}`

test "a plan shows its successor until it's put without one, and hands nothing over" {
  with_server(() => {
    (ann, _, cyd, register) = set_up_handover()
    planned = "{register}/withdrawals"
    shown = `{"key":"bob","entry":"bob","successor":"cyd","on":"2027-03-01",`
      + `"is_overdue":false,"stranded":[]}`
    reply = ann.put("{planned}/bob", bobs_plan)
    expect reply.status() == 200 and reply.body == shown
    expect ann.get(planned).json_at("withdrawals") == "[{shown}]"

    power_loss()
    start([])
    expect ann.get(planned).json_at("withdrawals") == "[{shown}]"
    expect cyd.get("{register}/my/holdings").json_at("holdings") == "[]"

    cleared = shown.replace(`"successor":"cyd",`, "")
    body = each(plan_for("bob"), bobs_plan.replace(`"cyd"`, "null"))
    expect ann.put("{planned}/bob", body).body == cleared
    expect ann.get(planned).json_at("withdrawals") == "[{cleared}]"
  })
}

test "a successor is another recorded person, who takes over from a person or a holder" {
  with_server(() => {
    (ann, _, _, register) = set_up_handover()
    planned = "{register}/withdrawals"
    expect ann.put("{planned}/bob", bobs_plan).status() == 200
    before = ann.get(planned).body
    for body in [
      plan_for("bob", successor: "bob"),
      plan_for("bob", successor: "sheet"),
      plan_for("bob", successor: "nobody"),
      plan_for("bob", successor: "Not a key"),
      plan_for("bob", successor: ""),
      plan_for("sheet", holder: "bob", successor: "bob"),
      plan_for("sheet", successor: "cyd"),
      plan_for("email", successor: "cyd"),
      plan_for("safe", successor: "cyd"),
    ] {
      for key in ["bob", "new"] {
        expect refusal(ann.put("{planned}/{key}", body)) == "400 bad_successor"
      }
    }

    expect ann.get(planned).body == before
  })
}

test "an unknown entry or holding is refused before a bad successor" {
  with_server(() => {
    (ann, _, _, register) = set_up_handover()
    for successor in ["nobody", "Not a key"] {
      for (entry, code) in [("phone", "unknown_holding"), ("nothing", "unknown_entry")] {
        refused = ann.put("{register}/withdrawals/new", plan_for(entry, "bob", successor))
        expect refusal(refused) == "400 {code}"
      }
    }
  })
}

test "a plan outlasts its successor, and doesn't pass to the next person with their key" {
  with_server(() => {
    (ann, _, _, register) = set_up_handover()
    planned = "{register}/withdrawals"
    expect ann.put("{planned}/bob", bobs_plan).status() == 200
    if each(false, true) {
      expect ann.delete("{register}/entries/cyd").status() == 204
    } else {
      expect ann.put("{planned}/cyd", plan_for("cyd", successor: "ann")).status() == 200
      expect ann.post("{planned}/cyd/completion", `{}`).status() == 204
    }

    left = `[{"key":"bob","entry":"bob","on":"2027-03-01","is_overdue":false,"stranded":[]}]`
    expect ann.get(planned).json_at("withdrawals") == left
    add_entry(ann, register, "cyd", "person", "Another Cyd")
    expect ann.get(planned).json_at("withdrawals") == left

    expect ann.post("{planned}/bob/completion", `{}`).status() == 204
    expect holdings_at(ann, "{register}/holdings") == ["phone with ann, confirmed"]
  })
}

// Plans a withdrawal, and carries it out with no account accepted as stranded.
fn withdraw_now(admin: TestClient, register: Str, body: Str) {
  expect admin.put("{register}/withdrawals/now", body).status() == 200
  expect admin.post("{register}/withdrawals/now/completion", `{}`).status() == 204
}

test "a person's holdings pass to their successor, and the objects stay in their places" {
  with_server(() => {
    (ann, bob, cyd, register) = set_up_handover()
    withdraw_now(ann, register, bobs_plan)
    if each(false, true) {
      power_loss()
      start([])
    }

    expect holdings_at(ann, "{register}/holdings")
      == ["phone with ann, confirmed", "sheet with cyd, unconfirmed", "fob with cyd, unconfirmed"]
    expect holdings_at(cyd, "{register}/my/holdings")
      == ["sheet with cyd, unconfirmed", "fob with cyd, unconfirmed"]
    expect whereabouts(ann, register) == ["fob in safe"]
    expect bob.get(register).status() == 404
  })
}

test "a holder hands over one object and keeps their seat, and other plans for that holding go" {
  with_server(() => {
    (ann, bob, _, register) = set_up_handover()
    planned = "{register}/withdrawals"
    expect ann.put("{planned}/rival", plan_for("sheet", "bob", "ann")).status() == 200
    kept = ann.put("{planned}/fob", plan_for("fob", "bob", "ann")).body
    withdraw_now(ann, register, plan_for("sheet", "bob", "cyd"))
    expect holdings_at(ann, "{register}/holdings")
      == ["phone with ann, confirmed", "fob with bob, unconfirmed", "sheet with cyd, unconfirmed"]
    expect holdings_at(bob, "{register}/my/holdings") == ["fob with bob, unconfirmed"]
    expect ann.get(planned).json_at("withdrawals") == "[{kept}]"
  })
}

test "a holding that the successor already has keeps its position and its confirmation" {
  with_server(() => {
    (ann, _, cyd, register) = set_up_handover()
    record_holder(ann, register, "fob", "cyd")
    until = send_confirmation(cyd, register, "fob").text_at("confirmed_until")
    withdraw_now(ann, register, bobs_plan)
    expect holdings_at(ann, "{register}/holdings")
      == ["phone with ann, confirmed", "fob with cyd, confirmed", "sheet with cyd, unconfirmed"]
    expect ann.get("{register}/holdings").text_at("holdings.1.confirmed_until") == until
  })
}

test "a successor gets neither a role nor a part in a combination" {
  with_server(() => {
    (ann, _, cyd, register) = set_up_handover()
    combinations = ann.get("{register}/entries").json_at("combinations")
    expect promote(ann, register, "bob").status() == 204
    set_need(ann, "{register}/accounts/email/combinations/branch", "bob")
    withdraw_now(ann, register, bobs_plan)
    expect cyd.get("/registers").text_at("registers.0.role") == "trustee"
    expect ann.get("{register}/entries").json_at("combinations") == combinations
  })
}

test "a successor needs no seat, and gets memorized things too" {
  with_server(() => {
    (ann, _, cyd, register) = set_up_handover()
    add_entry(ann, register, "pin", "memorized", "PIN")
    record_holder(ann, register, "pin", "bob")
    expect ann.put("{register}/withdrawals/bob", bobs_plan).status() == 200
    expect cyd.delete("{register}/my/seat").status() == 204
    expect ann.get("{register}/withdrawals").text_at("withdrawals.0.successor") == "cyd"

    withdraw_now(ann, register, bobs_plan)
    expect holdings_at(ann, "{register}/holdings") == [
      "phone with ann, confirmed",
      "sheet with cyd, unconfirmed",
      "fob with cyd, unconfirmed",
      "pin with cyd, unconfirmed",
    ]
  })
}

test "what's handed over opens nothing until the successor has confirmed it" {
  with_server(() => {
    (ann, _, cyd, register) = set_up_handover()
    planned = "{register}/withdrawals/phone"
    expect ann.put(planned, plan_for("phone", "ann", "cyd")).json_at("stranded")
      == `[{"account":"email","cause":"this_withdrawal"},{"account":"vault","cause":"this_withdrawal"}]`

    before = ann.get("{register}/holdings").body
    expect refusal(ann.post("{planned}/completion", `{}`)) == "409 would_strand"
    expect ann.get("{register}/holdings").body == before

    expect ann.post("{planned}/completion", `{"accept_stranded":["email","vault"]}`).status() == 204
    expect cyd.get("{register}/my/holdings").text_at("holdings.0.status") == "unconfirmed"
    expect ann.get("{register}/recovery").json_at("recoverable") == "[]"
    expect send_confirmation(cyd, register, "phone").status() == 200
    expect ann.get("{register}/recovery").json_at("recoverable") == `["email","vault"]`
  })
}

test "a handover strands nothing if the successor has confirmed the object beforehand" {
  with_server(() => {
    (ann, _, cyd, register) = set_up_handover()
    add_confirmed_holder(ann, register, "phone", cyd)
    withdraw_now(ann, register, plan_for("phone", "ann", "cyd"))
    expect ann.get("{register}/recovery").json_at("stranded") == "[]"
  })
}

test "deleting a person drops their planned handover, and hands nothing over" {
  with_server(() => {
    (ann, _, register) = set_up_trustee()
    add_entry(ann, register, "fob", "device", "Fob")
    record_holder(ann, register, "fob", "bob")
    handover = `{"entry":"bob","successor":"ann","on":"2027-05-01"}`
    expect ann.put("{register}/withdrawals/bob", handover).status() == 200

    expect ann.delete("{register}/entries/bob").status() == 204
    expect holdings_at(ann, "{register}/holdings") == ["phone with ann, confirmed"]
    expect planned_keys(ann, register) == ["old-phone"]
  })
}

test "a successor who's deleted during a handover is left with nothing" {
  with_server(() => {
    (ann, _, _, register) = set_up_handover()
    expect ann.put("{register}/withdrawals/bob", bobs_plan).status() == 200
    statuses = simulate(only: [], () => tasks.map_index(2, i => {
      if i == 0 { return ann.delete("{register}/entries/cyd").status() }
      ann.post("{register}/withdrawals/bob/completion", `{}`).status()
    }))

    expect statuses == [204, 204]
    expect holdings_at(ann, "{register}/holdings") == ["phone with ann, confirmed"]
  })
}
