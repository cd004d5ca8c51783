// Scenes about the whole server: who may send what, and what survives a failure.
import json
import server/access_test { Customer }
import server/request_search
import server/scenarios { TestClient, anonymous, as_user, fill_in_path, kill, served_routes, start }
import server/two_worlds
import ./testing {
  add_confirmed_holder, add_entry, add_trustee, delete_register, found_register, invite, keep_in,
  log_in, new_register, promote, record_holder, renewed, send_confirmation, sign_up, with_server,
}

test "a register is made once for each idempotency key, even across a crash" with scenarios {
  with_server(() => {
    ann = sign_up("ann").with_header("idempotency-key", "k")
    first = ann.post("/registers", new_register)
    expect first.status() == 201 and first.int_at("confirmation_days") == 180

    kill()
    start([])
    expect ann.post("/registers", new_register).text_at("id") == first.text_at("id")
  })
}

test "no route lets a token alone make an administrator or delete a register" with scenarios {
  set_time_limit(5m)
  with_server(() => {
    phone = sign_up("ann")
    register = found_register(phone)
    (seated, invited) = (add_trustee(phone, register, "bob"), sign_up("cyd"))
    bodies: List<Text> = [
      "",
      `{"role":"administrator"}`,
      `{"role":"administrator","password":"bob password"}`,
      `{"password":"bob password"}`,
      invite(phone, register, "cyd"),
    ]

    (method, pattern) = each(served_routes().filter(route => route.0 != "GET"))
    for path in fill_in_path(pattern.replace("/registers/:id", register), ["ann", "bob"]) {
      for body in bodies {
        for thief in [phone, seated, invited] { _ = thief.call(method, path, body) }
      }
    }

    listed = json.parse(log_in("ann").get("{register}/seats").json_at("seats"))
    for seat in listed.root().items() {
      expect (seat.at("role").text() == "administrator") == (seat.at("login").text() == "ann")
    }
  })
}

// Creates one organization. The next three tests find each route by themselves. If one of them
// can't make a request work, send that route one here.
fn set_up_customer(name: Str) -> Customer {
  admin = renewed(sign_up(name))
  register = found_register(admin)
  (trustee, deputy) =
    (add_trustee(admin, register, "{name}-trustee"), add_trustee(admin, register, "{name}-deputy"))
  for each in [trustee, deputy] { expect promote(admin, register, each.name).status() == 204 }
  _ = admin.put("{register}/seats/{trustee.name}/role", `{"role":"trustee"}`)
  _ = invite(admin, register, "{name}-invited")
  for kind in ["account", "device", "paper_code", "memorized", "place"] {
    add_entry(admin, register, kind.replace("_", "-"), kind, "{name}'s {kind}")
  }

  _ = admin.put("{register}/accounts/account/combinations/usual", `{"needs":["device"]}`)
  _ = admin.put("{register}/places/place/combinations/dial", `{"needs":["` + name + `"]}`)
  _ = keep_in(admin, register, "device", "place")
  add_entry(admin, register, "{name}-vault", "account", "Vault")
  _ = admin.put(
    "{register}/accounts/{name}-vault/combinations/own",
    `{"needs":["` + name + `-vault"]}`,
  )
  for holder in [admin, trustee, deputy] { add_confirmed_holder(admin, register, "device", holder) }

  record_holder(admin, register, "memorized", name)
  _ = admin.delete("{register}/objects/memorized/holders/{name}")
  for path in ["accounts/account/combinations/spare", "places/place/combinations/spare"] {
    _ = admin.put("{register}/{path}", `{"needs":["memorized"]}`)
    _ = admin.delete("{register}/{path}")
  }

  retirement = json.object().put("entry", "{name}-vault").put("on", "2027-06-01").finish()
  _ = admin.put("{register}/withdrawals/retirement", retirement)
  handover =
    json.object().put("entry", "device").put("holder", name).put("on", "2027-06-01").finish()
  _ = admin.put("{register}/withdrawals/handover", handover)
  succession = json.object().put("entry", "{name}-invited").put("successor", name)
  _ = admin.put("{register}/withdrawals/succession", succession.put("on", "2027-06-01").finish())
  _ = admin.put("{register}/withdrawals/shredding", `{"entry":"paper-code","on":"2027-06-01"}`)
  accepted = json.object().put("accept_stranded", ["{name}-vault"]).finish()
  _ = admin.post("{register}/withdrawals/shredding/completion", accepted)
  expect delete_register(admin, found_register(admin)).status() == 204
  spare = log_in(name)
  Customer {
    people: [admin, trustee],
    refused: [(trustee, "GET POST PUT DELETE /registers/:id/* except /registers/:id/my/*")],
    leavers: [
      (spare, spare.new_request("POST", "/logout", "")),
      (deputy, admin.new_request("DELETE", "{register}/seats/{deputy.name}", "")),
    ],
  }
}

test "each route keeps organizations apart" with scenarios {
  set_time_limit(5m)

  // An invitation's code is meant to work for whoever was handed it.
  access_test.run(with_server, set_up_customer, [:shared_input("POST /invitations/accept", "code")])
}

// This sends thousands of generated requests, and fails if one breaks a rule in state.stet, causes
// a panic or gets a 500.
test "no sequence of requests breaks a rule" (seed: request_search.Seed) with scenarios {
  set_time_limit(5m)
  request_search.run(with_server, seed, set_up_customer)
}

// This runs in two worlds, and Ann makes her register in only one. Then Bob and a guest try every
// route, and the test fails if they're sent anything different.
test "nobody else can tell that Ann has a register" with scenarios {
  set_time_limit(5m)
  two_worlds.run(with_server, worlds => {
    // Every word in this scene is tried in every input of every route, so keep it small.
    (ann, bob) = (sign_up("ann"), renewed(sign_up("bob")))
    own = found_register(bob)
    try_keyed_writes(bob, own, "phone")
    _ = bob.delete("{own}/my/seat")
    _ = bob.delete("/me")
    _ = delete_register(bob, found_register(bob))
    _ = worlds.secretly(
      owner: ann,
      outsiders: [bob, anonymous()],
      () => ann.post("/registers", new_register),
    )
  })
}

test "a trustee can't tell that there's a device which they don't hold" with scenarios {
  set_time_limit(5m)
  two_worlds.run(with_server, worlds => {
    ann = sign_up("ann")
    register = found_register(ann)
    bob = renewed(add_trustee(ann, register, "bob"))
    _ = worlds.secretly(
      owner: ann,
      outsiders: [bob],
      () => ann.put("{register}/entries/phone", `{"kind":"device","name":"Phone"}`),
    )
    try_keyed_writes(bob, register, "phone")
    _ = delete_register(bob, register)
  })
}

test "a trustee can't tell who else holds their object, where, what it opens or what's planned"
    with scenarios {
  set_time_limit(5m)
  two_worlds.run(with_server, worlds => {
    ann = sign_up("ann")
    register = found_register(ann)
    bob = renewed(add_trustee(ann, register, "bob"))
    add_entry(ann, register, "kit", "paper_code", "kit")
    add_confirmed_holder(ann, register, "kit", bob)

    _ = worlds.secretly(owner: ann, outsiders: [bob], () => {
      add_confirmed_holder(ann, register, "kit", ann)
      for (key, withdrawal) in [
        ("kit", `{"entry":"kit","on":"2027-03-02"}`),
        ("bob", `{"entry":"bob","on":"2027-03-02"}`),
        ("handover", `{"entry":"kit","holder":"bob","on":"2027-03-02"}`),
        ("ann", `{"entry":"ann","successor":"bob","on":"2027-03-02"}`),
      ] {
        expect ann.put("{register}/withdrawals/{key}", withdrawal).status() == 200
      }

      add_entry(ann, register, "safe", "place", "safe")
      expect keep_in(ann, register, "kit", "safe").status() == 204
      add_entry(ann, register, "vault", "account", "vault")
      ann.put("{register}/accounts/vault/combinations/kit", `{"needs":["kit","bob"]}`)
    })

    _ = bob.get("{register}/my/holdings")
    try_keyed_writes(bob, register, "kit")
  })
}

// The two-worlds tests can't make up these requests by themselves.
fn try_keyed_writes(outsider: TestClient, register: Str, key: Str) {
  _ = outsider.delete("{register}/entries/{key}")
  _ = keep_in(outsider, register, key, key)
  _ = outsider.delete("{register}/entries/{key}/place")
  _ = outsider.delete("{register}/seats/{key}")
  _ = outsider.post("{register}/seats/{key}/invitation", "")
  _ = send_confirmation(outsider, register, key)
  _ = outsider.delete("{register}/my/holdings/{key}/confirmation")
  _ = outsider.post("{register}/withdrawals/{key}/completion", `{}`)
}
