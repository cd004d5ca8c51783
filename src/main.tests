// Scenes about the whole server: who may send what, and what survives a failure.
import json
import server/access_test { Customer }
import server/request_search
import server/scenarios { anonymous, kill, start }
import server/two_worlds
import ./testing { found_register, log_in, sign_up, with_server }

const new_register = `{"name":"Food bank","administrator":{"key":"ann","name":"Ann"}}`

test "a register is made once for each idempotency key, even across a crash" with scenarios {
  with_server(() => {
    ann = sign_up("ann").with_header("idempotency-key", "k")
    first = ann.post("/registers", new_register)
    expect first.status() == 201 and first.int_at("confirmation_days") == 180

    kill()
    start([])
    expect ann.post("/registers", new_register).text_at("id") == first.text_at("id")
  })
}

// Creates one organization. The next three tests find each route by themselves. If one of them
// can't make a request work, send that route one here.
fn set_up_customer(name: Str) -> Customer {
  (owner, spare) = (sign_up(name), log_in(name))
  register = found_register(owner)
  _ = owner.put(
    "{register}/entries/email",
    json.object().put("kind", "account").put("name", "{name}'s email").finish(),
  )
  _ = owner.put(
    "{register}/accounts/email/combinations/usual",
    json.object().put("needs", [name]).finish(),
  )
  Customer { people: [owner], leavers: [(spare, spare.new_request("POST", "/logout", ""))] }
}

test "each route keeps organizations apart" with scenarios {
  set_time_limit(5m)
  access_test.run(with_server, set_up_customer)
}

// This sends thousands of generated requests, and fails if one breaks a rule in state.stet, causes
// a panic or gets a 500.
test "no sequence of requests breaks a rule" (seed: request_search.Seed) with scenarios {
  request_search.run(with_server, seed, set_up_customer)
}

// This runs in two worlds, and Ann makes her register in only one. Then Bo and a guest try every
// route, and the test fails if they're sent anything different.
test "nobody else can tell that Ann has a register" with scenarios {
  two_worlds.run(with_server, worlds => {
    (ann, bo) = (sign_up("ann"), set_up_customer("bo").people[0])
    _ = worlds.secretly(
      owner: ann,
      outsiders: [bo, anonymous()],
      () => ann.post("/registers", new_register),
    )
  })
}
