import tasks
import server/scenarios { day, move_clock }
import ../testing { found_register, invite, set_up_circle, sign_up, with_server }

with scenarios

test "a trustee who closes their login loses their seat and their confirmations" {
  with_server(() => {
    (ann, bo, register) = set_up_circle()
    move_clock(day)
    expect bo.delete("/me").status() == 403
    expect bo.call("DELETE", "/me", `{"password":"bo password"}`).status() == 204

    expect bo.get("/registers").status() == 401
    expect ann.get("{register}/seats").int_at("seats.size") == 1
    expect ann.get("{register}/holdings").text_at("holdings.1.status") == "unconfirmed"
  })
}

test "closing a login gives up its seats in every register, or in none" {
  with_server(() => {
    (ann, bo, first) = set_up_circle()
    (own, last) = (found_register(bo), found_register(ann))
    expect bo.post("/invitations/accept", invite(ann, last, "bo")).status() == 200

    expect bo.delete("/me").text_at("error") == "last_administrator"
    expect bo.get("/registers").int_at("registers.size") == 3
    expect bo.get("{first}/my/holdings").text_at("holdings.0.status") == "confirmed"

    expect bo.delete(own).status() == 204 and bo.delete("/me").status() == 204
    for register in [first, last] { expect ann.get("{register}/seats").int_at("seats.size") == 1 }
  })
}

test "the last administrator can't close her login while the register exists" {
  with_server(() => {
    (ann, _, register) = set_up_circle()
    expect ann.delete("/me").text_at("error") == "last_administrator"
    expect ann.delete(register).status() == 204
    expect ann.delete("/me").status() == 204
  })
}

test "a login that's closed while it accepts an invitation is left with no seat" {
  with_server(() => {
    (ann, bo) = (sign_up("ann"), sign_up("bo"))
    register = found_register(ann)
    code = invite(ann, register, "bo")
    replies = simulate(only: [], () => tasks.map_index(2, i => {
      if i == 0 { bo.delete("/me") } else { bo.post("/invitations/accept", code) }
    }))

    expect replies[0].status() == 204
    expect ann.get("{register}/seats").int_at("seats.size") == 1
  })
}
