import server/scenarios { day, move_clock }
import ../testing { set_up_circle, with_server }

with scenarios

test "a trustee who closes their login loses their seat and their confirmations" {
  with_server(() => {
    (ann, bo, register) = set_up_circle()
    move_clock(day)
    expect bo.delete("/me").status() == 403
    expect bo.call("DELETE", "/me", `{"password":"bo password"}`).status() == 204

    expect bo.get("/registers").status() == 401
    expect ann.get("{register}/seats").int_at("seats.size") == 1
    expect ann.get("{register}/holdings").text_at("holdings.1.status") == "unconfirmed"
  })
}

test "the last administrator can't close her login while the register exists" {
  with_server(() => {
    (ann, _, register) = set_up_circle()
    expect ann.delete("/me").text_at("error") == "last_administrator"
    expect ann.delete(register).status() == 204
    expect ann.delete("/me").status() == 204
  })
}
