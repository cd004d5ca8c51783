import server/scenarios { checkpoint, count_writes_containing, kill, start }
import ../testing {
  delete_register, new_register, password_of, refusal, set_up_circle, set_up_example, sign_up,
  with_server,
}

with scenarios

test "an administrator makes, renames and deletes a register" {
  with_server(() => {
    ann = sign_up("ann")
    id = ann.post("/registers", new_register).text_at("id")
    expect ann.put("/registers/{id}", `{"name":"Pantry","confirmation_days":0}`).status() == 400
    expect ann.put("/registers/{id}", `{"name":"Pantry","confirmation_days":30}`).status() == 200

    kill()
    start([])
    expect ann.get("/registers/{id}").int_at("confirmation_days") == 30
    expect ann.get("/registers").json_at("registers")
      == `[{"id":"` + id + `","name":"Pantry","person":"ann","role":"administrator"}]`
    expect sign_up("bob").get("/registers/{id}").status() == 404

    expect delete_register(ann, "/registers/{id}").status() == 204
    expect ann.get("/registers/{id}").status() == 404
  })
}

test "repeating a request shows nothing of a register that has been deleted" {
  with_server(() => {
    (ann, _, register) = set_up_circle()
    plan = ann.with_header("idempotency-key", "k")
      .new_request("PUT", "{register}/withdrawals/a", `{"entry":"phone","on":"2027-06-01"}`)
    expect plan.send().contains("vault")
    expect delete_register(ann, register).status() == 204
    expect not plan.send().contains("vault")
  })
}

test "deleting a register takes the caller's password, which isn't saved or logged" {
  with_server(() => {
    since = checkpoint()
    (ann, register) = set_up_example()
    plan = ann.get("{register}/recovery").body
    for body in ["", `{}`, `{"password":"a guess"}`, `{"password":""}`, `{"password":true}`] {
      expect refusal(ann.call("DELETE", register, body)) == "403 bad_password"
      expect ann.get("{register}/recovery").body == plan
    }

    expect delete_register(ann, register).status() == 204
    expect ann.get(register).status() == 404
    expect count_writes_containing(password_of("ann")) == 0
    expect not since.was_logged(password_of("ann"))
  })
}
