import server/scenarios { kill, start }
import ../testing { sign_up, with_server }

with scenarios

test "an administrator makes, renames and deletes a register" {
  with_server(() => {
    ann = sign_up("ann")
    id = ann.post("/registers", `{"name":"Food bank","administrator":{"key":"ann","name":"Ann"}}`)
      .text_at("id")
    expect ann.put("/registers/{id}", `{"name":"Pantry","confirmation_days":0}`).status() == 400
    expect ann.put("/registers/{id}", `{"name":"Pantry","confirmation_days":30}`).status() == 200

    kill()
    start([])
    expect ann.get("/registers/{id}").int_at("confirmation_days") == 30
    expect ann.get("/registers").json_at("registers")
      == `[{"id":"` + id + `","name":"Pantry","person":"ann","role":"administrator"}]`
    expect sign_up("bo").get("/registers/{id}").status() == 404

    expect ann.delete("/registers/{id}").status() == 204
    expect ann.get("/registers/{id}").status() == 404
  })
}
