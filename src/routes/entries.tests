import server/scenarios
import ../testing { found_register, sign_up, with_server }

with scenarios

test "an administrator records entries and combinations, and removes them" {
  with_server(() => {
    ann = sign_up("ann")
    register = found_register(ann)
    usual = "{register}/accounts/email/combinations/usual"
    expect ann.put("{register}/entries/email", `{"kind":"account","name":"Email"}`).status() == 204
    expect ann.put(usual, `{"needs":["ann","ann"],"note":"Call support"}`).status() == 204

    listed = ann.get("{register}/entries")
    expect listed.json_at("entries")
      == `[{"key":"ann","kind":"person","name":"ann"},`
        + `{"key":"email","kind":"account","name":"Email"}]`
    expect listed.json_at("combinations")
      == `[{"account":"email","key":"usual","needs":["ann"],"note":"Call support"}]`

    expect ann.delete(usual).status() == 204 and ann.delete(usual).status() == 404
    expect ann.delete("{register}/entries/email").status() == 204
    expect ann.delete("{register}/entries/email").status() == 404
    expect ann.delete("{register}/entries/ann").text_at("error") == "last_administrator"
  })
}

test "there's no field for a secret, and no account opens with nothing" {
  with_server(() => {
    ann = sign_up("ann")
    register = found_register(ann)
    email = "{register}/entries/email"
    expect ann.put(email, `{"kind":"account","name":"Email","password":"hunter2"}`).status() == 400
    expect ann.put(email, `{"kind":"account","name":"Email"}`).status() == 204
    expect ann.put("{register}/accounts/email/combinations/a", `{"needs":[]}`).status() == 400
  })
}
