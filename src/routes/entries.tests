import server/scenarios
import ../testing { add_entry, found_register, set_up_example, sign_up, with_server }

with scenarios

test "an administrator records entries and combinations, and removes them" {
  with_server(() => {
    ann = sign_up("ann")
    register = found_register(ann)
    usual = "{register}/accounts/email/combinations/usual"
    expect ann.put("{register}/entries/email", `{"kind":"account","name":"Email"}`).status() == 204
    expect ann.put(usual, `{"needs":["ann","ann"],"note":"Call support"}`).status() == 204

    listed = ann.get("{register}/entries")
    expect listed.json_at("entries")
      == `[{"key":"ann","kind":"person","name":"ann"},`
        + `{"key":"email","kind":"account","name":"Email"}]`
    expect listed.json_at("combinations")
      == `[{"account":"email","key":"usual","needs":["ann"],"note":"Call support"}]`

    expect ann.delete(usual).status() == 204 and ann.delete(usual).status() == 404
    expect ann.delete("{register}/entries/email").status() == 204
    expect ann.delete("{register}/entries/email").status() == 404
    expect ann.delete("{register}/entries/ann").text_at("error") == "last_administrator"
  })
}

test "there's no field for a secret, and no account opens with nothing" {
  with_server(() => {
    ann = sign_up("ann")
    register = found_register(ann)
    email = "{register}/entries/email"
    expect ann.put(email, `{"kind":"account","name":"Email","password":"hunter2"}`).status() == 400
    expect ann.put(email, `{"kind":"account","name":"Email"}`).status() == 204
    expect ann.put("{register}/accounts/email/combinations/a", `{"needs":[]}`).status() == 400
  })
}

test "a place has combinations as an account does, under its own path" {
  with_server(() => {
    (ann, register) = set_up_example()
    add_entry(ann, register, "office", "place", "Office")
    (door, by_ann) = ("{register}/places/office/combinations/door", `{"needs":["ann"]}`)
    expect ann.put(door, `{"needs":["ann"],"note":"Use the side door"}`).status() == 204
    listed = ann.get("{register}/entries")
    expect listed.json_at("entries.4") == `{"key":"office","kind":"place","name":"Office"}`
    expect listed.json_at("combinations.3")
      == `{"place":"office","key":"door","needs":["ann"],"note":"Use the side door"}`

    for path in [
      "accounts/office/combinations/door", "places/email/combinations/sms",
      "places/shed/combinations/door",
    ] {
      expect ann.put("{register}/{path}", by_ann).status() == 404
      expect ann.delete("{register}/{path}").status() == 404
    }

    expect ann.get("{register}/entries").body == listed.body
    expect ann.delete(door).status() == 204 and ann.delete(door).status() == 404
  })
}

test "nobody holds a place, and no combination needs one" {
  with_server(() => {
    (ann, register) = set_up_example()
    add_entry(ann, register, "office", "place", "Office")
    listed = ann.get("{register}/entries").body
    expect ann.put("{register}/objects/office/holders/ann", "").status() == 404
    for path in ["accounts/email", "places/office"] {
      reply = ann.put("{register}/{path}/combinations/visit", `{"needs":["ann","office"]}`)
      expect reply.status() == 400 and reply.text_at("error") == "unknown_entry"
    }

    expect ann.get("{register}/entries").body == listed
  })
}
