import tasks
import server/scenarios
import ../testing {
  add_confirmed_holder, add_entry, add_trustee, found_register, holdings_at, keep_in, refusal,
  set_up_example, set_up_office, set_up_trustee, sign_up, whereabouts, with_server,
}

with scenarios

test "an administrator records entries and combinations, and removes them" {
  with_server(() => {
    ann = sign_up("ann")
    register = found_register(ann)
    usual = "{register}/accounts/email/combinations/usual"
    expect ann.put("{register}/entries/email", `{"kind":"account","name":"Email"}`).status() == 204
    expect ann.put(usual, `{"needs":["ann","ann"],"note":"Call support"}`).status() == 204

    listed = ann.get("{register}/entries")
    expect listed.json_at("entries")
      == `[{"key":"ann","kind":"person","name":"Ann"},`
        + `{"key":"email","kind":"account","name":"Email"}]`
    expect listed.json_at("combinations")
      == `[{"account":"email","key":"usual","needs":["ann"],"note":"Call support"}]`

    expect ann.delete(usual).status() == 204 and ann.delete(usual).status() == 404
    expect ann.delete("{register}/entries/email").status() == 204
    expect ann.delete("{register}/entries/email").status() == 404
    expect refusal(ann.delete("{register}/entries/ann")) == "409 last_administrator"
  })
}

test "there's no field for a secret, and no account opens with nothing" {
  with_server(() => {
    ann = sign_up("ann")
    register = found_register(ann)
    email = "{register}/entries/email"
    expect ann.put(email, `{"kind":"account","name":"Email","password":"hunter2"}`).status() == 400
    expect ann.put(email, `{"kind":"account","name":"Email"}`).status() == 204
    expect ann.put("{register}/accounts/email/combinations/a", `{"needs":[]}`).status() == 400
  })
}

test "a place has combinations as an account does, under its own path" {
  with_server(() => {
    (ann, register) = set_up_example()
    add_entry(ann, register, "office", "place", "Office")
    (door, by_ann) = ("{register}/places/office/combinations/door", `{"needs":["ann"]}`)
    expect ann.put(door, `{"needs":["ann"],"note":"Use the side door"}`).status() == 204
    listed = ann.get("{register}/entries")
    expect listed.json_at("entries.4") == `{"key":"office","kind":"place","name":"Office"}`
    expect listed.json_at("combinations.3")
      == `{"place":"office","key":"door","needs":["ann"],"note":"Use the side door"}`

    for path in [
      "accounts/office/combinations/door", "places/email/combinations/sms",
      "places/shed/combinations/door",
    ] {
      expect ann.put("{register}/{path}", by_ann).status() == 404
      expect ann.delete("{register}/{path}").status() == 404
    }

    expect ann.get("{register}/entries").body == listed.body
    expect ann.delete(door).status() == 204 and ann.delete(door).status() == 404
  })
}

test "each refusal of a combination's path has its own words" {
  with_server(() => {
    (ann, _, register) = set_up_trustee()
    add_entry(ann, register, "office", "place", "Office")
    body = `{"needs":["nobody"]}`
    for (kind, other, key) in [("account", "office", "door"), ("place", "email", "sms")] {
      path = "{register}/{kind}s/{other}/combinations/{key}"
      malformed = "{register}/{kind}s/No_Key/combinations/{key}"
      replies = [
        ann.put(path, body),
        ann.delete(path),
        ann.put(malformed, body),
        ann.delete(malformed),
      ]
      for reply in replies { expect refusal(reply) == "404 not_found" }
      expect replies.map(reply => reply.text_at("message")) == [
        "There's no such {kind}.",
        "it wasn't found",
        "{kind}: it wasn't found",
        "{kind}: it wasn't found",
      ]
    }
  })
}

test "nobody holds a place, and no combination needs one" {
  with_server(() => {
    (ann, register) = set_up_example()
    add_entry(ann, register, "office", "place", "Office")
    listed = ann.get("{register}/entries").body
    expect ann.put("{register}/objects/office/holders/ann", "").status() == 404
    for path in ["accounts/email", "places/office"] {
      reply = ann.put("{register}/{path}/combinations/visit", `{"needs":["ann","office"]}`)
      expect refusal(reply) == "400 unknown_entry"
    }

    expect ann.get("{register}/entries").body == listed
  })
}

test "a thing has one place, which outlasts renaming, and moving it keeps its confirmations" {
  with_server(() => {
    (ann, register) = set_up_office()
    add_entry(ann, register, "sheet", "paper_code", "Sheet")
    add_entry(ann, register, "safe", "place", "Strongbox")
    expect whereabouts(ann, register) == ["phone in office", "sheet in safe", "safe in office"]

    holdings = ann.get("{register}/holdings").body
    expect keep_in(ann, register, "phone", "safe").status() == 204
    for _ in 0..2 {
      expect ann.delete("{register}/entries/sheet/place").status() == 204
    }

    expect whereabouts(ann, register) == ["phone in safe", "safe in office"]
    expect ann.get("{register}/holdings").body == holdings
  })
}

test "a new entry doesn't get the place or the contents of a deleted one with its key" {
  with_server(() => {
    (ann, register) = set_up_office()
    expect ann.delete("{register}/entries/safe").status() == 204
    add_entry(ann, register, "safe", "place", "New safe")
    expect whereabouts(ann, register) == ["phone in office"]
  })
}

test "nothing is put inside itself, or is or has a place if it's of the wrong kind" {
  with_server(() => {
    (ann, register) = set_up_office()
    add_entry(ann, register, "box", "place", "Box")
    expect keep_in(ann, register, "box", "safe").status() == 204
    before = ["entries", "holdings"].map(list => ann.get("{register}/{list}").body)
    for (thing, place) in [("office", "safe"), ("safe", "safe"), ("office", "box")] {
      expect refusal(keep_in(ann, register, thing, place)) == "409 inside_itself"
    }

    for thing in ["number", "ann", "email", "unknown"] {
      for place in ["safe", "vault"] { expect keep_in(ann, register, thing, place).status() == 404 }
      expect ann.delete("{register}/entries/{thing}/place").status() == 404
    }

    for reply in [
      keep_in(ann, register, "sheet", "vault"),
      keep_in(ann, register, "sheet", "sheet"),
      keep_in(ann, register, "sheet", "unknown"),
      ann.put("{register}/accounts/email/combinations/visit", `{"needs":["office"]}`),
    ] {
      expect refusal(reply) == "400 unknown_entry"
    }

    expect ["entries", "holdings"].map(list => ann.get("{register}/{list}").body) == before
  })
}

test "of two places that are put in each other at once, one is refused" {
  with_server(() => {
    (ann, register) = set_up_example()
    keys = ["box", "bag"]
    for key in keys { add_entry(ann, register, key, "place", key) }
    statuses = simulate(
      only: [],
      () => tasks.map_index(2, i => keep_in(ann, register, keys[i], keys[1 - i]).status()),
    )
    expect statuses.sorted() == [204, 409] and whereabouts(ann, register).size == 1
  })
}

test "a trustee can neither see nor change where their object is kept" {
  with_server(() => {
    (ann, register) = set_up_office()
    bob = add_trustee(ann, register, "bob")
    add_confirmed_holder(ann, register, "sheet", bob)
    for reply in [
      keep_in(bob, register, "sheet", "office"),
      bob.delete("{register}/entries/sheet/place"),
      bob.put("{register}/places/safe/combinations/dial", `{"needs":["bob"]}`),
      bob.delete("{register}/places/safe/combinations/dial"),
    ] {
      expect reply.status() == 403
    }

    own = bob.get("{register}/my/holdings").body
    expect keep_in(ann, register, "sheet", "office").status() == 204
    expect bob.get("{register}/my/holdings").body == own
    expect ann.delete("{register}/entries/sheet/place").status() == 204
    expect bob.get("{register}/my/holdings").body == own
  })
}

test "deleting a place ends the confirmations of all that's inside it, and no others" {
  with_server(() => {
    (ann, register) = set_up_office()
    bob = add_trustee(ann, register, "bob")
    add_confirmed_holder(ann, register, "sheet", bob)
    (place, left, phone) =
      each(("office", "sheet in safe", "unconfirmed"), ("safe", "phone in office", "confirmed"))
    expect ann.delete("{register}/entries/{place}").status() == 204

    expect whereabouts(ann, register) == [left]
    expect holdings_at(ann, "{register}/holdings") == [
      "phone with ann, {phone}",
      "number with ann, confirmed",
      "sheet with ann, unconfirmed",
      "sheet with bob, unconfirmed",
    ]
  })
}
