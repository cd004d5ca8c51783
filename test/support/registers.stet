// Makes the registers that several scripts use.
import json { Json }
import web
import ./client { change_password, check_count, send }

// A full register has these, which make 500 entries and 1,000 holdings.
const people = 25
const objects = 40
pub const accounts = 435

data Made is Json { id: Text }

// A key of the greatest length.
pub fn key(prefix: Str, number: Int) -> Text { prefix + number.zero_pad(40 - prefix.size) }

// Returns its id.
pub fn add_register(api: web.Client) -> Text {
  founder = json.object().put("key", key("person", 0)).put("name", "Ann")
  api.post_json<Made>(
    "/registers",
    json.object().put("name", "Food bank").object("administrator", founder).finish(),
  ).id
}

// Records this many entries of each kind, with names of the greatest length. Each one's key is
// `key(kind, number)`, counting from 0.
pub fn add_entries(api: web.Client, id: Str, counts: [(Str, Int)]) {
  for (kind, count) in counts {
    entry = json.object().put("kind", kind).put("name", "🔑".repeat(100)).finish()
    for i in 0..count {
      send(api, "PUT", "/registers/{id}/entries/{key(kind, i)}", entry)
    }
  }
}

// Adds a register that's at every limit, and returns its id.
pub fn add_full_register(api: web.Client) -> Text {
  id = add_register(api)
  add_entries(api, id, [("person", people), ("device", objects), ("account", accounts)])
  for i in 0..objects {
    object = key("device", i)
    for holder in 0..people {
      send(api, "PUT", "/registers/{id}/objects/{object}/holders/{key("person", holder)}", "")
    }

    send(api, "POST", "/registers/{id}/my/holdings/{object}/confirmation", "")
  }

  // The accounts are one chain, which is recorded from its far end. Each needs the ten before it,
  // or devices where there are fewer. Each has a second or third combination that needs those after
  // it, which makes one great circle.
  for i in 0..1_000 {
    at = accounts - 1 - i % accounts
    needs = List.filled_by(10, step => {
      if i >= accounts { return key("account", min(at + step + 1, accounts - 1)) }
      if step < at { key("account", at - step - 1) } else { key("device", step) }
    })

    body = json.object().put("needs", needs).put("note", "🔑".repeat(200)).finish()
    send(
      api,
      "PUT",
      "/registers/{id}/accounts/{key("account", at)}/combinations/{key("c", i)}",
      body,
    )
  }

  for i in 0..100 {
    body =
      json.object().put("entry", key("account", accounts - 1 - i)).put("on", "2027-01-01").finish()
    send(api, "PUT", "/registers/{id}/withdrawals/{key("w", i)}", body)
  }

  id
}

// Fails unless a new password ends the invitations that Ann sends in each of these full registers.
pub fn check_new_password(take api: web.Client, ids: [Text]) {
  for id in ids {
    for i in 1..people {
      send(api, "POST", "/registers/{id}/seats/{key("person", i)}/invitation", "")
    }
  }

  change_password(edit api)
  for id in ids { check_count(api, "/registers/{id}/seats", "invitations", 0) }
}
