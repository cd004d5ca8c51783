// Helpers for the scenes, which run the real server on a simulated network, disk and clock. They
// all have one cast: Ann administers the register, and Bob and Cyd are its trustees.
import json
import server/scenarios { Reply, TestClient, anonymous, as_user }
import ./main

pub fn with_server(scene: fn()) { scenarios.run(main.main, scene) }

// What a register calls the person with this key. Anyone outside the cast is called by their key,
// since that's the text by which the access test recognizes a leak.
table name_of(person: Str) -> Text {
  "ann" => "Ann"
  "bob" => "Bob"
  "cyd" => "Cyd"
  else  => person
}

// Each member has their own, so that a scene can tell whose password was accepted.
pub fn password_of(name: Str) -> Text { "{name} password" }

// Here and below, a member's own password is sent unless another is given.
fn password_body(name: Str, password: Text?) -> json.Writer {
  json.object().put("password", password else password_of(name))
}

pub fn send_join(name: Str, password: Text? = none) -> Reply {
  anonymous().post("/join", password_body(name, password).put("name", name).finish())
}

pub fn send_login(name: Str, password: Text? = none) -> Reply {
  anonymous().post("/login", password_body(name, password).put("name", name).finish())
}

pub fn sign_up(name: Str) -> TestClient { as_user(name).with_login(send_join(name)) }

pub fn log_in(name: Str) -> TestClient { as_user(name).with_login(send_login(name)) }

pub const new_password = "another long one"

pub fn send_change(client: TestClient, from: Text? = none, to: Str = new_password) -> Reply {
  client.post("/me/password", password_body(client.name, from).put("new_password", to).finish())
}

// Gives a member the same password again, and returns a client with their new token.
pub fn renewed(client: TestClient) -> TestClient {
  as_user(client.name).with_login(send_change(client, to: password_of(client.name)))
}

// The body that makes README.md's register.
pub const new_register = `{"name":"Food bank","administrator":{"key":"ann","name":"Ann"}}`

// Makes a register whose first person is the client, and returns its path.
pub fn found_register(client: TestClient) -> Text {
  founder = json.object().put("key", client.name).put("name", name_of(client.name))
  body = json.object().put("name", "{client.name}'s food bank").object("administrator", founder)
  "/registers/" + client.post("/registers", body.finish()).text_at("id")
}

pub fn add_entry(admin: TestClient, register: Str, key: Str, kind: Str, name: Str) {
  body = json.object().put("kind", kind).put("name", name).finish()
  expect admin.put("{register}/entries/{key}", body).status() == 204
}

// Records a person, and returns the body with which a member accepts their seat.
pub fn invite(admin: TestClient, register: Str, person: Str) -> Text {
  add_entry(admin, register, person, "person", name_of(person))
  code = admin.post("{register}/seats/{person}/invitation", "").text_at("code")
  json.object().put("code", code).finish()
}

pub fn add_trustee(admin: TestClient, register: Str, name: Str) -> TestClient {
  trustee = sign_up(name)
  expect trustee.post("/invitations/accept", invite(admin, register, name)).status() == 200
  trustee
}

pub fn promote(client: TestClient, register: Str, person: Str, password: Text? = none) -> Reply {
  body = password_body(client.name, password).put("role", "administrator").finish()
  client.put("{register}/seats/{person}/role", body)
}

pub fn delete_register(client: TestClient, register: Str, password: Text? = none) -> Reply {
  client.call("DELETE", register, password_body(client.name, password).finish())
}

// A refusal's status and code, as in "403 bad_password".
pub fn refusal(reply: Reply) -> Text {
  if reply.status() < 400 { "not refused" } else { "{reply.status()} {reply.text_at("error")}" }
}

pub fn record_holder(admin: TestClient, register: Str, object: Str, person: Str) {
  expect admin.put("{register}/objects/{object}/holders/{person}", "").status() == 204
}

pub fn send_confirmation(holder: TestClient, register: Str, object: Str) -> Reply {
  holder.post("{register}/my/holdings/{object}/confirmation", "")
}

pub fn add_confirmed_holder(admin: TestClient, register: Str, object: Str, holder: TestClient) {
  record_holder(admin, register, object, holder.name)
  expect send_confirmation(holder, register, object).status() == 200
}

// The email and the vault unlock each other. Ann's phone opens the one, and Bob's kit the other,
// and both are confirmed for ten days. Returns Ann, who administers the register, Bob and its path.
pub fn set_up_circle() -> (TestClient, TestClient, Text) {
  ann = sign_up("ann")
  register = found_register(ann)
  bob = add_trustee(ann, register, "bob")
  expect ann.put(register, `{"name":"Food bank","confirmation_days":10}`).status() == 200
  add_entry(ann, register, "phone", "device", "Office phone")
  add_entry(ann, register, "kit", "paper_code", "Emergency kit")
  add_entry(ann, register, "email", "account", "Email")
  add_entry(ann, register, "vault", "account", "Vault")

  for (account, need) in [
    ("email", "vault"),
    ("email", "phone"),
    ("vault", "email"),
    ("vault", "kit"),
  ] {
    set_need(ann, "{register}/accounts/{account}/combinations/{need}", need)
  }

  for (holder, object) in [(ann, "phone"), (bob, "kit")] {
    add_confirmed_holder(ann, register, object, holder)
  }

  (ann, bob, register)
}

// The register at the end of README.md's example, where Ann's phone is the only way into the email
// and the vault. Returns Ann and its path.
pub fn set_up_example() -> (TestClient, Text) {
  ann = sign_up("ann")
  register = "/registers/" + ann.post("/registers", new_register).text_at("id")
  add_entry(ann, register, "email", "account", "Email")
  add_entry(ann, register, "vault", "account", "Vault")
  add_entry(ann, register, "phone", "device", "Office phone")
  for (path, body) in [
    ("accounts/email/combinations/codes", `{"needs":["vault"]}`),
    ("accounts/vault/combinations/reset", `{"needs":["email"]}`),
    ("accounts/email/combinations/sms", `{"needs":["phone"],"note":"Ask for a text"}`),
    ("objects/phone/holders/ann", ""),
  ] {
    expect ann.put("{register}/{path}", body).status() == 204
  }

  expect send_confirmation(ann, register, "phone").status() == 200
  withdrawal = `{"entry":"phone","on":"2027-06-01"}`
  expect ann.put("{register}/withdrawals/old-phone", withdrawal).status() == 200
  (ann, register)
}

// That register, with Bob as a trustee who holds nothing. Returns Ann, Bob and its path.
pub fn set_up_trustee() -> (TestClient, TestClient, Text) {
  (ann, register) = set_up_example()
  (ann, add_trustee(ann, register, "bob"), register)
}

// Gives the combination at this path a single need.
pub fn set_need(admin: TestClient, path: Str, need: Str) {
  expect admin.put(path, `{"needs":["` + need + `"]}`).status() == 204
}

pub fn keep_in(client: TestClient, register: Str, thing: Str, place: Str) -> Reply {
  client.put("{register}/entries/{thing}/place", json.object().put("place", place).finish())
}

// README.md's example, with a code sheet as a second way into the email. The sheet is in a safe
// whose number Ann knows, and the safe and the phone are in the office. Returns Ann and its path.
pub fn set_up_office() -> (TestClient, Text) {
  (ann, register) = set_up_example()
  expect ann.delete("{register}/withdrawals/old-phone").status() == 204
  add_entry(ann, register, "number", "memorized", "Safe number")
  add_entry(ann, register, "sheet", "paper_code", "Code sheet")
  for object in ["number", "sheet"] { add_confirmed_holder(ann, register, object, ann) }

  add_entry(ann, register, "office", "place", "Office")
  set_need(ann, "{register}/places/office/combinations/door", "ann")
  add_entry(ann, register, "safe", "place", "Safe")
  set_need(ann, "{register}/places/safe/combinations/dial", "number")
  for (thing, place) in [("phone", "office"), ("safe", "office"), ("sheet", "safe")] {
    expect keep_in(ann, register, thing, place).status() == 204
  }

  set_need(ann, "{register}/accounts/email/combinations/paper", "sheet")
  (ann, register)
}

// Each entry that has a place, as in "sheet in safe".
pub fn whereabouts(admin: TestClient, register: Str) -> List<Text> {
  listed = json.parse(admin.get("{register}/entries").body)
  listed.at("entries").items().filter_map(entry => {
    place = try entry.at("place").opt_text()
    "{entry.at("key").text()} in {place}"
  })
}

// Each holding that's listed at this path, as in "sheet with ann, confirmed".
pub fn holdings_at(client: TestClient, path: Str) -> List<Text> {
  listed = json.parse(client.get(path).body)
  listed.at("holdings").items().map(each => {
    "{each.at("object").text()} with {each.at("person").text()}, {each.at("status").text()}"
  })
}
