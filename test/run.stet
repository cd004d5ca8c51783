// Fills a register to every limit through the built server, kills it, and then asks for each
// report. It runs in an empty folder, with the program's path in PROGRAM and its address in URL.
import exec
import json { Json }
import settings
import web

// These make 500 entries and 1,000 holdings.
const people = 25
const objects = 40
const accounts = 435

data Joined is Json { token: Text }
data Made is Json { id: Text }

// Starts the server, and waits until it says that it's ready.
pub fn start() -> exec.Child {
  program = settings.program("PROGRAM") else panic("PROGRAM isn't set")
  options = exec.Start { output: :pipe, error: :inherit, overrides: exec.any_environment() }
  :started(server) = exec.start(program, options) else panic("the server didn't start")
  if Exec.stream(server, :output)?.next() is none { panic("the server didn't start") }
  server
}

// A key of the greatest length.
pub fn key(prefix: Str, number: Int) -> Text { prefix + number.zero_pad(40 - prefix.size) }

pub fn send(api: web.Client, method: Str, path: Url, body: Str) {
  _ = api.request(path, web.Request { method, body: :bytes("application/json", body) })
}

fn fill(api: web.Client, id: Str) {
  for (kind, count) in [("person", people), ("device", objects), ("account", accounts)] {
    entry = json.object().put("kind", kind).put("name", "🔑".repeat(100)).finish()
    for i in 0..count {
      send(api, "PUT", "/registers/{id}/entries/{key(kind, i)}", entry)
    }
  }

  for i in 0..objects {
    object = key("device", i)
    for holder in 0..people {
      send(api, "PUT", "/registers/{id}/objects/{object}/holders/{key("person", holder)}", "")
    }

    send(api, "POST", "/registers/{id}/my/holdings/{object}/confirmation", "")
  }

  // The accounts are one chain, which is recorded from its far end. Each needs the ten before it,
  // or devices where there are fewer. Each has a second or third combination that needs those after
  // it, which makes one great circle.
  for i in 0..1_000 {
    at = accounts - 1 - i % accounts
    needs = List.filled_by(10, step => {
      if i >= accounts { return key("account", min(at + step + 1, accounts - 1)) }
      if step < at { key("account", at - step - 1) } else { key("device", step) }
    })

    body = json.object().put("needs", needs).put("note", "🔑".repeat(200)).finish()
    send(
      api,
      "PUT",
      "/registers/{id}/accounts/{key("account", at)}/combinations/{key("c", i)}",
      body,
    )
  }

  for i in 0..100 {
    body =
      json.object().put("entry", key("account", accounts - 1 - i)).put("on", "2027-01-01").finish()
    send(api, "PUT", "/registers/{id}/withdrawals/{key("w", i)}", body)
  }
}

// Fails unless the list `name` in the reply has this many items.
pub fn check_count(api: web.Client, path: Url, name: Str, count: Int) {
  began = Clock.monotonic()
  reply = json.parse(api.get(path).body)
  Console.print("{name}: {Clock.monotonic() - began}")
  found = reply.at(name).items().count()
  if found != count { panic("{name} has {found} items, and not {count}") }
}

// Fails unless this PUT is refused because the register has no room.
pub fn check_is_full(api: web.Client, path: Url, body: Str) {
  request = web.Request { method: "PUT", body: :bytes("application/json", body) }
  :response(response) = api.send(path, request) else panic("the server didn't respond")
  if response.status != 409 or response.json().at("error").text() != "full" {
    panic("a full register answered {response.status}")
  }
}

// Returns the new member's client.
pub fn sign_up(name: Str = "ann") -> web.Client {
  url = settings.url("URL") else panic("URL isn't set")
  var api = web.Client { site: web.site(url) }
  body = json.object().put("name", name).put("password", "a long password").finish()
  token = api.post_json<Joined>("/join", body).token
  api.auth = web.bearer_from_secret(copy token, url)
  api
}

// Signs Ann up and fills her register. Returns her client and the register's id.
pub fn set_up() -> (web.Client, Text) {
  api = sign_up()
  id = add_full_register(api)
  (api, id)
}

// Returns its id.
pub fn add_register(api: web.Client) -> Text {
  founder = json.object().put("key", key("person", 0)).put("name", "Ann")
  api.post_json<Made>(
    "/registers",
    json.object().put("name", "Food bank").object("administrator", founder).finish(),
  ).id
}

// Returns its id.
pub fn add_full_register(api: web.Client) -> Text {
  id = add_register(api)
  fill(api, id)
  id
}

// Fails unless a new password ends the invitations that Ann sends in each of these registers.
pub fn check_new_password(take api: web.Client, ids: [Text]) {
  for id in ids {
    for i in 1..people {
      send(api, "POST", "/registers/{id}/seats/{key("person", i)}/invitation", "")
    }
  }

  url = settings.url("URL") else panic("URL isn't set")
  body = `{"password":"a long password","new_password":"another long one"}`
  api.auth = web.bearer_from_secret(api.post_json<Joined>("/me/password", body).token, url)
  for id in ids { check_count(api, "/registers/{id}/seats", "invitations", 0) }
}

fn main() {
  var server = start()
  (api, id) = set_up()

  // The register is really on the disk.
  _ = exec.stop(server, :kill, 0s)
  server = start()

  check_is_full(api, "/registers/{id}/entries/extra", `{"kind":"device","name":"Extra"}`)
  withdrawal = json.object().put("entry", key("device", 0)).put("on", "2027-01-01").finish()
  check_is_full(api, "/registers/{id}/withdrawals/extra", withdrawal)

  check_count(api, "/registers/{id}/entries", "combinations", 1_000)
  check_count(api, "/registers/{id}/holdings", "holdings", 1_000)
  check_count(api, "/registers/{id}/recovery", "steps", 1 + 10 + accounts)
  check_count(api, "/registers/{id}/recovery?lost={key("device", 9)}", "stranded", accounts)
  check_count(api, "/registers/{id}/circles", "circles", 1)
  check_count(api, "/registers/{id}/withdrawals", "withdrawals", 100)

  // These are Ann, the ten devices, and every account but the last.
  check_count(api, "/registers/{id}/single-points", "single_points", 1 + 10 + accounts - 1)
  if not api.get("/registers/{id}/recovery.txt").body.contains("\n446. Open") {
    panic("the plan is short")
  }

  send(api, "POST", "/registers/{id}/withdrawals/{key("w", 0)}/completion", `{}`)

  // That made room for an object, but not for another holding.
  send(api, "PUT", "/registers/{id}/entries/extra", `{"kind":"device","name":"Extra"}`)
  check_is_full(api, "/registers/{id}/objects/extra/holders/{key("person", 0)}", "")

  check_new_password(api, [id])

  if exec.stop(server, :term, 10s) is not :exited(0) { panic("the server didn't stop cleanly") }
}
