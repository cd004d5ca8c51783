// Sends a script's requests to the server at URL, and checks the replies.
import json { Json }
import settings
import web

const password = "a long password"

data Joined is Json { token: Text }

// Returns the new member's client.
pub fn sign_up(name: Str = "ann") -> web.Client {
  url = settings.url("URL") else panic("URL isn't set")
  var api = web.Client { site: web.site(url) }
  body = json.object().put("name", name).put("password", password).finish()
  token = api.post_json<Joined>("/join", body).token
  api.auth = web.bearer_from_secret(copy token, url)
  api
}

// The client gets the new token.
pub fn change_password(edit api: web.Client) {
  url = settings.url("URL") else panic("URL isn't set")
  body = json.object().put("password", password).put("new_password", "another long one").finish()
  api.auth = web.bearer_from_secret(api.post_json<Joined>("/me/password", body).token, url)
}

pub fn send(api: web.Client, method: Str, path: Url, body: Str) {
  _ = api.request(path, web.Request { method, body: :bytes("application/json", body) })
}

// Fails unless the list `name` in the reply has this many items.
pub fn check_count(api: web.Client, path: Url, name: Str, count: Int) {
  began = Clock.monotonic()
  reply = json.parse(api.get(path).body)
  Console.print("{name}: {Clock.monotonic() - began}")
  found = reply.at(name).items().count()
  if found != count { panic("{name} has {found} items, and not {count}") }
}

// Fails unless this PUT is refused because the register has no room.
pub fn check_is_full(api: web.Client, path: Url, body: Str) {
  request = web.Request { method: "PUT", body: :bytes("application/json", body) }
  :response(response) = api.send(path, request) else panic("the server didn't respond")
  if response.status != 409 or response.json().at("error").text() != "full" {
    panic("a full register answered {response.status}")
  }
}
