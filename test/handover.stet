// Fills a register through the built server, with 100 plans that pass every object from each person
// to the next. Then it kills the server, checks the plans and carries out the first.
import exec
import json
import web
import ./run { add_register, check_count, check_is_full, key, send, sign_up, start }

// These make 500 entries.
const people = 101
const objects = 389
const accounts = 10

fn plan_for(person: Int, successor: Str) -> Text {
  json.object()
    .put("entry", key("person", person))
    .put("successor", successor)
    .put("on", "2027-01-01")
    .finish()
}

fn fill(api: web.Client, id: Str) {
  for (kind, count) in [("person", people), ("device", objects), ("account", accounts)] {
    entry = json.object().put("kind", kind).put("name", "🔑".repeat(100)).finish()
    for i in 0..count {
      send(api, "PUT", "/registers/{id}/entries/{key(kind, i)}", entry)
    }
  }

  // The second person holds every object, and the third, who's their successor, holds none.
  for i in 0..1_000 {
    (object, holder) = (key("device", i % objects), key("person", [0, 1, 3][i / objects]))
    send(api, "PUT", "/registers/{id}/objects/{object}/holders/{holder}", "")
  }

  needs = List.filled_by(10, i => key("device", i))
  for object in needs {
    send(api, "POST", "/registers/{id}/my/holdings/{object}/confirmation", "")
  }

  for i in 0..1_000 {
    (account, body) = (key("account", i % accounts), json.object().put("needs", needs).finish())
    send(api, "PUT", "/registers/{id}/accounts/{account}/combinations/{key("c", i)}", body)
  }

  for i in 1..people {
    body = plan_for(i, key("person", (i + 1) % people))
    send(api, "PUT", "/registers/{id}/withdrawals/{key("w", i)}", body)
  }
}

fn main() {
  var server = start()
  api = sign_up()
  id = add_register(api)
  fill(api, id)
  _ = exec.stop(server, :kill, 0s)
  server = start()

  check_count(api, "/registers/{id}/withdrawals", "withdrawals", 100)
  check_is_full(api, "/registers/{id}/withdrawals/extra", plan_for(0, "Not a key"))

  send(api, "POST", "/registers/{id}/withdrawals/{key("w", 1)}/completion", `{}`)
  listed = json.parse(api.get("/registers/{id}/holdings").body)
  holders = listed.at("holdings").items().map(each => each.at("person").text())
  if holders.size != 1_000 or holders.last_items(objects).any(each => each != key("person", 2)) {
    panic("the successor didn't get every object")
  }

  if exec.stop(server, :term, 10s) is not :exited(0) { panic("the server didn't stop cleanly") }
}
