// Fills a register through the built server, with 100 plans that pass every object from each person
// to the next. Then it kills the server, checks the plans and carries out the first.
import json
import web
import ./support/client { check_count, check_is_full, send, sign_up }
import ./support/program
import ./support/registers { add_entries, add_register, key }

// These make 500 entries.
const people = 101
const objects = 389
const accounts = 10

fn plan_for(person: Int, successor: Str) -> Text {
  json.object()
    .put("entry", key("person", person))
    .put("successor", successor)
    .put("on", "2027-01-01")
    .finish()
}

fn fill(api: web.Client, id: Str) {
  add_entries(api, id, [("person", people), ("device", objects), ("account", accounts)])

  // The second person holds every object, and the third, who's their successor, holds none.
  for i in 0..1_000 {
    (object, holder) = (key("device", i % objects), key("person", [0, 1, 3][i / objects]))
    send(api, "PUT", "/registers/{id}/objects/{object}/holders/{holder}", "")
  }

  needs = List.filled_by(10, i => key("device", i))
  for object in needs {
    send(api, "POST", "/registers/{id}/my/holdings/{object}/confirmation", "")
  }

  for i in 0..1_000 {
    (account, body) = (key("account", i % accounts), json.object().put("needs", needs).finish())
    send(api, "PUT", "/registers/{id}/accounts/{account}/combinations/{key("c", i)}", body)
  }

  for i in 1..people {
    body = plan_for(i, key("person", (i + 1) % people))
    send(api, "PUT", "/registers/{id}/withdrawals/{key("w", i)}", body)
  }
}

fn main() {
  var server = program.start()
  api = sign_up()
  id = add_register(api)
  fill(api, id)
  program.kill_and_restart(edit server)

  check_count(api, "/registers/{id}/withdrawals", "withdrawals", 100)
  check_is_full(api, "/registers/{id}/withdrawals/extra", plan_for(0, "Not a key"))

  send(api, "POST", "/registers/{id}/withdrawals/{key("w", 1)}/completion", `{}`)
  listed = json.parse(api.get("/registers/{id}/holdings").body)
  holders = listed.at("holdings").items().map(each => each.at("person").text())
  if holders.size != 1_000 or holders.last_items(objects).any(each => each != key("person", 2)) {
    panic("the successor didn't get every object")
  }

  program.stop(server)
}
