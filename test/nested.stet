// Fills a register through the built server, with every object at the bottom of one long chain of
// places. Then it kills the server, asks for each report and withdraws the outermost place.
import json
import web
import ./support/client { check_count, send, sign_up }
import ./support/program
import ./support/registers { add_entries, add_register, key }

// These make 500 entries and 1,000 holdings.
const people = 5
const objects = 200
const places = 275
const accounts = 20

fn keep_in(api: web.Client, id: Str, thing: Str, place: Int) {
  body = json.object().put("place", key("place", place)).finish()
  send(api, "PUT", "/registers/{id}/entries/{thing}/place", body)
}

fn fill(api: web.Client, id: Str) {
  add_entries(api, id, [
    ("person", people),
    ("device", objects),
    ("place", places),
    ("account", accounts),
  ])

  // The first place is the outermost.
  for i in reverse 0..places {
    body = json.object().put("needs", [key("person", 1)]).finish()
    send(api, "PUT", "/registers/{id}/places/{key("place", i)}/combinations/door", body)
    if i > 0 { keep_in(api, id, key("place", i), i - 1) }
  }

  for i in 0..objects {
    object = key("device", i)
    keep_in(api, id, object, places - 1)
    for holder in 0..people {
      send(api, "PUT", "/registers/{id}/objects/{object}/holders/{key("person", holder)}", "")
    }

    send(api, "POST", "/registers/{id}/my/holdings/{object}/confirmation", "")
  }

  // Each account needs ten objects of its own.
  for i in places..1_000 {
    at = i % accounts
    body =
      json.object().put("needs", List.filled_by(10, step => key("device", at * 10 + step))).finish()
    send(
      api,
      "PUT",
      "/registers/{id}/accounts/{key("account", at)}/combinations/{key("c", i)}",
      body,
    )
  }

  for i in 0..100 {
    body = json.object().put("entry", key("place", i)).put("on", "2027-01-01").finish()
    send(api, "PUT", "/registers/{id}/withdrawals/{key("w", i)}", body)
  }
}

fn main() {
  var server = program.start()
  api = sign_up()
  id = add_register(api)
  fill(api, id)
  program.kill_and_restart(edit server)

  check_count(api, "/registers/{id}/recovery", "steps", 2 + places + objects + accounts)
  check_count(api, "/registers/{id}/recovery?lost={key("place", 0)}", "stranded", accounts)
  check_count(api, "/registers/{id}/recovery?lost={key("person", 1)}", "shut_places", places)
  check_count(api, "/registers/{id}/circles", "circles", 0)
  check_count(api, "/registers/{id}/withdrawals", "withdrawals", 100)
  check_count(api, "/registers/{id}/single-points", "single_points", 2 + places + objects)
  printed = api.get("/registers/{id}/recovery.txt?lost={key("person", 1)}").body.utf8_lossy()
  if printed.count("[{key("place", 0)}] is shut)") != 10 * (1_000 - places) {
    panic("the plan doesn't blame the outermost place for each need")
  }

  accepted = json.object().put("accept_stranded", List.filled_by(accounts, i => key("account", i)))
  send(api, "POST", "/registers/{id}/withdrawals/{key("w", 0)}/completion", accepted.finish())
  check_count(api, "/registers/{id}/single-points", "ignored_holdings", 1_000)

  program.stop(server)
}
