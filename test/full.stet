// Fills a register to every limit through the built server, kills it, and then asks for each
// report. It runs in an empty folder, with the program's path in PROGRAM and its address in URL.
import json
import ./support/client { check_count, check_is_full, send, sign_up }
import ./support/program
import ./support/registers { accounts, add_full_register, check_new_password, key }

fn main() {
  var server = program.start()
  api = sign_up()
  id = add_full_register(api)
  program.kill_and_restart(edit server)

  check_is_full(api, "/registers/{id}/entries/extra", `{"kind":"device","name":"Extra"}`)
  withdrawal = json.object().put("entry", key("device", 0)).put("on", "2027-01-01").finish()
  check_is_full(api, "/registers/{id}/withdrawals/extra", withdrawal)

  check_count(api, "/registers/{id}/entries", "combinations", 1_000)
  check_count(api, "/registers/{id}/holdings", "holdings", 1_000)
  check_count(api, "/registers/{id}/recovery", "steps", 1 + 10 + accounts)
  check_count(api, "/registers/{id}/recovery?lost={key("device", 9)}", "stranded", accounts)
  check_count(api, "/registers/{id}/circles", "circles", 1)
  check_count(api, "/registers/{id}/withdrawals", "withdrawals", 100)

  // These are Ann, the ten devices, and every account but the last.
  check_count(api, "/registers/{id}/single-points", "single_points", 1 + 10 + accounts - 1)
  if not api.get("/registers/{id}/recovery.txt").body.contains("\n446. Open") {
    panic("the plan is short")
  }

  send(api, "POST", "/registers/{id}/withdrawals/{key("w", 0)}/completion", `{}`)

  // That made room for an object, but not for another holding.
  send(api, "PUT", "/registers/{id}/entries/extra", `{"kind":"device","name":"Extra"}`)
  check_is_full(api, "/registers/{id}/objects/extra/holders/{key("person", 0)}", "")

  check_new_password(api, [id])

  program.stop(server)
}
