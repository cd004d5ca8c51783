// What the checks of the disk's use share.
import io
import json { Json }
import settings
import web
import ./client { check_count, send, sign_up }
import ./program
import ./registers { add_register, key }

data Invited is Json { code: Text }
data Confirmed is Json { confirmed_until: Text }

// Fails if the server's data folder is larger than this.
pub fn check_disk(max_mb: Int = 200) {
  folder: Path = settings.path("DATA") else "data"
  size = io.list(folder).sum(file => file.stat.size)
  if size > max_mb * 1_000_000 {
    panic("the data takes {size} bytes, which is over {max_mb} MB")
  }
}

// Adds a register of 1,000 long combinations, whose notes repeat this letter. Returns its id.
pub fn add_large_register(ann: web.Client, letter: Str) -> Text {
  id = add_register(ann)
  send(ann, "PUT", "/registers/{id}/entries/phone", `{"kind":"device","name":"Phone"}`)
  accounts = List.filled_by(11, i => key("account", i))
  for account in accounts {
    send(ann, "PUT", "/registers/{id}/entries/{account}", `{"kind":"account","name":"Account"}`)
  }

  body = json.object().put("needs", copy accounts[1..]).put("note", letter.repeat(200)).finish()
  for i in 0..1_000 {
    send(ann, "PUT", "/registers/{id}/accounts/{accounts[0]}/combinations/{key("c", i)}", body)
    check_disk()
  }

  id
}

// Makes Bob a trustee who holds the phone.
pub fn seat_bob(ann: web.Client, bob: web.Client, id: Str) {
  send(ann, "PUT", "/registers/{id}/entries/bob", `{"kind":"person","name":"Bob"}`)
  send(ann, "PUT", "/registers/{id}/objects/phone/holders/bob", "")
  invited = ann.post_json<Invited>("/registers/{id}/seats/bob/invitation", `{}`)
  send(bob, "POST", "/invitations/accept", json.encode(invited))
}

// Fails if one client fills the disk by confirming a holding over and over, in one of two very
// large registers, or if a kill then loses anything.
pub fn check_one_client(duration: Duration) {
  var server = program.start()
  (ann, bob) = (sign_up(), sign_up("bob"))
  ids = List.filled_by(2, _ => add_large_register(ann, "鍵"))
  seat_bob(ann, bob, ids[0])

  confirmation: Url = "/registers/{ids[0]}/my/holdings/phone/confirmation"
  began = Clock.monotonic()
  var until = ""
  while Clock.monotonic() - began < duration {
    until = bob.post_json<Confirmed>(confirmation, `{}`).confirmed_until
    check_disk()
  }

  program.kill_and_restart(edit server)
  for at, id in ids {
    check_count(ann, "/registers/{id}/entries", "entries", if at == 0 { 14 } else { 13 })
    check_count(ann, "/registers/{id}/entries", "combinations", 1_000)
  }

  holding = json.parse(bob.get("/registers/{ids[0]}/my/holdings").body)
  if holding.at("holdings").item(0).at("confirmed_until").text() != until {
    panic("the last confirmation was lost")
  }

  program.stop(server)
}
