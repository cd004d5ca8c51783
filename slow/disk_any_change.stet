// Checks that the disk's use follows the amount of data, and not the number of changes, whatever
// the registers' sizes, the kind of change and the number of clients. After `stet build`, run:
//
//     DATA=$(mktemp -d) PROGRAM=tmp/main URL=http://127.0.0.1:8080 \
//       stet run slow/disk_any_change.stet
import json
import tasks
import web
import ../test/support/client { send, sign_up }
import ../test/support/disk { add_large_register, check_disk, seat_bob }
import ../test/support/program
import ../test/support/registers { add_full_register }

type Change = confirmation | entry | invitation | settings

// The number makes each change differ from the last.
fn make(change: Change, ann: web.Client, bob: web.Client, id: Str, number: Int) {
  named = json.object().put("name", "{number}")
  match change {
    :confirmation => send(bob, "POST", "/registers/{id}/my/holdings/phone/confirmation", "")
    :entry => send(ann, "PUT", "/registers/{id}/entries/cyd", named.put("kind", "person").finish())
    :invitation => send(ann, "POST", "/registers/{id}/seats/cyd/invitation", "")
    :settings => send(ann, "PUT", "/registers/{id}", named.put("confirmation_days", 9).finish())
  }
}

fn main() {
  server = program.start()
  (ann, bob) = (sign_up(), sign_up("bob"))

  // These take from 0.7 MB to the most that the limits allow.
  var ids = ["x", "я", "鍵", "🔑"].map(letter => add_large_register(ann, letter))
  for id in ids { seat_bob(ann, bob, id) }
  full = add_full_register(ann)
  ids.push(full)

  for clients in [1, 8, 64] {
    for id in ids {
      for change in Change.all {
        // It has no room for Bob or Cyd.
        if id == full and change is not :settings { continue }
        _ = tasks.map_index(300, max_tasks: clients, number => {
          make(change, ann, bob, id, number)
          check_disk()
        })
      }
    }
  }

  program.stop(server)
}
