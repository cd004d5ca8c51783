// Checks the largest change there is: a new password that ends invitations in 20 full registers.
// Filling them takes minutes. After `stet build`, run:
//
//     DATA=$(mktemp -d) PROGRAM=tmp/main URL=http://127.0.0.1:8080 stet run slow/password.stet
import exec
import ../test/run { add_full_register, check_new_password, set_up, start }

fn main() {
  server = start()
  (api, first) = set_up()
  var ids: List<Text> = [first]
  while ids.size < 20 { ids.push(add_full_register(api)) }

  check_new_password(api, ids)
  _ = exec.stop(server, :term, 10s)
}
