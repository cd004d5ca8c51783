// Checks the largest change there is: a new password that ends invitations in 20 full registers.
// Filling them takes minutes. After `stet build`, run:
//
//     DATA=$(mktemp -d) PROGRAM=tmp/main URL=http://127.0.0.1:8080 stet run slow/password.stet
import ../test/support/client { sign_up }
import ../test/support/program
import ../test/support/registers { add_full_register, check_new_password }

fn main() {
  server = program.start()
  api = sign_up()
  ids = List.filled_by(20, _ => add_full_register(api))
  check_new_password(api, ids)
  program.stop(server)
}
