// Checks that overlapping changes to a full register don't fill the disk. Each saves about 2 MB, so
// the store has to drop the old copies as it goes. After `stet build`, run:
//
//     DATA=$(mktemp -d) PROGRAM=tmp/main URL=http://127.0.0.1:8080 \
//       stet run slow/disk_eight_clients.stet
import tasks
import ../test/support/client { send, sign_up }
import ../test/support/disk { check_disk }
import ../test/support/program
import ../test/support/registers { add_full_register, key }

fn main() {
  server = program.start()
  api = sign_up()
  id = add_full_register(api)
  _ = tasks.map_index(3_000, max_tasks: 8, _ => {
    send(api, "POST", "/registers/{id}/my/holdings/{key("device", 0)}/confirmation", "")
    check_disk(max_mb: 100)
  })

  program.stop(server)
}
