// Checks that overlapping changes to a full register don't fill the disk. Each saves about 2 MB, so
// the store has to drop the old copies as it goes. After `stet build`, run:
//
//     DATA=$(mktemp -d) PROGRAM=tmp/main URL=http://127.0.0.1:8080 stet run slow/disk.stet
import exec
import io
import settings
import tasks
import ../test/run { key, send, set_up, start }

fn main() {
  folder = settings.path("DATA") else panic("DATA isn't set")
  server = start()
  (api, id) = set_up()
  sizes = tasks.map_index(3_000, max_tasks: 8, _ => {
    send(api, "POST", "/registers/{id}/my/holdings/{key("device", 0)}/confirmation", "")
    io.list(folder).sum(file => file.stat.size)
  })

  _ = exec.stop(server, :term, 10s)
  if sizes.any(size => size > 100_000_000) { panic("one register took over 100 MB of disk") }
}
