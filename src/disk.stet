// Keeps the data folder in proportion to the data. Each change adds a whole register to the store's
// log. The store drops the old copies a little at a time, but falls behind once they pass 1 MB.
import io
import settings
import server/store
import ./state { database }

// Has the store finish rewriting its log whenever the folder has outgrown its data. Changes go on
// meanwhile. This runs for as long as the server does.
pub fn keep_small() {
  folder: Path = (settings.path("DATA") catch _ { panic("the store was opened there") }) else "data"
  var size_when_rewritten = 0
  while store.on_sync.wait() is :woke and Timer.sleep(50ms) is :woke {
    if size_of(folder) > allowed_size(size_when_rewritten) {
      database.erase_removed_data()
      size_when_rewritten = size_of(folder)
    }
  }
}

// With ordinary registers, the store stays within this by itself.
fn allowed_size(data_size: Int) -> Int { 32_000_000 + 5 * data_size }

fn size_of(folder: Path) -> Int {
  files = io.list(folder) catch e { fail e.error() }
  files.sum(file => file.stat.size)
}
