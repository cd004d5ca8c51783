// Keeps the data folder in proportion to the data. Each change adds a whole register to the store's
// log. The store drops the old copies a little at a time, but falls behind once they pass 1 MB.
import io
import settings
import server/store
import ./state { database }

// A rewrite copies all of the data, so it waits until the folder is this many times that size. That
// keeps rewrites rare, and leaves room under the limit in README.md for changes made during one.
const max_growth = 5

// The folder may take this much more. With ordinary registers, the store then stays within its
// allowance by itself, so their changes never pay for an extra rewrite.
const spare_bytes = 32_000_000

// Measuring the folder after every sync would slow a burst of small changes. This is long enough
// for many of those to share one measurement, but for only a few very large registers to be saved.
const pause_before_measuring = 50ms

// Has the store finish rewriting its log whenever the folder has outgrown its data. Changes go on
// meanwhile. This runs for as long as the server does.
pub fn keep_small() {
  folder = data_folder()
  var size_when_rewritten = 0
  while store.on_sync.wait() is :woke and Timer.sleep(pause_before_measuring) is :woke {
    if size_of(folder) > allowed_size(size_when_rewritten) {
      database.erase_removed_data()
      size_when_rewritten = size_of(folder)
    }
  }
}

fn allowed_size(data_size: Int) -> Int { spare_bytes + max_growth * data_size }

// The folder that `database.open` uses. That reads the same setting before the server starts, and
// stops it if the setting is invalid.
fn data_folder() -> Path {
  setting = settings.path("DATA") catch _ { panic("DATA was valid when the store was opened") }
  setting else "data"
}

fn size_of(folder: Path) -> Int {
  files = io.list(folder) catch e { fail e.error() }
  files.sum(file => file.stat.size)
}
