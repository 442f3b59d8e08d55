// What the store's own tests share with those of the whole command.
pub module

import io
import server/scenarios { main_host }

// Runs `f` on the simulated machine, as another program would. If it fails, so does the test.
pub fn on_host<R>(f: fn() -> R) -> R { main_host().run_function(f) }

// The first version made these files from the two frames in README.md. Never make them again.
const first_format = embed "first_format/"

// Makes a store as the first version left it, with a log but no kept frames.
pub fn unpack_older_store(store_path: Path) {
  io.make_folders(store_path)
  for (name, contents) in first_format { io.save("{store_path}/{name}", contents) }
}
