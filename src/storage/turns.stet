// Lets commands take turns at a store. Queries share a lock on its folder, and a change (an upload,
// a withdrawal or a restore) has that lock to itself.
//
// The system doesn't serve waiters in order, so overlapping queries could keep a change out for
// good. So a command first locks a gate, and holds that only while it waits for the folder. A
// waiting change then keeps new queries back, and waiting queries keep the next change back.
import io
import tasks
import ./held_folder { HeldFolder }

// A longer wait at the gate is logged, as `io.lock` does for a wait for the folder.
const quiet_wait = 10s

// It's an empty folder, since locking a file takes permission to write.
fn gate(store_path: Path) -> Path { "{store_path}/gate/" }

internal fn has_gate(store_path: Path) -> Bool { io.exists(gate(store_path)) }

// Every waiter tries equally often. `io.lock`'s own wait slows down, which would favor newcomers.
fn wait_for_gate(store_path: Path, shared: Bool) -> io.Lock {
  started = Clock.monotonic()
  var has_warned = false
  loop {
    if not has_warned and Clock.monotonic() - started >= quiet_wait {
      Log.line("beacon: still waiting for another command on {store_path}, which may be suspended")
      has_warned = true
    }

    return io.lock(
      gate(store_path),
      wait: 0s,
      shared: shared,
    ) catch io.Error { reason: :busy, .. } {
      if tasks.sleep(10ms) is not :woke { fail io.error(gate(store_path), :canceled) }
      continue
    }
  }
}

// The folder has to exist.
internal fn wait_to_write(store_path: Path) -> HeldFolder {
  opened = io.Folder.open_to_edit(store_path)
  opened.make_folders("gate", durable: false)
  _place = wait_for_gate(store_path, shared: false)
  HeldFolder.new(store_path, opened)
}

internal fn wait_to_read(store_path: Path) -> io.Lock {
  // If there's no gate then no change is waiting, since it would have made one. And a user who
  // may read the log still gets an answer if the gate is closed to them, as by `chmod 644 store/*`.
  _place: io.Lock? = wait_for_gate(store_path, shared: true) catch io.Error {
    reason: :missing | :denied,
    ..,
  } {
    none
  }

  io.lock("{store_path}/", shared: true)
}
