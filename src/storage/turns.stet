// Lets commands take turns at a store. Queries share a lock on its folder, and an upload has that
// lock to itself.
//
// The system doesn't serve waiters in order, so overlapping queries could keep an upload out for
// good. So a command first locks a gate, and holds that only while it waits for the folder. A
// waiting upload then keeps new queries back, and waiting queries keep the next upload back.
import io
import tasks
import ./held_folder { HeldFolder }

// A longer wait at the gate is logged, as `io.lock` does for a wait for the folder.
const quiet_wait = 10s

// It's an empty folder, since locking a file takes permission to write.
fn gate(folder: Path) -> Path { "{folder}/gate/" }

internal fn has_gate(folder: Path) -> Bool { io.exists(gate(folder)) }

// Every waiter tries equally often. `io.lock`'s own wait slows down, which would favor newcomers.
fn wait_for_gate(folder: Path, shared: Bool) -> io.Lock {
  started = Clock.monotonic()
  var has_warned = false
  loop {
    if not has_warned and Clock.monotonic() - started >= quiet_wait {
      Log.line("beacon: still waiting for another command on {folder}, which may be suspended")
      has_warned = true
    }

    return io.lock(gate(folder), wait: 0s, shared: shared) catch io.Error { reason: :busy, .. } {
      if tasks.sleep(10ms) is not :woke { fail io.error(gate(folder), :canceled) }
      continue
    }
  }
}

// The folder has to exist.
internal fn wait_to_write(folder: Path) -> HeldFolder {
  opened = io.Folder.open_to_edit(folder)
  opened.make_folders("gate", durable: false)
  _place = wait_for_gate(folder, shared: false)
  HeldFolder.new(folder, opened)
}

internal fn wait_to_read(folder: Path) -> io.Lock {
  // If there's no gate then no upload is waiting, since it would have made one. And a user who
  // may read the log still gets an answer if the gate is closed to them, as by `chmod 644 store/*`.
  _place: io.Lock? = wait_for_gate(folder, shared: true) catch io.Error {
    reason: :missing | :denied,
    ..,
  } {
    none
  }

  io.lock("{folder}/", shared: true)
}
