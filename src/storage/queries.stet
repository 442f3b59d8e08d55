// Reads a store for a query, which only needs permission to read.
pub module

import ordering/latest { Latest }
import ordering/withdrawals { Withdrawal }
import server/wal
import ./log_files
import ./records { State }
import ./turns

// Returns the stored table.
pub fn load(store_path: Path) -> Latest {
  claim if succeeds {
    any read_state(from) returned state { from == store_path and identical(state.latest, result) }
  }

  read_state(store_path).latest
}

// Returns the withdrawals that are in force.
pub fn load_withdrawals(store_path: Path) -> List<Withdrawal> { read_state(store_path).withdrawals }

fn read_state(store_path: Path) -> State {
  // Either file may be the one in use, so both are synced before anything is read.
  claim before wal.read(_, _, _) { log_files.are_synced(store_path) }

  // A store with no log is never shown as an empty table.
  claim if succeeds { log_files.condition(store_path) returned :begun }

  _turn = turns.wait_to_read(store_path)
  log_files.condition(store_path).fail_if_damaged_or_missing()

  // An upload that was killed may have left a record that isn't on the disk yet. Without this, an
  // operator could be shown a value, and then an older one after a power loss.
  log_files.sync(store_path)
  log_files.replay(store_path)
}
