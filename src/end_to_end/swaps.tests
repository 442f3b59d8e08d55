// A store is renamed, or a link to it is switched, while a change is under way.
import file_details
import io
import sim
import server/scenarios { run_command, start_command, wait }
import storage/fixtures { on_host, unpack_older_store }
import /src/main { with_tool }
import ./helpers { Change, frame, output_of, prepare_changes, rows, send }

// Does `mv store old; mv other store`.
fn swap_stores() {
  io.rename("store", "old", durable: false)
  io.rename("other", "store", durable: false)
}

// Makes `to` a copy of the store in `from`.
fn copy_store(from: Str, to: Str) {
  on_host(() => {
    io.remove_tree("./{to}")
    io.make_folders("./{to}")
    for name in io.list_names("./{from}").filter(name => name != "gate") {
      io.copy_file("./{from}/{name}", "./{to}/{name}")
    }
  })
}

// What a store shows, and what its kept frames give when the table is made again from them.
fn contents_of(store: Str) -> List<(Int, Text)> {
  ["latest", "withdrawals", "withdraw --station nobody", "latest"].map(command => {
    answer = run_command("-s {store} {command}")
    (answer.exit_code, answer.stdout)
  })
}

// Returns the store's contents as they are, and as the command would leave them.
fn before_and_after(store: Str, command: Str) -> (List<(Int, Text)>, List<(Int, Text)>) {
  for name in ["before", "after"] { copy_store(store, name) }
  expect run_command("-s after {command}").exit_code == 0
  (contents_of("before"), contents_of("after"))
}

// The command is given `current`, which leads to the store `a` until it's swapped for `b`.
type Swap = by_renames | by_link

fn Swap.put_in(self, store: Str) {
  match self {
    :by_renames => io.rename("./{store}", "current", durable: false)
    :by_link => file_details.make_symlink(if store == "a" { "a" } else { "b" }, "current")
  }
}

fn Swap.take_out(self, store: Str) {
  match self {
    :by_renames => io.rename("current", "./{store}", durable: false)
    :by_link => io.remove("current", durable: false)
  }
}

fn Swap.replace(self, store: Str, by: Str) {
  on_host(() => {
    @take_out(store)
    @put_in(by)
  })
}

table Trial      | first: Str | second: Str | command: Str {
  upload         | "store"    | "small"     | "upload second"
  upload_to_more | "small"    | "store"     | "upload second"
  first_upload   | "empty"    | "store"     | "upload second"
  withdraw       | "store"    | "small"     | "withdraw --satellite cube --reboots 2"
  withdraw_older | "older"    | "store"     | "withdraw --satellite cube --reboots 4"
  restore        | "store"    | "small"     | "restore --station perth"
}

// Runs a command on `current`, and swaps in `b` just before this file operation. It may swap `a`
// back some operations later. Returns the exit code, or none if the command ended before the swap.
fn run_with_swap(command: Str, swap: Swap, operation: Int, back_after: Int?) -> Int? {
  on_host(() => swap.put_in("a"))
  (process, swapped) = sim.pause_at_file_operation(
    operation,
    1m,
    () => {
      started = start_command("-s current {command}")
      wait(10s)
      started
    },
    _ => {
      swap.replace("a", by: "b")
      wait(20s)
    },
  )
  if swapped is none {
    expect process.exit_code() == 0
    return none
  }

  var in_place = "b"
  if back_after is some(later) {
    (_, swapped_back) = sim.pause_at_file_operation(
      later,
      1m,
      () => process.wait_for_exit(1m),
      _ => swap.replace("b", by: "a"),
    )
    if swapped_back is not none { in_place = "a" }
  }

  exit_code = process.wait_for_exit(1m) else panic("it hangs")
  on_host(() => swap.take_out(in_place))
  exit_code
}

test "a store that's swapped in during an upload keeps its frames" with scenarios {
  (early, late) = (frame(4, 10, `"volts":7.9`), frame(4, 20, `"volts":0`, "perth"))
  operation = 10 * each(1..=10)
  with_tool(() => {
    _ = send(early)
    for input in [early, late] { _ = run_command("-s other upload", input: input) }
    (_, swapped) = sim.pause_at_file_operation(
      operation,
      1m,
      () => send(frame(4, 30, `"amps":0.2`)),
      _ => on_host(() => swap_stores()),
    )
    if swapped is none { on_host(() => swap_stores()) }

    expect output_of("withdraw --station perth") == "confirmed withdrawal, 1 point changed\n"
    expect rows("cube volts") == ["cube volts 7.9 4 10 oslo 2027-01-07T08:00:00.000Z"]
  })
}

test "a change fails, and says so, if its store is swapped while it waits for its turn"
    with scenarios {
  (change, swap) = (each(Change.all), each(Swap.all))
  with_tool(() => {
    prepare_changes()
    for name in ["a", "b"] { copy_store("store", name) }
    on_host(() => swap.put_in("a"))
    process = on_host(() => {
      _slow_query = io.lock("current/", shared: true)
      waiting = start_command(change.arguments.replace("-s store", "-s current"))
      wait(1s)
      swap.replace("a", by: "b")
      waiting
    })

    expect process.wait_for_exit(1m) == 3 and process.stdout() == ""
    expect process.stderr()
      .ends_with("isn't confirmed: the store was moved or replaced meanwhile\n")
    unchanged = contents_of("store")
    expect contents_of("a") == unchanged and contents_of("current") == unchanged
  })
}

test "whenever two stores are swapped, a change is made in full to one of them, or to neither"
    with scenarios {
  set_time_limit(120s)
  trial = each(Trial.all)
  (swap, back_after): (Swap, Int?) = each((:by_renames, none), (:by_link, none), (:by_renames, 35))
  with_tool(() => {
    prepare_changes()
    _ = run_command("-s small upload", input: frame(2, 9, `"spin":1`, "lima"))
    _ = run_command("-s small withdraw --station perth")
    on_host(() => io.make_folders("empty"))
    on_host(() => unpack_older_store("older"))
    (a_before, a_after) = before_and_after(trial.first, trial.command)
    (b_before, b_after) = before_and_after(trial.second, trial.command)

    // An upload that fails may still have made the store.
    _ = run_command("-s blank upload")
    a_unchanged = [a_before, if trial is :first_upload { contents_of("blank") } else { a_before }]

    var operation = 1, harmful = List<Int>()
    loop {
      copy_store(trial.first, "a")
      copy_store(trial.second, "b")
      exit_code = run_with_swap(trial.command, swap, operation, back_after) else break

      (a, b) = (contents_of("a"), contents_of("b"))
      is_made = (a, b) == (a_after, b_before) or (a, b) == (a_before, b_after)
      is_absent = a_unchanged.has(a) and b == b_before
      if not ((is_made and exit_code is 0 | 3) or (is_absent and exit_code == 3)) {
        harmful.push(operation)
      }

      operation += 1
    }

    expect operation > 30 and harmful == []
  })
}
