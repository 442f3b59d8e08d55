// Commands that run at the same time take turns.
import io
import sim
import server/scenarios { check_concurrent, start_command, wait, write_file }
import storage/fixtures { on_host }
import /src/main { with_tool }
import ./helpers { Change, both_queries, frame, prepare_changes, rows, send, write_passes }

table Concurrent | arguments: Str {
  upload_first   | "-s store upload first"
  upload_second  | "-s store upload second"
  query          | "-s store latest"
}

// Takes a change's turn if that's free, and leaves the log unreadable until the turn ends.
fn spoil_log_for_a_turn() {
  _turn = io.lock("store/", wait: 0s) catch io.Error { reason: :busy, .. } { return }
  log = io.open_to_write("store/telemetry.0")
  contents = log.read_all()
  log.resize(0)
  wait(2s)
  log.add(contents)
}

test "two commands at once act as if one ran after the other" with scenarios {
  set_time_limit(120s)
  first = each(Concurrent.all)
  second = each(Concurrent.all)
  with_tool(() => {
    write_passes()
    _ = send(frame(1, 1, `"volts":7.0`))
    check_concurrent(first.arguments, second.arguments, reads: ["-s store latest"])
  })
}

test "a withdrawal or a restore takes turns with every other command" with scenarios {
  set_time_limit(120s)
  (first, second) = each(
    (Change.upload.arguments, Change.withdraw.arguments),
    (Change.withdraw.arguments, Change.upload.arguments),
    (Change.withdraw.arguments, Change.restore.arguments),
    (Change.restore.arguments, Change.restore.arguments),
    (Change.restore.arguments, "-s store latest"),
    ("-s store withdrawals", Change.withdraw.arguments),
  )
  with_tool(() => {
    prepare_changes()
    check_concurrent(first, second, reads: both_queries)
  })
}

test "queries run side by side, but don't overtake a change that's waiting" with scenarios {
  (change, shown) = each(("upload pass", " 7.1 "), ("withdraw --station oslo", " 6.9 "))
  with_tool(() => {
    _ = send(frame(1, 1, `"volts":7.0`) + frame(1, 0, `"volts":6.9`, "perth"))
    write_file("pass", frame(1, 2, `"volts":7.1`))
    (uploading, late_query) = on_host(() => {
      _slow_query = io.lock("store/", shared: true)
      expect rows() == ["cube volts 7.0 1 1 oslo 2027-01-07T08:00:00.000Z"]

      first = start_command("-s store {change}")
      wait(1s)
      second = start_command("-s store latest")
      wait(1s)
      expect first.exit_code() is none and second.exit_code() is none
      (first, second)
    })

    expect uploading.wait_for_exit(1s) == 0 and late_query.wait_for_exit(1s) == 0
    expect late_query.stdout().contains(shown)
  })
}

test "a query never looks at the log during a change's turn, wherever that begins" with scenarios {
  with_tool(() => {
    _ = send(frame(1, 1, `"volts":7.0`))
    var operation = 1
    loop {
      // The query is paused before each of its file operations, and goes on after a second.
      (shown, spoiled) = sim.pause_at_file_operation(
        operation,
        1s,
        () => rows(),
        _ => on_host(() => spoil_log_for_a_turn()),
      )
      expect shown == ["cube volts 7.0 1 1 oslo 2027-01-07T08:00:00.000Z"]
      if spoiled is none { break }
      operation += 1
    }

    expect operation > 10
  })
}

test "an upload that's held up by a suspended query says so" with scenarios {
  with_tool(() => {
    _ = send("")
    write_passes()
    on_host(() => {
      _suspended_query = io.lock("store/gate/", shared: true)
      uploading = start_command("-s store upload first")
      wait(1m)
      expect uploading.stderr()
        == "beacon: still waiting for another command on store, which may be suspended\n"
    })
  })
}

test "whatever holds commands up, each says so, and then carries on" with scenarios {
  set_time_limit(120s)
  held: Path = if each(false, true) { "store/gate/" } else { "store/" }
  is_shared = each(false, true)
  commands = [each(Concurrent.all), each(Concurrent.all)]
  with_tool(() => {
    _ = send("")
    write_passes()
    processes = on_host(() => {
      _suspended = io.lock(held, shared: is_shared)
      started = commands.map(command => start_command(command.arguments))
      wait(5s)
      expect started.all(process => process.stderr() == "")
      wait(20s)
      for process in started.filter(process => process.exit_code() is none) {
        expect process.stderr().count("waiting for") == 1
      }

      started
    })

    for process in processes { expect process.wait_for_exit(1s) == 0 }
  })
}
