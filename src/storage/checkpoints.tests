// Checkpoints are cut off, or run beside other commands, on a simulated machine.
import io
import server/scenarios { check_all_or_nothing, check_concurrent, power_loss, run_command }
import ./fixtures { on_host }
import ./footprint { Bulk, log_bytes }
import ./helpers { batch, make_store_in_file, second_six, table_of }
import ./queries { load }
import ./store { save, withdraw }

// With no arguments, this prints the store. With a point's name, it saves a reading that's long
// enough to make a checkpoint due in a small store.
fn checkpointing_tool() -> u8 {
  {
    if Env.args().first() is some(point) {
      _ = save("store", batch(1, "{point}", "1".repeat(1_000)), checkpoint_bytes: 1)
    } else {
      Console.print("{load("store").readings.keys().map(id => id.point).sorted()}")
    }
  } catch e {
    return io.report(1, "{e}")
  }

  0
}

fn withdrawing_tool() -> u8 {
  _ = withdraw("store", second_six) catch e { return io.report(1, "{e}") }
  0
}

// A checkpoint isn't due until the log has grown by the size of the last one, so a test of
// checkpoints has to start small.
fn start_small_store(in_file: Int) { on_host(() => make_store_in_file(in_file)) }

test "an upload by checkpointing_tool makes a checkpoint" with scenarios {
  scenarios.run(checkpointing_tool, autostart: false, () => {
    start_small_store(each(0, 1))
    expect run_command("volts").stderr.contains("the log was rewritten")
  })
}

test "whatever fails during a checkpoint, nothing that was confirmed is lost" with scenarios {
  scenarios.run(checkpointing_tool, autostart: false, () => {
    start_small_store(in_file: each(0, 1))

    // Which of the log's files holds the table depends on whether the checkpoint was finished.
    check_all_or_nothing("volts", reads: [""], ignored_files: [
      "store/telemetry.0", "store/telemetry.1", "store/telemetry.end",
    ])
  })
}

test "what a query has shown survives a power loss, whichever file the log is in" with scenarios {
  number = each(0, 1)
  scenarios.run(checkpointing_tool, autostart: false, () => {
    start_small_store(in_file: number)
    simulate(() => _ = run_command("volts"))
    shown = run_command("")
    expect shown.exit_code == 0
    power_loss()
    expect run_command("") == shown
  })
}

// Some of these uploads end with a checkpoint, and one writes a note after that.
test "whatever fails in a run of uploads, the store isn't then taken for a bad copy"
    with scenarios {
  set_time_limit(120s)
  scenarios.run(checkpointing_tool, autostart: false, () => {
    simulate(() => for point in ["mode", "volts", "amps"] { _ = run_command(point) })
    power_loss()
    expect run_command("spin").exit_code == 0
    expect run_command("").stdout.contains("spin")
  })
}

test "a checkpoint doesn't disturb a query or another upload" with scenarios {
  set_time_limit(120s)
  (first, second) = each(("volts", ""), ("", "volts"), ("volts", "amps"))
  scenarios.run(checkpointing_tool, autostart: false, () => {
    start_small_store(in_file: each(0, 1))
    check_concurrent(first, second, reads: [""])
  })
}

test "whatever cuts off a flood's withdrawal, the log is small once that's run again"
    with scenarios {
  set_time_limit(120s)
  scenarios.run(withdrawing_tool, autostart: false, () => {
    _ = on_host(() => save("store", batch(5, "volts", "7.9")))
    on_host(() => Bulk.long_value.upload())

    simulate(() => _ = run_command(""))
    expect run_command("").exit_code == 0
    power_loss()
    (stored, size) = on_host(() => (load("store"), log_bytes()))
    expect stored.readings == table_of(5, "volts", "7.9").readings and size < 1_000
  })
}
