// Commands are killed, the power fails and the disk returns errors.
import server/scenarios { check_all_or_nothing, main_host, power_loss, run_command, write_file }
import storage/fixtures { on_host, unpack_older_store }
import /src/main { with_tool }
import ./helpers {
  Change, both_queries, expect_frames_match_table, frame, prepare_changes, rows, send, write_passes,
}

// The log notes its length here after the data is safe. If that write fails, an earlier and shorter
// length stays, which loses nothing.
const length_note = "store/telemetry.end"

// Whether the log still has a record that the disk failed to sync. That's the one case in which a
// power loss may take back what a query has shown.
fn has_failed_sync() -> Bool { main_host().edit_disk(disk => disk.has_lost_writes()) }

test "whatever fails, an upload is whole or absent, and a confirmed one lasts" with scenarios {
  with_tool(() => {
    write_passes()
    expect run_command("-s store upload first").exit_code == 0
    check_all_or_nothing("-s store upload second", reads: ["-s store latest"], ignored_files: [
      length_note,
    ])
  })
}

test "whatever fails in the upload that makes the store, it can be run again" with scenarios {
  with_tool(() => {
    write_passes()
    simulate(() => _ = run_command("-s store upload first"))
    expect run_command("-s store upload first").exit_code == 0
    power_loss()
    expect rows().map(row => row.words().get(2)) == ["0.1", `"safe"`, "7.1"]
  })
}

test "whatever fails, a withdrawal or a restore is whole or absent, and a confirmed one lasts"
    with scenarios {
  set_time_limit(120s)
  change = each(Change.withdraw, Change.restore)
  with_tool(() => {
    prepare_changes()
    check_all_or_nothing(change.arguments, reads: both_queries, ignored_files: [length_note])
  })
}

test "whatever fails, the kept frames are those of the uploads that show" with scenarios {
  set_time_limit(120s)
  is_new_store = each(false, true)
  with_tool(() => {
    if is_new_store { write_passes() } else { prepare_changes() }
    simulate(() => {
      _ = run_command("-s store upload second")
      _ = send(frame(3, 1, `"heater":true`))
    })

    expect send(frame(3, 2, `"radio":true`)).exit_code == 0
    power_loss()
    expect_frames_match_table()
  })
}

test "whatever fails, an upload's nulls and values are saved together" with scenarios {
  with_tool(() => {
    _ = send(frame(1, 1, `"volts":7.9,"temp":21.5`))
    write_file("off", frame(1, 2, `"volts":7.8,"temp":null`))
    check_all_or_nothing("-s store upload off", reads: ["-s store latest"], ignored_files: [
      length_note,
    ])
  })
}

test "whatever fails in the first change to an older store, its values are kept" with scenarios {
  set_time_limit(120s)
  command = each("upload second", "withdraw --station lima")
  with_tool(() => {
    write_passes()
    on_host(() => unpack_older_store("store"))
    old_rows = rows()
    simulate(() => _ = run_command("-s store {command}"))
    expect run_command("-s store {command}").exit_code == 0
    power_loss()
    expect_frames_match_table()
    expect rows("cube heater mode volts") == old_rows
  })
}

test "what a query has shown survives a power loss, even if its upload was cut off" with scenarios {
  with_tool(() => {
    write_passes()
    expect run_command("-s store upload first").exit_code == 0
    confirmed = rows()
    simulate(() => _ = run_command("-s store upload second"))
    may_go_back = has_failed_sync()
    shown = rows()
    power_loss()
    kept = rows()
    expect kept == shown or (may_go_back and kept == confirmed)
  })
}

// The record that the disk refused still reads back, and a later sync succeeds without saving it.
// So a query shows it, though a power loss will take it away. NOTES.md accepts that.
test "an upload that's killed after a failed sync only lasts if it's sent again" with scenarios {
  is_sent_again = each(false, true)
  with_tool(() => {
    write_passes()
    expect run_command("-s store upload first").exit_code == 0
    confirmed = rows()
    faults = "error(Disk.sync_yielding, 3, failed(other)), crash(Disk.truncate_and_reopen, 2), late_power_loss(after_failed_sync, 1)"
    expect simulate(replay: faults, () => run_command("-s store upload second")).stdout == ""
    expect has_failed_sync()

    if is_sent_again { expect run_command("-s store upload second").exit_code == 0 }
    shown = rows()
    expect shown.map(row => row.words().get(2)) == ["0.1", `"safe"`, "3", "7.2"]
    power_loss()
    expect rows() == if is_sent_again { shown } else { confirmed }
  })
}

test "what a query has shown of a new store survives a power loss" with scenarios {
  with_tool(() => {
    write_passes()
    simulate(() => _ = run_command("-s store upload first"))
    may_go_back = has_failed_sync()
    shown = run_command("-s store latest").stdout
    power_loss()
    if shown.contains("cube") {
      expect run_command("-s store latest").stdout == shown or (may_go_back and rows().is_empty())
    }
  })
}
