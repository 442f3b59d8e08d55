// A store that's missing or damaged is refused, and isn't taken for an empty one.
import io
import server/scenarios { CommandResult, read_file_bytes, run_command, write_file }
import storage/fixtures { on_host }
import /src/main { with_tool }
import ./helpers { frame, send }

test "a query doesn't take a missing store for an empty one" with scenarios {
  with_tool(() => {
    expect run_command("-s store latest") == CommandResult {
      exit_code: 3,
      stderr: "beacon: can't read the store: \"store/\": no such file or folder\n",
    }
  })
}

test "on a missing store, the commands for withdrawals make nothing" with scenarios {
  command = each("withdraw --station oslo", "restore --station oslo", "withdrawals")
  with_tool(() => {
    answer = run_command("-s store {command}")
    expect answer.exit_code == 3 and answer.stdout == ""
    expect not on_host(() => io.exists("store"))
  })
}

// A copy to a full disk leaves this, and so can a power loss just after a copy.
test "a store whose files were emptied isn't taken for a new one" with scenarios {
  with_tool(() => {
    _ = send(frame(4, 10, `"volts":7.9`))
    for suffix in ["0", "1", "end"] { write_file("store/telemetry.{suffix}", "") }

    for answer in [run_command("-s store latest"), send(frame(3, 90_000, `"volts":6.1`))] {
      expect answer.exit_code == 3 and answer.stdout == ""
    }
  })
}

test "a copy that's cut to a few bytes is reported as damaged, and left alone" with scenarios {
  (first_size, second_size) = each((1, 0), (8, 0), (15, 0), (16, 0), (15, 15))
  with_tool(() => {
    _ = send(frame(4, 10, `"volts":7.9`))
    files = [("0", first_size), ("1", second_size), ("end", 99)].map(((suffix, size)) => {
      whole = read_file_bytes("store/telemetry.{suffix}") else panic("an upload makes it")
      ("copy/telemetry.{suffix}", copy whole.first_items(size))
    })

    for (path, contents) in files { write_file(path, contents) }

    for command in ["latest", "upload"] {
      answer = run_command("-s copy {command}", input: frame(3, 10, `"volts":6.1`, "perth"))
      expect answer.exit_code == 3 and answer.stdout == "" and answer.stderr.contains("damaged")
      for (path, contents) in files { expect read_file_bytes(path) == contents }
    }
  })
}
