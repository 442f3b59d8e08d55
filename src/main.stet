// The command line: `beacon upload` takes frames, and `beacon latest` answers queries.
import cli
import io
import system
import decoding/frames
import ordering/latest { Latest }
import storage/store
import ./report

// Keeps the latest known value of each telemetry point in satellites' beacon frames.
data Options {
  store: cli.File,  // the folder that holds the data
  command: Command,
}

type Command =
  // save frames, one JSON object a line, from files or standard input
  | upload(file: List<cli.FileOrDash>)
  | latest(satellite: Text?, point: List<Text>)  // print the latest values, or just those named

Options is cli.Cli { store as "-s --store FOLDER", command as "COMMAND" }

table Problem      | exit_code: u8 {
  invalid_frame    | 1
  never_heard      | 1
  unreadable_input | 2
  store_failed     | 3
  output_lost      | 4
}

type Failure { problem: Problem, message: Text }

// Applies each frame in a file, or else in standard input, to `batch`. Returns how many it read.
fn read_frames(path: Path?, edit batch: Latest) -> Int {
  reader = io.reader_or_stdin(path)
  name = reader.name
  var line_number = 0, frame_count = 0
  reader.each_line(line => {
    line_number += 1
    if line.trim().is_empty() { return }
    frame = frames.decode(line) catch e {
      fail Failure { problem: :invalid_frame, message: "{name}: line {line_number}: {e.message}" }
    }

    batch.apply(frame)
    frame_count += 1
  })

  frame_count
}

// All the input is read before the store is opened, so that a bad line saves nothing, and a slow
// pipe holds nobody up. Returns the confirmation.
fn upload(folder: Path, files: [cli.FileOrDash]) -> Text {
  claim if succeeds { store.save returned _ }

  var batch = Latest.new(), frame_count = 0
  {
    if files.is_empty() { frame_count = read_frames(none, edit batch) }
    for file in files { frame_count += read_frames(file.path(), edit batch) }
  } catch io.Error(e) {
    fail Failure { problem: :unreadable_input, message: "{e}" }
  }

  updated = store.save(folder, batch) catch e {
    fail Failure { problem: :store_failed, message: "the upload isn't confirmed: {e}" }
  }

  "confirmed {frame_count.with_noun("frame", "frames")}, {updated.with_noun("point", "points")} updated\n"
}

fn query(folder: Path, satellite: Text?, points: [Text]) -> Text {
  known = store.load(folder) catch e {
    fail Failure { problem: :store_failed, message: "can't read the store: {e}" }
  }

  ids = report.select(known, satellite, points) catch e {
    fail Failure { problem: :never_heard, message: "no frame has been uploaded for {e.subject}" }
  }

  report.format(known, ids)
}

fn run(options: Options) {
  folder = options.store.path()
  output = match options.command {
    :upload(files) => upload(folder, files)
    :latest(satellite, points) => query(folder, satellite, points)
  }

  io.write_stdout(output) catch e {
    fail Failure { problem: :output_lost, message: "the output was lost: {e}" }
  }
}

fn main() -> u8 {
  options = cli.read<Options>("beacon") catch e { return cli.report(e) }
  run(options) catch failure {
    return io.report(failure.problem.exit_code, "beacon: {system.unquoted_line(failure.message)}")
  }

  0
}
