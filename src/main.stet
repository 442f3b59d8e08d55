// The command line, which takes frames, answers queries and sets bad frames aside.
import cli
import io
import system
import decoding/frames
import ordering/latest { Frame, PointId }
import ordering/withdrawals { Withdrawal }
import storage/batches { Batch }
import storage/queries
import storage/store
import ./arguments { InvalidName, unescape_query_name, unescape_withdrawal }
import ./report

// Keeps the latest known value of each telemetry point in satellites' beacon frames.
data Options {
  store: cli.File,  // the folder that holds the data
  command: Command,
}

type Command =
  // save frames, one JSON object a line, from files or standard input
  | upload(file: List<cli.FileOrDash>)
  | latest(satellite: Text?, point: List<Text>)  // print the latest values, or just those named
  | withdraw(Withdrawal)  // set aside the frames that fit all of the options, now and later
  | restore(Withdrawal)  // lift the withdrawal that has exactly these options
  | withdrawals  // list the withdrawals that are in force

Options is cli.Cli { store as "-s --store FOLDER", command as "COMMAND" }

table Problem      | exit_code: u8 {
  invalid_frame    | 1
  no_value         | 1
  no_withdrawal    | 1
  invalid_name     | 2
  unreadable_input | 2
  store_failed     | 3
  output_lost      | 4
}

type Failure { problem: Problem, message: Text }

// Whether each line so far was blank or a valid frame, and `batch` has each of those frames.
spec fn leaves_no_line_out(batch: Batch) -> Bool {
  every io.Reader.read_line(_, _) returned line {
    if line is some(text) and not text.trim().is_empty() {
      frames.decode(text) returns frame and batch.frames.has(frame)
    }
  }
}

// Whether `after` has the frames in `before`, and others only from the lines so far.
spec fn gains_only_from_frames(before: [Frame], after: [Frame]) -> Bool {
  (every frame in before { after.has(frame) }) and every frame in after {
    before.has(frame) or any frames.decode(_) returned decoded { decoded == frame }
  }
}

spec fn all_have_allowed_names(uploaded: [Frame]) -> Bool {
  every frame in uploaded { frame.has_allowed_names() }
}

// Adds each frame in a file, or else in standard input, to `batch`.
fn read_frames(path: Path?, edit batch: Batch) {
  // It reads the input to its end, and only gives up on a failed read or an invalid frame.
  claim never uses files except [io.reader_or_stdin, io.Reader.read_line]
  claim before io.reader_or_stdin(opened) { opened == path }
  claim if succeeds {
    last io.Reader.read_line returned none and io.Reader.read_line never failed
  }

  claim if fails {
    io.reader_or_stdin failed or io.Reader.read_line failed or frames.decode failed
  }

  claim before frames.decode(text) {
    last io.Reader.read_line returned some(line) and line == text
  }

  claim if succeeds {
    leaves_no_line_out(batch) and batch.size() == old batch.size() + frames.decode.calls.size
  }

  claim gains_only_from_frames(old batch.frames, batch.frames)
  claim if all_have_allowed_names(old batch.frames) { all_have_allowed_names(batch.frames) }

  var reader = io.reader_or_stdin(path), line_number = 0
  while reader.read_line() is some(line) {
    line_number += 1
    if line.trim().is_empty() { continue }
    frame = frames.decode(line) catch e {
      fail Failure {
        problem: :invalid_frame,
        message: "{reader.name}: line {line_number}: {e.message}",
      }
    }

    batch.add(frame)
  }
}

fn frames_text(count: Size) -> Text { count.with_noun("frame", "frames") }
fn points_text(count: Size) -> Text { count.with_noun("point", "points") }

// All the input is read before the store is opened, so that a bad line saves nothing, and a slow
// pipe holds nobody up. Returns the confirmation.
fn upload(store_path: Path, files: [cli.FileOrDash]) -> Text {
  claim if succeeds { store.save returned _ }

  // It saves once, after every input has been read in full.
  claim store.save.calls.size <= 1
  claim before read_frames(_, _) { store.save never called }
  claim before store.save(into, _, _) { into == store_path and read_frames never failed }
  claim before store.save(_, _, _) {
    if files.is_empty() {
      any read_frames(path, _) returned _ { path is none }
    } else {
      every file in files {
        any read_frames(path, _) returned _ { path == file.path() }
      }
    }
  }

  // What it saves is the frames in those lines.
  claim before store.save(_, saved, _) {
    leaves_no_line_out(saved) and gains_only_from_frames([], saved.frames)
  }

  // It never adds a name with a NUL, which no withdrawal could give. Nor one of over 200 bytes,
  // since each name is stored with every one of its points.
  claim before store.save(_, saved, _) { all_have_allowed_names(saved.frames) }

  var batch = Batch.new()
  {
    if files.is_empty() { read_frames(none, edit batch) }
    for file in files { read_frames(file.path(), edit batch) }
  } catch io.Error(e) {
    fail Failure { problem: :unreadable_input, message: "{e}" }
  }

  counts = store.save(store_path, batch) catch e {
    fail Failure { problem: :store_failed, message: "the upload isn't confirmed: {e}" }
  }

  var confirmation = "confirmed {frames_text(batch.size())}, {points_text(counts.updated)} updated"
  if counts.withdrawn > 0 {
    confirmation.add(", {frames_text(counts.withdrawn)} withdrawn")
  }

  "{confirmation}\n"
}

fn withdraw(store_path: Path, withdrawal: Withdrawal) -> Text {
  claim if succeeds {
    any store.withdraw(from, saved) returned _ { from == store_path and saved == withdrawal }
  }

  changed = store.withdraw(store_path, withdrawal) catch e {
    fail Failure { problem: :store_failed, message: "the withdrawal isn't confirmed: {e}" }
  }

  "confirmed withdrawal, {points_text(changed)} changed\n"
}

fn restore(store_path: Path, withdrawal: Withdrawal) -> Text {
  claim if succeeds {
    any store.restore(from, lifted) returned some(_) { from == store_path and lifted == withdrawal }
  }

  outcome = store.restore(store_path, withdrawal) catch e {
    fail Failure { problem: :store_failed, message: "the restore isn't confirmed: {e}" }
  }

  changed = outcome else fail Failure { problem: :no_withdrawal, message: "no such withdrawal" }
  "confirmed restore, {points_text(changed)} changed\n"
}

fn query(store_path: Path, satellite: Text?, points: [Text]) -> Text {
  // The answer is made from the stored table, and has just the points that were asked for.
  claim if succeeds { report.format returned result }
  claim before report.format(shown, rows) {
    (any queries.load(from) returned stored { from == store_path and identical(stored, shown) })
      and every id: PointId {
        rows.has(id) == (shown.has_value(id) and report.is_asked_for(id, satellite, points))
      }
  }

  known = queries.load(store_path) catch e {
    fail Failure { problem: :store_failed, message: "can't read the store: {e}" }
  }

  ids = report.select(known, satellite, points) catch e {
    fail Failure { problem: :no_value, message: e.message() }
  }

  report.format(known, ids)
}

fn list_withdrawals(store_path: Path) -> Text {
  in_force = queries.load_withdrawals(store_path) catch e {
    fail Failure { problem: :store_failed, message: "can't read the store: {e}" }
  }

  report.format_withdrawals(in_force)
}

fn run(options: Options) {
  // Nothing is confirmed until the upload that was asked for has succeeded.
  claim never uses Stdout except [io.write_stdout]
  claim before io.write_stdout(_) {
    if options.command is :upload(named) {
      any upload(into, files) returned _ { into == options.store.path() and files == named }
    }
  }

  claim before io.write_stdout(_) {
    (if options.command is :withdraw(_) { withdraw returned _ })
      and (if options.command is :restore(_) { restore returned _ })
  }

  // A withdrawal's names keep to the same rule as a new frame's.
  claim before store.withdraw(_, saved) { saved.has_allowed_names() }
  claim before store.restore(_, lifted) { lifted.has_allowed_names() }

  store_path = options.store.path()
  output = match options.command {
    :upload(files) => upload(store_path, files)
    :latest(satellite, points) =>
      query(store_path, satellite.map(unescape_query_name), points.map(unescape_query_name))
    :withdraw(selection) => withdraw(store_path, unescape_withdrawal(selection))
    :restore(selection) => restore(store_path, unescape_withdrawal(selection))
    :withdrawals => list_withdrawals(store_path)
  } catch InvalidName(e) {
    fail Failure { problem: :invalid_name, message: e.message }
  }

  io.write_stdout(output) catch e {
    fail Failure { problem: :output_lost, message: "the output was lost: {e}" }
  }
}

fn main() -> u8 {
  options = cli.read<Options>("beacon") catch e { return cli.report(e) }

  // Otherwise `--station oslo --station perth` would be confirmed, but only apply to perth.
  if options.command is :withdraw(_) | :restore(_) {
    _ = cli.read<Options>("beacon", reject_repeats: true) catch e { return cli.report(e) }
  }

  run(options) catch failure {
    return io.report(failure.problem.exit_code, "beacon: {system.unquoted_line(failure.message)}")
  }

  0
}
