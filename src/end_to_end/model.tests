// Generated runs of commands are compared with a slow model, which shares no code with the program.
import server/scenarios { CommandResult, run_command }
import /src/main { with_tool }
import ./helpers { frame, output_of, rows, send }

// Generated frames have few distinct values, so that ties and duplicates are common.
type Small = Int where 0 <= it <= 2

// As text, null sorts after all of these but true.
table Sent | json: Str {
  zero     | "0"
  one      | "1"
  two      | "2"
  null     | "null"
  word     | `"null"`
  flag     | "true"
}

data Heard {
  satellite: Bool,
  reboots: Small,
  seconds: Small,
  station: Small,
  hour: Small,
  amps: Sent?,
  volts: Sent?,
}

fn Heard.line(self) -> Text {
  var points = List<Text>()
  if @volts is some(volts) { points.push("\"volts\":{volts.json}") }
  if @amps is some(amps) { points.push("\"amps\":{amps.json}") }
  frame(@reboots, @seconds, points.join(","), "s{@station}", @hour, "{@satellite}")
}

fn Heard.time(self) -> Text { "2027-01-07T0{@hour}:00:00.000Z" }

// Finds a point's latest frame from the spec and NOTES.md, by sorting all that was ever heard.
fn model_best(history: [Heard], satellite: Bool, point: Str) -> (Heard, Sent)? {
  var candidates = List<(Heard, Sent)>()
  for heard in history.filter(heard => heard.satellite == satellite) {
    if point == "amps" and heard.amps is some(sent) { candidates.push((heard, sent)) }
    if point == "volts" and heard.volts is some(sent) { candidates.push((heard, sent)) }
  }

  candidates.min_by(
    ((heard, sent)) => (
      -heard.reboots,
      -heard.seconds,
      sent is :null,
      sent.json,
      heard.hour,
      heard.station,
    )
  )
}

fn model_rows(history: [Heard]) -> List<Text> {
  var expected = List<Text>()
  for satellite in [false, true] {
    for point in ["amps", "volts"] {
      (heard, sent) = model_best(history, satellite, point) else continue
      if sent is :null { continue }
      expected.push(
        "{satellite} {point} {sent.json} {heard.reboots} {heard.seconds} s{heard.station} {heard.time()}"
      )
    }
  }

  expected
}

// Says what a query finds no value for, if anything.
fn model_refusal(history: [Heard], satellite: Bool, points: [Str]) -> Text? {
  is_known = model_rows(history).any(row => row.starts_with("{satellite}"))
  for point in points {
    match model_best(history, satellite, point) {
      some((heard, :null)) => {
        frame_named = "reboots {heard.reboots}, seconds {heard.seconds}, heard by s{heard.station}"
        return "{point} of {satellite}: cleared at {frame_named} at {heard.time()}"
      }
      some(_) => {}
      none => return if is_known { "{point} of {satellite}" } else { "{satellite}" }
    }
  }

  if is_known { none } else { "{satellite}" }
}

data Selection {
  satellite: Bool?,
  reboots: Small?,
  seconds: Small?,
  station: Small?,
  from: Small?,
  hours: Small?,  // `until` is this many hours after `from`, and one more.
}

// Leaves out or adds options until the rest are allowed together.
fn Selection.allowed(self) -> Selection {
  reboots = if @satellite is none { none } else { @reboots }
  Selection {
    ..self,
    reboots,
    seconds: if reboots is none { none } else { @seconds },
    station: if @satellite is none { some(@station else 0) } else { @station },
  }
}

fn Selection.until(self) -> Int? { @hours.map(hours => (@from else 0) + hours + 1) }

fn Selection.options(self) -> Text {
  [
    @satellite.map(satellite => "--satellite {satellite}"),
    @reboots.map(reboots => "--reboots {reboots}"),
    @seconds.map(seconds => "--seconds {seconds}"),
    @station.map(station => "--station s{station}"),
    @from.map(hour => "--from 2027-01-07T0{hour}:00:00Z"),
    @until().map(hour => "--until 2027-01-07T0{hour}:00:00Z"),
  ]
    .filter_map(option => option)
    .join(" ")
}

fn Selection.fits(self, heard: Heard) -> Bool {
  (@satellite else heard.satellite) == heard.satellite
    and (@reboots else heard.reboots) == heard.reboots
    and (@seconds else heard.seconds) == heard.seconds
    and (@station else heard.station) == heard.station
    and (@from else 0) <= heard.hour < (@until() else 24)
}

fn remaining(history: [Heard], in_force: [Selection]) -> List<Heard> {
  history.filter(heard => not in_force.any(selection => selection.fits(heard)))
}

fn frames_text(count: Size) -> Text { count.with_noun("frame", "frames") }

// Says how many points have a row that's in only one of the two answers.
fn points_changed(before: [Text], after: [Text]) -> Text {
  changed = (before + after).filter(row => before.has(row) != after.has(row))
  points = Set.of(changed.map(row => row.words().list()[..2].join(" ")))
  points.size.with_noun("point", "points")
}

type Uploads = List<List<Heard>> where it.size <= 6

// A restore picks one of the withdrawals so far, which may already have been lifted.
type Step = upload(List<Heard>) | withdraw(Selection) | restore(Small)
type Steps = List<Step> where it.size <= 12

test "any uploads match a model, and so do their frames reversed or sent again" (uploads: Uploads)
    with scenarios {
  with_tool(() => {
    var history = List<Heard>()
    for batch in uploads {
      expect send(batch.map(heard => heard.line()).join("")).exit_code == 0
      history.extend(batch)
      expect rows() == model_rows(history)
    }

    reversed = history.reversed().map(heard => heard.line()).join("")
    expect send(reversed).stdout.ends_with(", 0 points updated\n")
    expect run_command("-s other upload", input: reversed).exit_code == 0
    expect run_command("-s other latest") == run_command("-s store latest")
  })
}

test "any named query is answered, or says just which name has no value, and which null cleared it" (
  history: List<Heard>,
  withdrawn: Selection?,
) with scenarios {
  in_force = [withdrawn].filter_map(drawn => drawn?.allowed())
  left = remaining(history, in_force)
  with_tool(() => {
    _ = send(history.map(heard => heard.line()).join(""))
    for selection in in_force { _ = output_of("withdraw {selection.options()}") }
    for satellite in [false, true] {
      for named in ["", "amps", "volts", "volts amps", "spin amps", "amps spin"] {
        points = named.words().list()
        if model_refusal(left, satellite, points) is some(subject) {
          expect run_command("-s store latest {satellite} {named}")
            == CommandResult { exit_code: 1, stderr: "beacon: no value is known for {subject}\n" }
        } else {
          expect rows("{satellite} {named}") == model_rows(left).filter(row => {
            cells = row.words().list()
            cells[0] == "{satellite}" and (points.is_empty() or points.has(cells[1]))
          })
        }
      }
    }
  })
}

test "any uploads, withdrawals and restores show and count what a model does" (
  first: List<Heard>,
  steps: Steps,
) with scenarios {
  set_time_limit(120s)
  with_tool(() => {
    _ = send(first.map(heard => heard.line()).join(""))
    var history = copy first, made = List<Selection>(), in_force = List<Selection>()
    for step in steps {
      before = model_rows(remaining(history, in_force))
      match step {
        :upload(batch) => {
          history.extend(batch)
          updated = points_changed(before, model_rows(remaining(history, in_force)))
          withdrawn = batch.size - remaining(batch, in_force).size
          ending = if withdrawn == 0 { "" } else { ", {frames_text(withdrawn)} withdrawn" }
          expect output_of("upload", batch.map(heard => heard.line()).join(""))
            == "confirmed {frames_text(batch.size)}, {updated} updated{ending}\n"
        }
        :withdraw(drawn) => {
          selection = drawn.allowed()
          made.push(selection)
          in_force.push_unique(selection)
          changed = points_changed(before, model_rows(remaining(history, in_force)))
          expect output_of("withdraw {selection.options()}")
            == "confirmed withdrawal, {changed} changed\n"
        }
        :restore(age) => {
          selection = made.last_items(age + 1).first() else continue
          expected = if in_force.has(selection) {
            in_force.retain(other => other != selection)
            changed = points_changed(before, model_rows(remaining(history, in_force)))
            CommandResult { stdout: "confirmed restore, {changed} changed\n" }
          } else {
            CommandResult { exit_code: 1, stderr: "beacon: no such withdrawal\n" }
          }

          expect run_command("-s store restore {selection.options()}") == expected
        }
      }

      expect rows() == model_rows(remaining(history, in_force))
      expect output_of("withdrawals").lines().size == 1 + in_force.size
    }
  })
}
