import ./readings { OnboardTime }

const garbled = Frame {
  satellite: "cube",
  time: OnboardTime { reboots: 68, seconds: 20 },
  station: "perth",
  heard_at: Moment.from_seconds(100),
  values: Map(),
}

test "a frame has to fit every option that's given" {
  exact = Withdrawal { satellite: "cube", reboots: 68, seconds: 20, station: "perth" }
  expect exact.matches(garbled)
  expect not each(
    Withdrawal { ..exact, satellite: "Cube" },
    Withdrawal { ..exact, reboots: 4 },
    Withdrawal { ..exact, seconds: 21 },
    Withdrawal { ..exact, station: "pert" },
  ).matches(garbled)
}

test "an option that's left out fits any frame" {
  expect each(
    Withdrawal { satellite: "cube" },
    Withdrawal { satellite: "cube", reboots: 68 },
    Withdrawal { station: "perth" },
  ).matches(garbled)
}

test "from is included and until isn't, to the microsecond" {
  offset = each(-1us, 0us, 1us)
  time = garbled.heard_at + offset
  expect Withdrawal { station: "perth", from: time }.matches(garbled) == (offset <= 0us)
  expect Withdrawal { station: "perth", until: time }.matches(garbled) == (offset > 0us)
}

test "a frame is set aside while any withdrawal matches it" {
  (matching, other) = (Withdrawal { station: "perth" }, Withdrawal { station: "oslo" })
  expect is_set_aside(garbled, [other, matching]) and is_set_aside(garbled, [matching, other])
  expect not is_set_aside(garbled, [other]) and not is_set_aside(garbled, [])
}
