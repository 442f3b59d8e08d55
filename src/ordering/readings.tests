fn reading(
  reboots: Count,
  seconds: Count,
  value: Text? = "1",
  station: Name = "oslo",
  heard: u32 = 0,
) -> Reading {
  Reading {
    time: OnboardTime { reboots, seconds },
    value,
    station,
    heard_at: Moment.from_seconds(heard),
  }
}

fn beats(winner: Reading, loser: Reading) -> Bool {
  winner.supersedes(loser) and not loser.supersedes(winner)
}

test "within a boot, more seconds are newer" { expect beats(reading(3, 100), reading(3, 99)) }

test "a later boot is newer, even with fewer seconds" {
  expect beats(reading(4, 0), reading(3, Int.max_value()))
}

test "a station's clock doesn't make an old frame new" {
  expect beats(reading(3, 100, heard: each(0, 2_000)), reading(3, 99, heard: 1_000))
}

test "a reading doesn't supersede itself" (any_reading: Reading) {
  expect not any_reading.supersedes(any_reading)
}

test "the station that heard a frame first is credited, and then the first by name" {
  expect beats(reading(3, 9, station: "perth", heard: 1), reading(3, 9, station: "oslo", heard: 2))
  expect beats(reading(3, 9, station: "oslo"), reading(3, 9, station: "perth"))
}

test "frames that disagree are settled by their values, whoever heard one first" {
  expect beats(reading(3, 9, "7.8", heard: each(0, 2)), reading(3, 9, "7.9", heard: 1))
}

test "in the same second any value beats a null, whoever heard one first" {
  value = Text(each("true", "false", "-1", "0", `""`, `"null"`))
  expect beats(reading(3, 9, value, heard: each(0, 2)), reading(3, 9, none, heard: 1))
}

test "a null beats an older value, and loses to a newer one" {
  expect beats(reading(3, 9, none), reading(3, 8)) and beats(reading(4, 0), reading(3, 9, none))
}
