import ./readings { Count }

fn frame(satellite: Name, reboots: Count, seconds: Count, values: List<(Name, Text?)>) -> Frame {
  Frame {
    satellite,
    time: OnboardTime { reboots, seconds },
    station: "oslo",
    heard_at: Moment.epoch(),
    values: Map.of_pairs(values),
  }
}

fn Latest.value(self, satellite: Name, point: Name) -> Text? {
  @readings.get(PointId { satellite, point })?.value
}

test "a late frame only fills in the points that have nothing newer" {
  var known = Latest.new()
  known.apply(frame("cube", 2, 50, [("volts", "7.9")]))
  known.apply(frame("cube", 1, 9_000, [("volts", "6.1"), ("amps", "0.2")]))
  expect known.value("cube", "volts") == "7.9"
  expect known.value("cube", "amps") == "0.2"
}

test "a frame from a later boot replaces the points that it carries, and no others" {
  var known = Latest.new()
  known.apply(frame("cube", 1, 9_000, [("volts", "6.1"), ("amps", "0.2")]))
  known.apply(frame("cube", 2, 5, [("volts", "7.9")]))
  expect known.value("cube", "volts") == "7.9"
  expect known.value("cube", "amps") == "0.2"
}

test "each satellite has its own clock and its own points" {
  var known = Latest.new()
  known.apply(frame("cube", 9, 9, [("volts", "6.1")]))
  known.apply(frame("dove", 1, 1, [("volts", "7.9")]))
  expect known.value("cube", "volts") == "6.1"
  expect known.value("dove", "volts") == "7.9"
}

test "a null clears just its own point, and a late frame doesn't bring a value back" {
  var known = Latest.new()
  known.apply(frame("cube", 1, 1, [("volts", "6.1"), ("amps", "0.2")]))
  known.apply(frame("dove", 1, 1, [("volts", "7.9")]))
  known.apply(frame("cube", 1, 9, [("volts", none), ("spin", none)]))
  known.apply(frame("cube", 1, 5, [("volts", "6.2"), ("spin", "3")]))
  expect known.value("cube", "volts") is none and known.value("cube", "spin") is none
  expect known.value("cube", "amps") == "0.2" and known.value("dove", "volts") == "7.9"
}

test "a batch's news leaves out what's late or already known" {
  var known = Latest.new(), batch = Latest.new()
  known.apply(frame("cube", 2, 50, [("volts", "7.9"), ("amps", "0.2")]))
  batch.apply(frame("cube", 2, 50, [("volts", "7.9"), ("amps", "0.2")]))
  expect known.news_in(batch).readings.is_empty()

  batch.apply(frame("cube", 2, 60, [("amps", "0.3")]))
  news = known.news_in(batch)
  expect news.readings.keys() == [PointId { satellite: "cube", point: "amps" }]

  known.merge(news)
  expect known.readings == batch.readings
}

test "points that change, appear or go are each counted once" {
  var before = Latest.new(), after = Latest.new()
  before.apply(frame("cube", 1, 1, [("same", "1"), ("changes", "1"), ("goes", "1")]))
  after.apply(frame("cube", 1, 1, [("same", "1"), ("changes", "2"), ("appears", "1")]))
  expect before.count_changes(after) == 3 and before.count_changes(before) == 0
}

test "a null is only counted if it takes a row away, and a value if it brings one back" {
  (earlier, later, rows): (List<(Name, Text?)>, List<(Name, Text?)>, Int) = each(
    ([("volts", "7.9")], [("volts", none)], 1),
    ([("volts", none)], [("volts", "7.9")], 1),
    ([("volts", none)], [("volts", none)], 0),
    ([], [("volts", none)], 0),
  )
  var before = Latest.new()
  before.apply(frame("cube", 1, 1, earlier))
  var after = copy before
  after.apply(frame("cube", 1, 2, later))

  expect before.count_updates(before.news_in(after)) == rows
  expect before.count_changes(after) == rows and after.count_changes(before) == rows
}
