import ./sketches { limits }

// Times are in milliseconds, and the mount turns 10 degrees a second.
fn visit(start: Int, end: Int, degrees: Int) -> Visit {
  from = Pointing { time: start, azimuth: degrees * 1000, elevation: 0, horizon_elevation: 0 }
  Visit { from, to: Pointing { ..from, time: end } }
}

fn booked_from_10_to_20_seconds() -> Diary {
  var diary = Diary(limits)
  diary.book(visit(10_000, 20_000, degrees: 0))
  diary
}

test "there's no room for a visit that overlaps another" {
  (start, end) =
    each((9000, 10_001), (10_000, 20_000), (12_000, 13_000), (19_999, 21_000), (0, 30_000))
  expect not booked_from_10_to_20_seconds().has_room(visit(start, end, degrees: 0))
}

test "visits may touch if the mount needn't move" {
  (start, end) = each((0, 10_000), (20_000, 30_000))
  expect booked_from_10_to_20_seconds().has_room(visit(start, end, degrees: 0))
}

test "the mount needs time to slew, both before and after" {
  diary = booked_from_10_to_20_seconds()
  expect diary.has_room(visit(0, 7000, degrees: 330))
  expect not diary.has_room(visit(0, 7001, degrees: 330))
  expect diary.has_room(visit(23_000, 30_000, degrees: 30))
  expect not diary.has_room(visit(22_999, 30_000, degrees: 30))
}

test "a visit can be booked before an earlier booking" {
  var diary = booked_from_10_to_20_seconds()
  diary.book(visit(0, 1000, degrees: 0))
  expect diary.visits.map(booked => booked.from.time) == [0, 10_000]
}
