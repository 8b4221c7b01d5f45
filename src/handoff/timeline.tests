import ./sketches { sketch }

// Gives each interval's start, end and station, which is -1 if it's uncovered.
fn outline(margin: Milliseconds, stations: [Str]) -> List<(Int, Int, Int)> {
  schedule(sketch(stations), margin)
    .map(interval => (interval.start, interval.end, interval.segment?.station else -1))
}

test "a pass that nobody can follow is one uncovered interval" {
  expect outline(0, ["0505"]) == [(0, 3000, -1)]
}

test "a handoff has nothing between its segments" {
  expect outline(1000, ["000..", ".0000"]) == [(0, 2000, 0), (2000, 4000, 1)]
}

test "uncovered intervals fill the start, the middle and the end" {
  expect outline(0, [".00.00."])
    == [(0, 1000, -1), (1000, 2000, 0), (2000, 4000, -1), (4000, 5000, 0), (5000, 6000, -1)]
}
