import model/units { Milliseconds }
import ./planner
import ./sketches { sketch_with_stops }
import ./windows

// Gives each segment's station and first position, in eighths of a turn.
fn starts(margin: Milliseconds, stations: [(Int, Int, Str)]) -> List<(Int, Int)> {
  pass = sketch_with_stops(stations)
  center(pass, planner.choose_segments(pass, margin, windows.find(pass))).map(segment => {
    (segment.station, pass.views[segment.station].pointing(segment.start()).position() / 45_000)
  })
}

test "a segment starts nearest the middle of the stops, and on the lower wrap in a tie" {
  expect starts(0, [(-6, 6, "333")]) == [(0, 3)]
  expect starts(0, [(-6, 6, "555")]) == [(0, -3)]
  expect starts(0, [(-6, 6, "444")]) == [(0, -4)]
  expect starts(0, [(0, 16, "000")]) == [(0, 8)]
}

test "a wrap that would meet a stop is passed over" {
  expect starts(0, [(-6, 6, "34567")]) == [(0, -5)]
}

test "a segment that's handed off can use a wrap that would meet a stop later" {
  expect starts(1000, [(-6, 6, "334567..."), (0, 7, ".11111111")]) == [(0, 3), (1, 1)]
}

test "a segment's first position is at the start of its overlap" {
  // The second station is at 3 as the overlap starts, and at 5 when it takes over.
  expect starts(2000, [(0, 7, "1111."), (-6, 6, ".3455")]) == [(0, 1), (1, 3)]
}

test "a segment leaves the middle if its station couldn't reach its next one from there" {
  expect starts(0, [(-6, 6, "33.4567")]) == [(0, -5), (0, -4)]
}

test "of two segments that have to share a wrap, the earlier one chooses" {
  expect starts(0, [(-6, 6, "33.55")]) == [(0, 3), (0, 5)]
  expect starts(0, [(-6, 6, "55.33")]) == [(0, -3), (0, -5)]
}

test "with time to unwind, each segment starts nearest the middle" {
  expect starts(0, [(-6, 6, "33.....55")]) == [(0, 3), (0, -3)]
}

test "an early handoff counts for more than a wrap near the middle" {
  // On its lower wrap, the second station could acquire the satellite at -1, but a look later.
  expect starts(1000, [(0, 7, "11111."), (-1, 7, ".67777")]) == [(0, 1), (1, 6)]
  expect starts(1000, [(0, 7, "11111."), (-1, 7, "..7777")]) == [(0, 1), (1, -1)]
}
