import ./sketches { sketch }

// Station 0 can follow until look 4, and the window runs from `ready` to look 8. Returns where the
// next segment is acquired and where it starts.
fn entry(
  station: Size,
  ready: Size,
  margin: Milliseconds,
  min_segment: Milliseconds = 0,
) -> (Int, Int)? {
  pass = sketch(["000009999", "000000000"], min_segment)
  previous = Segment { station: 0, path: 0, acquire: 1, first: 1, last: 4 }
  window = Window { station, path: 0, first: ready, last: 8 }
  next = try continuation(pass, margin, previous, window, ready)
  (next.acquire, next.first)
}

test "a handoff comes as soon as both stations have tracked for the margin" {
  expect entry(1, ready: 2, margin: 2000) == (2, 4)
  expect entry(1, ready: 2, margin: 1) == (2, 3)
  expect entry(1, ready: 0, margin: 2000) == (1, 3)
}

test "with no margin, one shared look is enough" { expect entry(1, ready: 4, margin: 0) == (4, 4) }

test "an overlap that's a millisecond short becomes a break of at least the margin" {
  expect entry(1, ready: 2, margin: 2001) == (7, 7)
  expect entry(1, ready: 2, margin: 3001) is none
}

test "a station needs no margin to resume its own pass" {
  expect entry(0, ready: 5, margin: 60_000) == (5, 5)
}

test "the largest margin doesn't overflow" {
  expect entry(1, ready: 0, margin: Int.max_value()) is none
}

test "the overlap of a handoff that waited starts at the last look that gives the margin" {
  expect entry(1, ready: 0, margin: 1000, min_segment: 2001) == (3, 4)
  expect entry(1, ready: 0, margin: 1001, min_segment: 2001) == (2, 4)
  expect entry(1, ready: 0, margin: 0, min_segment: 2001) == (4, 4)
}

test "a handoff that needn't wait keeps its overlap" {
  expect entry(1, ready: 0, margin: 0, min_segment: 1000) == (1, 2)
}

test "a segment after a break has to be long enough" {
  expect entry(1, ready: 4, margin: 2000, min_segment: 2000) == (6, 6)
  expect entry(1, ready: 4, margin: 2000, min_segment: 2001) is none
}
