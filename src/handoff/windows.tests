import ./sketches { sketch, sketch_with_stops }

fn spans(stations: [Str]) -> List<(Int, Int, Int)> {
  find(sketch(stations)).map(window => (window.station, window.first, window.last))
}

test "a window runs as far as the station can follow" {
  expect spans(["0123"]) == [(0, 0, 3)]
  expect spans([".0189."]) == [(0, 1, 2), (0, 3, 4)]
}

test "a single look isn't a window" { expect spans(["0.0.5", "....."]).is_empty() }

test "windows come in the order that they end, and then by station" {
  expect spans(["0000", "00..", "..00"]) == [(1, 0, 1), (0, 0, 3), (2, 2, 3)]
}

test "each wrap has its own window, which ends at a stop" {
  found = find(sketch_with_stops([(-2, 8, "45670123")]))
  expect found.map(window => (window.first, window.last)) == [(0, 4), (2, 7)]
}
