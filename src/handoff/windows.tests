import ./sketches { sketch }

fn spans(stations: [Str]) -> List<(Int, Int, Int)> {
  sketch(stations).windows().map(window => (window.station, window.first, window.last))
}

test "names what stops a station at each step" {
  pass = sketch([".0130^"])
  expect pass.obstacle(0, 0) == :mask
  expect pass.obstacle(0, 1) is none
  expect pass.obstacle(0, 2) == :azimuth_rate
  expect pass.obstacle(0, 4) == :elevation_rate
}

test "a station is only called busy if it could otherwise follow" {
  free = sketch([".0130^"])
  busy = View { ..free.views[0], is_busy: List.filled(5, true) }
  pass = PassViews { times: free.times, views: [busy] }
  expect List.filled_by(5, step => pass.obstacle(0, step))
    == [:mask, :busy, :azimuth_rate, :azimuth_rate, :elevation_rate]
}

test "lists each kind of obstacle in an interval once" {
  pass = sketch(["..050^"])
  expect pass.obstacles(0, 0, 4000) == [:mask, :azimuth_rate]
  expect pass.obstacles(0, 4000, 5000) == [:elevation_rate]
  expect sketch(["055"]).obstacles(0, 0, 2000) == [:azimuth_rate, :changeover]
}

test "a window runs as far as the station can follow" {
  expect spans(["0123"]) == [(0, 0, 3)]
  expect spans([".0189."]) == [(0, 1, 2), (0, 3, 4)]
}

test "a single look isn't a window" { expect spans(["0.0.5", "....."]).is_empty() }

test "windows come in the order that they end, and then by station" {
  expect spans(["0000", "00..", "..00"]) == [(1, 0, 1), (0, 0, 3), (2, 2, 3)]
}
