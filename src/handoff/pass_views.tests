import ./sketches { sketch, sketch_with_stops }

test "names what stops a station at each step" {
  pass = sketch([".0130^"])
  expect pass.obstacle(0, 0, 0) == :mask
  expect pass.obstacle(0, 0, 1) is none
  expect pass.obstacle(0, 0, 2) == :azimuth_rate
  expect pass.obstacle(0, 0, 4) == :elevation_rate
}

// Returns the pass with its first station alone, which is busy all the time on this wrap.
fn with_busy_wrap(pass: PassViews, wrap: Size) -> PassViews {
  var view = pass.views[0]
  view.wraps[wrap].is_busy = List.filled(pass.times.size - 1, true)
  PassViews { ..pass, views: [view] }
}

test "a station is only called busy if it could otherwise follow" {
  pass = with_busy_wrap(sketch([".0130^"]), 0)
  expect List.filled_by(5, step => pass.obstacle(0, 0, step))
    == [:mask, :busy, :azimuth_rate, :azimuth_rate, :elevation_rate]
}

test "lists each kind of obstacle in an interval once" {
  pass = sketch(["..050^"])
  expect pass.obstacles(0, 0, 4000) == [:mask, :azimuth_rate]
  expect pass.obstacles(0, 4000, 5000) == [:elevation_rate]
  expect sketch(["055"]).obstacles(0, 0, 2000) == [:azimuth_rate, :changeover]
}

test "a stop is named after the mask and the rates, and before being busy" {
  pass = with_busy_wrap(sketch_with_stops([(2, 4, ".0^0212")]), 0)
  expect pass.obstacles(0, 0, 6000) == [:mask, :elevation_rate, :azimuth_rate, :azimuth_stop]
}

test "a step is only called busy if every wrap that it fits on is" {
  // Both wraps fit the first step, and only the lower one fits the second.
  pass = sketch_with_stops([(0, 9, "012")])
  expect with_busy_wrap(pass, 0).obstacles(0, 0, 2000) == [:changeover, :busy]
  expect with_busy_wrap(pass, 1).obstacles(0, 0, 2000) == [:changeover]
}

test "a stretch is measured beyond the interval that's asked about" {
  pass = PassViews { ..sketch(["0000.000"]), min_segment: 3000 }
  step = each(0..3)
  expect pass.obstacles(0, step * 1000, step * 1000 + 1000) == [:changeover]
  expect pass.obstacles(0, 0, 7000) == [:changeover, :mask, :too_short]
}

test "a step is only called too short if it's so on every wrap that's free" {
  // The lower wrap fits all three steps, and the upper one only the first.
  pass = PassViews { ..sketch_with_stops([(0, 9, "0123")]), min_segment: 2000 }
  expect pass.obstacles(0, 0, 3000) == [:changeover]
  expect with_busy_wrap(pass, 0).obstacles(0, 0, 3000) == [:too_short, :busy]
}
