import ./sketches { sketch, sketch_with_stops, with_busy_path }

test "lists each reason in an interval once" {
  pass = sketch(["..050^"])
  expect between(pass, 0, 0, 4000) == [:blocked(:mask), :blocked(:azimuth_rate)]
  expect between(pass, 0, 4000, 5000) == [:blocked(:elevation_rate)]
  expect between(sketch(["055"]), 0, 0, 2000) == [:blocked(:azimuth_rate), :changeover]
}

test "a stop is named after the mask and the rates, and before being busy" {
  pass = with_busy_path(sketch_with_stops([(2, 4, ".0^0212")]), 0)
  expect between(pass, 0, 0, 6000) == [
    :blocked(:mask),
    :blocked(:elevation_rate),
    :blocked(:azimuth_rate),
    :blocked(:azimuth_stop),
  ]
}

test "a step is only called busy if every wrap that it fits on is" {
  // Both wraps fit the first step, and only the lower one fits the second.
  pass = sketch_with_stops([(0, 9, "012")])
  expect between(with_busy_path(pass, 0), 0, 0, 2000) == [:changeover, :blocked(:busy)]
  expect between(with_busy_path(pass, 1), 0, 0, 2000) == [:changeover]
}

test "a stretch is measured beyond the interval that's asked about" {
  pass = sketch(["0000.000"], min_segment: 3000)
  step = each(0..3)
  expect between(pass, 0, step * 1000, step * 1000 + 1000) == [:changeover]
  expect between(pass, 0, 0, 7000) == [:changeover, :blocked(:mask), :too_short]
}

test "a step is only called too short if it's so on every wrap that's free" {
  // The lower wrap fits all three steps, and the upper one only the first.
  pass = sketch_with_stops([(0, 9, "0123")], min_segment: 2000)
  expect between(pass, 0, 0, 3000) == [:changeover]
  expect between(with_busy_path(pass, 0), 0, 0, 3000) == [:too_short, :blocked(:busy)]
}
