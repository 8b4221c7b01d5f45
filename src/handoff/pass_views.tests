import ./sketches { sketch, with_busy_path }

test "names what stops a station at each step" {
  pass = sketch([".0130^"])
  expect pass.obstacle(0, 0, 0) == :mask
  expect pass.obstacle(0, 0, 1) is none
  expect pass.obstacle(0, 0, 2) == :azimuth_rate
  expect pass.obstacle(0, 0, 4) == :elevation_rate
}

test "a station is only called busy if it could otherwise follow" {
  pass = with_busy_path(sketch([".0130^"]), 0)
  expect List.filled_by(5, step => pass.obstacle(0, 0, step))
    == [:mask, :busy, :azimuth_rate, :azimuth_rate, :elevation_rate]
}
