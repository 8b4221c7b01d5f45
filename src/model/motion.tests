const limits = Limits { azimuth_rate: 3000, elevation_rate: 1000, mask: 5000 }

fn at(time: Time, azimuth: Azimuth, elevation: Elevation) -> Pointing {
  Pointing { time, azimuth, elevation, horizon_elevation: elevation }
}

test "crossing north is a small step in either direction" {
  expect azimuth_step(359_000, 1000) == 2000
  expect azimuth_step(1000, 359_000) == -2000
}

test "half a turn is always clockwise" {
  expect azimuth_step(0, 180_000) == 180_000
  expect azimuth_step(180_000, 0) == 180_000
  expect azimuth_step(0, 180_001) == -179_999
}

test "a rate is rounded up" {
  expect azimuth_rate(at(0, 0, 0), at(3000, 359_000, 0)) == 334
  expect elevation_rate(at(0, 0, 1000), at(3000, 0, 0)) == 334
}

test "a mount can turn at its limit, and no faster" {
  start = at(0, 359_000, 10_000)
  expect limits.can_turn(start, at(1000, 2000, 9000))
  expect not limits.can_turn(start, at(1000, 2001, 9000))
  expect not limits.can_turn(start, at(1000, 2000, 8999))
  expect not limits.can_turn(start, at(999, 2000, 10_000))
}

test "a mount can't jump, or go back in time" {
  expect limits.can_turn(at(5, 7, 9), at(5, 7, 9))
  expect not limits.can_turn(at(5, 7, 9), at(5, 8, 9))
  expect not limits.can_turn(at(5, 7, 9), at(4, 7, 9))
}

test "a look has to clear the mask over both the horizon and the mount's base" {
  expect limits.can_see(at(0, 0, 5000))
  expect not limits.can_see(Pointing { ..at(0, 0, 5000), horizon_elevation: 4999 })
  expect not limits.can_see(Pointing { ..at(0, 0, 5000), elevation: 4999 })
}
