const limits = Limits { azimuth_rate: 3000, elevation_rate: 1000, mask: 5000 }

fn at(time: Time, azimuth: Azimuth, elevation: Elevation) -> Pointing {
  Pointing { time, azimuth, elevation, horizon_elevation: elevation }
}

test "crossing north is a small step in either direction" {
  expect azimuth_step(359_000, 1000) == 2000
  expect azimuth_step(1000, 359_000) == -2000
}

test "half a turn is always clockwise" {
  expect azimuth_step(0, 180_000) == 180_000
  expect azimuth_step(180_000, 0) == 180_000
  expect azimuth_step(0, 180_001) == -179_999
}

test "a rate is rounded up" {
  expect azimuth_rate(at(0, 0, 0), at(3000, 359_000, 0)) == 334
  expect elevation_rate(at(0, 0, 1000), at(3000, 0, 0)) == 334
}

test "a mount can turn at its limit, and no faster" {
  start = at(0, 359_000, 10_000)
  expect limits.can_turn(start, at(1000, 2000, 9000))
  expect not limits.can_turn(start, at(1000, 2001, 9000))
  expect not limits.can_turn(start, at(1000, 2000, 8999))
  expect not limits.can_turn(start, at(999, 2000, 10_000))
}

test "a mount can't jump, or go back in time" {
  expect limits.can_turn(at(5, 7, 9), at(5, 7, 9))
  expect not limits.can_turn(at(5, 7, 9), at(5, 8, 9))
  expect not limits.can_turn(at(5, 7, 9), at(4, 7, 9))
}

test "a look has to clear the mask over both the horizon and the mount's base" {
  expect limits.can_see(at(0, 0, 5000))
  expect not limits.can_see(Pointing { ..at(0, 0, 5000), horizon_elevation: 4999 })
  expect not limits.can_see(Pointing { ..at(0, 0, 5000), elevation: 4999 })
}

const one_turn = Limits { ..limits, stops: Stops { low: 0, high: 360_000 } }

fn placed(time: Time, position: Int) -> Pointing {
  Pointing { ..at(time, position.floor_mod(360_000), 0), turns: position.floor_div(360_000) }
}

test "a mount with stops slews from position to position" {
  // At 3 degrees a second, 340 degrees take 113.334 s.
  expect one_turn.can_turn(placed(0, 350_000), placed(113_334, 10_000))
  expect not one_turn.can_turn(placed(0, 350_000), placed(113_333, 10_000))
  expect limits.can_turn(placed(0, 350_000), placed(6667, 10_000))
}

test "the same azimuth on another wrap is a full turn away" {
  expect not one_turn.can_turn(placed(0, 0), placed(each(0, 119_999), 360_000))
  expect one_turn.can_turn(placed(0, 0), placed(120_000, 360_000))
}

test "a step may touch a stop, but not pass it" {
  expect one_turn.has_travel_for(placed(0, 350_000), placed(1, 360_000))
  expect one_turn.has_travel_for(placed(0, 0), placed(1, 10_000))
  expect not one_turn.has_travel_for(placed(0, 350_000), placed(1, 360_001))
  expect not one_turn.has_travel_for(placed(0, -1), placed(1, 10_000))
  expect limits.has_travel_for(placed(0, 350_000), placed(1, 10_000))
}

test "a step never goes the long way around to avoid a stop" {
  expect not one_turn.has_travel_for(placed(0, 350_000), placed(1, 10_000))
  expect one_turn.has_travel_for(placed(0, 90_000), placed(1, 270_000))
  expect not one_turn.has_travel_for(placed(0, 270_000), placed(1, 90_000))
}
