// Where a mount points, and how fast it has to turn to get from one pointing to another.
pub module

import ./units { Azimuth, AzimuthStep, Elevation, Rate, Time, full_turn, half_turn }

// One look as one station sees it. `azimuth` and `elevation` are the mount's own axes.
pub data Pointing {
  time: Time,
  azimuth: Azimuth,
  elevation: Elevation,
  horizon_elevation: Elevation,  // above the station's level horizon, whatever the mount's tilt
}

pub data Limits { azimuth_rate: Rate, elevation_rate: Rate, mask: Elevation }

// Returns the shorter way around. Exactly half a turn goes clockwise.
pub fn azimuth_step(from: Azimuth, to: Azimuth) -> AzimuthStep {
  claim never panics  // So the step is always in its type's range.
  claim (from + result - to) % 360_000 == 0

  // A mount never goes the long way around.
  claim result.abs() == azimuth_distance(from, to)

  difference = to - from
  if difference > half_turn { return difference - full_turn }
  if difference <= -half_turn { return difference + full_turn }
  difference
}

// Returns the azimuths as one continuous angle, which may go below 0 or above a full turn.
pub fn unwrapped_azimuths(pointings: [Pointing]) -> List<Int> {
  claim result.size == pointings.size
  claim every i in 0..result.size { (result[i] - pointings[i].azimuth) % 360_000 == 0 }
  claim every i in 1..result.size { -180_000 < result[i] - result[i - 1] <= 180_000 }

  var angles = List<Int>()
  for i, here in pointings {
    if i == 0 {
      angles.push(here.azimuth)
    } else {
      angles.push(angles[i - 1] + azimuth_step(pointings[i - 1].azimuth, here.azimuth))
    }
  }

  angles
}

// Returns the lowest whole rate that covers `angle` in `elapsed` milliseconds.
fn rate_needed(angle: Int, elapsed: Int) -> Rate {
  require -half_turn <= angle <= half_turn, elapsed > 0
  claim (result - 1) * elapsed < angle.abs() * 1000 <= result * elapsed

  (angle.abs() * 1000).ceil_div(elapsed)
}

pub fn azimuth_rate(from: Pointing, to: Pointing) -> Rate {
  require from.time < to.time

  rate_needed(azimuth_step(from.azimuth, to.azimuth), to.time - from.time)
}

pub fn elevation_rate(from: Pointing, to: Pointing) -> Rate {
  require from.time < to.time

  rate_needed(to.elevation - from.elevation, to.time - from.time)
}

pub fn Limits.can_turn(self, from: Pointing, to: Pointing) -> Bool {
  claim result == is_within_rates(self, from, to)

  if to.time < from.time { return false }
  if to.time == from.time {
    return to.azimuth == from.azimuth and to.elevation == from.elevation
  }

  azimuth_rate(from, to) <= @azimuth_rate and elevation_rate(from, to) <= @elevation_rate
}

pub fn Limits.can_see(self, pointing: Pointing) -> Bool {
  claim result == is_above_mask(self, pointing)

  min(pointing.elevation, pointing.horizon_elevation) >= @mask
}

spec fn azimuth_distance(a: Int, b: Int) -> Int { min((a - b).abs(), 360_000 - (a - b).abs()) }

// On each axis, the distance is at most the rate limit times the time that's allowed.
pub spec fn is_within_rates(limits: Limits, from: Pointing, to: Pointing) -> Bool {
  elapsed = to.time - from.time
  elapsed >= 0
    and azimuth_distance(from.azimuth, to.azimuth) * 1000 <= limits.azimuth_rate * elapsed
    and (to.elevation - from.elevation).abs() * 1000 <= limits.elevation_rate * elapsed
}

pub spec fn is_above_mask(limits: Limits, pointing: Pointing) -> Bool {
  pointing.elevation >= limits.mask and pointing.horizon_elevation >= limits.mask
}

// A mount that can get somewhere in two moves can also go straight there.
pub proof fn moves_join(limits: Limits, from: Pointing, via: Pointing, to: Pointing) {
  claim if is_within_rates(limits, from, via) and is_within_rates(limits, via, to) {
    is_within_rates(limits, from, to)
  }
}
