// Where a mount points, and how fast it has to turn to get from one pointing to another.
pub module

import ./units { Azimuth, AzimuthStep, Elevation, Rate, Stop, Time, Turns, full_turn, half_turn }

// One look as one station sees it. `azimuth` and `elevation` are the mount's own axes.
pub data Pointing {
  time: Time,
  azimuth: Azimuth,
  elevation: Elevation,
  horizon_elevation: Elevation,  // above the station's level horizon, whatever the mount's tilt
  turns: Turns = 0,              // These only matter to a mount with end stops.
}

pub fn Pointing.position(self) -> Int {
  claim result == position_of(self)

  @azimuth + @turns * full_turn
}

// The lowest and highest positions that a mount can take.
pub data Stops { low: Stop, high: Stop } where low < high <= low + 2 * full_turn

pub data Limits {
  azimuth_rate: Rate,
  elevation_rate: Rate,
  mask: Elevation,
  stops: Stops? = none,  // With none, the mount turns freely.
}

// Returns the shorter way around. Exactly half a turn goes clockwise.
pub fn azimuth_step(from: Azimuth, to: Azimuth) -> AzimuthStep {
  claim never panics  // So the step is always in its type's range.
  claim (from + result - to) % 360_000 == 0

  // A mount never goes the long way around.
  claim result.abs() == azimuth_distance(from, to)

  difference = to - from
  if difference > half_turn { return difference - full_turn }
  if difference <= -half_turn { return difference + full_turn }
  difference
}

// Returns the azimuths as one continuous angle, which may go below 0 or above a full turn.
pub fn unwrapped_azimuths(pointings: [Pointing]) -> List<Int> {
  claim result.size == pointings.size
  claim every i in 0..result.size { (result[i] - pointings[i].azimuth) % 360_000 == 0 }
  claim every i in 1..result.size { -180_000 < result[i] - result[i - 1] <= 180_000 }

  var angles = List<Int>()
  for i, here in pointings {
    if i == 0 {
      angles.push(here.azimuth)
    } else {
      angles.push(angles[i - 1] + azimuth_step(pointings[i - 1].azimuth, here.azimuth))
    }
  }

  angles
}

// Returns the lowest whole rate that covers `angle` in `elapsed` milliseconds.
fn rate_needed(angle: Int, elapsed: Int) -> Rate {
  require -6 * full_turn <= angle <= 6 * full_turn, elapsed > 0
  claim (result - 1) * elapsed < angle.abs() * 1000 <= result * elapsed

  (angle.abs() * 1000).ceil_div(elapsed)
}

pub fn azimuth_rate(from: Pointing, to: Pointing) -> Rate {
  require from.time < to.time

  rate_needed(azimuth_step(from.azimuth, to.azimuth), to.time - from.time)
}

pub fn elevation_rate(from: Pointing, to: Pointing) -> Rate {
  require from.time < to.time

  rate_needed(to.elevation - from.elevation, to.time - from.time)
}

pub fn Limits.can_turn(self, from: Pointing, to: Pointing) -> Bool {
  claim result == is_within_rates(self, from, to)

  if to.time < from.time { return false }
  swing = if @stops is none {
    azimuth_step(from.azimuth, to.azimuth)
  } else {
    to.position() - from.position()
  }

  if to.time == from.time { return swing == 0 and to.elevation == from.elevation }
  rate_needed(swing, to.time - from.time) <= @azimuth_rate
    and elevation_rate(from, to) <= @elevation_rate
}

// Whether following the satellite takes the mount from one position to the other, and meets no
// stop.
pub fn Limits.has_travel_for(self, from: Pointing, to: Pointing) -> Bool {
  claim result == is_clear_of_stops(self, from, to)

  stops = @stops else return true
  (start, end) = (from.position(), to.position())
  end == start + azimuth_step(from.azimuth, to.azimuth)
    and stops.low <= min(start, end)
    and max(start, end) <= stops.high
}

pub fn Limits.can_see(self, pointing: Pointing) -> Bool {
  claim result == is_above_mask(self, pointing)

  min(pointing.elevation, pointing.horizon_elevation) >= @mask
}

spec fn azimuth_distance(a: Int, b: Int) -> Int { min((a - b).abs(), 360_000 - (a - b).abs()) }

pub spec fn position_of(pointing: Pointing) -> Int { pointing.azimuth + 360_000 * pointing.turns }

// A mount with stops has only one way to get from one position to another.
spec fn azimuth_travel(limits: Limits, from: Pointing, to: Pointing) -> Int {
  if limits.stops is none {
    azimuth_distance(from.azimuth, to.azimuth)
  } else {
    (position_of(to) - position_of(from)).abs()
  }
}

// On each axis, the distance is at most the rate limit times the time that's allowed.
pub spec fn is_within_rates(limits: Limits, from: Pointing, to: Pointing) -> Bool {
  elapsed = to.time - from.time
  elapsed >= 0
    and azimuth_travel(limits, from, to) * 1000 <= limits.azimuth_rate * elapsed
    and (to.elevation - from.elevation).abs() * 1000 <= limits.elevation_rate * elapsed
}

pub spec fn is_above_mask(limits: Limits, pointing: Pointing) -> Bool {
  pointing.elevation >= limits.mask and pointing.horizon_elevation >= limits.mask
}

// Both ends of a step are between the stops, and the mount doesn't jump by a turn on the way.
pub spec fn is_clear_of_stops(limits: Limits, from: Pointing, to: Pointing) -> Bool {
  if limits.stops is some(stops) {
    stops.low <= position_of(from) <= stops.high
      and stops.low <= position_of(to) <= stops.high
      and -180_000 < position_of(to) - position_of(from) <= 180_000
  }
}

// A mount that can get somewhere in two moves can also go straight there.
pub proof fn moves_join(limits: Limits, from: Pointing, via: Pointing, to: Pointing) {
  claim if is_within_rates(limits, from, via) and is_within_rates(limits, via, to) {
    is_within_rates(limits, from, to)
  }
}
