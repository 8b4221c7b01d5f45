// Decides whether a pass needs closer looks.
//
// Rates are measured from look to look, so looks that are far apart can hide a keyhole between
// them. The mount then stays within its limits, but swings around the satellite and loses it.
import vectors { Vec3 }
import extra/space
import geometry/mounts { direction }
import handoff/roster { PassSchedule }
import handoff/segments
import model/motion { Pointing }
import model/plan { Look }
import model/units { Time }

const tolerated_degrees = 1.0
const tolerated_millidegrees_apart = 10_000

pub type Warning = detour(Detour) | only_two_looks

// The step from `start` takes this station's antenna so many degrees off the satellite.
pub data Detour { station: Size, start: Time, degrees: F64 }

// A pass gets at most one warning. The estimate of a detour says more, so it comes first.
pub fn warning(looks: [Look], pass: PassSchedule) -> Warning? {
  if worst_detour(pass) is some(detour) { return :detour(detour) }
  if has_two_distant_looks(looks, pass) { return :only_two_looks }
  none
}

// Returns the scheduled step that strays the farthest, if that's enough to warn of.
fn worst_detour(pass: PassSchedule) -> Detour? {
  var worst: Detour? = none
  for interval in pass.intervals {
    segment = interval.segment else continue
    pointings = segments.pointings(pass.seen, segment)
    for step in segment.acquire..segment.last {
      degrees = stray(pointings, step)
      if degrees > (worst?.degrees else tolerated_degrees) {
        worst = Detour { station: segment.station, start: pointings[step].time, degrees }
      }
    }
  }

  worst
}

// The looks on either side of a step each give an estimate, and this is the worse.
fn stray(pointings: [Pointing], step: Size) -> F64 {
  (from, to) = (pointings[step], pointings[step + 1])
  neighbors = [step - 1, step + 2].filter_map(look => pointings.get(look))
  neighbors.map(neighbor => midway_error(from, to, neighbor)).max() else midway_error(from, to)
}

// Returns the degrees between a mount that turns evenly on each axis and a satellite that goes
// straight across the sky, halfway through the time between two pointings. `neighbor` is the one
// just before or after them, and shows how the satellite's pace is changing.
fn midway_error(from: Pointing, to: Pointing, neighbor: Pointing? = none) -> F64 {
  azimuth = F64(from.azimuth) + F64(motion.azimuth_step(from.azimuth, to.azimuth)) / 2
  elevation = F64(from.elevation + to.elevation) / 2
  mount = direction(azimuth / 1000, elevation / 1000)

  // A steady satellite sweeps out equal areas in equal times, so the two ranges are in inverse
  // proportion to these sweeps. With no sweep to go by, they're taken to be the same.
  var midpoint = boresight(from) + boresight(to)
  if neighbor is some(other) and sweep(from, other) + sweep(to, other) > 0 {
    midpoint = boresight(from) * sweep(to, other) + boresight(to) * sweep(from, other)
  }

  // Between opposite directions, the satellite could have gone any way around.
  satellite = midpoint.normalize() else return 180
  space.angle_between(mount, satellite).to_degrees()
}

// Returns the sine of the angle between two pointings, over the time between them.
fn sweep(a: Pointing, b: Pointing) -> F64 {
  boresight(a).cross(boresight(b)).length() / F64((a.time - b.time).abs())
}

fn boresight(pointing: Pointing) -> Vec3<F64> {
  direction(F64(pointing.azimuth) / 1000, F64(pointing.elevation) / 1000)
}

// It takes a third look to show how a satellite's pace changes. With only two, all that can be said
// is that they're too far apart to trust.
fn has_two_distant_looks(looks: [Look], pass: PassSchedule) -> Bool {
  looks is [first, last]
    and pass.intervals.any(interval => interval.segment is not none)
    and millidegrees_apart(first, last) > tolerated_millidegrees_apart
}

// Returns the angle between two directions in the shared frame, to the nearest millidegree.
fn millidegrees_apart(a: Look, b: Look) -> Int {
  angle = space.angle_between(direction(a.azimuth, a.elevation), direction(b.azimuth, b.elevation))
  units.round_half_up(angle.to_degrees() * 1000) else panic("a plan's angles are finite")
}
