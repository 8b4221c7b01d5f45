// Rates are measured from look to look, so looks that are far apart can hide a keyhole between
// them. The mount then stays within its limits, but swings around the satellite and loses it.
import geometry/mounts
import handoff/roster { PassSchedule }
import handoff/segments
import model/motion { Pointing }
import model/plan { Look }
import model/units { Time }

const tolerated_degrees = 1.0
const tolerated_millidegrees_apart = 10_000

// The step from `start` takes this station's antenna so many degrees off the satellite.
pub data Detour { station: Size, start: Time, degrees: F64 }

// Returns the scheduled step that strays the farthest, if that's enough to warn of.
pub fn worst_detour(pass: PassSchedule) -> Detour? {
  var worst: Detour? = none
  for interval in pass.intervals {
    segment = interval.segment else continue
    pointings = segments.pointings(pass.seen, segment)
    for step in segment.acquire..segment.last {
      degrees = stray(pointings, step)
      if degrees > (worst?.degrees else tolerated_degrees) {
        worst = Detour { station: segment.station, start: pointings[step].time, degrees }
      }
    }
  }

  worst
}

// The looks on either side of a step each give an estimate, and this is the worse.
fn stray(pointings: [Pointing], step: Size) -> F64 {
  (from, to) = (pointings[step], pointings[step + 1])
  neighbors = [step - 1, step + 2].filter_map(look => pointings.get(look))
  neighbors.map(neighbor => mounts.midway_error(from, to, neighbor)).max()
    else mounts.midway_error(from, to)
}

// It takes a third look to show how a satellite's pace changes. With only two, all that can be said
// is that they're too far apart to trust.
pub fn has_two_distant_looks(looks: [Look], pass: PassSchedule) -> Bool {
  looks is [first, last]
    and pass.intervals.any(interval => interval.segment is not none)
    and mounts.millidegrees_apart(first, last) > tolerated_millidegrees_apart
}
