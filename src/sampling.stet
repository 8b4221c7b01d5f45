// Rates are measured from look to look, so looks that are far apart can hide a keyhole between
// them. The mount then stays within its limits, but swings around the satellite and loses it.
import geometry/mounts
import handoff/roster { PassSchedule }
import model/units { Time }

const tolerated_degrees = 1.0

// The step from `start` takes this station's antenna so many degrees off the satellite.
pub data Detour { station: Size, start: Time, degrees: F64 }

// Returns the scheduled step that strays the farthest, if that's enough to warn of.
pub fn worst_detour(pass: PassSchedule) -> Detour? {
  var worst: Detour? = none
  for interval in pass.intervals {
    segment = interval.segment else continue
    pointings = pass.seen.views[segment.station].pointings
    for step in segment.acquire..segment.last {
      degrees = mounts.midway_error(pointings[step], pointings[step + 1])
      if degrees > (worst?.degrees else tolerated_degrees) {
        worst = Detour { station: segment.station, start: pointings[step].time, degrees }
      }
    }
  }

  worst
}
