import random
import geometry/mounts
import handoff/roster { Roster }
import model/motion { Limits, Pointing }
import model/plan { Location, Look, Orientation, Station }

const here = Location { latitude: 48, longitude: 11 }
const limits = Limits { azimuth_rate: 1500, elevation_rate: 3000, mask: 5000 }

// A circle around a round earth. It's nearest at 400 s, and `aside` radians from the zenith then.
type Orbit { radius_km: F64, aside: F64 }

fn Orbit.look(self, time: Time) -> Look {
  along = (398_600 / @radius_km.powi(3)).sqrt() * F64(time - 400_000) / 1000
  north = @radius_km * along.sin()
  east = @radius_km * along.cos() * @aside.sin()
  up = @radius_km * along.cos() * @aside.cos() - 6378
  Look {
    time,
    azimuth: east.atan2(north).to_degrees(),
    elevation: up.atan2(north.hypot(east)).to_degrees(),
  }
}

// Returns the degrees between the satellite and a mount that's turning evenly through a step.
fn miss(from: Pointing, to: Pointing, satellite: Pointing) -> F64 {
  part = F64(satellite.time - from.time) / F64(to.time - from.time)
  turn = (to.azimuth - from.azimuth + 179_999).floor_mod(360_000) - 179_999
  apart = radians(F64(from.azimuth - satellite.azimuth) + F64(turn) * part)
  up = radians(F64(from.elevation) + F64(to.elevation - from.elevation) * part)
  true_up = radians(F64(satellite.elevation))
  cosine = up.sin() * true_up.sin() + up.cos() * true_up.cos() * apart.cos()
  min(cosine, 1).acos().to_degrees()
}

fn radians(millidegrees: F64) -> F64 { (millidegrees / 1000).to_radians() }

// The looks don't say exactly where the satellite is between them, so a third is allowed either
// way.
test "the warning says how far an antenna strays from a real orbit" (seed: u32) {
  spacing = each(10, 30, 60, 120) * 1000
  var rng = random.new(seed)
  orbit = Orbit { radius_km: 6800 + rng.float() * 600, aside: (rng.float() - 0.5).powi(3) * 1.5 }
  tilt = Orientation { yaw: rng.float() * 360, pitch: F64(rng.below(3) * 15), roll: 0 }
  station = Station { name: "a", location: here, orientation: tilt, limits }
  start = rng.below(spacing)
  looks = List.filled_by(800_000 / spacing, i => orbit.look(start + i * spacing))
  pointings = mounts.track(here, station, looks)
  var roster = Roster([limits], margin: 0, min_segment: 0)
  pass = roster.add_pass(looks.map(look => look.time), [pointings])

  var farthest = 0.0
  for segment in pass.intervals.filter_map(interval => interval.segment) {
    for step in segment.first..segment.last {
      between = List.filled_by(10, i => orbit.look(looks[step].time + i * spacing / 10))
      for satellite in mounts.track(here, station, between) {
        farthest = max(farthest, miss(pointings[step], pointings[step + 1], satellite))
      }
    }
  }

  if worst_detour(pass) is some(detour) {
    expect farthest * 2 / 3 <= detour.degrees <= farthest * 4 / 3
  } else {
    expect farthest * 2 / 3 <= 1
  }
}
