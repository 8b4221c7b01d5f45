import random
import geometry/mounts
import handoff/roster { Roster }
import model/motion { Limits, Pointing }
import model/plan { Location, Look, Orientation, Station }

const here = Location { latitude: 48, longitude: 11 }
const limits = Limits { azimuth_rate: 1500, elevation_rate: 3000, mask: 5000 }

fn look(azimuth: F64, elevation: F64) -> Look { Look { time: 0, azimuth, elevation } }

fn level_track(looks: [Look]) -> List<Pointing> {
  orientation = Orientation { yaw: 0, pitch: 0, roll: 0 }
  mounts.track(here, Station { name: "a", location: here, orientation, limits }, looks)
}

test "the angle between two looks goes across north and the zenith, and a half rounds up" {
  expect millidegrees_apart(look(355, 0), look(6, 0)) == 11_000
  expect millidegrees_apart(look(10, 85), look(190, 86)) == 9000
  expect millidegrees_apart(look(10, 30), look(10, 30)) == 0
  expect millidegrees_apart(look(10, 30), look(190, -30)) == 180_000
  for low in 0..80 {
    expect millidegrees_apart(look(123, F64(low)), look(123, F64(low) + 10.0005)) == 10_001
  }
}

fn error_between(from: Look, to: Look) -> F64 {
  pointings = level_track([from, to])
  midway_error(pointings[0], pointings[1])
}

test "a mount strays when it swings around its axis, and not along a great circle" {
  expect error_between(look(180, 70), look(0, 70)).is_near(20, 1e-9)
  expect error_between(look(180, 0), look(0, 0)) == 180
  expect error_between(look(350, 0), look(40, 0)) < 1e-9
  expect error_between(look(20, 10), look(20, 80)) < 1e-9
}

test "a neighboring look shows that the satellite's pace is changing" {
  // It flies level at a height of 1, from over the station to 2 north of it, and then to 4. So it's
  // at 45 degrees halfway through the first step, when the mount is at (90 + atan(1 / 2)) / 2.
  looks =
    [0, 2, 4].map(north => Look { ..look(0, 1.0.atan2(F64(north)).to_degrees()), time: north })
  pointings = level_track(looks)
  expect midway_error(pointings[0], pointings[1], pointings[2]).is_near(13.283, 0.002)
}

test "a satellite that stands still isn't missed" {
  still = look(each(0.0, 123.456), 30)
  pointings = level_track([0, 1, 2].map(time => Look { ..still, time }))
  expect midway_error(pointings[0], pointings[1], pointings[2]) < 1e-6
}

// A circle around a round earth. It's nearest at 400 s, and `aside` radians from the zenith then.
type Orbit { radius_km: F64, aside: F64 }

fn Orbit.look(self, time: Time) -> Look {
  along = (398_600 / @radius_km.powi(3)).sqrt() * F64(time - 400_000) / 1000
  north = @radius_km * along.sin()
  east = @radius_km * along.cos() * @aside.sin()
  up = @radius_km * along.cos() * @aside.cos() - 6378
  Look {
    time,
    azimuth: east.atan2(north).to_degrees(),
    elevation: up.atan2(north.hypot(east)).to_degrees(),
  }
}

// Returns the degrees between the satellite and a mount that's turning evenly through a step.
fn miss(from: Pointing, to: Pointing, satellite: Pointing) -> F64 {
  part = F64(satellite.time - from.time) / F64(to.time - from.time)
  turn = (to.azimuth - from.azimuth + 179_999).floor_mod(360_000) - 179_999
  apart = radians(F64(from.azimuth - satellite.azimuth) + F64(turn) * part)
  up = radians(F64(from.elevation) + F64(to.elevation - from.elevation) * part)
  true_up = radians(F64(satellite.elevation))
  cosine = up.sin() * true_up.sin() + up.cos() * true_up.cos() * apart.cos()
  min(cosine, 1).acos().to_degrees()
}

fn radians(millidegrees: F64) -> F64 { (millidegrees / 1000).to_radians() }

// The looks don't say exactly where the satellite is between them, so a third is allowed either
// way.
test "the warning says how far an antenna strays from a real orbit" (seed: u32) {
  spacing = each(10, 30, 60, 120) * 1000
  var rng = random.new(seed)
  orbit = Orbit { radius_km: 6800 + rng.float() * 600, aside: (rng.float() - 0.5).powi(3) * 1.5 }
  tilt = Orientation { yaw: rng.float() * 360, pitch: F64(rng.below(3) * 15), roll: 0 }
  station = Station { name: "a", location: here, orientation: tilt, limits }
  start = rng.below(spacing)
  looks = List.filled_by(800_000 / spacing, i => orbit.look(start + i * spacing))
  pointings = mounts.track(here, station, looks)
  var roster = Roster([limits], margin: 0, min_segment: 0)
  pass = roster.add_pass(looks.map(each => each.time), [pointings])

  var farthest = 0.0
  for segment in pass.intervals.filter_map(interval => interval.segment) {
    for step in segment.first..segment.last {
      between = List.filled_by(10, i => orbit.look(looks[step].time + i * spacing / 10))
      for satellite in mounts.track(here, station, between) {
        farthest = max(farthest, miss(pointings[step], pointings[step + 1], satellite))
      }
    }
  }

  if worst_detour(pass) is some(detour) {
    expect farthest * 2 / 3 <= detour.degrees <= farthest * 4 / 3
  } else {
    expect farthest * 2 / 3 <= 1
  }
}
