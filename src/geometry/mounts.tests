import random
import model/motion { Limits }

const here = Location { latitude: 48, longitude: 11 }
const level = Orientation { yaw: 0, pitch: 0, roll: 0 }

fn station(location: Location, orientation: Orientation) -> Station {
  limits = Limits { azimuth_rate: 0, elevation_rate: 0, mask: 0 }
  Station { name: "a", location, orientation, limits }
}

fn look(azimuth: F64, elevation: F64) -> Look { Look { time: 0, azimuth, elevation } }

fn axes(origin: Location, station: Station, look: Look) -> (Int, Int) {
  pointing = track(origin, station, [look])[0]
  (pointing.azimuth, pointing.elevation)
}

test "a level mount at the origin sees each look unchanged" (azimuth: Azimuth, up: Elevation) {
  given = look(F64(azimuth) / 1000, F64(up) / 1000)
  expect axes(here, station(here, level), given) == (azimuth, up)
}

test "an azimuth that rounds up to a full turn is 0" {
  expect axes(here, station(here, level), look(359.9996, 10)) == (0, 10_000)
}

test "yaw turns the mount clockwise" {
  turned = station(here, Orientation { ..level, yaw: 30 })
  expect axes(here, turned, look(10, 20)) == (340_000, 20_000)
}

test "pitch leans the keyhole south, and roll leans it east" {
  pitched = station(here, Orientation { ..level, pitch: 15 })
  expect axes(here, pitched, look(180, 75)).1 == 90_000
  expect axes(here, pitched, look(0, 90)) == (0, 75_000)

  rolled = station(here, Orientation { ..level, roll: 15 })
  expect axes(here, rolled, look(90, 75)).1 == 90_000
  expect axes(here, rolled, look(0, 90)) == (270_000, 75_000)
}

test "yaw comes before pitch, and pitch before roll" {
  tilted = station(here, Orientation { yaw: 90, pitch: 20, roll: 90 })
  expect axes(here, tilted, look(90, 20)) == (0, 0)
  expect axes(here, tilted, look(180, 0)).1 == 90_000
}

test "tilt doesn't move the horizon" {
  pitched = station(here, Orientation { ..level, pitch: 15 })
  pointing = track(here, pitched, [look(180, -5)])[0]
  expect pointing.elevation == 10_000 and pointing.horizon_elevation == -5000
}

test "the origin's zenith leans back toward the origin" {
  north = station(Location { ..here, latitude: 50 }, level)
  expect axes(here, north, look(0, 90)) == (180_000, 88_000)

  equator = Location { latitude: 0, longitude: 179 }
  east = station(Location { ..equator, longitude: -178 }, level)
  expect axes(equator, east, look(0, 90)) == (270_000, 87_000)
}

test "places are on the WGS 84 ellipsoid" {
  expect position_km(Location { latitude: 0, longitude: 90, height_m: 863 }).y.is_near(6379, 1e-9)
  expect position_km(Location { latitude: -90, longitude: 0 }).z.is_near(-6356.752314, 1e-6)
}

test "a distance is a straight line, and not a path over the ground" {
  pole = Location { latitude: 90, longitude: 0 }
  expect distance_m(pole, Location { latitude: -90, longitude: 0 }) == 12_713_505
  expect distance_m(pole, Location { ..pole, longitude: 123 }) == 0

  date_line = Location { latitude: 0, longitude: 180 }
  expect distance_m(date_line, Location { ..date_line, longitude: -180 }) == 0
  expect distance_m(date_line, Location { ..date_line, longitude: 0 }) == 12_756_274
}

test "half a meter rounds up, wherever the origin is" {
  for latitude in -90..=90 {
    origin = Location { latitude: F64(latitude), longitude: 11, height_m: 600 }
    expect distance_m(origin, Location { ..origin, height_m: 630.5 }) == 31
    expect distance_m(origin, Location { ..origin, height_m: 569.5 }) == 31
    expect distance_m(origin, Location { ..origin, height_m: 630.4999 }) == 30
  }
}

test "a station above the origin sees a near satellite lower" {
  tower = station(Location { ..here, height_m: 1000 }, level)
  expect axes(here, tower, Look { ..look(30, 0), range_km: 1 }) == (30_000, -45_000)
  expect axes(here, tower, look(30, 0)) == (30_000, 0)
}

test "a satellite over the origin is far from the zenith of a station a degree away" {
  // In the equator's plane, the elevation is atan((r cos 1 - R) / (r sin 1)), for r = R + 500 km.
  equator = Location { latitude: 0, longitude: 0 }
  east = station(Location { ..equator, longitude: 1 }, level)
  expect axes(equator, east, Look { ..look(0, 90), range_km: 500 }) == (270_000, 76_473)
}

test "the azimuth holds still on the mount's axis" {
  looks = [look(5, 90), look(200, 89), look(77, 90), look(20, 89), look(123, 90)]
  azimuths = track(here, station(here, level), looks).map(pointing => pointing.azimuth)
  expect azimuths == [200_000, 200_000, 200_000, 20_000, 20_000]
}

test "a level mount at the origin holds the first azimuth less its yaw, if it never leaves its axis" (
  azimuth: Azimuth,
  yaw: Azimuth,
) {
  up = each(90.0, 89.9996, -89.9996, -90.0)
  turned = station(here, Orientation { ..level, yaw: F64(yaw) / 1000 })
  for pointing in track(here, turned, [look(F64(azimuth) / 1000, up), look(77, up)]) {
    expect pointing.azimuth == (azimuth - yaw).floor_mod(360_000)
  }
}

// Returns the look at a satellite that's so many km up the mount's axis, or down it.
fn along_axis(mount: Station, km: F64) -> Look {
  axis = mount_to_horizon(mount.orientation).rotate(vec3(0.0, 0.0, -km))
  satellite = position_km(mount.location) + horizon_to_earth(mount.location).rotate(axis)
  toward = horizon_to_earth(here).inverse().rotate(satellite - position_km(here))
  elevation = (-toward.z).atan2(toward.x.hypot(toward.y)).to_degrees()
  Look { ..look(toward.y.atan2(toward.x).to_degrees(), elevation), range_km: toward.length() }
}

test "any mount that never leaves its axis holds the azimuth of a slightly lower look" (seed: u32) {
  var rng = random.new(seed)
  place = Location { latitude: 47 + rng.float() * 2, longitude: 10 + rng.float() * 2 }
  tilt = Orientation { yaw: rng.float() * 360, pitch: rng.float() * 90, roll: rng.float() * 360 }
  mount = station(place, tilt)
  km = each(500.0, -500.0, 40_000.0)
  first = along_axis(mount, km)
  (lower, _) = axes(here, mount, Look { ..first, elevation: first.elevation - 0.002 })
  for pointing in track(here, mount, [first, along_axis(mount, km * 2)]) {
    expect pointing.elevation.abs() == 90_000
    expect motion.azimuth_step(lower, pointing.azimuth).abs() <= 1
  }
}
