// Turns looks in the shared frame into the azimuth and elevation of a station's mount, and
// measures how far a station is from the origin.
//
// In each local frame, x is toward azimuth 0, y is toward azimuth 90, and z is down.
pub module

import vectors { Vec3, vec3 }
import extra/space { Quat }
import model/motion { Pointing }
import model/plan { Location, Look, Orientation, Station }
import model/units { Azimuth, Elevation, full_turn, half_turn, quarter_turn }

// These two define the WGS 84 ellipsoid.
const equator_radius_km = 6378.137
const flattening = 1.0 / 298.257223563

// Returns a pointing for each look. `origin` is where the shared frame is.
pub fn track(origin: Location, station: Station, looks: [Look]) -> List<Pointing> {
  claim result.size == looks.size and every i, pointing in result { pointing.time == looks[i].time }

  shared_to_earth = horizon_to_earth(origin)
  earth_to_horizon = horizon_to_earth(station.location).inverse()
  station_to_origin = position_km(origin) - position_km(station.location)
  horizon_to_mount = mount_to_horizon(station.orientation).inverse()
  var pointings = looks.map(look => {
    var toward = shared_to_earth.rotate(direction(look.azimuth, look.elevation))
    if look.range_km is some(range) { toward = station_to_origin + toward * range }
    over_horizon = earth_to_horizon.rotate(toward)
    over_mount = horizon_to_mount.rotate(over_horizon)
    Pointing {
      time: look.time,
      azimuth: azimuth_of(over_mount),
      elevation: elevation_of(over_mount),
      horizon_elevation: elevation_of(over_horizon),
    }
  })

  hold_azimuth_on_axis(edit pointings, looks, shared => {
    horizon_to_mount.rotate(earth_to_horizon.rotate(shared_to_earth.rotate(shared)))
  })

  pointings
}

// Along the mount's own axis, any azimuth will do, and the computed one is only rounding noise. So
// the mount keeps the azimuth that it had, and starts at the first one that it will need.
// `to_mount` turns a direction from the shared frame into the mount's.
fn hold_azimuth_on_axis(
  edit pointings: List<Pointing>,
  looks: [Look],
  to_mount: fn(Vec3<F64>) -> Vec3<F64>,
) {
  first = looks.first() else return
  var held = pointings.first_where(each => not is_on_axis(each))?.azimuth else {
    // It never leaves its axis, so it goes by the way that the first look would move if it were
    // lowered. One that's straight down can only be raised.
    is_lowest = millidegrees(first.elevation.to_radians()) == -quarter_turn
    azimuth_of(to_mount(direction(first.azimuth, if is_lowest { 0 } else { first.elevation - 90 })))
  }

  for edit pointing in pointings {
    if is_on_axis(pointing) { pointing.azimuth = held } else { held = pointing.azimuth }
  }
}

fn is_on_axis(pointing: Pointing) -> Bool { pointing.elevation.abs() == quarter_turn }

// Returns the length of the straight line between two places, to the nearest meter.
pub fn distance_m(from: Location, to: Location) -> Int {
  meters = (position_km(to) - position_km(from)).length() * 1000
  units.round_half_up(meters) else panic("a plan's heights are far smaller than the largest Int")
}

// The earth's frame has x through latitude 0 and longitude 0, and z through the north pole.
fn horizon_to_earth(location: Location) -> Quat<F64> {
  Quat.from_euler(:zyx, location.longitude.to_radians(), (-90 - location.latitude).to_radians(), 0)
}

// Returns the place in the earth's frame.
fn position_km(location: Location) -> Vec3<F64> {
  latitude = space.direction_from_degrees(location.latitude)
  longitude = space.direction_from_degrees(location.longitude)
  eccentricity_squared = flattening * (2 - flattening)
  normal = equator_radius_km / (1 - eccentricity_squared * latitude.y * latitude.y).sqrt()
  height = location.height_m / 1000
  Vec3.of(
    longitude * ((normal + height) * latitude.x),
    (normal * (1 - eccentricity_squared) + height) * latitude.y,
  )
}

fn mount_to_horizon(angles: Orientation) -> Quat<F64> {
  Quat.from_euler(
    :zyx,
    angles.yaw.to_radians(),
    angles.pitch.to_radians(),
    angles.roll.to_radians(),
  )
}

// Returns the unit vector for these angles, which are in degrees.
pub fn direction(azimuth: F64, elevation: F64) -> Vec3<F64> {
  around = space.direction_from_degrees(azimuth)
  up = space.direction_from_degrees(elevation)
  vec3(around.x * up.x, around.y * up.x, -up.y)
}

fn azimuth_of(toward: Vec3<F64>) -> Azimuth {
  millidegrees(toward.y.atan2(toward.x)).floor_mod(full_turn)
}

fn elevation_of(toward: Vec3<F64>) -> Elevation {
  millidegrees((-toward.z).atan2(toward.x.hypot(toward.y)))
}

fn millidegrees(radians: F64) -> Int {
  (radians.to_degrees() * 1000).round().to_int(-half_turn, half_turn)
    else panic("a finite direction has angles within half a turn")
}
