// What the operator gives. Floats are in degrees, unless their names say otherwise.
pub module

import ./motion { Limits }
import ./units { Milliseconds, Time }

pub data Plan {
  origin: Location,  // The shared frame is the level horizon here.
  margin: Milliseconds,
  min_segment: Milliseconds,
  stations: List<Station>,
  passes: List<Pass>,
}

// A place on or above the WGS 84 ellipsoid. North and east are positive.
pub data Location { latitude: F64, longitude: F64, height_m: F64 = 0 }

// As for an aircraft: yaw turns the mount's zero azimuth clockwise from north, then pitch raises
// that side, and then roll lowers the side at its azimuth 90.
pub data Orientation { yaw: F64, pitch: F64, roll: F64 }

pub data Station { name: Text, location: Location, orientation: Orientation, limits: Limits }

// A direction in the shared frame. Azimuth is clockwise from north. With no range, the satellite is
// taken to be so far away that it's in the same direction from every station.
pub data Look { time: Time, azimuth: F64, elevation: F64, range_km: F64? = none }

// The looks can't say where the satellite goes in a longer gap than this.
pub const longest_gap_minutes = 30

pub data Pass { name: Text, looks: List<Look> }
  where looks.size >= 2 and every i in 1..looks.size {
    0 < looks[i].time - looks[i - 1].time <= longest_gap_minutes * 60_000
  }
