// Without ranges, a satellite is taken to be infinitely far away. For a station that's away from
// the origin that misplaces the keyhole, so a schedule may be one that the mount can't follow.
import geometry/mounts
import model/plan { Pass, Plan }

const tolerated_meters = 30

// This station is so many meters from the origin.
pub data Outlier { station: Size, meters: Int }

// Returns the farthest station, if it's far enough to warn of. The first one listed wins a tie.
pub fn outlier(plan: Plan) -> Outlier? {
  distances = plan.stations.map(station => mounts.distance_m(plan.origin, station.location))
  station = try distances.find_max_by(meters => meters)
  if distances[station] <= tolerated_meters { return none }
  Outlier { station, meters: distances[station] }
}

pub fn are_missing(pass: Pass) -> Bool { pass.looks.any(look => look.range_km is none) }
