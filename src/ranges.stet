// Without ranges, a satellite is taken to be infinitely far away. For a station that's away from
// the origin that misplaces the keyhole, so a schedule may be one that the mount can't follow.
import geometry/mounts
import model/plan { Pass, Plan }

const tolerated_meters = 30

// This station is so many meters from the origin.
pub data Outlier { station: Size, meters: Int }

// Returns the farthest station, if it's far enough to warn of. The first one listed wins a tie.
pub fn outlier(plan: Plan) -> Outlier? {
  claim (result is none) == every i in 0..plan.stations.size { meters_off(plan, i) <= 30 }
  claim if result is some(found) {
    found.station < plan.stations.size
      and found.meters == meters_off(plan, found.station)
      and every i in 0..plan.stations.size { meters_off(plan, i) <= found.meters }
      and every i in 0..found.station { meters_off(plan, i) < found.meters }
  }

  distances = plan.stations.map(station => mounts.distance_m(plan.origin, station.location))
  station = try distances.find_max_by(meters => meters)
  if distances[station] <= tolerated_meters { return none }
  Outlier { station, meters: distances[station] }
}

spec fn meters_off(plan: Plan, station: Int) -> Int {
  mounts.distance_m(plan.origin, plan.stations[station].location)
}

pub fn are_missing(pass: Pass) -> Bool { pass.looks.any(look => look.range_km is none) }
