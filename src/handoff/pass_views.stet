// A pass as the stations see it, and whether a station can follow each step of it.
//
// This layer names a moment of a pass by the position of its look. Step i goes from look i to look
// i + 1.
pub module

import model/motion { Limits, Pointing }
import model/units { Milliseconds, Time }
import ./wraps { most_paths }

// One way for a mount to be wound at each look. Along a stretch that the mount can follow, a path
// is one wrap, but between two stretches it may jump by whole turns. wraps.stet says why.
pub data MountPath {
  pointings: List<Pointing>,
  is_busy: List<Bool>,  // for each step, whether another pass has the station, or needs it to slew
}

// A pass as one station sees it. A mount with no stops has a single path.
pub data View { limits: Limits, paths: List<MountPath> }

// A pass as all the stations see it. A station is named by its place in `views`, and a path by its
// place in the station's `paths`.
pub data PassViews { times: List<Time>, views: List<View>, min_segment: Milliseconds }
  where times.size >= 2
    and (every i in 1..times.size { times[i - 1] < times[i] })
    and every view in views {
      view.paths.size <= most_paths and every path in view.paths {
        path.pointings.size == times.size
          and path.is_busy.size == times.size - 1
          and every i in 0..times.size { path.pointings[i].time == times[i] }
      }
    }

// Whether a segment may run between these looks. A pass that one station can follow from end to end
// is never left uncovered, so a whole pass is always long enough.
internal fn PassViews.is_long_enough(self, first: Size, last: Size) -> Bool {
  require first <= last < @times.size
  claim result == meets_min_segment(self, first, last)

  @times[last] - @times[first] >= min(@min_segment, @times[@times.size - 1] - @times[0])
}

// Where a mount is when it's on the satellite at this look, on this path.
pub data Spot { path: Size, look: Size }

internal fn View.pointing(self, spot: Spot) -> Pointing {
  require spot.path < @paths.size, spot.look < @paths[spot.path].pointings.size

  @paths[spot.path].pointings[spot.look]
}

// What can keep a station from following a step, in the order that they're looked for.
pub type Obstacle = mask | azimuth_rate | elevation_rate | azimuth_stop | busy

// Returns why the station can't follow this step on this path, or none if it can.
internal fn PassViews.obstacle(self, station: Size, path: Size, step: Size) -> Obstacle? {
  require station < @views.size, path < @views[station].paths.size, step + 1 < @times.size
  claim (result is none) == can_follow_step(@views[station], path, step)

  View { limits, paths } = @views[station]
  from = paths[path].pointings[step]
  to = paths[path].pointings[step + 1]
  if not (limits.can_see(from) and limits.can_see(to)) { return :mask }
  if motion.azimuth_rate(from, to) > limits.azimuth_rate { return :azimuth_rate }
  if motion.elevation_rate(from, to) > limits.elevation_rate { return :elevation_rate }
  if not limits.has_travel_for(from, to) { return :azimuth_stop }
  if paths[path].is_busy[step] { return :busy }
  none
}

pub spec fn can_follow_step(view: View, path: Int, step: Int) -> Bool {
  if not (0 <= path < view.paths.size) { return false }
  MountPath { pointings, is_busy } = view.paths[path]
  0 <= step < pointings.size - 1
    and step < is_busy.size
    and not is_busy[step]
    and motion.is_above_mask(view.limits, pointings[step])
    and motion.is_above_mask(view.limits, pointings[step + 1])
    and motion.is_within_rates(view.limits, pointings[step], pointings[step + 1])
    and motion.is_clear_of_stops(view.limits, pointings[step], pointings[step + 1])
}

// From look `first` to look `last`, the station is free, above its mask, within its rate limits and
// between its stops.
pub spec fn can_follow(pass: PassViews, station: Int, path: Int, first: Int, last: Int) -> Bool {
  has_path(pass, station, path)
    and 0 <= first < last < pass.times.size
    and every step in first..last { can_follow_step(pass.views[station], path, step) }
}

pub spec fn has_path(pass: PassViews, station: Int, path: Int) -> Bool {
  0 <= station < pass.views.size and 0 <= path < pass.views[station].paths.size
}

// The stretch lasts for `min_segment`, or else for as long as the whole pass.
pub spec fn meets_min_segment(pass: PassViews, first: Int, last: Int) -> Bool {
  time_between(pass, first, last) >= pass.min_segment
    or time_between(pass, first, last) >= time_between(pass, 0, pass.times.size - 1)
}

pub proof fn times_rise(pass: PassViews, earlier: Int, later: Int) {
  require 0 <= earlier <= later < pass.times.size
  claim pass.times[later] - pass.times[earlier] >= later - earlier
}

pub spec fn is_spot(pass: PassViews, station: Int, spot: Spot) -> Bool {
  has_path(pass, station, spot.path) and spot.look < pass.times.size
}

// The station's mount has time to turn from one spot to the other.
pub spec fn can_reach(pass: PassViews, station: Int, from: Spot, to: Spot) -> Bool {
  opaque

  is_spot(pass, station, from)
    and is_spot(pass, station, to)
    and motion.is_within_rates(
      pass.views[station].limits,
      pass.views[station].paths[from.path].pointings[from.look],
      pass.views[station].paths[to.path].pointings[to.look],
    )
}

pub proof fn reaches_join(pass: PassViews, station: Int, from: Spot, via: Spot, to: Spot) {
  require can_reach(pass, station, from, via), can_reach(pass, station, via, to)
  claim can_reach(pass, station, from, to)

  view = pass.views[station]
  motion.moves_join(view.limits, view.pointing(from), view.pointing(via), view.pointing(to))
}

// A mount that can follow the satellite between two looks can also go straight there.
pub proof fn following_reaches(pass: PassViews, station: Int, from: Spot, to: Spot) {
  require is_spot(pass, station, to), from.path == to.path, from.look <= to.look
  require every step in from.look..to.look { can_follow_step(pass.views[station], to.path, step) }
  claim can_reach(pass, station, from, to)
  decreases to.look - from.look

  if from.look < to.look {
    via = Spot { ..to, look: to.look - 1 }
    following_reaches(pass, station, from, via)
    reaches_join(pass, station, from, via, to)
  }
}

// A spec has to have a value for any input, so a look that isn't in the pass counts as 0.
pub spec fn time_between(pass: PassViews, first: Int, last: Int) -> Int {
  (pass.times.get(last) else 0) - (pass.times.get(first) else 0)
}
