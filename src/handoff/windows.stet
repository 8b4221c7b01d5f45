// Finds the stretches of a pass that each station can follow.
//
// This layer names a moment of a pass by the position of its look. Step i goes from look i to look
// i + 1.
pub module

import model/motion { Limits, Pointing }
import model/units { Time }

// A pass as one station sees it.
pub data View {
  limits: Limits,
  pointings: List<Pointing>,
  is_busy: List<Bool>,  // for each step, whether another pass has the station, or needs it to slew
}

// A pass as all the stations see it. A station is named by its position in `views`.
pub data PassViews { times: List<Time>, views: List<View> }
  where times.size >= 2
    and (every i in 1..times.size { times[i - 1] < times[i] })
    and every view in views {
      view.pointings.size == times.size
        and view.is_busy.size == times.size - 1
        and every i in 0..times.size { view.pointings[i].time == times[i] }
    }

pub type Obstacle =
  | mask
  | azimuth_rate
  | elevation_rate
  | busy
  | changeover  // It could follow the step, but there's no time for a slew or for the margin.

// Looks that a station can follow without a break. `last` is one of them.
internal data Window { station: Size, first: Size, last: Size }

// Returns why the station can't follow this step, or none if it can.
internal fn PassViews.obstacle(self, station: Size, step: Size) -> Obstacle? {
  require station < @views.size, step + 1 < @times.size
  claim (result is none) == can_follow_step(@views[station], step)

  view = @views[station]
  from = view.pointings[step]
  to = view.pointings[step + 1]
  if not (view.limits.can_see(from) and view.limits.can_see(to)) { return :mask }
  if motion.azimuth_rate(from, to) > view.limits.azimuth_rate { return :azimuth_rate }
  if motion.elevation_rate(from, to) > view.limits.elevation_rate { return :elevation_rate }
  if view.is_busy[step] { return :busy }
  none
}

// Returns what first stops the station at each step of an uncovered interval, with no repeats.
pub fn PassViews.obstacles(self, station: Size, start: Time, end: Time) -> List<Obstacle> {
  var found = List<Obstacle>()
  for step in @look_at(start)..@look_at(end) {
    found.push_unique(@obstacle(station, step) else :changeover)
  }

  found
}

fn PassViews.look_at(self, time: Time) -> Size { @times.partition_point(each => each < time) }

// Returns every station's longest windows, in the order that they end.
internal fn PassViews.windows(self) -> List<Window> {
  claim every window in result { can_follow(self, window.station, window.first, window.last) }
  claim every i in 1..result.size { result[i - 1].last <= result[i].last }
  claim every station in 0..@views.size { has_every_stretch(self, result, station, @times.size) }

  var found = List<Window>()
  for station in 0..@views.size {
    invariant every done in 0..station { has_every_stretch(self, found, done, @times.size) }

    found.append(@windows_of(station))
  }

  found.sort_by(window => window.last)
  found
}

fn PassViews.windows_of(self, station: Size) -> List<Window> {
  require station < @views.size
  claim every window in result { can_follow(self, window.station, window.first, window.last) }
  claim has_every_stretch(self, result, station, @times.size)

  final_look = @times.size - 1
  var found = List<Window>(), first = 0
  for look in 0..@times.size {
    invariant first <= look and (look < @times.size or first == look)
    invariant first == 0 or not can_follow_step(@views[station], first - 1)
    invariant has_every_stretch(self, found, station, first)

    if look == final_look or @obstacle(station, look) is not none {
      if first < look { found.push(Window { station, first, last: look }) }
      first = look + 1
    }
  }

  found
}

pub spec fn can_follow_step(view: View, step: Int) -> Bool {
  0 <= step < view.pointings.size - 1
    and step < view.is_busy.size
    and not view.is_busy[step]
    and motion.is_above_mask(view.limits, view.pointings[step])
    and motion.is_above_mask(view.limits, view.pointings[step + 1])
    and motion.is_within_rates(view.limits, view.pointings[step], view.pointings[step + 1])
}

// From look `first` to look `last`, the station is free, above its mask and within its rate limits.
pub spec fn can_follow(pass: PassViews, station: Int, first: Int, last: Int) -> Bool {
  0 <= station < pass.views.size
    and 0 <= first < last < pass.times.size
    and every step in first..last { can_follow_step(pass.views[station], step) }
}

pub proof fn times_rise(pass: PassViews, earlier: Int, later: Int) {
  require 0 <= earlier <= later < pass.times.size
  claim pass.times[later] - pass.times[earlier] >= later - earlier
}

// The station's mount has time to turn from where it points at one look to where it has to at
// another.
pub spec fn can_reach(pass: PassViews, station: Int, from: Int, to: Int) -> Bool {
  0 <= station < pass.views.size
    and 0 <= from < pass.times.size
    and 0 <= to < pass.times.size
    and motion.is_within_rates(
      pass.views[station].limits,
      pass.views[station].pointings[from],
      pass.views[station].pointings[to],
    )
}

pub proof fn reaches_join(pass: PassViews, station: Int, from: Int, via: Int, to: Int) {
  require can_reach(pass, station, from, via), can_reach(pass, station, via, to)
  claim can_reach(pass, station, from, to)

  view = pass.views[station]
  motion.moves_join(view.limits, view.pointings[from], view.pointings[via], view.pointings[to])
}

// A mount that can follow the satellite between two looks can also go straight there.
pub proof fn following_reaches(pass: PassViews, station: Int, from: Int, to: Int) {
  require 0 <= station < pass.views.size, 0 <= from <= to < pass.times.size
  require every step in from..to { can_follow_step(pass.views[station], step) }
  claim can_reach(pass, station, from, to)
  decreases to - from

  if from < to {
    following_reaches(pass, station, from, to - 1)
    reaches_join(pass, station, from, to - 1, to)
  }
}

// A spec has to have a value for any input, so a look that isn't in the pass counts as 0.
pub spec fn time_between(pass: PassViews, first: Int, last: Int) -> Int {
  (pass.times.get(last) else 0) - (pass.times.get(first) else 0)
}

// Every stretch that the station can follow, before look `end`, is inside one of the windows.
internal spec fn has_every_stretch(
  pass: PassViews,
  found: [Window],
  station: Int,
  end: Int,
) -> Bool {
  every last in 0..end {
    every first in 0..last {
      if can_follow(pass, station, first, last) {
        any window in found {
          window.station == station and window.first <= first and last <= window.last
        }
      }
    }
  }
}
