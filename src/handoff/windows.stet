// Finds the stretches of a pass that each station can follow.
import ./pass_views { PassViews, can_follow, can_follow_step, meets_min_segment, times_rise }

// Looks that a station can follow on one path without a break. `last` is one of them.
internal data Window { station: Size, path: Size, first: Size, last: Size }

// Returns every station's longest windows on each path, in the order that they end. It leaves out
// those that are too short for a segment.
internal fn find(pass: PassViews) -> List<Window> {
  claim every window in result { is_open(pass, window) }
  claim every i in 1..result.size { result[i - 1].last <= result[i].last }
  claim every station in 0..pass.views.size { has_every_path(pass, result, station) }

  var found = List<Window>()
  for station in 0..pass.views.size {
    invariant every done in 0..station { has_every_path(pass, found, done) }

    found.append(windows_of(pass, station))
  }

  found.sort_by(window => window.last)
  found
}

fn windows_of(pass: PassViews, station: Size) -> List<Window> {
  require station < pass.views.size
  claim every window in result { is_open(pass, window) }
  claim has_every_path(pass, result, station)

  var found = List<Window>()
  for path in 0..pass.views[station].paths.size {
    invariant every done in 0..path {
      has_every_stretch(pass, found, station, done, pass.times.size)
    }

    found.append(windows_on(pass, station, path))
  }

  found
}

fn windows_on(pass: PassViews, station: Size, path: Size) -> List<Window> {
  require station < pass.views.size, path < pass.views[station].paths.size
  claim every window in result { is_open(pass, window) }
  claim has_every_stretch(pass, result, station, path, pass.times.size)

  final_look = pass.times.size - 1
  var found = List<Window>(), first = 0
  for look in 0..pass.times.size {
    invariant first <= look and (look < pass.times.size or first == look)
    invariant first == 0 or not can_follow_step(pass.views[station], path, first - 1)
    invariant has_every_stretch(pass, found, station, path, first)

    if look == final_look or pass.obstacle(station, path, look) is not none {
      proof parts_are_no_longer(pass, first, look)
      if first < look and pass.is_long_enough(first, look) {
        found.push(Window { station, path, first, last: look })
      }

      first = look + 1
    }
  }

  found
}

internal spec fn is_open(pass: PassViews, window: Window) -> Bool {
  can_follow(pass, window.station, window.path, window.first, window.last)
    and meets_min_segment(pass, window.first, window.last)
}

// If a stretch is too short, so is every part of it.
proof fn parts_are_no_longer(pass: PassViews, first: Int, last: Int) {
  require 0 <= first <= last < pass.times.size
  claim every end in first..last + 1 {
    every start in first..end {
      if meets_min_segment(pass, start, end) { meets_min_segment(pass, first, last) }
    }
  } by {
    times_rise(pass, first, start)
    times_rise(pass, end, last)
  }
}

internal spec fn has_every_path(pass: PassViews, found: [Window], station: Int) -> Bool {
  0 <= station < pass.views.size and every path in 0..pass.views[station].paths.size {
    has_every_stretch(pass, found, station, path, pass.times.size)
  }
}

// Every stretch that the station can follow on the path, before look `end`, is inside one of the
// windows if it's long enough.
internal spec fn has_every_stretch(
  pass: PassViews,
  found: [Window],
  station: Int,
  path: Int,
  end: Int,
) -> Bool {
  every last in 0..end {
    every first in 0..last {
      if can_follow(pass, station, path, first, last) and meets_min_segment(pass, first, last) {
        any window in found {
          window.station == station and window.first <= first and last <= window.last
        }
      }
    }
  }
}
