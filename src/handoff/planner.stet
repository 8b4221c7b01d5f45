// Chooses which station carries each part of a pass.
//
// It keeps the best route that it has found to the end of each window. Taking the windows in the
// order that they end, it extends each one's route to the next window that each station can reach.
part planner_proofs

import model/units { Milliseconds }
import ./segments { Segment, is_flyable, leaves_time_to_slew, may_come_after }
import ./windows { PassViews, View, Window, can_follow, can_reach, times_rise }

// A satellite gives a station two or three windows, but noisy looks can give it thousands. Only
// this many are tried one by one, so that the work stays in proportion to the pass.
const nearby_windows = 4

// A route's final segment, which runs to the end of its window, and totals for the whole route.
type Route {
  segment: Segment,
  previous: Size?,  // the route that this one extends
  covered: Int,     // in milliseconds
  segment_count: Int,
}

fn Route.rank(self) -> (Int, Int) { (@covered, -@segment_count) }

// For each station, the look at which a route last let go of it.
type Releases = List<Size?>

// Returns the segments in order of time. `windows` are in the order that they end.
internal fn choose_segments(
  pass: PassViews,
  margin: Milliseconds,
  windows: [Window],
) -> List<Segment> {
  proved require every w in windows { can_follow(pass, w.station, w.first, w.last) }
  proved require every i in 1..windows.size { windows[i - 1].last <= windows[i].last }
  claim segments.is_chain(pass, margin, result)
  claim segments.has_time_for_slews(pass, result)

  // No one window would cover more, and the pass is only split if that covers more than any.
  claim every w in windows {
    beats_window(pass, segments.covered_time(pass, result), result.size, w)
  }

  (routes, releases) = find_routes(pass, margin, windows)
  best = routes.find_min_by(route => (-route.covered, route.segment_count)) else return []
  trace_back(pass, margin, routes, proof_only(releases), best)
}

// Returns a route for each window, and its releases.
fn find_routes(
  pass: PassViews,
  margin: Milliseconds,
  windows: [Window],
) -> (List<Route>, List<Releases>) {
  proved require every w in windows { can_follow(pass, w.station, w.first, w.last) }
  proved require every i in 1..windows.size { windows[i - 1].last <= windows[i].last }
  claim never panics
  claim are_linked(pass, margin, result.0)
  claim result.1.size == result.0.size and are_releases(pass, result.0, result.1)
  claim are_tallied(pass, result.0) and beat_their_windows(pass, result.0, windows)

  prove every window in windows {
    pass.times[0] <= pass.times[window.first] <= pass.times[window.last]
  } by {
    times_rise(pass, 0, window.first)
    times_rise(pass, window.first, window.last)
  }

  var routes = windows.map(window => Route {
    segment: Segment {
      station: window.station,
      acquire: window.first,
      first: window.first,
      last: window.last,
    },
    previous: none,
    covered: pass.times[window.last] - pass.times[window.first],
    segment_count: 1,
  })

  var by_station = List.filled(pass.views.size, List<Size>())
  for at, window in windows {
    invariant by_station.size == pass.views.size
    invariant every own in by_station {
      every each in own { each < windows.size }
    }

    by_station[window.station].push(at)
  }

  var releases = List<Releases>()
  for at in 0..windows.size {
    invariant routes.size == windows.size and are_linked(pass, margin, routes)
    invariant every route in routes {
      if route.previous is some(previous) { previous < at }
    }

    invariant every i in 0..routes.size { routes[i].segment.last == windows[i].last }
    invariant releases.size == at and are_releases(pass, routes, releases)
    invariant every each in releases { are_looks(pass, each) }
    invariant are_tallied(pass, routes) and beat_their_windows(pass, routes, windows)

    route = routes[at]
    releases.push(releases_after(pass, routes, releases, route))
    for candidates in by_station {
      invariant routes.size == windows.size and are_linked(pass, margin, routes)
      invariant every r in routes { (r.previous else -1) <= at }
      invariant every i in 0..routes.size { routes[i].segment.last == windows[i].last }
      invariant routes[at] == route
      invariant are_releases(pass, routes, releases)
      invariant are_tallied(pass, routes) and beat_their_windows(pass, routes, windows)

      (target, next) = first_reachable(
        pass,
        margin,
        route.segment,
        windows,
        candidates,
        releases[at],
      ) else continue
      prove at < target
      proof times_rise(pass, route.segment.last, max(next.first, route.segment.last))
      proof times_rise(pass, max(next.first, route.segment.last), next.last)
      offer = Route {
        segment: next,
        previous: at,
        covered: route.covered
          + pass.times[next.last]
          - pass.times[max(next.first, route.segment.last)],
        segment_count: route.segment_count + 1,
      }

      if offer.rank() > routes[target].rank() { routes[target] = offer }
    }
  }

  (routes, releases)
}

// `earlier` has the releases of each route that this one may extend.
fn releases_after(pass: PassViews, routes: [Route], earlier: [Releases], route: Route) -> Releases {
  proved require every each in earlier { are_looks(pass, each) }
  proved require is_flyable(pass, route.segment)
  proved require if route.previous is some(previous) {
    previous < earlier.size <= routes.size and is_flyable(pass, routes[previous].segment)
  }

  claim never panics
  claim are_looks(pass, result)
  claim are_releases_of(pass, routes, earlier, route, result)

  var releases: Releases = List.filled(pass.views.size, none)
  if route.previous is some(previous) {
    outgoing = routes[previous].segment
    releases = earlier[previous]
    releases[outgoing.station] = min(outgoing.last, route.segment.first)
  }

  releases[route.segment.station] = route.segment.last
  releases
}

// Returns one of a station's windows that can carry the pass beyond `from`, and how. That's the
// first, unless it's far off.
fn first_reachable(
  pass: PassViews,
  margin: Milliseconds,
  from: Segment,
  windows: [Window],
  candidates: [Size],
  releases: Releases,
) -> (Size, Segment)? {
  proved require is_flyable(pass, from) and are_looks(pass, releases)
  proved require every at in candidates { at < windows.size }
  proved require every w in windows { can_follow(pass, w.station, w.first, w.last) }
  claim never panics
  claim if result is some((at, next)) {
    at < windows.size
      and from.last < next.last == windows[at].last
      and is_flyable(pass, next)
      and may_come_after(pass, margin, from, next)
      and is_ready(pass, releases, next)
  }

  later = candidates[candidates.partition_point(at => windows[at].last <= from.last)..]
  near = later.first_items(nearby_windows)
  for at in near {
    if entry(pass, margin, from, releases, windows[at]) is some(next) { return (at, next) }
  }

  // Time brings a window within reach, so bisection lands on the first or on one much like it.
  far = later[near.size..]
  too_soon = far.partition_point(at => entry(pass, margin, from, releases, windows[at]) is none)
  found = try far.get(too_soon)
  (found, try entry(pass, margin, from, releases, windows[found]))
}

// Returns the earliest way to go on from a route's final segment into the window.
fn entry(
  pass: PassViews,
  margin: Milliseconds,
  from: Segment,
  releases: Releases,
  window: Window,
) -> Segment? {
  proved require is_flyable(pass, from) and are_looks(pass, releases)
  proved require can_follow(pass, window.station, window.first, window.last)
  claim never panics
  claim if result is some(next) {
    from.last < next.last == window.last
      and is_flyable(pass, next)
      and may_come_after(pass, margin, from, next)
      and is_ready(pass, releases, next)
  }

  if window.last <= from.last { return none }
  ready = try first_ready_look(pass, window, releases[window.station])
  segments.continuation(pass, margin, from, window, ready)
}

// Returns the first look of the window that the mount has time to slew to from its release.
fn first_ready_look(pass: PassViews, window: Window, release: Size?) -> Size? {
  proved require can_follow(pass, window.station, window.first, window.last)
  proved require (release else 0) < pass.times.size
  claim never panics
  claim if result is some(ready) {
    window.first <= ready <= window.last
      and if release is some(released) {
        every look in ready..window.last { can_reach(pass, window.station, released, look) }
      }
  }

  some(released) = release else return window.first
  View { limits, pointings, is_busy: _ } = pass.views[window.station]

  // Within a window the mount keeps up, so if it can reach one look, it can reach all later ones.
  if not limits.can_turn(pointings[released], pointings[window.last]) { return none }
  too_soon = pointings[window.first..window.last].partition_point(
    target => not limits.can_turn(pointings[released], target)
  )
  ready = window.first + too_soon
  prove can_reach(pass, window.station, released, ready)
  prove every look in ready..window.last { can_reach(pass, window.station, released, look) } by {
    windows.following_reaches(pass, window.station, ready, look)
    windows.reaches_join(pass, window.station, released, ready, look)
  }

  ready
}

// Lists a route's segments, with each one cut short where the next takes over.
fn trace_back(
  pass: PassViews,
  margin: Milliseconds,
  routes: [Route],
  releases: ProofOnly<List<Releases>>,
  end: Size,
) -> List<Segment> {
  proved require are_linked(pass, margin, routes) and end < routes.size
  proved require releases.size == routes.size and are_releases(pass, routes, releases)
  proved require are_tallied(pass, routes)
  claim segments.is_chain(pass, margin, result)
  claim segments.has_time_for_slews(pass, result)
  claim segments.covered_time(pass, result) == routes[end].covered
  claim result.size == routes[end].segment_count

  var chain: List<Segment> = [routes[end].segment], at = end
  while routes[at].previous is some(previous) {
    decreases routes[at].segment.first
    invariant at < routes.size and chain.size > 0
    invariant chain[chain.size - 1]
      == Segment { ..routes[at].segment, last: chain[chain.size - 1].last }
    invariant every segment in chain { is_flyable(pass, segment) }
    invariant every i in 1..chain.size {
      chain[i].last <= chain[i - 1].first and may_come_after(pass, margin, chain[i], chain[i - 1])
    }

    invariant every earlier in 0..chain.size {
      every later in 0..earlier { leaves_time_to_slew(pass, chain[earlier], chain[later]) }
    }

    invariant every segment in chain {
      segment.station == routes[at].segment.station or is_ready(pass, releases[at], segment)
    }

    invariant chain.size + routes[at].segment_count == routes[end].segment_count + 1
    invariant segments.covered_time(pass, chain)
        + routes[at].covered
        - segments.duration(pass, routes[at].segment)
      == routes[end].covered

    outgoing = routes[previous].segment
    cut = Segment { ..outgoing, last: min(outgoing.last, routes[at].segment.first) }
    spec current = chain[chain.size - 1]
    prove is_ready(pass, releases[previous], current)
    prove every i in 0..chain.size - 1 {
      if chain[i].station == current.station { is_ready(pass, releases[previous], chain[i]) }
    } by {
      stays_ready(pass, releases[previous], current, chain[i])
    }

    prove every segment in chain { leaves_time_to_slew(pass, cut, segment) }
    prove segments.duration(pass, cut)
        + segments.duration(pass, routes[at].segment)
        - segments.duration(pass, outgoing)
      == routes[at].covered - routes[previous].covered
    prove segments.covered_time(pass, chain + [cut])
      == segments.covered_time(pass, chain) + segments.duration(pass, cut)
    chain.push(cut)
    at = previous
  }

  chain.reversed()
}

// So many segments cover more time than the window alone would, or else as much in one segment.
internal spec fn beats_window(
  pass: PassViews,
  covered: Int,
  segment_count: Int,
  window: Window,
) -> Bool {
  alone = windows.time_between(pass, window.first, window.last)
  covered > alone or (covered == alone and segment_count <= 1)
}
