// A route is one way to carry a pass as far as the end of some window. Each one extends an earlier
// route by a segment, so routes are kept in a list, and name each other by their places in it.
part of planner

// A route's final segment, which runs to the end of its window, and totals for the whole route.
type Route {
  segment: Segment,
  window: Size,
  previous: Size?,  // the route that this one extends
  covered: Int,     // in milliseconds
  segment_count: Size,
}

fn Route.rank(self) -> (Int, Int) { (@covered, -@segment_count) }

// For each station, where a route last let go of it.
type Releases = List<Spot?>

fn first_route(pass: PassViews, windows: [Window], at: Size) -> Route {
  proved require at < windows.size
  proved require every w in windows { is_open(pass, w) }
  claim never panics
  claim result.previous is none and result.segment.acquire == result.segment.first
  claim result.window == at
  claim is_usable(pass, result.segment)
  claim is_tallied(pass, [], result)
  claim beats_window(pass, result.covered, result.segment_count, windows[at])

  Window { station, path, first, last } = windows[at]
  proof times_rise(pass, 0, first)
  proof times_rise(pass, first, last)
  Route {
    segment: Segment { station, path, acquire: first, first, last },
    window: at,
    previous: none,
    covered: pass.times[last] - pass.times[first],
    segment_count: 1,
  }
}

// Returns the route that goes on from the one at `at` into the window, if it can get there.
fn extend(
  pass: PassViews,
  margin: Milliseconds,
  windows: [Window],
  routes: [Route],
  releases: [Releases],
  at: Size,
  window: Size,
) -> Route? {
  proved require window < windows.size and is_open(pass, windows[window])
  proved require are_sound(pass, margin, routes, releases) and at < routes.size
  claim never panics
  claim if result is some(offer) {
    is_offer(pass, margin, routes, releases, windows.size, offer)
  }

  route = routes[at]
  next = try entry(pass, margin, route.segment, releases[at], windows[window])
  proof times_rise(pass, route.segment.first, next.first)
  proof times_rise(pass, next.first, next.last)
  proof times_rise(pass, min(next.first, route.segment.last), next.first)
  Route {
    segment: next,
    window,
    previous: at,
    covered: route.covered
      + pass.times[next.last]
      - pass.times[max(next.first, route.segment.last)],
    segment_count: route.segment_count + 1,
  }
}

// `earlier` has the releases of each route that this one may extend.
fn releases_after(pass: PassViews, routes: [Route], earlier: [Releases], route: Route) -> Releases {
  proved require every each in earlier { are_spots(pass, each) }
  proved require is_flyable(pass, route.segment)
  proved require if route.previous is some(previous) {
    previous < earlier.size <= routes.size and is_flyable(pass, routes[previous].segment)
  }

  claim never panics
  claim are_spots(pass, result)
  claim are_releases_of(pass, routes, earlier, route, result)

  var releases: Releases = List.filled(pass.views.size, none)
  if route.previous is some(previous) {
    outgoing = routes[previous].segment
    releases = earlier[previous]
    releases[outgoing.station] = Spot {
      path: outgoing.path,
      look: min(outgoing.last, route.segment.first),
    }
  }

  releases[route.segment.station] = route.segment.end()
  releases
}

// Returns the earliest way to go on from a route's final segment into the window.
fn entry(
  pass: PassViews,
  margin: Milliseconds,
  from: Segment,
  releases: Releases,
  window: Window,
) -> Segment? {
  proved require is_usable(pass, from) and are_spots(pass, releases)
  proved require is_open(pass, window)
  claim never panics
  claim if result is some(next) {
    is_usable(pass, next)
      and may_come_after(pass, margin, from, next)
      and is_ready(pass, releases, next)
  }

  ready = try first_ready_look(pass, window, releases[window.station])
  segments.continuation(pass, margin, from, window, ready)
}

// Returns the first look of the window that the mount has time to slew to from its release.
fn first_ready_look(pass: PassViews, window: Window, release: Spot?) -> Size? {
  proved require is_open(pass, window)
  proved require if release is some(released) { is_spot(pass, window.station, released) }
  claim never panics
  claim if result is some(ready) {
    window.first <= ready <= window.last
      and if release is some(released) {
        every look in ready..window.last {
          can_reach(pass, window.station, released, Spot { path: window.path, look })
        }
      }
  }

  some(released) = release else return window.first
  view = pass.views[window.station]
  from = view.pointing(released)
  pointings = view.paths[window.path].pointings

  // Within a window the mount keeps up, so if it can reach one look, it can reach all later ones.
  if not view.limits.can_turn(from, pointings[window.last]) { return none }
  too_soon = pointings[window.first..window.last].partition_point(
    target => not view.limits.can_turn(from, target)
  )
  ready = window.first + too_soon
  spec met = Spot { path: window.path, look: ready }
  prove can_reach(pass, window.station, released, met)
  prove every look in ready..window.last {
    can_reach(pass, window.station, released, Spot { ..met, look })
  } by {
    pass_views.following_reaches(pass, window.station, met, Spot { ..met, look })
    pass_views.reaches_join(pass, window.station, released, met, Spot { ..met, look })
  }

  ready
}

// Lists a route's segments, with each one cut short where the next takes over.
fn trace_back(
  pass: PassViews,
  margin: Milliseconds,
  routes: [Route],
  releases: ProofOnly<List<Releases>>,
  end: Size,
) -> List<Segment> {
  proved require are_linked(pass, margin, routes) and end < routes.size
  proved require releases.size == routes.size and are_releases(pass, routes, releases)
  proved require are_tallied(pass, routes)
  claim segments.is_chain(pass, margin, result)
  claim segments.has_time_for_slews(pass, result)
  claim segments.covered_time(pass, result) == routes[end].covered
  claim result.size == routes[end].segment_count

  var chain: List<Segment> = [routes[end].segment], at = end
  while routes[at].previous is some(previous) {
    decreases routes[at].segment.first
    invariant at < routes.size and chain.size > 0
    invariant chain[chain.size - 1]
      == Segment { ..routes[at].segment, last: chain[chain.size - 1].last }
    invariant every segment in chain { is_usable(pass, segment) }
    invariant every i in 1..chain.size {
      chain[i].last <= chain[i - 1].first and may_come_after(pass, margin, chain[i], chain[i - 1])
    }

    invariant every earlier in 0..chain.size {
      every later in 0..earlier { leaves_time_to_slew(pass, chain[earlier], chain[later]) }
    }

    invariant every segment in chain {
      segment.station == routes[at].segment.station or is_ready(pass, releases[at], segment)
    }

    invariant chain.size + routes[at].segment_count == routes[end].segment_count + 1
    invariant segments.covered_time(pass, chain)
        + routes[at].covered
        - segments.duration(pass, routes[at].segment)
      == routes[end].covered

    outgoing = routes[previous].segment
    cut = Segment { ..outgoing, last: min(outgoing.last, routes[at].segment.first) }
    spec current = chain[chain.size - 1]
    prove is_ready(pass, releases[previous], current)
    prove every i in 0..chain.size - 1 {
      if chain[i].station == current.station { is_ready(pass, releases[previous], chain[i]) }
    } by {
      stays_ready(pass, releases[previous], current, chain[i])
    }

    prove every segment in chain { leaves_time_to_slew(pass, cut, segment) }
    prove segments.duration(pass, cut)
        + segments.duration(pass, routes[at].segment)
        - segments.duration(pass, outgoing)
      == routes[at].covered - routes[previous].covered
    prove segments.covered_time(pass, chain + [cut])
      == segments.covered_time(pass, chain) + segments.duration(pass, cut)
    chain.push(cut)
    at = previous
  }

  chain.reversed()
}
