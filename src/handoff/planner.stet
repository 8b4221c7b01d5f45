// Chooses which station carries each part of a pass.
//
// It keeps the best route that it has found to the end of each window. Taking the windows in the
// order that they end, it extends each one's route to the next window that each station can reach.
import model/units { Milliseconds }
import ./segments { Segment, is_flyable, may_come_after }
import ./windows { PassViews, View, Window, can_follow }

// A route's final segment, which runs to the end of its window, and totals for the whole route.
type Route {
  segment: Segment,
  previous: Size?,  // the route that this one extends
  covered: Int,     // in milliseconds
  segment_count: Int,
}

fn Route.rank(self) -> (Int, Int) { (@covered, -@segment_count) }

// For each station, the look at which a route last let go of it.
type Releases = List<Size?>

// Returns the segments in order of time. `windows` are in the order that they end.
internal fn choose_segments(
  pass: PassViews,
  margin: Milliseconds,
  windows: [Window],
) -> List<Segment> {
  proved require every w in windows { can_follow(pass, w.station, w.first, w.last) }
  proved require every i in 1..windows.size { windows[i - 1].last <= windows[i].last }
  claim segments.is_chain(pass, margin, result)

  routes = find_routes(pass, margin, windows)
  best = routes.find_min_by(route => (-route.covered, route.segment_count)) else return []
  trace_back(pass, margin, routes, best)
}

// Returns a route for each window.
fn find_routes(pass: PassViews, margin: Milliseconds, windows: [Window]) -> List<Route> {
  proved require every w in windows { can_follow(pass, w.station, w.first, w.last) }
  proved require every i in 1..windows.size { windows[i - 1].last <= windows[i].last }
  claim are_linked(pass, margin, result)

  var routes = windows.map(window => Route {
    segment: Segment {
      station: window.station,
      acquire: window.first,
      first: window.first,
      last: window.last,
    },
    previous: none,
    covered: pass.times[window.last] - pass.times[window.first],
    segment_count: 1,
  })

  // Each station's windows that haven't been taken yet.
  var waiting = List.filled(pass.views.size, Deque<Size>())
  for at, window in windows { waiting[window.station].push_back(at) }

  var releases = List<Releases>()
  for at, window in windows {
    invariant routes.size == windows.size and are_linked(pass, margin, routes)
    invariant every route in routes {
      if route.previous is some(previous) { previous < at }
    }

    _ = waiting[window.station].pop_front()
    route = routes[at]
    releases.push(releases_after(pass, routes, releases, route))
    for station, candidates in waiting {
      invariant routes.size == windows.size and are_linked(pass, margin, routes)
      invariant every r in routes { (r.previous else -1) <= at }
      invariant every i in 0..routes.size { routes[i].segment.last == windows[i].last }
      invariant routes[at] == route

      (target, next) = first_reachable(
        pass,
        margin,
        route.segment,
        windows,
        candidates,
        releases[at][station],
      ) else continue
      offer = Route {
        segment: next,
        previous: at,
        covered: route.covered
          + pass.times[next.last]
          - pass.times[max(next.first, route.segment.last)],
        segment_count: route.segment_count + 1,
      }

      if offer.rank() > routes[target].rank() { routes[target] = offer }
    }
  }

  routes
}

// `earlier` has the releases of each route that this one may extend.
fn releases_after(pass: PassViews, routes: [Route], earlier: [Releases], route: Route) -> Releases {
  var releases: Releases = List.filled(pass.views.size, none)
  if route.previous is some(previous) {
    outgoing = routes[previous].segment
    releases = earlier[previous]
    releases[outgoing.station] = min(outgoing.last, route.segment.first)
  }

  releases[route.segment.station] = route.segment.last
  releases
}

// Returns the first of one station's windows that can carry the pass beyond `from`, and how.
fn first_reachable(
  pass: PassViews,
  margin: Milliseconds,
  from: Segment,
  windows: [Window],
  candidates: Deque<Size>,
  release: Size?,
) -> (Size, Segment)? {
  proved require is_flyable(pass, from)
  proved require every w in windows { can_follow(pass, w.station, w.first, w.last) }
  claim if result is some((at, next)) {
    at < windows.size
      and from.last < next.last == windows[at].last
      and is_flyable(pass, next)
      and may_come_after(pass, margin, from, next)
  }

  for at in candidates {
    window = windows[at]
    if window.last <= from.last { continue }
    ready = first_ready_look(pass, window, release) else continue
    if segments.continuation(pass, margin, from, window, ready) is some(next) { return (at, next) }
  }

  none
}

// Returns the first look of the window that the mount has time to slew to from its release.
fn first_ready_look(pass: PassViews, window: Window, release: Size?) -> Size? {
  some(released) = release else return window.first
  View { limits, pointings, is_busy: _ } = pass.views[window.station]

  // Within a window the mount keeps up, so if it can reach one look, it can reach all later ones.
  if not limits.can_turn(pointings[released], pointings[window.last]) { return none }
  too_soon = pointings[window.first..window.last].partition_point(
    target => not limits.can_turn(pointings[released], target)
  )
  window.first + too_soon
}

// Lists a route's segments, with each one cut short where the next takes over.
fn trace_back(pass: PassViews, margin: Milliseconds, routes: [Route], end: Size) -> List<Segment> {
  proved require are_linked(pass, margin, routes) and end < routes.size
  claim segments.is_chain(pass, margin, result)

  var chain: List<Segment> = [routes[end].segment], at = end
  while routes[at].previous is some(previous) {
    invariant at < routes.size and chain.size > 0
    invariant chain[chain.size - 1]
      == Segment { ..routes[at].segment, last: chain[chain.size - 1].last }
    invariant every segment in chain { is_flyable(pass, segment) }
    invariant every i in 1..chain.size {
      chain[i].last <= chain[i - 1].first and may_come_after(pass, margin, chain[i], chain[i - 1])
    }

    outgoing = routes[previous].segment
    chain.push(Segment { ..outgoing, last: min(outgoing.last, routes[at].segment.first) })
    at = previous
  }

  chain.reversed()
}

spec fn are_linked(pass: PassViews, margin: Milliseconds, routes: [Route]) -> Bool {
  every route in routes {
    is_flyable(pass, route.segment)
      and if route.previous is some(previous) {
        previous < routes.size
          and may_come_after(pass, margin, routes[previous].segment, route.segment)
      } else {
        route.segment.acquire == route.segment.first
      }
  }
}
