// A route is one way to carry a pass as far as the end of some window. Each one extends an earlier
// route by a segment, so routes are kept in a list, and name each other by their places in it.
part of planner

type Route {
  window: Window,    // the last that it goes through
  segment: Segment,  // its last, which runs to the end of that window
  previous: Size?,   // the route that it extends
  score: Score,
  releases: Releases,
}

// Totals for a whole route. `covered` is in milliseconds.
type Score { covered: Int, segment_count: Size }

// The higher is the better: more time covered, and then fewer segments.
fn Score.rank(self) -> (Int, Int) { (@covered, -@segment_count) }

// For each station, where a route last let go of it.
type Releases = List<Spot?>

// Returns the route that's just this window.
fn first_route(pass: PassViews, window: Window) -> Route {
  proved require is_open(pass, window)
  claim never panics
  claim result.previous is none and result.window == window
  claim is_first(pass, result) and is_well_formed(pass, result)
  claim beats_window(pass, result.score.covered, result.score.segment_count, window)

  Window { station, path, first, last } = window
  proof times_rise(pass, 0, first)
  proof times_rise(pass, first, last)
  segment = Segment { station, path, acquire: first, first, last }
  var releases: Releases = List.filled(pass.views.size, none)
  releases[station] = segment.end()
  score = Score { covered: pass.times[last] - pass.times[first], segment_count: 1 }
  Route { window, segment, previous: none, score, releases }
}

// Returns the route that goes on from the one at `at` with `next`, which is its entry into
// `window`.
fn extend(
  pass: PassViews,
  margin: Milliseconds,
  routes: [Route],
  at: Size,
  window: Window,
  next: Segment,
) -> Route {
  proved require at < routes.size and is_well_formed(pass, routes[at])
  proved require can_go_on(pass, margin, routes[at], next)
  claim never panics
  claim result.previous == at and result.window == window
  claim is_extension(pass, margin, routes[at], result) and is_well_formed(pass, result)

  route = routes[at]
  outgoing = route.segment
  var releases = copy route.releases
  releases[outgoing.station] = Spot { path: outgoing.path, look: min(outgoing.last, next.first) }
  releases[next.station] = next.end()
  Route { window, segment: next, previous: at, score: score_with(pass, route, next), releases }
}

// Returns the score that the route would have if it went on with `next`.
fn score_with(pass: PassViews, route: Route, next: Segment) -> Score {
  proved require is_well_formed(pass, route) and is_flyable(pass, next)
  proved require route.segment.first < next.first
  claim never panics
  claim is_tallied(pass, route, next, result) and is_bounded(pass, next, result)

  proof times_rise(pass, route.segment.first, next.first)
  proof times_rise(pass, next.first, next.last)
  proof times_rise(pass, min(next.first, route.segment.last), next.first)
  gained = pass.times[next.last] - pass.times[max(next.first, route.segment.last)]
  Score { covered: route.score.covered + gained, segment_count: route.score.segment_count + 1 }
}

// Returns the earliest way to go on from the route into the window.
fn entry(pass: PassViews, margin: Milliseconds, route: Route, window: Window) -> Segment? {
  proved require is_well_formed(pass, route) and is_open(pass, window)
  claim never panics
  claim if result is some(next) { can_go_on(pass, margin, route, next) }

  ready = try first_ready_look(pass, window, route.releases[window.station])
  segments.continuation(pass, margin, route.segment, window, ready)
}

// Returns the first look of the window that the mount has time to slew to from its release.
fn first_ready_look(pass: PassViews, window: Window, release: Spot?) -> Size? {
  proved require is_open(pass, window)
  proved require if release is some(released) { is_spot(pass, window.station, released) }
  claim never panics
  claim if result is some(ready) {
    window.first <= ready <= window.last
      and if release is some(released) {
        every look in ready..window.last {
          can_reach(pass, window.station, released, Spot { path: window.path, look })
        }
      }
  }

  some(released) = release else return window.first
  view = pass.views[window.station]
  from = view.pointing(released)
  pointings = view.paths[window.path].pointings

  // Within a window the mount keeps up, so if it can reach one look, it can reach all later ones.
  if not view.limits.can_turn(from, pointings[window.last]) { return none }
  too_soon = pointings[window.first..window.last].partition_point(
    target => not view.limits.can_turn(from, target)
  )
  ready = window.first + too_soon
  spec met = Spot { path: window.path, look: ready }
  prove can_reach(pass, window.station, released, met)
  prove every look in ready..window.last {
    can_reach(pass, window.station, released, Spot { ..met, look })
  } by {
    pass_views.following_reaches(pass, window.station, met, Spot { ..met, look })
    pass_views.reaches_join(pass, window.station, released, met, Spot { ..met, look })
  }

  ready
}

// Returns the place of the route at `end`, then of the one that it extends, and so on to the first.
fn lineage(pass: PassViews, margin: Milliseconds, routes: [Route], end: Size) -> List<Size> {
  proved require are_sound(pass, margin, routes) and end < routes.size
  claim never panics
  claim leads_back(routes, end, result) and routes[result[result.size - 1]].previous is none

  var found: List<Size> = [end], at = end
  while routes[at].previous is some(previous) {
    decreases routes[at].segment.first
    invariant leads_back(routes, end, found) and at == found[found.size - 1]

    found.push(previous)
    at = previous
  }

  found
}

// Lists a route's segments, with each one cut short where the next takes over.
fn trace_back(pass: PassViews, margin: Milliseconds, routes: [Route], end: Size) -> Choice {
  proved require are_sound(pass, margin, routes) and end < routes.size
  claim is_valid(pass, margin, result)
  claim result.covered == routes[end].score.covered
  claim result.chain.size == routes[end].score.segment_count

  places = lineage(pass, margin, routes, end)
  var chain: List<Segment> = [routes[end].segment], at = end
  for done, previous in places[1..] {
    invariant at == places[done] and chain.size > 0
    invariant chain[chain.size - 1]
      == Segment { ..routes[at].segment, last: chain[chain.size - 1].last }
    invariant every segment in chain { is_usable(pass, segment) }
    invariant every i in 1..chain.size {
      chain[i].last <= chain[i - 1].first and may_come_after(pass, margin, chain[i], chain[i - 1])
    }

    invariant every earlier in 0..chain.size {
      every later in 0..earlier { leaves_time_to_slew(pass, chain[earlier], chain[later]) }
    }

    invariant every segment in chain {
      segment.station == routes[at].segment.station or is_ready(pass, routes[at].releases, segment)
    }

    invariant chain.size + routes[at].score.segment_count == routes[end].score.segment_count + 1
    invariant segments.covered_time(pass, chain)
        + routes[at].score.covered
        - segments.duration(pass, routes[at].segment)
      == routes[end].score.covered

    outgoing = routes[previous].segment
    cut = Segment { ..outgoing, last: min(outgoing.last, routes[at].segment.first) }
    spec current = chain[chain.size - 1]
    prove is_ready(pass, routes[previous].releases, current)
    prove every i in 0..chain.size - 1 {
      if chain[i].station == current.station { is_ready(pass, routes[previous].releases, chain[i]) }
    } by {
      stays_ready(pass, routes[previous].releases, current, chain[i])
    }

    prove every segment in chain { leaves_time_to_slew(pass, cut, segment) }
    prove segments.duration(pass, cut)
        + segments.duration(pass, routes[at].segment)
        - segments.duration(pass, outgoing)
      == routes[at].score.covered - routes[previous].score.covered
    prove segments.covered_time(pass, chain + [cut])
      == segments.covered_time(pass, chain) + segments.duration(pass, cut)
    chain.push(cut)
    at = previous
  }

  Choice { chain: chain.reversed(), covered: routes[end].score.covered }
}
