// Chooses which station carries each part of a pass.
//
// It sweeps through the pass, extending routes from window to window. The route that has covered
// the most may leave a mount pointing the wrong way for later, so each window keeps every route
// into it that no other outdoes.
part planner_retries, planner_proofs

import model/units { Milliseconds }
import ./pass_views { PassViews, Spot, can_reach, is_spot, times_rise }
import ./segments { Segment, is_flyable, is_usable, leaves_time_to_slew, may_come_after }
import ./windows { Window, is_open }
import ./wraps { most_paths }

// A satellite gives a station two or three windows, but noisy looks can give it thousands. These
// two limits keep the work in proportion to the pass.
const nearby_windows = 4

fn routes_per_window(window_count: Size) -> Int { (512 / max(window_count, 1)).clamp(1, 32) }

// A route's final segment, which runs to the end of its window, and totals for the whole route.
type Route {
  segment: Segment,
  window: Size,
  previous: Size?,  // the route that this one extends
  covered: Int,     // in milliseconds
  segment_count: Size,
}

fn Route.rank(self) -> (Int, Int) { (@covered, -@segment_count) }

// For each station, where a route last let go of it.
type Releases = List<Spot?>

// Returns the segments in order of time. `windows` are in the order that they end.
internal fn choose_segments(
  pass: PassViews,
  margin: Milliseconds,
  windows: [Window],
) -> List<Segment> {
  proved require every w in windows { is_open(pass, w) }
  proved require every i in 1..windows.size { windows[i - 1].last <= windows[i].last }
  claim segments.is_chain(pass, margin, result)
  claim segments.has_time_for_slews(pass, result)

  // No one window would cover more, and the pass is only split if that covers more than any.
  claim every w in windows {
    beats_window(pass, segments.covered_time(pass, result), result.size, w)
  }

  // A retry never loses time.
  claim every route in find_routes(pass, margin, windows).0 {
    segments.covered_time(pass, result) >= route.covered
  }

  (routes, releases) = find_routes(pass, margin, windows)
  best = find_best(routes) else return []
  var chain = trace_back(pass, margin, routes, proof_only(releases), best)
  var covered = routes[best].covered
  for itinerary in retries(pass, margin, windows, covered) {
    invariant segments.is_chain(pass, margin, chain) and segments.has_time_for_slews(pass, chain)
    invariant covered == segments.covered_time(pass, chain) and covered >= routes[best].covered
    invariant covered > routes[best].covered or chain.size == routes[best].segment_count

    (other, other_covered) = fly(pass, margin, itinerary)
    if other_covered > covered {
      chain = other
      covered = other_covered
    }
  }

  chain
}

fn find_best(routes: [Route]) -> Size? {
  routes.find_min_by(route => (-route.covered, route.segment_count))
}

// Returns the routes that were worth extending, and their releases. The first ones are the windows
// by themselves.
fn find_routes(
  pass: PassViews,
  margin: Milliseconds,
  windows: [Window],
) -> (List<Route>, List<Releases>) {
  proved require every w in windows { is_open(pass, w) }
  claim never panics
  claim are_sound(pass, margin, result.0, result.1)
  claim beat_their_windows(pass, result.0, windows)
  claim every route in result.0 { route.window < windows.size }

  by_path = windows_by_path(pass, windows)
  var routes = List.filled_by(windows.size, at => first_route(pass, windows, at))
  var releases = routes.map(route => releases_after(pass, [], [], route))

  // For each look, the routes whose final segment would start there.
  var offers = List.filled(pass.times.size, List<Route>())
  for at in 0..routes.size {
    invariant are_offers(pass, margin, routes, releases, windows.size, offers)

    add_offers(edit offers, pass, margin, windows, by_path, routes, releases, at)
  }

  // For each window, the best routes into it.
  var rivals: List<List<Size>> = List.filled_by(windows.size, at => [at])
  room = routes_per_window(windows.size)
  for look in 0..pass.times.size {
    invariant are_sound(pass, margin, routes, releases)
    invariant beat_their_windows(pass, routes, windows)
    invariant are_offers(pass, margin, routes, releases, windows.size, offers)
    invariant rivals.size == windows.size and are_positions(rivals, routes.size)
    invariant every route in routes { route.window < windows.size }

    var due = replace(edit offers[look], [])
    due.sort_with((a, b) => a.rank() > b.rank())
    for offer in due {
      invariant are_sound(pass, margin, routes, releases)
      invariant beat_their_windows(pass, routes, windows)
      invariant are_offers(pass, margin, routes, releases, windows.size, offers)
      invariant every each in due { is_offer(pass, margin, routes, releases, windows.size, each) }
      invariant rivals.size == windows.size and are_positions(rivals, routes.size)
      invariant every route in routes { route.window < windows.size }

      released = releases_after(pass, routes, releases, offer)
      if not make_room(edit rivals[offer.window], room, pass, routes, releases, offer, released) {
        continue
      }

      rivals[offer.window].push(routes.size)
      routes.push(offer)
      releases.push(released)
      add_offers(edit offers, pass, margin, windows, by_path, routes, releases, routes.size - 1)
    }
  }

  (routes, releases)
}

// Groups the windows by station, and then by path. No two of a group overlap.
fn windows_by_path(pass: PassViews, windows: [Window]) -> List<List<Size>> {
  proved require every w in windows { is_open(pass, w) }
  claim never panics
  claim are_positions(result, windows.size)

  var found = List.filled(pass.views.size * most_paths, List<Size>())
  for at, window in windows {
    invariant found.size == pass.views.size * most_paths and are_positions(found, windows.size)

    found[window.station * most_paths + window.path].push(at)
  }

  found.retain(group => not group.is_empty())
  found
}

fn first_route(pass: PassViews, windows: [Window], at: Size) -> Route {
  proved require at < windows.size
  proved require every w in windows { is_open(pass, w) }
  claim never panics
  claim result.previous is none and result.segment.acquire == result.segment.first
  claim result.window == at
  claim is_usable(pass, result.segment)
  claim is_tallied(pass, [], result)
  claim beats_window(pass, result.covered, result.segment_count, windows[at])

  Window { station, path, first, last } = windows[at]
  proof times_rise(pass, 0, first)
  proof times_rise(pass, first, last)
  Route {
    segment: Segment { station, path, acquire: first, first, last },
    window: at,
    previous: none,
    covered: pass.times[last] - pass.times[first],
    segment_count: 1,
  }
}

// Offers to extend the route at `at` into each window that it can reach.
fn add_offers(
  edit offers: List<List<Route>>,
  pass: PassViews,
  margin: Milliseconds,
  windows: [Window],
  by_path: [List<Size>],
  routes: [Route],
  releases: [Releases],
  at: Size,
) {
  proved require every w in windows { is_open(pass, w) }
  proved require are_positions(by_path, windows.size)
  proved require are_sound(pass, margin, routes, releases) and at < routes.size
  proved require are_offers(pass, margin, routes, releases, windows.size, offers)
  claim never panics
  claim are_offers(pass, margin, routes, releases, windows.size, offers)

  from = routes[at].segment
  for candidates in by_path {
    invariant are_offers(pass, margin, routes, releases, windows.size, offers)

    for window in shortlist(pass, margin, from, releases[at], windows, candidates) {
      invariant are_offers(pass, margin, routes, releases, windows.size, offers)

      offer = extend(pass, margin, windows, routes, releases, at, window) else continue
      offers[offer.segment.first].push(offer)
    }
  }
}

// Returns the route that goes on from the one at `at` into the window, if it can get there.
fn extend(
  pass: PassViews,
  margin: Milliseconds,
  windows: [Window],
  routes: [Route],
  releases: [Releases],
  at: Size,
  window: Size,
) -> Route? {
  proved require window < windows.size and is_open(pass, windows[window])
  proved require are_sound(pass, margin, routes, releases) and at < routes.size
  claim never panics
  claim if result is some(offer) {
    is_offer(pass, margin, routes, releases, windows.size, offer)
  }

  route = routes[at]
  next = try entry(pass, margin, route.segment, releases[at], windows[window])
  proof times_rise(pass, route.segment.first, next.first)
  proof times_rise(pass, next.first, next.last)
  proof times_rise(pass, min(next.first, route.segment.last), next.first)
  Route {
    segment: next,
    window,
    previous: at,
    covered: route.covered
      + pass.times[next.last]
      - pass.times[max(next.first, route.segment.last)],
    segment_count: route.segment_count + 1,
  }
}

// Returns whether the offer is worth keeping beside the other routes into its window. If they fill
// the room, it has to displace the worst.
fn make_room(
  edit rivals: List<Size>,
  room: Int,
  pass: PassViews,
  routes: [Route],
  releases: [Releases],
  offer: Route,
  released: Releases,
) -> Bool {
  proved require releases.size == routes.size and every at in rivals { at < routes.size }
  proved require are_spots(pass, released) and every each in releases { are_spots(pass, each) }
  claim never panics
  claim every at in rivals { at < routes.size }

  if rivals.any(at => outdoes(pass, routes[at], releases[at], offer, released)) { return false }
  if rivals.size >= room and rivals.find_min_by(at => routes[at].rank()) is some(worst) {
    if offer.rank() <= routes[rivals[worst]].rank() { return false }
    _ = rivals.swap_remove(worst)
  }

  true
}

// Of two routes into one window, whether the one that starts there no later is as good so far, and
// can go on in any way that the other can.
fn outdoes(
  pass: PassViews,
  route: Route,
  releases: Releases,
  other: Route,
  other_releases: Releases,
) -> Bool {
  proved require are_spots(pass, releases) and are_spots(pass, other_releases)
  claim never panics

  if route.rank() < other.rank() or route.segment.acquire > other.segment.acquire { return false }
  for station, view in pass.views {
    released = releases[station] else continue
    other_released = other_releases[station] else return false
    if not view.limits.can_turn(view.pointing(released), view.pointing(other_released)) {
      return false
    }
  }

  true
}

// `earlier` has the releases of each route that this one may extend.
fn releases_after(pass: PassViews, routes: [Route], earlier: [Releases], route: Route) -> Releases {
  proved require every each in earlier { are_spots(pass, each) }
  proved require is_flyable(pass, route.segment)
  proved require if route.previous is some(previous) {
    previous < earlier.size <= routes.size and is_flyable(pass, routes[previous].segment)
  }

  claim never panics
  claim are_spots(pass, result)
  claim are_releases_of(pass, routes, earlier, route, result)

  var releases: Releases = List.filled(pass.views.size, none)
  if route.previous is some(previous) {
    outgoing = routes[previous].segment
    releases = earlier[previous]
    releases[outgoing.station] = Spot {
      path: outgoing.path,
      look: min(outgoing.last, route.segment.first),
    }
  }

  releases[route.segment.station] = route.segment.end()
  releases
}

// Returns those of one group's windows that are worth trying after `from`. They include ones
// that end before it does, since a handoff gives the outgoing mount a head start on its slew.
fn shortlist(
  pass: PassViews,
  margin: Milliseconds,
  from: Segment,
  releases: Releases,
  windows: [Window],
  candidates: [Size],
) -> List<Size> {
  proved require is_usable(pass, from) and are_spots(pass, releases)
  proved require every at in candidates { at < windows.size }
  proved require every w in windows { is_open(pass, w) }
  claim never panics
  claim every at in result { at < windows.size }

  beyond = candidates.partition_point(at => windows[at].last <= from.last)
  end = min(beyond + nearby_windows, candidates.size)
  var found = copy candidates[max(beyond - nearby_windows, 0)..end]

  // Add the first of the rest that's within reach. Time brings them closer, so bisection lands on
  // that one, or on one much like it.
  far = candidates[end..]
  too_soon = far.partition_point(at => entry(pass, margin, from, releases, windows[at]) is none)
  if far.get(too_soon) is some(at) { found.push(at) }
  found
}

// Returns the earliest way to go on from a route's final segment into the window.
fn entry(
  pass: PassViews,
  margin: Milliseconds,
  from: Segment,
  releases: Releases,
  window: Window,
) -> Segment? {
  proved require is_usable(pass, from) and are_spots(pass, releases)
  proved require is_open(pass, window)
  claim never panics
  claim if result is some(next) {
    is_usable(pass, next)
      and may_come_after(pass, margin, from, next)
      and is_ready(pass, releases, next)
  }

  ready = try first_ready_look(pass, window, releases[window.station])
  segments.continuation(pass, margin, from, window, ready)
}

// Returns the first look of the window that the mount has time to slew to from its release.
fn first_ready_look(pass: PassViews, window: Window, release: Spot?) -> Size? {
  proved require is_open(pass, window)
  proved require if release is some(released) { is_spot(pass, window.station, released) }
  claim never panics
  claim if result is some(ready) {
    window.first <= ready <= window.last
      and if release is some(released) {
        every look in ready..window.last {
          can_reach(pass, window.station, released, Spot { path: window.path, look })
        }
      }
  }

  some(released) = release else return window.first
  view = pass.views[window.station]
  from = view.pointing(released)
  pointings = view.paths[window.path].pointings

  // Within a window the mount keeps up, so if it can reach one look, it can reach all later ones.
  if not view.limits.can_turn(from, pointings[window.last]) { return none }
  too_soon = pointings[window.first..window.last].partition_point(
    target => not view.limits.can_turn(from, target)
  )
  ready = window.first + too_soon
  spec met = Spot { path: window.path, look: ready }
  prove can_reach(pass, window.station, released, met)
  prove every look in ready..window.last {
    can_reach(pass, window.station, released, Spot { ..met, look })
  } by {
    pass_views.following_reaches(pass, window.station, met, Spot { ..met, look })
    pass_views.reaches_join(pass, window.station, released, met, Spot { ..met, look })
  }

  ready
}

// Lists a route's segments, with each one cut short where the next takes over.
fn trace_back(
  pass: PassViews,
  margin: Milliseconds,
  routes: [Route],
  releases: ProofOnly<List<Releases>>,
  end: Size,
) -> List<Segment> {
  proved require are_linked(pass, margin, routes) and end < routes.size
  proved require releases.size == routes.size and are_releases(pass, routes, releases)
  proved require are_tallied(pass, routes)
  claim segments.is_chain(pass, margin, result)
  claim segments.has_time_for_slews(pass, result)
  claim segments.covered_time(pass, result) == routes[end].covered
  claim result.size == routes[end].segment_count

  var chain: List<Segment> = [routes[end].segment], at = end
  while routes[at].previous is some(previous) {
    decreases routes[at].segment.first
    invariant at < routes.size and chain.size > 0
    invariant chain[chain.size - 1]
      == Segment { ..routes[at].segment, last: chain[chain.size - 1].last }
    invariant every segment in chain { is_usable(pass, segment) }
    invariant every i in 1..chain.size {
      chain[i].last <= chain[i - 1].first and may_come_after(pass, margin, chain[i], chain[i - 1])
    }

    invariant every earlier in 0..chain.size {
      every later in 0..earlier { leaves_time_to_slew(pass, chain[earlier], chain[later]) }
    }

    invariant every segment in chain {
      segment.station == routes[at].segment.station or is_ready(pass, releases[at], segment)
    }

    invariant chain.size + routes[at].segment_count == routes[end].segment_count + 1
    invariant segments.covered_time(pass, chain)
        + routes[at].covered
        - segments.duration(pass, routes[at].segment)
      == routes[end].covered

    outgoing = routes[previous].segment
    cut = Segment { ..outgoing, last: min(outgoing.last, routes[at].segment.first) }
    spec current = chain[chain.size - 1]
    prove is_ready(pass, releases[previous], current)
    prove every i in 0..chain.size - 1 {
      if chain[i].station == current.station { is_ready(pass, releases[previous], chain[i]) }
    } by {
      stays_ready(pass, releases[previous], current, chain[i])
    }

    prove every segment in chain { leaves_time_to_slew(pass, cut, segment) }
    prove segments.duration(pass, cut)
        + segments.duration(pass, routes[at].segment)
        - segments.duration(pass, outgoing)
      == routes[at].covered - routes[previous].covered
    prove segments.covered_time(pass, chain + [cut])
      == segments.covered_time(pass, chain) + segments.duration(pass, cut)
    chain.push(cut)
    at = previous
  }

  chain.reversed()
}

// So many segments cover more time than the window alone would, or else as much in one segment.
internal spec fn beats_window(
  pass: PassViews,
  covered: Int,
  segment_count: Int,
  window: Window,
) -> Bool {
  alone = pass_views.time_between(pass, window.first, window.last)
  covered > alone or (covered == alone and segment_count <= 1)
}
