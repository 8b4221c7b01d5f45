// Sweeps through a pass, extending routes from window to window. The route that has covered the
// most may leave a mount pointing the wrong way for later, so each window keeps every route into it
// that no other outdoes.
part of planner

// A satellite gives a station two or three windows, but noisy looks can give it thousands. These
// two limits keep the work in proportion to the pass.
const nearby_windows = 4

fn routes_per_window(window_count: Size) -> Int { (512 / max(window_count, 1)).clamp(1, 32) }

// A way to extend a route, which waits until the sweep gets to its segment. Most offers are turned
// down, so they leave out what a route needs to be extended in its turn.
type Offer {
  previous: Size,   // the route that it extends
  window_at: Size,  // its window's place among those that are being swept
  segment: Segment,
  score: Score,
}

// Returns the segments of the best route that it finds.
fn sweep(pass: PassViews, margin: Milliseconds, windows: [Window]) -> Choice {
  proved require every w in windows { is_open(pass, w) }
  claim never panics
  claim is_valid(pass, margin, result)
  claim every w in windows { beats_window(pass, result.covered, result.chain.size, w) }
  claim every route in find_routes(pass, margin, windows) { result.covered >= route.score.covered }

  routes = find_routes(pass, margin, windows)
  best = find_best(routes) else return Choice { chain: [], covered: 0 }
  trace_back(pass, margin, routes, best)
}

fn find_best(routes: [Route]) -> Size? { routes.find_max_by(route => route.score.rank()) }

// Returns the routes that were worth extending. The first ones are the windows by themselves.
fn find_routes(pass: PassViews, margin: Milliseconds, windows: [Window]) -> List<Route> {
  proved require every w in windows { is_open(pass, w) }
  claim never panics
  claim are_sound(pass, margin, result)
  claim beat_their_windows(pass, result, windows)
  claim every route in result { windows.has(route.window) }

  by_path = windows_by_path(pass, windows)
  var routes = windows.map(window => first_route(pass, window))

  // For each look, the offers whose segment would start there.
  var offers = List.filled(pass.times.size, List<Offer>())
  for at in 0..routes.size {
    invariant are_offers(pass, margin, routes, windows.size, offers)

    add_offers(edit offers, pass, margin, windows, by_path, routes, at)
  }

  // For each window, the best routes into it.
  var rivals: List<List<Size>> = List.filled_by(windows.size, at => [at])
  room = routes_per_window(windows.size)
  for look in 0..pass.times.size {
    invariant are_sound(pass, margin, routes)
    invariant beat_their_windows(pass, routes, windows)
    invariant are_offers(pass, margin, routes, windows.size, offers)
    invariant rivals.size == windows.size and are_positions(rivals, routes.size)
    invariant every route in routes { windows.has(route.window) }

    var due = replace(edit offers[look], [])
    due.sort_with((a, b) => a.score.rank() > b.score.rank())
    for offer in due {
      invariant are_sound(pass, margin, routes)
      invariant beat_their_windows(pass, routes, windows)
      invariant are_offers(pass, margin, routes, windows.size, offers)
      invariant every each in due { is_offer(pass, margin, routes, windows.size, each) }
      invariant rivals.size == windows.size and are_positions(rivals, routes.size)
      invariant every route in routes { windows.has(route.window) }

      route = extend(pass, margin, routes, offer.previous, windows[offer.window_at], offer.segment)
      if not make_room(edit rivals[offer.window_at], room, pass, routes, route) { continue }
      rivals[offer.window_at].push(routes.size)
      routes.push(route)
      add_offers(edit offers, pass, margin, windows, by_path, routes, routes.size - 1)
    }
  }

  routes
}

// Groups the windows by station, and then by path. No two of a group overlap.
fn windows_by_path(pass: PassViews, windows: [Window]) -> List<List<Size>> {
  proved require every w in windows { is_open(pass, w) }
  claim never panics
  claim are_positions(result, windows.size)

  var found = List.filled(pass.views.size * most_paths, List<Size>())
  for at, window in windows {
    invariant found.size == pass.views.size * most_paths and are_positions(found, windows.size)

    found[window.station * most_paths + window.path].push(at)
  }

  found.retain(group => not group.is_empty())
  found
}

// Offers to extend the route at `at` into each window that it can reach.
fn add_offers(
  edit offers: List<List<Offer>>,
  pass: PassViews,
  margin: Milliseconds,
  windows: [Window],
  by_path: [List<Size>],
  routes: [Route],
  at: Size,
) {
  proved require every w in windows { is_open(pass, w) }
  proved require are_positions(by_path, windows.size)
  proved require at < routes.size and is_well_formed(pass, routes[at])
  proved require are_offers(pass, margin, routes, windows.size, offers)
  claim never panics
  claim are_offers(pass, margin, routes, windows.size, offers)

  route = routes[at]
  for candidates in by_path {
    invariant are_offers(pass, margin, routes, windows.size, offers)

    for window_at in shortlist(pass, margin, route, windows, candidates) {
      invariant are_offers(pass, margin, routes, windows.size, offers)

      segment = entry(pass, margin, route, windows[window_at]) else continue
      score = score_with(pass, route, segment)
      offers[segment.first].push(Offer { previous: at, window_at, segment, score })
    }
  }
}

// Returns those of one group's windows that are worth trying after the route. They include ones
// that end before it does, since a handoff gives the outgoing mount a head start on its slew.
fn shortlist(
  pass: PassViews,
  margin: Milliseconds,
  route: Route,
  windows: [Window],
  candidates: [Size],
) -> List<Size> {
  proved require is_well_formed(pass, route)
  proved require every at in candidates { at < windows.size }
  proved require every w in windows { is_open(pass, w) }
  claim never panics
  claim every at in result { at < windows.size }

  beyond = candidates.partition_point(at => windows[at].last <= route.segment.last)
  end = min(beyond + nearby_windows, candidates.size)
  var found = copy candidates[max(beyond - nearby_windows, 0)..end]

  // Add the first of the rest that's within reach. Time brings them closer, so bisection lands on
  // that one, or on one much like it.
  far = candidates[end..]
  too_soon = far.partition_point(at => entry(pass, margin, route, windows[at]) is none)
  if far.get(too_soon) is some(at) { found.push(at) }
  found
}

// Returns whether a new route is worth keeping beside the others into its window. If they fill the
// room, it has to displace the worst.
fn make_room(
  edit rivals: List<Size>,
  room: Int,
  pass: PassViews,
  routes: [Route],
  newcomer: Route,
) -> Bool {
  proved require every at in rivals { at < routes.size }
  proved require are_spots(pass, newcomer.releases)
  proved require every route in routes { are_spots(pass, route.releases) }
  claim never panics
  claim every at in rivals { at < routes.size }

  if rivals.any(at => outdoes(pass, routes[at], newcomer)) { return false }
  if rivals.size >= room and rivals.find_min_by(at => routes[at].score.rank()) is some(worst) {
    if newcomer.score.rank() <= routes[rivals[worst]].score.rank() { return false }
    _ = rivals.swap_remove(worst)
  }

  true
}

// Of two routes into one window, whether the one that starts there no later is as good so far, and
// can go on in any way that the other can.
fn outdoes(pass: PassViews, route: Route, other: Route) -> Bool {
  proved require are_spots(pass, route.releases) and are_spots(pass, other.releases)
  claim never panics

  if route.score.rank() < other.score.rank() { return false }
  if route.segment.acquire > other.segment.acquire { return false }
  for station, view in pass.views {
    released = route.releases[station] else continue
    other_released = other.releases[station] else return false
    if not view.limits.can_turn(view.pointing(released), view.pointing(other_released)) {
      return false
    }
  }

  true
}
