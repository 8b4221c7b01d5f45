// Sweeps through a pass, extending routes from window to window. The route that has covered the
// most may leave a mount pointing the wrong way for later, so each window keeps every route into it
// that no other outdoes.
part of planner

// A satellite gives a station two or three windows, but noisy looks can give it thousands. These
// two limits keep the work in proportion to the pass.
const nearby_windows = 4

fn routes_per_window(window_count: Size) -> Int { (512 / max(window_count, 1)).clamp(1, 32) }

fn find_best(routes: [Route]) -> Size? {
  routes.find_min_by(route => (-route.covered, route.segment_count))
}

// Returns the routes that were worth extending, and their releases. The first ones are the windows
// by themselves.
fn find_routes(
  pass: PassViews,
  margin: Milliseconds,
  windows: [Window],
) -> (List<Route>, List<Releases>) {
  proved require every w in windows { is_open(pass, w) }
  claim never panics
  claim are_sound(pass, margin, result.0, result.1)
  claim beat_their_windows(pass, result.0, windows)
  claim every route in result.0 { route.window < windows.size }

  by_path = windows_by_path(pass, windows)
  var routes = List.filled_by(windows.size, at => first_route(pass, windows, at))
  var releases = routes.map(route => releases_after(pass, [], [], route))

  // For each look, the routes whose final segment would start there.
  var offers = List.filled(pass.times.size, List<Route>())
  for at in 0..routes.size {
    invariant are_offers(pass, margin, routes, releases, windows.size, offers)

    add_offers(edit offers, pass, margin, windows, by_path, routes, releases, at)
  }

  // For each window, the best routes into it.
  var rivals: List<List<Size>> = List.filled_by(windows.size, at => [at])
  room = routes_per_window(windows.size)
  for look in 0..pass.times.size {
    invariant are_sound(pass, margin, routes, releases)
    invariant beat_their_windows(pass, routes, windows)
    invariant are_offers(pass, margin, routes, releases, windows.size, offers)
    invariant rivals.size == windows.size and are_positions(rivals, routes.size)
    invariant every route in routes { route.window < windows.size }

    var due = replace(edit offers[look], [])
    due.sort_with((a, b) => a.rank() > b.rank())
    for offer in due {
      invariant are_sound(pass, margin, routes, releases)
      invariant beat_their_windows(pass, routes, windows)
      invariant are_offers(pass, margin, routes, releases, windows.size, offers)
      invariant every each in due { is_offer(pass, margin, routes, releases, windows.size, each) }
      invariant rivals.size == windows.size and are_positions(rivals, routes.size)
      invariant every route in routes { route.window < windows.size }

      released = releases_after(pass, routes, releases, offer)
      if not make_room(edit rivals[offer.window], room, pass, routes, releases, offer, released) {
        continue
      }

      rivals[offer.window].push(routes.size)
      routes.push(offer)
      releases.push(released)
      add_offers(edit offers, pass, margin, windows, by_path, routes, releases, routes.size - 1)
    }
  }

  (routes, releases)
}

// Groups the windows by station, and then by path. No two of a group overlap.
fn windows_by_path(pass: PassViews, windows: [Window]) -> List<List<Size>> {
  proved require every w in windows { is_open(pass, w) }
  claim never panics
  claim are_positions(result, windows.size)

  var found = List.filled(pass.views.size * most_paths, List<Size>())
  for at, window in windows {
    invariant found.size == pass.views.size * most_paths and are_positions(found, windows.size)

    found[window.station * most_paths + window.path].push(at)
  }

  found.retain(group => not group.is_empty())
  found
}

// Offers to extend the route at `at` into each window that it can reach.
fn add_offers(
  edit offers: List<List<Route>>,
  pass: PassViews,
  margin: Milliseconds,
  windows: [Window],
  by_path: [List<Size>],
  routes: [Route],
  releases: [Releases],
  at: Size,
) {
  proved require every w in windows { is_open(pass, w) }
  proved require are_positions(by_path, windows.size)
  proved require are_sound(pass, margin, routes, releases) and at < routes.size
  proved require are_offers(pass, margin, routes, releases, windows.size, offers)
  claim never panics
  claim are_offers(pass, margin, routes, releases, windows.size, offers)

  from = routes[at].segment
  for candidates in by_path {
    invariant are_offers(pass, margin, routes, releases, windows.size, offers)

    for window in shortlist(pass, margin, from, releases[at], windows, candidates) {
      invariant are_offers(pass, margin, routes, releases, windows.size, offers)

      offer = extend(pass, margin, windows, routes, releases, at, window) else continue
      offers[offer.segment.first].push(offer)
    }
  }
}

// Returns those of one group's windows that are worth trying after `from`. They include ones
// that end before it does, since a handoff gives the outgoing mount a head start on its slew.
fn shortlist(
  pass: PassViews,
  margin: Milliseconds,
  from: Segment,
  releases: Releases,
  windows: [Window],
  candidates: [Size],
) -> List<Size> {
  proved require is_usable(pass, from) and are_spots(pass, releases)
  proved require every at in candidates { at < windows.size }
  proved require every w in windows { is_open(pass, w) }
  claim never panics
  claim every at in result { at < windows.size }

  beyond = candidates.partition_point(at => windows[at].last <= from.last)
  end = min(beyond + nearby_windows, candidates.size)
  var found = copy candidates[max(beyond - nearby_windows, 0)..end]

  // Add the first of the rest that's within reach. Time brings them closer, so bisection lands on
  // that one, or on one much like it.
  far = candidates[end..]
  too_soon = far.partition_point(at => entry(pass, margin, from, releases, windows[at]) is none)
  if far.get(too_soon) is some(at) { found.push(at) }
  found
}

// Returns whether the offer is worth keeping beside the other routes into its window. If they fill
// the room, it has to displace the worst.
fn make_room(
  edit rivals: List<Size>,
  room: Int,
  pass: PassViews,
  routes: [Route],
  releases: [Releases],
  offer: Route,
  released: Releases,
) -> Bool {
  proved require releases.size == routes.size and every at in rivals { at < routes.size }
  proved require are_spots(pass, released) and every each in releases { are_spots(pass, each) }
  claim never panics
  claim every at in rivals { at < routes.size }

  if rivals.any(at => outdoes(pass, routes[at], releases[at], offer, released)) { return false }
  if rivals.size >= room and rivals.find_min_by(at => routes[at].rank()) is some(worst) {
    if offer.rank() <= routes[rivals[worst]].rank() { return false }
    _ = rivals.swap_remove(worst)
  }

  true
}

// Of two routes into one window, whether the one that starts there no later is as good so far, and
// can go on in any way that the other can.
fn outdoes(
  pass: PassViews,
  route: Route,
  releases: Releases,
  other: Route,
  other_releases: Releases,
) -> Bool {
  proved require are_spots(pass, releases) and are_spots(pass, other_releases)
  claim never panics

  if route.rank() < other.rank() or route.segment.acquire > other.segment.acquire { return false }
  for station, view in pass.views {
    released = releases[station] else continue
    other_released = other_releases[station] else return false
    if not view.limits.can_turn(view.pointing(released), view.pointing(other_released)) {
      return false
    }
  }

  true
}
