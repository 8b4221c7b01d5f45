// In a chopped pass, short windows can crowd the best route out of a search that's cut down. So the
// pass is searched again as if it had a longer `min_segment`, which leaves them out.
part of planner

// Each retry is the very search that a plan with this `min_segment` would get, so adding such a
// line wins nothing. There's a fixed number, which keeps the work in proportion to the pass.
const stricter_min_segments: List<Milliseconds> = [200, 500, 1000, 2000, 5000, 10_000, 30_000]

// Returns the first retry that covers the most, or `first_try` if none covers more than that.
fn retry(
  pass: PassViews,
  margin: Milliseconds,
  windows: [Window],
  take first_try: Choice,
) -> Choice {
  proved require (every w in windows { is_open(pass, w) }) and is_valid(pass, margin, first_try)
  claim never panics
  claim is_valid(pass, margin, result)
  claim result == old first_try or result.covered > (old first_try).covered

  // With so few windows on each path, every shortlist had all of them, so none was crowded out.
  if windows_by_path(pass, windows).all(group => group.size <= nearby_windows) { return first_try }

  var best = first_try, strict = copy pass
  for min_segment in stricter_min_segments {
    invariant strict.times == pass.times and strict.views == pass.views
    invariant is_valid(pass, margin, best)
    invariant best == old first_try or best.covered > (old first_try).covered

    strict.min_segment = min_segment
    kept = windows.filter(window => strict.is_long_enough(window.first, window.last))
    if kept.size == windows.size { continue }

    // These windows can't cover more, and each later retry would have no more of them.
    if time_within(pass, kept) <= best.covered { break }

    itinerary = best_itinerary(strict, margin, kept) else break
    choice = fly(pass, margin, itinerary)
    if choice.covered > best.covered { best = choice }
  }

  best
}

// Sweeps the pass, and returns the windows that its best route goes through, in order.
fn best_itinerary(pass: PassViews, margin: Milliseconds, windows: [Window]) -> List<Window>? {
  proved require every w in windows { is_open(pass, w) }
  claim never panics
  claim if result is some(itinerary) {
    itinerary.size > 0 and every window in itinerary { windows.has(window) }
  }

  routes = find_routes(pass, margin, windows)
  best = try find_best(routes)
  lineage(pass, margin, routes, best).reversed().map(at => routes[at].window)
}

// Returns the time that's in any of the windows, which are in the order that they end.
fn time_within(pass: PassViews, windows: [Window]) -> Int {
  proved require every w in windows { is_open(pass, w) }
  claim never panics

  var total = 0, reached = pass.times[pass.times.size - 1]
  for window in reverse windows {
    invariant pass.times[0] <= reached
    invariant 0 <= total <= pass.times[pass.times.size - 1] - reached

    proof times_rise(pass, 0, window.first)
    proof times_rise(pass, window.first, window.last)
    start = pass.times[window.first]
    if start < reached {
      total += min(pass.times[window.last], reached) - start
      reached = start
    }
  }

  total
}

// Goes through a retry's windows by the pass's own `min_segment`, so that no handoff waits for the
// retry's.
fn fly(pass: PassViews, margin: Milliseconds, itinerary: [Window]) -> Choice {
  proved require itinerary.size > 0 and every w in itinerary { is_open(pass, w) }
  claim never panics
  claim is_valid(pass, margin, result)

  var routes: List<Route> = [first_route(pass, itinerary[0])]
  for window in itinerary[1..] {
    invariant routes.size > 0 and are_sound(pass, margin, routes)

    // The pass's `min_segment` is the shorter, so each window should be entered no later than the
    // retry found it could be. That isn't proved. Skipping a window is safe, since what's left is
    // still a route, and it's only chosen if it covers the most.
    latest = routes.size - 1
    next = entry(pass, margin, routes[latest], window) else continue
    routes.push(extend(pass, margin, routes, latest, window, next))
  }

  trace_back(pass, margin, routes, routes.size - 1)
}
