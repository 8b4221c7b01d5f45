// In a chopped pass, short windows can crowd the best route out of a search that's cut down. So the
// pass is searched again as if it had a longer `min_segment`, which leaves them out.
part of planner

// Each retry is the very search that a plan with this `min_segment` would get, so adding such a
// line wins nothing. There's a fixed number, which keeps the work in proportion to the pass.
const stricter_min_segments: List<Milliseconds> = [200, 500, 1000, 2000, 5000, 10_000, 30_000]

// The windows that a route goes through, in order.
type Itinerary = List<Window>

// Returns the best route of each retry that has a chance of covering more than `covered`.
fn retries(
  pass: PassViews,
  margin: Milliseconds,
  windows: [Window],
  covered: Int,
) -> List<Itinerary> {
  proved require every w in windows { is_open(pass, w) }
  claim never panics
  claim every itinerary in result { is_itinerary(pass, itinerary) }

  var found = List<Itinerary>()
  if windows_by_path(pass, windows).all(group => group.size <= nearby_windows) { return found }

  var strict = copy pass
  for min_segment in stricter_min_segments {
    invariant strict.times == pass.times and strict.views == pass.views
    invariant every itinerary in found { is_itinerary(pass, itinerary) }

    strict.min_segment = min_segment
    kept = windows.filter(window => strict.is_long_enough(window.first, window.last))
    if kept.size == windows.size { continue }
    if time_within(pass, kept) <= covered { break }

    routes = find_routes(strict, margin, kept)
    best = find_best(routes) else break
    found.push(lineage(strict, margin, routes, best).reversed().map(at => routes[at].window))
  }

  found
}

// Returns the time that's in any of the windows, which are in the order that they end.
fn time_within(pass: PassViews, windows: [Window]) -> Int {
  proved require every w in windows { is_open(pass, w) }
  claim never panics

  var total = 0, reached = pass.times[pass.times.size - 1]
  for window in reverse windows {
    invariant pass.times[0] <= reached
    invariant 0 <= total <= pass.times[pass.times.size - 1] - reached

    proof times_rise(pass, 0, window.first)
    proof times_rise(pass, window.first, window.last)
    start = pass.times[window.first]
    if start < reached {
      total += min(pass.times[window.last], reached) - start
      reached = start
    }
  }

  total
}

// Returns the segments and the time that they cover. They go by the pass's own `min_segment`, so no
// handoff waits for a retry's, and each window is entered no later than the retry found it could
// be.
fn fly(pass: PassViews, margin: Milliseconds, itinerary: [Window]) -> (List<Segment>, Int) {
  proved require is_itinerary(pass, itinerary)
  claim never panics
  claim segments.is_chain(pass, margin, result.0) and segments.has_time_for_slews(pass, result.0)
  claim result.1 == segments.covered_time(pass, result.0)

  var routes: List<Route> = [first_route(pass, itinerary[0])]
  for window in itinerary[1..] {
    invariant routes.size > 0 and are_sound(pass, margin, routes)

    latest = routes.size - 1
    next = entry(pass, margin, routes[latest], window) else continue
    routes.push(extend(pass, margin, routes, latest, window, next))
  }

  end = routes.size - 1
  (trace_back(pass, margin, routes, end), routes[end].score.covered)
}
