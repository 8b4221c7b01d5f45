// Chooses which station carries each part of a pass.
//
// It sweeps through the pass, extending routes from window to window. The route that has covered
// the most may leave a mount pointing the wrong way for later, so each window keeps every route
// into it that no other outdoes.
part planner_routes, planner_sweep, planner_retries, planner_proofs

import model/units { Milliseconds }
import ./pass_views { PassViews, Spot, can_reach, is_spot, times_rise }
import ./segments { Segment, is_flyable, is_usable, leaves_time_to_slew, may_come_after }
import ./windows { Window, is_open }
import ./wraps { most_paths }

// Returns the segments in order of time. `windows` are in the order that they end.
internal fn choose_segments(
  pass: PassViews,
  margin: Milliseconds,
  windows: [Window],
) -> List<Segment> {
  proved require every w in windows { is_open(pass, w) }
  proved require every i in 1..windows.size { windows[i - 1].last <= windows[i].last }
  claim segments.is_chain(pass, margin, result)
  claim segments.has_time_for_slews(pass, result)

  // No one window would cover more, and the pass is only split if that covers more than any.
  claim every w in windows {
    beats_window(pass, segments.covered_time(pass, result), result.size, w)
  }

  // A retry never loses time.
  claim every route in find_routes(pass, margin, windows) {
    segments.covered_time(pass, result) >= route.score.covered
  }

  routes = find_routes(pass, margin, windows)
  best = find_best(routes) else return []
  var chain = trace_back(pass, margin, routes, best)
  var covered = routes[best].score.covered
  for itinerary in retries(pass, margin, windows, covered) {
    invariant segments.is_chain(pass, margin, chain) and segments.has_time_for_slews(pass, chain)
    invariant covered == segments.covered_time(pass, chain)
      and covered >= routes[best].score.covered
    invariant covered > routes[best].score.covered or chain.size == routes[best].score.segment_count

    (other, other_covered) = fly(pass, margin, itinerary)
    if other_covered > covered {
      chain = other
      covered = other_covered
    }
  }

  chain
}

// So many segments cover more time than the window alone would, or else as much in one segment.
internal spec fn beats_window(
  pass: PassViews,
  covered: Int,
  segment_count: Int,
  window: Window,
) -> Bool {
  alone = pass_views.time_between(pass, window.first, window.last)
  covered > alone or (covered == alone and segment_count <= 1)
}
