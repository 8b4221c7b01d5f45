// Chooses which station carries each part of a pass.
//
// A sweep through the pass finds the best route from window to window (planner_sweep). To stay
// quick on a pass that's chopped into many windows, it tries only some of them, and can miss the
// best. So such a pass is swept again without its shortest windows (planner_retries), and whichever
// sweep covers the most is kept. planner_routes has the routes that both work with.
part planner_routes, planner_sweep, planner_retries, planner_proofs

import model/units { Milliseconds }
import ./pass_views { PassViews, Spot, can_reach, is_spot, times_rise }
import ./segments { Segment, is_flyable, is_usable, leaves_time_to_slew, may_come_after }
import ./windows { Window, is_open }
import ./wraps { most_paths }

// Segments in order of time, and the milliseconds that they cover.
type Choice { chain: List<Segment>, covered: Int }

// Returns the segments in order of time. `windows` are in the order that they end.
internal fn choose_segments(
  pass: PassViews,
  margin: Milliseconds,
  windows: [Window],
) -> List<Segment> {
  proved require every w in windows { is_open(pass, w) }
  proved require every i in 1..windows.size { windows[i - 1].last <= windows[i].last }
  claim segments.is_chain(pass, margin, result)
  claim segments.has_time_for_slews(pass, result)

  // No one window would cover more, and the pass is only split if that covers more than any.
  claim every w in windows {
    beats_window(pass, segments.covered_time(pass, result), result.size, w)
  }

  // A retry never loses time.
  claim every route in find_routes(pass, margin, windows) {
    segments.covered_time(pass, result) >= route.score.covered
  }

  retry(pass, margin, windows, sweep(pass, margin, windows)).chain
}

// So many segments cover more time than the window alone would, or else as much in one segment.
internal spec fn beats_window(
  pass: PassViews,
  covered: Int,
  segment_count: Int,
  window: Window,
) -> Bool {
  alone = pass_views.time_between(pass, window.first, window.last)
  covered > alone or (covered == alone and segment_count <= 1)
}
