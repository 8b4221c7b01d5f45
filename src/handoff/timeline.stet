// The schedule of one pass, from its first look to its last. The spec's rules are claimed here.
pub module

import model/units { Milliseconds, Time }
import ./centering
import ./pass_views { PassViews, View, can_follow, can_follow_step, meets_min_segment }
import ./planner
import ./segments { Segment, is_chain, is_flyable, is_usable, leaves_time_to_slew }
import ./windows { Window }

// This includes `start` and not `end`. It's uncovered if it has no segment.
pub data Interval { start: Time, end: Time, segment: Segment? }

pub fn schedule(pass: PassViews, margin: Milliseconds) -> List<Interval> {
  claim never panics
  claim terminates
  claim is_tiled(result, pass.times[0], pass.times[pass.times.size - 1])
  claim every interval in result {
    is_timed(pass, interval) and is_within_limits(pass, interval)
  }

  claim every i in 1..result.size { is_safe_handoff(pass, margin, result[i - 1], result[i]) }
  claim has_clean_breaks(margin, result)
  claim has_time_for_slews(pass, result)
  claim every interval in result { stays_between_stops(pass, interval) }
  claim every at in 0..segments_of(result).size {
    centering.is_centered(pass, segments_of(result), at)
  }

  // No pass is cut up into segments that are shorter than `min_segment`.
  claim every interval in result {
    if interval.segment is not none and interval.end - interval.start < pass.min_segment {
      interval.start == pass.times[0] and interval.end == pass.times[pass.times.size - 1]
    }
  }

  // At least as much is covered as any one station could follow on one wrap without a break, if
  // that's long enough for a segment.
  claim every station, view in pass.views {
    every path in 0..view.paths.size {
      every last in 0..pass.times.size {
        every first in 0..last {
          if can_follow(pass, station, path, first, last)
              and pass.times[last] - pass.times[first] >= pass.min_segment {
            covered_time(result) >= pass.times[last] - pass.times[first]
          }
        }
      }
    }
  }

  // A pass that one free station can follow, on any one wrap, is neither split nor left uncovered.
  claim every station, view in pass.views {
    every path in 0..view.paths.size {
      if can_follow(pass, station, path, 0, pass.times.size - 1) {
        result.size == 1 and result[0].segment is not none
      }
    }
  }

  found = windows.find(pass)
  chain = centering.center(pass, planner.choose_segments(pass, margin, found))
  intervals = fill_gaps(pass, margin, chain)
  spec covered = covered_time(intervals)
  prove every window in found { planner.beats_window(pass, covered, chain.size, window) }
  prove every station, view in pass.views {
    every path in 0..view.paths.size {
      every last in 0..pass.times.size {
        every first in 0..last {
          if can_follow(pass, station, path, first, last) and meets_min_segment(pass, first, last) {
            alone = pass.times[last] - pass.times[first]
            covered > alone or (covered == alone and chain.size <= 1)
          }
        }
      }
    }
  } by {
    beats_stretch(pass, found, covered, chain.size, station, path, first, last)
  }

  prove every interval in intervals { stays_between_stops(pass, interval) } by {
    timed_is_between_stops(pass, interval)
  }

  prove every interval in intervals { is_within_limits(pass, interval) } by {
    if interval.segment is some(segment) {
      tracks_between(pass, segment, pass.times[segment.acquire], interval.end)
    }
  }

  prove every i in 1..intervals.size {
    is_safe_handoff(pass, margin, intervals[i - 1], intervals[i])
  } by {
    if intervals[i - 1].segment is some(outgoing) and intervals[i].segment is some(incoming) {
      pass_views.times_rise(pass, outgoing.acquire, incoming.acquire)
      tracks_between(pass, outgoing, pass.times[incoming.acquire], intervals[i].start)
      tracks_between(pass, incoming, pass.times[incoming.acquire], intervals[i].start)
    }
  }

  intervals
}

fn fill_gaps(pass: PassViews, margin: Milliseconds, chain: [Segment]) -> List<Interval> {
  proved require is_chain(pass, margin, chain) and segments.has_time_for_slews(pass, chain)
  claim is_tiled(result, pass.times[0], pass.times[pass.times.size - 1])
  claim every interval in result { is_timed(pass, interval) }
  claim every i in 1..result.size { is_linked(pass, margin, result[i - 1], result[i]) }
  claim has_clean_breaks(margin, result)
  claim has_time_for_slews(pass, result)
  claim segments_of(result) == chain
  claim covered_time(result) == segments.covered_time(pass, chain)
  claim if covered_time(result) >= pass.times[pass.times.size - 1] - pass.times[0] {
    covered_time(result) == pass.times[pass.times.size - 1] - pass.times[0]
      and result.size == chain.size
      and every interval in result { interval.segment is not none }
  }

  var intervals = List<Interval>(), reached = pass.times[0]
  for at, segment in chain {
    invariant if at == 0 {
      intervals.is_empty() and reached == pass.times[0]
    } else {
      is_tiled(intervals, pass.times[0], reached)
        and reached == pass.times[chain[at - 1].last]
        and intervals[intervals.size - 1].segment == chain[at - 1]
    }

    invariant every interval in intervals { is_timed(pass, interval) }
    invariant has_clean_breaks(margin, intervals)
    invariant has_time_for_slews(pass, intervals)
    invariant segments_of(intervals) == chain[..at]
    invariant covered_time(intervals) == segments.covered_time(pass, chain[..at])
    invariant covered_time(intervals) <= reached - pass.times[0]
    invariant if covered_time(intervals) == reached - pass.times[0] {
      intervals.size == at and every interval in intervals { interval.segment is not none }
    }

    invariant every interval in intervals {
      if interval.segment is some(earlier) {
        every later in at..chain.size { leaves_time_to_slew(pass, earlier, chain[later]) }
      }
    }

    invariant every i in 1..intervals.size {
      is_linked(pass, margin, intervals[i - 1], intervals[i])
    }

    start = pass.times[segment.first]
    spec so_far = covered_time(intervals)

    // No segment starts before the last one has ended.
    prove reached <= start by {
      if at > 0 {
        pass_views.times_rise(pass, chain[at - 1].last, segment.first)
      }
    }

    if reached < start {
      intervals.push(Interval { start: reached, end: start, segment: none })
    }

    reached = pass.times[segment.last]
    intervals.push(Interval { start, end: reached, segment })

    // An uncovered interval adds nothing.
    prove covered_time(intervals) == so_far + reached - start
  }

  end = pass.times[pass.times.size - 1]
  if reached < end {
    intervals.push(Interval { start: reached, end, segment: none })
  }

  intervals
}

// The looks that a segment names are the ones at its interval's start and end, and they're far
// enough apart.
pub spec fn is_timed(pass: PassViews, interval: Interval) -> Bool {
  if interval.segment is some(segment) {
    is_usable(pass, segment)
      and interval.start == pass.times[segment.first]
      and interval.end == pass.times[segment.last]
  }
}

spec fn is_linked(
  pass: PassViews,
  margin: Milliseconds,
  earlier: Interval,
  later: Interval,
) -> Bool {
  if earlier.segment is some(outgoing) and later.segment is some(incoming) {
    outgoing.last == incoming.first and segments.may_come_after(pass, margin, outgoing, incoming)
  }
}

// The intervals run from `start` to `end` with no overlap and no gap, and none is empty.
spec fn is_tiled(intervals: [Interval], start: Int, end: Int) -> Bool {
  intervals.size > 0
    and intervals[0].start == start
    and intervals[intervals.size - 1].end == end
    and (every interval in intervals { interval.start < interval.end })
    and every i in 1..intervals.size { intervals[i - 1].end == intervals[i].start }
}

// This goes back to when the station acquires the satellite, which may be before the interval.
spec fn is_within_limits(pass: PassViews, interval: Interval) -> Bool {
  if interval.segment is some(segment) {
    segment.acquire < pass.times.size
      and pass.times[segment.acquire] <= interval.start
      and tracks_throughout(pass, segment, pass.times[segment.acquire], interval.end)
  }
}

// The overlap starts when the incoming station acquires the satellite. That's at least the margin
// before the handoff, and both stations are on the satellite from then on.
spec fn is_safe_handoff(
  pass: PassViews,
  margin: Milliseconds,
  earlier: Interval,
  later: Interval,
) -> Bool {
  if earlier.segment is some(outgoing) and later.segment is some(incoming) {
    outgoing.station != incoming.station
      and outgoing.acquire <= incoming.acquire < pass.times.size
      and pass.times[incoming.acquire] <= later.start - margin
      and tracks_throughout(pass, outgoing, pass.times[incoming.acquire], later.start)
      and tracks_throughout(pass, incoming, pass.times[incoming.acquire], later.start)
  }
}

// An uncovered interval runs all the way to the next segment, whose station isn't on the satellite
// before then. If it separates two different stations, it lasts for at least the margin.
spec fn has_clean_breaks(margin: Milliseconds, intervals: [Interval]) -> Bool {
  every i in 1..intervals.size {
    gap = intervals[i - 1]
    if gap.segment is none {
      intervals[i].segment is some(next)
        and next.acquire == next.first
        and if i >= 2 and intervals[i - 2].segment is some(previous) {
          previous.station == next.station or gap.end - gap.start >= margin
        }
    }
  }
}

pub spec fn has_time_for_slews(pass: PassViews, intervals: [Interval]) -> Bool {
  every later in 0..intervals.size {
    every earlier in 0..later {
      if intervals[earlier].segment is some(from) and intervals[later].segment is some(to) {
        leaves_time_to_slew(pass, from, to)
      }
    }
  }
}

// No mount is driven into a stop while it's on the satellite. A slew goes straight from the end of
// one segment to the start of another, so it can't meet one either.
spec fn stays_between_stops(pass: PassViews, interval: Interval) -> Bool {
  if interval.segment is some(segment) {
    pass_views.is_spot(pass, segment.station, segment.end())
      and if pass.views[segment.station].limits.stops is some(stops) {
        every look in segment.acquire..segment.last + 1 {
          at = pass.views[segment.station].paths[segment.path].pointings[look]
          stops.low <= at.azimuth + 360_000 * at.turns <= stops.high
        }
      }
  }
}

spec fn segments_of(intervals: [Interval]) -> [Segment] {
  intervals.filter_map(each => each.segment)
}

spec fn covered_time(intervals: [Interval]) -> Int {
  intervals.sum(each => if each.segment is none { 0 } else { each.end - each.start })
}

// These times are within the pass, and on every step that has any time between them, the segment's
// station is free, above its mask, within its rate limits and between its stops, all on one wrap.
spec fn tracks_throughout(pass: PassViews, segment: Segment, start: Int, end: Int) -> Bool {
  times = pass.times
  segment.station < pass.views.size
    and times[0] <= start
    and end <= times[times.size - 1]
    and every step in 0..times.size - 1 {
      if times[step] < end and start < times[step + 1] {
        can_follow_step(pass.views[segment.station], segment.path, step)
      }
    }
}

// Times rise, so a step that has any time between these two is one of the segment's own.
proof fn tracks_between(pass: PassViews, segment: Segment, start: Int, end: Int) {
  require is_flyable(pass, segment)
  require pass.times[segment.acquire] <= start, end <= pass.times[segment.last]
  claim tracks_throughout(pass, segment, start, end)
}

proof fn timed_is_between_stops(pass: PassViews, interval: Interval) {
  require is_timed(pass, interval)
  claim stays_between_stops(pass, interval)

  if interval.segment is some(segment) {
    prove can_follow_step(pass.views[segment.station], segment.path, segment.last - 1)
  }
}

// Every stretch that's long enough is inside a window, so whatever beats all of the windows beats
// the stretch.
proof fn beats_stretch(
  pass: PassViews,
  found: [Window],
  covered: Int,
  segment_count: Int,
  station: Int,
  path: Int,
  first: Int,
  last: Int,
) {
  require can_follow(pass, station, path, first, last), windows.has_every_path(pass, found, station)
  require meets_min_segment(pass, first, last)
  require every window in found {
    windows.is_open(pass, window) and planner.beats_window(pass, covered, segment_count, window)
  }

  claim covered >= pass.times[last] - pass.times[first]
  claim covered > pass.times[last] - pass.times[first] or segment_count <= 1

  prove windows.has_every_stretch(pass, found, station, path, pass.times.size)

  if found.first_where(each => each.first <= first and last <= each.last) is some(window) {
    pass_views.times_rise(pass, window.first, first)
    pass_views.times_rise(pass, last, window.last)
  }
}
