// Segments, and the rules for when one may come after another.
pub module

import model/motion { Pointing }
import model/units { Milliseconds }
import ./pass_views { PassViews, Spot, meets_min_segment }
import ./windows { Window }

// A station carries the pass from look `first` to look `last`. It's on the satellite from look
// `acquire`, which is earlier than `first` only for the overlap of a handoff. It stays on one path,
// and so on one wrap.
pub data Segment { station: Size, path: Size, acquire: Size, first: Size, last: Size }

pub fn Segment.start(self) -> Spot { Spot { path: @path, look: @acquire } }
pub fn Segment.end(self) -> Spot { Spot { path: @path, look: @last } }

// Returns where the segment's mount would point at every look of the pass.
pub fn pointings(pass: PassViews, segment: Segment) -> [Pointing] {
  require segment.station < pass.views.size, segment.path < pass.views[segment.station].paths.size

  pass.views[segment.station].paths[segment.path].pointings
}

pub spec fn is_flyable(pass: PassViews, segment: Segment) -> Bool {
  segment.acquire <= segment.first < segment.last
    and pass_views.can_follow(pass, segment.station, segment.path, segment.acquire, segment.last)
}

pub spec fn is_usable(pass: PassViews, segment: Segment) -> Bool {
  is_flyable(pass, segment) and meets_min_segment(pass, segment.first, segment.last)
}

// Either `next` takes over after both stations have tracked for the margin, or it starts after a
// break. A break between two stations is at least the margin, or a tiny one would dodge the rule.
// A handoff leaves `previous` long enough.
pub spec fn may_come_after(
  pass: PassViews,
  margin: Milliseconds,
  previous: Segment,
  next: Segment,
) -> Bool {
  times = pass.times
  if not (previous.first < next.first < times.size and next.acquire <= next.first) { return false }
  if next.first <= previous.last {
    next.station != previous.station
      and previous.acquire <= next.acquire
      and times[next.first] - times[next.acquire] >= margin
      and meets_min_segment(pass, previous.first, next.first)
  } else {
    next.acquire == next.first
      and (next.station == previous.station or times[next.first] - times[previous.last] >= margin)
  }
}

// The segments are in order, and each one ends no later than the next starts. The first has nobody
// to overlap with.
pub spec fn is_chain(pass: PassViews, margin: Milliseconds, chain: [Segment]) -> Bool {
  (chain.size == 0 or chain[0].acquire == chain[0].first)
    and (every segment in chain { is_usable(pass, segment) })
    and every i in 1..chain.size {
      chain[i - 1].last <= chain[i].first and may_come_after(pass, margin, chain[i - 1], chain[i])
    }
}

// If two segments have the same station, it can slew from the end of one to the start of the other.
pub spec fn leaves_time_to_slew(pass: PassViews, earlier: Segment, later: Segment) -> Bool {
  earlier.station != later.station
    or pass_views.can_reach(pass, later.station, earlier.end(), later.start())
}

pub spec fn has_time_for_slews(pass: PassViews, chain: [Segment]) -> Bool {
  every later in 0..chain.size {
    every earlier in 0..later { leaves_time_to_slew(pass, chain[earlier], chain[later]) }
  }
}

// Returns the earliest way to go on from `previous` into `window`, whose station can be on the
// satellite from look `ready`. That's a handoff if there's room for one.
internal fn continuation(
  pass: PassViews,
  margin: Milliseconds,
  previous: Segment,
  window: Window,
  ready: Size,
) -> Segment? {
  proved require is_usable(pass, previous)
  proved require windows.is_open(pass, window)
  require window.first <= ready <= window.last
  claim if result is some(next) {
    next.station == window.station
      and next.path == window.path
      and ready <= next.acquire
      and next.last == window.last
      and is_usable(pass, next)
      and may_come_after(pass, margin, previous, next)
  }

  // No chance of a handoff is missed, or taken later than it could be.
  claim every look in previous.first + 1..min(previous.last + 1, window.last) {
    if window.station != previous.station
        and ready <= look
        and pass_views.time_between(pass, max(ready, previous.acquire), look) >= margin
        and pass_views.time_between(pass, previous.first, look) >= pass.min_segment
        and pass_views.time_between(pass, look, window.last) >= pass.min_segment {
      result is some(next) and next.first <= look
    }
  }

  // A handoff that could have come a look sooner, but for `min_segment`, has waited. Its overlap
  // starts at the last look that gives the whole margin.
  claim if result is some(next)
      and previous.first + 1 < next.first <= previous.last
      and pass_views.time_between(pass, max(ready, previous.acquire), next.first - 1) >= margin
      and max(ready, previous.acquire) < next.first {
    every look in next.acquire + 1..next.first + 1 {
      pass_views.time_between(pass, look, next.first) < margin
    }
  }

  Window { station, path, last, .. } = window
  too_late = previous.last + 1  // for a handoff
  var first = max(ready, too_late)
  if station != previous.station {
    var acquire = max(ready, previous.acquire)
    var handoff = max(look_after(pass, acquire, margin, acquire, too_late), previous.first + 1)
    if handoff <= previous.last and not pass.is_long_enough(previous.first, handoff) {
      // The handoff waits, at most until `previous` ends, and its overlap is no longer than the
      // margin needs.
      handoff = look_after(pass, previous.first, pass.min_segment, handoff, previous.last)
      acquire = look_before(pass, handoff, margin)
    }

    if handoff <= previous.last and handoff < last and pass.is_long_enough(handoff, last) {
      return Segment { station, path, acquire, first: handoff, last }
    }

    first = look_after(pass, previous.last, margin, first, last)
  }

  if first >= last or not pass.is_long_enough(first, last) { return none }
  Segment { station, path, acquire: first, first, last }
}

// Returns the first look from `start` on that's at least `wait` after `look`. It gives up at `end`,
// so that a short window of a long pass is quick to try.
fn look_after(pass: PassViews, look: Size, wait: Milliseconds, start: Size, end: Size) -> Size {
  require look < pass.times.size, end <= pass.times.size
  claim start <= result <= max(start, end)
  claim every later in result..end { pass.times[later] - pass.times[look] >= wait }
  claim every earlier in start..result { pass.times[earlier] - pass.times[look] < wait }

  if start >= end { return start }
  start + pass.times[start..end].partition_point(time => time - pass.times[look] < wait)
}

// Returns the last look that's at least `lead` before `look`.
fn look_before(pass: PassViews, look: Size, lead: Milliseconds) -> Size {
  require look < pass.times.size, pass.times[look] - pass.times[0] >= lead
  claim result <= look and pass.times[look] - pass.times[result] >= lead
  claim every later in result + 1..look + 1 { pass.times[look] - pass.times[later] < lead }

  pass.times[..look + 1].partition_point(time => pass.times[look] - time >= lead) - 1
}

pub spec fn duration(pass: PassViews, segment: Segment) -> Int {
  pass_views.time_between(pass, segment.first, segment.last)
}

pub spec fn covered_time(pass: PassViews, chain: [Segment]) -> Int {
  chain.sum(segment => duration(pass, segment))
}
