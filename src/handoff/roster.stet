// Shares the stations among passes. Each pass gets what the passes before it have left.
pub module

import model/motion { Limits, Pointing }
import model/units { Milliseconds, Time }
import ./diary { Diary, Visit, free_steps_join, is_free }
import ./pass_views { PassViews, View, MountPath }
import ./segments { Segment }
import ./timeline { Interval }
import ./wraps

pub type Roster { margin: Milliseconds, min_segment: Milliseconds, diaries: List<Diary> }

pub data PassSchedule { seen: PassViews, intervals: List<Interval> }

pub fn Roster.new(stations: [Limits], margin: Milliseconds, min_segment: Milliseconds) -> Roster {
  claim result.margin == margin and result.min_segment == min_segment
  claim result.diaries.size == stations.size
  claim every station, diary in result.diaries {
    diary.limits == stations[station] and diary.visits.is_empty()
  }

  Roster { margin, min_segment, diaries: stations.map(limits => Diary(limits)) }
}

// `tracks` has a list for each station, with a pointing for each of the times.
pub fn Roster.add_pass(
  edit self,
  times: [Time],
  take tracks: List<List<Pointing>>,
) -> PassSchedule {
  require tracks.size == @diaries.size
  proved require are_tracks(times, tracks)
  claim never panics
  claim terminates

  // The schedule is for the pass that was given, so all of timeline's claims hold of it.
  claim result.seen.times == times and are_views(old @diaries, result.seen.views)
  claim every station, view in result.seen.views { shows_track(view, (old tracks)[station]) }

  claim result.seen.min_segment == @min_segment
  claim result.intervals == timeline.schedule(result.seen, @margin)

  // No segment clashes with an earlier pass, and later passes will find each one booked.
  claim every interval in result.intervals { is_clear(old @diaries, result.seen, interval) }
  claim are_booked(old @diaries, @diaries, result.seen, result.intervals)
  claim @margin == old @margin and @min_segment == old @min_segment

  var views = List<View>()
  for station, pointings in take tracks {
    invariant are_views(@diaries[..station], views)
    invariant every s, view in views { shows_track(view, (old tracks)[s]) }

    views.push(view_of(@diaries[station], pointings))
  }

  seen = PassViews { times, views, min_segment: @min_segment }
  intervals = timeline.schedule(seen, @margin)
  prove every interval in intervals { is_clear(@diaries, seen, interval) } by {
    if interval.segment is some(segment) {
      free_steps_join(
        @diaries[segment.station],
        segments.pointings(seen, segment),
        segment.acquire,
        segment.last,
      )
    }
  }

  book_segments(edit @diaries, seen, intervals)
  PassSchedule { seen, intervals }
}

fn view_of(diary: Diary, take track: List<Pointing>) -> View {
  proved require is_in_order(track)
  claim never panics
  claim is_view(diary, result) and shows_track(result, old track)

  var found = List<MountPath>()
  wound = wraps.paths(diary.limits.stops, track)
  spec given = wound
  for at, pointings in take wound {
    invariant found.size == at
    invariant every i, path in found { is_marked(diary, path) and path.pointings == given[i] }

    found.push(mark_busy(diary, pointings))
  }

  prove found.map(path => path.pointings) == given
  View { limits: diary.limits, paths: found }
}

fn mark_busy(diary: Diary, take pointings: List<Pointing>) -> MountPath {
  proved require is_in_order(pointings)
  claim never panics
  claim is_marked(diary, result) and result.pointings == old pointings

  is_busy = List.filled_by(pointings.size - 1, step => not diary.has_room(Visit {
    from: pointings[step],
    to: pointings[step + 1],
  }))

  MountPath { pointings, is_busy }
}

fn book_segments(edit diaries: List<Diary>, seen: PassViews, intervals: [Interval]) {
  proved require are_views(diaries, seen.views) and timeline.has_time_for_slews(seen, intervals)
  proved require every interval in intervals {
    timeline.is_timed(seen, interval) and is_clear(diaries, seen, interval)
  }

  claim are_booked(old diaries, diaries, seen, intervals)

  for at, interval in intervals {
    invariant are_booked(old diaries, diaries, seen, intervals[..at])
    invariant every later in at..intervals.size { is_clear(diaries, seen, intervals[later]) }

    segment = interval.segment else continue
    pointings = segments.pointings(seen, segment)
    visit = Visit { from: pointings[segment.acquire], to: pointings[segment.last] }
    proof pass_views.following_reaches(seen, segment.station, segment.start(), segment.end())
    diaries[segment.station].book(visit)
  }
}

spec fn is_in_order(pointings: [Pointing]) -> Bool {
  pointings.size >= 2 and every i in 1..pointings.size { pointings[i - 1].time < pointings[i].time }
}

// The view's paths are the track's, and none is missing.
spec fn shows_track(view: View, track: [Pointing]) -> Bool {
  wraps.are_paths(view.limits.stops, track, view.paths.map(path => path.pointings))
}

// A step is busy on a path exactly when some booking is in its way.
spec fn is_marked(diary: Diary, path: MountPath) -> Bool {
  path.is_busy.size == path.pointings.size - 1 and every step, is_busy in path.is_busy {
    is_busy == not is_free(diary, path.pointings[step], path.pointings[step + 1])
  }
}

spec fn is_view(diary: Diary, view: View) -> Bool {
  view.limits == diary.limits and every path in view.paths { is_marked(diary, path) }
}

spec fn are_views(diaries: [Diary], views: [View]) -> Bool {
  views.size == diaries.size and every station, view in views { is_view(diaries[station], view) }
}

spec fn is_clear(diaries: [Diary], seen: PassViews, interval: Interval) -> Bool {
  if interval.segment is some(segment) {
    segment.station < diaries.size
      and segments.is_flyable(seen, segment)
      and is_free(
        diaries[segment.station],
        segments.pointings(seen, segment)[segment.acquire],
        segments.pointings(seen, segment)[segment.last],
      )
  }
}

// Each diary has what it had before and its station's segments, and nothing else.
spec fn are_booked(
  before: [Diary],
  after: [Diary],
  seen: PassViews,
  intervals: [Interval],
) -> Bool {
  after.size == before.size and every station, diary in after {
    diary.limits == before[station].limits and every visit: Visit {
      diary.visits.has(visit)
        == (before[station].visits.has(visit)
          or any interval in intervals { is_visit(seen, interval, station, visit) })
    }
  }
}

// The visit is all the time for which the interval has this station on the satellite.
spec fn is_visit(seen: PassViews, interval: Interval, station: Int, visit: Visit) -> Bool {
  interval.segment is some(segment)
    and segment.station == station
    and segments.is_flyable(seen, segment)
    and visit.from == segments.pointings(seen, segment)[segment.acquire]
    and visit.to == segments.pointings(seen, segment)[segment.last]
}

spec fn are_tracks(times: [Time], tracks: [List<Pointing>]) -> Bool {
  times.size >= 2
    and (every i in 1..times.size { times[i - 1] < times[i] })
    and every track in tracks {
      track.size == times.size and every i, pointing in track { pointing.time == times[i] }
    }
}

// A schedule's claims speak of the paths in a view, and those have every wrap that there is. If a
// free mount could fly a stretch of the track with any turns at all, it can follow one of the
// paths.
proof fn no_wrap_is_missed(
  diary: Diary,
  view: View,
  track: [Pointing],
  flown: [Pointing],
  first: Int,
  last: Int,
) {
  require view.limits.stops is not none, is_view(diary, view), shows_track(view, track)
  require wraps.is_copy(track, flown), 0 <= first < last < track.size
  require every step in first..last {
    is_free(diary, flown[step], flown[step + 1])
      and motion.is_above_mask(view.limits, flown[step])
      and motion.is_above_mask(view.limits, flown[step + 1])
      and motion.is_within_rates(view.limits, flown[step], flown[step + 1])
      and motion.is_clear_of_stops(view.limits, flown[step], flown[step + 1])
  }

  claim any path in 0..view.paths.size {
    every step in first..last { pass_views.can_follow_step(view, path, step) }
  }

  paths = view.paths.map(path => path.pointings)
  wraps.some_path_matches(view.limits, track, paths, flown, first, last)
}
