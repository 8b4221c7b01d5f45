// Shares the stations among passes. Each pass gets what the passes before it have left.
pub module

import model/motion { Limits, Pointing }
import model/units { Milliseconds, Time }
import ./diary { Diary, Visit }
import ./timeline { Interval }
import ./windows { PassViews, View }

pub type Roster { margin: Milliseconds, diaries: List<Diary> }

pub data PassSchedule { seen: PassViews, intervals: List<Interval> }

pub fn Roster.new(stations: [Limits], margin: Milliseconds) -> Roster {
  Roster { margin, diaries: stations.map(limits => Diary(limits)) }
}

// `tracks` has a list for each station, with a pointing for each of the times.
pub fn Roster.add_pass(
  edit self,
  times: [Time],
  take tracks: List<List<Pointing>>,
) -> PassSchedule {
  require tracks.size == @diaries.size

  var views = List<View>()
  for station, pointings in take tracks {
    invariant views.size == station
      and every s in 0..station { views[s].limits == @diaries[s].limits }

    views.push(view_of(@diaries[station], pointings))
  }

  seen = PassViews { times, views }

  intervals = timeline.schedule(seen, @margin)
  for interval in intervals {
    invariant @diaries.size == seen.views.size
    invariant every s in 0..@diaries.size { seen.views[s].limits == @diaries[s].limits }

    segment = interval.segment else continue
    proof windows.following_reaches(seen, segment.station, segment.acquire, segment.last)
    pointings = seen.views[segment.station].pointings
    visit = Visit { from: pointings[segment.acquire], to: pointings[segment.last] }

    // allow(slow-guard): the check is one binary search, and it catches a slew that was planned wrong.
    @diaries[segment.station].book(visit)
  }

  PassSchedule { seen, intervals }
}

fn view_of(diary: Diary, take pointings: List<Pointing>) -> View {
  is_busy = List.filled_by(pointings.size - 1, step => not diary.has_room(Visit {
    from: pointings[step],
    to: pointings[step + 1],
  }))

  View { limits: diary.limits, pointings, is_busy }
}
