// Moves each segment to the wrap that's nearest the middle of its stops, and changes nothing else.
//
// This comes after the planner, since a segment that's cut short by a handoff may fit on more wraps
// than its window does. A wrap is only open to a segment if its station can still fly the later
// ones, so the options are found from the last segment back, and chosen from the first one on.
import model/motion { Stops }
import ./segments { Segment }
import ./windows { PassViews }

internal fn center(pass: PassViews, take chain: List<Segment>) -> List<Segment> {
  if pass.views.all(view => view.wraps.size <= 1) { return chain }

  var centered = List<Segment>()
  var latest: List<Size?> = List.filled(pass.views.size, none)
  for at, options in find_options(pass, chain) {
    station = chain[at].station
    reachable = options.filter(option => {
      latest[station] is not some(previous) or can_slew(pass, centered[previous], option)
    })

    best = reachable.min_by(option => off_center(pass, option))
      else panic("the segment before was only an option if it could go on to one of these")
    centered.push(best)
    latest[station] = at
  }

  centered
}

// Returns each segment on every wrap where it can be flown, and can be followed by one of the
// options for its station's next segment.
fn find_options(pass: PassViews, chain: [Segment]) -> List<List<Segment>> {
  var found = List.filled(chain.size, List<Segment>())
  var upcoming: List<Size?> = List.filled(pass.views.size, none)
  for at, segment in reverse chain {
    options = on_each_wrap(pass, segment).filter(option => {
      upcoming[segment.station] is not some(next)
        or found[next].any(later => can_slew(pass, option, later))
    })

    found[at] = options
    upcoming[segment.station] = at
  }

  found
}

// Returns the segment on every wrap where it can be flown.
fn on_each_wrap(pass: PassViews, segment: Segment) -> List<Segment> {
  List
    .filled_by(pass.views[segment.station].wraps.size, wrap => Segment { ..segment, wrap })
    .filter(option => can_fly(pass, option))
}

fn can_fly(pass: PassViews, segment: Segment) -> Bool {
  for step in segment.acquire..segment.last {
    if pass.obstacle(segment.station, segment.wrap, step) is not none { return false }
  }

  true
}

fn can_slew(pass: PassViews, earlier: Segment, later: Segment) -> Bool {
  view = pass.views[later.station]
  view.limits.can_turn(view.pointing(earlier.end()), view.pointing(later.start()))
}

// Ranks a segment by how far from the middle it starts, and then by how high.
fn off_center(pass: PassViews, segment: Segment) -> (Int, Int) {
  view = pass.views[segment.station]
  Stops { low, high } = view.limits.stops else return (0, 0)
  position = view.pointing(segment.start()).position()
  ((2 * position - low - high).abs(), position)
}
