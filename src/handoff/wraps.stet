// Lists the ways that a mount could be wound as it follows a pass.
//
// A *wrap* is the unwrapped azimuth plus some whole turns, as in README.md, so it never jumps. A
// pass that circles many times has as many wraps, but at most three fit between the stops at any
// one look. So they share a few *paths*: when one wrap has gone past a stop, its path jumps back
// and carries the wrap that's coming in at the other.
import model/motion { Limits, Pointing, Stops, is_clear_of_stops, position_of }
import model/units { Azimuth, Turns, full_turn }

internal const most_paths = 3

// Returns copies of the track that differ only in their turns. A mount with no stops needs just
// one.
internal fn paths(stops: Stops?, take track: List<Pointing>) -> List<List<Pointing>> {
  claim never panics
  claim are_paths(stops, old track, result)

  travel = stops else return [track]
  count = path_count(travel)
  crossed = crossings(track)
  found = List.filled_by(count, number => path(travel, track, crossed, number))
  prove every look, here in track {
    every turns in -2..3 {
      if is_between(travel, here.azimuth + 360_000 * turns) {
        any each in found { each[look].turns == turns }
      }
    }
  } by {
    prove found[(turns - crossed[look]).floor_mod(count)][look].turns == turns by { cases count }
  }

  found
}

fn path(stops: Stops, track: [Pointing], crossed: [Int], number: Size) -> List<Pointing> {
  proved require are_crossings(track, crossed), number < most_paths
  claim never panics
  claim is_copy(track, result) and is_smooth(stops, result)
  claim every look, each in result {
    each.turns == fold(stops, track[look].azimuth, number + crossed[look])
  }

  List.filled_by(track.size, look => Pointing {
    ..track[look],
    turns: fold(stops, track[look].azimuth, number + crossed[look]),
  })
}

fn path_count(stops: Stops) -> Int {
  claim 1 <= result <= most_paths

  (stops.high - stops.low) / full_turn + 1
}

// Returns how many times the track has crossed azimuth 0 by each look, counting clockwise as one
// and counterclockwise as minus one.
fn crossings(track: [Pointing]) -> List<Int> {
  claim never panics
  claim are_crossings(track, result)

  var counts = List<Int>()
  for i, here in track {
    invariant are_crossings(track[..i], counts)

    if i == 0 {
      counts.push(0)
    } else {
      counts.push(counts[i - 1] + crossing(track[i - 1].azimuth, here.azimuth))
    }
  }

  counts
}

fn crossing(from: Azimuth, to: Azimuth) -> Int {
  (from + motion.azimuth_step(from, to) - to) / full_turn
}

// Moves `turns` by a multiple of the number of paths, to the lowest position that isn't below the
// low stop.
fn fold(stops: Stops, azimuth: Azimuth, turns: Int) -> Turns {
  proved require -(1 << 60) <= turns <= (1 << 60)
  claim never panics
  claim terminates

  lowest = (stops.low - azimuth).ceil_div(full_turn)
  lowest + (turns - lowest).floor_mod(path_count(stops))
}

spec fn are_crossings(track: [Pointing], counts: [Int]) -> Bool {
  counts.size == track.size
    and (every i, count in counts { -i <= count <= i })
    and every i in 1..track.size {
      turned = track[i].azimuth - track[i - 1].azimuth + 360_000 * (counts[i] - counts[i - 1])
      -180_000 < turned <= 180_000
    }
}

spec fn is_between(stops: Stops, position: Int) -> Bool { stops.low <= position <= stops.high }

// The path is the track, apart from its turns.
internal spec fn is_copy(track: [Pointing], path: [Pointing]) -> Bool {
  path.size == track.size
    and every look, each in path { each == Pointing { ..track[look], turns: each.turns } }
}

// The path never jumps while its wrap stays between the stops.
spec fn is_smooth(stops: Stops, path: [Pointing]) -> Bool {
  every look in 1..path.size {
    from = position_of(path[look - 1])
    to = from + motion.azimuth_step(path[look - 1].azimuth, path[look].azimuth)
    if is_between(stops, from) and is_between(stops, to) { position_of(path[look]) == to }
  }
}

// At each look, every position that the stops allow is on some path.
spec fn have_every_position(stops: Stops, track: [Pointing], found: [List<Pointing>]) -> Bool {
  every look, here in track {
    every turns in -2..3 {
      if is_between(stops, here.azimuth + 360_000 * turns) {
        any each in found { look < each.size and each[look].turns == turns }
      }
    }
  }
}

internal spec fn are_paths(stops: Stops?, track: [Pointing], found: [List<Pointing>]) -> Bool {
  1 <= found.size <= most_paths
    and (every each in found { is_copy(track, each) })
    and if stops is some(travel) {
      have_every_position(travel, track, found) and every each in found { is_smooth(travel, each) }
    } else {
      found.size == 1 and found[0] == track
    }
}

// No wrap is missed. If a mount could fly the track from `first` to `last` with the turns that
// `flown` has, then one of the paths has those turns too.
internal proof fn some_path_matches(
  limits: Limits,
  track: [Pointing],
  found: [List<Pointing>],
  flown: [Pointing],
  first: Int,
  last: Int,
) {
  require limits.stops is not none, are_paths(limits.stops, track, found)
  require is_copy(track, flown), 0 <= first < last < track.size
  require every step in first..last { is_clear_of_stops(limits, flown[step], flown[step + 1]) }
  claim any each in found {
    every look in first..last + 1 { each[look] == flown[look] }
  }

  decreases last - first

  if first + 1 < last {
    some_path_matches(limits, track, found, flown, first, last - 1)
  }
}
