// Lists the ways that a mount could be wound as it follows a pass.
//
// A pass that circles many times has as many wraps, but at most three fit between the stops at any
// one look. So they share a few paths: when one wrap has gone past a stop, its path jumps back and
// carries the wrap that's coming in at the other.
import model/motion { Pointing, Stops }
import model/units { Azimuth, Turns, full_turn }

internal const most_wraps = 3

// Returns copies of the track that differ only in their turns. A mount with no stops needs just
// one.
internal fn paths(stops: Stops?, take track: List<Pointing>) -> List<List<Pointing>> {
  travel = stops else return [track]
  count = (travel.high - travel.low) / full_turn + 1
  crossed = crossings(track)
  List.filled_by(count, wrap => List.filled_by(track.size, look => Pointing {
    ..track[look],
    turns: fold(travel, count, track[look].azimuth, wrap + crossed[look]),
  }))
}

// Returns how many times the track has crossed azimuth 0 by each look, counting clockwise as one
// and counterclockwise as minus one.
fn crossings(track: [Pointing]) -> List<Int> {
  var counts = List<Int>()
  for i, here in track {
    if i == 0 {
      counts.push(0)
    } else {
      counts.push(counts[i - 1] + crossing(track[i - 1].azimuth, here.azimuth))
    }
  }

  counts
}

fn crossing(from: Azimuth, to: Azimuth) -> Int {
  (from + motion.azimuth_step(from, to) - to) / full_turn
}

// Moves `turns` by a multiple of `count`, to a position in the `count` turns from the low stop up.
fn fold(stops: Stops, count: Int, azimuth: Azimuth, turns: Int) -> Turns {
  lowest = (stops.low - azimuth).ceil_div(full_turn)
  lowest + (turns - lowest).floor_mod(count)
}
