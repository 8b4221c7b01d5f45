// A slow model of the rules, which can try every schedule of a small pass. It reads the digits and
// dots of a sketch by itself, and shares no code with the scheduler. Times are counted in looks.

// For each wrap, a mount's position at each look. It has none below its mask or past a stop.
pub type Mount = List<List<Int?>>

pub fn mounts(lines: [Str]) -> List<Mount> {
  lines.map(line => [line.bytes.map(symbol => symbol.to_digit(10).map(digit => Int(digit)))])
}

// Here eight digits make a turn, and the stops are at most two turns from 0.
pub fn mounts_with_stops(stations: [(Int, Int, Str)]) -> List<Mount> {
  stations.map(((low, high, line)) => {
    var wraps: Mount = []
    for turns in -2 - line.size..3 + line.size {
      var path = List<Int?>(), position = turns * 8
      for symbol in line.bytes {
        if symbol != '.' {
          position += (Int(symbol) - '0' - position + 3).floor_mod(8) - 3
        }

        path.push(if symbol != '.' and low <= position <= high { position } else { none })
      }

      if turns == 0 or path.any(each => each is not none) { wraps.push(path) }
    }

    wraps
  })
}

// A station is on the satellite from look `acquire`, and carries it from `first` to `last`.
pub data Turn { station: Int, wrap: Int, acquire: Int, first: Int, last: Int }

fn can_move(from: Int?, to: Int?, looks: Int) -> Bool {
  from is some(start) and to is some(end) and (end - start).abs() <= looks
}

// No pass is cut up into turns of fewer steps than `min_segment`.
fn is_too_short(stations: [Mount], min_segment: Int, first: Int, last: Int) -> Bool {
  last - first < min_segment and last - first < step_count(stations)
}

// Returns the turn that carries the pass between these looks, if it may follow those before it.
fn next_turn(
  stations: [Mount],
  margin: Int,
  before: [Turn],
  station: Int,
  wrap: Int,
  first: Int,
  last: Int,
) -> Turn? {
  var acquire = first
  if before.last() is some(previous) and previous.station != station {
    if first == previous.last {
      acquire = first - margin
      if acquire < previous.acquire { return none }
    } else if first - previous.last < margin {
      return none
    }
  }

  path = stations[station][wrap]
  if before.last_where(turn => turn.station == station) is some(own) {
    released = stations[station][own.wrap][own.last]
    if not can_move(released, path[acquire], acquire - own.last) { return none }
  }

  for look in acquire..last {
    if not can_move(path[look], path[look + 1], 1) { return none }
  }

  Turn { station, wrap, acquire, first, last }
}

// Whether the rest of a drawing can be flown, on some wraps. It has a character for each step: the
// station's letter, or a dash if it's uncovered.
pub fn is_allowed(
  stations: [Mount],
  margin: Int,
  drawing: [u8],
  min_segment: Int = 0,
  before: [Turn] = [],
) -> Bool {
  first = drawing.skip(before.last()?.last else 0, "-")
  if first == drawing.size { return true }
  last = first
    + (drawing[first..].find_where(symbol => symbol != drawing[first]) else drawing.size - first)
  if is_too_short(stations, min_segment, first, last) { return false }
  station = drawing[first] - 'a'
  for wrap in 0..stations[station].size {
    turn = next_turn(stations, margin, before, station, wrap, first, last) else continue
    if is_allowed(stations, margin, drawing, min_segment, before + [turn]) { return true }
  }

  false
}

fn step_count(stations: [Mount]) -> Int { stations[0][0].size - 1 }

// Whether the rest of the pass can be covered with no break.
pub fn can_cover(
  stations: [Mount],
  margin: Int,
  min_segment: Int = 0,
  before: [Turn] = [],
) -> Bool {
  first = before.last()?.last else 0
  if first == step_count(stations) { return true }
  for station, wraps in stations {
    if before.last()?.station == station { continue }
    for wrap in 0..wraps.size {
      for last in first + 1..step_count(stations) + 1 {
        turn = next_turn(stations, margin, before, station, wrap, first, last) else break
        if is_too_short(stations, min_segment, first, last) { continue }
        if can_cover(stations, margin, min_segment, before + [turn]) { return true }
      }
    }
  }

  false
}

// Returns the most steps that can be covered in the rest of the pass. With `may_drop`, a station
// may let go of the satellite while it could still follow it, though no other takes over.
pub fn most_covered(
  stations: [Mount],
  margin: Int,
  may_drop: Bool,
  min_segment: Int = 0,
  before: [Turn] = [],
) -> Int {
  start = before.last()?.last else 0
  end = step_count(stations)
  var most = 0
  for first in start..end {
    if first > start and not may_drop and before.last() is some(previous) {
      path = stations[previous.station][previous.wrap]
      if can_move(path[start], path[start + 1], 1) { break }
    }

    for station, wraps in stations {
      if first == start and before.last()?.station == station { continue }
      for wrap in 0..wraps.size {
        for last in reverse first + 1..end + 1 {
          if most >= end - first { return most }
          if is_too_short(stations, min_segment, first, last) { break }
          turn = next_turn(stations, margin, before, station, wrap, first, last) else continue
          rest = most_covered(stations, margin, may_drop, min_segment, before + [turn])
          most = max(most, last - first + rest)
        }
      }
    }
  }

  most
}
