// A slow model of the rules, which can try every schedule of a small pass. It reads the digits and
// dots of a sketch by itself, and shares no code with the scheduler. Times are counted in looks.

// A station is on the satellite from look `acquire`, and carries it from `first` to `last`.
pub data Turn { station: Int, acquire: Int, first: Int, last: Int }

fn can_move(line: Str, from: Int, to: Int) -> Bool {
  line[from] != '.' and line[to] != '.' and (Int(line[from]) - line[to]).abs() <= to - from
}

// Returns the turn that carries the pass between these looks, if it may follow those before it.
fn next_turn(
  lines: [Str],
  margin: Int,
  before: [Turn],
  station: Int,
  first: Int,
  last: Int,
) -> Turn? {
  var acquire = first
  if before.last() is some(previous) and previous.station != station {
    if first == previous.last {
      acquire = first - margin
      if acquire < previous.acquire { return none }
    } else if first - previous.last < margin {
      return none
    }
  }

  line = lines[station]
  if before.last_where(turn => turn.station == station) is some(own) {
    if not can_move(line, own.last, acquire) { return none }
  }

  for look in acquire..last {
    if not can_move(line, look, look + 1) { return none }
  }

  Turn { station, acquire, first, last }
}

// A drawing has a character for each step: the station's letter, or a dash if it's uncovered.
pub fn is_allowed(lines: [Str], margin: Int, drawing: [u8]) -> Bool {
  var turns = List<Turn>(), first = 0
  for run in drawing.chunks_by(symbol => symbol) {
    last = first + run.size
    if run[0] != '-' {
      turn = next_turn(lines, margin, turns, run[0] - 'a', first, last) else return false
      turns.push(turn)
    }

    first = last
  }

  true
}

// Whether the rest of the pass can be covered with no break.
pub fn can_cover(lines: [Str], margin: Int, before: [Turn] = []) -> Bool {
  first = before.last()?.last else 0
  if first == lines[0].size - 1 { return true }
  for station in 0..lines.size {
    if before.last()?.station == station { continue }
    for last in first + 1..lines[0].size {
      turn = next_turn(lines, margin, before, station, first, last) else break
      if can_cover(lines, margin, before + [turn]) { return true }
    }
  }

  false
}

// Returns the most steps that can be covered in the rest of the pass. With `may_drop`, a station
// may let go of the satellite while it could still follow it, though no other takes over.
pub fn most_covered(lines: [Str], margin: Int, may_drop: Bool, before: [Turn] = []) -> Int {
  start = before.last()?.last else 0
  end = lines[0].size - 1
  var most = 0
  for first in start..end {
    if first > start and not may_drop and before.last() is some(previous) {
      if can_move(lines[previous.station], start, start + 1) { break }
    }

    for station in 0..lines.size {
      if first == start and before.last()?.station == station { continue }
      for last in reverse first + 1..end + 1 {
        if most >= end - first { return most }
        turn = next_turn(lines, margin, before, station, first, last) else continue
        most = max(most, last - first + most_covered(lines, margin, may_drop, before + [turn]))
      }
    }
  }

  most
}
