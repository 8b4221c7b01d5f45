fn track_of(degrees: [Int]) -> List<Pointing> {
  List.filled_by(degrees.size, i => Pointing {
    time: i,
    azimuth: degrees[i].floor_mod(360) * 1000,
    elevation: 0,
    horizon_elevation: 0,
  })
}

// All of the angles are in degrees.
fn positions(low: Int, high: Int, azimuths: [Int]) -> List<List<Int>> {
  paths(Stops { low: low * 1000, high: high * 1000 }, track_of(azimuths))
    .map(path => path.map(pointing => pointing.position() / 1000))
}

test "a mount with no stops has just the track" {
  expect paths(none, track_of([350, 10])) == [track_of([350, 10])]
}

test "a path follows the unwrapped azimuth across north" {
  expect positions(-90, 90, [340, 0, 20]) == [[-20, 0, 20]]
  expect positions(-270, 270, [20, 0, 340]) == [[20, 0, -20], [380, 360, 340]]
}

test "a wrap that has left gives its path to one that's coming in" {
  expect positions(0, 300, [100, 250, 40, 190]) == [[100, 250, 40, 190]]
}

test "a look can be at both stops, and halfway between them" {
  expect positions(0, 720, [0]) == [[0], [360], [720]]
}

test "every stretch of every wrap that fits is on one path" (
  start: u16,
  width: u16,
  steps: List<u16>,
) {
  // Multiples of 30 degrees often land exactly on a stop.
  low = Int(start % 48) * 30 - 720
  high = min(low + 30 + Int(width % 24) * 30, 720)
  var unwrapped: List<Int> = [0]
  for i, step in steps.first_items(12) { unwrapped.push(unwrapped[i] + Int(step % 12) * 30 - 150) }

  found = positions(low, high, unwrapped)
  for turns in -8..9 {
    wrap = unwrapped.map(angle => angle + turns * 360)
    for first in 0..wrap.size {
      for last in first..wrap.size {
        if not (low <= wrap[last] <= high) { break }
        expect found.count(path => path[first..last + 1] == wrap[first..last + 1]) == 1
      }
    }
  }
}
