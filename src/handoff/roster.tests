import random
import ./sketches { limits, sketch }

// Schedules the passes in order, and gives each one's segments as (station, start, end) in seconds.
fn booked(margin: Milliseconds, passes: [List<Str>]) -> List<List<(Int, Int, Int)>> {
  var roster = Roster(passes[0].map(_ => limits), margin)
  var found = List<List<(Int, Int, Int)>>()
  for lines in passes {
    pass = sketch(lines)
    tracks = pass.views.map(view => view.wraps[0].pointings)
    intervals = roster.add_pass(pass.times, tracks).intervals
    found.push(intervals.filter_map(each => each.segment.map(s => (s.station, s.first, s.last))))
  }

  found
}

test "passes at the same time get a station each, until there are none left" {
  both: List<Str> = ["000", "000"]
  expect booked(0, [both, both, both]) == [[(0, 0, 2)], [(1, 0, 2)], []]
}

test "a station slews away in time for a booked pass, and back after it" {
  expect booked(0, [["....00......"], ["222222222222"]]) == [[(0, 4, 5)], [(0, 0, 2), (0, 7, 11)]]
}

test "the overlap of a handoff is booked too" {
  first: List<Str> = ["00000...", "..000000"]
  second: List<Str> = ["........", "00000000"]
  expect booked(2000, [first, second]) == [[(0, 0, 4), (1, 4, 7)], [(1, 0, 2)]]
}

// A random walk for three stations, with uneven steps, keyholes and dips below the mask. It's
// drawn from a seed because generated lists seldom have long stretches that a mount can follow.
fn random_pass(edit rng: random.Rng) -> (List<Time>, List<List<Pointing>>) {
  var times: List<Time> = [rng.below(60_000)]
  for i in 0..1 + rng.below(40) { times.push(times[i] + 500 + rng.below(1500)) }

  var tracks = List<List<Pointing>>()
  for _ in 0..3 {
    var track = List<Pointing>(), azimuth = rng.below(360_000)
    for time in times {
      swing = if rng.below(12) == 0 { 40_000 } else { 5000 }
      azimuth = (azimuth + rng.below(2 * swing) - swing).floor_mod(360_000)
      track.push(Pointing {
        time,
        azimuth,
        elevation: 4800 + rng.below(6000),
        horizon_elevation: 4800 + rng.below(6000),
      })
    }

    tracks.push(track)
  }

  (times, tracks)
}

// This is written from the spec, and shares no code with the scheduler.
fn is_gentle(path: [Pointing]) -> Bool {
  for i in 1..path.size {
    turn = (path[i].azimuth - path[i - 1].azimuth).abs()
    allowed = 10 * (path[i].time - path[i - 1].time)
    if min(turn, 360_000 - turn) > allowed { return false }
    if (path[i].elevation - path[i - 1].elevation).abs() > allowed { return false }
  }

  path.all(each => each.elevation >= 5000 and each.horizon_elevation >= 5000)
}

test "each antenna's whole day is one path that it can fly" (seed: u32, margin: u16) {
  var rng = random.new(seed), roster = Roster([limits; 3], margin % 5000)
  var visits = List.filled(3, List<List<Pointing>>())
  for _ in 0..4 {
    (times, tracks) = random_pass(edit rng)
    var previous: Interval? = none
    for interval in roster.add_pass(times, tracks).intervals {
      segment = interval.segment else continue
      from = times[segment.acquire]
      track = tracks[segment.station]
      visits[segment.station].push(track.filter(each => from <= each.time <= interval.end))

      // A change of station has the margin, either as an overlap or as a break.
      if previous is some(before) and before.segment?.station != segment.station {
        expect max(interval.start - from, interval.start - before.end) >= margin % 5000
      }

      previous = interval
    }
  }

  for day in visits {
    expect is_gentle(day.sorted_by(visit => visit[0].time).flat_map(visit => visit))
  }
}

test "a pass that one free station can follow is one segment" (seed: u32, margin: u16) {
  var rng = random.new(seed), roster = Roster([limits; 3], margin)
  (times, random_tracks) = random_pass(edit rng)
  var tracks = copy random_tracks
  tracks[rng.below(3)] =
    times.map(time => Pointing { time, azimuth: 0, elevation: 5000, horizon_elevation: 5000 })
  intervals = roster.add_pass(times, tracks).intervals
  expect intervals.size == 1 and intervals[0].segment is not none
}
