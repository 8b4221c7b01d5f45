import random
import model/motion { Stops }
import ./pass_views { Obstacle }
import ./reasons { Reason }
import ./sketches { limits, sketch }

// Schedules the passes in order, and gives each one's segments as (station, start, end) in seconds.
fn booked(margin: Milliseconds, passes: [List<Str>]) -> List<List<(Int, Int, Int)>> {
  var roster = Roster(passes[0].map(_ => limits), margin, min_segment: 0)
  var found = List<List<(Int, Int, Int)>>()
  for lines in passes {
    pass = sketch(lines)
    tracks = pass.views.map(view => view.paths[0].pointings)
    intervals = roster.add_pass(pass.times, tracks).intervals
    found.push(intervals.filter_map(each => each.segment.map(s => (s.station, s.first, s.last))))
  }

  found
}

test "passes at the same time get a station each, until there are none left" {
  both: List<Str> = ["000", "000"]
  expect booked(0, [both, both, both]) == [[(0, 0, 2)], [(1, 0, 2)], []]
}

test "a station slews away in time for a booked pass, and back after it" {
  expect booked(0, [["....00......"], ["222222222222"]]) == [[(0, 4, 5)], [(0, 0, 2), (0, 7, 11)]]
}

test "the overlap of a handoff is booked too" {
  first: List<Str> = ["00000...", "..000000"]
  second: List<Str> = ["........", "00000000"]
  expect booked(2000, [first, second]) == [[(0, 0, 4), (1, 4, 7)], [(1, 0, 2)]]
}

// A random walk for three stations, with uneven steps, keyholes and dips below the mask. It's
// drawn from a seed because generated lists seldom have long stretches that a mount can follow.
fn random_pass(edit rng: random.Rng) -> (List<Time>, List<List<Pointing>>) {
  var times: List<Time> = [rng.below(60_000)]
  for i in 0..1 + rng.below(40) { times.push(times[i] + 500 + rng.below(1500)) }

  var tracks = List<List<Pointing>>()
  for _ in 0..3 {
    var track = List<Pointing>(), azimuth = rng.below(360_000)
    for time in times {
      swing = if rng.below(12) == 0 { 40_000 } else { 5000 }
      azimuth = (azimuth + rng.below(2 * swing) - swing).floor_mod(360_000)
      track.push(Pointing {
        time,
        azimuth,
        elevation: 4800 + rng.below(6000),
        horizon_elevation: 4800 + rng.below(6000),
      })
    }

    tracks.push(track)
  }

  (times, tracks)
}

// This is written from the spec, and shares no code with the scheduler.
fn is_gentle(path: [Pointing]) -> Bool {
  for i in 1..path.size {
    turn = (path[i].azimuth - path[i - 1].azimuth).abs()
    allowed = 10 * (path[i].time - path[i - 1].time)
    if min(turn, 360_000 - turn) > allowed { return false }
    if (path[i].elevation - path[i - 1].elevation).abs() > allowed { return false }
  }

  path.all(each => each.elevation >= 5000 and each.horizon_elevation >= 5000)
}

test "each antenna's whole day is one path that it can fly" (seed: u32, margin: u16) {
  min_segment = each(0, 4321)
  var rng = random.new(seed), roster = Roster([limits; 3], margin % 5000, min_segment)
  var visits = List.filled(3, List<List<Pointing>>())
  for _ in 0..4 {
    (times, tracks) = random_pass(edit rng)
    var previous: Interval? = none
    for interval in roster.add_pass(times, tracks).intervals {
      segment = interval.segment else continue
      expect interval.end - interval.start >= min(min_segment, times[times.size - 1] - times[0])
      from = times[segment.acquire]
      track = tracks[segment.station]
      visits[segment.station].push(track.filter(each => from <= each.time <= interval.end))

      // A change of station has the margin, either as an overlap or as a break.
      if previous is some(before) and before.segment?.station != segment.station {
        expect max(interval.start - from, interval.start - before.end) >= margin % 5000
      }

      previous = interval
    }
  }

  for day in visits {
    expect is_gentle(day.sorted_by(visit => visit[0].time).flat_map(visit => visit))
  }
}

test "a pass that one free station can follow is one segment" (seed: u32, margin: u16) {
  var rng = random.new(seed), roster = Roster([limits; 3], margin, each(0, 30_000))
  (times, random_tracks) = random_pass(edit rng)
  var tracks = copy random_tracks
  tracks[rng.below(3)] =
    times.map(time => Pointing { time, azimuth: 0, elevation: 5000, horizon_elevation: 5000 })
  intervals = roster.add_pass(times, tracks).intervals
  expect intervals.size == 1 and intervals[0].segment is not none
}

// A mount's position at a time. Its elevation is always the same.
type Place { time: Int, position: Int }

const quick = Limits { ..limits, azimuth_rate: 60_000 }

fn can_slew(from: Place, to: Place) -> Bool {
  (to.position - from.position).abs() <= 60 * (to.time - from.time)
}

// A satellite that mostly circles one way, by multiples of 30 degrees so that it lands on stops.
fn random_circling_path(edit rng: random.Rng) -> List<Place> {
  var path: List<Place> = [Place { time: rng.below(60) * 1000, position: rng.below(12) * 30_000 }]
  direction = rng.below(2) * 2 - 1
  for i in 0..1 + rng.below(20) {
    path.push(Place {
      time: path[i].time + 1000,
      position: path[i].position + direction * (rng.below(4) - 1) * 30_000,
    })
  }

  path
}

// Returns the path on each wrap that it could possibly have.
fn wound(path: [Place]) -> List<List<Place>> {
  List.filled_by(15, i => path.map(at => Place { ..at, position: at.position + (i - 7) * 360_000 }))
}

// Returns what keeps the mount from following the stretch, or none if it's free to. `day` has each
// stretch that it's already booked for. This shares no code with the scheduler.
fn obstacle_to(stretch: [Place], stops: Stops, day: [(Place, Place)]) -> Obstacle? {
  if not stretch.all(at => stops.low <= at.position <= stops.high) { return :azimuth_stop }
  (start, end) = (stretch[0], stretch[stretch.size - 1])
  if not day.all(((from, to)) => can_slew(to, start) or can_slew(end, from)) { return :busy }
  none
}

// Whether the step is part of a stretch of so many steps that the mount is free to follow.
fn is_in_free_stretch(
  path: [Place],
  step: Int,
  length: Int,
  stops: Stops,
  day: [(Place, Place)],
) -> Bool {
  for first in max(step + 1 - length, 0)..min(step + 1, path.size - length) {
    stretches = wound(path[first..first + length + 1])
    if stretches.any(stretch => obstacle_to(stretch, stops, day) is none) { return true }
  }

  false
}

test "a mount with stops gets a day that it can fly, and true reasons for the rest" (seed: u32) {
  min_steps = each(0, 3, 8)
  var rng = random.new(seed)
  width = 1 + rng.below(24)
  low = rng.below(49 - width) - 24
  stops = Stops { low: low * 30_000, high: (low + width) * 30_000 }
  var roster = Roster([Limits { ..quick, stops }], 0, min_steps * 1000)
  var day = List<(Place, Place)>()
  for _ in 0..5 {
    path = random_circling_path(edit rng)
    track = path.map(at => Pointing {
      time: at.time,
      azimuth: at.position.floor_mod(360_000),
      elevation: 5000,
      horizon_elevation: 5000,
    })

    pass = roster.add_pass(track.map(each => each.time), [track])
    shortest = min_steps.clamp(1, path.size - 1)
    for step in 0..path.size - 1 {
      obstacles = wound(path[step..step + 2]).map(stretch => obstacle_to(stretch, stops, day))
      expected: Reason = if not obstacles.has(none) {
        :blocked(if obstacles.has(:busy) { :busy } else { :azimuth_stop })
      } else if is_in_free_stretch(path, step, shortest, stops, day) {
        :changeover
      } else {
        :too_short
      }

      expect reasons.between(pass.seen, 0, path[step].time, path[step + 1].time) == [expected]
    }

    if wound(path).any(stretch => obstacle_to(stretch, stops, day) is none) {
      expect pass.intervals.size == 1 and pass.intervals[0].segment is not none
    }

    for segment in pass.intervals.filter_map(interval => interval.segment) {
      flown = segments.pointings(pass.seen, segment)[segment.first..segment.last + 1]
        .map(each => Place { time: each.time, position: each.position() })
      expect wound(path[segment.first..segment.last + 1]).has(flown)
      expect obstacle_to(flown, stops, day) is none and flown.size > shortest
      day.push((flown[0], flown[flown.size - 1]))
    }
  }
}
