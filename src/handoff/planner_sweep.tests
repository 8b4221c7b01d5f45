// Compares the planner with exhaustive searches, on small random passes.
import random
import ./search
import ./sketches { sketch, sketch_with_stops }

// Whether each station is above its mask at each look. Nobody has to slew.
type Sky = [[Bool; 10]; 3]

fn lines(sky: Sky) -> List<Text> {
  sky.map(row => row.map(is_up => if is_up { "0" } else { "." }).join(""))
}

// Tries every way to carry the pass on from `look` with no break. The station has been on the
// satellite since `since`, and looks are a second apart.
fn can_finish(sky: Sky, margin: Int, station: Int, since: Int, look: Int) -> Bool {
  if look == 9 { return true }
  if not (sky[station][look] and sky[station][look + 1]) { return false }
  now = look + 1
  for next in 0..3 {
    if next == station {
      if can_finish(sky, margin, station, since, now) { return true }
    } else if now - margin >= since and sky[next][now - margin..now + 1].all(is_up => is_up) {
      if can_finish(sky, margin, next, now - margin, now) { return true }
    }
  }

  false
}

test "covers the whole pass exactly when an exhaustive search can" (outages: [[u8; 2]; 3]) {
  var sky: Sky = [[true; 10]; 3]
  for station, looks in outages {
    for look in looks { sky[station][look % 10] = false }
  }

  margin = each(0..4)
  is_possible = [0, 1, 2].any(station => can_finish(sky, margin, station, 0, 0))
  expect drawn(sketch(lines(sky).map(line => line[..])), margin: margin * 1000).contains("-")
    == not is_possible
}

test "with no margin, a step is uncovered only if nobody can follow it" (sky: Sky) {
  for step, symbol in drawn(sketch(lines(sky).map(line => line[..])), margin: 0).bytes {
    expect (symbol != '-') == sky.any(row => row[step] and row[step + 1])
  }
}

// One pass, as the planner sees it and as the search does. Looks are a second apart, so the margin
// is in both seconds and steps.
type Trial { pass: PassViews, mounts: List<search.Mount>, margin: Int }

fn random_trial(edit rng: random.Rng, station_count: Int, look_count: Int) -> Trial {
  texts = List.filled_by(station_count, _ => random_line(edit rng, look_count))
  stations = texts.map(line => line[..])
  Trial { pass: sketch(stations), mounts: search.mounts(stations), margin: rng.below(3) }
}

fn random_trial_with_stops(edit rng: random.Rng, station_count: Int, look_count: Int) -> Trial {
  texts = List.filled_by(station_count, _ => random_line_with_stops(edit rng, look_count))
  stations = texts.map(each => (each.0, each.1, each.2[..]))
  mounts = search.mounts_with_stops(stations)
  Trial { pass: sketch_with_stops(stations), mounts, margin: rng.below(3) }
}

// The mount drifts, and about every fourth look it has to jump, so slews decide what's possible.
fn random_line(edit rng: random.Rng, look_count: Int) -> Text {
  var line = "", digit = rng.below(10)
  for _ in 0..look_count {
    digit = if rng.below(4) == 0 { rng.below(10) } else { (digit + rng.below(3) - 1).clamp(0, 9) }
    line.add(if rng.below(12) == 0 { "." } else { "{digit}" })
  }

  line
}

// The mount mostly turns one way, so it soon meets a stop. Now and then it jumps or loses sight.
fn random_line_with_stops(edit rng: random.Rng, look_count: Int) -> (Int, Int, Text) {
  width = 2 + rng.below(15)
  low = rng.below(33 - width) - 16
  drift = rng.below(2) * 2 - 1
  var line = "", digit = rng.below(8)
  for _ in 0..look_count {
    digit = (if rng.below(8) == 0 {
      rng.below(8)
    } else {
      digit + drift * min(rng.below(3), 1)
    }).floor_mod(8)

    line.add(if rng.below(12) == 0 { "." } else { "{digit}" })
  }

  (low, low + width, line)
}

// Returns how many steps the planner covers. The search has to allow its schedule, and to agree on
// whether the whole pass can be covered. `min_segment` is in seconds.
fn checked_coverage(trial: Trial, min_segment: Int = 0) -> Int {
  Trial { pass, mounts, margin } = trial
  drawing = drawn(PassViews { ..pass, min_segment: min_segment * 1000 }, margin * 1000)
  expect search.is_allowed(mounts, margin, drawing, min_segment)
  expect drawing.contains("-") == not search.can_cover(mounts, margin, min_segment)
  drawing.size - drawing.count("-")
}

// Besides that, no schedule covers more, unless it drops a satellite that it could still follow.
fn expect_match(trial: Trial, min_segment: Int = 0) {
  expect checked_coverage(trial, min_segment)
    == search.most_covered(trial.mounts, trial.margin, may_drop: false, min_segment: min_segment)
}

test "with slews, the whole pass is covered exactly when a search can cover it" (seed: u32) {
  station_count = each(2, 3, 4)
  var rng = random.new(seed)
  for _ in 0..20 {
    _ = checked_coverage(random_trial(edit rng, station_count, 6 + rng.below(10)))
  }
}

test "no schedule covers more, unless it drops a satellite that it could still follow" (seed: u32) {
  station_count = each(1, 2, 3, 4)
  var rng = random.new(seed)
  for _ in 0..10 { expect_match(random_trial(edit rng, station_count, 9)) }
}

test "with stops, the planner covers as much as a search of every wrap" (seed: u32) {
  (station_count, look_count) = each((1, 20), (2, 11), (3, 9))
  var rng = random.new(seed)
  for _ in 0..5 {
    expect_match(random_trial_with_stops(edit rng, station_count, look_count))
  }
}

test "with min_segment, the planner covers as much as a search" (seed: u32) {
  station_count = each(1, 2, 3, 4)
  var rng = random.new(seed)
  for _ in 0..10 {
    trial = random_trial(edit rng, station_count, 3 + rng.below(11))
    expect_match(trial, min_segment: 2 + rng.below(3))
  }
}

test "with min_segment and stops, the planner covers as much as a search" (seed: u32) {
  (station_count, look_count) = each((1, 20), (2, 13), (3, 11))
  var rng = random.new(seed)
  for _ in 0..5 {
    trial = random_trial_with_stops(edit rng, station_count, look_count)
    expect_match(trial, min_segment: 2 + rng.below(3))
  }
}

// The planner doesn't always find the best schedule, so this holds it to what it finds today. If a
// change covers more, raise the third number.
test "with slews, the planner stays close to the most that a search can cover" {
  (station_count, possible, expected) =
    each((1, 1566, 1553), (2, 2255, 2250), (3, 2478, 2478), (4, 2576, 2575))
  var rng = random.new(station_count), covered = 0, most = 0
  for _ in 0..300 {
    trial = random_trial(edit rng, station_count, 10)
    covered += checked_coverage(trial)
    most += search.most_covered(trial.mounts, trial.margin, may_drop: true)
  }

  expect most == possible and covered == expected
}
