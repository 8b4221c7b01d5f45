import random
import ./search
import ./sketches { sketch, sketch_with_stops }

// Draws the plan with a character for each step: the station's letter, or a dash if it's uncovered.
fn drawn(pass: PassViews, margin: Milliseconds) -> Text {
  var steps = List.filled(pass.times.size - 1, u8('-'))
  for segment in choose_segments(pass, margin, windows.find(pass)) {
    for step in segment.first..segment.last { steps[step] = u8('a' + segment.station) }
  }

  steps.utf8_lossy()
}

test "a pass that one station can follow isn't split" {
  expect drawn(sketch(["0000999", "0123456"]), margin: 1000) == "bbbbbb"
}

test "the station that's listed first wins a tie" {
  expect drawn(sketch(["000", "000"]), margin: 0) == "aa"
}

test "a pass that nobody can see is uncovered" {
  expect drawn(sketch(["...", "..."]), margin: 0) == "--"
}

test "another station bridges a keyhole, and hands the pass back" {
  expect drawn(sketch(["00002222222", "..00000000."]), margin: 1000) == "aaabbbaaaa"
}

test "a mount resumes only when it has had time to slew" {
  expect drawn(sketch(["0000000555555555"]), margin: 0) == "aaaaaa-----aaaa"
}

test "a mount waits on the far side of a keyhole if that covers more" {
  expect drawn(sketch(["000555555555"]), margin: 0) == "---aaaaaaaa"
}

test "a mount takes a pass back only when it has had time to slew" {
  expect drawn(sketch(["000555555555", ".000000000.."]), margin: 1000) == "aabbbbbbaaa"
}

test "a window that the mount can't reach in time is skipped" {
  expect drawn(sketch(["00009990000"]), margin: 0) == "aaa----aaa"
}

test "a window is skipped if it would take the mount away from a better one" {
  expect drawn(sketch(["444943889"]), margin: 0) == "aa----aa"
  expect drawn(sketch(["334411000878558."]), margin: 2000) == "aaa------aa----"
}

test "of two stations that could start, the one that's needed later is kept free" {
  expect drawn(sketch(["22.347638", "999989000", "345655.34"]), margin: 0) == "cccccabb"
}

test "a station hands over early, to one that stops sooner, for a head start on its slew" {
  expect drawn(sketch(["00000000666666666", ".0000000........."]), margin: 1000)
    == "aabbbbb-aaaaaaaa"
}

test "a window is found behind many that are too soon" {
  // The second station has a window at every third look, and the margin rules out the first ten.
  lines: List<Text> = ["0".repeat(16) + ".".repeat(45), ".".repeat(16) + "00.".repeat(15)]
  expect drawn(sketch(lines.map(line => line[..])), margin: 30_000)
    == "a".repeat(15) + "-".repeat(31) + "b--".repeat(4) + "b-"
}

test "stations that can't overlap for the margin leave a break" {
  expect drawn(sketch(["00000.....", "..00000000"]), margin: 2000) == "aaaabbbbb"
  expect drawn(sketch(["00000.....", "...0000000"]), margin: 2000) == "aaaa--bbb"
}

test "a short window is passed over if using it would lose more" {
  expect drawn(sketch(["00......", ".0000000"]), margin: 3000) == "-bbbbbb"
}

test "uses as few handoffs as it can" {
  expect drawn(sketch(["00000....", ".00000...", "..00000..", "...000000"]), margin: 1000)
    == "aaaadddd"
}

test "a pass isn't split if it fits on any one wrap" {
  expect drawn(sketch_with_stops([(0, 8, "67012"), (-2, 8, "67012")]), margin: 0) == "bbbb"
}

test "a station that meets a stop hands off" {
  expect drawn(sketch_with_stops([(0, 8, "5670123"), (-1, 4, "5670123")]), margin: 1000) == "aaabbb"
}

test "a station that meets a stop unwinds, and takes the pass up again" {
  // It has to go back from 8 to 2.
  expect drawn(sketch_with_stops([(0, 8, "1234567012222222222")]), margin: 0)
    == "aaaaaaa------aaaaa"
}

test "a station waits on the far side of a stop if that covers more" {
  expect drawn(sketch_with_stops([(0, 8, "567012222222")]), margin: 0) == "---aaaaaaaa"
}

test "a station unwinds while another carries the pass" {
  expect drawn(sketch_with_stops([(0, 8, "123456701222"), (0, 8, "..11111111..")]), margin: 1000)
    == "aaabbbbbaaa"
}

test "a stretch is used only if it's as long as min_segment" {
  expect drawn(sketch(["000.0000.00"], min_segment: 2000), margin: 0) == "aa--aaa---"
  expect drawn(sketch(["000.0000.00"], min_segment: 2001), margin: 0) == "----aaa---"
}

test "a whole pass is one segment, even if it's shorter than min_segment" {
  min_segment = each(3001, Int.max_value())
  expect drawn(sketch(["000.", "0000"], min_segment), margin: 0) == "bbb"
  expect drawn(sketch(["000.", ".000"], min_segment), margin: 0) == "---"
}

test "each handoff waits until the outgoing segment is long enough" {
  lines: List<Str> = ["00002222222", "..00000000."]
  expect drawn(sketch(lines, min_segment: 3000), margin: 1000) == "aaabbbaaaa"
  expect drawn(sketch(["000011333333", ".0000000000."], min_segment: 3000), margin: 1000)
    == "aaabbbbaaaa"
  expect drawn(sketch(["0000113333333", ".0000000000.."], min_segment: 4000), margin: 1000)
    == "aaaabbbbaaaa"
}

test "a mount doesn't resume if its slew leaves too little of the stretch" {
  expect drawn(sketch(["0000000555555555"], min_segment: 4000), margin: 0) == "aaaaaa-----aaaa"
  expect drawn(sketch(["0000000555555555"], min_segment: 4001), margin: 0) == "-------aaaaaaaa"
}

test "stretches that are too short don't crowd out one that's long enough" {
  line = "000" + ".00".repeat(20) + ".000" + ".00".repeat(20)
  expect drawn(sketch([line], min_segment: 2000), margin: 0)
    == "aa" + "-".repeat(62) + "aa" + "-".repeat(60)
}

// Whether each station is above its mask at each look. Nobody has to slew.
type Sky = [[Bool; 10]; 3]

fn lines(sky: Sky) -> List<Text> {
  sky.map(row => row.map(is_up => if is_up { "0" } else { "." }).join(""))
}

// Tries every way to carry the pass on from `look` with no break. The station has been on the
// satellite since `since`, and looks are a second apart.
fn can_finish(sky: Sky, margin: Int, station: Int, since: Int, look: Int) -> Bool {
  if look == 9 { return true }
  if not (sky[station][look] and sky[station][look + 1]) { return false }
  now = look + 1
  for next in 0..3 {
    if next == station {
      if can_finish(sky, margin, station, since, now) { return true }
    } else if now - margin >= since and sky[next][now - margin..now + 1].all(is_up => is_up) {
      if can_finish(sky, margin, next, now - margin, now) { return true }
    }
  }

  false
}

test "covers the whole pass exactly when an exhaustive search can" (outages: [[u8; 2]; 3]) {
  var sky: Sky = [[true; 10]; 3]
  for station, looks in outages {
    for look in looks { sky[station][look % 10] = false }
  }

  margin = each(0..4)
  is_possible = [0, 1, 2].any(station => can_finish(sky, margin, station, 0, 0))
  expect drawn(sketch(lines(sky).map(line => line[..])), margin: margin * 1000).contains("-")
    == not is_possible
}

test "with no margin, a step is uncovered only if nobody can follow it" (sky: Sky) {
  for step, symbol in drawn(sketch(lines(sky).map(line => line[..])), margin: 0).bytes {
    expect (symbol != '-') == sky.any(row => row[step] and row[step + 1])
  }
}

// Each mount drifts, and about every fourth look it has to jump, so slews decide what's possible.
fn random_lines(edit rng: random.Rng, station_count: Int, look_count: Int) -> List<Text> {
  var found = List<Text>()
  for _ in 0..station_count {
    var line = "", digit = rng.below(10)
    for _ in 0..look_count {
      digit = if rng.below(4) == 0 { rng.below(10) } else { (digit + rng.below(3) - 1).clamp(0, 9) }
      line.add(if rng.below(12) == 0 { "." } else { "{digit}" })
    }

    found.push(line)
  }

  found
}

test "with slews, the whole pass is covered exactly when a search can cover it" (seed: u32) {
  station_count = each(2, 3, 4)
  var rng = random.new(seed)
  for _ in 0..20 {
    texts = random_lines(edit rng, station_count, 6 + rng.below(10))
    stations = texts.map(line => line[..])
    mounts = search.mounts(stations)
    margin = rng.below(3)
    expect drawn(sketch(stations), margin: margin * 1000).contains("-")
      == not search.can_cover(mounts, margin)
  }
}

test "no schedule covers more, unless it drops a satellite that it could still follow" (seed: u32) {
  station_count = each(1, 2, 3, 4)
  var rng = random.new(seed)
  for _ in 0..10 {
    texts = random_lines(edit rng, station_count, 9)
    stations = texts.map(line => line[..])
    mounts = search.mounts(stations)
    margin = rng.below(3)
    drawing = drawn(sketch(stations), margin: margin * 1000)
    expect search.is_allowed(mounts, margin, drawing)
    expect drawing.size - drawing.count("-") == search.most_covered(mounts, margin, may_drop: false)
  }
}

// Each mount mostly turns one way, so it soon meets a stop. Now and then it jumps or loses sight.
fn random_circling(edit rng: random.Rng, look_count: Int) -> (Int, Int, Text) {
  width = 2 + rng.below(15)
  low = rng.below(33 - width) - 16
  drift = rng.below(2) * 2 - 1
  var line = "", digit = rng.below(8)
  for _ in 0..look_count {
    digit = (if rng.below(8) == 0 {
      rng.below(8)
    } else {
      digit + drift * min(rng.below(3), 1)
    }).floor_mod(8)

    line.add(if rng.below(12) == 0 { "." } else { "{digit}" })
  }

  (low, low + width, line)
}

test "with stops, the planner covers as much as a search of every wrap" (seed: u32) {
  (station_count, look_count) = each((1, 20), (2, 11), (3, 9))
  var rng = random.new(seed)
  for _ in 0..5 {
    texts = List.filled_by(station_count, _ => random_circling(edit rng, look_count))
    stations = texts.map(each => (each.0, each.1, each.2[..]))
    mounts = search.mounts_with_stops(stations)
    margin = rng.below(3)
    drawing = drawn(sketch_with_stops(stations), margin: margin * 1000)
    expect search.is_allowed(mounts, margin, drawing)
    expect drawing.contains("-") == not search.can_cover(mounts, margin)
    expect drawing.size - drawing.count("-") == search.most_covered(mounts, margin, may_drop: false)
  }
}

// Looks are a second apart, so `min_segment` and the margin are in both seconds and steps.
fn expect_match(pass: PassViews, mounts: [search.Mount], margin: Int, min_segment: Int) {
  drawing = drawn(PassViews { ..pass, min_segment: min_segment * 1000 }, margin * 1000)
  expect search.is_allowed(mounts, margin, drawing, min_segment)
  expect drawing.contains("-") == not search.can_cover(mounts, margin, min_segment)
  expect drawing.size - drawing.count("-")
    == search.most_covered(mounts, margin, may_drop: false, min_segment: min_segment)
}

test "with min_segment, the planner covers as much as a search" (seed: u32) {
  station_count = each(1, 2, 3, 4)
  var rng = random.new(seed)
  for _ in 0..10 {
    texts = random_lines(edit rng, station_count, 3 + rng.below(11))
    stations = texts.map(line => line[..])
    expect_match(sketch(stations), search.mounts(stations), rng.below(3), 2 + rng.below(3))
  }
}

test "with min_segment and stops, the planner covers as much as a search" (seed: u32) {
  (station_count, look_count) = each((1, 20), (2, 13), (3, 11))
  var rng = random.new(seed)
  for _ in 0..5 {
    texts = List.filled_by(station_count, _ => random_circling(edit rng, look_count))
    stations = texts.map(each => (each.0, each.1, each.2[..]))
    mounts = search.mounts_with_stops(stations)
    expect_match(sketch_with_stops(stations), mounts, rng.below(3), 2 + rng.below(3))
  }
}

// These mounts take ten seconds to turn by a digit.
fn slow_sketch(lines: [Text]) -> PassViews {
  var pass = sketch(lines.map(line => line[..]))
  for edit view in pass.views { view.limits.azimuth_rate = 1000 }
  pass
}

test "a handoff that short stretches hid still comes as early as it can" {
  lead = each(1, 3, 7)
  pass = slow_sketch([
    "0".repeat(31) + "2".repeat(21),
    ".".repeat(lead) + "0".repeat(19 - lead) + ".99".repeat(4) + ".".repeat(21),
  ])
  expect drawn(pass, margin: 0)
    == "a".repeat(lead) + "b".repeat(18 - lead) + "-".repeat(13) + "a".repeat(20)
}

// Each mount has spells that it can't see, long ones that it can follow, and ones that are chopped
// into single steps.
fn random_chopped(edit rng: random.Rng, station_count: Int) -> PassViews {
  var texts = List<Text>()
  for _ in 0..station_count {
    var line = ""
    while line.size < 300 {
      digit = "{rng.below(10)}"
      line.add(".".repeat(rng.below(20)) + digit.repeat(rng.below(80)))
      line.add(".{digit}{digit}".repeat(rng.below(10)))
    }

    texts.push(line[..300])
  }

  slow_sketch(texts)
}

test "min_segment only takes choices away, so it wins no time for a chopped pass" (seed: u32) {
  var rng = random.new(seed)
  pass = random_chopped(edit rng, each(1, 2, 3, 4))
  margin = rng.below(5) * 1000
  uncovered = drawn(pass, margin).count("-")
  for min_segment in [2000, 5000, 10_000, 30_000] {
    expect uncovered <= drawn(PassViews { ..pass, min_segment }, margin).count("-")
  }
}

// The planner doesn't always find the best schedule, so this holds it to what it finds today. If a
// change covers more, raise the third number.
test "with slews, the planner stays close to the most that a search can cover" {
  (station_count, possible, expected) =
    each((1, 1566, 1553), (2, 2255, 2250), (3, 2478, 2478), (4, 2576, 2575))
  var rng = random.new(station_count), covered = 0, most = 0
  for _ in 0..300 {
    texts = random_lines(edit rng, station_count, 10)
    stations = texts.map(line => line[..])
    mounts = search.mounts(stations)
    margin = rng.below(3)
    drawing = drawn(sketch(stations), margin: margin * 1000)
    expect search.is_allowed(mounts, margin, drawing)
    covered += drawing.size - drawing.count("-")
    most += search.most_covered(mounts, margin, may_drop: true)
  }

  expect most == possible and covered == expected
}

// This is the way that it's known to fall short, which NOTES.md describes.
test "the planner misses a schedule that drops the satellite early" {
  // The satellite first moves away from where the mount will have to go.
  early: List<Str> = ["2210555555"]
  expect drawn(sketch(early), margin: 0) == "----aaaaa"
    and search.is_allowed(search.mounts(early), 0, "a---aaaaa")
}

test "the planner misses an early break that would leave the next segment long enough" {
  lines: List<Str> = ["000000...", ".....0000"]
  expect drawn(sketch(lines, min_segment: 3000), margin: 1000) == "aaaaa---"
  expect search.is_allowed(search.mounts(lines), 1, "aaaa-bbb", min_segment: 3)
}
