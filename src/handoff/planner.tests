// Small passes that are drawn by hand. planner_sweep.tests compares the planner with searches, and
// planner_retries.tests has passes that are chopped.
import ./search
import ./sketches { sketch, sketch_with_stops }

// Draws the plan with a character for each step: the station's letter, or a dash if it's uncovered.
fn drawn(pass: PassViews, margin: Milliseconds) -> Text {
  var steps = List.filled(pass.times.size - 1, u8('-'))
  for segment in choose_segments(pass, margin, windows.find(pass)) {
    for step in segment.first..segment.last { steps[step] = u8('a' + segment.station) }
  }

  steps.utf8_lossy()
}

test "a pass that one station can follow isn't split" {
  expect drawn(sketch(["0000999", "0123456"]), margin: 1000) == "bbbbbb"
}

test "the station that's listed first wins a tie" {
  expect drawn(sketch(["000", "000"]), margin: 0) == "aa"
}

test "a pass that nobody can see is uncovered" {
  expect drawn(sketch(["...", "..."]), margin: 0) == "--"
}

test "another station bridges a keyhole, and hands the pass back" {
  expect drawn(sketch(["00002222222", "..00000000."]), margin: 1000) == "aaabbbaaaa"
}

test "a mount resumes only when it has had time to slew" {
  expect drawn(sketch(["0000000555555555"]), margin: 0) == "aaaaaa-----aaaa"
}

test "a mount waits on the far side of a keyhole if that covers more" {
  expect drawn(sketch(["000555555555"]), margin: 0) == "---aaaaaaaa"
}

test "a mount takes a pass back only when it has had time to slew" {
  expect drawn(sketch(["000555555555", ".000000000.."]), margin: 1000) == "aabbbbbbaaa"
}

test "a window that the mount can't reach in time is skipped" {
  expect drawn(sketch(["00009990000"]), margin: 0) == "aaa----aaa"
}

test "a window is skipped if it would take the mount away from a better one" {
  expect drawn(sketch(["444943889"]), margin: 0) == "aa----aa"
  expect drawn(sketch(["334411000878558."]), margin: 2000) == "aaa------aa----"
}

test "of two stations that could start, the one that's needed later is kept free" {
  expect drawn(sketch(["22.347638", "999989000", "345655.34"]), margin: 0) == "cccccabb"
}

test "a station hands over early, to one that stops sooner, for a head start on its slew" {
  expect drawn(sketch(["00000000666666666", ".0000000........."]), margin: 1000)
    == "aabbbbb-aaaaaaaa"
}

test "a window is found behind many that are too soon" {
  // The second station has a window at every third look, and the margin rules out the first ten.
  lines: List<Text> = ["0".repeat(16) + ".".repeat(45), ".".repeat(16) + "00.".repeat(15)]
  expect drawn(sketch(lines.map(line => line[..])), margin: 30_000)
    == "a".repeat(15) + "-".repeat(31) + "b--".repeat(4) + "b-"
}

test "stations that can't overlap for the margin leave a break" {
  expect drawn(sketch(["00000.....", "..00000000"]), margin: 2000) == "aaaabbbbb"
  expect drawn(sketch(["00000.....", "...0000000"]), margin: 2000) == "aaaa--bbb"
}

test "a short window is passed over if using it would lose more" {
  expect drawn(sketch(["00......", ".0000000"]), margin: 3000) == "-bbbbbb"
}

test "uses as few handoffs as it can" {
  expect drawn(sketch(["00000....", ".00000...", "..00000..", "...000000"]), margin: 1000)
    == "aaaadddd"
}

test "a pass isn't split if it fits on any one wrap" {
  expect drawn(sketch_with_stops([(0, 8, "67012"), (-2, 8, "67012")]), margin: 0) == "bbbb"
}

test "a station that meets a stop hands off" {
  expect drawn(sketch_with_stops([(0, 8, "5670123"), (-1, 4, "5670123")]), margin: 1000) == "aaabbb"
}

test "a station that meets a stop unwinds, and takes the pass up again" {
  // It has to go back from 8 to 2.
  expect drawn(sketch_with_stops([(0, 8, "1234567012222222222")]), margin: 0)
    == "aaaaaaa------aaaaa"
}

test "a station waits on the far side of a stop if that covers more" {
  expect drawn(sketch_with_stops([(0, 8, "567012222222")]), margin: 0) == "---aaaaaaaa"
}

test "a station unwinds while another carries the pass" {
  expect drawn(sketch_with_stops([(0, 8, "123456701222"), (0, 8, "..11111111..")]), margin: 1000)
    == "aaabbbbbaaa"
}

test "a stretch is used only if it's as long as min_segment" {
  expect drawn(sketch(["000.0000.00"], min_segment: 2000), margin: 0) == "aa--aaa---"
  expect drawn(sketch(["000.0000.00"], min_segment: 2001), margin: 0) == "----aaa---"
}

test "a whole pass is one segment, even if it's shorter than min_segment" {
  min_segment = each(3001, Int.max_value())
  expect drawn(sketch(["000.", "0000"], min_segment), margin: 0) == "bbb"
  expect drawn(sketch(["000.", ".000"], min_segment), margin: 0) == "---"
}

test "each handoff waits until the outgoing segment is long enough" {
  lines: List<Str> = ["00002222222", "..00000000."]
  expect drawn(sketch(lines, min_segment: 3000), margin: 1000) == "aaabbbaaaa"
  expect drawn(sketch(["000011333333", ".0000000000."], min_segment: 3000), margin: 1000)
    == "aaabbbbaaaa"
  expect drawn(sketch(["0000113333333", ".0000000000.."], min_segment: 4000), margin: 1000)
    == "aaaabbbbaaaa"
}

test "a mount doesn't resume if its slew leaves too little of the stretch" {
  expect drawn(sketch(["0000000555555555"], min_segment: 4000), margin: 0) == "aaaaaa-----aaaa"
  expect drawn(sketch(["0000000555555555"], min_segment: 4001), margin: 0) == "-------aaaaaaaa"
}

test "stretches that are too short don't crowd out one that's long enough" {
  line = "000" + ".00".repeat(20) + ".000" + ".00".repeat(20)
  expect drawn(sketch([line], min_segment: 2000), margin: 0)
    == "aa" + "-".repeat(62) + "aa" + "-".repeat(60)
}

// These two are the ways that it's known to fall short on a small pass, which NOTES.md describes.
test "the planner misses a schedule that drops the satellite early" {
  // The satellite first moves away from where the mount will have to go.
  early: List<Str> = ["2210555555"]
  expect drawn(sketch(early), margin: 0) == "----aaaaa"
    and search.is_allowed(search.mounts(early), 0, "a---aaaaa")
}

test "the planner misses an early break that would leave the next segment long enough" {
  lines: List<Str> = ["000000...", ".....0000"]
  expect drawn(sketch(lines, min_segment: 3000), margin: 1000) == "aaaaa---"
  expect search.is_allowed(search.mounts(lines), 1, "aaaa-bbb", min_segment: 3)
}
