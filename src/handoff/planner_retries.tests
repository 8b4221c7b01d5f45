import random
import ./sketches { sketch }

// These mounts take ten seconds to turn by a digit.
fn slow_sketch(lines: [Text]) -> PassViews {
  var pass = sketch(lines.map(line => line[..]))
  for edit view in pass.views { view.limits.azimuth_rate = 1000 }
  pass
}

test "a handoff that short stretches hid still comes as early as it can" {
  lead = each(1, 3, 7)
  pass = slow_sketch([
    "0".repeat(31) + "2".repeat(21),
    ".".repeat(lead) + "0".repeat(19 - lead) + ".99".repeat(4) + ".".repeat(21),
  ])
  expect drawn(pass, margin: 0)
    == "a".repeat(lead) + "b".repeat(18 - lead) + "-".repeat(13) + "a".repeat(20)
}

// Each mount has spells that it can't see, long ones that it can follow, and ones that are chopped
// into single steps.
fn random_chopped(edit rng: random.Rng, station_count: Int) -> PassViews {
  var texts = List<Text>()
  for _ in 0..station_count {
    var line = ""
    while line.size < 300 {
      digit = "{rng.below(10)}"
      line.add(".".repeat(rng.below(20)) + digit.repeat(rng.below(80)))
      line.add(".{digit}{digit}".repeat(rng.below(10)))
    }

    texts.push(line[..300])
  }

  slow_sketch(texts)
}

test "min_segment only takes choices away, so it wins no time for a chopped pass" (seed: u32) {
  var rng = random.new(seed)
  pass = random_chopped(edit rng, each(1, 2, 3, 4))
  margin = rng.below(5) * 1000
  uncovered = drawn(pass, margin).count("-")
  for min_segment in [2000, 5000, 10_000, 30_000] {
    expect uncovered <= drawn(PassViews { ..pass, min_segment }, margin).count("-")
  }
}
