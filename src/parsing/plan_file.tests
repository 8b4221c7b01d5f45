const sample = """
  # Two looks.
  origin lat=48 lon=11
  margin 2.5

  station hill lon=-11.5 lat=48.25 yaw=1 pitch=2 roll=-3 az_rate=3.001 el_rate=2 mask=-0.5
  pass one  # a comment
  1970-01-01T00:00:01Z -10 5.00049
  1970-01-01T01:00:01.001+01:00\t20 90
  """

fn error_in(plan: Str) -> Error? {
  _ = parse(plan) catch e { return e }
  none
}

// Returns the message for the sample with one change.
fn refusal(from: Str, to: Str) -> Text {
  error = error_in(sample.replace(from, to)) else return "accepted"
  "{error.line else 0}: {error.message}"
}

test "reads each part of a plan" {
  hill = Station {
    name: "hill",
    location: Location { latitude: 48.25, longitude: -11.5 },
    orientation: Orientation { yaw: 1, pitch: 2, roll: -3 },
    limits: Limits { azimuth_rate: 3001, elevation_rate: 2000, mask: -500 },
  }

  looks: List<Look> = [
    Look { time: 1000, azimuth: -10, elevation: 5.00049 },
    Look { time: 1001, azimuth: 20, elevation: 90 },
  ]
  expect parse(sample) == Plan {
    origin: Location { latitude: 48, longitude: 11 },
    margin: 2500,
    min_segment: 0,
    stations: [hill],
    passes: [Pass { name: "one", looks }],
  }
}

test "a mount is level unless the plan says otherwise" {
  level = parse(sample.replace("yaw=1 pitch=2 roll=-3", "")).stations[0]
  expect level.orientation == Orientation { yaw: 0, pitch: 0, roll: 0 }
}

test "reads heights and ranges" {
  plan = parse(
    sample
      .replace("lon=11", "lon=11 height=-20.5")
      .replace("049", " 900")
      .replace("20 90", "20 90 400")
  )
  expect plan.origin.height_m == -20.5
  expect plan.passes[0].looks.map(look => look.range_km) == [900, 400]
}

test "refuses a range that's zero, or on only some looks" {
  expect refusal("20 90", "20 90 0")
    == `8: a range must be a number from 0.001 to 1000000000000000, not "0"`
  expect refusal("20 90", "20 90 400")
    == "8: a pass must have a range on all of its looks, or on none"
  expect refusal("049", "049 400") == "8: a pass must have a range on all of its looks, or on none"
}

test "a file from Windows reads the same" {
  expect parse("\u{feff}" + sample.replace("\n", "\r\n")) == parse(sample)
}

test "refuses a value that's out of range" {
  expect refusal("lat=48 ", "lat=91 ") == `2: lat must be a number from -90 to 90, not "91"`
  expect refusal("yaw=1", "yaw=nan") == `5: yaw must be a number from -360 to 360, not "nan"`
  expect refusal("20 90", "20 90.1")
    == `8: an elevation must be a number from -90 to 90, not "90.1"`
  expect refusal("2.5", "-1")
    == `3: the margin must be a number from 0 up, with at most 3 decimals, not "-1"`
  expect refusal("3.001", "3.0005")
    == `5: az_rate must be a number from 0 up, with at most 3 decimals, not "3.0005"`
  expect refusal("-0.5", "90.001")
    == `5: mask must be a number from -90 to 90, with at most 3 decimals, not "90.001"`
}

test "accepts the ends of each range" {
  expect refusal("lat=48 ", each("lat=-90 ", "lat=90 ")) == "accepted"
  expect refusal("yaw=1", each("yaw=-360", "yaw=360")) == "accepted"
  expect refusal("20 90", "20 -90") == "accepted"
}

test "refuses a height that's too great for the geometry" {
  expect refusal("lon=11", "lon=11 height=2e15")
    == `2: height must be a number from -1000000000000000 to 1000000000000000, not "2e15"`
}

test "a place or a limit is never assumed" {
  (key, value) = each(("lon", "-11.5"), ("lat", "48.25"), ("az_rate", "3.001"), ("mask", "-0.5"))
  expect refusal("{key}={value}", "") == "5: {key}= is missing"
}

test "refuses times that aren't whole, rising milliseconds" {
  expect refusal("01Z", "01")
    == `7: a time must be like 2027-01-07T10:00:00.250Z, not "1970-01-01T00:00:01"`
  expect refusal("01Z", "01.0005Z")
    == `7: a time must be in whole milliseconds, not "1970-01-01T00:00:01.0005Z"`
  expect refusal("01Z", each("01.001Z", "02Z"))
    == "8: each look must be later than the one before it"
}

test "refuses a look that's over 30 minutes after the one before it" {
  expect refusal("01:00:01.001", "01:30:01") == "accepted"
  expect refusal("1970-01-01T01:00:01.001", each("1970-01-01T01:30:01.001", "9999-12-31T23:59:59"))
    == "8: each look must be at most 30 minutes after the one before it"
}

test "refuses a key that's unknown, repeated or missing" {
  expect refusal("lon=11", "long=11") == `2: unknown key "long": the keys are lat, lon, height`
  expect refusal("lon=11", "lon 11") == `2: expected key=value, not "lon"`
  expect refusal("yaw=1", "roll=1") == "5: roll is given twice"
  expect refusal("el_rate=2", "") == "5: el_rate= is missing"
}

test "refuses a line that's repeated or missing" {
  expect refusal("# Two looks.", "origin lat=0 lon=0") == "2: the origin is given twice"
  expect refusal("# Two looks.", "margin 0") == "3: the margin is given twice"
  expect refusal("pass one", "station hill") == "6: there's already a station hill"
  expect refusal("# Two looks.", "pass one") == "6: there's already a pass one"
  expect refusal("origin", "#") == "0: the plan has no origin line"
  expect refusal("margin", "#") == "0: the plan has no margin line"
  expect refusal("station", "#") == "0: the plan has no station line"
  expect refusal("pass one", "") == "7: a look needs a pass line above it"
  expect refusal("1970-01-01T01", "#") == "6: pass one needs at least two looks"
}

test "refuses a line of the wrong shape" {
  expect refusal("2.5", "2.5 s") == "3: expected: margin SECONDS"
  expect refusal("hill", "") == "5: expected: station NAME key=value ..."
  expect refusal("one", "one two") == "6: expected: pass NAME"
  expect refusal("20 90", "20") == "8: expected: TIME AZIMUTH ELEVATION [RANGE]"
  expect refusal("20 90", "20 90 400 1") == "8: expected: TIME AZIMUTH ELEVATION [RANGE]"
  expect refusal("one", "o\u{1b}ne") == "6: a name can't have a control character"
  expect refusal("hill", "h\u{1b}ill") == "5: a name can't have a control character"
  expect refusal("margin", "overlap")
    == `3: expected origin, margin, min_segment, station, pass or a time, not "overlap"`
}

// Misspells each keyword and key of the plan in turn. This folder can't embed the plans in
// examples/, so main's tests pass those in.
pub fn expect_errors_to_give_spellings(plan: Str) {
  for line in plan.lines() {
    for at, word in line.cut('#').0.words().list() {
      if not (word.contains("=") or (at == 0 and word.bytes[0].is_letter())) { continue }
      misspelled = plan.replace(line, line.replace(word, "x{word}"))
      expect error_in(misspelled) is some(error) and error.message.contains(" {word.cut('=').0}")
    }
  }
}

test "misspelling any keyword or key gets an error that has the right spelling" {
  expect_errors_to_give_spellings(
    sample.replace("yaw=1", "yaw=1 height=2 az_min=0 az_max=360") + "\nmin_segment 30"
  )
}

test "reads a mount's stops, which may be under a turn apart, or two whole turns" {
  (keys, low, high) = each(
    ("az_max=270 az_min=-90.5", -90_500, 270_000),
    ("az_min=0 az_max=0.001", 0, 1),
    ("az_min=-720 az_max=0", -720_000, 0),
    ("az_min=0 az_max=720", 0, 720_000),
  )
  expect parse(sample.replace("yaw=1", keys)).stations[0].limits.stops == Stops { low, high }
}

test "refuses one stop without the other" {
  expect refusal("yaw=1", "az_min=0") == "5: az_max= is missing"
  expect refusal("yaw=1", "az_max=0") == "5: az_min= is missing"
}

test "refuses a stop that's out of range, or too exact" {
  text = each("-720.001", "720.001", "1.0005", "nan", "")
  rule = "must be a number from -720 to 720, with at most 3 decimals, not \"{text}\""
  expect refusal("yaw=1", "az_min={text} az_max=5") == "5: az_min {rule}"
  expect refusal("yaw=1", "az_min=-5 az_max={text}") == "5: az_max {rule}"
}

test "refuses stops that are equal, in the wrong order or over two turns apart" {
  high = each("-10", "-10.001", "710.001")
  expect refusal("yaw=1", "az_min=-10 az_max={high}")
    == "5: az_max must be above az_min, by at most 720, not \"{high}\""
}

test "reads min_segment at the top of a plan, or among a pass's looks" {
  (text, min_segment) = each(("0", 0), ("30", 30_000), ("0.001", 1))
  line = each("# Two looks.", "1970-01-01T01")
  expect parse(sample.replace(line, "min_segment {text}\n{line}"))
    == Plan { ..parse(sample), min_segment }
}

test "refuses a min_segment that's negative, too exact or not a number" {
  text = each("-0.001", "1.0005", "30s", "nan")
  expect refusal("# Two looks.", "min_segment {text}")
    == "1: min_segment must be a number from 0 up, with at most 3 decimals, not \"{text}\""
}

test "refuses a min_segment line that's repeated, or of the wrong shape" {
  expect refusal("# Two looks.", "min_segment 0\nmin_segment 0") == "2: min_segment is given twice"
  expect refusal("# Two looks.", each("min_segment", "min_segment 30 s"))
    == "1: expected: min_segment SECONDS"
}
