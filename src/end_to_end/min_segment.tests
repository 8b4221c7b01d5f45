// Plans with a min_segment line.
import server/scenarios { run_command }
import ../main { across_north, expect_schedule, opening, with_plan }

// The satellite is below the mask for 20 s, between stretches of 30 s and 40 s.
pub const dip = opening(["field"]) + """
  min_segment 30
  pass dip
  2027-01-07T10:00:00Z 90 8
  2027-01-07T10:00:10Z 91 7
  2027-01-07T10:00:20Z 92 6
  2027-01-07T10:00:30Z 93 5
  2027-01-07T10:00:40Z 94 4
  2027-01-07T10:00:50Z 95 5
  2027-01-07T10:01:00Z 96 6
  2027-01-07T10:01:10Z 97 7
  2027-01-07T10:01:20Z 98 8
  2027-01-07T10:01:30Z 99 9
  """

test "track prints the same with or without min_segment" with scenarios {
  with_plan(dip, () => {
    without = run_command("track -", input: dip.replace("min_segment 30", ""))
    expect without.exit_code == 0 and run_command("track plan") == without
  })
}

test "a segment may be exactly as long as min_segment" with scenarios {
  stdout = """
    pass dip: 70.000 s of 90.000 s covered
      segment    2027-01-07T10:00:00.000Z to 2027-01-07T10:00:30.000Z  field, peak az_rate 0.100, el_rate 0.100
      uncovered  2027-01-07T10:00:30.000Z to 2027-01-07T10:00:50.000Z  field: mask
      segment    2027-01-07T10:00:50.000Z to 2027-01-07T10:01:30.000Z  field, peak az_rate 0.100, el_rate 0.100

    """
  expect_schedule(dip, stdout)
}

test "a handoff waits until the outgoing segment is as long as min_segment" with scenarios {
  plan = opening(["field az_rate=0.5", "roof mask=11"]) + """
    min_segment 30
    pass rise
    2027-01-07T10:00:00Z 100 10
    2027-01-07T10:00:10Z 101 11
    2027-01-07T10:00:20Z 102 12
    2027-01-07T10:00:30Z 104 13
    2027-01-07T10:00:40Z 107 14
    2027-01-07T10:00:50Z 111 15
    2027-01-07T10:01:00Z 117 16
    2027-01-07T10:01:10Z 124 17
    2027-01-07T10:01:20Z 132 18
    """
  stdout = """
    pass rise: 80.000 s of 80.000 s covered
      segment    2027-01-07T10:00:00.000Z to 2027-01-07T10:00:30.000Z  field, peak az_rate 0.200, el_rate 0.100
      handoff    2027-01-07T10:00:30.000Z  field to roof, both tracking from 2027-01-07T10:00:20.000Z
      segment    2027-01-07T10:00:30.000Z to 2027-01-07T10:01:20.000Z  roof, peak az_rate 0.800, el_rate 0.100

    """
  expect_schedule(plan, stdout)
}

test "there's no handoff if the incoming segment would be too short" with scenarios {
  plan = opening(["field az_rate=0.5", "roof mask=14"]) + """
    min_segment 30
    pass late
    2027-01-07T10:00:00Z 100 10
    2027-01-07T10:00:10Z 101 11
    2027-01-07T10:00:20Z 102 12
    2027-01-07T10:00:30Z 103 13
    2027-01-07T10:00:40Z 105 14
    2027-01-07T10:00:50Z 108 15
    2027-01-07T10:01:00Z 112 16
    2027-01-07T10:01:10Z 118 17
    """
  stdout = """
    pass late: 60.000 s of 70.000 s covered
      segment    2027-01-07T10:00:00.000Z to 2027-01-07T10:01:00.000Z  field, peak az_rate 0.400, el_rate 0.100
      uncovered  2027-01-07T10:01:00.000Z to 2027-01-07T10:01:10.000Z  field: az_rate; roof: slew or margin

    """
  expect_schedule(plan, stdout)
}

test "a pass that one free station can follow is covered, though it's under min_segment"
    with scenarios {
  stdout = """
    pass north: 4.000 s of 4.000 s covered
      segment    2027-01-07T10:00:00.000Z to 2027-01-07T10:00:04.000Z  level, peak az_rate 2.000, el_rate 1.000

    """
  expect_schedule(across_north + "\nmin_segment 30", stdout)
}

test "a whole pass may be shorter than min_segment, but a part of one may not" with scenarios {
  plan = opening(["field"]) + """
    min_segment 30
    pass whole
    2027-01-07T10:00:00Z 90 20
    2027-01-07T10:00:10Z 91 21
    2027-01-07T10:00:20Z 92 22
    pass part
    2027-01-07T10:10:00Z 90 6
    2027-01-07T10:10:10Z 91 5
    2027-01-07T10:10:20Z 92 4
    """
  stdout = """
    pass whole: 20.000 s of 20.000 s covered
      segment    2027-01-07T10:00:00.000Z to 2027-01-07T10:00:20.000Z  field, peak az_rate 0.100, el_rate 0.100

    pass part: 0.000 s of 20.000 s covered
      uncovered  2027-01-07T10:10:00.000Z to 2027-01-07T10:10:20.000Z  field: min_segment, mask

    """
  expect_schedule(plan, stdout)
}

test "a stretch that's a millisecond too short is uncovered, and says why" with scenarios {
  stdout = """
    pass dip: 40.000 s of 90.000 s covered
      uncovered  2027-01-07T10:00:00.000Z to 2027-01-07T10:00:50.000Z  field: min_segment, mask
      segment    2027-01-07T10:00:50.000Z to 2027-01-07T10:01:30.000Z  field, peak az_rate 0.100, el_rate 0.100

    """
  expect_schedule(dip.replace("min_segment 30", "min_segment 30.001"), stdout)
}

test "time that's given up books no antenna, and another pass can leave too little" with scenarios {
  plan = opening(["field az_min=0 az_max=360"]) + """
    min_segment 30
    pass low
    2027-01-07T10:00:00Z 340 6
    2027-01-07T10:00:10Z 341 5
    2027-01-07T10:00:20Z 342 4
    2027-01-07T10:00:30Z 343 3
    2027-01-07T10:00:40Z 344 2
    2027-01-07T10:00:50Z 345 1
    pass other
    2027-01-07T10:00:00Z 120 20
    2027-01-07T10:00:10Z 122 21
    2027-01-07T10:00:20Z 124 22
    2027-01-07T10:00:30Z 126 23
    2027-01-07T10:00:40Z 128 24
    pass third
    2027-01-07T10:00:20Z 126 23
    2027-01-07T10:00:30Z 128 24
    2027-01-07T10:00:40Z 130 25
    2027-01-07T10:00:50Z 132 26
    2027-01-07T10:01:00Z 134 27
    """
  stdout = """
    pass low: 0.000 s of 50.000 s covered
      uncovered  2027-01-07T10:00:00.000Z to 2027-01-07T10:00:50.000Z  field: min_segment, mask

    pass other: 40.000 s of 40.000 s covered
      segment    2027-01-07T10:00:00.000Z to 2027-01-07T10:00:40.000Z  field, peak az_rate 0.200, el_rate 0.100, azimuth 120.000 to 128.000

    pass third: 0.000 s of 40.000 s covered
      uncovered  2027-01-07T10:00:20.000Z to 2027-01-07T10:01:00.000Z  field: busy, min_segment

    """
  expect_schedule(plan, stdout)
}

test "a stop can leave a stretch too short" with scenarios {
  plan =
    opening(["field az_rate=40 az_min=0 az_max=360", "roof mask=22 az_min=-90 az_max=90"]) + """
      min_segment 30
      pass north
      2027-01-07T10:00:00Z 350 23
      2027-01-07T10:00:10Z 355 22
      2027-01-07T10:00:20Z 5 21
      2027-01-07T10:00:30Z 10 20
      2027-01-07T10:00:40Z 15 19
      2027-01-07T10:00:50Z 20 18
      2027-01-07T10:01:00Z 25 17
      """
  stdout = """
    pass north: 40.000 s of 60.000 s covered
      uncovered  2027-01-07T10:00:00.000Z to 2027-01-07T10:00:20.000Z  field: min_segment, az_stop; roof: min_segment, mask
      segment    2027-01-07T10:00:20.000Z to 2027-01-07T10:01:00.000Z  field, peak az_rate 0.500, el_rate 0.100, azimuth 5.000 to 25.000

    """
  expect_schedule(plan, stdout)
}

test "a chopped pass keeps its own margin, stops and min_segment" with scenarios {
  plan = opening(
    ["a az_rate=1 az_min=-270 az_max=270", "b az_rate=1 el_rate=0.5 mask=10"],
    margin: 5,
  ) + """
    min_segment 0.5
    pass p
    2027-01-07T10:00:00Z 0 9
    2027-01-07T10:01:40Z 0 10
    2027-01-07T10:01:45Z 0 10
    2027-01-07T10:02:00Z 0 10
    2027-01-07T10:05:00Z 0 10
    2027-01-07T10:05:01Z 0 11
    2027-01-07T10:05:02Z 0 11
    2027-01-07T10:05:03Z 0 12
    2027-01-07T10:05:04Z 0 12
    2027-01-07T10:05:05Z 0 13
    2027-01-07T10:05:06Z 0 13
    2027-01-07T10:05:07Z 0 14
    2027-01-07T10:05:08Z 0 14
    2027-01-07T10:05:09Z 180 9
    2027-01-07T10:08:20Z 180 9
    """
  stdout = """
    pass p: 491.000 s of 500.000 s covered
      segment    2027-01-07T10:00:00.000Z to 2027-01-07T10:01:45.000Z  a, peak az_rate 0.000, el_rate 0.010, azimuth 0.000 to 0.000
      handoff    2027-01-07T10:01:45.000Z  a to b, both tracking from 2027-01-07T10:01:40.000Z
      segment    2027-01-07T10:01:45.000Z to 2027-01-07T10:05:00.000Z  b, peak az_rate 0.000, el_rate 0.000
      uncovered  2027-01-07T10:05:00.000Z to 2027-01-07T10:05:09.000Z  a: slew or margin, az_rate; b: el_rate, slew or margin, mask
      segment    2027-01-07T10:05:09.000Z to 2027-01-07T10:08:20.000Z  a, peak az_rate 0.000, el_rate 0.000, azimuth -180.000 to -180.000

    """
  expect_schedule(plan, stdout)
}
