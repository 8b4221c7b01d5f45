// Segments, handoffs and uncovered intervals, and passes that want the same station.
import server/scenarios { run_command }
import ../main { expect_schedule, may_point_off, opening, overhead, overhead_warning, with_plan }

test "a tilted mount carries an overhead pass through the keyhole" with scenarios {
  stdout = """
    pass overhead: 159.999 s of 180.000 s covered
      uncovered  2027-01-07T10:00:00.000Z to 2027-01-07T10:00:20.001Z  level: mask; tilted: mask
      segment    2027-01-07T10:00:20.001Z to 2027-01-07T10:01:00.000Z  level, peak az_rate 0.000, el_rate 1.001
      handoff    2027-01-07T10:01:00.000Z  level to tilted, both tracking from 2027-01-07T10:00:40.000Z
      segment    2027-01-07T10:01:00.000Z to 2027-01-07T10:02:20.000Z  tilted, peak az_rate 2.340, el_rate 0.799
      handoff    2027-01-07T10:02:20.000Z  tilted to level, both tracking from 2027-01-07T10:02:00.000Z
      segment    2027-01-07T10:02:20.000Z to 2027-01-07T10:03:00.000Z  level, peak az_rate 0.000, el_rate 1.000

    """
  expect_schedule(overhead, stdout, overhead_warning)
}

test "a tilted mount away from the origin bridges a keyhole, and hands back" with scenarios {
  plan = """
    origin lat=48 lon=11 height=600
    margin 10
    station field lat=48 lon=11 height=600 az_rate=6 el_rate=2 mask=5
    station roof lat=48.004 lon=11.006 height=630 yaw=10 roll=20 az_rate=3 el_rate=2 mask=50
    pass overhead
    2027-01-07T10:00:00Z 198.483 49.61 702.441
    2027-01-07T10:00:10Z 198.178 54.884 659.652
    2027-01-07T10:00:20Z 197.723 60.796 622.452
    2027-01-07T10:00:30Z 196.964 67.349 591.899
    2027-01-07T10:00:40Z 195.45 74.482 569.069
    2027-01-07T10:00:50Z 190.956 82.04 554.92
    2027-01-07T10:01:00Z 110 88.742 550.122
    2027-01-07T10:01:10Z 29.044 82.04 554.92
    2027-01-07T10:01:20Z 24.55 74.482 569.069
    2027-01-07T10:01:30Z 23.036 67.349 591.899
    2027-01-07T10:01:40Z 22.277 60.796 622.452
    2027-01-07T10:01:50Z 21.822 54.884 659.652
    2027-01-07T10:02:00Z 21.517 49.61 702.441
    """
  stdout = """
    pass overhead: 120.000 s of 120.000 s covered
      segment    2027-01-07T10:00:00.000Z to 2027-01-07T10:00:30.000Z  field, peak az_rate 0.076, el_rate 0.656
      handoff    2027-01-07T10:00:30.000Z  field to roof, both tracking from 2027-01-07T10:00:20.000Z
      segment    2027-01-07T10:00:30.000Z to 2027-01-07T10:01:20.000Z  roof, peak az_rate 2.449, el_rate 0.539
      handoff    2027-01-07T10:01:20.000Z  roof to field, both tracking from 2027-01-07T10:01:10.000Z
      segment    2027-01-07T10:01:20.000Z to 2027-01-07T10:02:00.000Z  field, peak az_rate 0.152, el_rate 0.714

    """
  expect_schedule(plan, stdout)
}

test "a level mount alone loses the keyhole, and the time that it takes to slew" with scenarios {
  stdout = """
    pass overhead: 99.999 s of 180.000 s covered
      uncovered  2027-01-07T10:00:00.000Z to 2027-01-07T10:00:20.001Z  level: mask
      segment    2027-01-07T10:00:20.001Z to 2027-01-07T10:01:40.000Z  level, peak az_rate 0.000, el_rate 1.001
      uncovered  2027-01-07T10:01:40.000Z to 2027-01-07T10:02:40.000Z  level: az_rate, slew or margin
      segment    2027-01-07T10:02:40.000Z to 2027-01-07T10:03:00.000Z  level, peak az_rate 0.000, el_rate 1.000

    """

  // The satellite doubles its pace at the second look.
  stderr = may_point_off("overhead", "10:00:20.001", "level", "1.8")
  expect_schedule(overhead.replace("station tilted", "#"), stdout, stderr)
}

test "with no room for the margin, one station carries what it can" with scenarios {
  stdout = """
    pass overhead: 120.000 s of 180.000 s covered
      uncovered  2027-01-07T10:00:00.000Z to 2027-01-07T10:00:40.000Z  level: mask, slew or margin; tilted: mask
      segment    2027-01-07T10:00:40.000Z to 2027-01-07T10:02:40.000Z  tilted, peak az_rate 2.340, el_rate 0.901
      uncovered  2027-01-07T10:02:40.000Z to 2027-01-07T10:03:00.000Z  level: slew or margin; tilted: mask

    """
  expect_schedule(overhead.replace("margin 15", "margin 81"), stdout, overhead_warning)
}

test "two stations that can't overlap for the margin leave a break" with scenarios {
  plan = opening(["slow az_rate=0.5", "high mask=14"], margin: 20) + """
    pass rise
    2027-01-07T10:00:00Z 100 9.5
    2027-01-07T10:00:20Z 102 11.5
    2027-01-07T10:00:45Z 109 14
    2027-01-07T10:00:50Z 111 14.5
    2027-01-07T10:01:00Z 117 15.5
    2027-01-07T10:01:10Z 124 16.5
    2027-01-07T10:01:20Z 132 17.5
    2027-01-07T10:01:40Z 151 19.5
    """
  stdout = """
    pass rise: 80.000 s of 100.000 s covered
      segment    2027-01-07T10:00:00.000Z to 2027-01-07T10:00:50.000Z  slow, peak az_rate 0.400, el_rate 0.100
      uncovered  2027-01-07T10:00:50.000Z to 2027-01-07T10:01:10.000Z  slow: az_rate; high: slew or margin
      segment    2027-01-07T10:01:10.000Z to 2027-01-07T10:01:40.000Z  high, peak az_rate 0.950, el_rate 0.100

    """
  expect_schedule(plan, stdout)
}

test "a slow station is saved for the part that only it can see" with scenarios {
  // Only `high` can cross the zenith, and only `slow` can see the end. Turning around would take
  // `slow` three minutes, so it has to leave the start to `spare`, and wait on the far side.
  plan = opening(
    [
      "slow az_rate=1 el_rate=3",
      "spare az_rate=1 el_rate=3 mask=20",
      "high roll=20 el_rate=3 mask=40",
    ],
    margin: 20,
  ) + """
    pass overhead
    2027-01-07T10:00:00Z 180 25
    2027-01-07T10:00:20Z 180 45
    2027-01-07T10:00:40Z 180 55
    2027-01-07T10:01:00Z 180 75
    2027-01-07T10:01:20Z 0 85
    2027-01-07T10:01:40Z 0 65
    2027-01-07T10:02:00Z 0 45
    2027-01-07T10:02:20Z 0 15
    """
  stdout = """
    pass overhead: 140.000 s of 140.000 s covered
      segment    2027-01-07T10:00:00.000Z to 2027-01-07T10:00:40.000Z  spare, peak az_rate 0.000, el_rate 1.000
      handoff    2027-01-07T10:00:40.000Z  spare to high, both tracking from 2027-01-07T10:00:20.000Z
      segment    2027-01-07T10:00:40.000Z to 2027-01-07T10:01:40.000Z  high, peak az_rate 2.622, el_rate 0.743
      handoff    2027-01-07T10:01:40.000Z  high to slow, both tracking from 2027-01-07T10:01:20.000Z
      segment    2027-01-07T10:01:40.000Z to 2027-01-07T10:02:20.000Z  slow, peak az_rate 0.000, el_rate 1.500

    """
  with_plan(plan, () => { expect run_command("schedule plan").stdout == stdout })
}

test "the margin counts to the millisecond" with scenarios {
  (margin, handoff) = each(("20", "10:02:20"), ("20.001", "10:02:40"))
  with_plan(overhead.replace("margin 15", "margin {margin}"), () => {
    expect run_command("schedule plan").stdout
      .contains("{handoff}.000Z  tilted to level, both tracking from 2027-01-07T10:02:00.000Z")
  })
}

test "a few short stretches don't hide a handoff to a long one" with scenarios {
  plan = opening(["a az_rate=1", "b az_rate=1 el_rate=0.5 mask=10"], margin: 0) + """
    pass p
    2027-01-07T10:00:00Z 0 9
    2027-01-07T10:01:40Z 0 10
    2027-01-07T10:05:00Z 0 10
    2027-01-07T10:05:01Z 0 11
    2027-01-07T10:05:02Z 0 11
    2027-01-07T10:05:03Z 0 12
    2027-01-07T10:05:04Z 0 12
    2027-01-07T10:05:05Z 0 13
    2027-01-07T10:05:06Z 0 13
    2027-01-07T10:05:07Z 0 14
    2027-01-07T10:05:08Z 0 14
    2027-01-07T10:05:09Z 180 9
    2027-01-07T10:08:20Z 180 9
    """
  stdout = """
    pass p: 491.000 s of 500.000 s covered
      segment    2027-01-07T10:00:00.000Z to 2027-01-07T10:01:40.000Z  a, peak az_rate 0.000, el_rate 0.010
      handoff    2027-01-07T10:01:40.000Z  a to b, both tracking from 2027-01-07T10:01:40.000Z
      segment    2027-01-07T10:01:40.000Z to 2027-01-07T10:05:00.000Z  b, peak az_rate 0.000, el_rate 0.000
      uncovered  2027-01-07T10:05:00.000Z to 2027-01-07T10:05:09.000Z  a: slew or margin, az_rate; b: el_rate, slew or margin, mask
      segment    2027-01-07T10:05:09.000Z to 2027-01-07T10:08:20.000Z  a, peak az_rate 0.000, el_rate 0.000

    """
  with_plan(plan, () => { expect run_command("schedule plan").stdout == stdout })
}

test "an uncovered interval names the limit that stops each station" with scenarios {
  plan = opening(
    [
      "stiff_az az_rate=1.999 el_rate=3",
      "stiff_el az_rate=2 el_rate=2.999",
      "walled az_rate=2 el_rate=3 mask=30.001",
    ],
    margin: 1,
  ) + """
    pass fast
    2027-01-07T10:00:00Z 90 30
    2027-01-07T10:00:01Z 92 33
    """
  stdout = """
    pass fast: 0.000 s of 1.000 s covered
      uncovered  2027-01-07T10:00:00.000Z to 2027-01-07T10:00:01.000Z  stiff_az: az_rate; stiff_el: el_rate; walled: mask

    """
  expect_schedule(plan, stdout)
}

test "the mask counts over both the mount's base and the horizon" with scenarios {
  plan = opening(["lean pitch=15"]) + """
    pass north
    2027-01-07T10:00:00Z 0 19
    2027-01-07T10:00:10Z 0 20
    2027-01-07T10:00:20Z 0 21
    2027-01-07T10:00:30Z 0 22
    pass south
    2027-01-07T10:10:00Z 180 4
    2027-01-07T10:10:10Z 180 5
    2027-01-07T10:10:20Z 180 6
    2027-01-07T10:10:30Z 180 7
    """
  stdout = """
    pass north: 20.000 s of 30.000 s covered
      uncovered  2027-01-07T10:00:00.000Z to 2027-01-07T10:00:10.000Z  lean: mask
      segment    2027-01-07T10:00:10.000Z to 2027-01-07T10:00:30.000Z  lean, peak az_rate 0.000, el_rate 0.100

    pass south: 20.000 s of 30.000 s covered
      uncovered  2027-01-07T10:10:00.000Z to 2027-01-07T10:10:10.000Z  lean: mask
      segment    2027-01-07T10:10:10.000Z to 2027-01-07T10:10:30.000Z  lean, peak az_rate 0.000, el_rate 0.100

    """
  expect_schedule(plan, stdout)
}

test "the pass that's listed first gets a station that two passes want" with scenarios {
  plan = opening(["only el_rate=3"], margin: 1) + """
    pass urgent
    2027-01-07T10:00:05Z 90 30
    2027-01-07T10:00:15Z 91 30
    pass routine
    2027-01-07T10:00:00Z 270 30
    2027-01-07T10:00:10Z 271 30
    """
  stdout = """
    pass urgent: 10.000 s of 10.000 s covered
      segment    2027-01-07T10:00:05.000Z to 2027-01-07T10:00:15.000Z  only, peak az_rate 0.100, el_rate 0.000

    pass routine: 0.000 s of 10.000 s covered
      uncovered  2027-01-07T10:00:00.000Z to 2027-01-07T10:00:10.000Z  only: busy

    """
  expect_schedule(plan, stdout)
}

test "a pass fits around one that's listed earlier" with scenarios {
  plan = opening(["only"]) + """
    pass urgent
    2027-01-07T10:00:40Z 350 30
    2027-01-07T10:00:50Z 350 31
    2027-01-07T10:01:00Z 350 32
    pass routine
    2027-01-07T10:00:00Z 20 30
    2027-01-07T10:00:10Z 20 31
    2027-01-07T10:00:20Z 20 32
    2027-01-07T10:00:30Z 20 33
    2027-01-07T10:00:40Z 20 34
    2027-01-07T10:00:50Z 20 35
    2027-01-07T10:01:00Z 20 36
    2027-01-07T10:01:10Z 20 37
    2027-01-07T10:01:20Z 20 38
    2027-01-07T10:01:30Z 20 39
    2027-01-07T10:01:40Z 20 40
    """
  stdout = """
    pass urgent: 20.000 s of 20.000 s covered
      segment    2027-01-07T10:00:40.000Z to 2027-01-07T10:01:00.000Z  only, peak az_rate 0.000, el_rate 0.100

    pass routine: 60.000 s of 100.000 s covered
      segment    2027-01-07T10:00:00.000Z to 2027-01-07T10:00:30.000Z  only, peak az_rate 0.000, el_rate 0.100
      uncovered  2027-01-07T10:00:30.000Z to 2027-01-07T10:01:10.000Z  only: busy
      segment    2027-01-07T10:01:10.000Z to 2027-01-07T10:01:40.000Z  only, peak az_rate 0.000, el_rate 0.100

    """
  expect_schedule(plan, stdout)
}

test "looks may be exactly 30 minutes apart, and passes any time apart" with scenarios {
  passes = """
    pass geo
    2027-01-09T19:00:00Z 170 34
    2027-01-09T19:30:00Z 170.1 34.5
    2027-01-09T20:00:00Z 170.2 35
    pass later
    2027-01-10T12:00:00Z 90 20
    2027-01-10T12:00:10Z 91 21
    """
  stdout = """
    pass geo: 3600.000 s of 3600.000 s covered
      segment    2027-01-09T19:00:00.000Z to 2027-01-09T20:00:00.000Z  a, peak az_rate 0.001, el_rate 0.001

    pass later: 10.000 s of 10.000 s covered
      segment    2027-01-10T12:00:00.000Z to 2027-01-10T12:00:10.000Z  a, peak az_rate 0.100, el_rate 0.100

    """
  expect_schedule(opening(["a"]) + passes, stdout)
}

test "the earliest and latest times and the largest limits are scheduled" with scenarios {
  plan = """
    origin lat=90 lon=0 height=-1e15
    margin 9223372036854775.807
    station only lat=90 lon=0 height=-1e15 az_rate=9223372036854775.807 el_rate=0 mask=-90
    pass first
    0000-01-01T00:00:00Z 0 0
    0000-01-01T00:00:00.001Z 0.5 0
    0000-01-01T00:30:00.001Z 0 0
    pass last
    9999-12-31T23:29:59.999Z 0.5 0
    9999-12-31T23:59:59.999Z 0 0
    """
  stdout = """
    pass first: 1800.001 s of 1800.001 s covered
      segment    0000-01-01T00:00:00.000Z to 0000-01-01T00:30:00.001Z  only, peak az_rate 500.000, el_rate 0.000

    pass last: 1800.000 s of 1800.000 s covered
      segment    9999-12-31T23:29:59.999Z to 9999-12-31T23:59:59.999Z  only, peak az_rate 0.001, el_rate 0.000

    """
  expect_schedule(plan, stdout)
}
