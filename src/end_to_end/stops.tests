// Mounts with end stops, and the wraps that they take.
import server/scenarios { run_command }
import ../main { expect_schedule, may_point_off, opening, with_plan }

pub const one_turn = opening(["field az_rate=11 az_min=0 az_max=360"]) + """
  pass north
  2027-01-07T10:00:00Z 335 20
  2027-01-07T10:00:10Z 340 24
  2027-01-07T10:00:20Z 345 27
  2027-01-07T10:00:30Z 350 29
  2027-01-07T10:00:40Z 355 30
  2027-01-07T10:00:50Z 5 30
  2027-01-07T10:01:00Z 15 29
  2027-01-07T10:01:10Z 25 27
  2027-01-07T10:01:20Z 35 24
  2027-01-07T10:01:30Z 45 20
  """

test "a mount that meets a stop unwinds, and takes the pass up again" with scenarios {
  stdout = """
    pass north: 60.000 s of 90.000 s covered
      segment    2027-01-07T10:00:00.000Z to 2027-01-07T10:00:40.000Z  field, peak az_rate 0.500, el_rate 0.400, azimuth 335.000 to 355.000
      uncovered  2027-01-07T10:00:40.000Z to 2027-01-07T10:01:10.000Z  field: az_stop, slew or margin
      segment    2027-01-07T10:01:10.000Z to 2027-01-07T10:01:30.000Z  field, peak az_rate 1.000, el_rate 0.400, azimuth 25.000 to 45.000

    """
  expect_schedule(one_turn, stdout)
}

test "track prints the same with or without stops" with scenarios {
  with_plan(one_turn, () => {
    free = run_command("track -", input: one_turn.replace("az_min=0 az_max=360", ""))
    expect free.exit_code == 0 and run_command("track plan") == free
  })
}

test "stops are in the mount's own frame, and a station without them turns freely" with scenarios {
  plan = opening(["field az_min=0 az_max=360", "roof yaw=180 az_min=0 az_max=360", "hill"]) + """
    pass north
    2027-01-07T10:00:00Z 340 30
    2027-01-07T10:00:10Z 355 30
    2027-01-07T10:00:20Z 10 30
    2027-01-07T10:00:30Z 25 30
    pass second
    2027-01-07T10:00:00Z 20 30
    2027-01-07T10:00:10Z 10 30
    2027-01-07T10:00:20Z 0 30
    2027-01-07T10:00:30Z 350 30
    pass edge
    2027-01-07T11:00:00Z 340 30
    2027-01-07T11:00:10Z 350 30
    2027-01-07T11:00:20Z 0 30
    """
  stdout = """
    pass north: 30.000 s of 30.000 s covered
      segment    2027-01-07T10:00:00.000Z to 2027-01-07T10:00:30.000Z  roof, peak az_rate 1.500, el_rate 0.000, azimuth 160.000 to 205.000

    pass second: 30.000 s of 30.000 s covered
      segment    2027-01-07T10:00:00.000Z to 2027-01-07T10:00:30.000Z  hill, peak az_rate 1.000, el_rate 0.000

    pass edge: 20.000 s of 20.000 s covered
      segment    2027-01-07T11:00:00.000Z to 2027-01-07T11:00:20.000Z  field, peak az_rate 1.000, el_rate 0.000, azimuth 340.000 to 360.000

    """
  expect_schedule(plan, stdout)
}

test "a mount hands off at a stop, and the next one's position is from its overlap" with scenarios {
  plan = opening(["field az_min=0 az_max=360", "roof az_min=-20 az_max=200"]) + """
    pass north
    2027-01-07T10:00:00Z 315 30
    2027-01-07T10:00:10Z 325 30
    2027-01-07T10:00:20Z 335 30
    2027-01-07T10:00:30Z 345 30
    2027-01-07T10:00:40Z 355 30
    2027-01-07T10:00:50Z 5 30
    2027-01-07T10:01:00Z 15 30
    2027-01-07T10:01:10Z 25 30
    """
  stdout = """
    pass north: 70.000 s of 70.000 s covered
      segment    2027-01-07T10:00:00.000Z to 2027-01-07T10:00:40.000Z  field, peak az_rate 1.000, el_rate 0.000, azimuth 315.000 to 355.000
      handoff    2027-01-07T10:00:40.000Z  field to roof, both tracking from 2027-01-07T10:00:30.000Z
      segment    2027-01-07T10:00:40.000Z to 2027-01-07T10:01:10.000Z  roof, peak az_rate 1.000, el_rate 0.000, azimuth -15.000 to 25.000

    """
  expect_schedule(plan, stdout)
}

test "a mount is busy while it unwinds from another pass" with scenarios {
  plan = opening(["field az_rate=6 az_min=0 az_max=360"]) + """
    pass first
    2027-01-07T10:00:00Z 330 30
    2027-01-07T10:00:10Z 340 30
    2027-01-07T10:00:20Z 350 30
    pass second
    2027-01-07T10:00:40Z 10 30
    2027-01-07T10:00:50Z 20 30
    2027-01-07T10:01:00Z 30 30
    2027-01-07T10:01:10Z 40 30
    2027-01-07T10:01:20Z 50 30
    2027-01-07T10:01:30Z 60 30
    2027-01-07T10:01:40Z 70 30
    """
  stdout = """
    pass first: 20.000 s of 20.000 s covered
      segment    2027-01-07T10:00:00.000Z to 2027-01-07T10:00:20.000Z  field, peak az_rate 1.000, el_rate 0.000, azimuth 330.000 to 350.000

    pass second: 20.000 s of 60.000 s covered
      uncovered  2027-01-07T10:00:40.000Z to 2027-01-07T10:01:20.000Z  field: busy
      segment    2027-01-07T10:01:20.000Z to 2027-01-07T10:01:40.000Z  field, peak az_rate 1.000, el_rate 0.000, azimuth 50.000 to 70.000

    """
  expect_schedule(plan, stdout)
}

test "a mount with under a turn of travel follows from stop to stop" with scenarios {
  plan = opening(["wall mask=10 az_min=90.5 az_max=270"]) + """
    pass south
    2027-01-07T10:00:00Z 70 5
    2027-01-07T10:00:30Z 80 12
    2027-01-07T10:01:00Z 90.5 20
    2027-01-07T10:01:30Z 150 40
    2027-01-07T10:02:00Z 210 40
    2027-01-07T10:02:30Z 270 20
    2027-01-07T10:03:00Z 280 12
    2027-01-07T10:03:30Z 290 5
    """
  stdout = """
    pass south: 90.000 s of 210.000 s covered
      uncovered  2027-01-07T10:00:00.000Z to 2027-01-07T10:01:00.000Z  wall: mask, az_stop
      segment    2027-01-07T10:01:00.000Z to 2027-01-07T10:02:30.000Z  wall, peak az_rate 2.000, el_rate 0.667, azimuth 90.500 to 270.000
      uncovered  2027-01-07T10:02:30.000Z to 2027-01-07T10:03:30.000Z  wall: az_stop, mask

    """

  // These looks are 60 degrees apart.
  stderr = may_point_off("south", "10:02:00.000", "wall", "12.6")
  expect_schedule(plan, stdout, stderr)
}

test "a pass takes the wrap nearest the middle of the stops, of those that fit" with scenarios {
  plan = opening(["field az_min=-270 az_max=270"]) + """
    pass north
    2027-01-07T10:00:00Z 340 30
    2027-01-07T10:00:10Z 355 30
    2027-01-07T10:00:20Z 10 30
    2027-01-07T10:00:30Z 25 30
    pass southwest
    2027-01-07T11:00:00Z 200 30
    2027-01-07T11:00:10Z 215 30
    2027-01-07T11:00:20Z 230 30
    pass south
    2027-01-07T12:00:00Z 180 30
    2027-01-07T12:00:10Z 170 30
    2027-01-07T12:00:20Z 160 30
    pass long
    2027-01-07T13:00:00Z 240 30
    2027-01-07T13:00:10Z 255 30
    2027-01-07T13:00:20Z 270 30
    2027-01-07T13:00:30Z 285 30
    """
  stdout = """
    pass north: 30.000 s of 30.000 s covered
      segment    2027-01-07T10:00:00.000Z to 2027-01-07T10:00:30.000Z  field, peak az_rate 1.500, el_rate 0.000, azimuth -20.000 to 25.000

    pass southwest: 20.000 s of 20.000 s covered
      segment    2027-01-07T11:00:00.000Z to 2027-01-07T11:00:20.000Z  field, peak az_rate 1.500, el_rate 0.000, azimuth -160.000 to -130.000

    pass south: 20.000 s of 20.000 s covered
      segment    2027-01-07T12:00:00.000Z to 2027-01-07T12:00:20.000Z  field, peak az_rate 1.000, el_rate 0.000, azimuth -180.000 to -200.000

    pass long: 30.000 s of 30.000 s covered
      segment    2027-01-07T13:00:00.000Z to 2027-01-07T13:00:30.000Z  field, peak az_rate 1.500, el_rate 0.000, azimuth -120.000 to -75.000

    """
  expect_schedule(plan, stdout)
}

test "a pass that's listed later takes a wrap that suits the earlier ones" with scenarios {
  plan = opening(["field az_min=-270 az_max=270"]) + """
    pass main
    2027-01-07T10:01:40Z 200 30
    2027-01-07T10:01:50Z 215 30
    2027-01-07T10:02:00Z 230 30
    pass after
    2027-01-07T10:02:20Z 240 30
    2027-01-07T10:02:30Z 230 30
    2027-01-07T10:02:40Z 220 30
    pass before
    2027-01-07T10:00:40Z 150 30
    2027-01-07T10:00:50Z 160 30
    2027-01-07T10:01:00Z 170 30
    """
  stdout = """
    pass main: 20.000 s of 20.000 s covered
      segment    2027-01-07T10:01:40.000Z to 2027-01-07T10:02:00.000Z  field, peak az_rate 1.500, el_rate 0.000, azimuth -160.000 to -130.000

    pass after: 20.000 s of 20.000 s covered
      segment    2027-01-07T10:02:20.000Z to 2027-01-07T10:02:40.000Z  field, peak az_rate 1.000, el_rate 0.000, azimuth -120.000 to -140.000

    pass before: 20.000 s of 20.000 s covered
      segment    2027-01-07T10:00:40.000Z to 2027-01-07T10:01:00.000Z  field, peak az_rate 1.000, el_rate 0.000, azimuth -210.000 to -190.000

    """
  expect_schedule(plan, stdout)
}
