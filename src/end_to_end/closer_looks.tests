// The warning that a pass needs closer looks.
import random
import server/scenarios { CommandResult, run_command }
import ../main {
  expect_schedule, has_only_two, may_point_off, needs_closer_looks, opening, with_plan,
}

test "looks that are far enough apart to hide a keyhole get a warning" with scenarios {
  plan = opening(["only el_rate=3"], margin: 1) + """
    pass sparse
    2027-01-07T10:00:00Z 180 30
    2027-01-07T10:01:00Z 180 65
    2027-01-07T10:02:00Z 0 65
    """
  with_plan(plan, () => {
    ran = run_command("schedule plan")
    expect ran.exit_code == 0 and ran.stdout.starts_with("pass sparse: 120.000 s of 120.000 s")
    expect ran.stderr == may_point_off("sparse", "10:01:00.000", "only", "25.1")
  })
}

test "the estimate of how far an antenna strays covers the overlap before a station takes over"
    with scenarios {
  // The level mount's only wide swing is while the other one still carries the pass.
  plan = opening(["south pitch=80 el_rate=3 mask=-20", "level el_rate=3 mask=25"], margin: 60) + """
    pass sparse
    2027-01-07T10:00:00Z 180 20
    2027-01-07T10:01:00Z 180 65
    2027-01-07T10:02:00Z 0 65
    2027-01-07T10:03:00Z 0 30
    """
  stdout = """
    pass sparse: 180.000 s of 180.000 s covered
      segment    2027-01-07T10:00:00.000Z to 2027-01-07T10:02:00.000Z  south, peak az_rate 0.000, el_rate 0.834
      handoff    2027-01-07T10:02:00.000Z  south to level, both tracking from 2027-01-07T10:01:00.000Z
      segment    2027-01-07T10:02:00.000Z to 2027-01-07T10:03:00.000Z  level, peak az_rate 0.000, el_rate 0.584

    """
  stderr = may_point_off("sparse", "10:01:00.000", "level", "25.4")
  expect_schedule(plan, stdout, stderr)
}

test "a satellite that speeds up between two looks gets a warning" with scenarios {
  // This orbit is 37 degrees up at 10:01, when a mount that turns evenly has reached 50.
  plan = opening(["only az_rate=0.5 el_rate=3"], margin: 1) + """
    pass sparse
    2027-01-07T10:00:00Z 179.634 19.768
    2027-01-07T10:02:00Z 175.309 79.706
    2027-01-07T10:04:00Z 0.436 24.592
    """
  with_plan(plan, () => {
    expect run_command("schedule plan").stderr
      .starts_with(needs_closer_looks("sparse") + "after 2027-01-07T10:00:00")
  })
}

test "the warning about closer looks estimates how far off the antenna points" with scenarios {
  plan = opening(["only"]) + """
    pass sparse
    2027-01-07T10:00:00Z 180 85
    2027-01-07T10:01:00Z 0 85
    """
  stdout = """
    pass sparse: 60.000 s of 60.000 s covered
      segment    2027-01-07T10:00:00.000Z to 2027-01-07T10:01:00.000Z  only, peak az_rate 3.000, el_rate 0.000

    """
  expect_schedule(plan, stdout, may_point_off("sparse", "10:00:00.000", "only", "5.0"))
}

test "an antenna may stray by up to a degree with no warning" with scenarios {
  // Across the zenith, a level mount strays by as much as the two looks are below it.
  plan = opening(["only el_rate=3"], margin: 1) + """
    pass high
    2027-01-07T10:00:00Z 180 ELEVATION
    2027-01-07T10:01:00Z 0 ELEVATION
    """
  with_plan("", () => {
    expect run_command("schedule -", input: plan.replace("ELEVATION", "89.001")).stderr == ""
    expect run_command("schedule -", input: plan.replace("ELEVATION", "88.999")).stderr
      == may_point_off("high", "10:00:00.000", "only", "1.0")
  })
}

test "a pass of two looks that are far apart gets a warning" with scenarios {
  passes = """
    pass two
    2027-01-07T10:00:00Z 152.281 1.110
    2027-01-07T10:04:00Z 153.626 52.594
    """
  stdout = """
    pass two: 240.000 s of 240.000 s covered
      segment    2027-01-07T10:00:00.000Z to 2027-01-07T10:04:00.000Z  a, peak az_rate 0.006, el_rate 0.215

    """
  with_plan(opening(["a mask=0"]) + passes, () => {
    expect run_command("schedule plan") == CommandResult { stdout, stderr: has_only_two("two") }
    expect run_command("track plan").stderr == ""
  })
}

// Expects a pass named p, with these looks a minute apart, to get just this warning.
fn expect_warning(looks: [Str], stderr: Str) {
  var plan = opening(["a"]) + "pass p\n"
  for minute, look in looks { plan.add("2027-01-07T10:0{minute}:00Z {look}\n") }
  with_plan(plan, () => {
    ran = run_command("schedule plan")
    expect ran.exit_code == 0
    expect ran.stderr == stderr
  })
}

test "two looks are too far apart at over 10 degrees, to the nearest millidegree" with scenarios {
  (last, stderr) = each(("90 30.0004", ""), ("90 30.0005", has_only_two("p")))
  expect_warning(["90 20", last], stderr)
}

test "three looks may be over 10 degrees apart" with scenarios {
  expect_warning(["90 20", "90 31", "90 42"], "")
}

test "two looks that are far apart get no warning if they get no segment" with scenarios {
  expect_warning(["90 4", "90 40"], "")
}

test "two looks that would take an antenna off the satellite get just the estimate" with scenarios {
  expect_warning(["180 70", "0 70"], may_point_off("p", "10:00:00.000", "a", "20.0"))
}

// This is the law of haversines, which the program's geometry doesn't use.
fn degrees_apart(from: (F64, F64), to: (F64, F64)) -> F64 {
  across = ((to.0 - from.0).to_radians() / 2).sin().powi(2)
  up = ((to.1 - from.1).to_radians() / 2).sin().powi(2)
  2 * (up + from.1.to_radians().cos() * to.1.to_radians().cos() * across).sqrt().asin().to_degrees()
}

test "two looks that get a segment are warned of once, if they're over 10 degrees apart" (seed: u32)
    with scenarios {
  var rng = random.new(seed)
  from = (rng.float() * 300, rng.float() * 60)
  to = (from.0 + rng.float() * each(10.0, 60.0), from.1 + rng.float() * 15)

  // A station 1,000 km below the origin sees the looks closer together than they're given.
  plan = opening(["a height={rng.below(2) * -1_000_000} mask=10"]) + """
    pass two
    2027-01-07T10:00:00Z {from.0} {from.1} 500
    2027-01-07T10:04:00Z {to.0} {to.1} 500
    """
  with_plan(plan, () => {
    ran = run_command("schedule plan")
    strays = ran.stderr.starts_with(needs_closer_looks("two") + "after ")
    if strays {
      expect ran.stderr.lines().size == 1
    } else if ran.stdout.contains("  segment") and degrees_apart(from, to) >= 10.0005 {
      expect ran.stderr == has_only_two("two")
    } else {
      expect ran.stderr == ""
    }
  })
}
