// These tests run the real main on a simulated machine.
import random
import model/plan { Location }
import server/scenarios { CommandResult, run_command, start_command }

const across_north = """
  origin lat=48 lon=11
  margin 1
  station level  lat=48 lon=11 az_rate=3 el_rate=3 mask=5
  station tilted lat=48 lon=11 pitch=15 az_rate=3 el_rate=3 mask=5
  pass north
  2027-01-07T10:00:00Z 358 30
  2027-01-07T10:00:01Z 0 31
  2027-01-07T10:00:04Z 2 30
  """

fn with_plan(plan: Str, scene: fn()) {
  scenarios.run(main, autostart: false, files: [("plan", plan)], scene)
}

test "track lists each mount's angles and rates" with scenarios {
  stdout = """
    pass north, station level
    time                      azimuth  unwrapped  elevation  horizon  az_rate  el_rate
    2027-01-07T10:00:00.000Z  358.000    358.000     30.000   30.000
    2027-01-07T10:00:01.000Z    0.000    360.000     31.000   31.000    2.000    1.000
    2027-01-07T10:00:04.000Z    2.000    362.000     30.000   30.000    0.667    0.334

    pass north, station tilted
    time                      azimuth  unwrapped  elevation  horizon  az_rate  el_rate
    2027-01-07T10:00:00.000Z  358.207    358.207     15.008   30.000
    2027-01-07T10:00:01.000Z    0.000    360.000     16.000   31.000    1.793    0.992
    2027-01-07T10:00:04.000Z    1.793    361.793     15.008   30.000    0.598    0.331

    """
  with_plan(across_north, () => {
    expect run_command("track plan") == CommandResult { stdout }
    expect run_command("track -", input: across_north) == CommandResult { stdout }
  })
}

test "track lists every pass, as it's seen from where the station is" with scenarios {
  // The station is two degrees north, so its horizon leans that far from the origin's.
  plan = """
    origin lat=48 lon=11
    margin 1
    station far lat=50 lon=11 az_rate=3 el_rate=3 mask=5
    pass north
    2027-01-07T10:00:00Z 0 30
    2027-01-07T10:00:01Z 0 31
    pass south
    2027-01-07T11:00:00Z 180 30
    2027-01-07T11:00:01Z 180 28
    """
  stdout = """
    pass north, station far
    time                      azimuth  unwrapped  elevation  horizon  az_rate  el_rate
    2027-01-07T10:00:00.000Z    0.000      0.000     32.000   32.000
    2027-01-07T10:00:01.000Z    0.000      0.000     33.000   33.000    0.000    1.000

    pass south, station far
    time                      azimuth  unwrapped  elevation  horizon  az_rate  el_rate
    2027-01-07T11:00:00.000Z  180.000    180.000     28.000   28.000
    2027-01-07T11:00:01.000Z  180.000    180.000     26.000   26.000    0.000    2.000

    """
  stderr = needs_ranges("north", "far", 222_408) + needs_ranges("south", "far", 222_408)
  with_plan(plan, () => {
    expect run_command("track plan") == CommandResult { stdout, stderr }
  })
}

// It rises in the south and goes straight overhead, where the level mount would have to turn half
// a circle in one step. The tilted mount has a higher mask.
const overhead = """
  origin lat=48 lon=11
  margin 15
  station level  lat=48 lon=11 az_rate=3 el_rate=3 mask=5
  station tilted lat=48 lon=11 roll=20 az_rate=3 el_rate=3 mask=25
  pass overhead
  2027-01-07T10:00:00.000Z 180 0
  2027-01-07T10:00:20.001Z 180 10
  2027-01-07T10:00:40.000Z 180 30
  2027-01-07T10:01:00.000Z 180 50
  2027-01-07T10:01:20.000Z 180 70
  2027-01-07T10:01:40.000Z 0 90
  2027-01-07T10:02:00.000Z 0 70
  2027-01-07T10:02:20.000Z 0 50
  2027-01-07T10:02:40.000Z 0 30
  2027-01-07T10:03:00.000Z 0 10
  """

// Those looks are 20 degrees apart, which is too few for the turn that the tilted mount makes.
const overhead_warning = "keyhole: warning: pass overhead needs closer looks: after 2027-01-07T10:01:40.000Z, tilted may point 2.4 degrees off\n"

test "a tilted mount carries an overhead pass through the keyhole" with scenarios {
  stdout = """
    pass overhead: 159.999 s of 180.000 s covered
      uncovered  2027-01-07T10:00:00.000Z to 2027-01-07T10:00:20.001Z  level: mask; tilted: mask
      segment    2027-01-07T10:00:20.001Z to 2027-01-07T10:01:00.000Z  level, peak az_rate 0.000, el_rate 1.001
      handoff    2027-01-07T10:01:00.000Z  level to tilted, both tracking from 2027-01-07T10:00:40.000Z
      segment    2027-01-07T10:01:00.000Z to 2027-01-07T10:02:20.000Z  tilted, peak az_rate 2.340, el_rate 0.799
      handoff    2027-01-07T10:02:20.000Z  tilted to level, both tracking from 2027-01-07T10:02:00.000Z
      segment    2027-01-07T10:02:20.000Z to 2027-01-07T10:03:00.000Z  level, peak az_rate 0.000, el_rate 1.000

    """
  with_plan(overhead, () => {
    expect run_command("schedule plan") == CommandResult { stdout, stderr: overhead_warning }
  })
}

test "a level mount alone loses the keyhole, and the time that it takes to slew" with scenarios {
  stdout = """
    pass overhead: 99.999 s of 180.000 s covered
      uncovered  2027-01-07T10:00:00.000Z to 2027-01-07T10:00:20.001Z  level: mask
      segment    2027-01-07T10:00:20.001Z to 2027-01-07T10:01:40.000Z  level, peak az_rate 0.000, el_rate 1.001
      uncovered  2027-01-07T10:01:40.000Z to 2027-01-07T10:02:40.000Z  level: az_rate, slew or margin
      segment    2027-01-07T10:02:40.000Z to 2027-01-07T10:03:00.000Z  level, peak az_rate 0.000, el_rate 1.000

    """

  // The satellite doubles its pace at the second look.
  stderr = "keyhole: warning: pass overhead needs closer looks: "
    + "after 2027-01-07T10:00:20.001Z, level may point 1.8 degrees off\n"
  with_plan(overhead.replace("station tilted", "#"), () => {
    expect run_command("schedule plan") == CommandResult { stdout, stderr }
  })
}

test "with no room for the margin, one station carries what it can" with scenarios {
  stdout = """
    pass overhead: 120.000 s of 180.000 s covered
      uncovered  2027-01-07T10:00:00.000Z to 2027-01-07T10:00:40.000Z  level: mask, slew or margin; tilted: mask
      segment    2027-01-07T10:00:40.000Z to 2027-01-07T10:02:40.000Z  tilted, peak az_rate 2.340, el_rate 0.901
      uncovered  2027-01-07T10:02:40.000Z to 2027-01-07T10:03:00.000Z  level: slew or margin; tilted: mask

    """
  with_plan(overhead.replace("margin 15", "margin 81"), () => {
    expect run_command("schedule plan") == CommandResult { stdout, stderr: overhead_warning }
  })
}

test "a slow station is saved for the part that only it can see" with scenarios {
  // Only `high` can cross the zenith, and only `slow` can see the end. Turning around would take
  // `slow` three minutes, so it has to leave the start to `spare`, and wait on the far side.
  plan = """
    origin lat=48 lon=11
    margin 20
    station slow  lat=48 lon=11 az_rate=1 el_rate=3 mask=5
    station spare lat=48 lon=11 az_rate=1 el_rate=3 mask=20
    station high  lat=48 lon=11 roll=20 az_rate=3 el_rate=3 mask=40
    pass overhead
    2027-01-07T10:00:00Z 180 25
    2027-01-07T10:00:20Z 180 45
    2027-01-07T10:00:40Z 180 55
    2027-01-07T10:01:00Z 180 75
    2027-01-07T10:01:20Z 0 85
    2027-01-07T10:01:40Z 0 65
    2027-01-07T10:02:00Z 0 45
    2027-01-07T10:02:20Z 0 15
    """
  stdout = """
    pass overhead: 140.000 s of 140.000 s covered
      segment    2027-01-07T10:00:00.000Z to 2027-01-07T10:00:40.000Z  spare, peak az_rate 0.000, el_rate 1.000
      handoff    2027-01-07T10:00:40.000Z  spare to high, both tracking from 2027-01-07T10:00:20.000Z
      segment    2027-01-07T10:00:40.000Z to 2027-01-07T10:01:40.000Z  high, peak az_rate 2.622, el_rate 0.743
      handoff    2027-01-07T10:01:40.000Z  high to slow, both tracking from 2027-01-07T10:01:20.000Z
      segment    2027-01-07T10:01:40.000Z to 2027-01-07T10:02:20.000Z  slow, peak az_rate 0.000, el_rate 1.500

    """
  with_plan(plan, () => { expect run_command("schedule plan").stdout == stdout })
}

test "the margin counts to the millisecond" with scenarios {
  (margin, handoff) = each(("20", "10:02:20"), ("20.001", "10:02:40"))
  with_plan(overhead.replace("margin 15", "margin {margin}"), () => {
    expect run_command("schedule plan").stdout
      .contains("{handoff}.000Z  tilted to level, both tracking from 2027-01-07T10:02:00.000Z")
  })
}

test "the earliest and latest times and the largest limits are scheduled" with scenarios {
  plan = """
    origin lat=90 lon=0 height=-1e15
    margin 9223372036854775.807
    station only lat=90 lon=0 height=-1e15 az_rate=9223372036854775.807 el_rate=0 mask=-90
    pass first
    0000-01-01T00:00:00Z 0 0
    0000-01-01T00:00:00.001Z 0.5 0
    0000-01-01T00:30:00.001Z 0 0
    pass last
    9999-12-31T23:29:59.999Z 0.5 0
    9999-12-31T23:59:59.999Z 0 0
    """
  stdout = """
    pass first: 1800.001 s of 1800.001 s covered
      segment    0000-01-01T00:00:00.000Z to 0000-01-01T00:30:00.001Z  only, peak az_rate 500.000, el_rate 0.000

    pass last: 1800.000 s of 1800.000 s covered
      segment    9999-12-31T23:29:59.999Z to 9999-12-31T23:59:59.999Z  only, peak az_rate 0.001, el_rate 0.000

    """
  with_plan(plan, () => {
    expect run_command("schedule plan") == CommandResult { stdout }
  })
}

test "the pass that's listed first gets a station that two passes want" with scenarios {
  plan = """
    origin lat=48 lon=11
    margin 1
    station only lat=48 lon=11 az_rate=3 el_rate=3 mask=5
    pass urgent
    2027-01-07T10:00:05Z 90 30
    2027-01-07T10:00:15Z 91 30
    pass routine
    2027-01-07T10:00:00Z 270 30
    2027-01-07T10:00:10Z 271 30
    """
  stdout = """
    pass urgent: 10.000 s of 10.000 s covered
      segment    2027-01-07T10:00:05.000Z to 2027-01-07T10:00:15.000Z  only, peak az_rate 0.100, el_rate 0.000

    pass routine: 0.000 s of 10.000 s covered
      uncovered  2027-01-07T10:00:00.000Z to 2027-01-07T10:00:10.000Z  only: busy

    """
  with_plan(plan, () => {
    expect run_command("schedule plan") == CommandResult { stdout }
  })
}

test "looks that are far enough apart to hide a keyhole get a warning" with scenarios {
  plan = """
    origin lat=48 lon=11
    margin 1
    station only lat=48 lon=11 az_rate=3 el_rate=3 mask=5
    pass sparse
    2027-01-07T10:00:00Z 180 30
    2027-01-07T10:01:00Z 180 65
    2027-01-07T10:02:00Z 0 65
    """
  with_plan(plan, () => {
    ran = run_command("schedule plan")
    expect ran.exit_code == 0 and ran.stdout.starts_with("pass sparse: 120.000 s of 120.000 s")
    expect ran.stderr
      == "keyhole: warning: pass sparse needs closer looks: "
        + "after 2027-01-07T10:01:00.000Z, only may point 25.1 degrees off\n"
  })
}

test "the warning covers the overlap before a station takes over" with scenarios {
  // The level mount's only wide swing is while the other one still carries the pass.
  plan = """
    origin lat=48 lon=11
    margin 60
    station south lat=48 lon=11 pitch=80 az_rate=3 el_rate=3 mask=-20
    station level lat=48 lon=11 az_rate=3 el_rate=3 mask=25
    pass sparse
    2027-01-07T10:00:00Z 180 20
    2027-01-07T10:01:00Z 180 65
    2027-01-07T10:02:00Z 0 65
    2027-01-07T10:03:00Z 0 30
    """
  stdout = """
    pass sparse: 180.000 s of 180.000 s covered
      segment    2027-01-07T10:00:00.000Z to 2027-01-07T10:02:00.000Z  south, peak az_rate 0.000, el_rate 0.834
      handoff    2027-01-07T10:02:00.000Z  south to level, both tracking from 2027-01-07T10:01:00.000Z
      segment    2027-01-07T10:02:00.000Z to 2027-01-07T10:03:00.000Z  level, peak az_rate 0.000, el_rate 0.584

    """
  stderr = "keyhole: warning: pass sparse needs closer looks: "
    + "after 2027-01-07T10:01:00.000Z, level may point 25.4 degrees off\n"
  with_plan(plan, () => {
    expect run_command("schedule plan") == CommandResult { stdout, stderr }
  })
}

test "a satellite that speeds up between two looks gets a warning" with scenarios {
  // This orbit is 37 degrees up at 10:01, when a mount that turns evenly has reached 50.
  plan = """
    origin lat=48 lon=11
    margin 1
    station only lat=48 lon=11 az_rate=0.5 el_rate=3 mask=5
    pass sparse
    2027-01-07T10:00:00Z 179.634 19.768
    2027-01-07T10:02:00Z 175.309 79.706
    2027-01-07T10:04:00Z 0.436 24.592
    """
  with_plan(plan, () => {
    expect run_command("schedule plan").stderr
      .starts_with("keyhole: warning: pass sparse needs closer looks: after 2027-01-07T10:00:00")
  })
}

test "the warning starts at one degree" with scenarios {
  // Across the zenith, a level mount strays by as much as the two looks are below it.
  plan = """
    origin lat=48 lon=11
    margin 1
    station only lat=48 lon=11 az_rate=3 el_rate=3 mask=5
    pass high
    2027-01-07T10:00:00Z 180 ELEVATION
    2027-01-07T10:01:00Z 0 ELEVATION
    """
  with_plan("", () => {
    expect run_command("schedule -", input: plan.replace("ELEVATION", "89.001")).stderr == ""
    expect run_command("schedule -", input: plan.replace("ELEVATION", "88.999")).stderr
      == "keyhole: warning: pass high needs closer looks: "
        + "after 2027-01-07T10:00:00.000Z, only may point 1.0 degrees off\n"
  })
}

test "an uncovered interval names the limit that stops each station" with scenarios {
  plan = """
    origin lat=48 lon=11
    margin 1
    station stiff_az lat=48 lon=11 az_rate=1.999 el_rate=3 mask=5
    station stiff_el lat=48 lon=11 az_rate=2 el_rate=2.999 mask=5
    station walled   lat=48 lon=11 az_rate=2 el_rate=3 mask=30.001
    pass fast
    2027-01-07T10:00:00Z 90 30
    2027-01-07T10:00:01Z 92 33
    """
  stdout = """
    pass fast: 0.000 s of 1.000 s covered
      uncovered  2027-01-07T10:00:00.000Z to 2027-01-07T10:00:01.000Z  stiff_az: az_rate; stiff_el: el_rate; walled: mask

    """
  with_plan(plan, () => {
    expect run_command("schedule plan") == CommandResult { stdout }
  })
}

// The satellite is 500 km up, so it's nearly overhead at the origin and not quite at the station.
const off_origin = """
  origin lat=48 lon=11
  margin 1
  station east lat=48 lon=11.134 az_rate=3 el_rate=2 mask=5
  pass over
  2027-01-07T10:00:00Z 180 86.5
  2027-01-07T10:00:01Z 180 87.4
  2027-01-07T10:00:02Z 180 88.3
  2027-01-07T10:00:03Z 180 89.1
  """

fn needs_ranges(pass: Str, station: Str, meters: Int) -> Text {
  "keyhole: warning: pass {pass} needs ranges: {station} is {meters} m from the origin\n"
}

test "a pass without ranges gets a warning if a station is away from the origin" with scenarios {
  schedule = """
    pass over: 3.000 s of 3.000 s covered
      segment    2027-01-07T10:00:00.000Z to 2027-01-07T10:00:03.000Z  east, peak az_rate 2.670, el_rate 0.900

    """
  track = """
    pass over, station east
    time                      azimuth  unwrapped  elevation  horizon  az_rate  el_rate
    2027-01-07T10:00:00.000Z  181.565    181.565     86.499   86.499
    2027-01-07T10:00:01.000Z  182.073    182.073     87.398   87.398    0.508    0.899
    2027-01-07T10:00:02.000Z  183.118    183.118     88.298   88.298    1.045    0.900
    2027-01-07T10:00:03.000Z  185.788    185.788     89.095   89.095    2.670    0.797

    """
  stderr = needs_ranges("over", "east", 10_000)
  with_plan(off_origin, () => {
    expect run_command("schedule plan") == CommandResult { stdout: schedule, stderr }
    expect run_command("track plan") == CommandResult { stdout: track, stderr }
  })
}

test "with its ranges, that pass is too fast for the mount, and gets no warning" with scenarios {
  plan = off_origin
    .replace("86.5", "86.5 500.9")
    .replace("87.4", "87.4 500.5")
    .replace("88.3", "88.3 500.2")
    .replace("89.1", "89.1 500.1")
  stdout = """
    pass over: 0.000 s of 3.000 s covered
      uncovered  2027-01-07T10:00:00.000Z to 2027-01-07T10:00:03.000Z  east: az_rate

    """
  with_plan(plan, () => {
    expect run_command("schedule plan") == CommandResult { stdout }
  })
}

const low_pass = """
  pass low
  2027-01-07T10:00:00Z 100 40
  2027-01-07T10:00:01Z 101 40
  2027-01-07T10:00:02Z 102 40
  """

// Returns a plan of that pass, with stations straight above the origin at these heights.
fn masts(heights: [(Str, Str)]) -> Text {
  stations = heights.map(((name, height)) => {
    "station {name} lat=48 lon=11 height={height} az_rate=3 el_rate=2 mask=5\n"
  })

  "origin lat=48 lon=11\nmargin 1\n{stations.join("")}{low_pass}"
}

fn low_schedule(station: Str) -> Text {
  """
    pass low: 2.000 s of 2.000 s covered
      segment    2027-01-07T10:00:00.000Z to 2027-01-07T10:00:02.000Z  {station}, peak az_rate 1.000, el_rate 0.000

    """
}

test "ranges are needed beyond 30 m, to the nearest meter, and the schedule is the same"
    with scenarios {
  (height, stderr) = each(
    ("30.4", ""),
    ("30.6", needs_ranges("low", "mast", 31)),
    ("-1e15", needs_ranges("low", "mast", 1_000_000_000_000_000)),
  )
  with_plan(masts([("mast", height)]), () => {
    expect run_command("schedule plan") == CommandResult { stdout: low_schedule("mast"), stderr }
  })
}

test "the warning names the first of the farthest stations, even if it has no segment"
    with scenarios {
  plan = masts([("home", "0"), ("shed", "50"), ("tower", "79.8"), ("ridge", "80.2")])
  stderr = needs_ranges("low", "tower", 80)
  with_plan(plan, () => {
    expect run_command("schedule plan") == CommandResult { stdout: low_schedule("home"), stderr }
  })
}

test "a rough range quiets the warning for its own pass alone" with scenarios {
  plan = """
    origin lat=48 lon=11
    margin 1
    station east lat=48 lon=11.134 az_rate=3 el_rate=2 mask=5
    pass moon
    2027-01-07T10:00:00Z 100 40 384400
    2027-01-07T10:00:01Z 101 40 384400
    2027-01-07T10:00:02Z 102 40 384400
    pass cubesat
    2027-01-07T10:01:00Z 100 40
    2027-01-07T10:01:01Z 101 40
    2027-01-07T10:01:02Z 102 40
    """
  stdout = """
    pass moon: 2.000 s of 2.000 s covered
      segment    2027-01-07T10:00:00.000Z to 2027-01-07T10:00:02.000Z  east, peak az_rate 1.002, el_rate 0.000

    pass cubesat: 2.000 s of 2.000 s covered
      segment    2027-01-07T10:01:00.000Z to 2027-01-07T10:01:02.000Z  east, peak az_rate 1.001, el_rate 0.000

    """
  stderr = needs_ranges("cubesat", "east", 10_000)
  with_plan(plan, () => {
    expect run_command("schedule plan") == CommandResult { stdout, stderr }
  })
}

test "a pass that also needs closer looks gets both warnings, before the next pass's"
    with scenarios {
  plan = overhead.replace("roll=20", "roll=20 height=40") + "\n" + low_pass
  with_plan(plan, () => {
    expect run_command("schedule plan").stderr
      == needs_ranges("overhead", "tilted", 40)
        + overhead_warning
        + needs_ranges("low", "tilted", 40)
  })
}

// Returns meters from the center of the earth. It's worked out apart from the program's geometry,
// by way of the reduced latitude.
fn geocentric(place: Location) -> List<F64> {
  (latitude, longitude) = (place.latitude.to_radians(), place.longitude.to_radians())
  (equator, pole) = (6_378_137.0, 6_356_752.314245)
  reduced = (pole * latitude.sin()).atan2(equator * latitude.cos())
  out = equator * reduced.cos() + place.height_m * latitude.cos()
  up = pole * reduced.sin() + place.height_m * latitude.sin()
  [out * longitude.cos(), out * longitude.sin(), up]
}

fn meters_apart(a: Location, b: Location) -> Int {
  (from, to) = (geocentric(a), geocentric(b))
  straight = (to[0] - from[0]).hypot(to[1] - from[1]).hypot(to[2] - from[2])
  straight.round().to_int() else panic("both places are on earth")
}

// Returns a place that's up to about so many meters off in each direction.
fn near(place: Location, meters: F64, edit rng: random.Rng) -> Location {
  degrees = meters / 111_000
  Location {
    latitude: (place.latitude + (rng.float() * 2 - 1) * degrees).clamp(-90, 90),
    longitude: place.longitude + (rng.float() * 2 - 1) * degrees,
    height_m: place.height_m + (rng.float() * 2 - 1) * meters,
  }
}

fn written(place: Location) -> Text {
  "lat={place.latitude} lon={place.longitude} height={place.height_m}"
}

test "just the passes that need ranges are warned of, wherever the stations are" (seed: u32)
    with scenarios {
  // The smallest spread puts stations on both sides of the limit, and often at the same distance.
  spread = each(25.0, 1000.0, 5e6)
  var rng = random.new(seed)
  origin = Location {
    latitude: rng.float() * 180 - 90,
    longitude: rng.float() * 360 - 180,
    height_m: rng.float() * 3000,
  }

  var plan = "origin {written(origin)}\nmargin 1\n", farthest = 0, farthest_meters = 0
  for station in 0..1 + rng.below(5) {
    place = near(origin, spread, edit rng)
    mask = rng.below(2) * 90  // Half of the stations can't follow anything.
    plan.add("station s{station} {written(place)} az_rate=3 el_rate=3 mask={mask}\n")
    if meters_apart(origin, place) > farthest_meters {
      farthest = station
      farthest_meters = meters_apart(origin, place)
    }
  }

  var stderr = ""
  for pass in 0..rng.below(5) {
    (hour, has_ranges) = (10 + rng.below(3), rng.below(2) == 0)
    look = if has_ranges { "100 40 500" } else { "100 40" }
    plan.add("pass p{pass}\n")
    for second in 0..2 { plan.add("2027-01-07T{hour}:00:0{second}Z {look}\n") }
    if farthest_meters > 30 and not has_ranges {
      stderr.add(needs_ranges("p{pass}", "s{farthest}", farthest_meters))
    }
  }

  with_plan(plan, () => {
    for command in ["schedule", "track"] {
      ran = run_command("{command} plan")
      expect (ran.exit_code, ran.stderr) == (0, stderr)
    }
  })
}

const one_turn = """
  origin lat=48 lon=11
  margin 10
  station field lat=48 lon=11 az_rate=11 el_rate=2 mask=5 az_min=0 az_max=360
  pass north
  2027-01-07T10:00:00Z 335 20
  2027-01-07T10:00:10Z 340 24
  2027-01-07T10:00:20Z 345 27
  2027-01-07T10:00:30Z 350 29
  2027-01-07T10:00:40Z 355 30
  2027-01-07T10:00:50Z 5 30
  2027-01-07T10:01:00Z 15 29
  2027-01-07T10:01:10Z 25 27
  2027-01-07T10:01:20Z 35 24
  2027-01-07T10:01:30Z 45 20
  """

test "a mount that meets a stop unwinds, and takes the pass up again" with scenarios {
  stdout = """
    pass north: 60.000 s of 90.000 s covered
      segment    2027-01-07T10:00:00.000Z to 2027-01-07T10:00:40.000Z  field, peak az_rate 0.500, el_rate 0.400, azimuth 335.000 to 355.000
      uncovered  2027-01-07T10:00:40.000Z to 2027-01-07T10:01:10.000Z  field: az_stop, slew or margin
      segment    2027-01-07T10:01:10.000Z to 2027-01-07T10:01:30.000Z  field, peak az_rate 1.000, el_rate 0.400, azimuth 25.000 to 45.000

    """
  with_plan(one_turn, () => {
    expect run_command("schedule plan") == CommandResult { stdout }
  })
}

test "track prints the same with or without stops" with scenarios {
  with_plan(one_turn, () => {
    free = run_command("track -", input: one_turn.replace("az_min=0 az_max=360", ""))
    expect free.exit_code == 0 and run_command("track plan") == free
  })
}

test "a plan with only one stop is refused" with scenarios {
  with_plan(one_turn.replace(" az_max=360", ""), () => {
    expect run_command("{each("schedule", "track")} plan") == refused("line 3: az_max= is missing")
  })
}

test "stops are in the mount's own frame, and a station without them turns freely" with scenarios {
  plan = """
    origin lat=48 lon=11
    margin 10
    station field lat=48 lon=11 az_rate=3 el_rate=2 mask=5 az_min=0 az_max=360
    station roof lat=48 lon=11 yaw=180 az_rate=3 el_rate=2 mask=5 az_min=0 az_max=360
    station hill lat=48 lon=11 az_rate=3 el_rate=2 mask=5
    pass north
    2027-01-07T10:00:00Z 340 30
    2027-01-07T10:00:10Z 355 30
    2027-01-07T10:00:20Z 10 30
    2027-01-07T10:00:30Z 25 30
    pass second
    2027-01-07T10:00:00Z 20 30
    2027-01-07T10:00:10Z 10 30
    2027-01-07T10:00:20Z 0 30
    2027-01-07T10:00:30Z 350 30
    pass edge
    2027-01-07T11:00:00Z 340 30
    2027-01-07T11:00:10Z 350 30
    2027-01-07T11:00:20Z 0 30
    """
  stdout = """
    pass north: 30.000 s of 30.000 s covered
      segment    2027-01-07T10:00:00.000Z to 2027-01-07T10:00:30.000Z  roof, peak az_rate 1.500, el_rate 0.000, azimuth 160.000 to 205.000

    pass second: 30.000 s of 30.000 s covered
      segment    2027-01-07T10:00:00.000Z to 2027-01-07T10:00:30.000Z  hill, peak az_rate 1.000, el_rate 0.000

    pass edge: 20.000 s of 20.000 s covered
      segment    2027-01-07T11:00:00.000Z to 2027-01-07T11:00:20.000Z  field, peak az_rate 1.000, el_rate 0.000, azimuth 340.000 to 360.000

    """
  with_plan(plan, () => {
    expect run_command("schedule plan") == CommandResult { stdout }
  })
}

test "a mount hands off at a stop, and the next one's position is from its overlap" with scenarios {
  plan = """
    origin lat=48 lon=11
    margin 10
    station field lat=48 lon=11 az_rate=3 el_rate=2 mask=5 az_min=0 az_max=360
    station roof lat=48 lon=11 az_rate=3 el_rate=2 mask=5 az_min=-20 az_max=200
    pass north
    2027-01-07T10:00:00Z 315 30
    2027-01-07T10:00:10Z 325 30
    2027-01-07T10:00:20Z 335 30
    2027-01-07T10:00:30Z 345 30
    2027-01-07T10:00:40Z 355 30
    2027-01-07T10:00:50Z 5 30
    2027-01-07T10:01:00Z 15 30
    2027-01-07T10:01:10Z 25 30
    """
  stdout = """
    pass north: 70.000 s of 70.000 s covered
      segment    2027-01-07T10:00:00.000Z to 2027-01-07T10:00:40.000Z  field, peak az_rate 1.000, el_rate 0.000, azimuth 315.000 to 355.000
      handoff    2027-01-07T10:00:40.000Z  field to roof, both tracking from 2027-01-07T10:00:30.000Z
      segment    2027-01-07T10:00:40.000Z to 2027-01-07T10:01:10.000Z  roof, peak az_rate 1.000, el_rate 0.000, azimuth -15.000 to 25.000

    """
  with_plan(plan, () => {
    expect run_command("schedule plan") == CommandResult { stdout }
  })
}

test "a mount is busy while it unwinds from another pass" with scenarios {
  plan = """
    origin lat=48 lon=11
    margin 10
    station field lat=48 lon=11 az_rate=6 el_rate=2 mask=5 az_min=0 az_max=360
    pass first
    2027-01-07T10:00:00Z 330 30
    2027-01-07T10:00:10Z 340 30
    2027-01-07T10:00:20Z 350 30
    pass second
    2027-01-07T10:00:40Z 10 30
    2027-01-07T10:00:50Z 20 30
    2027-01-07T10:01:00Z 30 30
    2027-01-07T10:01:10Z 40 30
    2027-01-07T10:01:20Z 50 30
    2027-01-07T10:01:30Z 60 30
    2027-01-07T10:01:40Z 70 30
    """
  stdout = """
    pass first: 20.000 s of 20.000 s covered
      segment    2027-01-07T10:00:00.000Z to 2027-01-07T10:00:20.000Z  field, peak az_rate 1.000, el_rate 0.000, azimuth 330.000 to 350.000

    pass second: 20.000 s of 60.000 s covered
      uncovered  2027-01-07T10:00:40.000Z to 2027-01-07T10:01:20.000Z  field: busy
      segment    2027-01-07T10:01:20.000Z to 2027-01-07T10:01:40.000Z  field, peak az_rate 1.000, el_rate 0.000, azimuth 50.000 to 70.000

    """
  with_plan(plan, () => {
    expect run_command("schedule plan") == CommandResult { stdout }
  })
}

test "a mount with under a turn of travel follows from stop to stop" with scenarios {
  plan = """
    origin lat=48 lon=11
    margin 10
    station wall lat=48 lon=11 az_rate=3 el_rate=2 mask=10 az_min=90.5 az_max=270
    pass south
    2027-01-07T10:00:00Z 70 5
    2027-01-07T10:00:30Z 80 12
    2027-01-07T10:01:00Z 90.5 20
    2027-01-07T10:01:30Z 150 40
    2027-01-07T10:02:00Z 210 40
    2027-01-07T10:02:30Z 270 20
    2027-01-07T10:03:00Z 280 12
    2027-01-07T10:03:30Z 290 5
    """
  stdout = """
    pass south: 90.000 s of 210.000 s covered
      uncovered  2027-01-07T10:00:00.000Z to 2027-01-07T10:01:00.000Z  wall: mask, az_stop
      segment    2027-01-07T10:01:00.000Z to 2027-01-07T10:02:30.000Z  wall, peak az_rate 2.000, el_rate 0.667, azimuth 90.500 to 270.000
      uncovered  2027-01-07T10:02:30.000Z to 2027-01-07T10:03:30.000Z  wall: az_stop, mask

    """

  // These looks are 60 degrees apart.
  stderr = "keyhole: warning: pass south needs closer looks: "
    + "after 2027-01-07T10:02:00.000Z, wall may point 12.6 degrees off\n"
  with_plan(plan, () => {
    expect run_command("schedule plan") == CommandResult { stdout, stderr }
  })
}

test "a pass takes the wrap nearest the middle of the stops, of those that fit" with scenarios {
  plan = """
    origin lat=48 lon=11
    margin 10
    station field lat=48 lon=11 az_rate=3 el_rate=2 mask=5 az_min=-270 az_max=270
    pass north
    2027-01-07T10:00:00Z 340 30
    2027-01-07T10:00:10Z 355 30
    2027-01-07T10:00:20Z 10 30
    2027-01-07T10:00:30Z 25 30
    pass southwest
    2027-01-07T11:00:00Z 200 30
    2027-01-07T11:00:10Z 215 30
    2027-01-07T11:00:20Z 230 30
    pass south
    2027-01-07T12:00:00Z 180 30
    2027-01-07T12:00:10Z 170 30
    2027-01-07T12:00:20Z 160 30
    pass long
    2027-01-07T13:00:00Z 240 30
    2027-01-07T13:00:10Z 255 30
    2027-01-07T13:00:20Z 270 30
    2027-01-07T13:00:30Z 285 30
    """
  stdout = """
    pass north: 30.000 s of 30.000 s covered
      segment    2027-01-07T10:00:00.000Z to 2027-01-07T10:00:30.000Z  field, peak az_rate 1.500, el_rate 0.000, azimuth -20.000 to 25.000

    pass southwest: 20.000 s of 20.000 s covered
      segment    2027-01-07T11:00:00.000Z to 2027-01-07T11:00:20.000Z  field, peak az_rate 1.500, el_rate 0.000, azimuth -160.000 to -130.000

    pass south: 20.000 s of 20.000 s covered
      segment    2027-01-07T12:00:00.000Z to 2027-01-07T12:00:20.000Z  field, peak az_rate 1.000, el_rate 0.000, azimuth -180.000 to -200.000

    pass long: 30.000 s of 30.000 s covered
      segment    2027-01-07T13:00:00.000Z to 2027-01-07T13:00:30.000Z  field, peak az_rate 1.500, el_rate 0.000, azimuth -120.000 to -75.000

    """
  with_plan(plan, () => {
    expect run_command("schedule plan") == CommandResult { stdout }
  })
}

test "a pass that's listed later takes a wrap that suits the earlier ones" with scenarios {
  plan = """
    origin lat=48 lon=11
    margin 10
    station field lat=48 lon=11 az_rate=3 el_rate=2 mask=5 az_min=-270 az_max=270
    pass main
    2027-01-07T10:01:40Z 200 30
    2027-01-07T10:01:50Z 215 30
    2027-01-07T10:02:00Z 230 30
    pass after
    2027-01-07T10:02:20Z 240 30
    2027-01-07T10:02:30Z 230 30
    2027-01-07T10:02:40Z 220 30
    pass before
    2027-01-07T10:00:40Z 150 30
    2027-01-07T10:00:50Z 160 30
    2027-01-07T10:01:00Z 170 30
    """
  stdout = """
    pass main: 20.000 s of 20.000 s covered
      segment    2027-01-07T10:01:40.000Z to 2027-01-07T10:02:00.000Z  field, peak az_rate 1.500, el_rate 0.000, azimuth -160.000 to -130.000

    pass after: 20.000 s of 20.000 s covered
      segment    2027-01-07T10:02:20.000Z to 2027-01-07T10:02:40.000Z  field, peak az_rate 1.000, el_rate 0.000, azimuth -120.000 to -140.000

    pass before: 20.000 s of 20.000 s covered
      segment    2027-01-07T10:00:40.000Z to 2027-01-07T10:01:00.000Z  field, peak az_rate 1.000, el_rate 0.000, azimuth -210.000 to -190.000

    """
  with_plan(plan, () => {
    expect run_command("schedule plan") == CommandResult { stdout }
  })
}

// The satellite is below the mask for 20 s, between stretches of 30 s and 40 s.
const dip = """
  origin lat=48 lon=11
  margin 10
  min_segment 30
  station field lat=48 lon=11 az_rate=3 el_rate=2 mask=5
  pass dip
  2027-01-07T10:00:00Z 90 8
  2027-01-07T10:00:10Z 91 7
  2027-01-07T10:00:20Z 92 6
  2027-01-07T10:00:30Z 93 5
  2027-01-07T10:00:40Z 94 4
  2027-01-07T10:00:50Z 95 5
  2027-01-07T10:01:00Z 96 6
  2027-01-07T10:01:10Z 97 7
  2027-01-07T10:01:20Z 98 8
  2027-01-07T10:01:30Z 99 9
  """

test "track prints the same with or without min_segment" with scenarios {
  with_plan(dip, () => {
    without = run_command("track -", input: dip.replace("min_segment 30", ""))
    expect without.exit_code == 0 and run_command("track plan") == without
  })
}

test "a plan with a bad or repeated min_segment is refused" with scenarios {
  (plan, message) = each(
    (
      dip.replace("min_segment 30", "min_segment -30"),
      `line 3: min_segment must be a number from 0 up, with at most 3 decimals, not "-30"`,
    ),
    (dip + "\nmin_segment 30", "line 16: min_segment is given twice"),
  )
  with_plan(plan, () => {
    expect run_command("{each("schedule", "track")} plan") == refused(message)
  })
}

test "a segment may be exactly as long as min_segment" with scenarios {
  stdout = """
    pass dip: 70.000 s of 90.000 s covered
      segment    2027-01-07T10:00:00.000Z to 2027-01-07T10:00:30.000Z  field, peak az_rate 0.100, el_rate 0.100
      uncovered  2027-01-07T10:00:30.000Z to 2027-01-07T10:00:50.000Z  field: mask
      segment    2027-01-07T10:00:50.000Z to 2027-01-07T10:01:30.000Z  field, peak az_rate 0.100, el_rate 0.100

    """
  with_plan(dip, () => {
    expect run_command("schedule plan") == CommandResult { stdout }
  })
}

test "a handoff waits until the outgoing segment is as long as min_segment" with scenarios {
  plan = """
    origin lat=48 lon=11
    margin 10
    min_segment 30
    station field lat=48 lon=11 az_rate=0.5 el_rate=2 mask=5
    station roof lat=48 lon=11 az_rate=3 el_rate=2 mask=11
    pass rise
    2027-01-07T10:00:00Z 100 10
    2027-01-07T10:00:10Z 101 11
    2027-01-07T10:00:20Z 102 12
    2027-01-07T10:00:30Z 104 13
    2027-01-07T10:00:40Z 107 14
    2027-01-07T10:00:50Z 111 15
    2027-01-07T10:01:00Z 117 16
    2027-01-07T10:01:10Z 124 17
    2027-01-07T10:01:20Z 132 18
    """
  stdout = """
    pass rise: 80.000 s of 80.000 s covered
      segment    2027-01-07T10:00:00.000Z to 2027-01-07T10:00:30.000Z  field, peak az_rate 0.200, el_rate 0.100
      handoff    2027-01-07T10:00:30.000Z  field to roof, both tracking from 2027-01-07T10:00:20.000Z
      segment    2027-01-07T10:00:30.000Z to 2027-01-07T10:01:20.000Z  roof, peak az_rate 0.800, el_rate 0.100

    """
  with_plan(plan, () => {
    expect run_command("schedule plan") == CommandResult { stdout }
  })
}

test "there's no handoff if the incoming segment would be too short" with scenarios {
  plan = """
    origin lat=48 lon=11
    margin 10
    min_segment 30
    station field lat=48 lon=11 az_rate=0.5 el_rate=2 mask=5
    station roof lat=48 lon=11 az_rate=3 el_rate=2 mask=14
    pass late
    2027-01-07T10:00:00Z 100 10
    2027-01-07T10:00:10Z 101 11
    2027-01-07T10:00:20Z 102 12
    2027-01-07T10:00:30Z 103 13
    2027-01-07T10:00:40Z 105 14
    2027-01-07T10:00:50Z 108 15
    2027-01-07T10:01:00Z 112 16
    2027-01-07T10:01:10Z 118 17
    """
  stdout = """
    pass late: 60.000 s of 70.000 s covered
      segment    2027-01-07T10:00:00.000Z to 2027-01-07T10:01:00.000Z  field, peak az_rate 0.400, el_rate 0.100
      uncovered  2027-01-07T10:01:00.000Z to 2027-01-07T10:01:10.000Z  field: az_rate; roof: slew or margin

    """
  with_plan(plan, () => {
    expect run_command("schedule plan") == CommandResult { stdout }
  })
}

test "a pass that one free station can follow is covered, though it's under min_segment"
    with scenarios {
  stdout = """
    pass north: 4.000 s of 4.000 s covered
      segment    2027-01-07T10:00:00.000Z to 2027-01-07T10:00:04.000Z  level, peak az_rate 2.000, el_rate 1.000

    """
  with_plan(across_north + "\nmin_segment 30", () => {
    expect run_command("schedule plan") == CommandResult { stdout }
  })
}

test "a stretch that's a millisecond too short is uncovered, and says why" with scenarios {
  stdout = """
    pass dip: 40.000 s of 90.000 s covered
      uncovered  2027-01-07T10:00:00.000Z to 2027-01-07T10:00:50.000Z  field: min_segment, mask
      segment    2027-01-07T10:00:50.000Z to 2027-01-07T10:01:30.000Z  field, peak az_rate 0.100, el_rate 0.100

    """
  with_plan(dip.replace("min_segment 30", "min_segment 30.001"), () => {
    expect run_command("schedule plan") == CommandResult { stdout }
  })
}

test "time that's given up books no antenna, and another pass can leave too little" with scenarios {
  plan = """
    origin lat=48 lon=11
    margin 10
    min_segment 30
    station field lat=48 lon=11 az_rate=3 el_rate=2 mask=5 az_min=0 az_max=360
    pass low
    2027-01-07T10:00:00Z 340 6
    2027-01-07T10:00:10Z 341 5
    2027-01-07T10:00:20Z 342 4
    2027-01-07T10:00:30Z 343 3
    2027-01-07T10:00:40Z 344 2
    2027-01-07T10:00:50Z 345 1
    pass other
    2027-01-07T10:00:00Z 120 20
    2027-01-07T10:00:10Z 122 21
    2027-01-07T10:00:20Z 124 22
    2027-01-07T10:00:30Z 126 23
    2027-01-07T10:00:40Z 128 24
    pass third
    2027-01-07T10:00:20Z 126 23
    2027-01-07T10:00:30Z 128 24
    2027-01-07T10:00:40Z 130 25
    2027-01-07T10:00:50Z 132 26
    2027-01-07T10:01:00Z 134 27
    """
  stdout = """
    pass low: 0.000 s of 50.000 s covered
      uncovered  2027-01-07T10:00:00.000Z to 2027-01-07T10:00:50.000Z  field: min_segment, mask

    pass other: 40.000 s of 40.000 s covered
      segment    2027-01-07T10:00:00.000Z to 2027-01-07T10:00:40.000Z  field, peak az_rate 0.200, el_rate 0.100, azimuth 120.000 to 128.000

    pass third: 0.000 s of 40.000 s covered
      uncovered  2027-01-07T10:00:20.000Z to 2027-01-07T10:01:00.000Z  field: busy, min_segment

    """
  with_plan(plan, () => {
    expect run_command("schedule plan") == CommandResult { stdout }
  })
}

test "a stop can leave a stretch too short" with scenarios {
  plan = """
    origin lat=48 lon=11
    margin 10
    min_segment 30
    station field lat=48 lon=11 az_rate=40 el_rate=2 mask=5 az_min=0 az_max=360
    station roof lat=48 lon=11 az_rate=3 el_rate=2 mask=22 az_min=-90 az_max=90
    pass north
    2027-01-07T10:00:00Z 350 23
    2027-01-07T10:00:10Z 355 22
    2027-01-07T10:00:20Z 5 21
    2027-01-07T10:00:30Z 10 20
    2027-01-07T10:00:40Z 15 19
    2027-01-07T10:00:50Z 20 18
    2027-01-07T10:01:00Z 25 17
    """
  stdout = """
    pass north: 40.000 s of 60.000 s covered
      uncovered  2027-01-07T10:00:00.000Z to 2027-01-07T10:00:20.000Z  field: min_segment, az_stop; roof: min_segment, mask
      segment    2027-01-07T10:00:20.000Z to 2027-01-07T10:01:00.000Z  field, peak az_rate 0.500, el_rate 0.100, azimuth 5.000 to 25.000

    """
  with_plan(plan, () => {
    expect run_command("schedule plan") == CommandResult { stdout }
  })
}

const one_station = """
  origin lat=48 lon=11
  margin 10
  station a lat=48 lon=11 az_rate=3 el_rate=2 mask=5

  """

test "a pass with over 30 minutes between two looks is a bad plan" with scenarios {
  two_passes_as_one = """
    pass first
    2027-01-08T10:07:51Z 355.954 5.063
    2027-01-08T10:07:52Z 356.119 5.041
    2027-01-08T13:27:31Z 356.756 5.036
    2027-01-08T13:27:32Z 356.906 5.073
    pass second
    2027-01-08T12:00:00Z 90 20
    2027-01-08T12:00:10Z 91 21
    """
  hourly = """
    pass low
    2027-01-09T12:00:00Z 90 20
    2027-01-09T12:00:10Z 91 21
    pass gto
    2027-01-09T19:00:00Z 145.05 30.53
    2027-01-09T20:00:00Z 151.38 36.72
    2027-01-09T21:00:00Z 153.62 42.10
    2027-01-09T22:00:00Z 135.29 42.34
    """
  (passes, line) = each((two_passes_as_one, 7), (hourly, 9))
  with_plan(one_station + passes, () => {
    expect run_command("{each("schedule", "track")} plan")
      == refused("line {line}: each look must be at most 30 minutes after the one before it")
  })
}

test "looks may be exactly 30 minutes apart, and passes any time apart" with scenarios {
  passes = """
    pass geo
    2027-01-09T19:00:00Z 170 34
    2027-01-09T19:30:00Z 170.1 34.5
    2027-01-09T20:00:00Z 170.2 35
    pass later
    2027-01-10T12:00:00Z 90 20
    2027-01-10T12:00:10Z 91 21
    """
  stdout = """
    pass geo: 3600.000 s of 3600.000 s covered
      segment    2027-01-09T19:00:00.000Z to 2027-01-09T20:00:00.000Z  a, peak az_rate 0.001, el_rate 0.001

    pass later: 10.000 s of 10.000 s covered
      segment    2027-01-10T12:00:00.000Z to 2027-01-10T12:00:10.000Z  a, peak az_rate 0.100, el_rate 0.100

    """
  with_plan(one_station + passes, () => {
    expect run_command("schedule plan") == CommandResult { stdout }
  })
}

test "a few short stretches don't hide a handoff to a long one" with scenarios {
  plan = """
    origin lat=48 lon=11
    margin 0
    station a lat=48 lon=11 az_rate=1 el_rate=2 mask=5
    station b lat=48 lon=11 az_rate=1 el_rate=0.5 mask=10
    pass p
    2027-01-07T10:00:00Z 0 9
    2027-01-07T10:01:40Z 0 10
    2027-01-07T10:05:00Z 0 10
    2027-01-07T10:05:01Z 0 11
    2027-01-07T10:05:02Z 0 11
    2027-01-07T10:05:03Z 0 12
    2027-01-07T10:05:04Z 0 12
    2027-01-07T10:05:05Z 0 13
    2027-01-07T10:05:06Z 0 13
    2027-01-07T10:05:07Z 0 14
    2027-01-07T10:05:08Z 0 14
    2027-01-07T10:05:09Z 180 9
    2027-01-07T10:08:20Z 180 9
    """
  stdout = """
    pass p: 491.000 s of 500.000 s covered
      segment    2027-01-07T10:00:00.000Z to 2027-01-07T10:01:40.000Z  a, peak az_rate 0.000, el_rate 0.010
      handoff    2027-01-07T10:01:40.000Z  a to b, both tracking from 2027-01-07T10:01:40.000Z
      segment    2027-01-07T10:01:40.000Z to 2027-01-07T10:05:00.000Z  b, peak az_rate 0.000, el_rate 0.000
      uncovered  2027-01-07T10:05:00.000Z to 2027-01-07T10:05:09.000Z  a: slew or margin, az_rate; b: el_rate, slew or margin, mask
      segment    2027-01-07T10:05:09.000Z to 2027-01-07T10:08:20.000Z  a, peak az_rate 0.000, el_rate 0.000

    """
  with_plan(plan, () => { expect run_command("schedule plan").stdout == stdout })
}

fn has_only_two(pass: Str) -> Text {
  "keyhole: warning: pass {pass} needs closer looks: it has only two\n"
}

test "a pass of two looks that are far apart gets a warning" with scenarios {
  passes = """
    pass two
    2027-01-07T10:00:00Z 152.281 1.110
    2027-01-07T10:04:00Z 153.626 52.594
    """
  stdout = """
    pass two: 240.000 s of 240.000 s covered
      segment    2027-01-07T10:00:00.000Z to 2027-01-07T10:04:00.000Z  a, peak az_rate 0.006, el_rate 0.215

    """
  with_plan(one_station.replace("mask=5", "mask=0") + passes, () => {
    expect run_command("schedule plan") == CommandResult { stdout, stderr: has_only_two("two") }
    expect run_command("track plan").stderr == ""
  })
}

test "that warning starts over 10 degrees, and needs two looks, a segment and no estimate"
    with scenarios {
  estimate = "keyhole: warning: pass p needs closer looks: "
    + "after 2027-01-07T10:00:00.000Z, a may point 20.0 degrees off\n"
  (looks, stderr) = each(
    ("90 20,90 30.0004", ""),
    ("90 20,90 30.0005", has_only_two("p")),
    ("90 20,90 31,90 42", ""),
    ("90 4,90 40", ""),
    ("180 70,0 70", estimate),
  )
  var plan = one_station + "pass p\n"
  for minute, look in looks.split(',').list() { plan.add("2027-01-07T10:0{minute}:00Z {look}\n") }
  with_plan(plan, () => {
    ran = run_command("schedule plan")
    expect (ran.exit_code, ran.stderr) == (0, stderr)
  })
}

// This is the law of haversines, which the program's geometry doesn't use.
fn degrees_apart(from: (F64, F64), to: (F64, F64)) -> F64 {
  across = ((to.0 - from.0).to_radians() / 2).sin().powi(2)
  up = ((to.1 - from.1).to_radians() / 2).sin().powi(2)
  2 * (up + from.1.to_radians().cos() * to.1.to_radians().cos() * across).sqrt().asin().to_degrees()
}

test "two looks that get a segment are warned of once, if they're over 10 degrees apart" (seed: u32)
    with scenarios {
  var rng = random.new(seed)
  from = (rng.float() * 300, rng.float() * 60)
  to = (from.0 + rng.float() * each(10.0, 60.0), from.1 + rng.float() * 15)

  // A station 1,000 km below the origin sees the looks closer together than they're given.
  plan = """
    origin lat=48 lon=11
    margin 10
    station a lat=48 lon=11 height={rng.below(2) * -1_000_000} az_rate=3 el_rate=2 mask=10
    pass two
    2027-01-07T10:00:00Z {from.0} {from.1} 500
    2027-01-07T10:04:00Z {to.0} {to.1} 500
    """
  with_plan(plan, () => {
    ran = run_command("schedule plan")
    strays = ran.stderr.starts_with("keyhole: warning: pass two needs closer looks: after ")
    if strays {
      expect ran.stderr.lines().size == 1
    } else if ran.stdout.contains("  segment") and degrees_apart(from, to) >= 10.0005 {
      expect ran.stderr == has_only_two("two")
    } else {
      expect ran.stderr == ""
    }
  })
}

const zenith = """
  pass zenith
  2027-01-07T10:00:00Z 180 90
  2027-01-07T10:05:00Z 180 90
  """

test "a calibration at the zenith holds its given azimuth, between the stops" with scenarios {
  schedule = """
    pass zenith: 300.000 s of 300.000 s covered
      segment    2027-01-07T10:00:00.000Z to 2027-01-07T10:05:00.000Z  a, peak az_rate 0.000, el_rate 0.000, azimuth 180.000 to 180.000

    """
  track = """
    pass zenith, station a
    time                      azimuth  unwrapped  elevation  horizon  az_rate  el_rate
    2027-01-07T10:00:00.000Z  180.000    180.000     90.000   90.000
    2027-01-07T10:05:00.000Z  180.000    180.000     90.000   90.000    0.000    0.000

    """
  with_plan(one_station.replace("mask=5", "mask=5 az_min=90 az_max=270") + zenith, () => {
    expect run_command("schedule plan") == CommandResult { stdout: schedule }
    expect run_command("track plan") == CommandResult { stdout: track }
  })
}

test "a calibration at the zenith needs no slew after a pass that ends just below it"
    with scenarios {
  before = """
    pass before
    2027-01-07T09:59:40Z 180 88
    2027-01-07T09:59:50Z 180 89

    """
  stdout = """
    pass before: 10.000 s of 10.000 s covered
      segment    2027-01-07T09:59:40.000Z to 2027-01-07T09:59:50.000Z  a, peak az_rate 0.000, el_rate 0.100

    pass zenith: 300.000 s of 300.000 s covered
      segment    2027-01-07T10:00:00.000Z to 2027-01-07T10:05:00.000Z  a, peak az_rate 0.000, el_rate 0.000

    """
  with_plan(one_station + before + zenith, () => {
    expect run_command("schedule plan") == CommandResult { stdout }
  })
}

test "the error for a misspelled min_segment lists it among the kinds of line" with scenarios {
  with_plan(one_station + "min_segmnt 3\n" + low_pass, () => {
    expect run_command("schedule plan") == refused(
      `line 4: expected origin, margin, min_segment, station, pass or a time, not "min_segmnt"`
    )
  })
}

const example_plan: Str = embed "../examples/overhead.plan"
const example_schedule: Str = embed "../examples/overhead.schedule"
const stops_plan: Str = embed "../examples/stops.plan"
const stops_schedule: Str = embed "../examples/stops.schedule"
const short_plan: Str = embed "../examples/short.plan"
const short_schedule: Str = embed "../examples/short.schedule"

test "the README's examples" with scenarios {
  (plan, stdout) = each(
    (example_plan, example_schedule),
    (stops_plan, stops_schedule),
    (short_plan, short_schedule),
  )
  with_plan(plan, () => {
    expect run_command("schedule plan") == CommandResult { stdout }
  })
}

const example_files = embed "../examples/"

test "misspelling any keyword or key of any example gets an error that has the right spelling" {
  for (name, bytes) in example_files {
    if not name.ends_with(".plan") { continue }
    plan = bytes.utf8_lossy()
    for line in plan.lines() {
      for at, word in line.cut('#').0.words().list() {
        if not (word.contains("=") or (at == 0 and word.bytes[0].is_letter())) { continue }
        expect error_for(plan.replace(line, line.replace(word, "x{word}")))
          .contains(" {word.cut('=').0}")
      }
    }
  }
}

fn error_for(plan: Str) -> Text {
  _ = plan_file.parse(plan) catch e { return e.message }
  ""
}

fn refused(message: Str) -> CommandResult {
  CommandResult { exit_code: 2, stderr: "keyhole: {message}\n" }
}

test "a plan that can't be read prints nothing, and exits with 2" with scenarios {
  with_plan(across_north + "\npass late", () => {
    expect run_command("track plan") == refused("line 9: pass late needs at least two looks")
    expect run_command("track -", input: "") == refused("the plan has no origin line")
    expect run_command("track x") == refused(`"x": no such file or folder`)

    scenarios.write_file("binary", [0xff])
    expect run_command("track binary") == refused("the plan isn't UTF-8 text")
  })
}

test "a bad plan gets no warning for the passes above its mistake" with scenarios {
  with_plan(off_origin + "\npass late", () => {
    expect run_command("{each("schedule", "track")} plan")
      == refused("line 9: pass late needs at least two looks")
  })
}

test "a reader that goes away ends the tool with 141" with scenarios {
  with_plan(across_north, () => {
    process = start_command("track plan")
    process.close_output()
    expect process.wait_for_exit(1m) == 141
  })
}
