// The warning that a pass needs ranges.
import random
import model/plan { Location }
import server/scenarios { CommandResult, run_command }
import ../main {
  expect_schedule, low_pass, needs_ranges, opening, overhead, overhead_warning, with_plan,
}

// The satellite is 500 km up, so it's nearly overhead at the origin and not quite at the station.
pub const off_origin = opening(["east lon=11.134"], margin: 1) + """
  pass over
  2027-01-07T10:00:00Z 180 86.5
  2027-01-07T10:00:01Z 180 87.4
  2027-01-07T10:00:02Z 180 88.3
  2027-01-07T10:00:03Z 180 89.1
  """

test "a pass without ranges gets a warning if a station is away from the origin" with scenarios {
  schedule = """
    pass over: 3.000 s of 3.000 s covered
      segment    2027-01-07T10:00:00.000Z to 2027-01-07T10:00:03.000Z  east, peak az_rate 2.670, el_rate 0.900

    """
  track = """
    pass over, station east
    time                      azimuth  unwrapped  elevation  horizon  az_rate  el_rate
    2027-01-07T10:00:00.000Z  181.565    181.565     86.499   86.499
    2027-01-07T10:00:01.000Z  182.073    182.073     87.398   87.398    0.508    0.899
    2027-01-07T10:00:02.000Z  183.118    183.118     88.298   88.298    1.045    0.900
    2027-01-07T10:00:03.000Z  185.788    185.788     89.095   89.095    2.670    0.797

    """
  stderr = needs_ranges("over", "east", 10_000)
  with_plan(off_origin, () => {
    expect run_command("schedule plan") == CommandResult { stdout: schedule, stderr }
    expect run_command("track plan") == CommandResult { stdout: track, stderr }
  })
}

test "ranges can show that a pass is too fast for a mount, and it then gets no warning"
    with scenarios {
  plan = off_origin
    .replace("86.5", "86.5 500.9")
    .replace("87.4", "87.4 500.5")
    .replace("88.3", "88.3 500.2")
    .replace("89.1", "89.1 500.1")
  stdout = """
    pass over: 0.000 s of 3.000 s covered
      uncovered  2027-01-07T10:00:00.000Z to 2027-01-07T10:00:03.000Z  east: az_rate

    """
  expect_schedule(plan, stdout)
}

// Returns a plan of that pass, with stations straight above the origin at these heights.
fn masts(heights: [(Str, Str)]) -> Text {
  stations = heights.map(((name, height)) => "{name} height={height}")
  opening(stations.map(station => station[..]), margin: 1) + low_pass
}

fn low_schedule(station: Str) -> Text {
  """
    pass low: 2.000 s of 2.000 s covered
      segment    2027-01-07T10:00:00.000Z to 2027-01-07T10:00:02.000Z  {station}, peak az_rate 1.000, el_rate 0.000

    """
}

test "ranges are needed beyond 30 m, to the nearest meter, and the schedule is the same"
    with scenarios {
  (height, stderr) = each(
    ("30.4", ""),
    ("30.6", needs_ranges("low", "mast", 31)),
    ("-1e15", needs_ranges("low", "mast", 1_000_000_000_000_000)),
  )
  expect_schedule(masts([("mast", height)]), low_schedule("mast"), stderr)
}

test "the warning about ranges names the first of the farthest stations, even if it has no segment"
    with scenarios {
  plan = masts([("home", "0"), ("shed", "50"), ("tower", "79.8"), ("ridge", "80.2")])
  stderr = needs_ranges("low", "tower", 80)
  expect_schedule(plan, low_schedule("home"), stderr)
}

test "a rough range quiets the warning about ranges for its own pass alone" with scenarios {
  plan = opening(["east lon=11.134"], margin: 1) + """
    pass moon
    2027-01-07T10:00:00Z 100 40 384400
    2027-01-07T10:00:01Z 101 40 384400
    2027-01-07T10:00:02Z 102 40 384400
    pass cubesat
    2027-01-07T10:01:00Z 100 40
    2027-01-07T10:01:01Z 101 40
    2027-01-07T10:01:02Z 102 40
    """
  stdout = """
    pass moon: 2.000 s of 2.000 s covered
      segment    2027-01-07T10:00:00.000Z to 2027-01-07T10:00:02.000Z  east, peak az_rate 1.002, el_rate 0.000

    pass cubesat: 2.000 s of 2.000 s covered
      segment    2027-01-07T10:01:00.000Z to 2027-01-07T10:01:02.000Z  east, peak az_rate 1.001, el_rate 0.000

    """
  stderr = needs_ranges("cubesat", "east", 10_000)
  expect_schedule(plan, stdout, stderr)
}

test "a pass that also needs closer looks gets both warnings, before the next pass's"
    with scenarios {
  plan = overhead.replace("roll=20", "roll=20 height=40") + "\n" + low_pass
  with_plan(plan, () => {
    expect run_command("schedule plan").stderr
      == needs_ranges("overhead", "tilted", 40)
        + overhead_warning
        + needs_ranges("low", "tilted", 40)
  })
}

// Returns meters from the center of the earth. It's worked out apart from the program's geometry,
// by way of the reduced latitude.
fn geocentric(place: Location) -> List<F64> {
  (latitude, longitude) = (place.latitude.to_radians(), place.longitude.to_radians())
  (equator, pole) = (6_378_137.0, 6_356_752.314245)
  reduced = (pole * latitude.sin()).atan2(equator * latitude.cos())
  out = equator * reduced.cos() + place.height_m * latitude.cos()
  up = pole * reduced.sin() + place.height_m * latitude.sin()
  [out * longitude.cos(), out * longitude.sin(), up]
}

fn meters_apart(a: Location, b: Location) -> Int {
  (from, to) = (geocentric(a), geocentric(b))
  straight = (to[0] - from[0]).hypot(to[1] - from[1]).hypot(to[2] - from[2])
  straight.round().to_int() else panic("both places are on earth")
}

// Returns a place that's up to about so many meters off in each direction.
fn near(place: Location, meters: F64, edit rng: random.Rng) -> Location {
  degrees = meters / 111_000
  Location {
    latitude: (place.latitude + (rng.float() * 2 - 1) * degrees).clamp(-90, 90),
    longitude: place.longitude + (rng.float() * 2 - 1) * degrees,
    height_m: place.height_m + (rng.float() * 2 - 1) * meters,
  }
}

fn written(place: Location) -> Text {
  "lat={place.latitude} lon={place.longitude} height={place.height_m}"
}

test "just the passes that need ranges are warned of, wherever the stations are" (seed: u32)
    with scenarios {
  // The smallest spread puts stations on both sides of the limit, and often at the same distance.
  spread = each(25.0, 1000.0, 5e6)
  var rng = random.new(seed)
  origin = Location {
    latitude: rng.float() * 180 - 90,
    longitude: rng.float() * 360 - 180,
    height_m: rng.float() * 3000,
  }

  var plan = "origin {written(origin)}\nmargin 1\n", farthest = 0, farthest_meters = 0
  for station in 0..1 + rng.below(5) {
    place = near(origin, spread, edit rng)
    mask = rng.below(2) * 90  // Half of the stations can't follow anything.
    plan.add("station s{station} {written(place)} az_rate=3 el_rate=3 mask={mask}\n")
    if meters_apart(origin, place) > farthest_meters {
      farthest = station
      farthest_meters = meters_apart(origin, place)
    }
  }

  var stderr = ""
  for pass in 0..rng.below(5) {
    (hour, has_ranges) = (10 + rng.below(3), rng.below(2) == 0)
    look = if has_ranges { "100 40 500" } else { "100 40" }
    plan.add("pass p{pass}\n")
    for second in 0..2 { plan.add("2027-01-07T{hour}:00:0{second}Z {look}\n") }
    if farthest_meters > 30 and not has_ranges {
      stderr.add(needs_ranges("p{pass}", "s{farthest}", farthest_meters))
    }
  }

  with_plan(plan, () => {
    for command in ["schedule", "track"] {
      ran = run_command("{command} plan")
      expect (ran.exit_code, ran.stderr) == (0, stderr)
    }
  })
}
