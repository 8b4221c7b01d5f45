// Passes that stay on a mount's axis.
import server/scenarios { CommandResult, run_command }
import ../main { expect_schedule, opening, with_plan }

const zenith = """
  pass zenith
  2027-01-07T10:00:00Z 180 90
  2027-01-07T10:05:00Z 180 90
  """

test "a calibration at the zenith holds its given azimuth, between the stops" with scenarios {
  schedule = """
    pass zenith: 300.000 s of 300.000 s covered
      segment    2027-01-07T10:00:00.000Z to 2027-01-07T10:05:00.000Z  a, peak az_rate 0.000, el_rate 0.000, azimuth 180.000 to 180.000

    """
  track = """
    pass zenith, station a
    time                      azimuth  unwrapped  elevation  horizon  az_rate  el_rate
    2027-01-07T10:00:00.000Z  180.000    180.000     90.000   90.000
    2027-01-07T10:05:00.000Z  180.000    180.000     90.000   90.000    0.000    0.000

    """
  with_plan(opening(["a az_min=90 az_max=270"]) + zenith, () => {
    expect run_command("schedule plan") == CommandResult { stdout: schedule }
    expect run_command("track plan") == CommandResult { stdout: track }
  })
}

test "a calibration at the zenith needs no slew after a pass that ends just below it"
    with scenarios {
  before = """
    pass before
    2027-01-07T09:59:40Z 180 88
    2027-01-07T09:59:50Z 180 89

    """
  stdout = """
    pass before: 10.000 s of 10.000 s covered
      segment    2027-01-07T09:59:40.000Z to 2027-01-07T09:59:50.000Z  a, peak az_rate 0.000, el_rate 0.100

    pass zenith: 300.000 s of 300.000 s covered
      segment    2027-01-07T10:00:00.000Z to 2027-01-07T10:05:00.000Z  a, peak az_rate 0.000, el_rate 0.000

    """
  expect_schedule(opening(["a"]) + before + zenith, stdout)
}
