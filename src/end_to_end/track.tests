// What the track command prints.
import server/scenarios { CommandResult, run_command }
import ../main { across_north, needs_ranges, opening, with_plan }

test "track lists each mount's angles and rates" with scenarios {
  stdout = """
    pass north, station level
    time                      azimuth  unwrapped  elevation  horizon  az_rate  el_rate
    2027-01-07T10:00:00.000Z  358.000    358.000     30.000   30.000
    2027-01-07T10:00:01.000Z    0.000    360.000     31.000   31.000    2.000    1.000
    2027-01-07T10:00:04.000Z    2.000    362.000     30.000   30.000    0.667    0.334

    pass north, station tilted
    time                      azimuth  unwrapped  elevation  horizon  az_rate  el_rate
    2027-01-07T10:00:00.000Z  358.207    358.207     15.008   30.000
    2027-01-07T10:00:01.000Z    0.000    360.000     16.000   31.000    1.793    0.992
    2027-01-07T10:00:04.000Z    1.793    361.793     15.008   30.000    0.598    0.331

    """
  with_plan(across_north, () => {
    expect run_command("track plan") == CommandResult { stdout }
    expect run_command("track -", input: across_north) == CommandResult { stdout }
  })
}

test "track turns each look by the yaw, pitch and roll" with scenarios {
  plan = opening(["turned yaw=30", "tilted yaw=40 pitch=12 roll=-5"], margin: 0) + """
    pass west
    2027-01-07T10:00:00Z 45 30
    2027-01-07T10:00:03Z 35 31
    2027-01-07T10:00:04.500Z 25 30.5
    pass zenith
    2027-01-07T10:10:00Z 10 90
    2027-01-07T10:11:00Z 77 90
    """
  stdout = """
    pass west, station turned
    time                      azimuth  unwrapped  elevation  horizon  az_rate  el_rate
    2027-01-07T10:00:00.000Z   15.000     15.000     30.000   30.000
    2027-01-07T10:00:03.000Z    5.000      5.000     31.000   31.000    3.334    0.334
    2027-01-07T10:00:04.500Z  355.000     -5.000     30.500   30.500    6.667    0.334

    pass west, station tilted
    time                      azimuth  unwrapped  elevation  horizon  az_rate  el_rate
    2027-01-07T10:00:00.000Z    6.153      6.153     17.574   30.000
    2027-01-07T10:00:03.000Z  357.206     -2.794     19.361   31.000    2.983    0.596
    2027-01-07T10:00:04.500Z  348.089    -11.911     19.975   30.500    6.078    0.410

    pass zenith, station turned
    time                      azimuth  unwrapped  elevation  horizon  az_rate  el_rate
    2027-01-07T10:10:00.000Z  340.000    340.000     90.000   90.000
    2027-01-07T10:11:00.000Z  340.000    340.000     90.000   90.000    0.000    0.000

    pass zenith, station tilted
    time                      azimuth  unwrapped  elevation  horizon  az_rate  el_rate
    2027-01-07T10:10:00.000Z   22.295     22.295     77.014   90.000
    2027-01-07T10:11:00.000Z   22.295     22.295     77.014   90.000    0.000    0.000

    """
  with_plan(plan, () => { expect run_command("track plan") == CommandResult { stdout } })
}

test "track lists every pass, as it's seen from where the station is" with scenarios {
  // The station is two degrees north, so its horizon leans that far from the origin's.
  plan = opening(["far lat=50 el_rate=3"], margin: 1) + """
    pass north
    2027-01-07T10:00:00Z 0 30
    2027-01-07T10:00:01Z 0 31
    pass south
    2027-01-07T11:00:00Z 180 30
    2027-01-07T11:00:01Z 180 28
    """
  stdout = """
    pass north, station far
    time                      azimuth  unwrapped  elevation  horizon  az_rate  el_rate
    2027-01-07T10:00:00.000Z    0.000      0.000     32.000   32.000
    2027-01-07T10:00:01.000Z    0.000      0.000     33.000   33.000    0.000    1.000

    pass south, station far
    time                      azimuth  unwrapped  elevation  horizon  az_rate  el_rate
    2027-01-07T11:00:00.000Z  180.000    180.000     28.000   28.000
    2027-01-07T11:00:01.000Z  180.000    180.000     26.000   26.000    0.000    2.000

    """
  stderr = needs_ranges("north", "far", 222_408) + needs_ranges("south", "far", 222_408)
  with_plan(plan, () => {
    expect run_command("track plan") == CommandResult { stdout, stderr }
  })
}
