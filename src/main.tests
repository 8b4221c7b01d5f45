// These tests run the real main on a simulated machine.
import server/scenarios { CommandResult, run_command, start_command }

const across_north = """
  origin lat=48 lon=11
  margin 1
  station level  lat=48 lon=11 az_rate=3 el_rate=3 mask=5
  station tilted lat=48 lon=11 pitch=15 az_rate=3 el_rate=3 mask=5
  pass north
  2027-01-07T10:00:00Z 358 30
  2027-01-07T10:00:01Z 0 31
  2027-01-07T10:00:04Z 2 30
  """

fn with_plan(plan: Str, scene: fn()) {
  scenarios.run(main, autostart: false, files: [("plan", plan)], scene)
}

test "track lists each mount's angles and rates" with scenarios {
  stdout = """
    pass north, station level
    time                      azimuth  unwrapped  elevation  horizon  az_rate  el_rate
    2027-01-07T10:00:00.000Z  358.000    358.000     30.000   30.000
    2027-01-07T10:00:01.000Z    0.000    360.000     31.000   31.000    2.000    1.000
    2027-01-07T10:00:04.000Z    2.000    362.000     30.000   30.000    0.667    0.334

    pass north, station tilted
    time                      azimuth  unwrapped  elevation  horizon  az_rate  el_rate
    2027-01-07T10:00:00.000Z  358.207    358.207     15.008   30.000
    2027-01-07T10:00:01.000Z    0.000    360.000     16.000   31.000    1.793    0.992
    2027-01-07T10:00:04.000Z    1.793    361.793     15.008   30.000    0.598    0.331

    """
  with_plan(across_north, () => {
    expect run_command("track plan") == CommandResult { stdout }
    expect run_command("track -", input: across_north) == CommandResult { stdout }
  })
}

fn refused(message: Str) -> CommandResult {
  CommandResult { exit_code: 2, stderr: "keyhole: {message}\n" }
}

test "a plan that can't be read prints nothing, and exits with 2" with scenarios {
  with_plan(across_north + "\npass late", () => {
    expect run_command("track plan") == refused("line 9: pass late needs at least two looks")
    expect run_command("track -", input: "") == refused("the plan has no origin line")
    expect run_command("track x") == refused(`"x": no such file or folder`)

    scenarios.write_file("binary", [0xff])
    expect run_command("track binary") == refused("the plan isn't UTF-8 text")
  })
}

test "a reader that goes away ends the tool with 141" with scenarios {
  with_plan(across_north, () => {
    process = start_command("track plan")
    process.close_output()
    expect process.wait_for_exit(1m) == 141
  })
}
