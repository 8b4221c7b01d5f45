// Runs the real main on a simulated machine. This file has what those tests share, and the tests of
// the command as a whole. The rest are in end_to_end/, with a file for each subject.
import server/scenarios { CommandResult, run_command, start_command }

pub fn with_plan(plan: Str, scene: fn()) {
  scenarios.run(main, autostart: false, files: [("plan", plan)], scene)
}

// The schedule command succeeds, and prints exactly this.
pub fn expect_schedule(plan: Str, stdout: Str, stderr: Str = "") {
  with_plan(plan, () => {
    expect run_command("schedule plan") == CommandResult { stdout, stderr }
  })
}

pub fn needs_ranges(pass: Str, station: Str, meters: Int) -> Text {
  "keyhole: warning: pass {pass} needs ranges: {station} is {meters} m from the origin\n"
}

// The warning about closer looks starts like this, and goes on in one of the two ways below.
pub fn needs_closer_looks(pass: Str) -> Text {
  "keyhole: warning: pass {pass} needs closer looks: "
}

pub fn may_point_off(pass: Str, time: Str, station: Str, degrees: Str) -> Text {
  needs_closer_looks(pass) + "after 2027-01-07T{time}Z, {station} may point {degrees} degrees off\n"
}

pub fn has_only_two(pass: Str) -> Text { needs_closer_looks(pass) + "it has only two\n" }

// All that a station needs. These put a level mount at the origin.
const usual_settings: List<Str> = ["lat=48", "lon=11", "az_rate=3", "el_rate=2", "mask=5"]

// Returns a plan's lines as far as its first pass. Each station is given as its name, and any
// settings that aren't the usual ones.
pub fn opening(stations: [Str], margin: Int = 10) -> Text {
  var lines = "origin lat=48 lon=11\nmargin {margin}\n"
  for station in stations {
    rest = usual_settings.filter(setting => not station.contains(" {setting.cut('=').0}="))
    lines.add("station {station} {rest.join(" ")}\n")
  }

  lines
}

pub const across_north = opening(["level el_rate=3", "tilted pitch=15 el_rate=3"], margin: 1) + """
  pass north
  2027-01-07T10:00:00Z 358 30
  2027-01-07T10:00:01Z 0 31
  2027-01-07T10:00:04Z 2 30
  """

// It rises in the south and goes straight overhead, where the level mount would have to turn half
// a circle in one step. The tilted mount has a higher mask.
pub const overhead =
  opening(["level el_rate=3", "tilted roll=20 el_rate=3 mask=25"], margin: 15) + """
    pass overhead
    2027-01-07T10:00:00.000Z 180 0
    2027-01-07T10:00:20.001Z 180 10
    2027-01-07T10:00:40.000Z 180 30
    2027-01-07T10:01:00.000Z 180 50
    2027-01-07T10:01:20.000Z 180 70
    2027-01-07T10:01:40.000Z 0 90
    2027-01-07T10:02:00.000Z 0 70
    2027-01-07T10:02:20.000Z 0 50
    2027-01-07T10:02:40.000Z 0 30
    2027-01-07T10:03:00.000Z 0 10
    """

// Those looks are 20 degrees apart, which is too few for the turn that the tilted mount makes.
pub const overhead_warning = may_point_off("overhead", "10:01:40.000", "tilted", "2.4")

pub const low_pass = """
  pass low
  2027-01-07T10:00:00Z 100 40
  2027-01-07T10:00:01Z 101 40
  2027-01-07T10:00:02Z 102 40
  """

const readme: Str = embed "../README.md"
const example_files = embed "../examples/"

fn example(file_name: Str) -> Text {
  (_, bytes) = example_files.first_where(((name, _)) => name == file_name)
    else panic("there's no {file_name} in examples/")
  bytes.utf8_lossy()
}

test "each example gets the schedule that's beside it" with scenarios {
  name = each("bridge", "overhead", "stops", "short")
  expect_schedule(example("{name}.plan"), example("{name}.schedule"))
}

test "the README shows each of its examples' plans, commands and schedules" {
  name = each("bridge", "stops", "short")
  expect readme.contains("```text\n{example("{name}.plan")}```")
  expect readme.contains("./keyhole schedule examples/{name}.plan")
  expect readme.contains("```text\n{example("{name}.schedule")}```")
}

test "the parser's errors give the spelling of every keyword and key in the examples" {
  for (name, bytes) in example_files {
    if name.ends_with(".plan") {
      plan_file.expect_errors_to_give_spellings(bytes.utf8_lossy())
    }
  }
}

test "a reader that goes away ends the tool with 141" with scenarios {
  with_plan(across_north, () => {
    process = start_command("track plan")
    process.close_output()
    expect process.wait_for_exit(1m) == 141
  })
}
