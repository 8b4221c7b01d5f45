// Plans that are refused. The parser's own tests have each mistake's message.
import server/scenarios { CommandResult, run_command }
import ../main { across_north, low_pass, opening, with_plan }
import ./min_segment { dip }
import ./ranges { off_origin }
import ./stops { one_turn }

fn refused(message: Str) -> CommandResult {
  CommandResult { exit_code: 2, stderr: "keyhole: {message}\n" }
}

test "a plan that can't be read prints nothing, and exits with 2" with scenarios {
  with_plan(across_north + "\npass late", () => {
    expect run_command("track plan") == refused("line 9: pass late needs at least two looks")
    expect run_command("track -", input: "") == refused("the plan has no origin line")
    expect run_command("track x") == refused(`"x": no such file or folder`)

    scenarios.write_file("binary", [0xff])
    expect run_command("track binary") == refused("the plan isn't UTF-8 text")
  })
}

test "a bad plan gets no warning for the passes above its mistake" with scenarios {
  with_plan(off_origin + "\npass late", () => {
    expect run_command("{each("schedule", "track")} plan")
      == refused("line 9: pass late needs at least two looks")
  })
}

test "a pass with over 30 minutes between two looks is a bad plan" with scenarios {
  two_passes_as_one = """
    pass first
    2027-01-08T10:07:51Z 355.954 5.063
    2027-01-08T10:07:52Z 356.119 5.041
    2027-01-08T13:27:31Z 356.756 5.036
    2027-01-08T13:27:32Z 356.906 5.073
    pass second
    2027-01-08T12:00:00Z 90 20
    2027-01-08T12:00:10Z 91 21
    """
  hourly = """
    pass low
    2027-01-09T12:00:00Z 90 20
    2027-01-09T12:00:10Z 91 21
    pass gto
    2027-01-09T19:00:00Z 145.05 30.53
    2027-01-09T20:00:00Z 151.38 36.72
    2027-01-09T21:00:00Z 153.62 42.10
    2027-01-09T22:00:00Z 135.29 42.34
    """
  (passes, line) = each((two_passes_as_one, 7), (hourly, 9))
  with_plan(opening(["a"]) + passes, () => {
    expect run_command("{each("schedule", "track")} plan")
      == refused("line {line}: each look must be at most 30 minutes after the one before it")
  })
}

test "a plan with only one stop is refused" with scenarios {
  with_plan(one_turn.replace(" az_max=360", ""), () => {
    expect run_command("{each("schedule", "track")} plan") == refused("line 3: az_max= is missing")
  })
}

test "a plan with a bad or repeated min_segment is refused" with scenarios {
  (plan, message) = each(
    (
      dip.replace("min_segment 30", "min_segment -30"),
      `line 4: min_segment must be a number from 0 up, with at most 3 decimals, not "-30"`,
    ),
    (dip + "\nmin_segment 30", "line 16: min_segment is given twice"),
  )
  with_plan(plan, () => {
    expect run_command("{each("schedule", "track")} plan") == refused(message)
  })
}

test "the error for a misspelled min_segment lists it among the kinds of line" with scenarios {
  with_plan(opening(["a"]) + "min_segmnt 3\n" + low_pass, () => {
    expect run_command("schedule plan") == refused(
      `line 4: expected origin, margin, min_segment, station, pass or a time, not "min_segmnt"`
    )
  })
}
