// Writes results as text for the operator.
import time
import unicode
import handoff/pass_views { PassViews }
import handoff/reasons { Reason }
import handoff/roster { PassSchedule }
import handoff/segments { Segment }
import handoff/timeline { Interval }
import model/motion { Pointing }
import model/plan { Station }
import model/units { Time }
import ./closer_looks
import ./ranges { Outlier }

// Gives a line to each segment, handoff and uncovered interval.
pub fn schedule(pass_name: Str, stations: [Station], pass: PassSchedule) -> Text {
  covered = pass.intervals.filter(each => each.segment is not none).sum(duration)
  total = pass.intervals.sum(duration)
  var text = "pass {pass_name}: {decimal(covered)} s of {decimal(total)} s covered\n"
  for i, interval in pass.intervals {
    span = "{timestamp(interval.start)} to {timestamp(interval.end)}"
    some(segment) = interval.segment else {
      text.add("  uncovered  {span}  {explanation(stations, pass.seen, interval)}\n")
      continue
    }

    name = stations[segment.station].name
    if i > 0 and pass.intervals[i - 1].segment is some(outgoing) {
      who = "{stations[outgoing.station].name} to {name}"
      since = timestamp(pass.seen.times[segment.acquire])
      text.add("  handoff    {timestamp(interval.start)}  {who}, both tracking from {since}\n")
    }

    figures = peak_rates(pass.seen, segment) + positions(pass.seen, segment)
    text.add("  segment    {span}  {name}, {figures}\n")
  }

  text
}

fn duration(interval: Interval) -> Int { interval.end - interval.start }

fn peak_rates(seen: PassViews, segment: Segment) -> Text {
  pointings = segments.pointings(seen, segment)
  var azimuth = 0, elevation = 0
  for step in segment.first..segment.last {
    azimuth = max(azimuth, motion.azimuth_rate(pointings[step], pointings[step + 1]))
    elevation = max(elevation, motion.elevation_rate(pointings[step], pointings[step + 1]))
  }

  "peak az_rate {decimal(azimuth)}, el_rate {decimal(elevation)}"
}

// For a mount with stops, says where it starts and ends. It starts with its overlap.
fn positions(seen: PassViews, segment: Segment) -> Text {
  if seen.views[segment.station].limits.stops is none { return "" }
  pointings = segments.pointings(seen, segment)
  (first, last) = (pointings[segment.acquire], pointings[segment.last])
  ", azimuth {decimal(first.position())} to {decimal(last.position())}"
}

// Says what stands in each station's way.
fn explanation(stations: [Station], seen: PassViews, interval: Interval) -> Text {
  var parts = List<Text>()
  for at, station in stations {
    found = reasons.between(seen, at, interval.start, interval.end)
    parts.push("{station.name}: {found.map(describe).join(", ")}")
  }

  parts.join("; ")
}

table describe(reason: Reason) -> Str {
  :blocked(:mask)           => "mask"
  :blocked(:azimuth_rate)   => "az_rate"
  :blocked(:elevation_rate) => "el_rate"
  :blocked(:azimuth_stop)   => "az_stop"
  :blocked(:busy)           => "busy"
  :too_short                => "min_segment"
  :changeover               => "slew or margin"
}

pub fn ranges_warning(pass_name: Str, stations: [Station], outlier: Outlier) -> Text {
  place = "{stations[outlier.station].name} is {outlier.meters} m from the origin"
  "warning: pass {pass_name} needs ranges: {place}"
}

pub fn closer_looks_warning(
  pass_name: Str,
  stations: [Station],
  warning: closer_looks.Warning,
) -> Text {
  why: Text = match warning {
    :detour(detour) => {
      miss = "{stations[detour.station].name} may point {detour.degrees.to_fixed(1)} degrees off"
      "after {timestamp(detour.start)}, {miss}"
    }
    :only_two_looks => "it has only two"
  }

  "warning: pass {pass_name} needs closer looks: {why}"
}

// Lists a station's pointings. Each rate is for the step that ends on its row.
pub fn track(pass: Str, station: Str, pointings: [Pointing]) -> Text {
  var rows: List<List<Text>> = [
    ["time", "azimuth", "unwrapped", "elevation", "horizon", "az_rate", "el_rate"],
  ]
  unwrapped = motion.unwrapped_azimuths(pointings)
  for i, here in pointings {
    var row: List<Text> = [
      timestamp(here.time),
      decimal(here.azimuth),
      decimal(unwrapped[i]),
      decimal(here.elevation),
      decimal(here.horizon_elevation),
    ]
    if i > 0 {
      row.push(decimal(motion.azimuth_rate(pointings[i - 1], here)))
      row.push(decimal(motion.elevation_rate(pointings[i - 1], here)))
    }

    rows.push(row)
  }

  columns = unicode.format_table(rows, [:left, :right, :right, :right, :right, :right, :right])
  "pass {pass}, station {station}\n{columns}"
}

fn timestamp(at: Time) -> Text { time.format_ms(Moment.from_ms(at)) }

type Thousandths = Decimal(3)

// Shows millidegrees as degrees, or milliseconds as seconds.
fn decimal(thousandths: Int) -> Text { Thousandths.units(thousandths).text() }
