// Builds passes for tests from a line of text for each station.
import model/motion { Limits, Pointing, Stops }
import model/units { Milliseconds }
import ./pass_views { PassViews, View, MountPath }
import ./wraps

pub const limits = Limits { azimuth_rate: 10_000, elevation_rate: 10_000, mask: 5000 }

// Each character is a look, a second after the one before. A dot is below the mask. A digit is an
// azimuth in tens of degrees, so a mount can turn by one digit a second. A caret is at azimuth 0,
// but too far above the digits to reach in a second.
pub fn sketch(stations: [Str], min_segment: Milliseconds = 0) -> PassViews {
  pass_of(stations.map(line => view_of(limits, line, 10_000)), min_segment)
}

// Here a digit is an eighth of a turn, so 7 is next to 0, and a mount can still turn by one digit a
// second. Each line comes after its station's stops, which are in eighths too.
pub fn sketch_with_stops(stations: [(Int, Int, Str)], min_segment: Milliseconds = 0) -> PassViews {
  views = stations.map(((low, high, line)) => {
    stops = Stops { low: low * 45_000, high: high * 45_000 }
    view_of(Limits { ..limits, azimuth_rate: 45_000, stops }, line, 45_000)
  })

  pass_of(views, min_segment)
}

// Returns the pass with its first station alone, which is busy all the time on this path.
pub fn with_busy_path(pass: PassViews, path: Size) -> PassViews {
  var view = pass.views[0]
  view.paths[path].is_busy = List.filled(pass.times.size - 1, true)
  PassViews { ..pass, views: [view] }
}

fn pass_of(views: [View], min_segment: Milliseconds) -> PassViews {
  PassViews { times: views[0].paths[0].pointings.map(each => each.time), views, min_segment }
}

fn view_of(mount: Limits, line: Str, per_digit: Int) -> View {
  track = List.filled_by(line.size, i => pointing(i * 1000, line.bytes[i], per_digit))
  is_busy = List.filled(line.size - 1, false)
  paths = wraps.paths(mount.stops, track)
  View { limits: mount, paths: paths.map(pointings => MountPath { pointings, is_busy }) }
}

fn pointing(time: Int, symbol: u8, per_digit: Int) -> Pointing {
  elevation = match symbol {
    '.' => 4999
    '^' => 15_001
    else => 5000
  }

  azimuth = Int(symbol.to_digit(10) else 0) * per_digit
  Pointing { time, azimuth, elevation, horizon_elevation: elevation }
}
