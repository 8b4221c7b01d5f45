// Builds passes for tests from a line of text for each station.
import model/motion { Limits, Pointing }
import ./windows { PassViews, View }

pub const limits = Limits { azimuth_rate: 10_000, elevation_rate: 10_000, mask: 5000 }

// Each character is a look, a second after the one before. A dot is below the mask. A digit is an
// azimuth in tens of degrees, so a mount can turn by one digit a second. A caret is at azimuth 0,
// but too far above the digits to reach in a second.
pub fn sketch(stations: [Str]) -> PassViews {
  times = List.filled_by(stations[0].size, i => i * 1000)
  views = stations.map(line => View {
    limits,
    pointings: List.filled_by(line.size, i => pointing(times[i], line.bytes[i])),
    is_busy: List.filled(line.size - 1, false),
  })

  PassViews { times: times.map(time => time), views }
}

fn pointing(time: Int, symbol: u8) -> Pointing {
  elevation = match symbol {
    '.' => 4999
    '^' => 15_001
    else => 5000
  }

  azimuth = Int(symbol.to_digit(10) else 0) * 10_000
  Pointing { time, azimuth, elevation, horizon_elevation: elevation }
}
