// Writes results as text for the operator.
import time
import unicode
import model/motion { Pointing }
import model/units { Time }

// Lists a station's pointings. Each rate is for the step that ends on its row.
pub fn track(pass: Str, station: Str, pointings: [Pointing]) -> Text {
  var rows: List<List<Text>> = [
    ["time", "azimuth", "unwrapped", "elevation", "horizon", "az_rate", "el_rate"],
  ]
  unwrapped = motion.unwrapped_azimuths(pointings)
  for i, here in pointings {
    var row: List<Text> = [
      timestamp(here.time),
      decimal(here.azimuth),
      decimal(unwrapped[i]),
      decimal(here.elevation),
      decimal(here.horizon_elevation),
    ]
    if i > 0 {
      row.push(decimal(motion.azimuth_rate(pointings[i - 1], here)))
      row.push(decimal(motion.elevation_rate(pointings[i - 1], here)))
    }

    rows.push(row)
  }

  columns = unicode.format_table(rows, [:left, :right, :right, :right, :right, :right, :right])
  "pass {pass}, station {station}\n{columns}"
}

fn timestamp(at: Time) -> Text { time.format_ms(Moment.from_ms(at)) }

type Thousandths = Decimal(3)

// Shows millidegrees as degrees, or milliseconds as seconds.
fn decimal(thousandths: Int) -> Text { Thousandths.units(thousandths).text() }
