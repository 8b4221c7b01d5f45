// Reads a plan from its text. README.md describes the format.
pub module

import model/motion { Limits, Stops }
import model/plan { Location, Look, Orientation, Pass, Plan, Station, longest_gap_minutes }
import model/units { Milliseconds, full_turn }
import ./fields { Field, Mistake, Settings }

// `line` is none if something is missing from the plan as a whole.
pub data Error { line: Int?, message: Text }

const location_keys: List<Str> = ["lat", "lon", "height"]
const mount_keys: List<Str> = ["yaw", "pitch", "roll", "az_rate", "el_rate", "mask"]
const stop_keys: List<Str> = ["az_min", "az_max"]

// No real height or range comes near this. It keeps the geometry's floats finite.
const farthest = 1e15

// What has been read so far. Maps keep the order of the file.
type Draft {
  origin: Location? = none,
  margin: Milliseconds? = none,
  min_segment: Milliseconds? = none,
  stations: Map<Text, Station> = Map(),
  pass_names: Set<Text> = Set(),
  passes: List<DraftPass> = [],
}

type DraftPass { name: Text, line: Int, looks: List<Look> = [] }

pub fn parse(text: Str) -> Plan fails Error {
  var draft = Draft {}
  for index, line in text.trim_prefix("\u{feff}").lines() {
    (content, _comment) = line.cut('#')
    draft.add_line(content.words().list(), index + 1) catch mistake {
      fail Error { line: index + 1, message: mistake.message }
    }
  }

  draft.finish()
}

fn Draft.add_line(edit self, words: [Str], line: Int) {
  match words {
    [] => {}
    ["origin", ..] => {
      if @origin is not none { fail Mistake { message: "the origin is given twice" } }
      @origin = parse_location(Settings(words[1..], location_keys))
    }
    ["margin", seconds] => {
      if @margin is not none { fail Mistake { message: "the margin is given twice" } }
      @margin = Field { name: "the margin", text: seconds }.thousandths()
    }
    ["margin", ..] => fail Mistake { message: "expected: margin SECONDS" }
    ["min_segment", seconds] => {
      if @min_segment is not none { fail Mistake { message: "min_segment is given twice" } }
      @min_segment = Field { name: "min_segment", text: seconds }.thousandths()
    }
    ["min_segment", ..] => fail Mistake { message: "expected: min_segment SECONDS" }
    ["station", name, ..] if not name.contains("=") => {
      if @stations.has(name) { fail Mistake { message: "there's already a station {name}" } }
      @stations[name] = parse_station(name, words[2..])
    }
    ["station", ..] => fail Mistake { message: "expected: station NAME key=value ..." }
    ["pass", name] => {
      if @pass_names.has(name) { fail Mistake { message: "there's already a pass {name}" } }
      @pass_names.add(name)
      @passes.push(DraftPass { name: parse_name(name), line })
    }
    ["pass", ..] => fail Mistake { message: "expected: pass NAME" }
    [first, ..] if first.bytes[0].is_digit() => @add_look(parse_look(words))
    [first, ..] => fail Mistake {
      message: "expected origin, margin, min_segment, station, pass or a time, not \"{first}\"",
    }
  }
}

fn Draft.add_look(edit self, look: Look) {
  edit pass = @passes.last() else fail Mistake { message: "a look needs a pass line above it" }
  if pass.looks.last() is some(previous) {
    if look.time <= previous.time {
      fail Mistake { message: "each look must be later than the one before it" }
    }

    // A mixture would make the satellite seem to jump.
    if (look.range_km is none) != (previous.range_km is none) {
      fail Mistake { message: "a pass must have a range on all of its looks, or on none" }
    }

    if look.time - previous.time > longest_gap_minutes * 60_000 {
      fail Mistake {
        message: "each look must be at most {longest_gap_minutes} minutes after the one before it",
      }
    }
  }

  pass.looks.push(look)
}

fn Draft.finish(take self) -> Plan {
  origin = @origin else fail Error { line: none, message: "the plan has no origin line" }
  margin = @margin else fail Error { line: none, message: "the plan has no margin line" }
  if @stations.is_empty() {
    fail Error { line: none, message: "the plan has no station line" }
  }

  var passes = List<Pass>()
  for pass in take @passes {
    if pass.looks.size < 2 {
      fail Error { line: pass.line, message: "pass {pass.name} needs at least two looks" }
    }

    passes.push(Pass { name: pass.name, looks: pass.looks })
  }

  Plan { origin, margin, min_segment: @min_segment else 0, stations: @stations.values(), passes }
}

// Names are printed as they are, so they mustn't be able to control a terminal.
fn parse_name(word: Str) -> Text {
  if word.char_list().any(char => char.is_unsafe_to_print()) {
    fail Mistake { message: "a name can't have a control character" }
  }

  word
}

fn parse_location(settings: Settings) -> Location {
  Location {
    latitude: settings.required("lat").number(-90, 90),
    longitude: settings.required("lon").angle(),
    height_m: settings.optional("height", "0").number(-farthest, farthest),
  }
}

fn parse_station(name: Str, words: [Str]) -> Station {
  settings = Settings(words, location_keys + mount_keys + stop_keys)
  Station {
    name: parse_name(name),
    location: parse_location(settings),
    orientation: Orientation {
      yaw: settings.optional("yaw", "0").angle(),
      pitch: settings.optional("pitch", "0").angle(),
      roll: settings.optional("roll", "0").angle(),
    },
    limits: Limits {
      azimuth_rate: settings.required("az_rate").thousandths(),
      elevation_rate: settings.required("el_rate").thousandths(),
      mask: settings.required("mask").mask(),
      stops: parse_stops(settings),
    },
  }
}

fn parse_stops(settings: Settings) -> Stops? {
  if not stop_keys.any(key => settings.has(key)) { return none }
  low = settings.required("az_min").stop()
  az_max = settings.required("az_max")
  high = az_max.stop()
  if not (low < high <= low + 2 * full_turn) { fail az_max.mistake("above az_min, by at most 720") }
  Stops { low, high }
}

fn parse_look(words: [Str]) -> Look {
  if words.size is not 3 | 4 {
    fail Mistake { message: "expected: TIME AZIMUTH ELEVATION [RANGE]" }
  }

  Look {
    time: Field { name: "a time", text: words[0] }.time(),
    azimuth: Field { name: "an azimuth", text: words[1] }.angle(),
    elevation: Field { name: "an elevation", text: words[2] }.number(-90, 90),
    range_km: words.get(3).map(text => Field { name: "a range", text }.number(0.001, farthest)),
  }
}
