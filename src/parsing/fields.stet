// Reads the single values on a line of a plan. Each range is checked here, once.
import time
import model/units { Elevation, Stop, Time }

// What's wrong with a line, in words for the operator.
internal data Mistake { message: Text }

// A value as it was written, with what to call it in a message.
internal data Field { name: Str, text: Str }

internal fn Field.number(self, low: F64, high: F64) -> F64 {
  if @text.to_float() is some(number) and low <= number <= high { return number }
  fail @mistake("a number from {low} to {high}")
}

// An angle that goes all the way around, which may be written in either direction.
internal fn Field.angle(self) -> F64 { @number(-360, 360) }

// Limits and margins are read exactly, so that rounding can never loosen one.
type Exact = Decimal(3)

internal fn Field.thousandths(self) -> Int {
  claim if succeeds { result >= 0 }

  if Exact.read(@text) is some(number) and number >= 0 { return number.units }
  fail @mistake("a number from 0 up, with at most 3 decimals")
}

internal fn Field.mask(self) -> Elevation {
  if Exact.read(@text) is some(number) and Elevation.of(number.units) is some(mask) { return mask }
  fail @mistake("a number from -90 to 90, with at most 3 decimals")
}

internal fn Field.stop(self) -> Stop {
  if Exact.read(@text) is some(number) and Stop.of(number.units) is some(stop) { return stop }
  fail @mistake("a number from -720 to 720, with at most 3 decimals")
}

internal fn Field.time(self) -> Time {
  stamp = time.Timestamp.parse(@text) catch _ { fail @mistake("like 2027-01-07T10:00:00.250Z") }
  (seconds, nanoseconds) = stamp.to_parts()
  if nanoseconds % 1_000_000 != 0 { fail @mistake("in whole milliseconds") }
  seconds * 1000 + nanoseconds / 1_000_000
}

internal fn Field.mistake(self, expected: Str) -> Mistake {
  Mistake { message: "{@name} must be {expected}, not \"{@text}\"" }
}

// The words of the form key=value on one line.
internal type Settings { fields: List<Field> }

internal fn Settings.new(words: [Str], keys: [Str]) -> Settings {
  var fields = List<Field>()
  for word in words {
    (name, some(text)) = word.cut('=')
      else fail Mistake { message: "expected key=value, not \"{word}\"" }
    if not keys.has(name) {
      fail Mistake { message: "unknown key \"{name}\": the keys are {keys.join(", ")}" }
    }

    if fields.any(field => field.name == name) { fail Mistake { message: "{name} is given twice" } }
    fields.push(Field { name, text })
  }

  Settings { fields }
}

internal fn Settings.has(self, name: Str) -> Bool { @fields.any(field => field.name == name) }

internal fn Settings.optional(self, name: Str, if_missing: Str) -> Field {
  @fields.first_where(field => field.name == name) else Field { name, text: if_missing }
}

internal fn Settings.required(self, name: Str) -> Field {
  @fields.first_where(field => field.name == name)
    else fail Mistake { message: "{name}= is missing" }
}
