// The whole-number units that every layer shares.
pub module

import time

// Angles are in millidegrees.
pub const quarter_turn = 90_000
pub const half_turn = 180_000
pub const full_turn = 360_000

pub type Azimuth = Int where 0 <= it < full_turn
pub type AzimuthStep = Int where -half_turn < it <= half_turn
pub type Elevation = Int where -quarter_turn <= it <= quarter_turn

// A mount's position is its azimuth plus some whole turns. An end stop is within two turns of 0.
pub type Stop = Int where -2 * full_turn <= it <= 2 * full_turn
pub type Turns = Int where -2 <= it <= 3  // enough for any position up to a turn past a stop

// Millidegrees per second.
pub type Rate = Int where it >= 0

// Milliseconds since 1970, in UTC.
pub type Time = Int where time.min_millis <= it <= time.max_millis

pub type Milliseconds = Int where it >= 0

// Returns the nearest whole number to a measure that isn't negative, or none if no Int is near it.
// A half rounds up, even if float error has left it a hair short.
pub fn round_half_up(measure: F64) -> Int? { measure.round_to(6).round().to_int() }
