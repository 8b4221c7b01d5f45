// Works out why a station didn't take an uncovered interval. This explains a finished schedule, and
// plays no part in choosing one.
pub module

import model/units { Time }
import ./pass_views { Obstacle, PassViews, can_follow, can_follow_step, meets_min_segment }
import ./windows { Window }
import ./wraps { most_paths }

pub type Reason =
  | blocked(Obstacle)  // It can't follow the step.
  | too_short  // It could follow the step, but not for as long as `min_segment`.
  | changeover  // It could follow the step, but there's no time for a slew or for the margin.

// How near the station came to taking the step.
fn Reason.nearness(self) -> Int {
  match self {
    :blocked(obstacle) => Int(obstacle)
    :too_short => Obstacle.all.size
    :changeover => Obstacle.all.size + 1
  }
}

// Returns the station's reason for each step from `start` to `end`, with no repeats.
pub fn between(pass: PassViews, station: Size, start: Time, end: Time) -> List<Reason> {
  var found = List<Reason>()

  // For each path, the last stretch that was measured. That answers for all of its steps.
  var stretches: [Window?; most_paths] = [none; most_paths]
  for step in look_at(pass, start)..look_at(pass, end) {
    // The path that comes nearest gives the reason.
    var nearest = Reason.blocked(:mask)
    for path in 0..pass.views[station].paths.size {
      reason: Reason = if pass.obstacle(station, path, step) is some(obstacle) {
        :blocked(obstacle)
      } else {
        stretch = match stretches[path] {
          some(known) if step < known.last => known
          else => stretch_around(pass, station, path, step)
        }

        stretches[path] = stretch
        if pass.is_long_enough(stretch.first, stretch.last) { :changeover } else { :too_short }
      }

      if reason.nearness() > nearest.nearness() { nearest = reason }
    }

    found.push_unique(nearest)
  }

  found
}

// Widens a step that the station can follow, until it's long enough or can go no further.
fn stretch_around(pass: PassViews, station: Size, path: Size, step: Size) -> Window {
  require station < pass.views.size,
    path < pass.views[station].paths.size,
    step + 1 < pass.times.size
  proved require can_follow_step(pass.views[station], path, step)
  claim result.first <= step < result.last
  claim can_follow(pass, station, path, result.first, result.last)

  // If it's too short, no stretch that has the step goes any further.
  claim meets_min_segment(pass, result.first, result.last)
    or every last in step + 1..pass.times.size {
      every first in 0..step + 1 {
        if can_follow(pass, station, path, first, last) {
          result.first <= first and last <= result.last
        }
      }
    }

  var first = step, last = step + 1
  while not pass.is_long_enough(first, last) {
    invariant first <= step < last and can_follow(pass, station, path, first, last)

    if last + 1 < pass.times.size and pass.obstacle(station, path, last) is none {
      last += 1
    } else if first > 0 and pass.obstacle(station, path, first - 1) is none {
      first -= 1
    } else {
      break
    }
  }

  Window { station, path, first, last }
}

fn look_at(pass: PassViews, time: Time) -> Size { pass.times.partition_point(each => each < time) }
