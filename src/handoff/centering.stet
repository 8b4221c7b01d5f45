// Moves each segment to the wrap that's nearest the middle of its stops, and changes nothing else.
//
// This comes after the planner, since a segment that's cut short by a handoff may fit on more wraps
// than its window does. A wrap is only open to a segment if its station can still fly the later
// ones, so the options are found from the last segment back, and chosen from the first one on.
part centering_proofs

import model/motion { Stops, position_of }
import ./pass_views { PassViews }
import ./segments { Segment, has_time_for_slews, is_flyable, leaves_time_to_slew }

internal fn center(pass: PassViews, take chain: List<Segment>) -> List<Segment> {
  proved require (every segment in chain { is_flyable(pass, segment) })
    and has_time_for_slews(pass, chain)
  claim never panics
  claim result.size == (old chain).size
    and every at, segment in result { is_rewrapped(pass, (old chain)[at], segment) }
  claim has_time_for_slews(pass, result)
  claim segments.covered_time(pass, result) == segments.covered_time(pass, old chain)

  // No segment could move to a wrap that ranks better, with the others left as they are.
  claim every at in 0..result.size { is_centered(pass, result, at) }

  if pass.views.all(view => view.paths.size <= 1) { return chain }

  var centered = List<Segment>()
  var latest: List<Size?> = List.filled(pass.views.size, none)
  found = find_options(pass, chain)
  for at, options in found {
    invariant centered.size == at and every i in 0..at { found[i].has(centered[i]) }
    invariant has_time_for_slews(pass, centered)
    invariant are_latest(pass, chain, at, latest)
    invariant every i in 0..at { is_rewrapped(pass, chain[i], centered[i]) }
    invariant every i in 0..at { is_best_of(pass, centered[..i], centered[i], found[i]) }

    previous = latest[chain[at].station]
    prove every option in options { is_rewrapped(pass, chain[at], option) }
    prove if previous is some(earlier) {
      is_next(chain, earlier, at) and can_go_on(pass, chain, found, earlier, centered[earlier])
    }

    best = match previous {
      none => most_central(pass, options)
      some(earlier) => most_central(pass, reachable_from(pass, centered[earlier], options))
    }

    prove every i in 0..at { leaves_time_to_slew(pass, centered[i], best) } by {
      if previous is some(earlier) and i < earlier {
        slews_join(pass, centered[i], centered[earlier], best)
      }
    }

    prove is_best_of(pass, centered, best, options)
    centered.push(best)
    latest[chain[at].station] = at
  }

  prove every at in 0..centered.size { is_centered(pass, centered, at) } by {
    best_option_is_centered(pass, chain, found, centered, at)
  }

  proof same_coverage(pass, chain, centered)
  centered
}

// Returns each segment on every wrap where it can be flown, and can be followed by one of the
// options for its station's next segment.
fn find_options(pass: PassViews, chain: [Segment]) -> List<List<Segment>> {
  proved require (every segment in chain { is_flyable(pass, segment) })
    and has_time_for_slews(pass, chain)
  claim never panics
  claim result.size == chain.size
    and every at in 0..chain.size { are_options(pass, chain, result, at) }

  var found = List.filled(chain.size, List<Segment>())
  var upcoming: List<Size?> = List.filled(pass.views.size, none)
  for at, segment in reverse chain {
    invariant found.size == chain.size and are_upcoming(pass, chain, at, upcoming)
    invariant every done in at..chain.size { are_options(pass, chain, found, done) }

    next = upcoming[segment.station]
    var options = on_each_wrap(pass, segment)
    if next is some(later) { options = leading_to(pass, options, found[later]) }

    prove every later in at + 1..chain.size { is_next(chain, at, later) == (next == later) }
    prove every option in options { can_go_on(pass, chain, found, at, option) }
    prove every option: Segment {
      if is_rewrapped(pass, segment, option) and can_go_on(pass, chain, found, at, option) {
        options.has(option)
      }
    }

    prove if next is some(later) {
      found[later].has(chain[later]) and leaves_time_to_slew(pass, segment, chain[later])
    }

    prove is_rewrapped(pass, segment, segment) and options.has(segment)
    spec before = found
    found[at] = options
    prove are_options(pass, chain, found, at) by {
      later_options_decide(pass, chain, before, found, at)
    }

    prove every done in at + 1..chain.size { are_options(pass, chain, found, done) } by {
      later_options_decide(pass, chain, before, found, done)
    }

    upcoming[segment.station] = at
  }

  found
}

// Returns the segment on every wrap where it can be flown.
fn on_each_wrap(pass: PassViews, segment: Segment) -> List<Segment> {
  proved require is_flyable(pass, segment)
  claim never panics
  claim every option in result { is_rewrapped(pass, segment, option) }
  claim every option: Segment {
    if is_rewrapped(pass, segment, option) { result.has(option) }
  }

  count = pass.views[segment.station].paths.size
  all = List.filled_by(count, path => Segment { ..segment, path })
  prove every option: Segment {
    if is_rewrapped(pass, segment, option) { all[option.path] == option }
  }

  all.filter(option => can_fly(pass, option))
}

fn can_fly(pass: PassViews, segment: Segment) -> Bool {
  proved require pass_views.has_path(pass, segment.station, segment.path)
  proved require segment.acquire <= segment.first < segment.last < pass.times.size
  claim never panics
  claim result == is_flyable(pass, segment)

  for step in segment.acquire..segment.last {
    if pass.obstacle(segment.station, segment.path, step) is not none { return false }
  }

  true
}

fn reachable_from(pass: PassViews, earlier: Segment, options: [Segment]) -> List<Segment> {
  proved require is_flyable(pass, earlier) and are_flown_by(pass, earlier.station, options)
  claim never panics
  claim every option in result {
    options.has(option) and leaves_time_to_slew(pass, earlier, option)
  }

  claim every option in options {
    if leaves_time_to_slew(pass, earlier, option) { result.has(option) }
  }

  options.filter(option => can_slew(pass, earlier, option))
}

fn leading_to(pass: PassViews, options: [Segment], later: [Segment]) -> List<Segment> {
  proved require every option in options {
    is_flyable(pass, option) and are_flown_by(pass, option.station, later)
  }

  claim never panics
  claim every option in result { options.has(option) and leads_to(pass, option, later) }
  claim every option in options {
    if leads_to(pass, option, later) { result.has(option) }
  }

  options.filter(option => later.any(each => can_slew(pass, option, each)))
}

fn can_slew(pass: PassViews, earlier: Segment, later: Segment) -> Bool {
  proved require is_flyable(pass, earlier) and is_flyable(pass, later)
  proved require earlier.station == later.station
  claim never panics
  claim result == leaves_time_to_slew(pass, earlier, later)

  view = pass.views[later.station]
  view.limits.can_turn(view.pointing(earlier.end()), view.pointing(later.start()))
}

// Returns the option that starts nearest the middle of the stops, and the lower on a tie.
fn most_central(pass: PassViews, options: [Segment]) -> Segment {
  proved require options.size > 0 and are_flown_by(pass, options[0].station, options)
  claim never panics
  claim options.has(result) and every option in options { is_as_central(pass, result, option) }

  view = pass.views[options[0].station]
  Stops { low, high } = view.limits.stops else return options[0]
  starts = options.map(option => view.pointing(option.start()).position())
  best = starts.find_min_by(start => ((2 * start - low - high).abs(), start))
    else panic("there's always an option")
  options[best]
}

// The option is the segment on a wrap where it can be flown, and nothing else has changed.
internal spec fn is_rewrapped(pass: PassViews, segment: Segment, option: Segment) -> Bool {
  option == Segment { ..segment, path: option.path } and is_flyable(pass, option)
}

// Of the wraps that would leave time for all of the chain's slews, this segment has the best.
internal spec fn is_centered(pass: PassViews, chain: [Segment], at: Int) -> Bool {
  0 <= at < chain.size and every option: Segment {
    if is_rewrapped(pass, chain[at], option)
        and (every i in 0..at { leaves_time_to_slew(pass, chain[i], option) })
        and every i in at + 1..chain.size { leaves_time_to_slew(pass, option, chain[i]) } {
      is_as_central(pass, chain[at], option)
    }
  }
}

// The segment starts nearer the middle of the stops than the other does, or as near and no higher.
spec fn is_as_central(pass: PassViews, segment: Segment, other: Segment) -> Bool {
  if not (pass_views.is_spot(pass, segment.station, segment.start())
      and pass_views.is_spot(pass, segment.station, other.start())) {
    return false
  }

  view = pass.views[segment.station]
  stops = view.limits.stops else return true
  own = position_of(view.paths[segment.path].pointings[segment.acquire])
  rival = position_of(view.paths[other.path].pointings[other.acquire])
  own_lean = ((own - stops.low) - (stops.high - own)).abs()
  rival_lean = ((rival - stops.low) - (stops.high - rival)).abs()
  own_lean < rival_lean or (own_lean == rival_lean and own <= rival)
}
