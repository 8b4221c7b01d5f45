// What centering's loops keep true. Only its proofs use this.
part of centering

// The two segments have the same station, and no segment between them does.
spec fn is_next(chain: [Segment], earlier: Int, later: Int) -> Bool {
  0 <= earlier < later < chain.size
    and chain[earlier].station == chain[later].station
    and every i in earlier + 1..later { chain[i].station != chain[later].station }
}

// For each station, its last segment before `end`.
spec fn are_latest(pass: PassViews, chain: [Segment], end: Int, latest: [Size?]) -> Bool {
  0 <= end <= chain.size
    and latest.size == pass.views.size
    and (every station, each in latest {
      if each is some(at) { at < end and chain[at].station == station }
    })
    and every i in 0..end {
      chain[i].station < latest.size and latest[chain[i].station] is some(at) and i <= at
    }
}

// For each station, its first segment from `start` on.
spec fn are_upcoming(pass: PassViews, chain: [Segment], start: Int, upcoming: [Size?]) -> Bool {
  0 <= start
    and upcoming.size == pass.views.size
    and (every station, each in upcoming {
      if each is some(at) { start <= at < chain.size and chain[at].station == station }
    })
    and every i in start..chain.size {
      chain[i].station < upcoming.size and upcoming[chain[i].station] is some(at) and at <= i
    }
}

spec fn are_flown_by(pass: PassViews, station: Int, options: [Segment]) -> Bool {
  every option in options { option.station == station and is_flyable(pass, option) }
}

spec fn leads_to(pass: PassViews, option: Segment, later: [Segment]) -> Bool {
  any each in later { leaves_time_to_slew(pass, option, each) }
}

// From the option, the station can get to one of the options for its next segment, if it has one.
spec fn can_go_on(
  pass: PassViews,
  chain: [Segment],
  found: [List<Segment>],
  at: Int,
  option: Segment,
) -> Bool {
  every next in 0..found.size {
    if is_next(chain, at, next) { leads_to(pass, option, found[next]) }
  }
}

// A segment's options are just the wraps that it can go on from, and its own is one of them.
spec fn are_options(pass: PassViews, chain: [Segment], found: [List<Segment>], at: Int) -> Bool {
  0 <= at < chain.size
    and found.size == chain.size
    and found[at].has(chain[at])
    and (every option in found[at] {
      is_rewrapped(pass, chain[at], option) and can_go_on(pass, chain, found, at, option)
    })
    and every option: Segment {
      if is_rewrapped(pass, chain[at], option) and can_go_on(pass, chain, found, at, option) {
        found[at].has(option)
      }
    }
}

// No option that could come after the earlier segments is more central than the chosen one.
spec fn is_best_of(
  pass: PassViews,
  earlier: [Segment],
  chosen: Segment,
  options: [Segment],
) -> Bool {
  every option in options {
    if every i in 0..earlier.size { leaves_time_to_slew(pass, earlier[i], option) } {
      is_as_central(pass, chosen, option)
    }
  }
}

// Whether an option can go on depends only on the options of later segments.
proof fn later_options_decide(
  pass: PassViews,
  chain: [Segment],
  before: [List<Segment>],
  after: [List<Segment>],
  at: Int,
) {
  require 0 <= at, before.size == after.size
  require every later in at + 1..after.size { before[later] == after[later] }
  claim every option: Segment {
    can_go_on(pass, chain, before, at, option) == can_go_on(pass, chain, after, at, option)
  }
}

proof fn slews_join(pass: PassViews, from: Segment, via: Segment, to: Segment) {
  require is_flyable(pass, via), via.station == to.station
  require leaves_time_to_slew(pass, from, via), leaves_time_to_slew(pass, via, to)
  claim leaves_time_to_slew(pass, from, to)

  if from.station == to.station {
    pass_views.following_reaches(pass, via.station, via.start(), via.end())
    pass_views.reaches_join(pass, via.station, from.end(), via.start(), via.end())
    pass_views.reaches_join(pass, via.station, from.end(), via.end(), to.start())
  }
}

// A wrap that suits the later segments as they were chosen was one of the options.
proof fn best_option_is_centered(
  pass: PassViews,
  chain: [Segment],
  found: [List<Segment>],
  centered: [Segment],
  at: Int,
) {
  require are_options(pass, chain, found, at), centered.size == chain.size
  require every i in 0..chain.size { found[i].has(centered[i]) }
  require is_rewrapped(pass, chain[at], centered[at])
  require is_best_of(pass, centered[..at], centered[at], found[at])
  claim is_centered(pass, centered, at)

  prove every option: Segment {
    if every i in at + 1..chain.size { leaves_time_to_slew(pass, option, centered[i]) } {
      can_go_on(pass, chain, found, at, option)
    }
  }
}

proof fn same_coverage(pass: PassViews, chain: [Segment], centered: [Segment]) {
  require centered.size == chain.size
  require every i in 0..chain.size {
    centered[i].first == chain[i].first and centered[i].last == chain[i].last
  }

  claim segments.covered_time(pass, centered) == segments.covered_time(pass, chain)
  decreases chain.size

  if chain.size > 0 {
    same_coverage(pass, chain[..chain.size - 1], centered[..chain.size - 1])
  }
}
