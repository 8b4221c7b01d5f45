// What the planner's loops keep true of its routes. Only its proofs use this.
part of planner

// The segments can be flown one after another, and the total is theirs.
spec fn is_valid(pass: PassViews, margin: Milliseconds, choice: Choice) -> Bool {
  segments.is_chain(pass, margin, choice.chain)
    and segments.has_time_for_slews(pass, choice.chain)
    and choice.covered == segments.covered_time(pass, choice.chain)
}

// Each route either starts the pass, or extends another in the list.
spec fn are_sound(pass: PassViews, margin: Milliseconds, routes: [Route]) -> Bool {
  every route in routes {
    is_well_formed(pass, route)
      and if route.previous is some(previous) {
        previous < routes.size and is_extension(pass, margin, routes[previous], route)
      } else {
        is_first(pass, route)
      }
  }
}

// This much holds of a route by itself, whatever came before it.
spec fn is_well_formed(pass: PassViews, route: Route) -> Bool {
  is_usable(pass, route.segment)
    and are_spots(pass, route.releases)
    and is_bounded(pass, route.segment, route.score)
}

// The route is one segment, with no overlap, and has used no other station.
spec fn is_first(pass: PassViews, route: Route) -> Bool {
  route.segment.acquire == route.segment.first
    and route.score.segment_count == 1
    and route.score.covered == segments.duration(pass, route.segment)
    and every station, release in route.releases {
      if station == route.segment.station {
        release == route.segment.end()
      } else {
        release is none
      }
    }
}

// The route is `earlier` and one more segment. It lets go of its own station at its end, and of the
// one before when its own takes over.
spec fn is_extension(pass: PassViews, margin: Milliseconds, earlier: Route, route: Route) -> Bool {
  can_go_on(pass, margin, earlier, route.segment)
    and is_tallied(pass, earlier, route.segment, route.score)
    and route.releases.size == earlier.releases.size
    and every station, release in route.releases {
      if station == route.segment.station {
        release == route.segment.end()
      } else if station == earlier.segment.station {
        release == Spot {
          path: earlier.segment.path,
          look: min(earlier.segment.last, route.segment.first),
        }
      } else {
        release == earlier.releases[station]
      }
    }
}

spec fn can_go_on(pass: PassViews, margin: Milliseconds, route: Route, next: Segment) -> Bool {
  is_usable(pass, next)
    and may_come_after(pass, margin, route.segment, next)
    and is_ready(pass, route.releases, next)
}

// The places start at `end`, and the route at each one extends the route at the next.
spec fn leads_back(routes: [Route], end: Int, places: [Size]) -> Bool {
  places.size > 0
    and places[0] == end
    and (every at in places { at < routes.size })
    and every i in 1..places.size { routes[places[i - 1]].previous == places[i] }
}

spec fn is_offer(
  pass: PassViews,
  margin: Milliseconds,
  routes: [Route],
  window_count: Int,
  offer: Offer,
) -> Bool {
  offer.window_at < window_count
    and offer.previous < routes.size
    and can_go_on(pass, margin, routes[offer.previous], offer.segment)
    and is_tallied(pass, routes[offer.previous], offer.segment, offer.score)
}

spec fn are_offers(
  pass: PassViews,
  margin: Milliseconds,
  routes: [Route],
  window_count: Int,
  offers: [List<Offer>],
) -> Bool {
  offers.size == pass.times.size and every due in offers {
    every offer in due { is_offer(pass, margin, routes, window_count, offer) }
  }
}

spec fn are_positions(lists: [List<Size>], size: Int) -> Bool {
  every list in lists {
    every at in list { at < size }
  }
}

// The segment's station has time to slew to it from where it was released, if it has been used.
spec fn is_ready(pass: PassViews, releases: [Spot?], segment: Segment) -> Bool {
  segment.station < releases.size
    and if releases[segment.station] is some(released) {
      can_reach(pass, segment.station, released, segment.start())
    }
}

// A station that's ready for one segment is also ready for any that it can go on to from there.
proof fn stays_ready(pass: PassViews, releases: [Spot?], segment: Segment, later: Segment) {
  require is_ready(pass, releases, segment), is_flyable(pass, segment)
  require later.station == segment.station, leaves_time_to_slew(pass, segment, later)
  claim is_ready(pass, releases, later)

  if releases[segment.station] is some(released) {
    pass_views.following_reaches(pass, segment.station, segment.start(), segment.end())
    pass_views.reaches_join(pass, segment.station, released, segment.start(), segment.end())
    pass_views.reaches_join(pass, segment.station, released, segment.end(), later.start())
  }
}

// The score is the route's, plus what the next segment adds.
spec fn is_tallied(pass: PassViews, route: Route, next: Segment, score: Score) -> Bool {
  gained = pass_views.time_between(pass, max(next.first, route.segment.last), next.last)
  score.covered == route.score.covered + gained
    and score.segment_count == route.score.segment_count + 1
}

// The totals of a route that ends with this segment are bounded by the pass, so they can't
// overflow.
spec fn is_bounded(pass: PassViews, segment: Segment, score: Score) -> Bool {
  0 <= segments.duration(pass, segment) <= score.covered
    and score.covered <= pass_views.time_between(pass, 0, segment.last)
    and 1 <= score.segment_count <= segment.first + 1
}

spec fn beat_their_windows(pass: PassViews, routes: [Route], windows: [Window]) -> Bool {
  routes.size >= windows.size and every at, window in windows {
    beats_window(pass, routes[at].score.covered, routes[at].score.segment_count, window)
  }
}

// There's a release for each station, at one of the pass's looks and on one of its own paths.
spec fn are_spots(pass: PassViews, releases: [Spot?]) -> Bool {
  releases.size == pass.views.size and every station, release in releases {
    if release is some(spot) { is_spot(pass, station, spot) }
  }
}
