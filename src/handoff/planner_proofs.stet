// What the planner's loops keep true of its routes. Only its proofs use this.
part of planner

spec fn are_sound(
  pass: PassViews,
  margin: Milliseconds,
  routes: [Route],
  releases: [Releases],
) -> Bool {
  releases.size == routes.size
    and are_linked(pass, margin, routes)
    and are_releases(pass, routes, releases)
    and are_tallied(pass, routes)
    and every each in releases { are_spots(pass, each) }
}

// The routes would still be sound with this one added.
spec fn is_offer(
  pass: PassViews,
  margin: Milliseconds,
  routes: [Route],
  releases: [Releases],
  window_count: Int,
  offer: Route,
) -> Bool {
  offer.window < window_count
    and offer.previous is some(previous)
    and previous < routes.size
    and previous < releases.size
    and is_usable(pass, offer.segment)
    and may_come_after(pass, margin, routes[previous].segment, offer.segment)
    and is_ready(pass, releases[previous], offer.segment)
    and is_tallied(pass, routes, offer)
}

spec fn are_offers(
  pass: PassViews,
  margin: Milliseconds,
  routes: [Route],
  releases: [Releases],
  window_count: Int,
  offers: [List<Route>],
) -> Bool {
  offers.size == pass.times.size and every due in offers {
    every offer in due {
      is_offer(pass, margin, routes, releases, window_count, offer)
    }
  }
}

spec fn are_positions(lists: [List<Size>], size: Int) -> Bool {
  every list in lists {
    every at in list { at < size }
  }
}

spec fn are_linked(pass: PassViews, margin: Milliseconds, routes: [Route]) -> Bool {
  every route in routes {
    is_usable(pass, route.segment)
      and if route.previous is some(previous) {
        previous < routes.size
          and may_come_after(pass, margin, routes[previous].segment, route.segment)
      } else {
        route.segment.acquire == route.segment.first
      }
  }
}

// The segment's station has time to slew to it from where it was released, if it has been used.
spec fn is_ready(pass: PassViews, releases: [Spot?], segment: Segment) -> Bool {
  segment.station < releases.size
    and if releases[segment.station] is some(released) {
      can_reach(pass, segment.station, released, segment.start())
    }
}

// The first routes have their releases, and every route has time to slew from those of the route
// that it extends.
spec fn are_releases(pass: PassViews, routes: [Route], releases: [Releases]) -> Bool {
  releases.size <= routes.size
    and (every at in 0..releases.size {
      are_releases_of(pass, routes, releases, routes[at], releases[at])
    })
    and every route in routes {
      if route.previous is some(previous) {
        previous < releases.size and is_ready(pass, releases[previous], route.segment)
      }
    }
}

// A route lets go of its own station at its end, and of the one before when its own takes over.
spec fn are_releases_of(
  pass: PassViews,
  routes: [Route],
  earlier: [Releases],
  route: Route,
  releases: [Spot?],
) -> Bool {
  releases.size == pass.views.size and every station in 0..releases.size {
    if station == route.segment.station {
      releases[station] == route.segment.end()
    } else if route.previous is some(previous) {
      previous < routes.size
        and previous < earlier.size
        and station < earlier[previous].size
        and if station == routes[previous].segment.station {
          releases[station] == Spot {
            path: routes[previous].segment.path,
            look: min(routes[previous].segment.last, route.segment.first),
          }
        } else {
          releases[station] == earlier[previous][station]
        }
    } else {
      releases[station] is none
    }
  }
}

// A station that's ready for one segment is also ready for any that it can go on to from there.
proof fn stays_ready(pass: PassViews, releases: [Spot?], segment: Segment, later: Segment) {
  require is_ready(pass, releases, segment), is_flyable(pass, segment)
  require later.station == segment.station, leaves_time_to_slew(pass, segment, later)
  claim is_ready(pass, releases, later)

  if releases[segment.station] is some(released) {
    pass_views.following_reaches(pass, segment.station, segment.start(), segment.end())
    pass_views.reaches_join(pass, segment.station, released, segment.start(), segment.end())
    pass_views.reaches_join(pass, segment.station, released, segment.end(), later.start())
  }
}

// A route's totals are those of the route that it extends, plus what its own segment adds.
// They're bounded by the pass, so they can't overflow.
spec fn is_tallied(pass: PassViews, routes: [Route], route: Route) -> Bool {
  0 <= segments.duration(pass, route.segment) <= route.covered
    and route.covered <= pass_views.time_between(pass, 0, route.segment.last)
    and 1 <= route.segment_count <= route.segment.first + 1
    and if route.previous is some(previous) {
      previous < routes.size
        and route.segment_count == routes[previous].segment_count + 1
        and route.covered
          == routes[previous].covered + pass_views.time_between(
            pass,
            max(route.segment.first, routes[previous].segment.last),
            route.segment.last,
          )
    } else {
      route.segment_count == 1 and route.covered == segments.duration(pass, route.segment)
    }
}

spec fn are_tallied(pass: PassViews, routes: [Route]) -> Bool {
  every route in routes { is_tallied(pass, routes, route) }
}

spec fn beat_their_windows(pass: PassViews, routes: [Route], windows: [Window]) -> Bool {
  routes.size >= windows.size and every at, window in windows {
    beats_window(pass, routes[at].covered, routes[at].segment_count, window)
  }
}

// There's a release for each station, at one of the pass's looks and on one of its own paths.
spec fn are_spots(pass: PassViews, releases: [Spot?]) -> Bool {
  releases.size == pass.views.size and every station, release in releases {
    if release is some(spot) { is_spot(pass, station, spot) }
  }
}

spec fn is_itinerary(pass: PassViews, itinerary: [Window]) -> Bool {
  itinerary.size > 0 and every window in itinerary { is_open(pass, window) }
}
