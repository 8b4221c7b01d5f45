# Notes

## Open questions about the spec
None.

## Rules that must always hold
1. No segment asks a mount for an azimuth or elevation rate above that station's limit, or for a
   look below its mask.
2. A pass's segments and uncovered intervals never overlap and never leave a gap, to the
   millisecond.
3. At every handoff, both stations are above their masks for the whole overlap margin.
4. A mount never sees a spurious full turn: each azimuth step is above -180,000 millidegrees and
   at most 180,000.
5. An antenna is never wanted in two places at once, and always has time to turn from the end of
   one segment to the start of its next, within its limits and by the way that its stops allow.
6. A pass that one free station can follow from end to end, on any one wrap, is neither split nor
   left uncovered.
7. If a station is over 30 m from the origin, no pass without ranges is scheduled or tracked without
   a warning.
8. A warning never changes a schedule, a track or an exit code.
9. No segment, overlap or slew takes a mount past an end stop.
10. No pass is cut up into segments shorter than `min_segment`. The only shorter segment is a whole
    pass, under rule 6.
11. No antenna is scheduled across more than 30 minutes without a look.
12. The time that a pass takes to schedule stays in proportion to its looks, however it's chopped.

## Other rules that a user would notice
- A look that's exactly at the mask counts as above it, and a rate that's exactly at the limit is
  allowed.
- A look has to clear a station's mask twice: above the horizon, and above its mount's own base. That
  costs a tilted station some time at the low ends of a pass.
- A mount is taken to turn evenly on each axis between two looks. Rates aren't averaged over close
  looks, so each step has to be within the limit by itself.
- The overlap margin is the time just before a handoff. Both antennas are on the satellite then, so
  both have to be within their rate limits, as well as above their masks.
- If two stations could meet, but not for the whole margin, there's no handoff. The pass is uncovered
  for at least the margin while the second station acquires it.
- A station that two passes want at once goes to the one that's listed first. A pass that's listed
  later never changes the segments or wraps of an earlier one, even if it comes first in time.
- A plan may have any number of passes, in any order. The time grows with their square unless they're
  in order of time: in reverse, 20,000 take half a second, and 100,000 take 14 s.
- Mount angles are rounded to the nearest millidegree, and rates are then rounded up. Rate limits,
  masks, the margin and `min_segment` may have at most three decimals.
- On the mount's own axis, the azimuth stays where it was, or starts at the first one that the pass
  will need. If the pass never leaves the axis and its first look is straight down, that look can't be
  lower, so the mount holds the azimuth of one that's slightly higher.
- The planner prefers more time covered, and then fewer segments. Of stations that could each follow
  a whole pass, it takes the one that's listed first. It chooses wraps by the same preferences, and
  a pass gets at least the longest stretch that one free station could follow on one wrap, if
  that's as long as `min_segment`.
- A segment's length is from its printed start to its printed end, without the overlap before it.
  Exactly `min_segment` is long enough. Time that's given up as too short books no antenna.
- If a segment could be flown on several wraps, with the same times and the same overlap, it takes
  the one whose first position is nearest the middle of the stops, and the lower on a tie. If one
  station's segments of a pass depend on each other's wraps, the earliest chooses first.
- A schedule needn't cover the most that's possible, but a change mustn't cover less than today's
  planner does. That can fall short in two ways. A station never drops a satellite that it could
  still follow, with nobody to take over, though a head start on its slew might win back more, or an
  earlier break might leave the next segment long enough. And the search is cut down if a station has
  more than four separate stretches of one pass that are long enough, counting those on each wrap, or
  there are very many ways to share it.
- A pass with more than four such stretches is also searched as if `min_segment` were 0.2, 0.5, 1, 2,
  5, 10 or 30 s, each if it would leave some stretch out. One of those schedules is taken only if it
  covers more, and its handoffs don't wait for that length. The short stretches that it leaves out
  are `slew or margin`.
- A handoff comes as early as it can, which gives the outgoing mount the most time to slew. It waits
  until the outgoing segment is as long as `min_segment`, and isn't made if the incoming one would then
  be too short. The overlap of one that waited starts at the last look that gives the whole margin.
- Between segments, a mount slews at its rate limits: from position to position if it has stops,
  and otherwise the shorter way around. Acceleration isn't modeled, and a mount can be anywhere for
  its first segment.
- A mount that's exactly at a stop is between its stops.
- A mount with stops follows the unwrapped azimuth for a whole segment and its overlap. So a step of
  exactly half a turn goes clockwise, and is `az_stop` even if the other way would fit.
- A pass has a range on all of its looks or on none. Names are single words, and no two stations or
  two passes share one.
- A station's distance is the straight line from the origin, heights included, to the nearest meter.
  Half a meter rounds up.
- The warning that a pass needs ranges names the farthest station, whether or not it gets a segment.
  Of stations at the same distance, it names the one that's listed first.
- That warning comes just before its pass's output, and so before any that the pass needs closer
  looks. A bad plan prints only its error.
- In the angle between a pass's only two looks, half a millidegree rounds up, and ranges play no part.
- A `#` starts a comment even inside a word, so `pass NOAA#19` is named NOAA.
- A leap second is read as the second after it, so a pass can't have looks at both.
- An uncovered interval gives one reason for each of a station's steps: the first that applies of
  `mask`, `az_rate`, `el_rate`, `az_stop`, `busy` and `min_segment`, or else `slew or margin`. Others
  may lie behind it. A step is `az_stop` if it fits between the stops on no wrap, and `busy` only if
  passes that are already scheduled rule out every wrap that it fits on. Unwinding within a pass is
  `slew or margin`.
- A step is `min_segment` if, on every wrap where the station is free to follow it, the unbroken
  stretch around it is too short. If the stretch is long enough, but a slew or the margin leaves too
  little of it, that's `slew or margin`.
- A segment's peak rates leave out the overlap before it takes over.
