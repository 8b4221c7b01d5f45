# Notes

## Open questions about the spec
None.

## Rules that must always hold
1. No segment asks a mount for an azimuth or elevation rate above that station's limit, or for a
   look below its mask.
2. A pass's segments and uncovered intervals never overlap and never leave a gap, to the
   millisecond.
3. At every handoff, both stations are above their masks and within their rate limits for the whole
   overlap margin.
4. A mount never sees a spurious full turn: each azimuth step is above -180,000 millidegrees and
   at most 180,000.
5. An antenna is never wanted in two places at once, and always has time to turn from the end of
   one segment to the start of its next, within its limits and by the way that its stops allow.
6. A pass that one free station can follow from end to end, on any one wrap, is neither split nor
   left uncovered.
7. If a station is over 30 m from the origin, no pass without ranges is scheduled or tracked without
   a warning.
8. A warning never changes a schedule, a track or an exit code.
9. No segment, overlap or slew takes a mount past an end stop.
10. No pass is cut up into segments shorter than `min_segment`. The only shorter segment is a whole
    pass, under rule 6.
11. No antenna is scheduled across more than 30 minutes without a look.
12. The time that a pass takes to schedule stays in proportion to its looks, however it's chopped.

## Other rules that a user would notice
README.md gives most of them. These are the rest.

**The plan**
- A pass has a range on all of its looks or on none. Names are single words, and no two stations or
  two passes share one.
- Rate limits, masks and the margin may have at most three decimals.
- A `#` starts a comment even inside a word, so `pass NOAA#19` is named NOAA.
- A leap second is read as the second after it, so a pass can't have looks at both.
- A plan may have any number of passes, in any order. The time grows with their square unless they're
  in order of time: in reverse, 20,000 take half a second, and 100,000 take 14 s.

**What a mount can do**
- A mount may be exactly at its mask, at a rate limit or at a stop.
- A look has to clear a station's mask twice: above the horizon, and above its mount's own base. That
  costs a tilted station some time at the low ends of a pass.
- Mount angles are rounded to the nearest millidegree, and rates are then rounded up. Rates aren't
  averaged over close looks, so each step has to be within the limit by itself.
- On the mount's own axis, the azimuth stays where it was, or starts at the first one that the pass
  will need. If the pass never leaves the axis and its first look is straight down, that look can't be
  lower, so the mount holds the azimuth of one that's slightly higher.
- A mount with no stops slews the shorter way around. Any mount can be anywhere for its first segment.
- A mount with stops follows the unwrapped azimuth. So a step of exactly half a turn goes clockwise,
  and is `az_stop` even if the other way would fit.

**Which schedule is chosen**
- The planner prefers more time covered, and then fewer segments, in choosing both stations and wraps.
  Of stations that could each follow a whole pass, it takes the one that's listed first.
- A handoff comes as early as it can, which gives the outgoing mount the most time to slew.
- A change mustn't cover less than today's planner does. That can fall short of the best in two ways.
  A station never drops a satellite that it could still follow, with nobody to take over, though a head
  start on its slew might win back more, or an earlier break might leave the next segment long enough.
  And the search is cut down if a station has more than four separate stretches of one pass that are
  long enough, counting those on each wrap, or there are very many ways to share it.
- A pass with more than four such stretches is also searched as if `min_segment` were 0.2, 0.5, 1, 2,
  5, 10 or 30 s, each if it would leave some stretch out. One of those schedules is taken only if it
  covers more, and its handoffs don't wait for that length. The short stretches that it leaves out
  are `slew or margin`.

**What's printed**
- A segment's peak rates leave out the overlap before it takes over.
- The warning about ranges comes just before its pass's output, and so before any that the pass needs
  closer looks. A bad plan prints only its error.
- A station's distance is the straight line from the origin, heights included, and half a meter rounds
  up. In the angle between a pass's only two looks, half a millidegree rounds up, and ranges play no
  part.
