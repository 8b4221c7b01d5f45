# Reviews

## 2027-01-07, after `min_segment`

**No bug was found.** What was tried, all through the built program:

- 34,000 random plans against a separate exhaustive search, with uneven looks, competing passes,
  tilts, stops, margins and `min_segment`. It started from the angles that `track` prints. Every
  segment, slew, position and printed reason agreed with it. No schedule that never drops a satellite
  covered more or had fewer segments, and no handoff could have come earlier.
- Simulated orbits with 1 to 20 looks a second and up to 16 stations. In 1,200 of them, taking
  stations away never covered more. Raising `min_segment` sometimes did, which is gap 1 below.
- The warning about sparse looks, against the true stray on 6,000 orbits. The estimate was within a
  third on all but 20, whose looks were a minute or more apart, and in 19 had some left out.
- Odd times and numbers, the largest limits, CRLF, a byte order mark, a plan that's cut short or given
  twice, links, pipes, and output that's full or closed. None caused a panic.
- A million looks take 1.8 s with 3 stations, and 10 s with 12.

### Gaps for the owner to decide

README.md or NOTES.md names each of these, so none is counted as a bug. The one that could cost the
most is first.

1. **The search that's cut down can lose minutes of an ordinary pass.** Where a satellite's rate is
   near a mount's limit, rounding chops the pass into many tiny stretches, and the planner then misses
   a good handoff. That takes much less than the looks 10 ms apart that README.md warns of. On 1,000
   near-zenith passes of 680 s, with two to four slow mounts, adding `min_segment 2` or
   `min_segment 10` *raised* the coverage like this:

   | Looks | Passes that gained over 10 s | Largest gain |
   |-|-|-|
   | 1 a second, to 2 or 3 decimals | 0 | 0 s |
   | 1 a second, to 1 decimal | 87 | 161 s |
   | 10 a second, to 3 decimals | 24 | 181 s |
   | 10 a second, to 2 decimals | 355 | 204 s |

   This small plan gets 391 s, with no warning. Its first 100 s are uncovered as `a: slew or margin`,
   though `a` could follow them and hand off to `b`. With `min_segment 2` it does, and gets 491 s.

   ```text
   origin lat=48 lon=11
   margin 0
   station a lat=48 lon=11 az_rate=1 el_rate=2 mask=5
   station b lat=48 lon=11 az_rate=1 el_rate=0.5 mask=10
   pass p
   2027-01-07T10:00:00Z 0 9
   2027-01-07T10:01:40Z 0 10
   2027-01-07T10:05:00Z 0 10
   2027-01-07T10:05:01Z 0 11
   2027-01-07T10:05:02Z 0 11
   2027-01-07T10:05:03Z 0 12
   2027-01-07T10:05:04Z 0 12
   2027-01-07T10:05:05Z 0 13
   2027-01-07T10:05:06Z 0 13
   2027-01-07T10:05:07Z 0 14
   2027-01-07T10:05:08Z 0 14
   2027-01-07T10:05:09Z 180 9
   2027-01-07T10:08:20Z 180 9
   ```

2. **A whole pass that's shorter than `min_segment` still books an antenna,** which is the open
   question in NOTES.md. Take `min_segment 30`, one station with `az_rate=1`, a 3 s pass at azimuth 0,
   and a 180 s pass at azimuth 180 that starts with it and is listed second. The first gets its 3 s,
   and the second gets nothing, as `busy`. Alone, it gets all 180 s. The ticket was written to stop
   such waste, and says that the planner "gives out no segment shorter than that".
3. **Slews leave no time to speed up or settle.** With `az_rate=1`, a segment at azimuth 180 is
   scheduled exactly 180 s after one that ends at azimuth 0. A real mount would be late.
4. **Never dropping a satellite early can cost a whole segment.** Take `margin 10`, `min_segment 30`
   and a 90 s pass, which `a` can follow from 0 to 60 s and `b` from 60 to 90 s. It gets 60 s, all
   from `a`. If `a` stopped at 50 s, `b` could have its 30 s, for 80 s in all.
5. **A pass of only two looks can be far off with no warning.** From a simulated low orbit, the looks
   `152.281 1.110` and, 240 s later, `153.626 52.594` are one segment for a level mount. It would point
   up to 16 degrees off the satellite.
