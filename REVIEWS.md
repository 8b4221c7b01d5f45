# Reviews

## 2027-01-07, after `min_segment`

**No bug was found.** What was tried, all through the built program:

- 34,000 random plans against a separate exhaustive search, with uneven looks, competing passes,
  tilts, stops, margins and `min_segment`. It started from the angles that `track` prints. Every
  segment, slew, position and printed reason agreed with it. No schedule that never drops a satellite
  covered more or had fewer segments, and no handoff could have come earlier.
- Simulated orbits with 1 to 20 looks a second and up to 16 stations. In 1,200 of them, taking
  stations away never covered more. Raising `min_segment` sometimes did, which is gap 1 below.
- The warning about sparse looks, against the true stray on 6,000 orbits. The estimate was within a
  third on all but 20, whose looks were a minute or more apart, and in 19 had some left out.
- Odd times and numbers, the largest limits, CRLF, a byte order mark, a plan that's cut short or given
  twice, links, pipes, and output that's full or closed. None caused a panic.
- A million looks take 1.8 s with 3 stations, and 10 s with 12.

### Gaps for the owner to decide

README.md or NOTES.md names each of these, so none is counted as a bug. The one that could cost the
most is first.

1. **The search that's cut down can lose minutes of an ordinary pass.** Where a satellite's rate is
   near a mount's limit, rounding chops the pass into many tiny stretches, and the planner then misses
   a good handoff. That takes much less than the looks 10 ms apart that README.md warns of. On 1,000
   near-zenith passes of 680 s, with two to four slow mounts, adding `min_segment 2` or
   `min_segment 10` *raised* the coverage like this:

   | Looks | Passes that gained over 10 s | Largest gain |
   |-|-|-|
   | 1 a second, to 2 or 3 decimals | 0 | 0 s |
   | 1 a second, to 1 decimal | 87 | 161 s |
   | 10 a second, to 3 decimals | 24 | 181 s |
   | 10 a second, to 2 decimals | 355 | 204 s |

   This small plan gets 391 s, with no warning. Its first 100 s are uncovered as `a: slew or margin`,
   though `a` could follow them and hand off to `b`. With `min_segment 2` it does, and gets 491 s.

   ```text
   origin lat=48 lon=11
   margin 0
   station a lat=48 lon=11 az_rate=1 el_rate=2 mask=5
   station b lat=48 lon=11 az_rate=1 el_rate=0.5 mask=10
   pass p
   2027-01-07T10:00:00Z 0 9
   2027-01-07T10:01:40Z 0 10
   2027-01-07T10:05:00Z 0 10
   2027-01-07T10:05:01Z 0 11
   2027-01-07T10:05:02Z 0 11
   2027-01-07T10:05:03Z 0 12
   2027-01-07T10:05:04Z 0 12
   2027-01-07T10:05:05Z 0 13
   2027-01-07T10:05:06Z 0 13
   2027-01-07T10:05:07Z 0 14
   2027-01-07T10:05:08Z 0 14
   2027-01-07T10:05:09Z 180 9
   2027-01-07T10:08:20Z 180 9
   ```

2. **A whole pass that's shorter than `min_segment` still books an antenna,** which is the open
   question in NOTES.md. Take `min_segment 30`, one station with `az_rate=1`, a 3 s pass at azimuth 0,
   and a 180 s pass at azimuth 180 that starts with it and is listed second. The first gets its 3 s,
   and the second gets nothing, as `busy`. Alone, it gets all 180 s. The ticket was written to stop
   such waste, and says that the planner "gives out no segment shorter than that".
3. **Slews leave no time to speed up or settle.** With `az_rate=1`, a segment at azimuth 180 is
   scheduled exactly 180 s after one that ends at azimuth 0. A real mount would be late.
4. **Never dropping a satellite early can cost a whole segment.** Take `margin 10`, `min_segment 30`
   and a 90 s pass, which `a` can follow from 0 to 60 s and `b` from 60 to 90 s. It gets 60 s, all
   from `a`. If `a` stopped at 50 s, `b` could have its 30 s, for 80 s in all.
5. **A pass of only two looks can be far off with no warning.** From a simulated low orbit, the looks
   `152.281 1.110` and, 240 s later, `153.626 52.594` are one segment for a level mount. It would point
   up to 16 degrees off the satellite.

## 2027-01-07, a second look

**Three bugs were found,** all in code that isn't proved. The five gaps above still stand. This review
went where the last one didn't, again through the built program, and these showed nothing wrong:

- Every column of `track`, and the distance in the warning about ranges, against separate geometry.
  That was 100,000 looks from anywhere on earth, with the poles, longitude 180 and upside-down mounts.
- 300 simulated plans with up to 24 stations, against builds from before `min_segment` and before end
  stops. A plan that uses neither gets the same output, and `min_segment` hasn't slowed a plan without
  it. Listing the stations in reverse never changed the first pass's coverage.
- Decimal commas, other line endings and spaces, time zones, lines out of order, bad command lines, and
  the order of warnings and output in one stream.

### Bugs, worst first

Each plan begins with these lines:

```text
origin lat=48 lon=11
margin 10
station a lat=48 lon=11 az_rate=3 el_rate=2 mask=5
```

1. **Hours with the satellite below the horizon can be scheduled as covered, with no warning.** It
   happens if one `pass` holds a listing of only the visible looks, or a `pass` line is forgotten, and
   the satellite rises near where it set. These looks are from a simulated low orbit, which is as much
   as 79 degrees below the horizon between the second and the third:

   ```text
   pass first
   2027-01-08T10:07:51Z 355.954 5.063
   2027-01-08T10:07:52Z 356.119 5.041
   2027-01-08T13:27:31Z 356.756 5.036
   2027-01-08T13:27:32Z 356.906 5.073
   pass second
   2027-01-08T12:00:00Z 90 20
   2027-01-08T12:00:10Z 91 21
   ```

   - **Right:** at least a warning about `first`. README.md promises one if looks are "so sparse that
     an antenna would stray over a degree between two of them".
   - **Got:** `first` is one segment, "11981.000 s of 11981.000 s covered", and standard error is
     empty. `second` gets nothing, as `a: busy`, though it gets all 10 s by itself.
   - **How often:** with two visible stretches in one pass, the gap was scheduled every time. There was
     no warning for 18 of 3,000 low orbits, or for any of the 31 geosynchronous ones, inclined by
     10 degrees, that went below the horizon. GPS and Molniya orbits always got one.

2. **With looks an hour apart, a high orbit can be 4 degrees off with no warning.** These are from a
   simulated transfer orbit, with a semi-major axis of 24,400 km and an eccentricity of 0.73:

   ```text
   pass gto
   2027-01-09T19:00:00Z 145.05 30.53
   2027-01-09T20:00:00Z 151.38 36.72
   2027-01-09T21:00:00Z 153.62 42.10
   2027-01-09T22:00:00Z 135.29 42.34
   ```

   - **Right:** a warning of about 4.1 degrees. At 21:30 the satellite is at `149.547 43.978`, and the
     mount is at `144.455 42.220`. README.md says that the estimate "on simulated orbits is right to
     within a third". Unlike gap 5, this pass has more than two looks.
   - **Got:** one segment for the whole pass, and standard error is empty.
   - **How often:** with hourly looks, 52 of 237 transfer orbits and 13 of 249 GPS orbits strayed over
     1.5 degrees with no warning. Another was warned of 1.1 degrees, and strayed 5.8. With looks 30
     minutes apart or closer, none strayed that far without a warning.

3. **A pass that stays on the mount's own axis is refused, though the mount could follow it.** This is
   rare, but a calibration at the zenith would meet it. Add `az_min=90 az_max=270` to the station:

   ```text
   pass zenith
   2027-01-07T10:00:00Z 180 90
   2027-01-07T10:05:00Z 180 90
   ```

   - **Right:** one segment of 300 s, by rule 6 in NOTES.md. Any azimuth points there, and the one
     that's given is between the stops. With an elevation of 89.999, it gets all 300 s.
   - **Got:** 0 s, as `a: az_stop`.
   - **Without stops** it also gets 0 s, as `a: busy`, if it's listed after a pass that ends at `180 89`
     at 09:59:50. With a look every second, it loses its first 50 s. The mount has only a degree to
     move, and NOTES.md says that on its own axis "the azimuth stays where it was".

### Also seen, and not counted

- Two looks that are very close can set off a false warning. A pass had looks every 30 s to two
  decimals, and one more at its highest point, 15 ms after another. It was warned of 2.9 degrees, and
  strayed 0.05. That was 1 of 1,200 such passes.
- For a misspelled `min_segment`, the error lists the kinds of line, and leaves that one out.
