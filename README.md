# Keyhole Pass Handoff

An azimuth-elevation mount can't turn fast enough to follow a satellite that passes close to its
axis, which is its keyhole. This command rotates each pass into every station's mount frame, splits
it between stations where one can't follow it, and prints the handoff schedule.

    stet build -o keyhole
    ./keyhole schedule examples/overhead.plan

```text
pass overhead: 540.000 s of 600.000 s covered
  uncovered  2027-01-07T10:00:00.000Z to 2027-01-07T10:00:30.000Z  field: mask; roof: mask
  segment    2027-01-07T10:00:30.000Z to 2027-01-07T10:02:30.000Z  field, peak az_rate 0.005, el_rate 0.165
  handoff    2027-01-07T10:02:30.000Z  field to roof, both tracking from 2027-01-07T10:02:20.000Z
  segment    2027-01-07T10:02:30.000Z to 2027-01-07T10:05:20.000Z  roof, peak az_rate 2.314, el_rate 0.528
  handoff    2027-01-07T10:05:20.000Z  roof to field, both tracking from 2027-01-07T10:05:10.000Z
  segment    2027-01-07T10:05:20.000Z to 2027-01-07T10:09:30.000Z  field, peak az_rate 0.235, el_rate 0.789
  uncovered  2027-01-07T10:09:30.000Z to 2027-01-07T10:10:00.000Z  field: mask; roof: mask
```

An interval includes its start and not its end. An uncovered one says what stands in each station's
way: its `mask`, its `az_rate` or `el_rate`, an `az_stop`, being `busy` with another pass, a
stretch that's shorter than `min_segment`, or having no time for a `slew or margin`.

`./keyhole track examples/overhead.plan` prints each mount's azimuth, elevation and rates at every
look, with the unwrapped azimuth and the elevation above the horizon.

A plan of `-` is standard input. The exit code is 0 even if some time is uncovered, 2 for a bad plan
or command line, 3 if a schedule or track couldn't be written, and 141 if its reader closed the pipe.

## The plan

```text
origin lat=48.000 lon=11.000 height=600
margin 10
station roof lat=48.004 lon=11.006 height=630 yaw=10 roll=20 az_rate=3 el_rate=2 mask=15
pass overhead
2027-01-07T10:04:30Z 193.280 63.074 555.6  # a comment
2027-01-07T10:04:40Z 194.701 70.558 527.9
```

| Line | What it gives |
|-|-|
| `origin` | Where the shared frame is. Looks are measured from the level horizon there. |
| `margin` | The seconds for which both stations track before a handoff. |
| `min_segment` | Optionally, the seconds in the shortest segment that's worth having. |
| `station` | A name, a place, the mount's orientation, its rate limits in degrees a second, its elevation mask, and optionally its azimuth end stops. |
| `pass` | A name. Two or more looks follow it, in order of time. |
| a look | An RFC 3339 time in whole milliseconds, the azimuth clockwise from north, the elevation, and optionally the range in km. |

- Angles are in degrees. Places are on WGS 84, with north and east positive and `height` in meters.
  `height`, `yaw`, `pitch` and `roll` are 0 if left out.
- The Euler angles are an aircraft's. `yaw` turns the mount's zero azimuth clockwise, then `pitch`
  raises that side, and then `roll` lowers the side at its azimuth 90. So `roll=20` alone leans the
  keyhole 20 degrees east.
- Give ranges if a station is away from the origin. Without them the satellite is taken to be
  infinitely far away, which for a low orbit is wrong by about 0.1 degrees per km from the origin.
  Near a keyhole, that's enough for a segment to need far more than its mount's rate limit.
  So if any station is over 30 m from the origin, `schedule` and `track` both warn of each pass
  without ranges, on standard error. For a distant satellite, a rough range is enough to quiet that.

      keyhole: warning: pass over needs ranges: east is 10000 m from the origin

- A look may be at most 30 minutes after the one before it in its pass. The looks can't say what
  happens in a longer gap, so it's a bad plan for both commands. Passes may be any time apart.
- Rates are measured from look to look, and segments begin and end at looks, so give one about every
  second. You get a warning if they're so sparse that an antenna would stray over a degree between
  two of them. That's an estimate from the looks on either side, which on simulated orbits is right to
  within a third.
- A pass of only two looks is taken to cross the sky at an even pace, so that estimate can miss a lot.
  If it gives no warning, `schedule` still warns of such a pass if it gets a segment and its looks are
  over 10 degrees apart in the shared frame, to the nearest millidegree.

      keyhole: warning: pass two needs closer looks: it has only two

- Looks that are 10 ms apart or closer can chop a pass that a slow mount could follow. Each step is
  rounded to whole millidegrees, which adds up to 0.1 degrees a second at 10 ms, and up to 1 at 1 ms.
- If every look of a pass is on a mount's own axis, to the nearest millidegree, the mount holds the
  azimuth that it would have if the first look were slightly lower. On a level mount at the origin,
  that's the given azimuth less the yaw. So a calibration at the zenith can choose its azimuth.
- A station tracks one pass at a time, so list the most important passes first.

NOTES.md has the choices that were made where the spec is silent.

## End stops and wraps

A station whose mount can't turn around forever gives `az_min` and `az_max`, in degrees in the mount's
own frame. Each is from -720 to 720, with at most three decimals, and `az_min` is below `az_max` by at
most 720. A station that gives neither turns freely.

Such a mount's *position* is its azimuth plus some whole turns, which are its *wrap*. With stops at
-270 and 270, it can point at azimuth 200 from position 200 or from -160. It stays on one wrap for a
whole segment and the overlap before it, and slews from position to position: with stops at 0 and
360, going from 350 to 10 is 340 degrees. When it meets a stop it may hand off, or unwind and take
the pass up again.

In examples/stops.plan, a satellite crosses north, from azimuth 315 to 25:

```text
station field lat=48 lon=11 az_rate=3 el_rate=2 mask=5 az_min=0 az_max=360
station roof  lat=48 lon=11 az_rate=3 el_rate=2 mask=5 az_min=-20 az_max=200
```

```text
pass north: 70.000 s of 70.000 s covered
  segment    2027-01-07T10:00:00.000Z to 2027-01-07T10:00:40.000Z  field, peak az_rate 1.000, el_rate 0.200, azimuth 315.000 to 355.000
  handoff    2027-01-07T10:00:40.000Z  field to roof, both tracking from 2027-01-07T10:00:30.000Z
  segment    2027-01-07T10:00:40.000Z to 2027-01-07T10:01:10.000Z  roof, peak az_rate 1.000, el_rate 0.100, azimuth -15.000 to 25.000
```

Each segment ends with its first position and its last. The first is where to put the mount, so it's
from the start of the overlap: `roof` waits at -15 for 10:00:30.

- The planner chooses wraps along with stations. If several would do as well, a segment takes the one
  that starts nearest the middle of the stops, and the lower on a tie.
- A pass never changes the wraps of those listed before it, even to make room for itself.
- An uncovered step is `az_stop` if it fits between the stops on no wrap, and `busy` if other passes
  rule out every wrap that it fits on. Unwinding within a pass is `slew or margin`.
- `track` prints the same with or without stops, so its unwrapped azimuth may be whole turns away from
  a segment's position.

## The shortest segment

A receiver takes a while to lock, so a few seconds on a satellite only tie up an antenna. With a line
such as `min_segment 30`, no pass is cut up into segments shorter than 30 s. The number is from 0 up,
with at most three decimals, and is 0 if the line is left out. This is examples/short.plan's schedule:

```text
pass low: 60.000 s of 90.000 s covered
  segment    2027-01-07T10:00:00.000Z to 2027-01-07T10:00:30.000Z  field, peak az_rate 0.400, el_rate 0.100
  handoff    2027-01-07T10:00:30.000Z  field to roof, both tracking from 2027-01-07T10:00:20.000Z
  segment    2027-01-07T10:00:30.000Z to 2027-01-07T10:01:00.000Z  roof, peak az_rate 0.600, el_rate 0.100
  uncovered  2027-01-07T10:01:00.000Z to 2027-01-07T10:01:30.000Z  field: mask, min_segment; roof: mask
```

- A segment is measured from its printed start to its printed end, without the overlap before it.
  Exactly `min_segment` is long enough.
- A handoff waits until the outgoing segment is long enough. Here it would otherwise come at 10:00:20.
  Its overlap then starts at the last look that gives the whole margin.
- An uncovered step is `min_segment` if the station could follow it, but on no wrap is it part of an
  unbroken stretch that's long enough and that the station is free to follow. If it is, but a slew or
  the margin leaves too little of that stretch, the reason is `slew or margin`.
- Time that's given up books no antenna, so passes that are listed later may use it.
- **A whole pass that one free station can follow is still scheduled,** as one segment, even if it's
  shorter than `min_segment`. Leave it out of the plan if you don't want it.
- `track` prints the same with or without the line.

## What's proved

The rules for a schedule are proved for any stations and passes, **given each mount's angles at the
looks,** in whole millidegrees. A mount is taken to turn evenly from one look to the next, and to reach
its rate limits at once. So the proofs don't show that it stays on the satellite between looks, and
they leave it no time to speed up or settle.

- No segment asks a mount to turn faster than its rate limits, or to look below its mask.
- A pass's segments and uncovered intervals run from its first look to its last, with no overlap and
  no gap.
- A handoff's overlap lasts for at least the margin, and both stations are above their masks and
  within their rate limits for all of it. If the station changes with no handoff, the break lasts for
  at least the margin.
- Across all of a plan's passes, an antenna is never wanted in two places at once. It always has time
  to slew from one segment to the next, or to the overlap before it, even if its stops send it the
  long way around.
- No segment, overlap or slew takes a mount past a stop, and its position never jumps by a turn.
- A station counts as free unless a pass that's listed earlier has it, or leaves it no time to slew.
  A pass never changes the segments of those listed before it.
- A pass that one free station can follow from end to end, on any one wrap, is one segment.
- Any other pass gets at least as much time as the longest unbroken stretch that one free station
  could follow on one wrap, unless that stretch is shorter than `min_segment`.
- No segment is shorter than `min_segment`, unless it's a whole pass.
- Each segment is on the wrap that starts nearest the middle of its stops, of those that fit the rest
  of the schedule. The lower wins a tie.
- Scheduling a pass from its angles always finishes and never crashes, unless memory runs out.
- Every azimuth step is above -180,000 millidegrees and at most 180,000, and ends at the right azimuth.

Two rules are proved for both commands, given the stations' distances in whole meters:

- If a station is over 30 m from the origin, a pass without ranges gets a warning on standard error
  before that station's angles are worked out.
- That warning is about the farthest station, or the first listed of those that tie. There's no such
  warning if all are within 30 m.

These are **only tested:**

- Reading the plan, and passing its stations, margin, `min_segment` and passes to the scheduler in
  order. That a pass has two or more looks, in order of time and at most 30 minutes apart, is also
  checked on every run. It's proved that no pass gets to the scheduler without that check.
- Working out the mount angles and the stations' distances. Both are compared with separate geometry,
  the angles on a crowded day of simulated orbits.
- All that's printed, including the times, totals, peak rates, positions and reasons, the warnings'
  words, number and order, and the exit codes. That a warning changes no schedule, track or exit code.
- Which station wins a tie, how early a handoff and its overlap come, and that there are few segments.
  That of two segments whose wraps depend on each other, the earlier one chooses.
- That a pass is split at all, and any coverage beyond the longest stretch. Small passes, with up to
  four free stations or three with stops, are compared with an exhaustive search, with and without
  `min_segment`. On those, the planner covers a whole pass whenever that's possible, and otherwise as
  much as any schedule that never drops a satellite which it could still follow.
- That a pass which rounding chops into short stretches gets as much time as it would with
  `min_segment 2` or `min_segment 10`, to within 10 s. That's tried on simulated near-zenith passes.
- That the time taken is in proportion to a pass's looks, even if it's chopped or circles many times.

**A schedule may cover less than is possible,** so time that's uncovered isn't always out of reach.
With slews, `min_segment` or passes that compete, the planner can miss a better schedule. Rounding may
chop a pass into many short stretches, as with ten looks a second, or angles given to one decimal. The
planner then also tries several values of `min_segment` by itself, and keeps what covers the most. A
value that it doesn't try can still cover more. NOTES.md lists them, and says where the planner falls
short.
