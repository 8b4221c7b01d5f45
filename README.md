# Keyhole Pass Handoff

This command is for the operators of a small network of tracking antennas. An azimuth-elevation
mount can't turn fast enough to follow a satellite that passes close to its axis, which is its
*keyhole*. A mount that's tilted has its keyhole somewhere else, so it can take over for a while.

You give the command a *plan*, which lists your stations and the passes that you want. It works out
each pass as every mount would see it, and splits the pass between stations where one can't follow
it. Then it prints the schedule of handoffs, and any time that no station covers.

## Making a schedule

Build the command once, in this folder:

    stet build -o keyhole

This plan is examples/bridge.plan. Below it are the command that schedules it, and what that prints.

```text
# A satellite goes almost straight over field. Roof is tilted, and can only see high in the sky.
origin lat=48 lon=11 height=600
margin 10
station field lat=48 lon=11 height=600 az_rate=6 el_rate=2 mask=5
station roof  lat=48.004 lon=11.006 height=630 yaw=10 roll=20 az_rate=3 el_rate=2 mask=50
pass overhead
# time               azimuth  elevation    range
2027-01-07T10:00:00Z 198.483     49.610  702.441
2027-01-07T10:00:10Z 198.178     54.884  659.652
2027-01-07T10:00:20Z 197.723     60.796  622.452
2027-01-07T10:00:30Z 196.964     67.349  591.899
2027-01-07T10:00:40Z 195.450     74.482  569.069
2027-01-07T10:00:50Z 190.956     82.040  554.920
2027-01-07T10:01:00Z 110.000     88.742  550.122
2027-01-07T10:01:10Z  29.044     82.040  554.920
2027-01-07T10:01:20Z  24.550     74.482  569.069
2027-01-07T10:01:30Z  23.036     67.349  591.899
2027-01-07T10:01:40Z  22.277     60.796  622.452
2027-01-07T10:01:50Z  21.822     54.884  659.652
2027-01-07T10:02:00Z  21.517     49.610  702.441
```

    ./keyhole schedule examples/bridge.plan

```text
pass overhead: 120.000 s of 120.000 s covered
  segment    2027-01-07T10:00:00.000Z to 2027-01-07T10:00:30.000Z  field, peak az_rate 0.076, el_rate 0.656
  handoff    2027-01-07T10:00:30.000Z  field to roof, both tracking from 2027-01-07T10:00:20.000Z
  segment    2027-01-07T10:00:30.000Z to 2027-01-07T10:01:20.000Z  roof, peak az_rate 2.449, el_rate 0.539
  handoff    2027-01-07T10:01:20.000Z  roof to field, both tracking from 2027-01-07T10:01:10.000Z
  segment    2027-01-07T10:01:20.000Z to 2027-01-07T10:02:00.000Z  field, peak az_rate 0.152, el_rate 0.714
```

Here `roof` carries the satellite through the keyhole of `field`, and then hands it back. A schedule
has three kinds of line, and each interval includes its start and not its end.

- A `segment` is a time for which one station carries the pass. It gives the mount's highest rates, in
  degrees a second.
- A `handoff` is the moment when one station takes over from another. Both are on the satellite for
  at least the plan's `margin` before it, which is the *overlap*.
- An `uncovered` interval is a time that no station takes. The longer pass in examples/overhead.plan
  has one at each end.

An uncovered interval says what stands in each station's way. Each *step*, from one look to the next,
gets the first of these reasons that applies, so others may lie behind it.

| Reason | What it means |
|-|-|
| `mask` | The satellite is below the station's elevation mask. |
| `az_rate` | The mount would have to turn too fast in azimuth. |
| `el_rate` | The mount would have to turn too fast in elevation. |
| `az_stop` | The step fits between the mount's end stops on no wrap. |
| `busy` | Passes that are listed earlier have the station, or leave it no time to slew, on every wrap that the step fits on. |
| `min_segment` | The station is free to follow the step, but on no wrap is it part of an unbroken stretch that's long enough. |
| `slew or margin` | The station could follow the step, but a slew or the margin leaves it no time, or leaves too little of the stretch. Unwinding within a pass counts as a slew. |

To see each mount's azimuth, elevation and rates at every look, use the other command. It also prints
the unwrapped azimuth and the elevation above the horizon.

    ./keyhole track examples/bridge.plan

Both commands read standard input if the plan is `-`. The exit code is 0 even if some time is
uncovered. It's 2 for a bad plan or command line, 3 if a schedule or track couldn't be written, and 141
if its reader closed the pipe.

## Writing a plan

| Line | What it gives |
|-|-|
| `origin` | It says where the shared frame is. Looks are measured from the level horizon there. |
| `margin` | It gives the seconds for which both stations track before a handoff. |
| `min_segment` | This optional line gives the seconds in the shortest segment that's worth having. |
| `station` | It gives a name, a place, the mount's orientation, its rate limits in degrees a second, its elevation mask, and optionally its azimuth end stops. |
| `pass` | It gives a name. Two or more looks follow it, in order of time. |
| a look | It gives an RFC 3339 time in whole milliseconds, the azimuth clockwise from north, the elevation, and optionally the range in km. |

- Angles are in degrees. Places are on WGS 84, with north and east positive and `height` in meters.
  `height`, `yaw`, `pitch` and `roll` are 0 if left out. A `#` starts a comment.
- The Euler angles are an aircraft's. `yaw` turns the mount's zero azimuth clockwise, then `pitch`
  raises that side, and then `roll` lowers the side at its azimuth 90. So `roll=20` alone leans the
  keyhole 20 degrees east.
- A station tracks one pass at a time, so list the most important passes first. A pass never changes
  the segments or wraps of one that's listed before it, even if it comes first in time.
- Rates are measured from look to look, and segments begin and end at looks, so give one about every
  second. The examples have fewer, to keep them short.
- A look may be at most 30 minutes after the one before it in its pass. The looks can't say what
  happens in a longer gap, so it's a bad plan for both commands. Passes may be any time apart.
- Looks that are 10 ms apart or closer can chop a pass that a slow mount could follow. Each step is
  rounded to whole millidegrees, which adds up to 0.1 degrees a second at 10 ms, and up to 1 at 1 ms.
- If every look of a pass is on a mount's own axis, to the nearest millidegree, the mount holds the
  azimuth that it would have if the first look were slightly lower. On a level mount at the origin,
  that's the given azimuth less the yaw. So a calibration at the zenith can choose its azimuth.

NOTES.md has the finer rules, which were chosen where the spec is silent.

## Warnings

There are three warnings. Each goes to standard error, and means that a real antenna may not be able
to follow the schedule. None of them changes a schedule, a track or the exit code.

**The pass needs ranges.** Without them the satellite is taken to be infinitely far away, which for a
low orbit is wrong by about 0.1 degrees per km from the origin. Near a keyhole, that's enough for a
segment to need far more than its mount's rate limit. So if any station is over 30 m from the origin,
both commands warn of each pass without ranges. They name the farthest station, whether or not it gets
a segment. For a distant satellite, a rough range is enough to quiet the warning.

    keyhole: warning: pass over needs ranges: east is 10000 m from the origin

**The looks are too sparse.** `schedule` warns if an antenna would stray over a degree from the
satellite between two looks. That's an estimate from the looks on either side, which on simulated
orbits is right to within a third.

    keyhole: warning: pass sparse needs closer looks: after 2027-01-07T10:00:00.000Z, roof may point 5.0 degrees off

**The pass has only two looks.** Such a pass is taken to cross the sky at an even pace, so that estimate
can miss a lot. If it gives no warning, `schedule` still warns if the pass gets a segment and its looks
are over 10 degrees apart in the shared frame, to the nearest millidegree.

    keyhole: warning: pass two needs closer looks: it has only two

## End stops and wraps

A station whose mount can't turn around forever gives `az_min` and `az_max`, in degrees in the mount's
own frame. Each is from -720 to 720, with at most three decimals, and `az_min` is below `az_max` by at
most 720. A station that gives neither turns freely.

Such a mount's *position* is its azimuth plus some whole turns, which are its *wrap*. With stops at
-270 and 270, it can point at azimuth 200 from position 200 or from -160. It stays on one wrap for a
whole segment and the overlap before it, and slews from position to position: with stops at 0 and
360, going from 350 to 10 is 340 degrees. When it meets a stop it may hand off, or unwind and take
the pass up again. This plan is examples/stops.plan:

```text
# The satellite crosses north, where field meets its stop. Roof can't turn far enough to start.
origin lat=48 lon=11
margin 10
station field lat=48 lon=11 az_rate=3 el_rate=2 mask=5 az_min=0 az_max=360
station roof  lat=48 lon=11 az_rate=3 el_rate=2 mask=5 az_min=-20 az_max=200
pass north
2027-01-07T10:00:00Z 315 26
2027-01-07T10:00:10Z 325 28
2027-01-07T10:00:20Z 335 29
2027-01-07T10:00:30Z 345 30
2027-01-07T10:00:40Z 355 30
2027-01-07T10:00:50Z 5 30
2027-01-07T10:01:00Z 15 29
2027-01-07T10:01:10Z 25 28
```

    ./keyhole schedule examples/stops.plan

```text
pass north: 70.000 s of 70.000 s covered
  segment    2027-01-07T10:00:00.000Z to 2027-01-07T10:00:40.000Z  field, peak az_rate 1.000, el_rate 0.200, azimuth 315.000 to 355.000
  handoff    2027-01-07T10:00:40.000Z  field to roof, both tracking from 2027-01-07T10:00:30.000Z
  segment    2027-01-07T10:00:40.000Z to 2027-01-07T10:01:10.000Z  roof, peak az_rate 1.000, el_rate 0.100, azimuth -15.000 to 25.000
```

Each segment ends with its first position and its last. The first is where to put the mount, so it's
from the start of the overlap: `roof` waits at -15 for 10:00:30.

- The planner chooses wraps along with stations. If several would give a segment the same times and
  the same overlap, it takes the one that starts nearest the middle of the stops, and the lower on a
  tie. If one station's segments of a pass depend on each other's wraps, the earliest chooses first.
- `track` ignores stops, so its unwrapped azimuth may be whole turns away from a segment's position.

## The shortest segment

A receiver takes a while to lock, so a few seconds on a satellite only tie up an antenna. With a line
such as `min_segment 30`, no pass is cut up into segments shorter than 30 s. The number is from 0 up,
with at most three decimals, and is 0 if the line is left out. `track` ignores it. This plan is
examples/short.plan:

```text
# The satellite speeds up too much for field, dips below both masks, and shows again for 10 s.
origin lat=48 lon=11
margin 10
min_segment 30
station field lat=48 lon=11 az_rate=0.5 el_rate=2 mask=5
station roof  lat=48 lon=11 az_rate=3 el_rate=2 mask=7
pass low
2027-01-07T10:00:00Z 100 6
2027-01-07T10:00:10Z 101 7
2027-01-07T10:00:20Z 103 8
2027-01-07T10:00:30Z 107 9
2027-01-07T10:00:40Z 113 9
2027-01-07T10:00:50Z 119 8
2027-01-07T10:01:00Z 125 7
2027-01-07T10:01:10Z 129 4
2027-01-07T10:01:20Z 131 5
2027-01-07T10:01:30Z 132 6
```

    ./keyhole schedule examples/short.plan

```text
pass low: 60.000 s of 90.000 s covered
  segment    2027-01-07T10:00:00.000Z to 2027-01-07T10:00:30.000Z  field, peak az_rate 0.400, el_rate 0.100
  handoff    2027-01-07T10:00:30.000Z  field to roof, both tracking from 2027-01-07T10:00:20.000Z
  segment    2027-01-07T10:00:30.000Z to 2027-01-07T10:01:00.000Z  roof, peak az_rate 0.600, el_rate 0.100
  uncovered  2027-01-07T10:01:00.000Z to 2027-01-07T10:01:30.000Z  field: mask, min_segment; roof: mask
```

- A segment is measured from its printed start to its printed end, without the overlap before it.
  Exactly `min_segment` is long enough.
- A handoff waits until the outgoing segment is long enough. Here it would otherwise come at 10:00:20.
  Its overlap then starts at the last look that gives the whole margin. There's no handoff if the
  incoming segment would be too short.
- Time that's given up books no antenna, so passes that are listed later may use it.
- **A whole pass that one free station can follow is still scheduled,** as one segment, even if it's
  shorter than `min_segment`. Leave it out of the plan if you don't want it.

## What's proved

The rules for a schedule are proved for any stations and passes, **given each mount's angles at the
looks,** in whole millidegrees. A mount is taken to turn evenly from one look to the next, and to reach
its rate limits at once. So the proofs don't show that it stays on the satellite between looks, and
they leave it no time to speed up or settle.

- No segment asks a mount to turn faster than its rate limits, or to look below its mask.
- A pass's segments and uncovered intervals run from its first look to its last, with no overlap and
  no gap.
- A handoff's overlap lasts for at least the margin, and both stations are above their masks and
  within their rate limits for all of it. If the station changes with no handoff, the break lasts for
  at least the margin.
- Across all of a plan's passes, an antenna is never wanted in two places at once. It always has time
  to slew from one segment to the next, or to the overlap before it, even if its stops send it the
  long way around.
- No segment, overlap or slew takes a mount past a stop, and its position never jumps by a turn.
- A station counts as free unless a pass that's listed earlier has it, or leaves it no time to slew.
  A pass never changes the segments of those listed before it.
- A pass that one free station can follow from end to end, on any one wrap, is one segment.
- Any other pass gets at least as much time as the longest unbroken stretch that one free station
  could follow on one wrap, unless that stretch is shorter than `min_segment`.
- No segment is shorter than `min_segment`, unless it's a whole pass.
- Each segment is on the wrap that starts nearest the middle of its stops, of those that fit the rest
  of the schedule. The lower wins a tie.
- Scheduling a pass from its angles always finishes and never crashes, unless memory runs out.
- Every azimuth step is above -180,000 millidegrees and at most 180,000, and ends at the right azimuth.

Two rules are proved for both commands, given the stations' distances in whole meters:

- If a station is over 30 m from the origin, a pass without ranges gets a warning on standard error
  before that station's angles are worked out.
- That warning is about the farthest station, or the first listed of those that tie. There's no such
  warning if all are within 30 m.

## What's only tested

- Reading the plan is only tested, and so is passing its stations, margin, `min_segment` and passes to
  the scheduler in order. Every run also checks that a pass has two or more looks, in order of time and
  at most 30 minutes apart. It's proved that no pass gets to the scheduler without that check.
- Working out the mount angles and the stations' distances is only tested. Both are compared with
  separate geometry, the angles on a crowded day of simulated orbits.
- All that's printed is only tested. That includes the times, totals, peak rates, positions and
  reasons, the exit codes, and the warnings' words, number and order. So is the choice of when to warn
  about closer looks, and the rule that a warning changes no schedule, track or exit code.
- Tests check which station wins a tie, how early a handoff and its overlap come, and that a pass gets
  few segments. They also check that the earlier segment chooses, if two depend on each other's wraps.
- The proofs don't show that a pass is ever split, or gets more than its longest stretch. To test
  that, small passes are compared with an exhaustive search. They have up to four free stations, or
  three with stops, and are tried with and without `min_segment`. On those, the planner covers a whole
  pass whenever that's possible, and otherwise as much as any schedule that never drops a satellite
  which it could still follow.
- A pass that rounding chops into short stretches gets as much time as it would with `min_segment 2`
  or `min_segment 10`, to within 10 s. That's tested on simulated near-zenith passes.
- A script times the built program, to check that the time taken is in proportion to a pass's looks,
  even if it's chopped or circles many times.

**A schedule may cover less than is possible,** so time that's uncovered isn't always out of reach.
With slews, `min_segment` or passes that compete, the planner can miss a better schedule. Rounding may
chop a pass into many short stretches, as with ten looks a second, or angles given to one decimal. The
planner then also tries several values of `min_segment` by itself, and keeps what covers the most. A
value that it doesn't try can still cover more. NOTES.md lists them, and says where the planner falls
short.

To check the proofs and run the tests, use `stet prove` and `stet test --scripts`.
