# Notes

## Open questions about the spec
- **Is a mask measured from the horizon, or from a tilted mount's base?** The spec doesn't say, so
  a look has to clear it in both frames. That never points an antenna into the ground or below its
  own base, but it costs a tilted station some time at the low ends of a pass.
- **Where is the overlap margin, and do rate limits apply in it?** It's taken to be the time just
  before the handoff. Both antennas are on the satellite then, so both have to be within their rate
  limits, as well as above their masks.
- **What if two stations could meet, but not for the whole margin?** Then there's no handoff. The
  pass is uncovered for at least the margin while the second station acquires it.
- **What happens between samples?** A mount is taken to turn evenly on each axis, so a rate is the
  step between two samples divided by their time apart. Segments begin and end at samples.
- **Who gets a station that two passes want at once?** The pass that's listed first.
- **Do mounts have end stops or a cable wrap?** The spec gives none, so none is modeled.

## Rules that must always hold
1. No segment asks a mount for an azimuth or elevation rate above that station's limit, or for a
   look below its mask.
2. A pass's segments and uncovered intervals never overlap and never leave a gap, to the
   millisecond.
3. At every handoff, both stations are above their masks for the whole overlap margin.
4. A mount never sees a spurious full turn: each azimuth step is above -180,000 millidegrees and
   at most 180,000.
5. An antenna is never wanted in two places at once, and always has time to turn from the end of
   one segment to the start of its next, within its limits.
6. A pass that one free station can follow from end to end is neither split nor left uncovered.
