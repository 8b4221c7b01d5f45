pass low: 60.000 s of 90.000 s covered
  segment    2027-01-07T10:00:00.000Z to 2027-01-07T10:00:30.000Z  field, peak az_rate 0.400, el_rate 0.100
  handoff    2027-01-07T10:00:30.000Z  field to roof, both tracking from 2027-01-07T10:00:20.000Z
  segment    2027-01-07T10:00:30.000Z to 2027-01-07T10:01:00.000Z  roof, peak az_rate 0.600, el_rate 0.100
  uncovered  2027-01-07T10:01:00.000Z to 2027-01-07T10:01:30.000Z  field: mask, min_segment; roof: mask
