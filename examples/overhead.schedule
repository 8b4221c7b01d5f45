pass overhead: 540.000 s of 600.000 s covered
  uncovered  2027-01-07T10:00:00.000Z to 2027-01-07T10:00:30.000Z  field: mask; roof: mask
  segment    2027-01-07T10:00:30.000Z to 2027-01-07T10:02:30.000Z  field, peak az_rate 0.005, el_rate 0.165
  handoff    2027-01-07T10:02:30.000Z  field to roof, both tracking from 2027-01-07T10:02:20.000Z
  segment    2027-01-07T10:02:30.000Z to 2027-01-07T10:05:20.000Z  roof, peak az_rate 2.314, el_rate 0.528
  handoff    2027-01-07T10:05:20.000Z  roof to field, both tracking from 2027-01-07T10:05:10.000Z
  segment    2027-01-07T10:05:20.000Z to 2027-01-07T10:09:30.000Z  field, peak az_rate 0.235, el_rate 0.789
  uncovered  2027-01-07T10:09:30.000Z to 2027-01-07T10:10:00.000Z  field: mask; roof: mask
