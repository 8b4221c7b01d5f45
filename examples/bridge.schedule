pass overhead: 120.000 s of 120.000 s covered
  segment    2027-01-07T10:00:00.000Z to 2027-01-07T10:00:30.000Z  field, peak az_rate 0.076, el_rate 0.656
  handoff    2027-01-07T10:00:30.000Z  field to roof, both tracking from 2027-01-07T10:00:20.000Z
  segment    2027-01-07T10:00:30.000Z to 2027-01-07T10:01:20.000Z  roof, peak az_rate 2.449, el_rate 0.539
  handoff    2027-01-07T10:01:20.000Z  roof to field, both tracking from 2027-01-07T10:01:10.000Z
  segment    2027-01-07T10:01:20.000Z to 2027-01-07T10:02:00.000Z  field, peak az_rate 0.152, el_rate 0.714
