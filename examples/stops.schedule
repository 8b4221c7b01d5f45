pass north: 70.000 s of 70.000 s covered
  segment    2027-01-07T10:00:00.000Z to 2027-01-07T10:00:40.000Z  field, peak az_rate 1.000, el_rate 0.200, azimuth 315.000 to 355.000
  handoff    2027-01-07T10:00:40.000Z  field to roof, both tracking from 2027-01-07T10:00:30.000Z
  segment    2027-01-07T10:00:40.000Z to 2027-01-07T10:01:10.000Z  roof, peak az_rate 1.000, el_rate 0.100, azimuth -15.000 to 25.000
