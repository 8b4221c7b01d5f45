# The satellite crosses north, where field meets its stop. Roof can't turn far enough to start.
origin lat=48 lon=11
margin 10
station field lat=48 lon=11 az_rate=3 el_rate=2 mask=5 az_min=0 az_max=360
station roof  lat=48 lon=11 az_rate=3 el_rate=2 mask=5 az_min=-20 az_max=200
pass north
2027-01-07T10:00:00Z 315 26
2027-01-07T10:00:10Z 325 28
2027-01-07T10:00:20Z 335 29
2027-01-07T10:00:30Z 345 30
2027-01-07T10:00:40Z 355 30
2027-01-07T10:00:50Z 5 30
2027-01-07T10:01:00Z 15 29
2027-01-07T10:01:10Z 25 28
