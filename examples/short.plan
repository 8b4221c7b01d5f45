# The satellite speeds up too much for field, dips below both masks, and shows again for 10 s.
origin lat=48 lon=11
margin 10
min_segment 30
station field lat=48 lon=11 az_rate=0.5 el_rate=2 mask=5
station roof  lat=48 lon=11 az_rate=3 el_rate=2 mask=7
pass low
2027-01-07T10:00:00Z 100 6
2027-01-07T10:00:10Z 101 7
2027-01-07T10:00:20Z 103 8
2027-01-07T10:00:30Z 107 9
2027-01-07T10:00:40Z 113 9
2027-01-07T10:00:50Z 119 8
2027-01-07T10:01:00Z 125 7
2027-01-07T10:01:10Z 129 4
2027-01-07T10:01:20Z 131 5
2027-01-07T10:01:30Z 132 6
