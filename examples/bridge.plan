# A satellite goes almost straight over field. Roof is tilted, and can only see high in the sky.
origin lat=48 lon=11 height=600
margin 10
station field lat=48 lon=11 height=600 az_rate=6 el_rate=2 mask=5
station roof  lat=48.004 lon=11.006 height=630 yaw=10 roll=20 az_rate=3 el_rate=2 mask=50
pass overhead
# time               azimuth  elevation    range
2027-01-07T10:00:00Z 198.483     49.610  702.441
2027-01-07T10:00:10Z 198.178     54.884  659.652
2027-01-07T10:00:20Z 197.723     60.796  622.452
2027-01-07T10:00:30Z 196.964     67.349  591.899
2027-01-07T10:00:40Z 195.450     74.482  569.069
2027-01-07T10:00:50Z 190.956     82.040  554.920
2027-01-07T10:01:00Z 110.000     88.742  550.122
2027-01-07T10:01:10Z  29.044     82.040  554.920
2027-01-07T10:01:20Z  24.550     74.482  569.069
2027-01-07T10:01:30Z  23.036     67.349  591.899
2027-01-07T10:01:40Z  22.277     60.796  622.452
2027-01-07T10:01:50Z  21.822     54.884  659.652
2027-01-07T10:02:00Z  21.517     49.610  702.441
