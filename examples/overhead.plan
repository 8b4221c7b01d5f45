# A satellite 500 km up passes within two degrees of the zenith.
origin lat=48.000 lon=11.000 height=600
margin 10

station field lat=48.000 lon=11.000 height=600 az_rate=3 el_rate=2 mask=5
station roof  lat=48.004 lon=11.006 height=630 yaw=10 roll=20 az_rate=3 el_rate=2 mask=15

pass overhead
# time               azimuth  elevation  range
2027-01-07T10:00:00Z 190.344      2.950  2267.1
2027-01-07T10:00:10Z 190.357      3.690  2196.6
2027-01-07T10:00:20Z 190.370      4.457  2126.1
2027-01-07T10:00:30Z 190.385      5.255  2055.8
2027-01-07T10:00:40Z 190.400      6.087  1985.5
2027-01-07T10:00:50Z 190.417      6.957  1915.4
2027-01-07T10:01:00Z 190.435      7.868  1845.4
2027-01-07T10:01:10Z 190.455      8.827  1775.5
2027-01-07T10:01:20Z 190.476      9.838  1705.9
2027-01-07T10:01:30Z 190.499     10.908  1636.4
2027-01-07T10:01:40Z 190.525     12.045  1567.2
2027-01-07T10:01:50Z 190.553     13.257  1498.3
2027-01-07T10:02:00Z 190.584     14.555  1429.8
2027-01-07T10:02:10Z 190.619     15.952  1361.7
2027-01-07T10:02:20Z 190.658     17.462  1294.1
2027-01-07T10:02:30Z 190.702     19.103  1227.0
2027-01-07T10:02:40Z 190.752     20.896  1160.7
2027-01-07T10:02:50Z 190.809     22.867  1095.2
2027-01-07T10:03:00Z 190.876     25.046  1030.6
2027-01-07T10:03:10Z 190.954     27.472   967.3
2027-01-07T10:03:20Z 191.048     30.189   905.5
2027-01-07T10:03:30Z 191.161     33.252   845.4
2027-01-07T10:03:40Z 191.302     36.727   787.6
2027-01-07T10:03:50Z 191.481     40.689   732.5
2027-01-07T10:04:00Z 191.717     45.224   680.8
2027-01-07T10:04:10Z 192.042     50.419   633.4
2027-01-07T10:04:20Z 192.517     56.353   591.2
2027-01-07T10:04:30Z 193.280     63.074   555.6
2027-01-07T10:04:40Z 194.701     70.558   527.9
2027-01-07T10:04:50Z 198.280     78.672   509.2
2027-01-07T10:05:00Z 222.238     86.908   500.7
2027-01-07T10:05:10Z 354.876     83.696   502.8
2027-01-07T10:05:20Z   3.650     75.367   515.5
2027-01-07T10:05:30Z   5.993     67.478   537.9
2027-01-07T10:05:40Z   7.074     60.290   569.0
2027-01-07T10:05:50Z   7.697     53.887   607.4
2027-01-07T10:06:00Z   8.101     48.256   651.8
2027-01-07T10:06:10Z   8.385     43.336   701.0
2027-01-07T10:06:20Z   8.596     39.041   754.1
2027-01-07T10:06:30Z   8.758     35.283   810.4
2027-01-07T10:06:40Z   8.887     31.982   869.2
2027-01-07T10:06:50Z   8.992     29.064   930.0
2027-01-07T10:07:00Z   9.079     26.469   992.5
2027-01-07T10:07:10Z   9.152     24.147  1056.3
2027-01-07T10:07:20Z   9.215     22.055  1121.3
2027-01-07T10:07:30Z   9.269     20.159  1187.1
2027-01-07T10:07:40Z   9.317     18.430  1253.8
2027-01-07T10:07:50Z   9.358     16.844  1321.1
2027-01-07T10:08:00Z   9.395     15.381  1388.9
2027-01-07T10:08:10Z   9.429     14.025  1457.2
2027-01-07T10:08:20Z   9.459     12.763  1525.9
2027-01-07T10:08:30Z   9.486     11.582  1594.9
2027-01-07T10:08:40Z   9.510     10.473  1664.2
2027-01-07T10:08:50Z   9.533      9.427  1733.7
2027-01-07T10:09:00Z   9.553      8.438  1803.4
2027-01-07T10:09:10Z   9.572      7.498  1873.4
2027-01-07T10:09:20Z   9.590      6.604  1943.4
2027-01-07T10:09:30Z   9.606      5.750  2013.6
2027-01-07T10:09:40Z   9.621      4.932  2083.9
2027-01-07T10:09:50Z   9.635      4.146  2154.3
2027-01-07T10:10:00Z   9.648      3.391  2224.8
