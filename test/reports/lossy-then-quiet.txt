Posting periods (times are in days)
period  opened  because  ads/day  shards  on servers
     1     0.0  start          -       2  1 2
     2     7.2  aged          69       1  1
     3    14.5  aged           8       1  1

Shard lifetimes
shard  server  opened  sealed  thinned  dropped  lived  ads  renewed  gathered  freed MB
  1.1       1     0.0     7.9      7.9      8.0    8.0  250        0        30       134
  1.2       2     0.0     7.2      7.2      8.0    8.0  250        0        32       127
  2.1       1     7.9    14.7        -     14.7    6.8   62        0         0        38
  3.1       1    14.7       -        -        -      -    0        0         0         -

Searches and space
to day  searches  ads shown  live ads  live MB  stored MB  reclaimed MB
     2        48        243        86       46         54             0
     4        48        869       277      144        209             0
     6        48        805       170       93        261             0
     8        48        400        50       30         38           261
    10        48        112        21       12         38           261
    12        48         34         3        3         38           261
    14        48         10         0        0         38           261
    16        48          0         0        0          0           299
    18        45          0         0        0          0           299

Totals
ads           500 posted, 0 waiting, 0 live
posting time  median 5.5 min, longest 4.2 h
changes       147 edited, 94 renewed, 127 sold
lapsed        50 edits, 147 renewals, 93 sales
pending       0 edits, 0 renewals, 0 sales
moves         0 renewed, 62 gathered
searches      429 answered, 3 waiting
search time   median 4.5 h, longest 17.3 h
shards        4 opened, 3 dropped
shard life    median 8.0 days, longest 8.0 days
space         299 MB reclaimed of 299 MB written
messages      365,990 sent, 329,401 lost, 732 repeated, 767 late
crashes       1

Audit: every search, move and drop kept the rules.
