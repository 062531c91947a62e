Posting periods (times are in days)
period  opened  because  ads/day  shards  on servers
     1     0.0  start          -       2  1 2

Shard lifetimes
shard  server  opened  sealed  thinned  dropped  lived  ads  renewed  gathered  freed MB
  1.1       1     0.0       -        -        -      -  250        0         0         -
  1.2       2     0.0       -        -        -      -  250        0         0         -

Searches and space
to day  searches  ads shown  live ads  live MB  stored MB  reclaimed MB
     1        24         87        50       28         28             0
     2        24        156        86       46         54             0
     3        24        363       198      103        131             0
     4        24        506       277      144        209             0
     5        24        374       221      117        236             0
     6        19        366       170       93        261             0

Totals
ads           500 posted, 0 waiting, 170 live
posting time  median 5.5 min, longest 4.2 h
changes       141 edited, 92 renewed, 123 sold
lapsed        45 edits, 141 renewals, 78 sales
pending       11 edits, 8 renewals, 19 sales
moves         0 renewed, 0 gathered
searches      139 answered, 5 waiting
search time   median 4.6 h, longest 14.2 h
shards        2 opened, 0 dropped
shard life    -
space         0 MB reclaimed of 261 MB written
messages      169,687 sent, 152,733 lost, 348 repeated, 355 late
crashes       1

Audit: every search, move and drop kept the rules.
