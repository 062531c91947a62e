Posting periods (times are in days)
period  opened  because  ads/day  shards  on servers
     1     0.0  start          -       2  1 2

Shard lifetimes
shard  server  opened  sealed  thinned  dropped  lived  ads  renewed  gathered  freed MB
  1.1       1     0.0       -        -        -      -  500        0         0         -
  1.2       2     0.0       -        -        -      -  499        0         0         -

Searches and space
to day  searches  ads shown  live ads  live MB  stored MB  reclaimed MB
     1        24         87        88       49         55             0
     2        24        126       128       65        108             0
     3        24        475       305      150        255             0
     4        24        741       378      194        414             0
     5        24        618       263      136        466             0
     6        24        541       217      111        520             0

Totals
ads           999 posted, 1 waiting, 217 live
posting time  median 0.1 s, longest 3.5 h
changes       494 edited, 695 renewed, 611 sold
lapsed        6 edits, 23 renewals, 13 sales
pending       1 edits, 1 renewals, 0 sales
moves         0 renewed, 0 gathered
searches      144 answered, 0 waiting
search time   median 0.3 s, longest 3.4 h
shards        2 opened, 0 dropped
shard life    -
space         0 MB reclaimed of 520 MB written
messages      20,879 sent, 0 lost, 0 repeated, 0 late
crashes       12

Audit: every search, move and drop kept the rules.
