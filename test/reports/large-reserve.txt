Posting periods (times are in days)
period  opened  because  ads/day  shards  on servers
     1     0.0  start          -       2  1 2

Shard lifetimes
shard  server  opened  sealed  thinned  dropped  lived  ads  renewed  gathered  freed MB
  1.1       1     0.0       -        -        -      -  250        0         0         -
  1.2       2     0.0       -        -        -      -  250        0         0         -

Searches and space
to day  searches  ads shown  live ads  live MB  stored MB  reclaimed MB
     1        24         42        48       25         26             0
     2        24        132        77       41         52             0
     3        24        218       180       96        132             0
     4        24        298       255      129        201             0
     5        24        407       195       97        227             0
     6        24        280       140       69        250             0

Totals
ads           500 posted, 0 waiting, 140 live
turned away   0 ads
posting time  median 0.1 s, longest 0.1 s
changes       151 edited, 58 renewed, 175 sold
lapsed        0 edits, 0 renewals, 0 sales
pending       0 edits, 0 renewals, 0 sales
moves         0 renewed, 0 gathered
searches      144 answered, 0 waiting
search time   median 0.2 s, longest 0.3 s
shards        2 opened, 0 dropped
shard life    -
space         0 MB reclaimed of 250 MB written
messages      4,529 sent, 0 lost, 0 repeated, 0 late
crashes       0

Audit: every search, move and drop kept the rules.
