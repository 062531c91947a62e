Posting periods (times are in days)
period  opened  because  ads/day  shards  on servers
     1     0.0  start          -       2  1 2

Shard lifetimes
shard  server  opened  sealed  thinned  dropped  lived  ads  renewed  gathered  freed MB
  1.1       1     0.0       -        -        -      -    0        0         0         -
  1.2       2     0.0       -        -        -      -    0        0         0         -

Searches and space
to day  searches  ads shown  live ads  live MB  stored MB  reclaimed MB
     1         1          0         0        0          0             0
     2         1          0         0        0          0             0
     3         1          0         0        0          0             0
     4         1          0         0        0          0             0

Each server
server  shards  ads  stored MB  peak MB  peak day  days full
     1       1    0          0        0       0.0        4.0
     2       1    0          0        0       0.0        4.0

Totals
ads           0 posted, 14 waiting, 0 live
turned away   46 ads
posting time  -
changes       0 edited, 0 renewed, 0 sold
lapsed        11 edits, 5 renewals, 18 sales
pending       2 edits, 1 renewals, 1 sales
moves         0 renewed, 0 gathered
searches      4 answered, 0 waiting
search time   median 0.2 s, longest 0.3 s
shards        2 opened, 0 dropped
shard life    -
space         0 MB reclaimed of 0 MB written
messages      518 sent, 0 lost, 0 repeated, 0 late
crashes       0

Audit: every search, move and drop kept the rules.
