Posting periods (times are in days)
period  opened  because  ads/day  shards  on servers
     1     0.0  start          -       1  1

Shard lifetimes
shard  server  opened  sealed  thinned  dropped  lived  ads  renewed  gathered  freed MB
  1.1       1     0.0       -        -        -      -  500        0         0         -

Searches and space
to day  searches  ads shown  live ads  live MB  stored MB  reclaimed MB
     1        24         42        48       25         26             0
     2        24        127        74       40         54             0
     3        24        231       177       96        134             0
     4        24        479       250      126        203             0
     5        24        403       195       98        229             0
     6        24        305       141       71        253             0

Each server
server  shards  ads  stored MB  peak MB  peak day  days full
     1       1  500        253      253       6.0        0.0

Totals
ads           500 posted, 0 waiting, 141 live
turned away   0 ads
posting time  median 0.0 s, longest 0.1 s
changes       152 edited, 60 renewed, 173 sold
lapsed        0 edits, 0 renewals, 0 sales
pending       0 edits, 0 renewals, 0 sales
moves         0 renewed, 0 gathered
searches      144 answered, 0 waiting
search time   median 0.2 s, longest 0.3 s
shards        1 opened, 0 dropped
shard life    -
space         0 MB reclaimed of 253 MB written
messages      3,283 sent, 0 lost, 0 repeated, 0 late
crashes       0

Audit: every search, move and drop kept the rules.
