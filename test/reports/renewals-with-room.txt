Posting periods (times are in days)
period  opened  because  ads/day  shards  on servers
     1     0.0  start          -       1  1
     2     2.0  aged           4       1  1
     3     4.0  aged          10       1  1
     4     6.1  aged          14       1  1

Shard lifetimes
shard  server  opened  sealed  thinned  dropped  lived  ads  renewed  gathered  freed MB
  1.1       1     0.0     2.0      2.8      2.9    2.9   10        8         2         6
  2.1       1     2.0     4.0      4.9      4.9    2.9   20       16         4         9
  3.1       1     4.0     6.1      6.8      6.9    2.9   30       24         6        16
  4.1       1     6.1       -        -        -      -   40        0         0         -

Searches and space
to day  searches  ads shown  live ads  live MB  stored MB  reclaimed MB
     1        24          5         5        3          3             0
     2        24         13        10        6          6             0
     3        24         17        15        7          7             6
     4        24         38        20        9          9             6
     5        24         37        25       12         12            15
     6        24         47        30       16         16            15
     7        24         67        35       18         18            31
     8        24         67        40       21         21            31

Each server
server  shards  ads  stored MB  peak MB  peak day  days full
     1       4  100         21       34       6.8        0.0

Totals
ads           40 posted, 0 waiting, 40 live
turned away   0 ads
posting time  median 0.1 s, longest 0.1 s
changes       55 edited, 144 renewed, 0 sold
lapsed        0 edits, 0 renewals, 0 sales
pending       0 edits, 0 renewals, 0 sales
moves         48 renewed, 12 gathered
searches      192 answered, 0 waiting
search time   median 0.2 s, longest 0.3 s
shards        4 opened, 3 dropped
shard life    median 2.9 days, longest 2.9 days
space         31 MB reclaimed of 51 MB written
messages      2,050 sent, 0 lost, 0 repeated, 0 late
crashes       0

Audit: every search, move and drop kept the rules.
