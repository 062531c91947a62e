Posting periods (times are in days)
period  opened  because  ads/day  shards  on servers
     1     0.0  start          -       1  1
     2     0.0  filled        23       4  1 1 1 1
     3     1.1  filled         3      16  1 1 1 1 1 1 1 1 1 1 1 1 1 1 1 1

Shard lifetimes
shard  server  opened  sealed  thinned  dropped  lived  ads  renewed  gathered  freed MB
  1.1       1     0.0     0.0        -      1.4    1.4    1        1         0         0
  2.1       1     0.0     0.5        -      1.5    1.4    1        1         0         0
  2.2       1     0.0     0.9        -        -      -    1        1         0         -
  2.3       1     0.0     0.9        -      1.5    1.4    1        1         0         0
  2.4       1     0.0     1.1        -        -      -    1        0         0         -
  3.1       1     1.1     1.3        -        -      -    1        0         0         -
  3.2       1     1.1     1.3        -        -      -    1        0         0         -
  3.3       1     1.1     1.6        -        -      -    1        0         0         -
  3.4       1     1.1       -        -        -      -    0        0         0         -
  3.5       1     1.1       -        -        -      -    0        0         0         -
  3.6       1     1.1       -        -        -      -    0        0         0         -
  3.7       1     1.1       -        -        -      -    0        0         0         -
  3.8       1     1.1     1.4        -        -      -    1        0         0         -
  3.9       1     1.1     1.4        -        -      -    1        0         0         -
 3.10       1     1.1     1.4        -        -      -    1        0         0         -
 3.11       1     1.1       -        -        -      -    0        0         0         -
 3.12       1     1.1       -        -        -      -    0        0         0         -
 3.13       1     1.1       -        -        -      -    0        0         0         -
 3.14       1     1.1       -        -        -      -    0        0         0         -
 3.15       1     1.1       -        -        -      -    0        0         0         -
 3.16       1     1.1     2.0        -        -      -    1        0         0         -

Searches and space
to day  searches  ads shown  live ads  live MB  stored MB  reclaimed MB
     1        24          6         4        1          1             0
     2        24         13         8        4          4             1

Totals
ads           8 posted, 0 waiting, 8 live
turned away   0 ads
posting time  median 0.1 s, longest 0.1 s
changes       1 edited, 5 renewed, 0 sold
lapsed        0 edits, 0 renewals, 0 sales
pending       0 edits, 0 renewals, 0 sales
moves         4 renewed, 0 gathered
searches      48 answered, 0 waiting
search time   median 0.2 s, longest 0.3 s
shards        21 opened, 3 dropped
shard life    median 1.4 days, longest 1.4 days
space         1 MB reclaimed of 5 MB written
messages      400 sent, 0 lost, 0 repeated, 0 late
crashes       0

Audit: every search, move and drop kept the rules.
