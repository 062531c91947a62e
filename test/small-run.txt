Posting periods (times are in days)
period  opened  because  ads/day  shards  on servers
     1     0.0  start          -       2  1 2
     2     1.6  filled        19       3  1 2 2
     3     3.6  aged          16       2  1 2
     4     5.6  aged           1       1  1
     5     7.6  aged           0       1  1

Shard lifetimes
shard  server  opened  sealed  thinned  dropped  lived  ads  renewed  gathered  freed MB
  1.1       1     0.0     1.6      2.3      2.3    2.3   17        0         7        10
  1.2       2     0.0     1.6      2.1      2.1    2.1   16        1         7         8
  2.1       2     1.6     3.6      3.7      3.7    2.1   12        0         1         6
  2.2       1     1.6     3.6      3.6      3.7    2.1   11        0         1         8
  2.3       2     1.6     3.6      3.7      3.7    2.1    9        0         1         5
  3.1       2     3.6     5.6        -      6.7    3.1    1        0         0         1
  3.2       1     3.6     5.6        -      7.0    3.4    2        0         0         1
  4.1       1     5.6     7.6        -      7.6    2.0    0        0         0         0
  5.1       1     7.6       -        -        -      -    0        0         0         -

Searches and space
to day  searches  ads shown  live ads  live MB  stored MB  reclaimed MB
     1         1          0         9        6          6             0
     2         1          1        28       16         21             0
     3         1          1        11        7         19            18
     4         1          1         3        2          2            38
     5         1          0         2        1          2            38
     6         1          0         2        1          2            38
     7         1          0         0        0          0            40
     8         1          0         0        0          0            40

Each search
day   category  up to R$  shown    took
0.8       cars    40,386      0   5.0 s
1.2       pets     1,859      1   0.3 s
2.3  furniture     1,680      1   0.2 s
3.6       cars    77,793      1   0.3 s
4.8      homes   591,029      0  20.8 s
5.1      homes   185,292      0   0.3 s
6.6     phones     1,664      0   0.2 s
7.7      homes   201,806      0   0.3 s

Totals
ads           50 posted, 0 waiting, 0 live
posting time  median 0.1 s, longest 47.2 s
changes       15 edited, 5 renewed, 15 sold
lapsed        0 edits, 0 renewals, 0 sales
pending       0 edits, 0 renewals, 0 sales
moves         1 renewed, 17 gathered
searches      8 answered, 0 waiting
search time   median 0.3 s, longest 20.8 s
shards        9 opened, 8 dropped
shard life    median 2.1 days, longest 3.4 days
space         40 MB reclaimed of 40 MB written
messages      1,379 sent, 36 lost, 21 repeated, 28 late
crashes       0

Audit: every search, move and drop kept the rules.
