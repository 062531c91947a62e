Posting periods (times are in days)
period  opened  because  ads/day  shards  on servers
     1     0.0  start          -       1  1
     2     0.2  filled        12       4  1 1 1 1
     3     1.2  filled         6       6  1 1 1 1 1 1
     4     2.0  filled        12       3  1 1 1
     5     2.4  filled        12       1  1
     6     2.4  filled        48       1  1
     7     2.5  filled        24       1  1
     8     2.6  filled        25       1  1
     9     2.7  filled        15       1  1
    10     2.8  filled        16       1  1
    11     3.0  filled        16       1  1
    12     3.0  filled        48       1  1
    13     3.1  filled        24       1  1
    14     3.1  filled        48       1  1
    15     3.3  filled        16       1  1
    16     3.4  filled        16       1  1
    17     3.6  filled         9       1  1
    18     3.7  filled        16       1  1
    19     3.8  filled        48       1  1
    20     3.8  filled        48       1  1
    21     3.9  filled        24       1  1
    22     3.9  filled        48       1  1
    23     4.0  filled        48       1  1
    24     4.0  disk          24       1  1
    25     4.1  filled        24       1  1
    26     4.1  filled        48       1  1
    27     4.4  filled         6       1  1
    28     4.5  filled        48       1  1
    29     4.6  filled        16       1  1
    30     4.6  filled        48       1  1
    31     4.8  filled        16       1  1
    32     4.8  filled        48       1  1
    33     4.8  filled        48       1  1

Shard lifetimes
shard  server  opened  sealed  thinned  dropped  lived  ads  renewed  gathered  freed MB
  1.1       1     0.0     0.2        -      1.1    1.1    2        2         0         1
  2.1       1     0.2     1.2        -      2.6    2.4    2        2         0         1
  2.2       1     0.2     0.9        -      1.7    1.5    2        2         0         1
  2.3       1     0.2     1.1        -      4.0    3.8    2        2         0         1
  2.4       1     0.2     1.2        -      2.0    1.8    1        1         0         1
  3.1       1     1.2     1.5        -      2.5    1.3    2        2         0         1
  3.2       1     1.2     1.6        -      2.5    1.3    2        2         0         1
  3.3       1     1.2     1.7        -      2.7    1.5    2        2         0         1
  3.4       1     1.2     2.0        -      3.1    1.9    2        2         0         1
  3.5       1     1.2     2.0        -      2.4    1.2    1        1         0         0
  3.6       1     1.2     2.0        -      2.9    1.7    1        1         0         1
  4.1       1     2.0     2.4        -      3.1    1.1    2        2         0         1
  4.2       1     2.0     2.3        -      3.4    1.5    2        2         0         1
  4.3       1     2.0     2.4        -      3.2    1.2    1        1         0         1
  5.1       1     2.4     2.4        -      3.3    0.9    2        2         0         0
  6.1       1     2.4     2.5        -      3.9    1.5    2        2         0         2
  7.1       1     2.5     2.6        -      3.8    1.2    2        2         0         1
  8.1       1     2.6     2.7        -      3.9    1.3    2        2         0         1
  9.1       1     2.7     2.8        -      3.8    1.1    2        2         0         1
 10.1       1     2.8     3.0        -      4.0    1.2    2        2         0         1
 11.1       1     3.0     3.0        -      4.0    1.0    2        2         0         1
 12.1       1     3.0     3.1        -      3.8    0.8    2        2         0         1
 13.1       1     3.1     3.1        -      4.0    0.9    2        2         0         1
 14.1       1     3.1     3.3        -      4.2    1.0    2        2         0         1
 15.1       1     3.3     3.4        -      4.7    1.4    2        2         0         1
 16.1       1     3.4     3.6        -      4.6    1.2    2        2         0         1
 17.1       1     3.6     3.7        -      4.9    1.3    2        2         0         1
 18.1       1     3.7     3.8        -      4.9    1.2    2        2         0         1
 19.1       1     3.8     3.8        -      4.8    1.1    2        2         0         1
 20.1       1     3.8     3.9        -        -      -    2        0         0         -
 21.1       1     3.9     3.9        -        -      -    2        0         0         -
 22.1       1     3.9     4.0        -        -      -    2        1         0         -
 23.1       1     4.0     4.0        -      4.8    0.9    1        1         0         1
 24.1       1     4.0     4.1        -      4.7    0.7    2        2         0         1
 25.1       1     4.1     4.1        -        -      -    2        1         0         -
 26.1       1     4.1     4.4        -        -      -    2        1         0         -
 27.1       1     4.4     4.5        -        -      -    2        0         0         -
 28.1       1     4.5     4.6        -        -      -    2        0         0         -
 29.1       1     4.6     4.6        -        -      -    2        0         0         -
 30.1       1     4.6     4.8        -        -      -    2        0         0         -
 31.1       1     4.8     4.8        -        -      -    2        0         0         -
 32.1       1     4.8     4.8        -        -      -    2        0         0         -
 33.1       1     4.8       -        -        -      -    1        0         0         -

Searches and space
to day  searches  ads shown  live ads  live MB  stored MB  reclaimed MB
     1         1          0         6        3          4             0
     2         1          0        12        5          7             2
     3         1          0        18        8          9             8
     4         1          2        19        9         13            17
     5         1          2        20        9         11            28

Totals
ads           20 posted, 7 waiting, 20 live
turned away   3 ads
posting time  median 0.1 s, longest 13.7 h
changes       24 edited, 62 renewed, 0 sold
lapsed        0 edits, 4 renewals, 0 sales
pending       2 edits, 2 renewals, 0 sales
moves         60 renewed, 0 gathered
searches      5 answered, 0 waiting
search time   median 0.2 s, longest 0.3 s
shards        43 opened, 31 dropped
shard life    median 1.2 days, longest 3.8 days
space         28 MB reclaimed of 39 MB written
messages      994 sent, 0 lost, 0 repeated, 0 late
crashes       0

Audit: every search, move and drop kept the rules.
