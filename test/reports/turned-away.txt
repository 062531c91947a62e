Posting periods (times are in days)
period  opened  because  ads/day  shards  on servers
     1     0.0  start          -       2  1 2
     2     4.0  aged           6       1  2
     3     5.0  disk           3       1  1
     4     5.1  disk          12       1  2
     5     5.3  disk          44       1  1
     6     5.3  disk           0       1  1
     7     5.6  disk          57       1  1
     8     6.5  disk           5       1  2
     9     7.5  disk          13       1  1
    10     7.8  disk          37       1  1
    11     8.3  disk          15       1  2
    12     8.3  disk           0       1  2
    13     8.5  disk          48       1  2

Shard lifetimes
shard  server  opened  sealed  thinned  dropped  lived  ads  renewed  gathered  freed MB
  1.1       1     0.0     4.0      5.3      5.3    5.3   12        1         2         8
  1.2       2     0.0     4.0      5.0      5.1    5.1   15        0         3         8
  2.1       2     4.0     5.0        -      8.5    4.5    3        0         0         2
  3.1       1     5.0     5.1        -      5.6    0.6    1        0         0         0
  4.1       2     5.1     5.3      6.5      6.5    1.4   10        1         2         7
  5.1       1     5.3     5.3        -      5.4    0.1    0        0         0         0
  6.1       1     5.3     5.6      7.4      7.5    2.1   12        1         2         7
  7.1       1     5.6     6.5      7.7      7.8    2.2    5        0         1         3
  8.1       2     6.5     7.5      8.3      8.3    1.8   13        0         3         7
  9.1       1     7.5     7.8        -        -      -   11        3         0         -
 10.1       1     7.8     8.3        -        -      -    8        2         0         -
 11.1       2     8.3     8.3        -      8.4    0.1    0        0         0         0
 12.1       2     8.3     8.5        -        -      -   10        0         0         -
 13.1       2     8.5    10.8        -        -      -    7        0         0         -

Searches and space
to day  searches  ads shown  live ads  live MB  stored MB  reclaimed MB
     1         1          0         9        6          6             0
     2         1          0        17       10         11             0
     3         1          1        20       12         15             0
     4         1          2        12        8         15             0
     5         1          2         8        5         18             0
     6         1          0        19       11         17            16
     7         1          4        16        8         17            23
     8         1          2        19       10         16            32
     9         1          3        25       13         16            41
    10         1          2        19       11         17            41
    11         1          3        15        8         18            41
    12         1          0        11        6         18            41

Each server
server  shards  ads  stored MB  peak MB  peak day  days full
     1       7   49          9       10       6.5        9.5
     2       7   58          9       10       5.0        9.2

Totals
ads           86 posted, 28 waiting, 11 live
turned away   6 ads
posting time  median 15.2 h, longest 54.9 h
changes       25 edited, 12 renewed, 32 sold
lapsed        2 edits, 2 renewals, 2 sales
pending       6 edits, 0 renewals, 7 sales
moves         8 renewed, 13 gathered
searches      12 answered, 0 waiting
search time   median 0.3 s, longest 0.3 s
shards        14 opened, 10 dropped
shard life    median 2.1 days, longest 5.3 days
space         41 MB reclaimed of 59 MB written
messages      2,165 sent, 0 lost, 0 repeated, 0 late
crashes       0

Audit: every search, move and drop kept the rules.
