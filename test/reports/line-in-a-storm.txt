Posting periods (times are in days)
period  opened  because  ads/day  shards  on servers
     1     0.0  start          -       3  1 2 3
     2     3.0  aged          19       1  3
     3     3.2  disk          21       1  1
     4     3.6  disk          14       1  2
     5     3.9  disk          10       1  2
     6     4.2  disk          73       1  3
     7     4.3  disk           0       1  1
     8     4.3  disk         505       1  3
     9     5.5  disk          18       1  1
    10     5.6  disk           0       1  2
    11     5.8  disk         186       1  1
    12     5.8  disk           0       1  1
    13     5.9  disk         144       1  1
    14     6.1  disk          28       1  3
    15     7.6  disk           2       1  3
    16     7.7  disk         280       1  1
    17     7.7  disk         585       1  2
    18     8.6  disk          20       1  1
    19     8.8  disk          52       1  3
    20     9.0  disk           0       1  2
    21    11.6  disk           8       1  1
    22    14.7  aged           1       1  2

Shard lifetimes
shard  server  opened  sealed  thinned  dropped  lived  ads  renewed  gathered  freed MB
  1.1       1     0.0     3.0      4.2      4.3    4.3   21        2         4        11
  1.2       2     0.0     3.0      3.6      3.8    3.8   19        2         3        11
  1.3       3     0.0     3.0      4.2      4.3    4.3   20        2         2         9
  2.1       3     3.0     3.2        -      5.9    2.9    4        0         0         2
  3.1       1     3.2     3.6      5.8      5.8    2.6    5        1         1         4
  4.1       2     3.6     3.9        -      4.4    0.8    3        0         0         1
  5.1       2     3.9     4.2      5.5      5.6    1.7   26        4         6        13
  6.1       3     4.2     4.3        -      4.8    0.6    2        0         0         0
  7.1       1     4.3     4.3      5.8      5.8    1.5   13        1         3         8
  8.1       3     4.3     5.5      6.6      7.6    3.3   22        2         1        13
  9.1       1     5.5     5.6      5.9      5.9    0.4    5        0         1         2
 10.1       2     5.6     5.8      7.0      7.7    2.1   31        3         4        15
 11.1       1     5.8     5.8        -      5.8    0.1    0        0         0         0
 12.1       1     5.8     5.9      6.8      7.6    1.8   18        1         2        10
 13.1       1     5.9     6.2      8.5      8.6    2.6    6        0         1         4
 14.1       3     6.1     6.6        -     11.7    5.6    4        0         0         2
 15.1       3     7.6     7.7     13.0     13.0    5.4   16        0         3         9
 16.1       1     7.7     7.7     11.6     11.6    4.0   13        1         3         7
 17.1       2     7.7     8.6      8.8      8.9    1.2   18        0         4        13
 18.1       1     8.7     8.8      9.1      9.2    0.5   13        0         3         8
 19.1       3     8.8     9.0        -      9.0    0.2    0        0         0         0
 20.1       2     9.0    11.6     11.6     11.7    2.7   24        0         3        12
 21.1       1    11.7    14.8        -     14.8    3.2    6        0         0         3
 22.1       2    14.7       -        -        -      -    0        0         0         -

Searches and space
to day  searches  ads shown  live ads  live MB  stored MB  reclaimed MB
     2         2          4        29       16         21             0
     4         2          4        39       20         37            11
     6         2          9        46       26         40            62
     8         2          7        27       17         34            99
    10         2          4        20        9         28           124
    12         2          2         6        4         11           145
    14         2          0         0        0          3           154
    16         2          0         0        0          0           157

Each server
server  shards  ads  stored MB  peak MB  peak day  days full
     1      10  100          0       14       8.8        5.8
     2       7  121          0       15       4.2        6.3
     3       7   68          0       15       5.5        8.5

Totals
ads           226 posted, 0 waiting, 0 live
turned away   54 ads
posting time  median 19.1 h, longest 66.0 h
changes       75 edited, 24 renewed, 81 sold
lapsed        24 edits, 7 renewals, 21 sales
pending       0 edits, 0 renewals, 0 sales
moves         19 renewed, 44 gathered
searches      16 answered, 0 waiting
search time   median 5.9 min, longest 1.5 h
shards        24 opened, 23 dropped
shard life    median 2.6 days, longest 5.6 days
space         157 MB reclaimed of 157 MB written
messages      10,135 sent, 3,079 lost, 1,398 repeated, 1,668 late
crashes       25

Audit: every search, move and drop kept the rules.
