Posting periods (times are in days)
period  opened  because  ads/day  shards  on servers
     1     0.0  start          -      12  1 2 3 4 5 6 7 8 9 10 11 12
     2     1.0  aged          99       2  3 11
     3     1.8  filled       204       3  2 6 7
     4     2.3  filled       477       6  4 5 8 9 10 12
     5     3.2  filled       546       7  1 1 2 3 6 7 11
     6     3.8  filled       901      12  2 3 4 4 5 6 7 8 8 9 10 12
     7     4.8  aged         590       8  1 2 5 7 9 10 11 12
     8     5.8  aged         492       7  3 3 4 4 6 6 8

Shard lifetimes
shard  server  opened  sealed  thinned  dropped  lived  ads  renewed  gathered  freed MB
  1.1       1     0.0     1.0      1.4      1.5    1.5    9        0         8         5
  1.2       2     0.0     1.0      1.0      1.1    1.1    9        0         7         4
  1.3       3     0.0     1.0      1.0      1.1    1.1    9        0         8         4
  1.4       4     0.0     1.0      1.4      1.5    1.5    9        0         8         6
  1.5       5     0.0     1.0      1.3      1.3    1.3    9        0         8         5
  1.6       6     0.0     1.0      1.0      1.1    1.1    8        0         7         4
  1.7       7     0.0     1.0      1.0      1.0    1.0    8        0         7         5
  1.8       8     0.0     1.0      1.0      1.1    1.1    8        0         6         5
  1.9       9     0.0     1.0      1.2      1.3    1.3    8        0         7         4
 1.10      10     0.0     1.0      1.0      1.0    1.0    8        0         7         4
 1.11      11     0.0     1.0      1.1      1.2    1.2    8        0         7         3
 1.12      12     0.0     1.0      1.0      1.1    1.1    8        0         7         5
  2.1      11     1.0     1.8      1.8      1.9    0.9   82        0        70        44
  2.2       3     1.0     1.8      1.8      1.9    0.9   79        1        68        39
  3.1       6     1.8     2.3      2.3      2.4    0.6   82        0        72        41
  3.2       7     1.8     2.3      2.3      2.4    0.6   82        1        71        44
  3.3       2     1.8     2.3      2.3      2.4    0.6   83        0        69        42
  4.1       4     2.3     3.2      3.2      3.3    1.0   82        0        61        39
  4.2       5     2.3     3.2      3.2      3.2    0.9   83        0        71        42
  4.3       8     2.3     3.3      3.4      3.4    1.1   83        0        62        39
  4.4       9     2.3     3.2      3.2      3.3    1.0   82        0        67        41
  4.5      10     2.3     3.2      3.2      3.3    1.0   81        0        62        40
  4.6      12     2.3     3.2      3.3      3.3    1.0   82        1        67        41
  5.1       1     3.2     3.8      3.8      3.9    0.8   83        0        65        44
  5.2       3     3.2     3.8      3.8      4.0    0.9   82        0        72        41
  5.3      11     3.2     3.8      3.9      4.0    0.9   81        1        67        42
  5.4       6     3.2     3.8      4.0      4.0    0.9   81        2        56        37
  5.5       7     3.2     3.8      3.8      3.9    0.7   81        0        64        40
  5.6       2     3.2     3.8      3.8      3.9    0.7   77        0        63        38
  5.7       1     3.2     3.8      3.8      3.9    0.8   82        0        66        43
  6.1       4     3.8     4.8      4.8      5.0    1.2   51        1        32        26
  6.2       8     3.8     4.8      4.9      5.0    1.2   49        0        35        28
  6.3       5     3.8     4.8      4.8      5.0    1.2   49        0        33        28
  6.4      12     3.8     4.8      4.8      5.0    1.2   50        0        34        26
  6.5      10     3.8     4.8      4.8      5.0    1.2   48        0        31        25
  6.6       9     3.8     4.8      4.8      5.0    1.2   50        0        40        23
  6.7       3     3.8     4.8      4.8      5.0    1.2   49        0        30        21
  6.8       7     3.8     4.8      4.8      5.0    1.2   50        0        28        25
  6.9       2     3.8     4.8      4.8      5.0    1.2   49        0        33        25
 6.10       6     3.8     4.8      4.8      5.0    1.2   49        1        33        24
 6.11       4     3.8     4.8      4.8      5.0    1.2   50        0        31        22
 6.12       8     3.8     4.8      4.9      5.0    1.2   50        0        30        23
  7.1      11     4.8     5.8      5.8      5.9    1.1   64        0        34        33
  7.2       1     4.8     5.8      5.8      5.8    1.0   62        0        34        30
  7.3      10     4.8     5.8      5.8      5.9    1.1   61        0        31        31
  7.4       2     4.8     5.8      5.8      5.9    1.1   62        0        35        35
  7.5       9     4.8     5.8        -        -      -   63        0         0         -
  7.6       7     4.8     5.8      5.8      5.9    1.1   59        0        35        31
  7.7      12     4.8     5.8      5.8      5.8    1.0   62        0        37        33
  7.8       5     4.8     5.8      5.8      5.9    1.1   64        1        37        34
  8.1       3     5.8       -        -        -      -   38        0         0         -
  8.2       4     5.8       -        -        -      -   37        0         0         -
  8.3       6     5.8       -        -        -      -   37        0         0         -
  8.4       8     5.8       -        -        -      -   38        0         0         -
  8.5       3     5.8       -        -        -      -   37        0         0         -
  8.6       4     5.8       -        -        -      -   38        0         0         -
  8.7       6     5.8       -        -        -      -   35        0         0         -

Searches and space
to day  searches  ads shown  live ads  live MB  stored MB  reclaimed MB
     1        48        187        91       47         53             0
     2        48        397       155       80         85           136
     3        48        852       358      180        212           262
     4        48      1,242       490      246        371           669
     5        48        915       371      193        262         1,038
     6        40        476       267      140        170         1,314

Totals
ads           998 posted, 2 waiting, 267 live
posting time  median 0.1 s, longest 3.8 h
changes       311 edited, 119 renewed, 364 sold
lapsed        0 edits, 4 renewals, 2 sales
pending       0 edits, 0 renewals, 0 sales
moves         9 renewed, 1,913 gathered
searches      280 answered, 8 waiting
search time   median 1.1 h, longest 6.6 h
shard reads   2,527 read, 0 skipped
shards        57 opened, 49 dropped
shard life    median 1.1 days, longest 1.5 days
space         1,314 MB reclaimed of 1,484 MB written
messages      97,378 sent, 0 lost, 0 repeated, 0 late
crashes       72

Audit: every search, move and drop kept the rules.
