Posting periods (times are in days)
period  opened  because  ads/day  shards  on servers
     1     0.0  start          -       3  1 2 3
     2     1.5  aged          17       1  3
     3     2.7  aged           0       1  2
     4     3.7  aged           0       1  3
     5     5.4  aged         139       1  3
     6     6.6  aged           0       1  2
     7     7.8  aged           0       1  1
     8     9.4  aged           0       1  3
     9    10.7  aged           0       1  1

Shard lifetimes
shard  server  opened  sealed  thinned  dropped  lived  ads  renewed  gathered  freed MB
  1.1       1     0.0     2.5      2.6      6.1    6.1   17        0         1        10
  1.2       2     0.0     1.6      1.7      6.3    6.3   17        0         0         9
  1.3       3     0.0     4.6      4.7      4.7    4.7   17        0         1         9
  3.1       2     2.8     6.1        -      6.2    3.3    0        0         0         0
  4.1       3     4.6     5.6      5.6      7.7    3.0  235        0       150       121
  5.1       3     5.6     7.9      7.9        -      -  262        0        14         -
  6.1       2     6.9     9.2      9.2        -      -   19        0         0         -
  8.1       3     9.9       -        -        -      -   15        0         0         -
  9.1       1    10.7       -        -        -      -    3        0         0         -

Searches and space
to day  searches  ads shown  live ads  live MB  stored MB  reclaimed MB
     1         1          5        28       14         14             0
     2         1          1        42       24         28             0
     3         1          0        19       12         28             0
     4         1          0         4        4         28             0
     5         1         12       139       74        104             9
     6         1          9       186       93        242             9
     7         1          3       124       58        250            28
     8         1          2        83       40        141           149
     9         1          0        43       23        141           149
    10         1          1        27       15        141           149
    11         1          0        17       10        146           149
    12         1          1        15        9        153           149

Each search
 day   category  up to R$  shown    took
 0.7      homes   342,747      5  67.1 h
 1.1       cars   148,591      1  52.6 h
 2.7      homes   176,762      0  38.7 h
 3.4      homes    86,007      0  41.6 h
 4.6       cars    96,705     12  74.4 h
 5.2       pets     1,134      9  66.2 h
 6.9    fashion       375      3  58.9 h
 7.0       pets       491      2  39.4 h
 9.0  furniture       124      0  63.6 h
 9.7       cars    84,458      1  19.0 h
10.2       pets       139      0  23.9 h
11.1  furniture     1,425      1  22.0 h

Totals
ads           419 posted, 1 waiting, 15 live
posting time  median 1.0 h, longest 92.2 h
changes       53 edited, 4 renewed, 48 sold
lapsed        80 edits, 46 renewals, 114 sales
pending       0 edits, 0 renewals, 0 sales
moves         0 renewed, 166 gathered
searches      12 answered, 0 waiting
search time   median 52.6 h, longest 74.4 h
shards        9 opened, 5 dropped
shard life    median 4.7 days, longest 6.3 days
space         149 MB reclaimed of 301 MB written
messages      1,359,894 sent, 1,305,485 lost, 1,085 repeated, 1,125 late
crashes       0

Audit: every search, move and drop kept the rules.
