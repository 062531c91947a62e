Posting periods (times are in days)
period  opened  because  ads/day  shards  on servers
     1     0.0  start          -       1  1
     2     2.0  aged           9       1  1
     3     4.0  aged           9       1  1
     4     6.0  aged           0       1  1
     5     8.0  aged           0       1  1

Shard lifetimes
shard  server  opened  sealed  thinned  dropped  lived  ads  renewed  gathered  freed MB
  1.1       1     0.0     2.0        -        -      -   20        9         0         -
  2.1       1     2.0     3.0        -        -      -   19        0         0         -
  3.1       1     4.0     4.0        -      4.1    0.0    0        0         0         0
  4.1       1     6.0     6.0        -      6.1    0.0    0        0         0         0
  5.1       1     8.0     8.0        -      8.1    0.0    0        0         0         0

Searches and space
to day  searches  ads shown  live ads  live MB  stored MB  reclaimed MB
     1         2          0        10        5          5             0
     2         2          2        20       10         10             0
     3         2          2        30       15         18             0
     4         2          2        30       15         19             0
     5         2          2        30       15         19             0
     6         2          3        30       15         19             0
     7         2          3        30       15         19             0
     8         2          3        30       15         19             0
     9         2          2        30       15         19             0
    10         2          8        30       15         19             0

Each search
day   category  up to R$  shown   took
0.8       cars   105,144      0  0.2 s
0.9  furniture       101      0  0.1 s
1.9  furniture     1,560      1  0.2 s
1.9     phones     5,675      1  0.2 s
2.4      homes   332,992      1  0.2 s
2.5  furniture     2,766      1  0.3 s
3.4      homes   470,181      2  0.1 s
3.5       cars     8,053      0  0.3 s
4.3       cars   100,465      2  0.3 s
4.8     phones     1,134      0  0.2 s
5.1       pets     1,283      0  0.3 s
5.7      homes   830,765      3  0.2 s
6.6       cars    50,183      3  0.3 s
6.7      homes   238,393      0  0.2 s
7.1     phones     2,981      1  0.1 s
7.2  furniture     1,270      2  0.3 s
8.2    fashion       376      1  0.2 s
8.8  furniture     2,884      1  0.1 s
9.1       cars   144,540      4  0.2 s
9.8     phones     3,733      4  0.2 s

Totals
ads           30 posted, 22 waiting, 30 live
turned away   48 ads
posting time  median 0.1 s, longest 0.1 s
changes       58 edited, 127 renewed, 0 sold
lapsed        37 edits, 108 renewals, 0 sales
pending       2 edits, 3 renewals, 0 sales
moves         9 renewed, 0 gathered
searches      20 answered, 0 waiting
search time   median 0.2 s, longest 0.3 s
shard reads   10 read, 26 skipped
shards        5 opened, 3 dropped
shard life    median 0.0 days, longest 0.0 days
space         0 MB reclaimed of 19 MB written
messages      1,318 sent, 0 lost, 0 repeated, 0 late
crashes       0

Audit: every search, move and drop kept the rules.
