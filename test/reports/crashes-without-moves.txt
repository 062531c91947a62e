Posting periods (times are in days)
period  opened  because  ads/day  shards  on servers
     1     0.0  start          -      30  1 2 3 4 5 6 7 8 9 10 11 12 13 14 15 16 17 18 19 20 21 22 23 24 25 26 27 28 29 30
     2     3.0  filled       162      72  1 1 1 2 2 2 3 3 3 4 4 5 6 6 6 7 7 7 8 8 9 9 9 10 10 11 11 11 12 12 13 13 13 14 14 15 15 16 16 16 17 17 17 18 18 19 19 19 20 20 20 21 21 22 22 23 23 24 24 25 25 26 26 27 27 28 28 29 29 29 30 30

Shard lifetimes
shard  server  opened  sealed  thinned  dropped  lived  ads  renewed  gathered  freed MB
  1.1       1     0.0     3.0        -        -      -   17        0         0         -
  1.2       2     0.0     3.0        -        -      -   17        0         0         -
  1.3       3     0.0     3.0        -        -      -   17        0         0         -
  1.4       4     0.0     3.0        -        -      -   17        0         0         -
  1.5       5     0.0     3.0        -        -      -   16        0         0         -
  1.6       6     0.0     3.0        -        -      -   16        0         0         -
  1.7       7     0.0     3.0        -        -      -   16        0         0         -
  1.8       8     0.0     3.0        -        -      -   16        0         0         -
  1.9       9     0.0     3.0        -        -      -   16        0         0         -
 1.10      10     0.0     3.0        -        -      -   16        0         0         -
 1.11      11     0.0     3.0        -        -      -   16        0         0         -
 1.12      12     0.0     3.0        -        -      -   16        0         0         -
 1.13      13     0.0     3.0        -        -      -   16        0         0         -
 1.14      14     0.0     3.0        -        -      -   16        0         0         -
 1.15      15     0.0     3.0        -        -      -   16        0         0         -
 1.16      16     0.0     3.0        -        -      -   16        0         0         -
 1.17      17     0.0     3.0        -        -      -   16        0         0         -
 1.18      18     0.0     3.0        -        -      -   16        0         0         -
 1.19      19     0.0     3.0        -        -      -   16        0         0         -
 1.20      20     0.0     3.0        -        -      -   16        0         0         -
 1.21      21     0.0     3.1        -        -      -   16        0         0         -
 1.22      22     0.0     3.0        -        -      -   16        0         0         -
 1.23      23     0.0     3.0        -        -      -   16        0         0         -
 1.24      24     0.0     3.0        -        -      -   16        0         0         -
 1.25      25     0.0     3.0        -        -      -   16        0         0         -
 1.26      26     0.0     3.0        -        -      -   16        0         0         -
 1.27      27     0.0     3.0        -        -      -   16        0         0         -
 1.28      28     0.0     3.0        -        -      -   16        0         0         -
 1.29      29     0.0     3.0        -        -      -   16        0         0         -
 1.30      30     0.0     3.1        -        -      -   16        0         0         -
  2.1       9     3.0       -        -        -      -    8        0         0         -
  2.2      11     3.0       -        -        -      -    8        0         0         -
  2.3      29     3.0       -        -        -      -    8        0         0         -
  2.4       1     3.0       -        -        -      -    8        0         0         -
  2.5       2     3.0       -        -        -      -    8        0         0         -
  2.6       3     3.0       -        -        -      -    7        0         0         -
  2.7       6     3.0       -        -        -      -    8        0         0         -
  2.8       7     3.0       -        -        -      -    8        0         0         -
  2.9      13     3.0       -        -        -      -    8        0         0         -
 2.10      16     3.0       -        -        -      -    8        0         0         -
 2.11      17     3.0       -        -        -      -    8        0         0         -
 2.12      19     3.0       -        -        -      -    8        0         0         -
 2.13      20     3.0       -        -        -      -    7        0         0         -
 2.14      21     3.1       -        -        -      -    7        0         0         -
 2.15      23     3.0       -        -        -      -    7        0         0         -
 2.16      25     3.0       -        -        -      -    7        0         0         -
 2.17      26     3.0       -        -        -      -    7        0         0         -
 2.18      30     3.1       -        -        -      -    7        0         0         -
 2.19       4     3.0       -        -        -      -    7        0         0         -
 2.20       8     3.0       -        -        -      -    7        0         0         -
 2.21       9     3.0       -        -        -      -    7        0         0         -
 2.22      10     3.0       -        -        -      -    7        0         0         -
 2.23      11     3.0       -        -        -      -    7        0         0         -
 2.24      12     3.0       -        -        -      -    7        0         0         -
 2.25      14     3.0       -        -        -      -    7        0         0         -
 2.26      15     3.0       -        -        -      -    7        0         0         -
 2.27      18     3.0       -        -        -      -    7        0         0         -
 2.28      22     3.0       -        -        -      -    7        0         0         -
 2.29      24     3.0       -        -        -      -    7        0         0         -
 2.30      27     3.0       -        -        -      -    7        0         0         -
 2.31      28     3.0       -        -        -      -    7        0         0         -
 2.32      29     3.0       -        -        -      -    7        0         0         -
 2.33       1     3.0       -        -        -      -    7        0         0         -
 2.34       2     3.0       -        -        -      -    7        0         0         -
 2.35       3     3.0       -        -        -      -    7        0         0         -
 2.36       6     3.0       -        -        -      -    7        0         0         -
 2.37       7     3.0       -        -        -      -    7        0         0         -
 2.38      13     3.0       -        -        -      -    7        0         0         -
 2.39      16     3.0       -        -        -      -    7        0         0         -
 2.40      17     3.0       -        -        -      -    7        0         0         -
 2.41      19     3.0       -        -        -      -    7        0         0         -
 2.42      20     3.0       -        -        -      -    7        0         0         -
 2.43      21     3.1       -        -        -      -    7        0         0         -
 2.44      23     3.0       -        -        -      -    7        0         0         -
 2.45      25     3.0       -        -        -      -    7        0         0         -
 2.46      26     3.0       -        -        -      -    7        0         0         -
 2.47      30     3.1       -        -        -      -    7        0         0         -
 2.48       4     3.0       -        -        -      -    7        0         0         -
 2.49       5     3.0       -        -        -      -    7        0         0         -
 2.50       8     3.0       -        -        -      -    7        0         0         -
 2.51       9     3.0       -        -        -      -    7        0         0         -
 2.52      10     3.0       -        -        -      -    7        0         0         -
 2.53      11     3.0       -        -        -      -    7        0         0         -
 2.54      12     3.0       -        -        -      -    7        0         0         -
 2.55      14     3.0       -        -        -      -    7        0         0         -
 2.56      15     3.0       -        -        -      -    7        0         0         -
 2.57      18     3.0       -        -        -      -    7        0         0         -
 2.58      22     3.0       -        -        -      -    7        0         0         -
 2.59      24     3.0       -        -        -      -    7        0         0         -
 2.60      27     3.0       -        -        -      -    7        0         0         -
 2.61      28     3.0       -        -        -      -    7        0         0         -
 2.62      29     3.0       -        -        -      -    7        0         0         -
 2.63       1     3.0       -        -        -      -    7        0         0         -
 2.64       2     3.0       -        -        -      -    7        0         0         -
 2.65       3     3.0       -        -        -      -    7        0         0         -
 2.66       6     3.0       -        -        -      -    7        0         0         -
 2.67       7     3.0       -        -        -      -    7        0         0         -
 2.68      13     3.0       -        -        -      -    7        0         0         -
 2.69      16     3.0       -        -        -      -    7        0         0         -
 2.70      17     3.0       -        -        -      -    7        0         0         -
 2.71      19     3.0       -        -        -      -    7        0         0         -
 2.72      20     3.0       -        -        -      -    7        0         0         -

Searches and space
to day  searches  ads shown  live ads  live MB  stored MB  reclaimed MB
     1         2          3        99       54         54             0
     2         2         32       196      109        112             0
     3         2         62       485      264        273             0
     4         2        168       772      417        430             0
     5         2        100       854      460        485             0
     6         1         75       928      496        536             0

Each search
day   category  up to R$  shown      took
0.7      homes   176,762      1     5.7 h
0.9      homes   154,287      2     1.3 h
1.3  furniture     1,593     11     5.7 h
1.7    fashion       303     21     6.9 h
2.2      homes   686,687     31     5.5 h
2.3      homes   693,159     31     5.1 h
3.3       cars   113,440     92     4.1 h
3.5       pets     1,682     76     4.7 h
4.2       pets       395     17     4.8 h
4.6       cars    94,192     83     4.6 h
5.8     phones     2,439     75  44.2 min
5.9      homes   839,308      -         -

Totals
ads           999 posted, 1 waiting, 928 live
posting time  median 0.1 s, longest 3.6 h
changes       89 edited, 0 renewed, 71 sold
lapsed        0 edits, 0 renewals, 0 sales
pending       0 edits, 0 renewals, 0 sales
moves         0 renewed, 0 gathered
searches      11 answered, 1 waiting
search time   median 4.8 h, longest 6.9 h
shards        102 opened, 0 dropped
shard life    -
space         0 MB reclaimed of 536 MB written
messages      32,713 sent, 0 lost, 0 repeated, 0 late
crashes       180

Audit: every search, move and drop kept the rules.
