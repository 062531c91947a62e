Posting periods (times are in days)
period  opened  because  ads/day  shards  on servers
     1     0.0  start          -       3  1 2 3
     2     2.0  aged          55       1  3
     3     4.0  aged          56       1  1
     4     6.1  aged         188       1  2
     5     8.1  aged         193       1  3
     6    10.1  aged         106       1  1
     7    12.1  aged         105       1  3
     8    14.2  aged          24       1  1

Shard lifetimes
shard  server  opened  sealed  thinned  dropped  lived  ads  renewed  gathered  freed MB
  1.1       1     0.0     2.1      6.0      6.1    6.1   41        0        10        23
  1.2       2     0.0     2.1      5.5      5.5    5.5   40        0         9        19
  1.3       3     0.0     2.1      6.2      6.2    6.2   40        0         9        20
  2.1       3     2.1     4.0      8.0      8.0    6.0  120        0        28        66
  3.1       1     4.0     6.3      9.7      9.8    5.7  385        0        96       202
  4.1       2     6.1     8.1     11.8     11.9    5.7  400        0        99       209
  5.1       3     8.1    10.1     14.0     14.0    5.9  214        0        52       112
  6.1       1    10.1    12.1        -        -      -  211        0         0         -
  7.1       3    12.3    14.3        -        -      -   52        0         0         -
  8.1       1    14.3       -        -        -      -    0        0         0         -

Searches and space
to day  searches  ads shown  live ads  live MB  stored MB  reclaimed MB
     2         2          3       105       54         61             0
     4         2         18       171       91        127             0
     6         2         22       416      221        302            19
     8         2         18       554      288        471            62
    10         2         15       392      202        314           330
    12         2         11       280      146        222           539
    14         2          3       153       80        138           651
    16         2          0        84       44        138           651

Each search
 day   category  up to R$  shown      took
 0.1       pets       307      0  22.7 min
 1.5       cars    58,156      3  12.1 min
 2.3       cars    64,519      6  17.0 min
 3.5      homes   819,799     12   9.6 min
 4.0      homes   838,213     12  25.8 min
 5.8    fashion       331     10  17.7 min
 6.2     phones     2,151     14   8.6 min
 7.6    fashion       168      4   4.2 min
 8.1     phones     1,564     11   4.5 min
 9.7       cars    97,420      4  14.7 min
10.3       pets       614      3     1.4 h
12.0  furniture     2,559      8   8.9 min
12.3      homes   560,504      3  14.7 min
13.5       pets       130      0   8.3 min
14.4     phones     5,341      0   1.6 min
15.7  furniture     2,257      0     1.4 h

Totals
ads           1,200 posted, 0 waiting, 84 live
posting time  median 19.2 s, longest 3.4 h
changes       319 edited, 0 renewed, 396 sold
lapsed        0 edits, 0 renewals, 2 sales
pending       0 edits, 0 renewals, 0 sales
moves         0 renewed, 303 gathered
searches      16 answered, 0 waiting
search time   median 14.7 min, longest 1.4 h
shard reads   121 read, 64 skipped
shards        10 opened, 7 dropped
shard life    median 5.9 days, longest 6.2 days
space         651 MB reclaimed of 788 MB written
messages      38,650 sent, 15,512 lost, 6,939 repeated, 8,933 late
crashes       26

Audit: every search, move and drop kept the rules.
