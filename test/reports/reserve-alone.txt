Posting periods (times are in days)
period  opened  because  ads/day  shards  on servers
     1     0.0  start          -       2  1 2
     2     2.0  aged          30       1  1
     3     4.0  aged          69       1  2
     4     6.0  aged          16       1  1
     5     8.0  aged           4       1  1
     6    10.1  aged           0       1  1
     7    12.1  aged           0       1  1
     8    14.1  aged           0       1  1

Shard lifetimes
shard  server  opened  sealed  thinned  dropped  lived  ads  renewed  gathered  freed MB
  1.1       1     0.0     2.0      3.2      3.3    3.3   31        4         6        16
  1.2       2     0.0     2.0      3.2      3.2    3.2   30        2         7        14
  2.1       1     2.0     4.0      5.4      5.5    3.5  138        0        33        71
  3.1       2     4.0     6.0      6.5      6.5    2.5   33        0         8        19
  4.1       1     6.0     8.0     10.8     10.8    4.8    8        0         1         4
  5.1       1     8.0    10.1        -     10.1    2.1    0        0         0         0
  6.1       1    10.1    12.1        -     12.1    2.0    1        0         0         1
  7.1       1    12.1    14.1        -     14.1    2.1    0        0         0         0
  8.1       1    14.1       -        -        -      -    0        0         0         -

Searches and space
to day  searches  ads shown  live ads  live MB  stored MB  reclaimed MB
     2         2          2        46       23         30             0
     4         2         11        95       47         71            30
     6         2          7        11        6         19           101
     8         2          1         7        3          4           120
    10         2          3         6        3          4           120
    12         2          2         0        0          1           124
    14         2          0         0        0          0           125
    16         2          0         0        0          0           125

Each search
 day   category  up to R$  shown   took
 0.7      homes   342,747      1  0.3 s
 1.8       cars   110,376      1  0.2 s
 2.1    fashion        53      3  0.2 s
 3.0       pets     1,075      8  0.2 s
 4.2     phones     3,048      5  0.3 s
 6.0       cars   137,387      2  0.2 s
 6.2     phones     2,076      0  0.2 s
 7.4       pets       663      1  0.2 s
 8.5       pets     1,990      2  0.2 s
 9.3       pets       341      1  0.2 s
10.2       pets     1,272      2  0.2 s
11.3  furniture     1,681      0  0.2 s
12.1     phones     2,981      0  0.3 s
13.9    fashion        88      0  0.3 s
14.7       pets       614      0  0.3 s
15.3    fashion       483      0  0.2 s

Each server
server  shards  ads  stored MB  peak MB  peak day  days full
     1       7  178          0       74       3.2        0.0
     2       2   63          0       19       5.4        0.0

Totals
ads           180 posted, 0 waiting, 0 live
posting time  median 0.1 s, longest 0.1 s
changes       56 edited, 18 renewed, 45 sold
lapsed        0 edits, 0 renewals, 0 sales
pending       0 edits, 0 renewals, 0 sales
moves         6 renewed, 55 gathered
searches      16 answered, 0 waiting
search time   median 0.2 s, longest 0.3 s
shards        9 opened, 8 dropped
shard life    median 3.2 days, longest 4.8 days
space         125 MB reclaimed of 125 MB written
messages      3,149 sent, 0 lost, 0 repeated, 0 late
crashes       0

Audit: every search, move and drop kept the rules.
