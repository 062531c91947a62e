Posting periods (times are in days)
period  opened  because  ads/day  shards  on servers
     1     0.0  start          -       2  1 2
     2     2.0  aged          59       1  1
     3     4.0  aged          77       1  2
     4     6.0  aged         241       1  1
     5     8.0  aged         323       1  2
     6    10.0  aged         249       1  1

Shard lifetimes
shard  server  opened  sealed  thinned  dropped  lived  ads  renewed  gathered  freed MB
  1.1       1     0.0     2.0      4.2      4.3    4.3   60        0        35        33
  1.2       2     0.0     2.0      3.9      3.9    3.9   60        0        33        30
  2.1       1     2.0     4.0      5.8      5.8    3.8  155        0        91        77
  3.1       2     4.0     6.0      7.4      7.5    3.4  485        0       287       252
  4.1       1     6.0     8.0      9.2      9.3    3.2  647        0       386       340
  5.1       2     8.0    10.0     10.7     10.7    2.7  505        0       297       272
  6.1       1    10.0       -        -        -      -  417        0         0         -

Searches and space
to day  searches  ads shown  live ads  live MB  stored MB  reclaimed MB
     1         1          1        58       30         31             0
     2         1         11       111       58         63             0
     3         1         20       154       81         94             0
     4         1         18       180       93        109            30
     5         1         15       311      164        188            63
     6         1         36       422      216        251           140
     7         1         30       500      258        346           140
     8         1         37       546      290        339           392
     9         1         21       469      251        371           392
    10         1         13       382      209        272           731
    11         1          1       322      174        193         1,003
    12         1          0       285      155        226         1,003

Each search
 day   category  up to R$  shown   took
 0.6     phones     2,118      1  0.2 s
 1.3  furniture     2,790     11  0.3 s
 2.5       cars   128,375     20  0.2 s
 3.6       cars    94,747     18  0.2 s
 4.1       cars    73,217     15  0.3 s
 5.1       pets     1,606     36  0.2 s
 6.9  furniture     1,672     30  0.2 s
 7.8  furniture     2,193     37  0.2 s
 8.3       cars    65,511     21  0.3 s
 9.7       cars    82,144     13  0.3 s
11.0      homes    81,547      1  0.2 s
11.9    fashion        16      0  0.3 s

Totals
ads           1,200 posted, 0 waiting, 285 live
posting time  median 0.1 s, longest 0.1 s
changes       1,065 edited, 0 renewed, 422 sold
lapsed        0 edits, 0 renewals, 0 sales
pending       0 edits, 0 renewals, 0 sales
moves         0 renewed, 1,129 gathered
searches      12 answered, 0 waiting
search time   median 0.2 s, longest 0.3 s
shard reads   22 read, 1 skipped
shards        7 opened, 6 dropped
shard life    median 3.8 days, longest 4.3 days
space         1,003 MB reclaimed of 1,228 MB written
messages      13,022 sent, 0 lost, 0 repeated, 0 late
crashes       0

Audit: every search, move and drop kept the rules.
