Posting periods (times are in days)
period  opened  because  ads/day  shards  on servers
     1     0.0  start          -       3  1 2 3
     2     3.0  aged          40       1  2
     3     6.0  aged         107       1  1
     4     9.0  aged         127       1  2

Shard lifetimes
shard  server  opened  sealed  thinned  dropped  lived  ads  renewed  gathered  freed MB
  1.1       1     0.0     3.0      5.2      5.2    5.2   41        7        10        22
  1.2       2     0.0     3.0      5.2      5.2    5.2   40        2         9        21
  1.3       3     0.0     3.0      5.9      6.0    6.0   40        5         9        21
  2.1       2     3.0     6.0      8.5      8.5    5.5  324       27        79       159
  3.1       1     6.0     9.0     10.6     10.7    4.6  383       21        95       192
  4.1       2     9.0       -        -        -      -  236        0         0         -

Searches and space
to day  searches  ads shown  live ads  live MB  stored MB  reclaimed MB
     1        24         65        38       20         21             0
     2        24        113        71       38         42             0
     3        24        156        91       49         64             0
     4        24        203       105       56         86             0
     5        24        278       185       92        150             0
     6        24        488       254      123        157            64
     7        24        595       296      145        222            64
     8        24        697       325      163        290            64
     9        24        427       261      133        192           222
    10        24        483       200      107        222           222
    11        24        331       166       89        106           415
    12        24        299       143       74        125           415

Each server
server  shards  ads  stored MB  peak MB  peak day  days full
     1       2  424          0      192       9.0        0.0
     2       3  600        125      159       6.0        0.0
     3       1   40          0       21       3.0        0.0

Totals
ads           800 posted, 0 waiting, 143 live
turned away   0 ads
posting time  median 0.1 s, longest 0.1 s
changes       263 edited, 107 renewed, 314 sold
lapsed        0 edits, 0 renewals, 0 sales
pending       0 edits, 0 renewals, 0 sales
moves         62 renewed, 202 gathered
searches      288 answered, 0 waiting
search time   median 0.3 s, longest 0.4 s
shards        6 opened, 5 dropped
shard life    median 5.2 days, longest 6.0 days
space         415 MB reclaimed of 540 MB written
messages      11,428 sent, 0 lost, 0 repeated, 0 late
crashes       0

Audit: every search, move and drop kept the rules.
