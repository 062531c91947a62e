Posting periods (times are in days)
period  opened  because  ads/day  shards  on servers
     1     0.0  start          -       5  1 2 3 4 5
     2     7.0  aged          98       1  1
     3    12.0  filled       343       2  2 3
     4    19.0  aged         233       2  1 4

Shard lifetimes
shard  server  opened  sealed  thinned  dropped  lived    ads  renewed  gathered  freed MB
  1.1       1     0.0     7.0      9.9      9.9    9.9    141        9        34        72
  1.2       2     0.0     7.0     10.1     10.1   10.1    140        9        32        72
  1.3       3     0.0     7.0     10.1     10.2   10.2    140        8        34        66
  1.4       4     0.0     7.1     10.2     10.3   10.3    140       10        34        74
  1.5       5     0.0     7.0     10.8     10.8   10.8    140       14        33        69
  2.1       1     7.0    12.0     15.5     15.5    8.5  1,722      121       428       899
  3.1       2    12.0    19.0        -        -      -    824       12         0         -
  3.2       3    12.1    19.0        -        -      -    823        8         0         -
  4.1       1    19.1       -        -        -      -     58        0         0         -
  4.2       4    19.1       -        -        -      -     58        0         0         -

Searches and space
to day  searches  ads shown  live ads  live MB  stored MB  reclaimed MB
     2        48        364       189       98        104             0
     4        48      1,073       336      167        199             0
     6        48      1,545       428      215        301             0
     8        48      1,951       661      338        514             0
    10        48      3,789     1,006      523        786            72
    12        48      4,886     1,230      645        897           354
    14        48      5,139     1,362      706      1,234           354
    16        48      4,942     1,054      547        697         1,253
    18        48      3,630       783      409        807         1,253
    20        47      2,695       628      337        924         1,253

Totals
ads           3,400 posted, 0 waiting, 628 live
posting time  median 1.1 s, longest 50.5 min
changes       1,080 edited, 404 renewed, 1,328 sold
lapsed        0 edits, 2 renewals, 0 sales
pending       1 edits, 0 renewals, 0 sales
moves         191 renewed, 595 gathered
searches      479 answered, 1 waiting
search time   median 14.1 min, longest 2.3 h
shards        10 opened, 6 dropped
shard life    median 10.2 days, longest 10.8 days
space         1,253 MB reclaimed of 2,177 MB written
messages      140,474 sent, 70,204 lost, 1,437 repeated, 1,466 late
crashes       2

Audit: every search, move and drop kept the rules.
