Posting periods (times are in days)
period  opened  because  ads/day  shards  on servers
     1     0.0  start          -       3  1 2 3
     2     7.0  aged          99       3  1 2 3
     3     9.3  filled       314      10  1 1 1 1 2 2 2 3 3 3
     4    16.3  aged         294       9  1 1 2 2 2 2 3 3 3

Shard lifetimes
shard  server  opened  sealed  thinned  dropped  lived  ads  renewed  gathered  freed MB
  1.1       1     0.0     7.0     10.5     10.5   10.5  234        9        58       124
  1.2       2     0.0     7.0     10.0     10.1   10.1  234       19        58       111
  1.3       3     0.0     7.0      9.9      9.9    9.9  234       16        57       118
  2.1       1     7.0     9.3     13.9     14.0    7.0  240       21        59       125
  2.2       3     7.0     9.3     13.7     13.8    6.8  241       16        60       127
  2.3       2     7.0     9.3     13.8     13.9    6.9  240       31        55       123
  3.1       1     9.3    16.3     18.3     18.3    9.0  208        7        51       108
  3.2       3     9.3    16.3     18.7     18.7    9.4  208        6        51       107
  3.3       2     9.3    16.3     18.3     18.3    9.0  207       12        49       105
  3.4       1     9.3    16.3     18.3     18.4    9.1  208        9        50       109
  3.5       3     9.3    16.3     18.7     18.7    9.4  208        7        50       112
  3.6       2     9.3    16.3     17.8     17.8    8.5  207        3        51       108
  3.7       1     9.3    16.3     18.0     18.1    8.7  206        5        51       105
  3.8       3     9.3    16.3     18.6     18.7    9.4  207        2        51       110
  3.9       2     9.3    16.3     18.3     18.3    9.0  207       10        51       103
 3.10       1     9.3    16.3     18.6     18.6    9.3  206        4        51       112
  4.1       2    16.3       -        -        -      -  105        0         0         -
  4.2       3    16.3       -        -        -      -  104        0         0         -
  4.3       2    16.3       -        -        -      -  105        0         0         -
  4.4       1    16.3       -        -        -      -  104        0         0         -
  4.5       3    16.3       -        -        -      -  105        0         0         -
  4.6       2    16.3       -        -        -      -  103        0         0         -
  4.7       1    16.3       -        -        -      -  103        0         0         -
  4.8       3    16.3       -        -        -      -  103        0         0         -
  4.9       2    16.3       -        -        -      -  103        0         0         -

Searches and space
to day  searches  ads shown  live ads  live MB  stored MB  reclaimed MB
     2        48        305       188       98        103             0
     4        48      1,043       337      165        196             0
     6        48      1,391       420      207        298             0
     8        48      1,991       652      332        512             0
    10        48      3,336     1,000      515        752           118
    12        48      3,958     1,228      637        907           353
    14        48      5,399     1,354      698        947           729
    16        48      4,361     1,047      540      1,055           729
    18        48      3,758       774      398      1,110           837
    20        48      2,618       624      328        484         1,806

Each server
server  shards    ads  stored MB  peak MB  peak day  days full
     1       8  1,509        104      507      14.0        0.0
     2       9  1,511        223      387      13.9        0.0
     3       8  1,410        157      446      18.6        0.0

Totals
ads           3,400 posted, 0 waiting, 624 live
turned away   0 ads
posting time  median 0.1 s, longest 1.2 h
changes       1,082 edited, 404 renewed, 1,328 sold
lapsed        0 edits, 0 renewals, 0 sales
pending       0 edits, 0 renewals, 0 sales
moves         177 renewed, 853 gathered
searches      480 answered, 0 waiting
search time   median 0.3 s, longest 1.3 h
shards        25 opened, 16 dropped
shard life    median 9.1 days, longest 10.5 days
space         1,806 MB reclaimed of 2,290 MB written
messages      37,098 sent, 786 lost, 728 repeated, 732 late
crashes       2

Audit: every search, move and drop kept the rules.
