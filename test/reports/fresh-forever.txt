Posting periods (times are in days)
period  opened  because  ads/day  shards  on servers
     1     0.0  start          -       3  1 2 3
     2     3.0  aged          59       1  1
     3     6.0  aged         105       1  2
     4     9.0  aged         205       1  3
     5    12.0  aged         142       1  1

Shard lifetimes
shard  server  opened  sealed  thinned  dropped  lived  ads  renewed  gathered  freed MB
  1.1       1     0.0     3.0      6.5      6.5    6.5   61        6        15        36
  1.2       2     0.0     3.0      6.4      6.5    6.5   60        8        14        31
  1.3       3     0.0     3.0      6.2      6.2    6.2   60        4        14        26
  2.1       1     3.0     6.0      9.6      9.6    6.6  315       35        76       162
  3.1       2     6.0     9.1     12.1     12.2    6.1  620       55       149       324
  4.1       3     9.0    12.0     14.8     14.8    5.8  432       34       106       231
  5.1       1    12.0       -        -        -      -  468        0         0         -

Searches and space
to day  searches  ads shown  live ads  live MB  stored MB  reclaimed MB
     1        24         45        57       31         32             0
     2        24        146       112       58         63             0
     3        24        294       151       78         93             0
     4        24        281       182       95        128             0
     5        24        479       204      102        156             0
     6        24        353       346      179        255             0
     7        24        622       442      232        286            93
     8        24        940       531      277        379            93
     9        24      1,225       601      314        483            93
    10        24      1,138       629      334        467           256
    11        24      1,105       531      285        513           256
    12        24      1,089       454      242        554           256
    13        24        836       402      213        345           580
    14        24        744       349      179        382           580
    15        24        617       318      165        248           811

Totals
ads           1,500 posted, 0 waiting, 318 live
posting time  median 0.1 s, longest 1.9 min
changes       477 edited, 198 renewed, 590 sold
lapsed        0 edits, 0 renewals, 0 sales
pending       0 edits, 0 renewals, 0 sales
moves         142 renewed, 374 gathered
searches      360 answered, 0 waiting
search time   median 0.3 s, longest 3.9 min
shard reads   1,051 read, 0 skipped
shards        7 opened, 6 dropped
shard life    median 6.5 days, longest 6.6 days
space         811 MB reclaimed of 1,059 MB written
messages      19,434 sent, 380 lost, 382 repeated, 385 late
crashes       0

Audit: every search, move and drop kept the rules.
