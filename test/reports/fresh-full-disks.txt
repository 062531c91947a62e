Posting periods (times are in days)
period  opened  because  ads/day  shards  on servers
     1     0.0  start          -       2  1 2
     2     2.6  filled        61       2  1 2
     3     5.2  filled        63       1  1
     4     5.6  filled       203       1  2
     5     6.0  filled       216       1  2
     6     6.4  disk         185       1  1
     7     6.7  disk          96       1  1
     8     9.1  disk          33       1  2
     9     9.1  filled    10,080       1  2
    10     9.4  disk          58       1  1
    11     9.7  disk         342       1  2
    12    10.2  filled       164       1  1
    13    10.2  disk           0       1  1
    14    10.6  filled       227       1  1
    15    10.6  disk           0       1  2
    16    10.8  disk         268       1  1
    17    11.1  disk          36       1  2
    18    11.6  disk          67       1  1
    19    11.7  filled     1,116       1  1
    20    12.1  filled       228       1  1
    21    12.2  disk           0       1  2
    22    12.6  filled       208       1  2
    23    13.2  filled       145       1  2
    24    13.2  disk           0       1  1
    25    13.8  disk         118       1  2
    26    14.1  disk         183       1  1
    27    14.3  filled       482       1  2
    28    14.3  disk         900       1  1
    29    14.4  disk          34       1  2

Shard lifetimes
shard  server  opened  sealed  thinned  dropped  lived  ads  renewed  gathered  freed MB
  1.1       1     0.0     2.6      6.7      6.7    6.7   81        0        20        39
  1.2       2     0.0     2.6      5.7      5.7    5.7   80        0        19        43
  2.1       2     2.6     5.2      9.0      9.1    6.4   86        0        20        49
  2.2       1     2.6     5.2      9.4      9.4    6.8   85        0        20        44
  3.1       1     5.2     5.6     10.2     10.2    5.0   80        0        18        47
  4.1       2     5.6     6.0      9.6      9.7    4.1   86        0        21        45
  5.1       2     6.0     6.4     10.6     10.6    4.6   77        0        19        40
  6.1       1     6.4     6.7     10.8     10.8    4.4   30        0         7        15
  7.1       1     6.7     9.1     11.6     11.6    4.9   79        0        19        40
  8.1       2     9.1     9.1     12.1     12.2    3.1   98        0        24        49
  9.1       2     9.1     9.4     11.1     11.1    2.0   20        0         4         9
 10.1       1     9.4     9.7     11.6     11.7    2.3   79        0        19        44
 11.1       2     9.7    10.2     12.5     12.6    2.9   89        0        22        48
 12.1       1    10.2    10.2        -     10.3    0.1    0        0         0         0
 13.1       1    10.2    10.6     13.1     13.2    3.0   85        0        21        46
 14.1       1    10.6    10.6        -     10.6    0.0    0        0         0         0
 15.1       2    10.6    10.8     13.8     13.8    3.2   61        0        13        31
 16.1       1    10.8    11.1        -        -      -   10        0         0         -
 17.1       2    11.1    11.6     14.2     14.2    3.1   35        0         8        21
 18.1       1    11.6    11.7     14.1     14.1    2.5   93        0        23        46
 19.1       1    11.7    12.1     14.5     14.6    2.8   95        0        23        48
 20.1       1    12.1    12.2        -     12.2    0.0    0        0         0         0
 21.1       2    12.2    12.6     14.3     14.4    2.2   87        0        21        45
 22.1       2    12.6    13.2        -        -      -   85        0         0         -
 23.1       2    13.2    13.2        -     13.2    0.0    0        0         0         0
 24.1       1    13.2    13.8        -        -      -   77        0         0         -
 25.1       2    13.8    14.1        -        -      -   57        0         0         -
 26.1       1    14.1    14.3        -        -      -   80        0         0         -
 27.1       2    14.3    14.3        -        -      -   22        0         0         -
 28.1       1    14.3    14.4        -        -      -    2        0         0         -
 29.1       2    14.4       -        -        -      -   60        0         0         -

Searches and space
to day  searches  ads shown  live ads  live MB  stored MB  reclaimed MB
     1        24         73        58       31         32             0
     2        24        194       107       55         61             0
     3        24        218       149       77         92             0
     4        24        207       173       94        130             0
     5        24        188       190      103        158             0
     6        24        312       317      172        225            43
     7        24        515       381      203        268            82
     8        24        396       295      157        268            82
     9        24         66       216      116        268            82
    10        24         48       273      149        280           220
    11        24         13       242      129        272           322
    12        24          0       271      140        284           415
    13        24         27       260      136        281           512
    14        24         84       226      120        274           589
    15        24        214       253      134        210           749

Each server
server  shards  ads  stored MB  peak MB  peak day  days full
     1      16  876         87      147      12.1        7.6
     2      15  943        123      150      11.6        7.8

Totals
ads           1,478 posted, 0 waiting, 253 live
turned away   22 ads
posting time  median 17.9 h, longest 66.3 h
changes       406 edited, 0 renewed, 512 sold
lapsed        9 edits, 0 renewals, 7 sales
pending       0 edits, 0 renewals, 0 sales
moves         0 renewed, 341 gathered
searches      360 answered, 0 waiting
search time   median 0.3 s, longest 1.7 h
shard reads   1,740 read, 570 skipped
shards        31 opened, 23 dropped
shard life    median 3.1 days, longest 6.8 days
space         749 MB reclaimed of 959 MB written
messages      14,976 sent, 297 lost, 288 repeated, 297 late
crashes       1

Audit: every search, move and drop kept the rules.
