Posting periods (times are in days)
period  opened  because  ads/day  shards  on servers
     1     0.0  start          -       2  1 2
     2     2.6  filled        61       2  1 2
     3     5.2  filled        63       1  1
     4     5.6  filled       203       1  2
     5     6.0  filled       216       1  2
     6     6.4  disk         185       1  1
     7     6.7  disk          96       1  1
     8     9.1  disk          33       1  2
     9     9.1  filled     9,408       1  2
    10     9.4  disk          58       1  1
    11     9.6  filled       384       1  2
    12     9.7  disk           0       1  2
    13    10.2  filled       158       1  1
    14    10.2  disk           0       1  1
    15    10.6  filled       234       1  1
    16    10.6  disk           0       1  2
    17    10.8  disk         292       1  1
    18    11.1  disk          40       1  2
    19    11.6  disk          53       1  1
    20    11.7  filled     1,092       1  1
    21    12.1  filled       218       1  1
    22    12.2  disk           0       1  2
    23    12.8  filled       159       1  2
    24    13.2  filled       201       1  2
    25    13.2  disk           0       1  1
    26    13.8  filled       142       1  1
    27    13.9  disk           0       1  2
    28    14.0  disk         466       1  1
    29    14.4  filled       216       1  2
    30    14.4  disk         549       1  1
    31    14.5  disk          38       1  2

Shard lifetimes
shard  server  opened  sealed  thinned  dropped  lived  ads  renewed  gathered  freed MB
  1.1       1     0.0     2.6      6.7      6.7    6.7   81        0        20        39
  1.2       2     0.0     2.6      5.7      5.7    5.7   80        0        19        43
  2.1       2     2.6     5.2      9.0      9.1    6.4   86        0        20        49
  2.2       1     2.6     5.2      9.4      9.4    6.8   85        0        20        44
  3.1       1     5.2     5.6     10.2     10.2    5.0   80        0        18        47
  4.1       2     5.6     6.0      9.6      9.7    4.1   86        0        21        45
  5.1       2     6.0     6.4     10.6     10.6    4.6   77        0        19        40
  6.1       1     6.4     6.7     10.8     10.8    4.4   30        0         7        15
  7.1       1     6.7     9.1     11.6     11.6    4.9   79        0        19        40
  8.1       2     9.1     9.1     12.1     12.2    3.1   98        0        24        49
  9.1       2     9.1     9.4     11.1     11.1    2.0   20        0         4         9
 10.1       1     9.4     9.6     11.6     11.7    2.3   80        0        19        44
 11.1       2     9.6     9.7        -      9.7    0.1    0        0         0         0
 12.1       2     9.7    10.2     12.7     12.8    3.1   86        0        21        48
 13.1       1    10.2    10.2        -     10.3    0.1    0        0         0         0
 14.1       1    10.2    10.6     13.2     13.2    3.0   88        0        20        47
 15.1       1    10.6    10.6        -     10.7    0.1    0        0         0         0
 16.1       2    10.6    10.8     13.8     13.8    3.2   61        0        13        31
 17.1       1    10.8    11.1        -        -      -   11        0         0         -
 18.1       2    11.1    11.6     14.2     14.2    3.1   33        0         8        20
 19.1       1    11.6    11.7     14.0     14.0    2.4   91        0        22        46
 20.1       1    11.7    12.2     14.6     14.7    3.0   91        0        22        47
 21.1       1    12.2    12.2        -     12.3    0.1    0        0         0         0
 22.1       2    12.2    12.8     14.4     14.5    2.2   90        0        20        45
 23.1       2    12.8    13.2        -        -      -   84        0         0         -
 24.1       2    13.2    13.2        -     13.3    0.1    0        0         0         0
 25.1       1    13.2    13.8        -        -      -   80        0         0         -
 26.1       1    13.8    13.9        -     13.9    0.1    0        0         0         0
 27.1       2    13.9    14.0        -        -      -   58        0         0         -
 28.1       1    14.0    14.4        -        -      -   81        0         0         -
 29.1       2    14.4    14.4        -        -      -   21        0         0         -
 30.1       1    14.4    14.5        -        -      -    1        0         0         -
 31.1       2    14.5       -        -        -      -   57        0         0         -

Searches and space
to day  searches  ads shown  live ads  live MB  stored MB  reclaimed MB
     1        24         73        58       31         32             0
     2        24        194       107       55         61             0
     3        24        218       149       77         92             0
     4        24        207       173       94        130             0
     5        24        188       190      103        158             0
     6        24        312       317      172        225            43
     7        24        515       381      203        268            82
     8        24        396       295      157        268            82
     9        24         66       216      116        268            82
    10        24         47       273      149        280           220
    11        24         13       243      129        273           322
    12        24          0       266      138        283           414
    13        24         20       257      134        281           512
    14        24         78       228      122        283           590
    15        24        219       253      134        208           748

Each server
server  shards  ads  stored MB  peak MB  peak day  days full
     1      17  878         88      146      12.1        7.6
     2      16  937        120      149      11.6        7.6

Totals
ads           1,479 posted, 0 waiting, 253 live
turned away   21 ads
posting time  median 17.4 h, longest 67.0 h
changes       406 edited, 0 renewed, 513 sold
lapsed        9 edits, 0 renewals, 6 sales
pending       0 edits, 0 renewals, 0 sales
moves         0 renewed, 336 gathered
searches      360 answered, 0 waiting
search time   median 0.3 s, longest 1.7 h
shard reads   1,703 read, 576 skipped
shards        33 opened, 25 dropped
shard life    median 3.1 days, longest 6.8 days
space         748 MB reclaimed of 956 MB written
messages      15,232 sent, 299 lost, 293 repeated, 306 late
crashes       1

Audit: every search, move and drop kept the rules.
