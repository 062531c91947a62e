Posting periods (times are in days)
period  opened  because  ads/day  shards  on servers
     1     0.0  start          -       2  1 2
     2     2.6  filled        61       2  1 2
     3     5.2  filled        63       1  1
     4     5.6  filled       203       1  2
     5     6.0  filled       216       1  2
     6     6.4  disk         185       1  1
     7     6.7  disk          96       1  1
     8     9.1  disk          33       1  2
     9     9.1  filled   141,120       1  2
    10     9.4  disk          57       1  1
    11     9.7  disk         338       1  2
    12    10.2  filled       168       1  1
    13    10.2  disk           0       1  1
    14    10.6  filled       219       1  1
    15    10.6  disk           0       1  2
    16    10.8  disk         326       1  1
    17    11.1  disk          47       1  2
    18    11.6  disk          19       1  1
    19    12.0  disk         178       1  2
    20    12.2  filled       680       1  2
    21    12.2  disk           0       1  1
    22    12.9  filled       120       1  2
    23    12.9  disk           0       1  1
    24    13.0  disk         864       1  2
    25    13.8  disk          74       1  2
    26    14.2  disk         116       1  1
    27    14.2  disk           0       1  2
    28    14.3  disk         864       1  1
    29    14.6  filled       291       1  2

Shard lifetimes
shard  server  opened  sealed  thinned  dropped  lived  ads  renewed  gathered  freed MB
  1.1       1     0.0     2.6      6.7      6.7    6.7   81        0        20        39
  1.2       2     0.0     2.6      5.7      5.7    5.7   80        0        19        43
  2.1       2     2.6     5.2      9.0      9.1    6.4   86        0        20        49
  2.2       1     2.6     5.2      9.4      9.4    6.8   85        0        20        44
  3.1       1     5.2     5.6     10.2     10.2    5.0   80        0        18        47
  4.1       2     5.6     6.0      9.6      9.7    4.1   86        0        21        45
  5.1       2     6.0     6.4     10.6     10.6    4.6   77        0        19        40
  6.1       1     6.4     6.7     10.8     10.8    4.4   30        0         7        15
  7.1       1     6.7     9.1     11.6     11.6    4.9   79        0        19        40
  8.1       2     9.1     9.1     12.0     12.0    3.0   98        0        24        49
  9.1       2     9.1     9.4     11.1     11.1    2.0   20        0         4         9
 10.1       1     9.4     9.7     12.1     12.2    2.7   78        0        19        44
 11.1       2     9.7    10.2     12.9     13.0    3.3   91        0        22        48
 12.1       1    10.2    10.2        -     10.3    0.1    0        0         0         0
 13.1       1    10.2    10.6     12.8     12.9    2.7   82        0        20        46
 14.1       1    10.6    10.6        -     10.7    0.1    0        0         0         0
 15.1       2    10.6    10.8     14.2     14.2    3.6   68        0        14        31
 16.1       1    10.8    11.1        -        -      -   13        0         0         -
 17.1       2    11.1    11.6        -        -      -   29        0         0         -
 18.1       1    11.6    12.0     14.2     14.3    2.6   95        0        23        49
 19.1       2    12.0    12.2     14.2     14.3    2.2   85        0        21        49
 20.1       2    12.2    12.2        -     12.2    0.1    0        0         0         0
 21.1       1    12.2    12.9     14.6     14.6    2.4   80        0        19        46
 22.1       2    12.9    12.9     13.8     13.8    1.0    8        0         1         4
 23.1       1    12.9    13.0        -        -      -   72        0         0         -
 24.1       2    13.0    13.8        -        -      -   62        0         0         -
 25.1       2    13.8    14.2        -        -      -   41        0         0         -
 26.1       1    14.2    14.2        -     14.3    0.2    1        0         0         1
 27.1       2    14.2    14.3        -        -      -   57        0         0         -
 28.1       1    14.3    14.6        -        -      -   89        0         0         -
 29.1       2    14.6       -        -        -      -   30        0         0         -

Searches and space
to day  searches  ads shown  live ads  live MB  stored MB  reclaimed MB
     1        24         73        58       31         32             0
     2        24        194       107       55         61             0
     3        24        218       149       77         92             0
     4        24        207       173       94        130             0
     5        24        188       190      103        158             0
     6        24        312       317      172        225            43
     7        24        515       381      203        268            82
     8        24        396       295      157        268            82
     9        24         66       216      116        268            82
    10        24         69       284      154        279           220
    11        24         39       250      130        272           322
    12        24          5       220      114        292           370
    13        24         28       320      171        273           558
    14        24        137       205      110        273           562
    15        24        198       253      134        207           738

Each server
server  shards  ads  stored MB  peak MB  peak day  days full
     1      15  865         91      149      12.9        7.7
     2      16  918        116      149      12.9        7.8

Totals
ads           1,453 posted, 0 waiting, 253 live
turned away   47 ads
posting time  median 13.1 h, longest 109.7 h
changes       399 edited, 0 renewed, 501 sold
lapsed        16 edits, 0 renewals, 18 sales
pending       0 edits, 0 renewals, 0 sales
moves         0 renewed, 330 gathered
searches      360 answered, 0 waiting
search time   median 0.3 s, longest 1.7 h
shard reads   1,694 read, 594 skipped
shards        31 opened, 23 dropped
shard life    median 3.0 days, longest 6.8 days
space         738 MB reclaimed of 945 MB written
messages      17,283 sent, 335 lost, 333 repeated, 336 late
crashes       1

Audit: every search, move and drop kept the rules.
