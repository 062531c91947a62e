Posting periods (times are in days)
period  opened  because  ads/day  shards  on servers
     1     0.0  start          -       2  1 2
     2     2.6  filled        61       3  1 2 2
     3     5.6  filled        82       4  1 1 1 1
     4     7.1  filled       203       8  1 1 1 2 2 2 2 2
     5    10.2  aged         191       4  1 2 2 2
     6    13.2  aged          96       4  1 1 1 1

Shard lifetimes
shard  server  opened  sealed  thinned  dropped  lived  ads  renewed  gathered  freed MB
  1.1       1     0.0     2.6      6.7      6.7    6.7   81        0        20        39
  1.2       2     0.0     2.6      5.7      5.7    5.7   80        0        19        43
  2.1       2     2.6     5.6      9.4      9.5    6.8   81        0        19        50
  2.2       1     2.6     5.6      9.6      9.6    7.0   81        0        19        42
  2.3       2     2.6     5.6      9.6      9.6    7.0   81        0        18        41
  3.1       1     5.6     7.1     10.6     10.6    5.1   80        0        19        41
  3.2       1     5.6     7.1     11.2     11.2    5.7   81        0        20        44
  3.3       1     5.6     7.1     10.8     10.9    5.3   81        0        20        40
  3.4       1     5.6     7.1     10.6     10.6    5.0   80        0        19        41
  4.1       2     7.1    10.2     13.3     13.4    6.2   73        0        18        35
  4.2       2     7.1    10.2     13.0     13.0    5.9   73        0        18        38
  4.3       2     7.1    10.2     13.5     13.6    6.4   72        0        17        38
  4.4       2     7.1    10.2     14.0     14.0    6.9   73        0        18        41
  4.5       2     7.1    10.2     13.6     13.7    6.5   71        0        17        43
  4.6       1     7.1    10.2     13.4     13.5    6.3   72        0        17        36
  4.7       1     7.1    10.2     13.3     13.3    6.2   71        0        17        33
  4.8       1     7.1    10.2     12.7     12.8    5.6   73        0        18        39
  5.1       1    10.2    13.2        -        -      -   72        0         0         -
  5.2       2    10.2    13.2        -        -      -   73        0         0         -
  5.3       2    10.2    13.2        -        -      -   71        0         0         -
  5.4       2    10.2    13.2        -        -      -   72        0         0         -
  6.1       1    13.2       -        -        -      -   56        0         0         -
  6.2       1    13.2       -        -        -      -   55        0         0         -
  6.3       1    13.2       -        -        -      -   55        0         0         -
  6.4       1    13.2       -        -        -      -   55        0         0         -

Searches and space
to day  searches  ads shown  live ads  live MB  stored MB  reclaimed MB
     1        24         73        58       31         32             0
     2        24        194       107       55         61             0
     3        24        218       149       77         92             0
     4        24        207       173       94        130             0
     5        24        188       190      103        158             0
     6        24        311       317      172        225            43
     7        24        528       415      221        287            82
     8        24        601       494      261        381            82
     9        24        466       558      296        475            82
    10        24        627       590      313        467           216
    11        24        567       483      254        406           338
    12        24        377       406      214        404           382
    13        24        223       342      181        418           421
    14        24        208       278      146        275           645
    15        24        219       253      134        266           686

Each server
server  shards  ads  stored MB  peak MB  peak day  days full
     1      14  993        149      303       9.6        0.0
     2      11  820        117      313      13.0        0.0

Totals
ads           1,500 posted, 0 waiting, 253 live
turned away   0 ads
posting time  median 0.1 s, longest 1.5 h
changes       415 edited, 0 renewed, 519 sold
lapsed        0 edits, 0 renewals, 0 sales
pending       0 edits, 0 renewals, 0 sales
moves         0 renewed, 313 gathered
searches      360 answered, 0 waiting
search time   median 0.3 s, longest 1.7 h
shard reads   2,725 read, 665 skipped
shards        25 opened, 17 dropped
shard life    median 6.2 days, longest 7.0 days
space         686 MB reclaimed of 951 MB written
messages      14,480 sent, 287 lost, 279 repeated, 285 late
crashes       1

Audit: every search, move and drop kept the rules.
