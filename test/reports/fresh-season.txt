Posting periods (times are in days)
period  opened  because  ads/day  shards  on servers
     1     0.0  start          -       5  1 2 3 4 5
     2     7.0  aged         399       2  2 3
     3    14.0  aged         399       2  1 4
     4    21.0  aged         399       2  2 5
     5    28.0  aged         419       2  1 3
     6    31.6  filled       913       4  2 4 4 5
     7    36.3  filled     1,346       6  1 1 2 3 3 5
     8    43.3  aged       1,289       6  2 4 4 4 5 5
     9    50.3  aged       1,301       6  1 1 1 2 3 3
    10    57.3  aged       1,313       6  2 3 4 4 5 5
    11    64.3  aged       1,148       6  1 1 1 2 2 3
    12    71.3  aged         671       3  4 4 5
    13    77.8  filled       750       4  1 2 3 3
    14    84.8  aged         850       4  1 2 4 5

Shard lifetimes
shard  server  opened  sealed  thinned  dropped  lived    ads  renewed  gathered  freed MB
  1.1       1     0.0     7.0     28.2     28.2   28.2    560        0       139       298
  1.2       2     0.0     7.0     29.0     29.0   29.0    560        0       138       292
  1.3       3     0.0     7.0     28.2     28.3   28.3    560        0       139       295
  1.4       4     0.0     7.0     28.7     28.7   28.7    560        0       139       294
  1.5       5     0.0     7.0     27.7     27.8   27.8    560        0       139       299
  2.1       3     7.0    14.0     34.5     34.6   27.6  1,402        0       350       720
  2.2       2     7.0    14.0     34.7     34.7   27.7  1,401        0       350       728
  3.1       4    14.0    21.0     42.0     42.1   28.1  1,401        0       350       735
  3.2       1    14.0    21.0     42.2     42.3   28.2  1,401        0       348       744
  4.1       5    21.0    28.0     48.6     48.6   27.6  1,472        0       366       770
  4.2       2    21.0    28.0     49.5     49.6   28.6  1,473        0       367       777
  5.1       3    28.0    31.6     53.9     53.9   25.9  1,611        0       401       839
  5.2       1    28.0    31.6     54.9     54.9   26.9  1,612        0       402       834
  6.1       4    31.6    36.3     58.0     58.0   26.5  1,610        0       401       841
  6.2       5    31.6    36.3     58.2     58.3   26.7  1,607        0       401       853
  6.3       2    31.6    36.3     57.8     57.8   26.3  1,608        0       401       843
  6.4       4    31.6    36.3     58.6     58.7   27.1  1,608        0       397       815
  7.1       3    36.3    43.3     63.9     63.9   27.6  1,509        0       376       784
  7.2       1    36.3    43.3     64.0     64.1   27.7  1,508        0       376       799
  7.3       3    36.3    43.3     63.7     63.7   27.4  1,507        0       376       773
  7.4       1    36.3    43.3     64.3     64.3   28.0  1,507        0       376       806
  7.5       2    36.3    43.3     64.4     64.5   28.1  1,508        0       374       788
  7.6       5    36.3    43.3     64.6     64.6   28.3  1,507        0       375       800
  8.1       4    43.3    50.3     71.4     71.4   28.1  1,526        0       377       806
  8.2       4    43.3    50.3     71.9     71.9   28.6  1,526        0       380       798
  8.3       5    43.3    50.3     71.6     71.7   28.4  1,525        0       381       800
  8.4       2    43.3    50.3     70.8     70.9   27.6  1,525        0       381       809
  8.5       4    43.3    50.3     70.8     70.8   27.5  1,525        0       380       784
  8.6       5    43.3    50.3     71.3     71.3   28.0  1,525        0       381       811
  9.1       1    50.3    57.3     78.2     78.3   27.9  1,537        0       384       799
  9.2       3    50.3    57.3     78.5     78.5   28.2  1,537        0       384       809
  9.3       1    50.3    57.3     77.4     77.5   27.1  1,537        0       384       778
  9.4       3    50.3    57.3     77.7     77.7   27.4  1,536        0       380       803
  9.5       2    50.3    57.3     78.1     78.2   27.8  1,536        0       383       820
  9.6       1    50.3    57.3     77.8     77.8   27.5  1,536        0       383       807
 10.1       5    57.3    64.3     82.5     82.5   25.2  1,341        0       333       701
 10.2       4    57.3    64.3     83.3     83.3   26.0  1,343        0       335       720
 10.3       2    57.3    64.3     82.5     82.5   25.2  1,339        0       334       687
 10.4       5    57.3    64.3     82.4     82.4   25.1  1,341        0       334       712
 10.5       4    57.3    64.3     82.9     83.0   25.6  1,342        0       334       687
 10.6       3    57.3    64.3     82.7     82.7   25.4  1,342        0       335       709
 11.1       1    64.3    71.3        -        -      -    785        0         0         -
 11.2       1    64.3    71.3        -        -      -    785        0         0         -
 11.3       2    64.3    71.3        -        -      -    784        0         0         -
 11.4       3    64.3    71.3        -        -      -    785        0         0         -
 11.5       1    64.3    71.3        -        -      -    783        0         0         -
 11.6       2    64.3    71.3        -        -      -    785        0         0         -
 12.1       4    71.3    77.8        -        -      -  1,618        0         0         -
 12.2       5    71.3    77.8        -        -      -  1,616        0         0         -
 12.3       4    71.3    77.8        -        -      -  1,618        0         0         -
 13.1       3    77.8    84.8        -        -      -  1,493        0         0         -
 13.2       1    77.8    84.8        -        -      -  1,492        0         0         -
 13.3       2    77.8    84.8        -        -      -  1,495        0         0         -
 13.4       3    77.8    84.8        -        -      -  1,492        0         0         -
 14.1       5    84.8       -        -        -      -    516        0         0         -
 14.2       4    84.8       -        -        -      -    516        0         0         -
 14.3       1    84.8       -        -        -      -    515        0         0         -
 14.4       2    84.8       -        -        -      -    515        0         0         -

Searches and space
to day  searches  ads shown  live ads  live MB  stored MB  reclaimed MB
     6       144     10,195     2,238    1,173      1,260             0
    12       144     14,255     4,209    2,199      2,507             0
    18       144     13,591     5,653    2,961      3,768             0
    24       144     13,447     6,534    3,406      5,015             0
    30       144     13,622     6,952    3,620      5,167         1,477
    36       144     37,867    11,569    6,052      7,845         2,925
    42       144     42,684    15,518    8,122     11,620         2,925
    48       144     45,829    18,583    9,726     14,274         4,404
    54       144     39,218    20,492   10,728     16,246         6,790
    60       144     45,394    21,413   11,234     16,874        10,975
    66       144     22,957    17,174    9,014     14,578        15,725
    72       144     13,093    13,468    7,075     12,252        20,533
    78       144     14,926    10,745    5,610     11,707        22,921
    84       144     14,312     9,380    4,880      7,960        29,565
    90       144     13,733     8,744    4,574      9,243        29,565

Totals
ads           60,000 posted, 0 waiting, 8,744 live
posting time  median 0.1 s, longest 2.8 h
changes       16,993 edited, 0 renewed, 21,656 sold
lapsed        0 edits, 0 renewals, 0 sales
pending       0 edits, 0 renewals, 0 sales
moves         0 renewed, 14,064 gathered
searches      2,160 answered, 0 waiting
search time   median 8.7 s, longest 2.6 h
shard reads   14,203 read, 22,194 skipped
shards        58 opened, 41 dropped
shard life    median 27.6 days, longest 29.0 days
space         29,565 MB reclaimed of 38,807 MB written
messages      580,962 sent, 11,712 lost, 11,208 repeated, 11,595 late
crashes       12

Audit: every search, move and drop kept the rules.
