Posting periods (times are in days)
period  opened  because  ads/day  shards  on servers
     1     0.0  start          -       5  1 2 3 4 5
     2     7.0  aged         398       2  1 4
     3    14.0  aged         403       2  2 3
     4    21.0  aged         419       2  1 5
     5    27.4  filled       499       3  2 3 4
     6    32.7  filled       910       4  1 1 5 5
     7    37.3  filled     1,382       7  2 2 3 3 4 4 4
     8    44.3  aged       1,351       6  1 1 2 3 5 5
     9    51.2  filled     1,403       7  2 2 3 3 4 4 4
    10    58.2  aged       1,489       7  1 1 1 3 5 5 5
    11    65.2  aged       1,237       6  2 2 2 3 4 4
    12    72.2  aged         926       5  1 1 1 5 5
    13    79.2  aged         885       4  2 3 3 4
    14    86.2  aged         784       4  1 2 4 5

Shard lifetimes
shard  server  opened  sealed  thinned  dropped  lived    ads  renewed  gathered  freed MB
  1.1       1     0.0     7.0     28.0     28.1   28.1    560       55       138       281
  1.2       2     0.0     7.0     26.9     26.9   26.9    560       51       139       300
  1.3       3     0.0     7.0     27.3     27.4   27.4    560       57       139       291
  1.4       4     0.0     7.0     27.6     27.7   27.7    560       57       137       291
  1.5       5     0.0     7.0     27.3     27.3   27.3    560       62       139       289
  2.1       1     7.0    14.0     34.9     35.0   28.0  1,417      133       353       758
  2.2       4     7.0    14.0     34.0     34.0   27.0  1,418      118       354       747
  3.1       3    14.0    21.0     41.3     41.3   27.3  1,472      132       364       771
  3.2       2    14.0    21.0     41.4     41.5   27.4  1,474      125       368       799
  4.1       5    21.0    27.4     47.1     47.1   26.1  1,614      144       401       853
  4.2       1    21.0    27.4     47.2     47.3   26.2  1,613      152       402       851
  5.1       4    27.4    32.7     55.2     55.2   27.8  1,611      142       399       849
  5.2       3    27.4    32.7     54.9     55.0   27.5  1,613      144       403       825
  5.3       2    27.4    32.7     54.7     54.7   27.3  1,612      157       401       856
  6.1       5    32.7    37.4     58.9     59.0   26.3  1,609      136       402       835
  6.2       1    32.7    37.3     58.8     58.8   26.1  1,609      139       401       827
  6.3       5    32.7    37.4     58.4     58.4   25.7  1,607      136       398       842
  6.4       1    32.7    37.3     59.3     59.3   26.6  1,608      140       401       838
  7.1       4    37.3    44.3     64.5     64.5   27.2  1,355      122       336       702
  7.2       2    37.3    44.3     64.7     64.7   27.4  1,353      119       337       705
  7.3       3    37.3    44.3     64.9     64.9   27.6  1,355      136       335       714
  7.4       4    37.3    44.3     64.9     64.9   27.6  1,355      113       336       725
  7.5       2    37.3    44.3     65.2     65.3   27.9  1,355      107       337       699
  7.6       3    37.3    44.3     64.2     64.2   26.9  1,353      103       338       707
  7.7       4    37.3    44.3     64.5     64.6   27.2  1,353      127       337       726
  8.1       1    44.3    51.2     71.6     71.7   27.3  1,604      134       395       833
  8.2       5    44.3    51.2     72.1     72.1   27.8  1,605      130       400       847
  8.3       1    44.3    51.2     71.8     71.8   27.5  1,603      118       399       838
  8.4       5    44.3    51.2     71.4     71.4   27.1  1,602      136       398       859
  8.5       3    44.3    51.2     71.0     71.0   26.7  1,603      130       400       847
  8.6       2    44.3    51.2     71.4     71.5   27.1  1,603      130       400       848
  9.1       4    51.2    58.2     78.3     78.3   27.1  1,498      109       372       786
  9.2       4    51.2    58.2     78.1     78.1   26.9  1,496      135       371       759
  9.3       2    51.2    58.2     78.2     78.2   27.0  1,496      143       373       797
  9.4       3    51.2    58.2     78.0     78.1   26.9  1,498      117       374       777
  9.5       4    51.2    58.2     78.9     79.0   27.8  1,498      142       373       787
  9.6       2    51.2    58.2     78.3     78.3   27.1  1,497      123       370       783
  9.7       3    51.2    58.2     78.5     78.5   27.3  1,498      122       374       794
 10.1       5    58.2    65.2     83.5     83.5   25.3  1,240       96       308       642
 10.2       1    58.3    65.2     84.1     84.2   25.9  1,240       89       309       641
 10.3       5    58.2    65.2     83.6     83.6   25.4  1,237       85       309       656
 10.4       1    58.3    65.2     82.8     82.8   24.6  1,238       77       308       653
 10.5       5    58.2    65.2     83.4     83.4   25.2  1,238       86       309       645
 10.6       1    58.3    65.2     84.2     84.3   26.0  1,240       83       309       633
 10.7       3    58.2    65.2     85.0     85.0   26.8  1,238       85       307       650
 11.1       2    65.2    72.2        -        -      -  1,082       88         0         -
 11.2       4    65.2    72.2        -        -      -  1,084       75         0         -
 11.3       2    65.2    72.2        -        -      -  1,082       85         0         -
 11.4       4    65.2    72.2        -        -      -  1,084       84         0         -
 11.5       3    65.2    72.2        -        -      -  1,083       78         0         -
 11.6       2    65.2    72.2        -        -      -  1,081       82         0         -
 12.1       1    72.2    79.2        -        -      -  1,243       64         0         -
 12.2       5    72.2    79.2        -        -      -  1,245       59         0         -
 12.3       1    72.2    79.2        -        -      -  1,244       64         0         -
 12.4       5    72.2    79.2        -        -      -  1,242       67         0         -
 12.5       1    72.2    79.2        -        -      -  1,241       56         0         -
 13.1       3    79.2    86.2        -        -      -  1,376       13         0         -
 13.2       4    79.2    86.2        -        -      -  1,376       30         0         -
 13.3       2    79.3    86.2        -        -      -  1,375       19         0         -
 13.4       3    79.2    86.2        -        -      -  1,376       18         0         -
 14.1       5    86.2       -        -        -      -    443        0         0         -
 14.2       1    86.2       -        -        -      -    443        0         0         -
 14.3       4    86.2       -        -        -      -    443        0         0         -
 14.4       2    86.2       -        -        -      -    441        0         0         -

Searches and space
to day  searches  ads shown  live ads  live MB  stored MB  reclaimed MB
     6       144     14,114     2,275    1,187      1,254             0
    12       144     35,305     4,262    2,224      2,513             0
    18       144     57,935     5,730    3,040      3,865             0
    24       144     67,700     6,686    3,550      5,232             0
    30       144     79,003     7,196    3,790      5,516         1,453
    36       144    121,358    11,927    6,242      8,285         2,958
    42       144    156,661    16,212    8,452     10,987         4,528
    48       144    228,505    19,353   10,162     13,759         6,231
    54       144    234,012    21,478   11,275     17,859         6,231
    60       144    270,130    22,709   11,933     17,592        12,103
    66       144    239,408    18,799    9,917     15,487        17,080
    72       144    209,111    15,439    8,117     14,008        21,306
    78       144    172,329    12,980    6,794     14,983        22,153
    84       144    145,131    11,248    5,902     10,516        30,231
    90       144    141,318    10,453    5,494     10,538        32,155

Each server
server  shards     ads  stored MB  peak MB  peak day  days full
     1      14  17,903      2,198    3,898      79.2        0.0
     2      13  16,011      2,681    3,866      54.7        0.0
     3      12  16,025      2,023    4,317      64.2        0.0
     4      13  16,131      2,109    4,484      58.2        0.0
     5      12  15,242      1,528    3,649      65.2        0.0

Totals
ads           60,000 posted, 0 waiting, 10,453 live
posting time  median 0.1 s, longest 3.3 h
changes       18,658 edited, 6,644 renewed, 23,856 sold
lapsed        1 edits, 2 renewals, 1 sales
pending       0 edits, 0 renewals, 0 sales
moves         6,059 renewed, 15,253 gathered
searches      2,160 answered, 0 waiting
search time   median 8.0 s, longest 3.2 h
shards        64 opened, 45 dropped
shard life    median 27.1 days, longest 28.1 days
space         32,155 MB reclaimed of 42,694 MB written
messages      693,824 sent, 13,943 lost, 13,401 repeated, 13,834 late
crashes       18

Audit: every search, move and drop kept the rules.
