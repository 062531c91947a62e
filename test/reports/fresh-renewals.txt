Posting periods (times are in days)
period  opened  because  ads/day  shards  on servers
     1     0.0  start          -       2  1 2

Shard lifetimes
shard  server  opened  sealed  thinned  dropped  lived  ads  renewed  gathered  freed MB
  1.1       1     0.0       -        -        -      -  500        0         0         -
  1.2       2     0.0       -        -        -      -  500        0         0         -

Searches and space
to day  searches  ads shown  live ads  live MB  stored MB  reclaimed MB
     1         2         25        89       47         55             0
     2         2         12       162       83        104             0
     3         2          7       400      215        267             0
     4         2         89       566      307        426             0
     5         2         45       539      285        476             0
     6         2         33       509      272        529             0

Each search
day   category  up to R$  shown   took
0.8    fashion       256      4  0.2 s
1.0      homes   813,832     21  0.2 s
1.8       pets       215      4  0.3 s
2.0       pets       670      8  0.3 s
2.2  furniture       445      3  0.2 s
3.0      homes    63,647      4  0.2 s
3.8       cars   148,115     55  0.3 s
3.8  furniture     1,945     34  0.3 s
4.1    fashion       307     34  0.2 s
4.6      homes   196,181     11  0.3 s
5.5       pets     1,085     24  0.2 s
5.9      homes   136,663      9  0.2 s

Totals
ads           1,000 posted, 0 waiting, 509 live
posting time  median 0.1 s, longest 0.1 s
changes       400 edited, 628 renewed, 491 sold
lapsed        0 edits, 0 renewals, 0 sales
pending       0 edits, 0 renewals, 0 sales
moves         0 renewed, 0 gathered
searches      12 answered, 0 waiting
search time   median 0.2 s, longest 0.3 s
shard reads   24 read, 0 skipped
shards        2 opened, 0 dropped
shard life    -
space         0 MB reclaimed of 529 MB written
messages      8,393 sent, 0 lost, 0 repeated, 0 late
crashes       0

Audit: every search, move and drop kept the rules.
