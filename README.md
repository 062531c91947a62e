# Classified Ads by Age

This program simulates the servers of a classifieds site, so that you can see how one way of storing
ads behaves before you build it, and how much disk it needs.

Such a site gets a flood of new ads, and most are sold or expire within weeks. Deleting them one by
one is a lot of work, and leaves holes all over the disks. But ads that were posted together mostly
end together. So these servers keep each posting *period*'s ads in groups of their own, called
*shards*, and get the space back by dropping an old shard whole. The few ads that are renewed, or
that outlast the rest, are first moved to a newer shard.

The hard part is that ads move while buyers search and sellers edit and sell, and while servers
crash and messages are lost, repeated or late. A search still has to show each live ad once, and a
sold ad must never come back. The command runs the servers through all of that, checks those rules,
and reports the searches, each shard's lifetime and the space reclaimed.

## An example
Build the program, and then simulate nine days on two servers. There are 100 new ads a day, and
three times as many in the middle three days. An ad lasts about two days, a period is meant to last
three, and a shard takes up to 400 ads.

```sh
stet build
tmp/main --days 9 --servers 2 --ads 100 --ad-days 2 --period 3 --capacity 400 --crashes 10
```

It prints this report, and the same options always give the same one.

```text
Posting periods (times are in days)
period  opened  because  ads/day  shards  on servers
     1     0.0  start          -       2  1 2
     2     3.0  aged          99       1  2
     3     4.0  filled       322       4  1 1 1 1
     4     7.0  aged         292       3  2 2 2

Shard lifetimes
shard  server  opened  sealed  thinned  dropped  lived  ads  renewed  gathered  freed MB
  1.1       1     0.0     3.0      4.3      4.4    4.4  151       12        37        78
  1.2       2     0.0     3.0      4.2      4.2    4.2  151       12        37        78
  2.1       2     3.0     4.0      5.8      5.9    2.9  330       37        82       166
  3.1       1     4.0     7.1      8.0      8.0    4.0  222       10        54       123
  3.2       1     4.0     7.1      7.8      7.8    3.8  221       10        52       109
  3.3       1     4.0     7.1      7.9      8.0    3.9  222        8        54       114
  3.4       1     4.0     7.1      7.8      7.8    3.8  222        3        55       122
  4.1       2     7.0       -        -        -      -  148        0         0         -
  4.2       2     7.0       -        -        -      -  148        0         0         -
  4.3       2     7.0       -        -        -      -  148        0         0         -

Searches and space
to day  searches  ads shown  live ads  live MB  stored MB  reclaimed MB
     1        24         86        93       49         52             0
     2        24        203       159       83        103             0
     3        24        327       184       95        155             0
     4        24        433       381      196        316             0
     5        24        820       506      255        366           155
     6        24      1,062       562      296        412           321
     7        24        767       419      222        466           321
     8        24        774       306      159        304           666
     9        24        439       258      129        232           789

Totals
ads           1,500 posted, 0 waiting, 258 live
posting time  median 0.1 s, longest 1.0 min
changes       481 edited, 213 renewed, 600 sold
lapsed        0 edits, 0 renewals, 0 sales
pending       0 edits, 0 renewals, 0 sales
moves         92 renewed, 371 gathered
searches      216 answered, 0 waiting
search time   median 0.3 s, longest 2.5 min
shards        10 opened, 7 dropped
shard life    median 3.9 days, longest 4.4 days
space         789 MB reclaimed of 1,021 MB written
messages      13,642 sent, 272 lost, 258 repeated, 269 late
crashes       1

Audit: every search, move and drop kept the rules.
```

### How to read it
- **Posting periods** shows when and why each period opened, and where its shards went. Period 2
  opened because period 1 had *aged* three days, and got one shard for the 99 ads a day just seen.
  The surge *filled* that shard in a day, so period 3 got four.
- **Shard lifetimes** has a line for each shard, named by its period and a number. Shard 1.1 took
  151 ads, and was *sealed* against any more on day 3.0. After that, 12 of them moved out because
  they were *renewed*. By day 4.3 it had *thinned*, with under a quarter of its ads still live, so
  its last 37 were *gathered* into newer shards. Dropping it on day 4.4 freed 78 MB. A dash means
  that something hasn't happened yet.
- **Searches and space** counts the answered searches that began in each span of days, and gives
  the ads and the space at its end. The gap between `live MB` and `stored MB` is dead space, which
  comes back in steps as shards are dropped.
- **Totals** says what sellers and buyers got. All 1,500 ads were posted and all 216 searches were
  answered, though a server crashed and 272 messages were lost. `lapsed` and `pending` count the
  changes that hadn't taken effect by the end, and here there were none.
- **The last line** is the verdict of an audit, which follows the run with its own list of ads. If a
  rule was broken, it names the day, the ad and the rule.

## Other things to try
With no options, `tmp/main` simulates 90 days and 60,000 ads on five servers, which takes about two
seconds. `tmp/main --help` lists every option and its default.

| To see | Add |
|-|-|
| that no shard is dropped if no survivors are gathered | `--threshold 0` |
| all the space come back after the sellers have left | `--quiet-days 100` |
| a very bad network | `--lost 60 --late 50 --crashes 100` |
| each server's peak, which tells you what disk it needs | `--list-servers` |
| what smaller disks cost sellers | `--disk 3000 --reserve 20` |
| what's saved by searching only the last three days' ads | `--fresh 3` |
| a line for each search | `--days 7 --list-searches` |

The command exits with 1 if the audit finds a broken rule, with 2 for a bad option and with 3 if its
output was lost.

## How it works
- **Opening.** A period ends when its shards are 80% full or `--period` days old. The next gets
  enough shards for the traffic just seen, on the servers with the fewest writes in the last day.
  That traffic is the report's `ads/day`, which counts moved ads as well as new ones.
- **Moving.** A shard is sealed when it's full or its period ends. An ad that's renewed after that
  moves to the newest period, and one that's renewed sooner stays where it is. Once the shard's live
  share is below `--threshold`, which is 25% by default, its survivors move there too. Moves start
  in an hourly sweep, and an ad that two sweeps have failed to move is tried again as soon as
  there's a shard for it.
- **Disks.** `--disk` gives each server that many MB, and `--reserve` keeps a share of it for moves.
  A server is *full* when it has less than 1 MB free outside the reserve. A period gets only the
  shards that fit, and one opens early, for `disk`, when its shards have no room and another server
  has. A full server fits no shard, even at `--capacity 1`. Any moved ad may use the reserve,
  renewed or not, so too small a reserve can stop space from coming back for weeks: `--disk 2000`
  turns 24,325 ads away, but only 4,458 with `--reserve 20`.
- **The line.** New ads wait their turn for room, and are *turned away* if they expire first. None
  is served ahead of one that came over an hour earlier, unless that one's offer is unanswered. See
  [line.stet](src/nodes/line.stet).
- **Changes** that haven't taken effect when the run ends are counted in Totals: as *lapsed* if the
  ad has expired by then, and otherwise as *pending*.
- **Transfers** take an offer, an acceptance and a release, and the ad can't change in between.
  No record of a sale has to outlive its shard. See [handoff.stet](src/nodes/handoff.stet).
- **Searches** first ask every server for a *mark*, which is how many ads have left it so far. Then
  they read them all, including the ads that left since the mark. Servers keep those on disk for a
  day. See [search.stet](src/nodes/search.stet).
- **Fresh searches.** `--fresh N` gives each search a *cutoff*, N days before it began, and it shows
  only the ads that were submitted or last renewed since then. A server *skips* the shards that were
  sealed before the cutoff, and Totals counts each shard once for each answer. With `--fresh 3`,
  three reads in five are saved:

      shard reads   15,368 read, 23,338 skipped

  A renewed ad that has yet to move out of a skipped shard is still shown. Each shard lists those
  ads, and looking them up doesn't count as reading it.

src/nodes/ has the rules for the servers and for the *front end*, which sellers and buyers talk to.
They do no I/O. src/simulation/ has the network, the sellers and buyers, and the audit.
[NOTES.md](NOTES.md) has the rules that must always hold, and the finer points that this page leaves
out. To check a change, run `stet prove --thorough` and then `stet test --thorough --scripts`.

## Limits
- A sale counts only once it reaches the ad's shard. Until then, buyers still see the ad.
- An ad that's sold while waiting for room is still posted. It uses space, and can be found for a
  minute until the sale takes effect.
- Renewing a waiting ad doesn't keep it in line.
- An offer can't be recalled. One that went out while an older ad's was unanswered may still be
  taken after that ad has been refused. This takes a crash, or a lost or late message.
- Ads that wait only for a period to open, as when server 1 is down, form no line and keep no order.
- On a very bad network, a search that takes over a day may have to start again.
- A shard sealed before the cutoff counts as skipped, even when renewed ads are looked up in it.
- Dead ads in an open shard don't end its period, so on full disks a long period can stop posting
  for weeks. `--period 90 --capacity 20000 --disk 3000 --reserve 20` posts nothing for 50 days.
- A million ads take about a minute and 500 MB of memory, and nothing stops you from asking for more
  ads or searches than will fit.
- Retries don't slow down, so with `--lost` or `--late` near 100 a run's time grows with the square
  of its days. Keep `--days` small there.

## What's proved
These hold for any number of servers and shards, through server crashes and any lost, repeated or
late messages. An ad counts as *sold*, edited or renewed from when that change takes effect in its
shard, and not from when its seller asks. Until then, searches show it as it was. That can be hours
after a crash, or days on a bad network.

**Ads** ([custody.stet](src/nodes/custody.stet))
- A sold or expired ad never comes back.
- Any other ad is always in a shard, or waiting to be posted. Only one shard at a time can change
  it, no shard has an out-of-date copy, and only a newer change alters it.
- An edit, renewal or sale takes effect as asked when it reaches the server where its ad is live and
  isn't moving, if it's numbered after the ad's last change. Numbering the changes, and sending each
  until it takes effect, are only audited and tested.

**Searches** ([sightings.stet](src/nodes/sightings.stet))
- A search that finishes shows every ad that was posted before it began, and that stayed live and
  matched throughout, however the ad moved. It shows no ad twice.
- It shows an ad only as it was, live and matching, at some moment of the search. So it shows none
  that was sold before it began.
- It never shows an ad that's older than its cutoff, and the cutoff stays put. That the cutoff is
  `--fresh` days before the search began is only tested.
- A server tells a search to start again only if it has forgotten an ad that left since its mark.
  It forgets only those that left over a day ago, and none in a crash.
- Skipping old shards hides no ad that matches. That it saves reading is only partly proved: a
  search never calls `Shard.ads`, which reads a whole shard, on one that was sealed before its
  cutoff. The counts in `shard reads` are only tested.

**Shards**
- A shard is dropped only when it has no live ads or unfinished transfers. One that's sealed or
  dropped never opens again.
- An ad starts to leave a shard only if it was renewed after the seal, or the shard's live share is
  below the threshold.
- The formula for a period's size gives the fewest shards that will do for the expected traffic, up
  to four times as many as the last period had. Estimating that traffic, and opening that many
  shards, are only tested.

**Disks**
- No server stores more than its disk, and a new ad never uses the reserve.
- A shard that's still open to new ads takes one whenever its server has 1 MB free outside the
  reserve. The same goes for moved ads, which may use the reserve.
- An ad is turned away only if there are disks, it has expired, and every shard that it was
  offered to has refused it. No shard holds it then or later. That every such ad is turned away is
  only tested.
- The count of shards that fit on a server allows 500 kB for each ad of `--capacity`, outside the
  reserve. Giving a server no more than that count is only tested.
- A period opens for `disk` only if some server last reported 1 MB free. The rest of when such a
  period opens is only tested.

**The report**
- Its ledger of changes keeps each one that it's told of until that takes effect, and counts what's
  left as either lapsed or pending. Which of the two it is, and that the report's `changes`,
  `lapsed` and `pending` lines add up to what sellers asked for, are only tested.

### Where the proofs stop
- They say what can't happen, and not that anything finishes. Nodes that sent nothing would meet
  them.
- The rules on what happens to an ad and what a search shows are proved of a model of the cluster,
  which runs the real transfer and search code. The real nodes are proved to change ads only by the
  transfer rules, to tell a search exactly which matching ads they hold or have let go, and to show
  a search only once every server has answered. That these are the same steps as the model's has
  been read over, and isn't proved.
- The rules take a shard's own word for when it was sealed, and for whether it's still open to new
  or moved ads. That it records the right time, and closes only for a good reason, is only audited
  or tested.
- They assume that a crash leaves a server's disk intact, and that the front end never crashes.
- They also assume that each ad is posted once with an id of its own, that a search asks every
  server that has shards, and that the network delivers only what was sent. A node checks on every
  call that a transfer's message is addressed to it, and a shard that an offer carries the right ad.
- Apart from the ledger, nothing is proved of the simulator, the audit or the report.

## What's checked in every run
An audit keeps its own plain list of ads, and calls none of the nodes' rules.
- It checks every search against that list, by the search's cutoff if it has one.
- Only what a seller asked for may take effect, and in the order asked. A post or a change has to
  take effect within three hours, unless its ad ends first. They start again at a crash of the ad's
  server, and at a move, a refusal or a lost or late message of that ad, but not a change's copy to
  another server. Any other crash, or a lost or late plan or load report, excuses only the ads that
  are being posted or moved.
- A server may take an ad only with room, by the audit's own count, and only an expired ad that's
  waiting may be turned away. Lack of room excuses a waiting post until it expires, but not if
  posting stands still for three hours while a server has room and nothing else is in the way.
- While ads wait for room, none may be offered to a shard ahead of an unexpired one that came over
  an hour earlier, unless that one's offer has gone unanswered for longer than a good network takes.
- An ad may move only if it was renewed after the seal, or its shard is sealed and below the
  threshold. A shard may be dropped only with no live ad, and no unfinished move or posting.

It sees commands, crashes, offers, refusals and lost messages for itself. For when an ad was stored,
changed, moved or turned away, and when a shard was sealed or dropped, it has the nodes' word.

## What's only tested
The tests try these on many runs, but nothing proves them for every run.
- Searches finish, and all the space comes back. On a perfect network, each search finishes within a
  day, however servers crash.
- Renewed ads and survivors do move. On a perfect network with no crashes, each moves within a day
  of being due, while a newer shard has room.
- On a perfect network with no crashes, no ad is posted while an unexpired one that came over an
  hour earlier is waiting.
- A capacity that no shard comes near brings at most twice the messages of a smaller one.
- Posting and moving resume once there's room, and a run goes as it would with no disks until they
  matter.
- `--fresh` changes only the ads shown and the `shard reads` line. Whole runs are compared, event by
  event, with the same runs without it.
- Periods are planned from what really happened. Whole runs, with crashes and lost reports, compare
  each period's estimate, size and end with the ads that really came. Others, with crashes, compare
  its hosts with the real writes.
- The audit is right. On randomly chosen networks, it has to pass the real nodes, and to catch each
  change that a front end drops with nothing in its way. It also has to catch servers whose disks
  are larger or smaller than it was told.
- The report is right. Its figures are worked out again from a run's raw log, apart from the counts
  of messages, which the network's own test checks, and which requests count as shard reads, which
  the server's tests check. Each exit code has a test, and so does the example above.
