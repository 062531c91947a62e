# Reviews

## 2027-01-09, at 6f2cd29
Three bugs, the first two only with harsh options. I saw no wrong search result, no lost ad, no
overfull disk and no failed audit.

### What I tried
- About 11,400 runs with random options. I checked the exit code, the ad counts, capacity, disks and
  the threshold, that space comes back, and that `--fresh` changes only what it should. Six, with
  bad networks and nearly every ad renewed, took from 25 s to 3 minutes, and pass the audit.
- About 7,800 more, whose event logs went through a separate model of the ads shown, `shard reads`,
  room, drops and moves that were due.
- Bad option values, most options at their limits, up to 1,000 servers, 500,000 ads and ten years,
  and output to a full disk or a closed descriptor.

### Bugs, worst first
1. **With many servers that crash often, searches go unanswered for weeks.**

       tmp/main --servers 200 --capacity 20 --crashes 100 --lost 0 --late 0 --repeated 0 --days 60

   - Right: each search is answered within hours. No message is lost, and no crash lasts over four
     hours. NOTES.md has a search wait only for a server that's down, or start again over an ad that
     left more than a day ago. With no moves (`--threshold 0 --renewals 0`), the longest search
     takes 7.8 h, 6 are waiting at the end, and the run takes 9 s.
   - Seen: `1,261 answered, 179 waiting`, longest 132.1 h. The run takes 165 s and sends 120 million
     messages. With `--days 90 --searches 1 --list-searches` in place of `--days 60`, the search of
     day 60.1 is still waiting on day 90, as are 13 later ones. The audit passes.
   - With 100 servers, `--capacity 100 --ads 2000 --crashes 100 --searches 1 --days 60` has a search
     that takes 542.5 h. At `--crashes 30` or less, the longest that I saw took 37 h.
2. **With tiny shards on a full server, a renewed ad is left behind for weeks while newer shards
   have room.**

       tmp/main --days 30 --servers 1 --capacity 1 --disk 100 --ads 10 --ad-days 1 --renewals 100 \
         --sales 0 --lost 0 --late 0 --repeated 0 --crashes 0

   - Right: the ad moves, by rule 10 in NOTES.md. The server's peak is 92 of 100 MB, so it always
     has room for a moved ad, and a new shard stands open and empty for nearly all of each hour.
   - Seen: the ad in shard 16.6 is refused 421 times, once an hour, and is still there on day 30.
     Meanwhile about 24 other ads move each day. The audit passes. I saw waits of over a day in 19
     of the 7,800 runs, all with `--disk` and a capacity of 5 or less.
3. **Lost help text gives the wrong exit code.** `tmp/main --help > /dev/full` should exit with 3,
   which README.md gives for lost output, and which a lost report does give. It exits with 101.

### For the owner to decide
These follow NOTES.md, but could hurt a user.
- **Should buyers see an ad after its seller has reported the sale?** A sale counts only once it
  reaches the ad's shard. With `--crashes 100`, 159 of 2,156 searches show an ad whose sale was
  reported before they began. With `--lost 60 --late 50` as well, 1,258 of 2,154 do, up to 93 hours
  after the sale. With the default options, none does.
- **Should an ad that was sold while it waited for room still be posted?** With
  `--disk 2000 --reserve 20`, 6,777 of the 54,799 ads posted were already sold. They use scarce
  space while 4,606 others are turned away. With `--disk 2500 --capacity 100`, 12 searches show an
  ad that was already sold, one of them 11 days earlier.
- **Should a shard count as skipped when renewed ads are looked up in it?** This is the open
  question in NOTES.md. With `--fresh 3`, 2,676 of the 23,338 skips have such a lookup. With
  `--disk 2000` as well, 19,087 of 28,811 do, so there most skipped shards are still touched.

## 2027-01-09, a second review, at 8b53e0f
Two more bugs, both when new ads wait for room. The first shows in one of README.md's own examples.
Again I saw no lost ad and no failed audit. The code is as it was at the review above, so its three
bugs still stand.

### What I tried
I looked where that review didn't. Events came from a scratch copy that prints the cluster's log.
In the runs of bug 1, its reports are the same as the committed program's.
- The order in which waiting ads are posted.
- About 7,700 runs with random options, whose logs went through a separate model of why and when a
  period opens, silent hosts, the order and delay of changes, the `changes`, `lapsed` and `pending`
  lines, and each server's ads, space and days full. For 5,300 of them I also checked each period's
  size. Those with no disk were compared, event by event, with a run on huge disks (rule 18). One
  run, on a very bad network, was too slow to log. I found nothing that NOTES.md doesn't allow.
- README.md's examples, a million ads (36 s and 480 MB, or 800 MB if all come in one day), 450,000
  searches, 900,000 shards, thresholds of 90 and 100, and long lines of ads on small disks.
- Odd spellings of options and numbers, extreme seeds, a full standard error and a report cut short
  by a limit on file size. Each gave the right exit code.

### Bugs, worst first
1. **Ads that wait for room aren't posted oldest first, so an ad is turned away while thousands of
   newer ones get in.**

       tmp/main --disk 3000 --reserve 20 --lost 0 --late 0 --repeated 0 --crashes 0

   - Right: no ad is posted while one that's days older is still in line. NOTES.md says that "new
     ads wait in line, oldest first", and README.md that they "wait their turn". Here no message is
     lost or late, and no server crashes.
   - Seen: ad 36156 is submitted on day 50.7, waits until it expires, and is turned away on day
     63.6. Meanwhile 5,029 ads that came over a day after it are posted. Each of the 110 ads that
     are turned away was overtaken like that. Ad 51691, of day 69.1, is posted on day 71.1, while
     ad 44739, of day 57.5, waits and is then turned away. The audit passes.
   - README.md's `--disk 3000 --reserve 20`, on the default network, does the same. With
     `--capacity 100`, no ad that's turned away is overtaken by one that's a day newer.
   - The report doesn't list ads. To see this, compare the `:post`, `:stored` and `:turned_away`
     entries that `Cluster.run_for` returns. A small case is `--servers 1 --disk 20 --ads 10
     --surge 1 --days 60` on the same perfect network: ad 318, of day 31.6, is posted on day 32.7,
     and ad 38, of day 3.9, is turned away on day 34.8.
2. **With full disks, a large capacity that no shard comes near makes a run take minutes.**

       tmp/main --servers 50 --disk 500 --reserve 25 --ads 4000 --capacity 100000

   - Right: about the same work as with the default capacity of 2,000, which takes 16 s and sends
     13 million messages. The disks are the only limit in both runs: no shard takes even 1,000 ads,
     and both post about 170,000. Someone who is sizing disks could well set the capacity this high
     to keep it out of the way.
   - Seen: 254 s, and 309 s in another try, both beside other runs. It sends 162 million messages,
     so the report's `messages` line is 12 times as high too. The audit passes.
   - A quick case is `--servers 50 --disk 50 --reserve 25`, which sends 1.9 million messages at
     `--capacity 200`, and 23.8 million at `--capacity 100000`.

### For the owner to decide
These follow NOTES.md, but could hurt a user.
- **Should renewing an ad that's waiting for room keep it in line?** It doesn't, since only a
  renewal that took effect extends an ad. With `--disk 2000`, 2,793 of the 24,333 ads turned away
  were unsold, and their sellers had asked to renew them in time. With `--reserve 20` as well, it's
  542 of 4,606.
- **Should a period end when every server is full and its shards are nearly dead?** It doesn't. A
  shard that's still open can't be thinned, and is sealed early only once its last ad is gone. With
  `--period 90 --capacity 20000 --disk 3000 --reserve 20`, nothing is posted from day 40 to day 90,
  and 27,175 ads are turned away. By day 60 only 17% of the stored space is live, and by day 90
  only 4%, while 3,000 MB of reserve is never used. With `--period 30`, 858 are turned away.
