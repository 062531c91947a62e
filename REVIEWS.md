# Reviews

## 2027-01-09, at 6f2cd29
Three bugs, the first two only with harsh options. I saw no wrong search result, no lost ad, no
overfull disk and no failed audit.

### What I tried
- About 11,400 runs with random options. I checked the exit code, the ad counts, capacity, disks and
  the threshold, that space comes back, and that `--fresh` changes only what it should. Six, with
  bad networks and nearly every ad renewed, took from 25 s to 3 minutes, and pass the audit.
- About 7,800 more, whose event logs went through a separate model of the ads shown, `shard reads`,
  room, drops and moves that were due.
- Bad option values, most options at their limits, up to 1,000 servers, 500,000 ads and ten years,
  and output to a full disk or a closed descriptor.

### Bugs, worst first
1. **With many servers that crash often, searches go unanswered for weeks.**

       tmp/main --servers 200 --capacity 20 --crashes 100 --lost 0 --late 0 --repeated 0 --days 60

   - Right: each search is answered within hours. No message is lost, and no crash lasts over four
     hours. NOTES.md has a search wait only for a server that's down, or start again over an ad that
     left more than a day ago. With no moves (`--threshold 0 --renewals 0`), the longest search
     takes 7.8 h, 6 are waiting at the end, and the run takes 9 s.
   - Seen: `1,261 answered, 179 waiting`, longest 132.1 h. The run takes 165 s and sends 120 million
     messages. With `--days 90 --searches 1 --list-searches` in place of `--days 60`, the search of
     day 60.1 is still waiting on day 90, as are 13 later ones. The audit passes.
   - With 100 servers, `--capacity 100 --ads 2000 --crashes 100 --searches 1 --days 60` has a search
     that takes 542.5 h. At `--crashes 30` or less, the longest that I saw took 37 h.
2. **With tiny shards on a full server, a renewed ad is left behind for weeks while newer shards
   have room.**

       tmp/main --days 30 --servers 1 --capacity 1 --disk 100 --ads 10 --ad-days 1 --renewals 100 \
         --sales 0 --lost 0 --late 0 --repeated 0 --crashes 0

   - Right: the ad moves, by rule 10 in NOTES.md. The server's peak is 92 of 100 MB, so it always
     has room for a moved ad, and a new shard stands open and empty for nearly all of each hour.
   - Seen: the ad in shard 16.6 is refused 421 times, once an hour, and is still there on day 30.
     Meanwhile about 24 other ads move each day. The audit passes. I saw waits of over a day in 19
     of the 7,800 runs, all with `--disk` and a capacity of 5 or less.
3. **Lost help text gives the wrong exit code.** `tmp/main --help > /dev/full` should exit with 3,
   which README.md gives for lost output, and which a lost report does give. It exits with 101.

### For the owner to decide
These follow NOTES.md, but could hurt a user.
- **Should buyers see an ad after its seller has reported the sale?** A sale counts only once it
  reaches the ad's shard. With `--crashes 100`, 159 of 2,156 searches show an ad whose sale was
  reported before they began. With `--lost 60 --late 50` as well, 1,258 of 2,154 do, up to 93 hours
  after the sale. With the default options, none does.
- **Should an ad that was sold while it waited for room still be posted?** With
  `--disk 2000 --reserve 20`, 6,777 of the 54,799 ads posted were already sold. They use scarce
  space while 4,606 others are turned away. With `--disk 2500 --capacity 100`, 12 searches show an
  ad that was already sold, one of them 11 days earlier.
- **Should a shard count as skipped when renewed ads are looked up in it?** This is the open
  question in NOTES.md. With `--fresh 3`, 2,676 of the 23,338 skips have such a lookup. With
  `--disk 2000` as well, 19,087 of 28,811 do, so there most skipped shards are still touched.
