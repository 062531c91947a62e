# Classified Ads by Age

Simulated servers keep ads in shards by posting period, so that old shards can be dropped whole.
The command runs them through edits, sales, renewals, crashes and lost, repeated or late messages,
and reports the searches, each shard's lifetime and the space reclaimed.

    stet build
    tmp/main                                    # 90 days and 60,000 ads, in about 2 seconds
    tmp/main --threshold 0                      # gather no survivors, and no shard is dropped
    tmp/main --quiet-days 100                   # go on until all the space is back
    tmp/main --lost 60 --late 50 --crashes 100  # a very bad network
    tmp/main --list-servers                     # each server's peak, to size its disk
    tmp/main --disk 3000 --reserve 20           # what smaller disks cost sellers
    tmp/main --fresh 3                          # search only the last 3 days' ads
    tmp/main --days 7 --list-searches           # a line for each search
    tmp/main --help

The same options always give the same report. It exits with 1 if the audit finds a broken rule,
2 for a bad option and 3 if output was lost. A million ads take about a minute and 500 MB of
memory, and nothing stops you from asking for more ads or searches than will fit. With `--lost` or
`--late` near 100, keep `--days` small: retries don't slow down, so a run's time grows with the
square of its days.

## How it works
- **Opening.** A period ends when its shards are 80% full or `--period` days old. The next gets
  enough shards for the traffic just seen, on the servers with the fewest writes in the last day.
- **Moving.** A shard is *sealed* when it's full or its period ends. An ad that's *renewed* after
  that moves to the newest period. Once the live share is below `--threshold`, 25% by default, the
  shard has *thinned*, and its survivors are *gathered* there too. The report's columns use these
  words, and its `ads/day` counts moved ads as well as new ones. Moves start in an hourly sweep, and
  an ad that two sweeps have failed to move is tried again as soon as there's a shard for it.
- **Disks.** `--disk` gives each server that many MB, and `--reserve` keeps a share of it for moves.
  A server is *full* when it has less than 1 MB free outside the reserve. A period gets only the
  shards that fit, and one opens early, for `disk`, when its shards have no room and another server
  has. A full server fits no shard, even at `--capacity 1`. Any moved ad may use the reserve,
  renewed or not, so too small a reserve can stop space from coming back for weeks: `--disk 2000`
  turns 24,325 ads away, but only 4,458 with `--reserve 20`.
- **The line.** New ads wait their turn for room, and are *turned away* if they expire first. None
  is served ahead of one that came over an hour earlier, unless that one's offer is unanswered.
- **Changes** that haven't taken effect when the run ends are counted in Totals: as *lapsed* if the
  ad has expired by then, and otherwise as *pending*.
- **Transfers** take an offer, an acceptance and a release, and the ad can't change in between.
  No record of a sale has to outlive its shard. See [handoff.stet](src/nodes/handoff.stet).
- **Searches** take a mark from every server and then read them all, including the ads that left
  since the mark. Servers keep those on disk for a day. See [search.stet](src/nodes/search.stet).
- **Fresh searches.** `--fresh N` gives each search a *cutoff*, N days before it began, and it shows
  only the ads that were submitted or last renewed since then. A server *skips* the shards that were
  sealed before the cutoff, and Totals counts each shard once for each answer. With `--fresh 3`,
  three reads in five are saved:

      shard reads   15,368 read, 23,338 skipped

  A renewed ad that has yet to move out of a skipped shard is still shown. Each shard lists those
  ads, and looking them up doesn't count as reading it.

src/nodes/ has the rules for the servers and the front end, which do no I/O. src/simulation/ has the
network, the sellers and buyers, and the audit. [NOTES.md](NOTES.md) has what the spec left open.

## Limits
- A sale counts only once it reaches the ad's shard. Until then, buyers still see the ad.
- An ad that's sold while waiting for room is still posted.
- Renewing a waiting ad doesn't keep it in line.
- A shard sealed before the cutoff counts as skipped, even when renewed ads are looked up in it.
- Dead ads in an open shard don't end its period, so on full disks a long period can stop posting
  for weeks. `--period 90 --capacity 20000 --disk 3000 --reserve 20` posts nothing for 50 days.
- An offer can't be recalled. One that went out while an older ad's was unanswered may still be
  taken after that ad has been refused. This takes a crash, or a lost or late message.
- Ads that wait only for a period to open, as when server 1 is down, form no line and keep no order.
- On a very bad network, a search that takes over a day may have to start again.

## What's proved
These hold for any number of servers and shards, through server crashes and any lost, repeated or
late messages. An ad counts as *sold*, edited or renewed from when that change takes effect in its
shard, and not from when its seller asks. Until then, searches show it as it was. That can be hours
after a crash, or days on a bad network.

**Ads** ([custody.stet](src/nodes/custody.stet))
- A sold or expired ad never comes back.
- Any other ad is always in a shard, or waiting to be posted. Only one shard at a time can change
  it, no shard has an out-of-date copy, and only a newer change alters it.
- An edit, renewal or sale takes effect as asked when it reaches the server where its ad is live and
  isn't moving, if it's numbered after the ad's last change. Numbering the changes, and sending each
  until it takes effect, are only audited and tested.

**Searches** ([sightings.stet](src/nodes/sightings.stet))
- A search that finishes shows every ad that was posted before it began, and that stayed live and
  matched throughout, however the ad moved. It shows no ad twice.
- It shows an ad only as it was, live and matching, at some moment of the search. So it shows none
  that was sold before it began.
- It never shows an ad that's older than its cutoff, and the cutoff stays put. That the cutoff is
  `--fresh` days before the search began is only tested.
- A server tells a search to start again only if it has forgotten an ad that left since its mark.
  It forgets only those that left over a day ago, and none in a crash.
- Skipping old shards hides no ad that matches. That it saves reading is only partly proved: a
  search never calls `Shard.ads`, which reads a whole shard, on one that was sealed before its
  cutoff. The counts in `shard reads` are only tested.

**Shards**
- A shard is dropped only when it has no live ads or unfinished transfers. One that's sealed or
  dropped never opens again.
- An ad starts to leave a shard only if it was renewed after the seal, or the shard's live share is
  below the threshold.
- The formula for a period's size gives the fewest shards that will do for the expected traffic, up
  to four times as many as the last period had. Estimating that traffic, and opening that many
  shards, are only tested.

**Disks**
- No server stores more than its disk, and a new ad never uses the reserve.
- A shard that's still open to new ads takes one whenever its server has 1 MB free outside the
  reserve. Likewise for moved ads, which may use the reserve.
- An ad is turned away only if there are disks, it has expired, and every shard that it was
  offered to has refused it. No shard holds it then or later. That every such ad is turned away is
  only tested.
- The count of shards that fit on a server allows 500 kB for each ad of `--capacity`, outside the
  reserve. Giving a server no more than that count is only tested.
- A period opens for `disk` only if some server last reported 1 MB free. The rest of when such a
  period opens is only tested.

**The report**
- Its ledger of changes keeps each one that it's told of until that takes effect, and counts what's
  left as either lapsed or pending. Which of the two it is, and that the report's `changes`,
  `lapsed` and `pending` lines add up to what sellers asked for, are only tested.

### Where the proofs stop
- They say what can't happen, and not that anything finishes. Nodes that sent nothing would meet
  them.
- The rules on what happens to an ad and what a search shows are proved of a model of the cluster,
  which runs the real transfer and search code. The real nodes are proved to change ads only by the
  transfer rules, to tell a search exactly which matching ads they hold or have let go, and to show
  a search only once every server has answered. That these are the same steps as the model's has
  been read over, and isn't proved.
- The rules take a shard's own word for when it was sealed, and for whether it's still open to new
  or moved ads. That it records the right time, and closes only for a good reason, is only audited
  or tested.
- They assume that a crash leaves a server's disk intact, and that the front end never crashes.
- They also assume that each ad is posted once with an id of its own, that a search asks every
  server that has shards, and that the network delivers only what was sent. A node checks on every
  call that a transfer's message is addressed to it, and a shard that an offer carries the right ad.
- Apart from the ledger, nothing is proved of the simulator, the audit or the report.

## What's checked in every run
An audit keeps its own plain list of ads, and calls none of the nodes' rules.
- It checks every search against that list, by the search's cutoff if it has one.
- Only what a seller asked for may take effect, and in the order asked. A post or a change has to
  take effect within three hours, unless its ad ends first. They start again at a crash of the ad's
  server, and at a move, a refusal or a lost or late message of that ad, but not a change's copy to
  another server. Any other crash, or a lost or late plan or load report, excuses only the ads that
  are being posted or moved.
- A server may take an ad only with room, by the audit's own count, and only an expired ad that's
  waiting may be turned away. Lack of room excuses a waiting post until it expires, but not if
  posting stands still for three hours while a server has room and nothing else is in the way.
- While ads wait for room, none may be offered to a shard ahead of an unexpired one that came over
  an hour earlier, unless that one's offer has gone unanswered for longer than a good network takes.
- An ad may move only if it was renewed after the seal, or its shard is sealed and below the
  threshold. A shard may be dropped only with no live ad, and no unfinished move or posting.

It sees commands, crashes, offers, refusals and lost messages for itself. For when an ad was stored,
changed, moved or turned away, and when a shard was sealed or dropped, it has the nodes' word.

## What's only tested
- That searches finish, and that all the space comes back. On a perfect network, each search has to
  within a day, however servers crash.
- That renewed ads and survivors do move. On a perfect network with no crashes, each has to within a
  day of being due, while a newer shard has room.
- That on a perfect network with no crashes, no ad is posted while an unexpired one that came over
  an hour earlier is waiting.
- That a capacity which no shard comes near brings at most twice the messages of a smaller one.
- That posting and moving resume once there's room, and that a run goes as it would with no disks
  until they matter.
- That `--fresh` changes only the ads shown and the `shard reads` line. Whole runs are compared,
  event by event, with the same runs without it.
- Planning. Whole runs, with crashes and lost reports, compare each period's estimate, size and end
  with the ads that really came. Others, with crashes, compare its hosts with the real writes.
- The audit. On drawn networks, it has to pass the real nodes, and to catch each change that a front
  end drops with nothing in its way. It also has to catch servers whose disks are larger or smaller
  than it was told.
- The report. Its figures are worked out again from a run's raw log, apart from the counts of
  messages, which the network's own test checks, and which requests count as shard reads, which the
  server's tests check. Each exit code has a test.
