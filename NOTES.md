# Notes

## Open questions about the spec
None.

## Rules that must always hold
1. A search shows each live ad that matches, once, even while the ad is moving.
2. An ad that I've sold never comes back, however late a message arrives.
3. Moving my ad never loses it, and never undoes an edit or a renewal.
4. A shard is dropped only when it has no live ads and no unfinished transfers.
5. A shard is emptied early only when its live share is below the threshold.
6. Once its ads are gone, a shard's space does come back.
7. What I ask for takes effect, unless something holds it up until my ad ends. Nothing else does.
8. A period is sized from the ads that really came, even if their shards have since been dropped.
9. A crash doesn't make a busy server look idle, or make the others look silent.
10. An ad that's due to move isn't left behind while newer shards have room.
11. Every edit, renewal and sale that I asked for is counted exactly once: as taken effect, as
    lapsed or as pending.
12. The audit fails a run in which my change was ignored with nothing in its way, even while other
    messages are being lost. It passes a correct run on any network.
13. No server ever stores more than its disk, and new ads never use the reserve.
14. Full disks never lose or double a posted ad, or bring back a sold one. An ad that was turned
    away never appears, however late a message arrives.
15. Once there's room again, posting and moving resume.
16. Full disks never hold up a search, or a change to a posted ad that isn't in transfer. They never
    lower or raise the threshold.
17. Every ad that I submitted is exactly one of posted, waiting and turned away.
18. Until a server is full, a plan is altered or an ad is turned away, a run goes exactly as it
    would without `--disk`.
19. A search never shows an ad that's older than its cutoff.
20. `--fresh` changes only the ads shown and the `shard reads` line. Posts, moves, drops, messages
    and times stay as they are.
21. While my ad waits in line for room, no ad that came over an hour later is served ahead of it.
22. Crashes and moves never starve a search. On a perfect network, it's answered within a day.

## Other rules that a user would notice
- An ad that's live and matches from a search's start to its end has to be shown. One that's posted,
  changed, sold or expires meanwhile may be shown as it was at any moment of the search.
- A search never gives up, and never gives a partial answer. It waits for a server that's down, and
  starts again if one has forgotten an ad that left over a day ago. A crash makes a server forget
  none. If it has to read them back from its disk, it says so, and answers the next retry.
- `--fresh N` gives each search a cutoff, N days before it began. That stays put however long the
  search takes, and may be before the run began. An ad then matches only if it was submitted or last
  renewed at or after the cutoff. An edit, a move or a wait to be posted doesn't make it newer.
- A server skips the shards that were sealed before the cutoff, and reads the rest, including one
  that was sealed at the cutoff itself.
- Each time that a server answers a search with its ads, even with none, every shard that it has
  counts once in `shard reads`. That includes a repeated request, and an answer that's lost. Giving
  a mark, or saying that it has crashed or forgotten, counts for nothing.
- Retries don't slow down. Offers and searches are retried every minute until they're answered,
  except that an unexpired ad's offer isn't repeated ahead of its turn in line.
- A shard's live share is of all the ads that it ever took, and not of its capacity. The threshold
  is an option, 25% by default.
- A transfer is unfinished for its source from the offer until it hears the answer, and for its
  target from taking the ad until it hears the release. A posting is a transfer too. A shard that an
  offer hasn't reached yet may be dropped, and the offer is then refused.
- A crash loses a server's memory and keeps its disk. Each step is on disk before its messages go
  out. All nodes read one clock.
- An ad's lifetime starts when it's submitted, but it can be found only once a shard has taken it.
  An ad that was offered to a crashed server waits for that server.
- A change waits while its ad is being transferred or its server is down, and counts from when it
  takes effect. So a renewal that's held up past the ad's expiry does nothing.
- An ad's changes take effect in the order given. Each is retried for a whole lifetime of the ad.
  Those of an ad that has waited for room aren't sent until it's posted. So one that was sold while
  it waited is still posted, uses space, and can be found for a minute until the sale takes effect.
- An ad that's renewed while its shard is still open stays where it is.
- The first period has one shard on each server. A later one has at least one shard, and at most
  four times as many as the last. A server that has been silent for three hours gets none.
- With `--disk`, each shard of a later period needs 500 kB for each ad of `--capacity`, outside the
  reserve, by the server's last report and counting the shards just given to it. A period gets no
  more shards than fit. If none fits, it gets one, on the server with most room, the lowest number
  on a tie. A full server fits no shard, even at `--capacity 1`.
- If lack of room leaves no shard of the period taking new ads, and some server could take them, a
  period opens early for `disk`, unless `filled` or `aged` applies. Likewise for moved ads. While no
  server has room, no period opens for `disk`. This goes by the last reports too, so it waits until
  each host has reported on the period, and a silent server's room doesn't count. A server reports
  at once when it becomes full, when its reserve runs out, and when a shard first refuses a new ad.
- Only server 1 opens periods. While it's down the current shards go on filling, and then ads wait.
  Once it's back, it listens for an hour before it ends a period for its age alone. If one fills or
  runs out of room in that hour, only a server that was already silent before the crash is left out.
- A period's traffic is all the ads that its shards took, as of each server's last report that
  arrived. So it can be short by the last hour's ads, or by more after an outage.
- A server's writes are the ads that it took or changed, and a crash doesn't reset their count.
- An hourly sweep expires ads, starts moves and drops shards. An expired ad leaves searches at once.
- A move that a full shard refuses is tried at another in the next sweep. If that fails too, the
  server tries such ads one at a time, longest waiting first, whenever there's a shard that hasn't
  refused it. So they usually get to new room before the new ads that are waiting.
- An ad can't move within its own period, so one that's due waits for the next.
- Simulated ads last from half to one and a half times `--ad-days`, and one in twenty lasts four
  times that. Each takes 50 to 999 kB. A crash lasts up to four hours. The front end doesn't crash.
- `--edits`, `--sales` and `--renewals` are chances in each of an ad's lifetimes. `--repeated` is a
  share of the messages that aren't lost, and `--late` of the copies that arrive.
- The report's `thinned` is when a shard's first survivor set out, and `-` if none did.
- A run stops at the end of its last day, and reports unfinished posts and searches as waiting.
- The audit calls a post or a change ignored after three hours with nothing in its way. A lost or
  late plan or load report, or another server's crash, is in the way only of an ad that's being
  posted or moved. A change's lost or late copy is in the way only if it was for the ad's server.
- The audit fails a run in which a server takes an ad without room, or an unexpired ad is turned
  away. Lack of room excuses a waiting post, but not if posting stands still for three hours while a
  server has room and nothing else is in the way. The excuse lasts from when a server is full until
  none is and no post is waiting, and not past the ad's expiry. Meanwhile any post's lost or late
  message is in the way of them all, since they take turns. A refusal for lack of room isn't.
- A change that hasn't taken effect when the run ends, after any quiet days, has *lapsed* if its ad
  has expired by then, even if it was asked for after that. Otherwise it's *pending*. Neither is a
  breach in itself. One that took effect is in neither line, even if it was never confirmed.
- Only a renewal that took effect extends an ad. An ad that's still waiting to be posted expires one
  lifetime after it was submitted.
- `--servers` is 1 to 1,000. Other counts go up to a million, which keeps dates within the clock's
  range. Ads and searches have no further limit, though a huge number can use up the memory.
- A MB is 1,000 kB. Every ad that a shard took uses space until that shard is dropped. A server
  takes a moved ad only with at least 1 MB free. It takes a new ad only with at least 1 MB free
  outside the reserve, and is *full* otherwise. Without `--disk`, `--reserve` does nothing.
- Any moved ad may use the reserve, renewed or not.
- An ad that doesn't fit goes to another shard, or waits where it is. With `--disk`, a new ad that
  has expired, and has no unanswered offer, is *turned away*: it's never stored, and its changes
  lapse.
- Once a new ad has been refused for lack of room, new ads wait in line, until one comes while none
  is waiting and a shard is open. Each minute, at most the oldest hour's worth are offered. So a day
  of waiting ads takes up to 24 minutes, and an ad may be posted with little of its lifetime left.
- An ad whose offer is still unanswered a minute after its first repeat no longer holds up the line.
  If it's then refused, it has its place back, but offers that are already on their way can't be
  recalled. A server that has answered none of the line's last offers is sent no new ones.
- Ads that wait only for a period to open, as when server 1 is down, form no line and keep no order.
- The line offers no more ads at once than the open shards could take. Each counts for `--capacity`
  ads, or for as many of 500 kB as an empty disk takes outside its reserve, if that's fewer.
- A shard that has refused a new ad for lack of room takes only moved ones from then on, and is
  sealed early if all the ads that it took are gone. One that refuses a moved ad is sealed at once.
- A server's `days full` include any time that it was down. One whose disk has less than 1 MB
  outside the reserve is always full.
