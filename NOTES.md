# Notes

## Open questions about the spec
- **What is "live" for a search that takes time?** We take it that an ad which is live and matches
  from the search's start to its end has to be shown. One that's posted, changed, sold or expires
  meanwhile may be shown as it was at any moment of the search.
- **What should a search do while a server is down?** The spec has no replicas, so it waits. It
  never gives a partial answer.
- **What is the live share a share of, and what is the threshold?** We divide by all the ads that
  the shard ever took, and not by its capacity. The threshold is an option, 25% by default.
- **When is a transfer unfinished?** For its source, from the offer until it hears the answer. For
  its target, from taking the ad until it hears the release. A posting is a transfer too. A shard
  that an offer hasn't reached yet may be dropped, and the offer is then refused.
- **What does a crash lose?** We take it that a server loses its memory and keeps its disk, and
  that each step is on disk before its messages go out. All nodes read one clock.
- **Should the report count changes that never took effect?** It doesn't. With `--lost 90`, about
  700 of the default run's renewals and 1,100 of its sales lapse, and only the smaller totals show
  it. Nor can the audit tell those from ones that were ignored, since any lost plan or load report
  excuses every wait. It could be made to excuse only the ads that are being posted or moved.
- **Should retries slow down when nothing answers?** Posts, moves and searches are retried every
  minute without end, so with `--lost 100` a run's time grows with the square of its days: 20 days
  take 20 seconds, and `--late 100` is slower still. Backing off would make those runs quick, but
  would lengthen the waits on a network that's merely bad.
- **Should a search give up?** It doesn't. It starts again if a server has forgotten an ad that left
  over a day ago, so with `--lost 95` some take more than a week. A longer memory would help.
- **How many servers should be allowed?** The option goes up to a million, but each server keeps the
  whole first plan, which has a shard for each. 10,000 need 4 GB, and many more run out of memory.

## Rules that must always hold
1. A search shows each live ad that matches, once, even while the ad is moving.
2. An ad that I've sold never comes back, however late a message arrives.
3. Moving my ad never loses it, and never undoes an edit or a renewal.
4. A shard is dropped only when it has no live ads and no unfinished transfers.
5. A shard is emptied early only when its live share is below the threshold.
6. Once its ads are gone, a shard's space does come back.
7. What I ask for takes effect, unless something holds it up until my ad ends. Nothing else does.
8. A period is sized from the ads that really came, even if their shards have since been dropped.
9. A crash doesn't make a busy server look idle, or make the others look silent.
10. An ad that's due to move isn't left behind while newer shards have room.

## Other rules that a user would notice
- An ad's lifetime starts when it's submitted, but it can be found only once a shard has taken it.
  An ad that was offered to a crashed server waits for that server.
- A change waits while its ad is being transferred or its server is down, and counts from when it
  takes effect. So a renewal that's held up past the ad's expiry does nothing.
- An ad's changes take effect in the order given. Each is retried for a whole lifetime of the ad.
- An ad that's renewed while its shard is still open stays where it is.
- The first period has one shard on each server. A later one has at least one shard, and at most
  four times as many as the last. A server that has been silent for three hours gets none.
- Only server 1 opens periods. While it's down the current shards go on filling, and then ads wait.
  Once it's back, it listens for an hour before it ends a period for its age alone. If one fills in
  that hour, only a server that was already silent before the crash is left out.
- A period's traffic is all the ads that its shards took, as of each server's last report that
  arrived. So it can be short by the last hour's ads, or by more after an outage.
- A server's writes are the ads that it took or changed, and a crash doesn't reset their count.
- Expiry, moves and drops happen in an hourly sweep, though an expired ad leaves searches at once.
- A move that a full shard refuses is tried at another in the next sweep. An ad can't move within
  its own period, so one that's due waits for the next.
- Simulated ads last from half to one and a half times `--ad-days`, and one in twenty lasts four
  times that. Each takes 50 to 999 kB. A crash lasts up to four hours. The front end doesn't crash.
- `--edits`, `--sales` and `--renewals` are chances in each of an ad's lifetimes. `--repeated` is a
  share of the messages that aren't lost, and `--late` of the copies that arrive.
- The report's `thinned` is when a shard's first survivor set out, and `-` if none did.
- A run stops at the end of its last day, and reports unfinished posts and searches as waiting.
- Options that are counts go up to a million, which keeps dates within the clock's range.
