# Notes

## Open questions about the spec
None.

## Rules that must always hold
1. A search shows each live ad that matches, once, even while the ad is moving. It never shows an ad
   that's older than its cutoff.
2. Crashes and moves never starve a search. On a perfect network, it's answered within a day.
3. An ad that I've sold never comes back, and one that was turned away never appears, however late a
   message arrives and however full the disks are.
4. Every ad that I submitted is exactly one of posted, waiting and turned away. Neither a move nor a
   full disk ever loses or doubles it, or undoes an edit or a renewal.
5. What I ask for takes effect, unless something holds it up until my ad ends. Nothing else does.
   Full disks never hold up a search, or a change to a posted ad that isn't in transfer.
6. Every edit, renewal and sale that I asked for is counted exactly once: as taken effect, as lapsed
   or as pending.
7. While my ad waits in line for room, no ad that came over an hour later is served ahead of it,
   unless my ad's offer has gone unanswered. An offer that went out meanwhile can't be recalled.
8. A shard is dropped only when it has no live ads and no unfinished transfers. Once its ads are
   gone, its space does come back.
9. A shard is emptied early only when its live share is below the threshold, which full disks never
   lower or raise.
10. Posting and moving resume once there's room, and an ad that's due to move isn't left behind
    while newer shards have room.
11. No server ever stores more than its disk, and new ads never use the reserve.
12. A period is sized from the ads that really came, even if their shards have since been dropped.
13. A crash doesn't make a busy server look idle, or make the others look silent.
14. The audit fails a run in which my change was ignored with nothing in its way, even while other
    messages are being lost. It passes a correct run on any network.
15. Runs that differ only in `--disk` can be compared: one with disks goes exactly as one without,
    until a server is full, a plan is altered or an ad is turned away.
16. So can runs that differ only in `--fresh`, which changes just the ads shown and the
    `shard reads` line, and no post, move, drop, message or time.

## Other rules that a user would notice
These are the ones that neither SPEC.md nor README.md gives.

### Searches
- A search never gives up or gives a partial answer, so it waits for a server that's down. A server
  that has to read departed ads back from its disk after a crash says so, and answers the next
  retry.
- An ad that was submitted or renewed at the cutoff itself matches, and a shard that was sealed then
  is read. A cutoff may be before the run began.
- An answer counts in `shard reads` even if it has no ads, is a repeat or is lost. Giving a mark, or
  saying that the server has crashed or forgotten, counts for nothing.

### Ads and changes
- An ad's lifetime starts when it's submitted, but it can be found only once a shard has taken it.
  It leaves searches as soon as it expires.
- A change waits while its ad is being transferred or its server is down. Only a renewal that took
  effect extends an ad, so one that's held up past the ad's expiry does nothing.
- Each change is retried for a whole lifetime of its ad. Those of an ad that has waited for room are
  first sent at the retry after it's posted, and those of one that's turned away lapse.
- A change counts as lapsed even if it was asked for after its ad expired. One that took effect is
  neither lapsed nor pending, even if it was never confirmed. Neither of those is a breach in
  itself.

### Transfers and moves
- Offers and searches are retried every minute until they're answered, so an ad that was offered to
  a crashed server waits for that server.
- A posting is a transfer too. A transfer is unfinished for its source from the offer until it hears
  the answer, and for its target from taking the ad until it hears the release. A shard that an
  offer hasn't reached yet may be dropped, and the offer is then refused.
- A shard's live share is of all the ads that it ever took, and not of its capacity.
- An ad can't move within its own period, so one that's due waits for the next.
- The hourly sweep also expires ads and drops shards. A move that a full shard refuses is tried at
  another in the next sweep.
- A server tries the ads that two sweeps have failed to move one at a time, longest waiting first.
  So they usually get to new room before the new ads that are waiting.

### Periods
- The first period has one shard on each server, and a later one has at least one shard. A server
  that has been silent for three hours gets none.
- A period's traffic is all the ads that its shards took, as of each server's last report that
  arrived. So it can be short by the last hour's ads, or by more after an outage.
- A server's writes are the ads that it took or changed.
- Only server 1 opens periods. While it's down the current shards go on filling, and then ads wait.
  Once it's back, it listens for an hour before it ends a period for its age alone. If one fills or
  runs out of room in that hour, only a server that was already silent before the crash is left out.
- Whether a shard fits on a server goes by its last report, and counts the shards just given to it.
  If none fits anywhere, the period gets one, on the server with most room, the lowest number on a
  tie.
- A period opens for `disk` when lack of room stops either new ads or moved ones, unless `filled` or
  `aged` applies. This goes by the last reports too, so it waits until each host has reported on the
  period, and a silent server's room doesn't count.
- A server reports at once when it becomes full, when its reserve runs out, and when a shard first
  refuses a new ad.

### Disks and the line
- A MB is 1,000 kB, and a moved ad needs 1 MB free. Without `--disk`, `--reserve` does nothing.
- Every ad that a shard took uses space until that shard is dropped, even after it has moved out.
- An ad that doesn't fit goes to another shard, or waits where it is.
- A shard that has refused a new ad for lack of room takes only moved ones from then on, and is
  sealed early if all the ads that it took are gone. One that refuses a moved ad is sealed at once.
- The line starts when a new ad is refused for lack of room, and ends when one comes while none is
  waiting and a shard is open.
- Each minute, at most the oldest hour's worth of the line is offered, and an unexpired ad's offer
  isn't repeated ahead of its turn. So a day of waiting ads takes up to 24 minutes, and an ad may be
  posted with little of its lifetime left.
- The line offers no more ads at once than the open shards could take. Each counts for `--capacity`
  ads, or for as many of 500 kB as an empty disk takes outside its reserve, if that's fewer.
- An offer stops holding up the line if it's still unanswered a minute after its first repeat. If
  it's then refused, its ad has its place back. A server that has answered none of the line's last
  offers is sent no new ones.
- In the audit, lack of room is an excuse from when a server is full until none is and no post is
  waiting. Meanwhile any post's lost or late message is in the way of them all, since they take
  turns. A refusal for lack of room isn't.

### The simulation and its report
- A crash loses a server's memory, and lasts up to four hours. Each step is on disk before its
  messages go out. All nodes read one clock.
- Ads last from half to one and a half times `--ad-days`, and one in twenty lasts four times that.
  Each takes 50 to 999 kB.
- `--edits`, `--sales` and `--renewals` are chances in each of an ad's lifetimes. `--repeated` is a
  share of the messages that aren't lost, and `--late` of the copies that arrive.
- `--servers` is 1 to 1,000. Other counts go up to a million, which keeps dates within the clock's
  range.
- A run stops at the end of its last day, after any quiet ones, and reports unfinished posts and
  searches as waiting.
- The report's `thinned` is when a shard's first survivor set out, and `-` if none did.
- A server's `days full` include any time that it was down. One whose disk has less than 1 MB
  outside the reserve is always full.
