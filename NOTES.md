# Notes

## Open questions about the spec
- **What is "live" for a search that takes time?** We take it that an ad which is live and matches
  from the search's start to its end has to be shown. One that's posted, changed, sold or expires
  meanwhile may be shown as it was at any moment of the search.
- **What should a search do while a server is down?** The spec has no replicas, so it waits. It
  never gives a partial answer.
- **What is the live share a share of, and what is the threshold?** We divide by all the ads that
  the shard ever took, and not by its capacity. The threshold is an option, 25% by default.
- **What does a crash lose?** We take it that a server loses its memory and keeps its disk, and
  that each step is on disk before its messages go out. All nodes read one clock.

## Rules that must always hold
1. A search shows each live ad that matches, once, even while the ad is moving.
2. An ad that I've sold never comes back, however late a message arrives.
3. Moving my ad never loses it, and never undoes an edit or a renewal.
4. A shard is dropped only when it has no live ads and no unfinished transfers.
5. A shard is emptied early only when its live share is below the threshold.
6. Once its ads are gone, a shard's space does come back.
