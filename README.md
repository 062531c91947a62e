# Classified Ads by Age

Simulated servers keep ads in shards by posting period, so that old shards can be dropped whole.
The command runs them through edits, sales, renewals, crashes and lost, repeated or late messages,
and reports the searches, each shard's lifetime and the space reclaimed.

    stet build
    tmp/main                                    # 90 days and 60,000 ads, in about 2 seconds
    tmp/main --threshold 0                      # gather no survivors, and no shard is dropped
    tmp/main --quiet-days 100                   # go on until all the space is back
    tmp/main --lost 60 --late 50 --crashes 100  # a very bad network
    tmp/main --days 7 --list-searches           # a line for each search
    tmp/main --help

The same options always give the same report. It exits with 1 if the audit finds a broken rule,
2 for a bad option and 3 if output was lost. A million ads take about a minute.

## How it works
- **Opening.** A period ends when its shards are 80% full or `--period` days old. The next gets
  enough shards for the traffic just seen, on the servers with the fewest writes in the last day.
- **Moving.** A shard is *sealed* when it's full or its period ends. An ad that's *renewed* after
  that moves to the newest period. Once the live share is below the threshold the shard has
  *thinned*, and its survivors are *gathered* there too. The report's columns use these words, and
  its `ads/day` counts moved ads as well as new ones.
- **Transfers** take an offer, an acceptance and a release, and the ad can't change in between.
  No record of a sale has to outlive its shard. See [handoff.stet](src/nodes/handoff.stet).
- **Searches** take a mark from every server and then read them all, including the ads that left
  since the mark. See [search.stet](src/nodes/search.stet).

src/nodes/ has the rules for the servers and the front end, which do no I/O. src/simulation/ has the
network, the sellers and buyers, and the audit. [NOTES.md](NOTES.md) has what the spec left open.

## What's proved
- Under the transfer rules, with any number of shards and any lost, repeated or late messages, a
  sold ad never comes back. An ad that hasn't been sold or expired is always held somewhere, can be
  changed in at most one shard, and has no out-of-date copy in any.
  [custody.stet](src/nodes/custody.stet) proves this of the rules that the nodes run, and a server's
  store is proved to change ads only by them. Passing messages to and from them is only tested.
- A store drops a shard only when it has no live ads or unfinished transfers, and never reopens one.
- An ad starts to leave a shard only if it was renewed after the seal, or the live share is below
  the threshold.
- A search's results never have the same ad twice.
- For the traffic that's expected, a period gets the fewest shards that will do, within the limit on
  growth. Estimating that traffic and choosing hosts are only tested. Whole runs, with crashes and
  lost reports, compare each period's estimate and size with the ads that really came.

## What's only tested or checked
- That a search misses no live ad, and shows no sold, expired or outdated one, isn't proved. An audit
  checks every search, move and drop of every run against its own plain list of ads, and the tests
  run it on small clusters with very bad networks.
- The audit also knows what each seller asked for. Nothing else may take effect, and a request may
  wait for three hours only if a crash, a move, a refusal or a lost or late message was in its way.
- That searches finish, that all the space comes back, and the report's figures
  are only tested.
