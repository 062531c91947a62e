usage: classifieds [options]
Simulates servers that keep classified ads in shards by posting period.
  --seed N         the same seed repeats a run (1 by default)
  --days N         days on which sellers are active (1 to 1000000) (90 by default)
  --quiet-days N   further days with no sellers (0 to 1000000) (0 by default)
  --servers N      servers that host shards (1 to 1000) (5 by default)
  --capacity N     ads that a shard can take (1 to 1000000) (2000 by default)
  --disk N         MB on each server, with no limit by default (1 to 1000000)
  --reserve N      % of each disk that's kept for moves (0 to 100) (10 by default)
  --period N       days that a set of shards should last (1 to 1000000) (7 by default)
  --threshold N    empty a shard when under N% of its ads are live (0 to 100) (25 by default)
  --ads N          new ads a day (0 to 1000000) (400 by default)
  --surge N        N times the ads in the middle third of the days (1 to 1000000) (3 by default)
  --ad-days N      an ordinary ad's average lifetime (1 to 1000000) (21 by default)
  --edits N        % of ads that are edited (0 to 100) (30 by default)
  --sales N        % of ads that are sold (0 to 100) (40 by default)
  --renewals N     % of unsold ads that are renewed (0 to 100) (20 by default)
  --searches N     searches a day (0 to 1000000) (24 by default)
  --fresh N        search only the ads submitted or renewed in the last N days (1 to 1000000)
  --crashes N      % of servers that crash each day (0 to 100) (3 by default)
  --lost N         % of messages that are lost (0 to 100) (2 by default)
  --repeated N     % of messages that arrive twice (0 to 100) (2 by default)
  --late N         % of messages that are late (0 to 100) (2 by default)
  --late-hours N   the longest that a message takes (1 to 1000000) (72 by default)
  --list-searches  print a line for each search
  --list-servers   print a line for each server
  -h, --help
