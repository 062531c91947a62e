// Adds a run's events up into what the report needs.
import /src/nodes/ads { Ad, Query }
import /src/nodes/disk { Disk, has_room }
import /src/nodes/ids { NodeId, ShardId, inbox }
import /src/nodes/messages { Event, SearchId }
import /src/nodes/planner { Opening }

pub data ShardLife {
  opened_at: Moment,
  sealed_at: Moment? = none,
  thinned_at: Moment? = none,  // when its first survivor set out
  dropped_at: Moment? = none,
  taken: Int = 0,
  renewed: Int = 0,  // These two count the ads that have moved out.
  gathered: Int = 0,
  reclaimed_kilobytes: Int? = none,
}

pub fn ShardLife.lifetime(self) -> Duration? { @dropped_at.map(end => end - @opened_at) }

// Space is in kilobytes. `peak_at` is when the peak was first reached.
pub data ServerLife {
  shards: Int = 0,
  taken: Int = 0,
  stored: Int = 0,
  peak: Int = 0,
  peak_at: Moment,
  resized_at: Moment,
  was_full_for: Duration = 0s,  // up to `resized_at`
}

pub fn ServerLife.time_full(self, disk: Disk?, now: Moment) -> Duration {
  if has_room(disk, :new, @stored) { @was_full_for } else { @was_full_for + (now - @resized_at) }
}

fn ServerLife.add_space(edit self, kilobytes: Int, disk: Disk?, now: Moment) {
  @was_full_for = @time_full(disk, now)
  @resized_at = now
  @stored += kilobytes
  if @stored > @peak {
    @peak = @stored
    @peak_at = now
  }
}

pub data Answer { took: Duration, shown: Int }
pub data SearchLog { started_at: Moment, query: Query, answer: Answer? = none }

// Space is in kilobytes. `written` and `reclaimed` are totals since the start.
pub data Space { live_ads: Int = 0, live: Int = 0, written: Int = 0, reclaimed: Int = 0 }

pub data History {
  disk: Disk?,
  has_cutoffs: Bool,
  periods: List<(Moment, Opening)> = [],
  shards: Map<ShardId, ShardLife> = Map(),
  servers: Map<NodeId, ServerLife> = Map(),
  searches: Map<SearchId, SearchLog> = Map(),
  space: Space = Space {},
  days: List<Space> = [],  // as each one ended
  posting_waits: List<Duration> = [],
  turned_away: Int = 0,
  edits: Int = 0,
  renewals: Int = 0,
  sales: Int = 0,
  shards_read: Int = 0,  // These two count only for searches that have a cutoff.
  shards_skipped: Int = 0,
}

pub fn History.observe(edit self, event: Event, now: Moment) {
  match event {
    :period_opened(opening) => @periods.push((now, opening))
    :shard_opened(shard) => {
      @shards[shard] = ShardLife { opened_at: now }
      @servers.get_or_insert(shard.host, ServerLife { peak_at: now, resized_at: now }).shards += 1
    }
    :shard_sealed(shard) => @shards[shard].sealed_at = now
    :shard_dropped(shard, kilobytes) => {
      @shards[shard].dropped_at = now
      @shards[shard].reclaimed_kilobytes = kilobytes
      @space.reclaimed += kilobytes
      @servers[shard.host].add_space(-kilobytes, @disk, now)
    }
    :stored(shard, source, ad) => {
      @shards[shard].taken += 1
      @space.written += ad.kilobytes
      @servers[shard.host].taken += 1
      @servers[shard.host].add_space(ad.kilobytes, @disk, now)
      if source == inbox { @posting_waits.push(now - ad.listed_at) }
    }
    :turned_away(_) => @turned_away += 1
    :changed(change) => match change.action {
      :reprice(_) => @edits += 1
      :renew => @renewals += 1
      :sell => @sales += 1
    }
    :arrived(_, _) | :move_refused(_, _) | :move_started(_, _, :renewed) => {}
    :move_started(shard, _, :survivor) =>
      @shards[shard].thinned_at = @shards[shard].thinned_at else now
    :move_finished(shard, _, :renewed) => @shards[shard].renewed += 1
    :move_finished(shard, _, :survivor) => @shards[shard].gathered += 1
    :search_started(search, query) => @searches[search] = SearchLog { started_at: now, query }
    :shards_read(_, _, read, skipped) => {
      @shards_read += read
      @shards_skipped += skipped
    }
    :search_finished(search, ads) => {
      edit log = @searches[search]
      log.answer = Answer { took: now - log.started_at, shown: ads.size }
    }
  }
}

pub fn History.end_day(edit self, live_ads: [Ad]) {
  @space.live_ads = live_ads.size
  @space.live = live_ads.sum(ad => Int(ad.kilobytes))
  @days.push(@space)
}
