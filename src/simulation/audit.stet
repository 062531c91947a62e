// Checks a run against the spec, using one plain list of the live ads. It's written from the spec's
// words and calls none of the nodes' rules, so that it doesn't share their mistakes. It learns what
// sellers asked for from the cluster, and holds the servers' events to that.
import /src/nodes/ads { Action, Ad, AdId, Change, Query }
import /src/nodes/disk { Disk }
import /src/nodes/ids { NodeId, ShardId, inbox }
import /src/nodes/messages { Event, SearchId }
import /src/nodes/shard { MoveReason }
import ./cluster { Happening }
import ./shortage { Excuse, Shortage, no_excuse }
import ./turns { Turns }

// With nothing in its way, a seller's request needs at most an hourly report or plan, and then an
// hourly retry.
const patience = 3h

pub table Breach  | message: Str {
  search_missed   | "a search missed it"
  search_repeated | "a search showed it twice"
  search_wrong    | "a search showed it though it was sold, expired, out of date or no match"
  posted_twice    | "it was posted twice"
  stray_post      | "it was posted unasked, or not as its seller wrote it"
  ignored         | "its seller's post or change didn't take effect, with nothing in the way"
  turned_away     | "it was turned away, but wasn't an expired ad that was waiting to be posted"
  jumped_line     | "it was offered while an ad that came over an hour earlier waited for room"
  stored_late     | "it was stored in a shard that had been sealed or dropped"
  no_room         | "it was stored on a server that had no room for it"
  stale_move      | "a move brought back a sold or out-of-date copy"
  stray_change    | "a change took effect unasked, twice, out of order or after the ad had ended"
  dropped_live    | "its shard was dropped while it was live"
  dropped_moving  | "a shard was dropped during its transfer"
  emptied_early   | "it was moved out of a shard that was open or wasn't below the threshold"
  not_renewed     | "it was moved as a renewal, but hadn't been renewed since the seal"
}

pub data Violation { at: Moment, ad: AdId, breach: Breach }

data ShardRecord {
  taken: Int = 0,
  residents: Set<AdId> = Set(),  // taken, and not moved on
  renewed: Set<AdId> = Set(),    // since the seal
  moving: Set<AdId> = Set(),     // taken and not yet released, or offered and not yet answered
  is_sealed: Bool = false,
  is_thin: Bool = false,
}

data SearchRecord {
  query: Query,
  required: Set<AdId>,  // those that have matched ever since it started
  allowed: Set<Ad>,     // every version that has matched since then
}

// What a seller has asked for and not yet got.
data Errand {
  waiting_since: Moment,  // its latest progress or setback
  post: Ad? = none,
  changes: List<Action> = [],
  is_flagged: Bool = false,
}

// What's followed only if the servers have disks.
data Disks { shortage: Shortage, turns: Turns = Turns() }

pub type Audit {
  threshold: Int,
  disks: Disks?,
  listings: Map<AdId, Ad> = Map(),    // the unsold ads, less some that have expired
  homes: Map<AdId, ShardId> = Map(),  // the shard that last took each ad
  shards: Map<ShardId, ShardRecord> = Map(),
  searches: Map<SearchId, SearchRecord> = Map(),
  errands: Map<AdId, Errand> = Map(),
  down_until: Map<NodeId, Moment> = Map(),
  calm_since: Moment = Moment.epoch(),  // since when no server, plan or report has been held up
  pub readonly violations: List<Violation> = [],
}

pub fn Audit.new(threshold: Int, disk: Disk? = none) -> Audit {
  Audit { threshold, disks: disk.map(each => Disks { shortage: Shortage(each) }) }
}

pub fn Audit.observe(edit self, happening: Happening, now: Moment) {
  match happening {
    :told(event) => @check_event(event, now)
    :asked(:post(ad)) => @errands.get_or_insert(ad.id, Errand { waiting_since: now }).post = ad
    :asked(:change(ad, _, action)) =>
      @errands.get_or_insert(ad, Errand { waiting_since: now }).changes.push(action)
    :asked(:search(_)) | :offered(_, _) | :refusal_heard(_, _, _) => {}
    :held_up(ad) => @restart_wait(ad, now)
    :change_held_up(ad, server) => if @homes.get(ad)?.host == server { @restart_wait(ad, now) }
    :planning_held_up => {
      // This excuses only the ads in transit, and none of those is overdue soon after the last.
      if now >= @calm_since + patience { @check_waits(@room_excuse(), now) }
      @calm_since = max(@calm_since, now)
    }
    :outage(server, until) => {
      @check_waits(@room_excuse(), now)
      @down_until[server] = until
      @calm_since = max(@calm_since, until)
    }
  }

  @watch_disks(happening, now)
}

fn Audit.watch_disks(edit self, happening: Happening, now: Moment) {
  edit disks = @disks else return
  jumper = disks.turns.observe(happening, now)
  before = disks.shortage.excuse
  disks.shortage.observe(happening, now)
  after = disks.shortage.excuse

  if jumper is some(ad) { @flag(:jumped_line, ad, now) }

  // A new excuse doesn't cover a standstill that was already too long.
  if after.end(now) >= before.end(now) + patience { @check_waits(before, now) }
}

fn Audit.room_excuse(self) -> Excuse {
  if @disks is some(disks) { disks.shortage.excuse } else { no_excuse }
}

fn Audit.check_event(edit self, event: Event, now: Moment) {
  match event {
    :shard_opened(shard) => @shards[shard] = ShardRecord {}
    :shard_sealed(shard) => @shards[shard].is_sealed = true
    :stored(shard, source, ad) => @check_stored(shard, source, ad, now)
    :arrived(shard, ad) | :move_refused(shard, ad) => {
      @restart_wait(ad, now)
      @shards[shard].moving.swap_remove(ad)
    }
    :turned_away(ad) => @check_turned_away(ad, now)
    :changed(change) => @check_change(change, now)
    :move_started(shard, ad, reason) => @check_move(shard, ad, reason, now)
    :move_finished(shard, ad, _) => @finish_move(shard, ad)
    :shard_dropped(shard, _) => @check_drop(shard, now)
    :search_started(search, query) => {
      matching = @listings.filter((_, ad) => should_show(query, ad, now))
      @searches[search] = SearchRecord {
        query,
        required: Set.of(matching.keys()),
        allowed: Set.of(matching.values()),
      }
    }
    :search_finished(search, ads) => @check_search(search, ads, now)
    :period_opened(_) | :shards_read(_, _, _, _) => {}
  }
}

// Forgets the expired ads, and returns the rest.
pub fn Audit.take_stock(edit self, now: Moment) -> List<Ad> {
  @check_waits(@room_excuse(), now)
  @listings.retain((_, ad) => is_current(ad, now))
  @errands.retain((id, errand) => errand.post is not none or @listings.has(id))
  @listings.values()
}

fn is_current(ad: Ad, now: Moment) -> Bool { now - ad.listed_at < ad.lifetime }

fn should_show(query: Query, ad: Ad, now: Moment) -> Bool {
  if query.cutoff is some(cutoff) and cutoff > ad.listed_at { return false }
  is_current(ad, now) and query.category == ad.category and query.max_price >= ad.price
}

fn Audit.is_live(self, id: AdId, now: Moment) -> Bool {
  @listings.get(id) is some(ad) and is_current(ad, now)
}

fn Audit.flag(edit self, breach: Breach, ad: AdId, now: Moment) {
  @violations.push(Violation { at: now, ad, breach })
}

fn Audit.check_waits(edit self, room_excuse: Excuse, now: Moment) {
  for id in @errands.keys() { @check_wait(id, room_excuse, now) }
}

// An ad that's being posted or moved may need any server, plan or load report. One that's at rest
// needs only its own server.
fn Audit.clear_since(self, id: AdId) -> Moment {
  home = @homes.get(id) else return @calm_since
  if @shards[home].moving.has(id) { return @calm_since }
  @down_until.get(home.host) else Moment.epoch()
}

// A change may lapse when its ad ends, but only if something held it up until then.
fn Audit.check_wait(edit self, id: AdId, room_excuse: Excuse, now: Moment) {
  errand = @errands[id]
  if errand.is_flagged or now < errand.waiting_since + patience { return }
  var since = max(errand.waiting_since, @clear_since(id))
  if errand.post is some(ad) { since = max(since, room_excuse.end_for(ad, now)) }
  due = since + patience
  if now < due { return }
  if errand.post is not none or @is_live(id, due) {
    @errands[id].is_flagged = true
    @flag(:ignored, id, due)
  }
}

fn Audit.restart_wait(edit self, id: AdId, now: Moment) {
  if not @errands.has(id) { return }
  @check_wait(id, @room_excuse(), now)
  @errands[id].waiting_since = now
}

// These two cross off the seller's next request, or return false if this isn't it.
fn Audit.cross_off_post(edit self, ad: Ad) -> Bool {
  edit errand = @errands.get(ad.id) else return false
  post = errand.post.take()
  if errand.changes.is_empty() { @errands.swap_remove(ad.id) }
  post == ad
}

fn Audit.cross_off_change(edit self, change: Change) -> Bool {
  edit errand = @errands.get(change.ad) else return false
  if errand.changes.first() != change.action { return false }
  errand.changes.remove(0)
  if errand.changes.is_empty() { @errands.swap_remove(change.ad) }
  true
}

fn Audit.check_stored(edit self, shard: ShardId, source: ShardId, ad: Ad, now: Moment) {
  if source == inbox {
    @restart_wait(ad.id, now)
    was_asked = @cross_off_post(ad)
    if @homes.has(ad.id) {
      @flag(:posted_twice, ad.id, now)
    } else if not was_asked {
      @flag(:stray_post, ad.id, now)
    }

    @listings[ad.id] = ad
    @update_searches(ad.id, now)
  } else if not @shards[source].moving.has(ad.id)
      or (is_current(ad, now) and @listings.get(ad.id) != ad) {
    @flag(:stale_move, ad.id, now)
  }

  if @disks is some(disks) and not disks.shortage.has_room(shard.host, is_new: source == inbox) {
    @flag(:no_room, ad.id, now)
  }

  if @shards[shard].is_sealed { @flag(:stored_late, ad.id, now) }
  @homes[ad.id] = shard
  edit record = @shards[shard]
  record.taken += 1
  record.residents.add(ad.id)
  record.moving.add(ad.id)
}

// Its changes lapse with it, and if it's ever stored, that's a stray post.
fn Audit.check_turned_away(edit self, id: AdId, now: Moment) {
  @restart_wait(id, now)
  post = @errands.swap_remove(id)?.post
  if @disks is none or post is none or (post is some(ad) and is_current(ad, now)) {
    @flag(:turned_away, id, now)
  }
}

fn Audit.check_change(edit self, change: Change, now: Moment) {
  id = change.ad
  @restart_wait(id, now)
  was_asked = @cross_off_change(change)
  if not was_asked or not @is_live(id, now) or @listings[id].revision >= change.revision {
    @flag(:stray_change, id, now)
    return
  }

  @listings[id].revision = change.revision
  match change.action {
    :reprice(price) => @listings[id].price = price
    :sell => @listings.swap_remove(id)
    :renew => {
      @listings[id].listed_at = now
      edit home = @shards[@homes[id]]
      if home.is_sealed { home.renewed.add(id) }
    }
  }

  @update_searches(id, now)
}

// Tells the searches in progress that an ad has been posted or changed.
fn Audit.update_searches(edit self, id: AdId, now: Moment) {
  for _, edit search in @searches {
    if @listings.get(id) is some(ad) and should_show(search.query, ad, now) {
      search.allowed.add(ad)
    } else {
      search.required.swap_remove(id)
    }
  }
}

fn Audit.check_move(edit self, shard: ShardId, ad: AdId, reason: MoveReason, now: Moment) {
  @restart_wait(ad, now)
  @shards[shard].moving.add(ad)
  match reason {
    :renewed => if not @shards[shard].renewed.has(ad) { @flag(:not_renewed, ad, now) }
    :survivor => {
      // A sealed shard gains no live ads, so it needn't be counted again once it's thin.
      if not @shards[shard].is_thin { @shards[shard].is_thin = @has_thinned(shard, now) }
      if not @shards[shard].is_thin { @flag(:emptied_early, ad, now) }
    }
  }
}

fn Audit.has_thinned(self, shard: ShardId, now: Moment) -> Bool {
  record = @shards[shard]
  record.is_sealed
    and 100 * record.residents.count(id => @is_live(id, now)) < @threshold * record.taken
}

fn Audit.finish_move(edit self, source: ShardId, ad: AdId) {
  @shards[source].residents.swap_remove(ad)
  @shards[source].moving.swap_remove(ad)
}

fn Audit.check_drop(edit self, shard: ShardId, now: Moment) {
  record = replace(edit @shards[shard], ShardRecord { is_sealed: true })
  for ad in record.moving { @flag(:dropped_moving, ad, now) }
  for ad in record.residents {
    if @is_live(ad, now) { @flag(:dropped_live, ad, now) }
  }
}

fn Audit.check_search(edit self, search: SearchId, ads: [Ad], now: Moment) {
  record = @searches.swap_remove(search) else panic("a search finishes once, after it starts")
  var shown = Set<AdId>()
  for ad in ads {
    if not shown.add(ad.id) { @flag(:search_repeated, ad.id, now) }
    if not record.allowed.has(ad) { @flag(:search_wrong, ad.id, now) }
  }

  for id in record.required {
    if @is_live(id, now) and not shown.has(id) { @flag(:search_missed, id, now) }
  }
}
