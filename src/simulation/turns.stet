// The audit's own list of the ads that are waiting to be posted, and of whose turn it is. Like the
// rest of the audit, it calls none of the nodes' rules.
import sorted { SortedSet }
import /src/nodes/ads { Ad, AdId }
import /src/nodes/ids { ShardId }
import ./cluster { Happening }
import ./network { max_normal_delay }

data Offer { shard: ShardId, first_sent_at: Moment }
data Waiter { ad: Ad, offer: Offer? = none }

pub type Turns {
  // From a refusal for lack of room, until an ad finds nobody waiting and is offered at once.
  has_line: Bool = false,
  waiting: Map<AdId, Waiter> = Map(),
  ahead: SortedSet<(Moment, AdId)> = SortedSet(),  // at least those that hold up later ads
}

pub fn Turns.new() -> Turns { Turns {} }

// Returns the ad that has just jumped the line, if one has.
pub fn Turns.observe(edit self, happening: Happening, now: Moment) -> AdId? {
  match happening {
    :asked(:post(ad)) => @wait(ad)
    :told(:stored(_, _, ad)) => @waiting.swap_remove(ad.id)
    :told(:turned_away(id)) => @waiting.swap_remove(id)
    :refusal_heard(id, shard, lacks_room) => {
      waiter = try @waiting.get(id)
      if waiter.offer?.shard != shard { return none }
      if lacks_room { @has_line = true }
      @wait(waiter.ad)
    }
    :offered(id, shard) => if @is_out_of_turn(id, shard, now) { return id }
    else => {}
  }

  none
}

fn Turns.wait(edit self, ad: Ad) {
  @waiting[ad.id] = Waiter { ad }
  _ = @ahead.add((ad.listed_at, ad.id))
}

// An expired ad has no turn. Its offer is repeated only to learn whether a shard took it.
fn Turns.is_out_of_turn(edit self, id: AdId, shard: ShardId, now: Moment) -> Bool {
  edit waiter = @waiting.get(id) else return false
  if waiter.offer is none { waiter.offer = Offer { shard, first_sent_at: now } }
  ad = waiter.ad
  if @waiting.size == 1 and now == ad.listed_at { @has_line = false }

  while @ahead.first() is some((_, first)) and not @holds_up_others(first, now) {
    _ = @ahead.pop_first()
  }

  @has_line
    and now - ad.listed_at < ad.lifetime
    and @ahead.first() is some((came_at, _))
    and ad.listed_at - came_at > 1h
}

// An offer counts as unanswered once a good network would have brought its answer.
fn Turns.holds_up_others(self, id: AdId, now: Moment) -> Bool {
  waiter = @waiting.get(id) else return false
  if now - waiter.ad.listed_at >= waiter.ad.lifetime { return false }
  offer = waiter.offer else return true
  now - offer.first_sent_at <= max_normal_delay * 2
}
