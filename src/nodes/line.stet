// Whose turn it is to be offered to a shard, among the new ads in the front end's inbox.
//
// - Usually there's no line, and each ad is called as it comes.
// - A line starts when an ad is refused for lack of room. From then on an ad waits if it's new or
//   has been refused, for any reason.
// - Each retry calls the ads that came within an hour of the line's head, oldest first.
// - An ad whose offer goes unanswered holds up the others for one repeat, and no longer.
// - The line ends when an ad comes while no other is in the inbox and a shard is open.
import ./ads { Ad, AdId }
import ./handoff { Slot }
import ./ids { NodeId }
import ./plan { Router }
import ./waitlist { Waitlist }

// Offers that go out together may arrive in any order, so their ads came within this of each other.
const max_lead = 1h

pub type Posts = Map<AdId, Slot>
pub type Turn = at_once | later

// Each ad in the inbox is either called or on the waitlist. Only the called ones are offered.
pub type Line {
  ads_per_shard: Int,
  is_on: Bool = false,
  called: Set<AdId> = Set(),
  waitlist: Waitlist = Waitlist(),
  just_called: List<AdId> = [],  // those that left the waitlist at the last retry
  // These servers have yet to answer any of the line's last offers, so they get no new ones.
  pub readonly silent: Set<NodeId> = Set(),
}

pub fn Line.new(ads_per_shard: Int) -> Line { Line { ads_per_shard } }

pub fn Line.join(edit self, ad: Ad, router: Router) -> Turn {
  // With no open shard the ad would have to wait, so the line goes on even if it's empty.
  if @called.is_empty() and @waitlist.is_empty() and router.open_count() > 0 { @is_on = false }
  if @is_on {
    @waitlist.add(ad)
    return :later
  }

  @called.add(ad.id)
  :at_once
}

// Returns the ads that now have to wait. When a line starts, that's all that have no offer out.
pub fn Line.note_refusal(edit self, ad: Ad, lacks_room: Bool, posts: Posts) -> List<Ad> {
  var sent_back = List<Ad>()
  if @is_on {
    sent_back.push(ad)
  } else if lacks_room {
    @is_on = true
    sent_back = @called.filter_map(id => if posts[id] is :live(idle) { idle } else { none })
  }

  for waiting in sent_back {
    @called.swap_remove(waiting.id)
    @waitlist.add(waiting)
  }

  sent_back
}

// The ad was called, and has been posted or turned away.
pub fn Line.leave(edit self, ad: AdId) { @called.swap_remove(ad) }

// An expired ad has no turn to wait for. Returns all the ads that are now called.
pub fn Line.call_expired(edit self, now: Moment) -> List<AdId> {
  while @waitlist.pop_expired(now) is some(ad) { @called.add(ad) }
  @called.keys()
}

// Returns the ads whose offers go out at this retry, again or for the first time.
pub fn Line.next_turns(edit self, posts: Posts, router: Router, now: Moment) -> List<AdId> {
  last_called = replace(edit @just_called, [])
  came_at = @head_came_at(last_called, posts) else return @called.keys()
  latest = came_at + max_lead
  repeats = @repeats(latest, posts, now)

  // Offering more ads at once than the open shards could take would only bring more refusals.
  if router.has_target(except: @silent) {
    @call_oldest(@ads_per_shard * router.open_count() - repeats.size, latest)
  }

  repeats + @just_called
}

// Returns none if no ad is on the waitlist. An offer can overtake its plan even on a perfect
// network, so its ad stays at the head until the offer has been repeated once.
fn Line.head_came_at(self, last_called: [AdId], posts: Posts) -> Moment? {
  oldest = try @waitlist.oldest()?.listed_at
  unanswered = last_called.filter_map(id => posts.get(id)?.ad()?.listed_at)
  min(oldest, unanswered.min() else oldest)
}

// An unanswered offer isn't repeated for an ad that came after `latest`, unless that ad has expired
// and needs an answer to be turned away.
fn Line.repeats(self, latest: Moment, posts: Posts, now: Moment) -> List<AdId> {
  @called.keys()
    .filter(id => posts[id].ad() is some(ad) and (ad.listed_at <= latest or ad.is_expired(now)))
}

fn Line.call_oldest(edit self, places: Int, latest: Moment) {
  while @just_called.size < places and @waitlist.pop_oldest(latest) is some(ad) {
    @called.add(ad)
    @just_called.push(ad)
  }
}

// The offers of a retry have gone out, and each of their servers is silent until it's heard from.
pub fn Line.note_offers(edit self, ads: [AdId], posts: Posts) {
  if @is_on {
    @silent = Set.of(ads.filter_map(ad => posts[ad].reminder()?.0.host))
  }
}

pub fn Line.hear_from(edit self, server: NodeId) { @silent.swap_remove(server) }
