// A proof that handoff.stet's rules are safe across any number of shards, whatever the network
// does.
//
// It follows one ad, since slots for different ads don't affect each other. A signal that was ever
// sent may be delivered at any time, any number of times or never, which also covers a crash.
// `starts_sound` and `stays_sound` are an induction, and the proofs after them say what it gives.
// The claims in server.stet and front.stet say that the nodes take only these steps.
import ./ads { Ad }
import ./handoff { Input, Signal, Slot }
import ./ids { ShardId }

pub spec data World {
  slots: SpecMap<ShardId, Slot>,
  closed: SpecSet<ShardId>,  // sealed or dropped
  barred: SpecSet<(ShardId, ShardId)>,  // a shard that has run out of room for a sender's ads
  sent: SpecSet<(ShardId, ShardId, Signal)>,  // by sender and receiver
  owner: ShardId,  // the one shard that may next change the ad
  listing: Ad?,  // the ad as its latest change left it, or none once it's sold or expired
}

pub type Step = apply(input: Input, now: Moment) | remind | seal | bar(sender: ShardId) | drop

pub spec fn World.slot(self, shard: ShardId) -> Slot { @slots.get(shard) else :vacant }

spec fn World.is_closed_to(self, shard: ShardId, sender: ShardId) -> Bool {
  @closed.has(shard) or @barred.has((shard, sender))
}

pub spec fn posted(ad: Ad, inbox: ShardId) -> World {
  World {
    slots: SpecMap<ShardId, Slot>().with_entry(inbox, :live(ad)),
    closed: SpecSet(),
    barred: SpecSet(),
    sent: SpecSet(),
    owner: inbox,
    listing: ad,
  }
}

pub spec fn World.after(self, shard: ShardId, step: Step) -> World {
  match step {
    :apply(:signal(sender, signal), now) => @delivered(sender, shard, signal, now)
    :apply(input, now) => @applied(shard, input, now)
    :remind => @reminded(shard)
    :seal => World { ..self, closed: @closed.with_key(shard) }
    :bar(sender) => World { ..self, barred: @barred.with_key((shard, sender)) }
    :drop => @dropped(shard)
  }
}

spec fn World.applied(self, shard: ShardId, input: Input, now: Moment) -> World {
  slot = @slot(shard).after(input, not @closed.has(shard), now)
  is_changed = input is :change(_) | :expire and slot != @slot(shard)
  World {
    ..self,
    slots: @slots.with_entry(shard, slot),
    listing: if is_changed { slot.ad() } else { @listing },
  }
}

spec fn World.delivered(
  self,
  sender: ShardId,
  shard: ShardId,
  signal: Signal,
  now: Moment,
) -> World {
  if not @sent.has((sender, shard, signal)) { return self }
  slot = @slot(shard).after(:signal(sender, signal), not @is_closed_to(shard, sender), now)
  World {
    ..self,
    slots: @slots.with_entry(shard, slot),
    sent: if slot.reply(sender, signal) is some(reply) {
      @sent.with_key((shard, sender, reply))
    } else {
      @sent
    },
    owner: if @slot(shard) is :leaving(_, _) and slot is :moved { sender } else { @owner },
  }
}

spec fn World.reminded(self, shard: ShardId) -> World {
  (peer, signal) = @slot(shard).reminder() else return self
  World { ..self, sent: @sent.with_key((shard, peer, signal)) }
}

spec fn World.dropped(self, shard: ShardId) -> World {
  if @slot(shard).holds_ad() { return self }
  World { ..self, slots: @slots.without(shard), closed: @closed.with_key(shard) }
}

// The shard isn't taking the ad from that sender, and never will.
spec fn World.refuses(self, shard: ShardId, sender: ShardId) -> Bool {
  @is_closed_to(shard, sender) and not (@slot(shard) is :arriving(_, source) and source == sender)
}

pub spec fn World.has_let_go(self, shard: ShardId) -> Bool {
  @slot(shard) is :moved or (@slot(shard) is :vacant and @closed.has(shard))
}

spec fn World.is_slot_sound(self, shard: ShardId) -> Bool {
  match @slot(shard) {
    :live(ad) | :leaving(ad, _) => @listing == ad and @owner == shard
    :arriving(ad, source) => @listing == ad
      and if @owner == shard { @has_let_go(source) } else { @slot(source) == :leaving(ad, shard) }
    else => true
  }
}

// What stays true from when a signal is sent, and so still holds whenever it arrives.
spec fn World.is_signal_sound(self, sender: ShardId, receiver: ShardId, signal: Signal) -> Bool {
  match signal {
    :offer(ad) => @slot(sender) == :leaving(ad, receiver)
      or @slot(receiver) is not :vacant
      or @is_closed_to(receiver, sender)
    :accepted =>
      @has_let_go(receiver) or (@slot(sender) is :arriving(_, source) and source == receiver)
    :refused => @refuses(sender, receiver)
    :released => @has_let_go(sender)
  }
}

pub spec fn World.is_sound(self) -> Bool {
  @slot(@owner).ad() == @listing
    and every shard: ShardId { @is_slot_sound(shard) }
    and every sender: ShardId, receiver: ShardId, signal: Signal {
      if @sent.has((sender, receiver, signal)) { @is_signal_sound(sender, receiver, signal) }
    }
}

pub proof fn starts_sound(ad: Ad, inbox: ShardId) { claim posted(ad, inbox).is_sound() }

pub proof fn stays_sound(world: World, shard: ShardId, step: Step) {
  require world.is_sound()
  claim world.after(shard, step).is_sound()
}

pub proof fn ad_is_never_lost_doubled_or_stale(world: World, one: ShardId, other: ShardId) {
  require world.is_sound()
  claim world.slot(world.owner).ad() == world.listing
  claim if world.slot(one) is :live(_) and world.slot(other) is :live(_) { one == other }
  claim if world.slot(one).holds_ad() { world.slot(one).ad() == world.listing }
}

// A sale ends the listing. After that no shard holds the ad, and no step lists it again.
pub proof fn sold_ad_never_returns(world: World, shard: ShardId, step: Step) {
  require world.is_sound()

  spec next = world.after(shard, step)
  claim if world.slot(shard) is not :sold(_) and next.slot(shard) is :sold(_) {
    next.listing is none
  }

  claim if world.listing is none { not world.slot(shard).holds_ad() and next.listing is none }
}

// The proofs above take `listing` on trust. It changes only as a newer change asks, while the ad is
// live, and otherwise ends only once the ad's time is up.
pub proof fn listing_changes_only_for_a_reason(world: World, shard: ShardId, step: Step) {
  require world.is_sound()

  spec next = world.after(shard, step)
  claim if world.listing is some(ad) and next.listing != ad {
    step is :apply(input, now)
      and if now < ad.listed_at + ad.lifetime {
        input is :change(change)
          and change.revision > ad.revision
          and next.listing == ad.changed(change, now)
      } else {
        next.listing is none
      }
  }
}

// The front end turns an ad away by expiring it in the inbox, which does nothing while an offer is
// unanswered. That ends the listing, so by `sold_ad_never_returns` no shard ever holds the ad.
pub proof fn turned_away_ad_is_nowhere(world: World, inbox: ShardId, other: ShardId, now: Moment) {
  require world.is_sound()

  spec next = world.after(inbox, :apply(:expire, now))
  claim if next.slot(inbox) != world.slot(inbox) {
    next.listing is none and (other == inbox or not world.slot(other).holds_ad())
  }
}
