// The rules for one ad in one shard, including how it's transferred to another.
//
//     source                      target
//     leaving  ---- offer ---->   arriving   (or, if it's closed, refused: live again at the source)
//     moved    <--- accepted --
//              ---- released ->   live
//
// Any signal may be lost, repeated or late. Three things make that safe:
// - Neither copy can change during a transfer, so neither is ever out of date.
// - A shard takes an ad only into a vacant slot, and a slot is vacant again only when its shard has
//   been dropped, and so is closed for good. A late offer has nowhere to land.
// - The target outlasts the source's wait, so a refusal that the source acts on means "never
//   taken", and not "taken and since forgotten". For the same reason, a shard that refuses an ad
//   for lack of room goes on refusing that sender, even once there's room again.
import ./ads { Ad, Change }
import ./ids { Arrival, ShardId, arrival_from }

pub type Slot =
  | vacant
  | arriving(ad: Ad, source: ShardId)
  | live(ad: Ad)
  | leaving(ad: Ad, target: ShardId)
  | moved
  | sold(revision: Int)
  | expired

pub type Signal = offer(Ad) | accepted | refused | released

pub type Input =
  | signal(sender: ShardId, signal: Signal)
  | change(Change)
  | move_to(ShardId)
  | expire

// Only a signal can bring an ad, so the answer for any other input makes no difference.
pub fn Input.arrival(self) -> Arrival {
  if self is :signal(sender, _) { arrival_from(sender) } else { :moved }
}

pub fn Slot.ad(self) -> Ad? {
  match self {
    :arriving(ad, _) | :live(ad) | :leaving(ad, _) => ad
    :vacant | :moved | :sold(_) | :expired => none
  }
}

pub fn Slot.holds_ad(self) -> Bool { @ad() is not none }

pub fn Slot.is_in_transfer(self) -> Bool { self is :arriving(_, _) | :leaving(_, _) }

// `is_open` says whether the slot's shard still takes ads from the sender.
pub fn Slot.after(self, input: Input, is_open: Bool, now: Moment) -> Slot {
  // An ad ends only when its seller sells it or its time is up.
  claim if result is :sold(_) and result != self {
    input is :change(change) and change.action is :sell
  }

  claim if result is :expired and result != self {
    self is :live(ad) and now >= ad.listed_at + ad.lifetime
  }

  // A new change always takes effect on an ad that's live and isn't moving.
  claim if self is :live(ad)
      and input is :change(change)
      and change.revision > ad.revision
      and now < ad.listed_at + ad.lifetime {
    result.ad() == ad.changed(change, now) and result.confirms(change)
  }

  match (self, input) {
    (:live(ad), :move_to(target)) => :leaving(ad, target)
    (:vacant, :signal(sender, :offer(ad))) if is_open => :arriving(ad, sender)
    (:leaving(_, target), :signal(sender, :accepted)) if sender == target => :moved
    (:leaving(ad, target), :signal(sender, :refused)) if sender == target => :live(ad)
    (:arriving(ad, source), :signal(sender, :released)) if sender == source => :live(ad)
    (:live(ad), :expire) if ad.is_expired(now) => :expired
    (:live(ad), :change(change)) if ad.allows(change, now) => {
      if ad.changed(change, now) is some(changed) { :live(changed) } else { :sold(change.revision) }
    }
    else => self
  }
}

// The reply to a signal, from a slot that has already been through `after` with it.
pub fn Slot.reply(self, sender: ShardId, signal: Signal) -> Signal? {
  match (self, signal) {
    (:arriving(_, source), :offer(_)) if source == sender => :accepted
    (:vacant, :offer(_)) => :refused
    (:moved | :vacant, :accepted) => :released
    else => none
  }
}

// What a slot keeps sending, and to whom, until its transfer is finished.
pub fn Slot.reminder(self) -> (ShardId, Signal)? {
  claim (result is not none) == @is_in_transfer()

  match self {
    :leaving(ad, target) => (target, :offer(ad))
    :arriving(_, source) => (source, :accepted)
    else => none
  }
}

// Whether this change is the latest to have taken effect here.
pub fn Slot.confirms(self, change: Change) -> Bool {
  self == :sold(change.revision) or @ad()?.revision == change.revision
}
