// What nodes say to each other, and what they tell an observer. No node does any I/O itself.
import ./ads { Ad, AdId, Change, Query }
import ./handoff { Signal, Slot }
import ./ids { NodeId, ShardId, inbox }
import ./plan { Plan }
import ./planner { Load, Opening }
import ./search { Reply, Request }
import ./shard { MoveReason }

pub type SearchId = Int

pub data Transfer {
  ad: AdId,
  from: ShardId,
  to: ShardId,
  signal: Signal,
  lacks_room: Bool = false,  // It's a refusal of a new ad, for that reason.
}

pub type Message =
  | transfer(Transfer)
  | change(Change)
  | confirmed(Change)
  | load(Load)
  | plan(Plan)
  | search_request(search: SearchId, request: Request)
  | search_reply(search: SearchId, server: NodeId, reply: Reply)

// These are only for the report and the audit. No node acts on one.
pub type Event =
  | period_opened(Opening)
  | stored(shard: ShardId, source: ShardId, ad: Ad)
  | arrived(shard: ShardId, ad: AdId)  // Its source has released it.
  | turned_away(AdId)
  | changed(Change)
  | move_started(shard: ShardId, ad: AdId, reason: MoveReason)
  | move_refused(shard: ShardId, ad: AdId)
  | move_finished(shard: ShardId, ad: AdId, reason: MoveReason)
  | shard_opened(ShardId)
  | shard_sealed(ShardId)
  | shard_dropped(shard: ShardId, kilobytes: Int)
  | search_started(search: SearchId, query: Query)
  | shards_read(search: SearchId, server: NodeId, read: Int, skipped: Int)  // only with a cutoff
  | search_finished(search: SearchId, ads: List<Ad>)

pub data Outbox { messages: List<(NodeId, Message)> = [], events: List<Event> = [] }

pub fn Outbox.send(edit self, to: NodeId, take message: Message) { @messages.push((to, message)) }

fn Outbox.signal(edit self, transfer: Transfer) { @send(transfer.to.host, :transfer(transfer)) }

// Sends the slot's reply to a signal, if it has one.
pub fn Outbox.reply(edit self, heard: Transfer, slot: Slot, is_full: Bool = false) {
  signal = slot.reply(heard.from, heard.signal) else return
  lacks_room = is_full and signal is :refused and heard.from == inbox
  @signal(Transfer { ad: heard.ad, from: heard.to, to: heard.from, signal, lacks_room })
}

// Sends the signal that the slot is waiting for an answer to, if there is one.
pub fn Outbox.remind(edit self, shard: ShardId, ad: AdId, slot: Slot) {
  (peer, signal) = slot.reminder() else return
  @signal(Transfer { ad, from: shard, to: peer, signal })
}

// The messages that were added after it was `earlier` all pass the test.
pub spec fn Outbox.gained_only(
  self,
  earlier: Outbox,
  is_allowed: fn(NodeId, Message) -> Bool,
) -> Bool {
  every sent in @messages { earlier.messages.has(sent) or is_allowed(sent.0, sent.1) }
}

// Neither the handoff's safety nor a search's depends on these.
pub spec fn Message.is_routine(self) -> Bool {
  self is :change(_) | :confirmed(_) | :load(_) | :plan(_)
}

// These two are the only signals that custody.stet allows. `slot` is the sender's.
pub spec fn Transfer.is_reminder(self, to: NodeId, slot: Slot) -> Bool {
  to == @to.host and slot.reminder() == (@to, @signal)
}

pub spec fn Transfer.is_reply(self, to: NodeId, heard: Transfer, slot: Slot) -> Bool {
  to == @to.host
    and (@ad, @from, @to) == (heard.ad, heard.to, heard.from)
    and slot.reply(heard.from, heard.signal) == @signal
}

pub fn Outbox.note(edit self, take event: Event) { @events.push(event) }
