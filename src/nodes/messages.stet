// What nodes say to each other, and what they tell an observer. No node does any I/O itself.
import ./ads { Ad, AdId, Change, Query }
import ./handoff { Signal, Slot }
import ./ids { NodeId, ShardId }
import ./plan { Plan }
import ./planner { Load, Opening }
import ./search { Reply, Request }
import ./shard { MoveReason }

pub type SearchId = Int

pub data Transfer { ad: AdId, from: ShardId, to: ShardId, signal: Signal }

pub type Message =
  | transfer(Transfer)
  | change(Change)
  | confirmed(Change)
  | load(Load)
  | plan(Plan)
  | search_request(search: SearchId, request: Request)
  | search_reply(search: SearchId, server: NodeId, reply: Reply)

// These are only for the report and the audit. No node acts on one.
pub type Event =
  | period_opened(Opening)
  | stored(shard: ShardId, source: ShardId, ad: Ad)
  | arrived(shard: ShardId, ad: AdId)  // Its source has released it.
  | changed(Change)
  | move_started(shard: ShardId, ad: AdId, reason: MoveReason)
  | move_refused(shard: ShardId, ad: AdId)
  | move_finished(shard: ShardId, ad: AdId, reason: MoveReason)
  | shard_opened(ShardId)
  | shard_sealed(ShardId)
  | shard_dropped(shard: ShardId, kilobytes: Int)
  | search_started(search: SearchId, query: Query)
  | search_finished(search: SearchId, ads: List<Ad>)

pub data Outbox { messages: List<(NodeId, Message)> = [], events: List<Event> = [] }

pub fn Outbox.send(edit self, to: NodeId, take message: Message) { @messages.push((to, message)) }

fn Outbox.signal(edit self, ad: AdId, from: ShardId, to: ShardId, signal: Signal) {
  @send(to.host, :transfer(Transfer { ad, from, to, signal }))
}

// Sends the slot's reply to a signal, if it has one.
pub fn Outbox.reply(edit self, transfer: Transfer, slot: Slot) {
  reply = slot.reply(transfer.from, transfer.signal) else return
  @signal(transfer.ad, transfer.to, transfer.from, reply)
}

// Sends the signal that the slot is waiting for an answer to, if there is one.
pub fn Outbox.remind(edit self, shard: ShardId, ad: AdId, slot: Slot) {
  (peer, signal) = slot.reminder() else return
  @signal(ad, shard, peer, signal)
}

pub fn Outbox.note(edit self, take event: Event) { @events.push(event) }
