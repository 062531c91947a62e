// Runs the nodes on a simulated clock: delivers their messages, fires their timers and crashes
// them.
import random { Rng }
import /src/nodes/ads { AdId }
import /src/nodes/front { Command, Front }
import /src/nodes/ids { NodeId, ShardId, front_end, inbox }
import /src/nodes/messages { Event, Message, Outbox }
import /src/nodes/planner { Policy, report_interval }
import /src/nodes/server { Server }
import ./dice { up_to }
import ./network { Faults, Network, max_normal_delay }

const retry_interval = 1m
const sweep_interval = report_interval  // Each sweep ends with a report.

// Something that's done to the cluster from outside.
pub type Stimulus = command(Command) | crash(server: NodeId, downtime: Duration)

// Only `told` rests on a node's word. The cluster sees the others for itself.
pub type Happening =
  | told(Event)
  | asked(Command)
  | held_up(AdId)  // A signal or a confirmation was lost or late, or was a refusal.
  | change_held_up(ad: AdId, server: NodeId)  // That server's copy was lost or late.
  | planning_held_up  // A plan or a load report was lost or late.
  | outage(server: NodeId, until: Moment)
  | offered(ad: AdId, shard: ShardId)  // These two are for new ads, and only with disks.
  | refusal_heard(ad: AdId, shard: ShardId, lacks_room: Bool)

type Task = outside(Stimulus) | deliver(to: NodeId, message: Message) | retry | sweep(NodeId)
data Scheduled { at: Moment, order: Int, task: Task }

pub type Cluster {
  pub readonly front: Front,
  pub readonly network: Network,
  pub readonly servers: Map<NodeId, Server> = Map(),
  pub readonly now: Moment = Moment.epoch(),
  pub readonly crashes: Int = 0,
  has_disks: Bool,
  down_until: Map<NodeId, Moment> = Map(),
  agenda: Heap<Scheduled> = Heap(),
  scheduled_count: Int = 0,
  log: List<(Moment, Happening)> = [],
}

pub fn Cluster.new(policy: Policy, faults: Faults, take rng: Rng) -> Cluster {
  first_sweeps = Map.of(policy.server_ids(), id => (id, up_to(edit rng, sweep_interval)))
  has_disks = policy.disk is not none
  var cluster = Cluster { front: Front(policy), network: Network(faults, rng), has_disks }
  var out = Outbox {}
  start = cluster.now
  for id, wait in first_sweeps {
    cluster.servers[id] = Server(id, policy, start, edit out)
    cluster.down_until[id] = start
    cluster.add_task(start + wait, :sweep(id))
  }

  cluster.add_task(start + retry_interval, :retry)
  cluster.dispatch(out)
  cluster
}

pub fn Cluster.schedule(edit self, at: Moment, stimulus: Stimulus) {
  require at >= @now

  @add_task(at, :outside(stimulus))
}

// Returns what happened, in order.
pub fn Cluster.run_for(edit self, duration: Duration) -> List<(Moment, Happening)> {
  end = @now + duration
  while @agenda.peek() is some(first) and first.at < end {
    next = @agenda.pop(is_earlier) else panic("it was just seen")
    @now = next.at
    var out = Outbox {}
    @perform(next.task, edit out)
    @dispatch(out)
  }

  @now = end
  replace(edit @log, [])
}

// Ends the run. An ad that has expired since the last retry is no longer waiting either.
pub fn Cluster.stop(edit self) -> List<(Moment, Happening)> {
  var out = Outbox {}
  @front.turn_away_expired(@now, edit out)
  @dispatch(out)
  replace(edit @log, [])
}

fn Cluster.perform(edit self, task: Task, edit out: Outbox) {
  match task {
    :outside(:command(command)) => {
      @log.push((@now, :asked(command)))
      @front.submit(command, @now, edit out)
    }
    :outside(:crash(id, downtime)) => if @is_up(id) {
      @servers[id].crash()
      @down_until[id] = @now + downtime
      @crashes += 1
      @log.push((@now, :outage(id, @now + downtime)))
    }
    :deliver(to, message) if to == front_end => {
      @watch_line(:heard, message)
      @front.receive(message, @now, edit out)
    }
    :deliver(to, message) => if @is_up(to) { @servers[to].receive(message, @now, edit out) }
    :retry => {
      @front.retry(@now, edit out)
      for id, server in @servers {
        if @is_up(id) { server.retry(edit out) }
      }

      @add_task(@now + retry_interval, :retry)
    }
    :sweep(id) => {
      if @is_up(id) { @servers[id].sweep(@now, edit out) }
      @add_task(@now + sweep_interval, :sweep(id))
    }
  }
}

fn Cluster.is_up(self, server: NodeId) -> Bool { @now >= @down_until[server] }

fn Cluster.dispatch(edit self, take out: Outbox) {
  for event in take out.events { @log.push((@now, :told(event))) }
  for (to, message) in out.messages {
    @watch_line(:sent, message)
    delays = @network.transmit()
    for delay in delays { @add_task(@now + delay, :deliver(to, message)) }
    is_prompt = delays.any(delay => delay <= max_normal_delay)
    if setback(to, message, is_prompt) is some(happening) { @log.push((@now, happening)) }
  }
}

type Stage = sent | heard

// Logs what the audit needs to tell whose turn it is. With no disks there's never a line, and
// logging every repeated offer would only slow the run.
fn Cluster.watch_line(edit self, stage: Stage, message: Message) {
  if not @has_disks { return }
  :transfer(transfer) = message else return
  match (stage, transfer.signal) {
    (:sent, :offer(_)) if transfer.from == inbox =>
      @log.push((@now, :offered(transfer.ad, transfer.to)))
    (:heard, :refused) if transfer.to == inbox =>
      @log.push((@now, :refusal_heard(transfer.ad, transfer.from, transfer.lacks_room)))
    else => {}
  }
}

// What this message gives a seller to wait for, if anything. The audit judges lack of room itself.
fn setback(to: NodeId, message: Message, is_prompt: Bool) -> Happening? {
  match message {
    :transfer(transfer) if transfer.signal is :refused and not transfer.lacks_room =>
      :held_up(transfer.ad)
    _ if is_prompt => none
    :transfer(transfer) => :held_up(transfer.ad)
    :change(change) => :change_held_up(change.ad, to)
    :confirmed(change) => :held_up(change.ad)
    :plan(_) | :load(_) => :planning_held_up
    :search_request(_, _) | :search_reply(_, _, _) => none
  }
}

fn Cluster.add_task(edit self, at: Moment, take task: Task) {
  @scheduled_count += 1
  @agenda.push(Scheduled { at, order: @scheduled_count, task }, is_earlier)
}

fn is_earlier(a: Scheduled, b: Scheduled) -> Bool { (a.at, a.order) < (b.at, b.order) }
