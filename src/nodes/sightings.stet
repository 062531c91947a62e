// A proof that a search shows an ad that's live, and never one that's sold, expired or out of date,
// however the ad moves and whatever the network does.
//
// Like custody.stet, on which it builds, it follows one ad. A `Trail` is that ad's world with what
// the servers record of it, and a `Scene` adds one search, which is the real `Search`. A request or
// a reply that was ever sent may be delivered at any time, any number of times or never, and a
// server may say at any time that it has crashed or forgotten. The claims in server.stet and
// front.stet say that the nodes take only these steps. Both are sound by induction, and the last
// four proofs say what that gives.
import ./ads { Ad, AdId, Query }
import ./custody { Step, World, posted }
import ./ids { NodeId, ShardId, inbox }
import ./search { Mark, Reply, Request, Search }

// `mark` is its server's, just before the ad left.
pub data Exit { ad: Ad, left_at: Moment, mark: Mark }

pub spec data Trail {
  id: AdId,
  servers: SpecSet<NodeId>,
  world: World,
  now: Moment,
  marks: SpecMap<NodeId, Mark>,
  exits: SpecMap<ShardId, Exit>,  // An ad leaves a shard at most once.
}

pub type TrailStep =
  | handoff(shard: ShardId, step: Step)
  | other_ad_leaves(NodeId)
  | wait(until: Moment)

pub spec fn Trail.new(ad: Ad, servers: SpecSet<NodeId>, marks: SpecMap<NodeId, Mark>) -> Trail {
  world = posted(ad, inbox).after(inbox, :seal)
  Trail { id: ad.id, servers, world, now: ad.listed_at, marks, exits: SpecMap() }
}

spec fn Trail.mark(self, server: NodeId) -> Mark { @marks.get(server) else 0 }

pub spec fn Trail.after(self, step: TrailStep) -> Trail {
  match step {
    :handoff(shard, taken) => @handed_off(shard, taken)
    :other_ad_leaves(server) => @counted(server)
    :wait(until) => Trail { ..self, now: until }
  }
}

// A real server would panic before its mark overflowed.
spec fn Trail.can_count(self, server: NodeId) -> Bool { @mark(server) < Int.max_value() }

spec fn Trail.counted(self, server: NodeId) -> Trail {
  if not @can_count(server) { return self }
  Trail { ..self, marks: @marks.with_entry(server, @mark(server) + 1) }
}

spec fn Trail.exists(self, shard: ShardId) -> Bool { shard == inbox or @servers.has(shard.host) }

spec fn Trail.handed_off(self, shard: ShardId, step: Step) -> Trail {
  if not @exists(shard) { return self }
  world = @world.after(shard, step)
  if shard != inbox and @world.slot(shard) is :leaving(ad, _) and world.slot(shard) is :moved {
    if not @can_count(shard.host) { return self }
    exit = Exit { ad, left_at: @now, mark: @mark(shard.host) }
    return Trail { ..@counted(shard.host), world, exits: @exits.with_entry(shard, exit) }
  }

  Trail { ..self, world }
}

pub spec fn Trail.is_sound(self) -> Bool {
  @world.is_sound()
    and (if @world.listing is some(ad) { ad.id == @id } else { true })
    and @world.closed.has(inbox)
    and @world.slot(inbox) is not :arriving(_, _)
    and every shard: ShardId { @exists(shard) or @world.slot(shard) is :vacant }
    and every shard: ShardId {
      if @exits.get(shard) is some(exit) {
        @world.has_let_go(shard) and exit.ad.id == @id and exit.mark < @mark(shard.host)
      }
    }
}

pub proof fn trail_starts_sound(ad: Ad, servers: SpecSet<NodeId>, marks: SpecMap<NodeId, Mark>) {
  claim Trail.new(ad, servers, marks).is_sound()
}

pub proof fn trail_stays_sound(trail: Trail, step: TrailStep) {
  require trail.is_sound()
  claim trail.after(step).is_sound()

  if step is :handoff(shard, taken) { custody.stays_sound(trail.world, shard, taken) }
}

// The ad as it's listed, if a buyer who asked this instant should see it.
spec fn Trail.wanted(self, query: Query) -> Ad? {
  if @world.listing is some(ad) and query.matches(ad, @now) { ad } else { none }
}

// What a scan finds of the ad in one shard.
spec fn Trail.sighting(self, shard: ShardId, query: Query, since: Mark) -> Ad? {
  if @world.slot(shard).ad() is some(ad) and query.matches(ad, @now) { return ad }
  exit = try @exits.get(shard)
  if exit.mark >= since and query.matches(exit.ad, exit.left_at) { exit.ad } else { none }
}

// This is `Server.is_true_answer`, for one ad. The reply may say anything of the others.
spec fn Trail.is_true_answer(self, server: NodeId, request: Request, reply: Reply) -> Bool {
  match (request, reply) {
    (:mark, :marked(mark)) => mark == @mark(server)
    (:scan(scan), :crashed(round)) => round == scan.round and not scan.may_read_disk
    (:scan(scan), :forgotten(round, mark)) => round == scan.round and mark == @mark(server)
    (:scan(scan), :found(round, ads)) => {
      round == scan.round and every ad: Ad {
        if ad.id == @id {
          ads.has(ad) == any shard: ShardId {
            shard.host == server and @sighting(shard, scan.query, scan.since) == ad
          }
        }
      }
    }
    else => false
  }
}

// A shard that holds the ad, once any has taken it and for as long as it's listed.
spec fn Trail.keeper(self) -> ShardId {
  if @world.owner == inbox and @world.slot(inbox) is :leaving(_, target) {
    target
  } else {
    @world.owner
  }
}

pub spec data Scene {
  trail: Trail,
  search: Search,
  requests: SpecSet<(NodeId, Request)>,
  replies: SpecSet<(NodeId, Reply)>,
  is_owed: Bool,  // A shard had the ad when the search began, and it has matched ever since.
  versions: SpecSet<Ad>,  // each way that it has been listed and matched since the search began
  first_marks: SpecMap<NodeId, Mark>,  // as the search began
  witness: ShardId,  // its keeper as the current round began
}

pub type SceneStep =
  | pass(TrailStep)
  | ask(server: NodeId, request: Request)
  | answer(server: NodeId, request: Request, reply: Reply)

pub spec fn Scene.new(trail: Trail, search: Search) -> Scene {
  Scene {
    trail,
    search,
    requests: SpecSet(),
    replies: SpecSet(),
    is_owed: any shard: ShardId { shard != inbox and trail.world.slot(shard).holds_ad() },
    versions: SpecSet(),
    first_marks: trail.marks,
    witness: inbox,
  }.observed()
}

spec fn Scene.observed(self) -> Scene {
  ad = @trail.wanted(@search.query) else return Scene { ..self, is_owed: false }
  Scene { ..self, versions: @versions.with_key(ad) }
}

pub spec fn Scene.after(self, step: SceneStep) -> Scene {
  match step {
    :pass(taken) => Scene { ..self, trail: @trail.after(taken) }.observed()
    :ask(server, request) if @search.may_ask(server, request) => Scene {
      ..self,
      requests: @requests.with_key((server, request)),
    }
    :answer(server, request, reply)
      if @requests.has((server, request))
        and @trail.is_true_answer(server, request, reply) => Scene {
          ..self,
          replies: @replies.with_key((server, reply)),
        }
    else => self
  }
}

// The one other step, where the search hears a reply and becomes `next`.
pub spec fn Scene.heard(self, next: Search) -> Scene {
  Scene {
    ..self,
    search: next,
    witness: if next.round == @search.round { @witness } else { @trail.keeper() },
  }
}

pub spec fn Scene.is_gone(self) -> Bool { @trail.world.listing is none and @versions.is_empty() }

// The server gave this mark since the search began.
spec fn Scene.is_fresh(self, server: NodeId, mark: Mark) -> Bool {
  (@first_marks.get(server) else 0) <= mark <= @trail.mark(server)
}

spec fn Scene.is_request_sound(self, server: NodeId, request: Request) -> Bool {
  match request {
    :mark => true
    :scan(scan) => 1 <= scan.round <= @search.round
      and scan.query == @search.query
      and @is_fresh(server, scan.since)
      and (scan.round < @search.round or @search.marks.get(server) == scan.since)
  }
}

spec fn Scene.is_reply_sound(self, server: NodeId, reply: Reply) -> Bool {
  match reply {
    :marked(mark) | :forgotten(_, mark) => @is_fresh(server, mark)
    :crashed(_) => true
    :found(round, ads) => 1 <= round <= @search.round
      and every ad in ads { ad.id != @trail.id or @versions.has(ad) }
      and (not @is_owed
        or round < @search.round
        or server != @witness.host
        or ads.any(ad => ad.id == @trail.id))
  }
}

// Whatever could still reach the search is a version that it may show.
spec fn Scene.sees_only_versions(self) -> Bool {
  (if @trail.wanted(@search.query) is some(ad) { @versions.has(ad) } else { true })
    and (if @search.found.get(@trail.id) is some(ad) { @versions.has(ad) } else { true })
    and every shard: ShardId {
      if @trail.exits.get(shard) is some(exit)
          and @is_fresh(shard.host, exit.mark)
          and @search.query.matches(exit.ad, exit.left_at) {
        @versions.has(exit.ad)
      }
    }
}

// The witness held the ad after every mark was taken, so it's sighted whenever it's read.
spec fn Scene.will_find(self) -> Bool {
  if @trail.wanted(@search.query) is none { return false }
  if @trail.keeper() == inbox or not @trail.world.slot(@trail.keeper()).holds_ad() { return false }
  if @search.round == 0 { return not @search.waiting_for.is_empty() }
  @witness != inbox
    and (@search.waiting_for.has(@witness.host) or @search.found.has(@trail.id))
    and if @search.marks.get(@witness.host) is some(since) {
      @trail.sighting(@witness, @search.query, since) is not none
    } else {
      true
    }
}

pub spec fn Scene.is_sound(self) -> Bool {
  @trail.is_sound()
    and @search.round >= 0
    and every server: NodeId {
      not @trail.servers.has(server) or @search.servers.has(server)
    }
    and every server: NodeId { @is_fresh(server, @trail.mark(server)) }
    and every server: NodeId {
      if @search.marks.get(server) is some(mark) { @is_fresh(server, mark) }
    }
    and every server: NodeId, request: Request {
      if @requests.has((server, request)) { @is_request_sound(server, request) }
    }
    and every server: NodeId, reply: Reply {
      if @replies.has((server, reply)) { @is_reply_sound(server, reply) }
    }
    and every ad: Ad {
      not @versions.has(ad) or not @search.query.is_too_old(ad.listed_at)
    }
    and @sees_only_versions()
    and (not @is_owed or @will_find())
}

pub proof fn scene_starts_sound(trail: Trail, query: Query, servers: List<NodeId>) {
  require trail.is_sound()
  require every server: NodeId { trail.servers.has(server) == servers.has(server) }
  claim Scene.new(trail, Search(query, servers)).is_sound()
}

pub proof fn scene_stays_sound(scene: Scene, step: SceneStep) {
  require scene.is_sound()
  claim scene.after(step).is_sound()

  if step is :pass(taken) { trail_stays_sound(scene.trail, taken) }
}

pub proof fn hearing_keeps_scene_sound(scene: Scene, server: NodeId, reply: Reply) {
  require scene.is_sound() and scene.replies.has((server, reply))
  claim if scene.search.after(server, reply) returns next { scene.heard(next).is_sound() }
}

// A search that has finished shows an ad that was live and matched all along.
pub proof fn live_ad_is_shown(scene: Scene) {
  require scene.is_sound() and scene.is_owed and scene.search.waiting_for.is_empty()
  claim scene.search.results().any(ad => ad.id == scene.trail.id)
}

// It shows the ad only as it was listed, unexpired and matching, at some moment since it began.
pub proof fn ad_is_shown_only_as_listed(scene: Scene) {
  require scene.is_sound()
  claim every ad in scene.search.results() { ad.id != scene.trail.id or scene.versions.has(ad) }
}

// It never shows an ad that was listed before its cutoff, wherever that copy was found.
pub proof fn old_ad_is_never_shown(scene: Scene, cutoff: Moment) {
  require scene.is_sound() and scene.search.query.cutoff == cutoff
  claim every ad in scene.search.results() { ad.id != scene.trail.id or ad.listed_at >= cutoff }
}

// An ad that was sold before the search began starts with no version to show, and never gains one.
pub proof fn sold_ad_is_never_shown(trail: Trail, search: Search, scene: Scene, step: SceneStep) {
  require scene.is_sound()
  claim if trail.world.listing is none { Scene.new(trail, search).is_gone() }
  claim if scene.is_gone() {
    scene.after(step).is_gone() and scene.heard(search).is_gone()
  }

  claim if scene.is_gone() { scene.search.results().all(ad => ad.id != scene.trail.id) }
}
