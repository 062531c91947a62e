// A search that neither misses nor repeats an ad that's moving.
//
// Asking each server once would miss an ad if its target were read before the move and its source
// after. So a search first collects a mark from every server, and only then reads them all. Each
// answers with the ads that it holds, and those that have left it since its mark. Between the last
// mark and the first read every live ad was on some server, so that server reports it.
// sightings.stet proves this.
//
// A server keeps its marks and departures on disk, so a crash never makes a search start again. But
// after one, the earlier departures are no longer in memory, and a scan that needs them may be just
// a late copy that nobody is waiting for. So the server doesn't read them back at once. It replies
// that it has crashed, and a search that's still waiting asks again at its next retry, with
// `may_read_disk`. The round goes on, and the other servers' answers still count.
import ./ads { Ad, AdId, Query }
import ./ids { NodeId }

// How long a server remembers an ad that left it. A search that needs more starts another round.
const departure_memory = 24h

// How many ads had ever left a server.
pub type Mark = Int

pub data Scan { round: Int, query: Query, since: Mark, may_read_disk: Bool = false }
pub type Request = mark | scan(Scan)

pub type Reply =
  | marked(Mark)
  | found(round: Int, ads: List<Ad>)
  | crashed(round: Int)
  | forgotten(round: Int, fresh: Mark)

pub data Departure { ad: Ad, left_at: Moment }

// A server's side of a search.
pub type Departures {
  pub readonly mark: Mark = 0,
  pub readonly history: ProofOnly<List<Departure>> = proof_only([]),  // even the forgotten ones
  recent: Deque<Departure> = Deque(),
  crashed_at: Mark = 0,  // its mark at the last crash
}
  claim @recent.size <= @mark and @mark == @history.size
  claim every at in 0..@recent.size { @recent[at] == @history[@mark - @recent.size + at] }

  // Only age makes it forget, so no crash makes a search start again.
  claim every method except [trim] { @forgotten() == (old self).forgotten() }

// How many of the oldest departures it no longer has.
pub spec fn Departures.forgotten(self) -> Int { @mark - @recent.size }

pub fn Departures.new() -> Departures { Departures {} }

pub fn Departures.add(edit self, ad: Ad, now: Moment) {
  claim @history == old @history + [Departure { ad, left_at: now }]

  @mark += 1
  @history = proof_only(@history + [Departure { ad, left_at: now }])
  @recent.push_back(Departure { ad, left_at: now })
}

pub fn Departures.trim(edit self, now: Moment) {
  claim every at in (old self).forgotten()..@forgotten() { now - @history[at].left_at > 24h }

  while @recent.first() is some(oldest) and now - oldest.left_at > departure_memory {
    @recent.pop_front()
  }
}

pub fn Departures.crash(edit self) { @crashed_at = @mark }

pub fn Departures.needs_disk(self, mark: Mark) -> Bool {
  @mark - @recent.size <= mark < @crashed_at
}

// Whether one of them was of this ad, and it matched when it left.
pub spec fn has_match(departures: [Departure], query: Query, ad: Ad) -> Bool {
  departures.any(departure => departure.ad == ad and query.matches(ad, departure.left_at))
}

pub spec fn Departures.after(self, mark: Mark) -> [Departure] {
  @history[min(max(mark, 0), @history.size)..]
}

// The ads that have left since the mark, or none if any have been forgotten. Each is matched as of
// when it left, because it may have been renewed elsewhere before this copy expired.
pub fn Departures.since(self, mark: Mark, query: Query) -> List<Ad>? {
  claim (result is none) == (mark < @forgotten())
  claim if result is some(ads) {
    every ad: Ad { ads.has(ad) == has_match(@after(mark), query, ad) }
  }

  oldest = @mark - @recent.size
  if mark < oldest { return none }
  var ads = List<Ad>()
  for at in mark..@mark {
    invariant every ad: Ad {
      ads.has(ad) == has_match(@after(mark)[..at - mark], query, ad)
    }

    departure = @recent[at - oldest]
    if query.matches(departure.ad, departure.left_at) { ads.push(departure.ad) }
  }

  ads
}

// The front end's side.
pub type Search {
  pub readonly query: Query,
  pub readonly servers: List<NodeId>,
  pub readonly waiting_for: Set<NodeId>,
  pub readonly round: Int = 0,  // Round 0 collects the marks.
  pub readonly marks: Map<NodeId, Mark> = Map(),
  pub readonly found: Map<AdId, Ad> = Map(),
  pub readonly crashed: Set<NodeId> = Set(),  // those that have said so
}
  claim every id, ad in @found { ad.id == id }

  // Its cutoff stays put, even when it starts another round.
  claim every method { @query == old @query }

pub fn Search.new(query: Query, servers: [NodeId]) -> Search {
  Search { query, servers, waiting_for: Set.of(servers) }
}

pub spec fn Search.may_ask(self, server: NodeId, request: Request) -> Bool {
  match request {
    :mark => true
    :scan(scan) => scan.round == @round
      and scan.round != 0
      and scan.query == @query
      and @marks.get(server) == scan.since
  }
}

// The requests that haven't been answered. It's safe to send them any number of times.
pub fn Search.requests(self) -> List<(NodeId, Request)> {
  claim every (server, request) in result { @may_ask(server, request) }

  @waiting_for.map(server => (server, @request_to(server)))
}

fn Search.request_to(self, server: NodeId) -> Request {
  if @round == 0 { return :mark }
  may_read_disk = @crashed.has(server)
  :scan(Scan { round: @round, query: @query, since: @marks[server], may_read_disk })
}

pub type Progress = waiting | next_round | finished

pub fn Search.hear(edit self, server: NodeId, reply: Reply) -> Progress {
  claim if result is :finished { @waiting_for.is_empty() }

  if not @waiting_for.has(server) { return :waiting }
  match reply {
    :marked(mark) if @round == 0 => {
      @marks[server] = mark
      @waiting_for.swap_remove(server)
      if @waiting_for.is_empty() { @start_round() } else { :waiting }
    }
    :found(round, ads) if round == @round => {
      keep_newest(edit @found, ads)
      @waiting_for.swap_remove(server)
      if @waiting_for.is_empty() { :finished } else { :waiting }
    }
    :crashed(round) if round == @round => {
      @crashed.add(server)
      :waiting
    }
    // Every read has to come after every mark, so a fresh mark means reading everyone again.
    :forgotten(round, fresh) if round == @round => {
      @marks[server] = fresh
      @start_round()
    }
    else => :waiting
  }
}

// `hear`, in a form that a claim can call.
pub fn Search.after(self, server: NodeId, reply: Reply) -> Search {
  var next = copy self
  _ = next.hear(server, reply)
  next
}

fn Search.start_round(edit self) -> Progress {
  @round += 1
  @waiting_for = Set.of(@servers)
  @found.clear()
  :next_round
}

fn keep_newest(edit found: Map<AdId, Ad>, ads: [Ad]) {
  claim every id: AdId {
    found.has(id) == ((old found).has(id) or ads.any(ad => ad.id == id))
  }

  claim every id, ad in found { (old found).get(id) == ad or (ads.has(ad) and ad.id == id) }

  for ad in ads {
    if found.get(ad.id) is some(known) and known.revision >= ad.revision { continue }
    found[ad.id] = ad
  }
}

pub fn Search.results(self) -> List<Ad> {
  // No ad is shown twice.
  claim every i in 0..result.size, j in 0..i { result[i].id != result[j].id }
  claim every ad: Ad { result.has(ad) == (@found.get(ad.id) == ad) }

  @found.values()
}
