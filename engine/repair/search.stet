// Searches exhaustively for the best fix that begins at one token.

import ./meter { Obstacle }
import ./sites { Draft, Edit, Fix, Place, Site, Workspace, after, max_gap }
import ./stacks { Branch }

// Some edits, their cost, and the places where one more could be made.
data Node { edits: List<Edit>, cost: Int, places: List<Place> }

// An edit that has yet to be tried at one of a node's places. An insertion stands for each token
// of `prices.bands[band]` in turn. `cost` includes the node's.
data Move { cost: Int, node: Size, place: Size, change: Edit, band: Size = 0 }

// A search that tries the cheapest edits first, and equally cheap ones in the order that breaks
// ties. So a later way to a place is only of use if it has fewer edits, which `seen` counts.
pub type Search {
  seen: Map<Place, Size> = Map(),
  nodes: List<Node> = [],
  moves: Heap<Move> = Heap(),
  pub readonly best: Fix? = none,
}

pub fn Search.at_error(site: Site, edit work: Workspace) -> Search fails Obstacle {
  var search = Search {}
  place = Place { branch: site.root(), at: site.error_at() }
  search.visit(site, Draft { edits: [], cost: 0, place }, edit work)
  search
}

// A search for the fixes whose first edit is at the token with index `start`.
pub fn Search.before_error(site: Site, start: Size) -> Search {
  var search = Search {}
  place = Place { branch: Branch { base: site.tape.stack_at(start) }, at: start }
  _ = search.mark(place, 0)
  search.add(site, Node { edits: [], cost: 0, places: [place] }, may_delete: true)
  search
}

// What the next move costs, or none if no move that's left could beat the best fix.
pub fn Search.next_cost(self) -> Int? {
  cost = try @moves.peek()?.cost
  if @is_too_dear(cost) { none } else { cost }
}

fn Search.is_too_dear(self, cost: Int) -> Bool { @best is some(best) and best.rank < cost }

// Why a search that has tried every move has found no fix.
pub fn Search.obstacle(self, site: Site) -> Obstacle {
  if @nodes.any(node => node.edits.size + 1 >= site.max_edits) { :out_of_edits } else { :dead_end }
}

// Tries every move that has this cost. Returns false if the meter fell to `reserve` first, which
// ends the search.
pub fn Search.try_all(edit self, cost: Int, site: Site, reserve: Int, edit work: Workspace) -> Bool
    fails Obstacle {
  while @next_cost() == cost {
    if not @try_move(site, reserve, edit work) { return false }
  }

  true
}

fn Search.try_move(edit self, site: Site, reserve: Int, edit work: Workspace) -> Bool
    fails Obstacle {
  move = @moves.pop((a, b) => comes_first(@nodes, a, b)) else panic("there's a next move")
  place = @nodes[move.node].places[move.place]
  if move.change.inserted is none {
    if work.meter.left <= reserve { return false }
    if place.at < site.input.tokens.size - 1 {
      edits = @nodes[move.node].edits + [move.change]
      next = Place { ..place, at: place.at + 1 }
      @visit(site, Draft { edits, cost: move.cost, place: next }, edit work)
    }

    return true
  }

  band = site.prices.bands[move.band]
  for token in band.start..band.end {
    if work.meter.left <= reserve { return false }
    branch = after(place.branch, token, edit work) else continue
    edits = @nodes[move.node].edits + [Edit { at: place.at, inserted: token }]
    next = Place { branch, at: place.at }
    @visit(site, Draft { edits, cost: move.cost, place: next }, edit work)
  }

  @queue_band(site, move.node, move.place, move.band + 1)
  true
}

// Records edits as a fix if they are one. Otherwise the next edit can come at the place that they
// lead to, or after any of the few tokens that can be read from there.
fn Search.visit(edit self, site: Site, take draft: Draft, edit work: Workspace) fails Obstacle {
  work.meter.spend(draft.edits.size)
  if not @mark(draft.place, draft.edits.size) { return }
  if site.recovers(draft.place.branch, draft.place.at, edit work) {
    fix = site.judge(draft, edit work)

    // One more insertion here may get further. Deleting more to avoid a later error could lose a
    // token that its own fix would keep.
    if fix.shortfall > 0 {
      node = Node { edits: draft.edits, cost: draft.cost, places: [draft.place] }
      @add(site, node, may_delete: false)
    }

    if @best is some(best) and (best.rank, best.shortfall) <= (fix.rank, fix.shortfall) { return }
    @best = fix
    return
  }

  // From the error on, the parser is stuck within `max_gap` tokens. Before it, this may have to
  // stop where a later way could read on, so it doesn't mark the places that it passes.
  is_before_error = draft.place.at < site.error_at()
  var place = take draft.place, places = List<Place>()
  loop {
    places.push(place)
    if is_before_error and places.size > max_gap { break }
    place.branch = site.after_reading(place.branch, place.at, edit work) else break
    place.at += 1
    if not is_before_error and not @mark(place, draft.edits.size) { break }
  }

  @add(site, Node { edits: draft.edits, cost: draft.cost, places }, may_delete: true)
}

// Records a way to a place, or returns false if an earlier way makes it useless.
fn Search.mark(edit self, place: Place, edit_count: Size) -> Bool {
  edit fewest = @seen.get_or_insert(place, Size.largest())
  if fewest <= edit_count { return false }
  fewest = edit_count
  true
}

fn Search.add(edit self, site: Site, take added: Node, may_delete: Bool) {
  node = @nodes.size
  @nodes.push(added)
  if @nodes[node].edits.size == site.max_edits { return }
  for place in 0..@nodes[node].places.size {
    @queue_band(site, node, place, 0)
    at = @nodes[node].places[place].at
    if may_delete and site.prices.deletion(at) is some(cost) {
      @queue(Move {
        cost: @nodes[node].cost + cost,
        node,
        place,
        change: Edit { at, inserted: none },
      })
    }
  }
}

// A place's bands are queued one at a time, since there can be one for every kind.
fn Search.queue_band(edit self, site: Site, node: Size, place: Size, band: Size) {
  tokens = site.prices.bands.get(band) else return
  change = Edit { at: @nodes[node].places[place].at, inserted: tokens.start }
  @queue(Move { cost: @nodes[node].cost + tokens.cost, node, place, change, band })
}

fn Search.queue(edit self, move: Move) {
  if not @is_too_dear(move.cost) { @moves.push(move, (a, b) => comes_first(@nodes, a, b)) }
}

// The cheaper move comes first. Otherwise the first edit that differs decides.
fn comes_first(nodes: [Node], a: Move, b: Move) -> Bool {
  if a.cost != b.cost { return a.cost < b.cost }
  if a.node == b.node { return tie_order(a.change) < tie_order(b.change) }

  // Nodes are made in this same order, which usually saves comparing their edits.
  if nodes[a.node].cost == nodes[b.node].cost { return a.node < b.node }

  before_a = nodes[a.node].edits
  before_b = nodes[b.node].edits
  var same = 0
  while same < min(before_a.size, before_b.size) and before_a[same] == before_b[same] { same += 1 }
  tie_order(before_a.get(same) else a.change) < tie_order(before_b.get(same) else b.change)
}

// Insertions come first, since they keep all that the user wrote.
fn tie_order(change: Edit) -> (Int, Int, Int) {
  if change.inserted is some(token) { (0, change.at, token) } else { (1, change.at, 0) }
}
