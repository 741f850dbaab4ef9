// Searches for the cheapest edits that get the parser past one syntax error.

import ../inputs { Input }
import ./meter { Meter, Obstacle }
import ./prices { Prices }
import ./stacks { Branch, Stack, Stacks }

// Puts a token before `input[at]`, or deletes `input[at]` if `inserted` is none.
pub data Edit { at: Size, inserted: Int? }

// A fix has worked once the parser has read this many of the user's tokens after it.
const proof_of_recovery = 3

// A fix has at most this many tokens between one edit and the next.
pub const max_gap = proof_of_recovery - 1

// Fixes are compared by how far the parser gets with them, up to this many tokens past the error.
const horizon = 50

// What all the errors of one repair share.
pub data Job { prices: read Prices, input: read Input }

// The parser is stuck at `input[error_at]`, and has this stack where a fix would begin.
pub data Site { prices: read Prices, stack: Stack, input: read Input, error_at: Size }

pub fn Job.site(self, stack: Stack, error_at: Size) -> Site {
  Site { prices: @prices, stack, input: @input, error_at }
}

pub fn Site.root(self) -> Branch { Branch { base: @stack } }

// Returns the branch after a token, or none if that can't come next as itself.
pub fn after(branch: Branch, token: Int, edit tree: Stacks, edit meter: Meter) -> Branch?
    fails Obstacle {
  // The meter pays for the token, each state that's copied and each reduction, except far down.
  claim if succeeds { old meter.left - meter.left >= 1 + branch.pushed.size }
  claim if succeeds and Stacks.unwind_far never called {
    old meter.left - meter.left == 1 + branch.pushed.size + Stacks.reduce.calls.size
  }

  meter.spend(1 + branch.pushed.size)

  // Most tokens are turned away at once, and needn't wait for a copy.
  if tree.tables.look_up(tree.top_of(branch), token) == 0 { return none }
  var next = copy branch
  if not tree.feed(edit next, token, () => meter.spend(1)) { return none }
  tree.settle(edit next, () => meter.spend(1))
  next
}

// The token that `input[at]` is read as, if it comes after this branch.
inline fn Site.reading_of(
  self,
  branch: Branch,
  at: Int,
  edit tree: Stacks,
  edit meter: Meter,
) -> Int fails Obstacle {
  @input.reading_of(at, keyword => {
    meter.spend(1 + branch.pushed.size)
    var trial = copy branch
    tree.feed(edit trial, keyword, () => meter.spend(1))
  })
}

// Returns the branch after `input[at]`, or none if that can't be read there.
pub fn Site.after_reading(
  self,
  branch: Branch,
  at: Int,
  edit tree: Stacks,
  edit meter: Meter,
) -> Branch? fails Obstacle {
  token = @reading_of(branch, at, edit tree, edit meter)
  after(branch, token, edit tree, edit meter)
}

// Reads on from `input[at]` until it's stuck or at `limit`, and returns where that is.
pub fn Site.reach(
  self,
  branch: Branch,
  at: Int,
  limit: Int,
  edit tree: Stacks,
  edit meter: Meter,
) -> Int fails Obstacle {
  // The meter pays for each token and each reduction, except far down. The caller pays for the
  // copy.
  claim if succeeds { old meter.left - meter.left >= result - at }
  claim if succeeds and Stacks.unwind_far never called {
    old meter.left - meter.left >= result - at + Stacks.reduce.calls.size
  }

  var trial = copy branch, next = at
  while next < min(limit, @input.tokens.size) {
    meter.spend(1)
    token = @reading_of(trial, next, edit tree, edit meter)
    if not tree.feed(edit trial, token, () => meter.spend(1)) { break }
    next += 1
  }

  next
}

// How far the parser has to read from `input[at]` to have recovered. Reading the user's last token
// counts, and whatever is missing after it is then an error of its own. Deleting that token
// doesn't, or throwing away the rest of the input would pass for a cheap fix.
pub fn Site.goal(self, at: Int) -> Int {
  end = @input.tokens.size - 1
  counted_from = max(at, @error_at)
  if counted_from == end { @input.tokens.size } else { min(counted_from + proof_of_recovery, end) }
}

// Whether the parser has recovered, if it goes on from `input[at]` with this branch.
fn Site.recovers(self, branch: Branch, at: Int, edit tree: Stacks, edit meter: Meter) -> Bool
    fails Obstacle {
  goal = @goal(at)
  @reach(branch, at, goal, edit tree, edit meter) >= goal
}

// The parser has this stack, and `input[at]` comes next.
pub data Place { branch: Branch, at: Size }

// Some edits, their cost, and the place that they lead to.
pub data Draft { edits: List<Edit>, cost: Int, place: Place }

// `shortfall` is how far before the horizon the parser is stuck again, and is negative if the edits
// themselves end beyond it. `rank` is their cost, plus the usual cost if it's stuck again.
pub data Fix { edits: List<Edit>, rank: Int, shortfall: Int }

// Ranks edits after which the parser recovers.
pub fn Site.judge(self, draft: Draft, edit tree: Stacks, edit meter: Meter) -> Fix fails Obstacle {
  horizon_end = min(@error_at + horizon, @input.tokens.size)
  shortfall =
    horizon_end - @reach(draft.place.branch, draft.place.at, horizon_end, edit tree, edit meter)
  @rank(draft.edits, shortfall)
}

// Ranks edits at this site's prices, whichever they were found at.
pub fn Site.rank(self, edits: [Edit], shortfall: Int) -> Fix {
  cost = edits.sum(change => {
    price = if change.inserted is some(token) {
      @prices.insertions[token]
    } else {
      @prices.deletion(change.at)
    }

    Int(price else panic("every pricing forbids the same edits"))
  })

  Fix { edits, rank: if shortfall > 0 { cost + @prices.usual } else { cost }, shortfall }
}

// Orders fixes that begin at different tokens, best first.
pub fn Fix.standing(self) -> (Int, Int, Int) { (@rank, max(@shortfall, 0), -@edits[0].at) }

pub fn Fix.beats(self, rival: Fix?) -> Bool {
  other = rival else return true
  @standing() < other.standing()
}

// Some edits, their cost, and the places where one more could be made.
data Node { edits: List<Edit>, cost: Int, places: List<Place> }

// An edit that has yet to be tried at one of a node's places. An insertion stands for each token
// of `prices.bands[band]` in turn. `cost` includes the node's.
data Move { cost: Int, node: Size, place: Size, change: Edit, band: Size = 0 }

// A search that tries the cheapest edits first, and equally cheap ones in the order that breaks
// ties. So a later way to a place is only of use if it has fewer edits, which `seen` counts.
pub type Search {
  max_edits: Size,
  seen: Map<Place, Size> = Map(),
  nodes: List<Node> = [],
  moves: Heap<Move> = Heap(),
  pub readonly best: Fix? = none,
}

pub fn Search.at_error(site: Site, max_edits: Size, edit tree: Stacks, edit meter: Meter) -> Search
    fails Obstacle {
  var search = Search { max_edits }
  place = Place { branch: site.root(), at: site.error_at }
  search.visit(site, Draft { edits: [], cost: 0, place }, edit tree, edit meter)
  search
}

// A search for the fixes whose first edit is at `input[start]`.
pub fn Search.before_error(site: Site, start: Size, max_edits: Size) -> Search {
  var search = Search { max_edits }
  place = Place { branch: site.root(), at: start }
  _ = search.mark(place, 0)
  search.add(site, Node { edits: [], cost: 0, places: [place] }, may_delete: true)
  search
}

// What the next move costs, or none if no move that's left could beat the best fix.
pub fn Search.next_cost(self) -> Int? {
  cost = try @moves.peek()?.cost
  if @is_too_dear(cost) { none } else { cost }
}

fn Search.is_too_dear(self, cost: Int) -> Bool { @best is some(best) and best.rank < cost }

// Why a search that has tried every move has found no fix.
pub fn Search.obstacle(self) -> Obstacle {
  if @nodes.any(node => node.edits.size + 1 >= @max_edits) { :out_of_edits } else { :dead_end }
}

// Tries every move that has this cost. Returns false if the meter fell to `reserve` first, which
// ends the search.
pub fn Search.try_all(
  edit self,
  cost: Int,
  site: Site,
  reserve: Int,
  edit tree: Stacks,
  edit meter: Meter,
) -> Bool fails Obstacle {
  while @next_cost() == cost {
    if not @try_move(site, reserve, edit tree, edit meter) { return false }
  }

  true
}

fn Search.try_move(
  edit self,
  site: Site,
  reserve: Int,
  edit tree: Stacks,
  edit meter: Meter,
) -> Bool fails Obstacle {
  move = @moves.pop((a, b) => comes_first(@nodes, a, b)) else panic("there's a next move")
  place = @nodes[move.node].places[move.place]
  if move.change.inserted is none {
    if meter.left <= reserve { return false }
    if place.at < site.input.tokens.size - 1 {
      edits = @nodes[move.node].edits + [move.change]
      next = Place { ..place, at: place.at + 1 }
      @visit(site, Draft { edits, cost: move.cost, place: next }, edit tree, edit meter)
    }

    return true
  }

  band = site.prices.bands[move.band]
  for token in band.start..band.end {
    if meter.left <= reserve { return false }
    branch = after(place.branch, token, edit tree, edit meter) else continue
    edits = @nodes[move.node].edits + [Edit { at: place.at, inserted: token }]
    next = Place { branch, at: place.at }
    @visit(site, Draft { edits, cost: move.cost, place: next }, edit tree, edit meter)
  }

  @queue_band(site, move.node, move.place, move.band + 1)
  true
}

// Records edits as a fix if they are one. Otherwise the next edit can come at the place that they
// lead to, or after any of the few tokens that can be read from there.
fn Search.visit(edit self, site: Site, take draft: Draft, edit tree: Stacks, edit meter: Meter)
    fails Obstacle {
  meter.spend(draft.edits.size)
  if not @mark(draft.place, draft.edits.size) { return }
  if site.recovers(draft.place.branch, draft.place.at, edit tree, edit meter) {
    fix = site.judge(draft, edit tree, edit meter)

    // One more insertion here may get further. Deleting more to avoid a later error could lose a
    // token that its own fix would keep.
    if fix.shortfall > 0 {
      node = Node { edits: draft.edits, cost: draft.cost, places: [draft.place] }
      @add(site, node, may_delete: false)
    }

    if @best is some(best) and (best.rank, best.shortfall) <= (fix.rank, fix.shortfall) { return }
    @best = fix
    return
  }

  // From the error on, the parser is stuck within `max_gap` tokens. Before it, this may have to
  // stop where a later way could read on, so it doesn't mark the places that it passes.
  is_before_error = draft.place.at < site.error_at
  var place = take draft.place, places = List<Place>()
  loop {
    places.push(place)
    if is_before_error and places.size > max_gap { break }
    place.branch = site.after_reading(place.branch, place.at, edit tree, edit meter) else break
    place.at += 1
    if not is_before_error and not @mark(place, draft.edits.size) { break }
  }

  @add(site, Node { edits: draft.edits, cost: draft.cost, places }, may_delete: true)
}

// Records a way to a place, or returns false if an earlier way makes it useless.
fn Search.mark(edit self, place: Place, edit_count: Size) -> Bool {
  edit fewest = @seen.get_or_insert(place, Size.largest())
  if fewest <= edit_count { return false }
  fewest = edit_count
  true
}

fn Search.add(edit self, site: Site, take added: Node, may_delete: Bool) {
  node = @nodes.size
  @nodes.push(added)
  if @nodes[node].edits.size == @max_edits { return }
  for place in 0..@nodes[node].places.size {
    @queue_band(site, node, place, 0)
    at = @nodes[node].places[place].at
    if may_delete and site.prices.deletion(at) is some(cost) {
      @queue(Move {
        cost: @nodes[node].cost + cost,
        node,
        place,
        change: Edit { at, inserted: none },
      })
    }
  }
}

// A place's bands are queued one at a time, since there can be one for every kind.
fn Search.queue_band(edit self, site: Site, node: Size, place: Size, band: Size) {
  tokens = site.prices.bands.get(band) else return
  change = Edit { at: @nodes[node].places[place].at, inserted: tokens.start }
  @queue(Move { cost: @nodes[node].cost + tokens.cost, node, place, change, band })
}

fn Search.queue(edit self, move: Move) {
  if not @is_too_dear(move.cost) { @moves.push(move, (a, b) => comes_first(@nodes, a, b)) }
}

// The cheaper move comes first. Otherwise the first edit that differs decides.
fn comes_first(nodes: [Node], a: Move, b: Move) -> Bool {
  if a.cost != b.cost { return a.cost < b.cost }
  if a.node == b.node { return tie_order(a.change) < tie_order(b.change) }

  // Nodes are made in this same order, which usually saves comparing their edits.
  if nodes[a.node].cost == nodes[b.node].cost { return a.node < b.node }

  before_a = nodes[a.node].edits
  before_b = nodes[b.node].edits
  var same = 0
  while same < min(before_a.size, before_b.size) and before_a[same] == before_b[same] { same += 1 }
  tie_order(before_a.get(same) else a.change) < tie_order(before_b.get(same) else b.change)
}

// Insertions come first, since they keep all that the user wrote.
fn tie_order(change: Edit) -> (Int, Int, Int) {
  if change.inserted is some(token) { (0, change.at, token) } else { (1, change.at, 0) }
}
