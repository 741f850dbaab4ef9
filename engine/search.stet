// Searches for the cheapest edits that get the parser past one syntax error.

import ./meter { Meter, Obstacle }
import ./prices { Prices }
import ./tables { Branch, State, Tables }

// Puts a token before `input[at]`, or deletes `input[at]` if `inserted` is none.
pub data Edit { at: Size, inserted: Int? }

// A fix has worked once the parser has read this many of the user's tokens after it.
const proof_of_recovery = 3

// Fixes are compared by how far the parser gets with them, up to this many tokens past the error.
const horizon = 50

// The parser is stuck with this stack at `input[error_at]`. The input ends with the end token.
pub data Site {
  tables: read Tables,
  prices: read Prices,
  stack: [State],
  input: [i32],
  error_at: Size,
}

pub fn Site.root(self) -> Branch { Branch { kept: @stack.size } }

// Returns the branch after a token, or none if that can't come next.
pub fn Site.after(self, branch: Branch, token: Int, edit meter: Meter) -> Branch? fails Obstacle {
  // The meter pays for the token, each state that's copied and each reduction.
  claim if succeeds {
    old meter.left - meter.left == 1 + branch.pushed.size + Tables.apply.calls.size
  }

  meter.spend(1 + branch.pushed.size)
  var next = copy branch
  if not @tables.feed(@stack, edit next, token, (_, _) => meter.spend(1)) { return none }
  @tables.settle(@stack, edit next, () => meter.spend(1))
  next
}

// Reads on from `input[at]` until it's stuck or at `limit`, and returns where that is.
fn Site.reach(self, branch: Branch, at: Int, limit: Int, edit meter: Meter) -> Int fails Obstacle {
  // The meter pays for each token and each reduction. The caller pays for the copy.
  claim if succeeds {
    old meter.left - meter.left >= result - at + Tables.apply.calls.size
  }

  var trial = copy branch, next = at
  while next < min(limit, @input.size) {
    meter.spend(1)
    if not @tables.feed(@stack, edit trial, @input[next], (_, _) => meter.spend(1)) { break }
    next += 1
  }

  next
}

// Whether the parser has recovered, if it goes on from `input[at]` with this branch. Reading the
// user's last token counts, and whatever is missing after it is then an error of its own. Deleting
// that token doesn't, or throwing away the rest of the input would pass for a cheap fix.
pub fn Site.recovers(self, branch: Branch, at: Int, edit meter: Meter) -> Bool fails Obstacle {
  end = @input.size - 1
  goal = if at == end { @input.size } else { min(at + proof_of_recovery, end) }
  @reach(branch, at, goal, edit meter) >= goal
}

// The parser has this stack, and `input[at]` comes next.
data Place { branch: Branch, at: Size }

// Some edits, their cost, and the places where one more could be made.
data Node { edits: List<Edit>, cost: Int, places: List<Place> }

// An edit that has yet to be tried at one of a node's places. An insertion stands for each token
// of `prices.runs[run]` in turn. `cost` includes the node's.
data Move { cost: Int, node: Size, place: Size, change: Edit, run: Size = 0 }

// `rank` is the edits' cost, plus the usual cost if the parser is stuck again before the horizon.
data Fix { edits: List<Edit>, rank: Int, reach: Int }

// A search that tries the cheapest edits first, and equally cheap ones in the order that breaks
// ties. So a later way to a place is only of use if it has fewer edits, which `seen` counts.
type Search {
  max_edits: Size,
  seen: Map<Place, Size> = Map(),
  nodes: List<Node> = [],
  moves: Heap<Move> = Heap(),
  best: Fix? = none,
}

// Returns the best fix that has at most `max_edits` edits. Once it's spent `effort` steps, it
// returns the best so far, if there is one.
pub fn Site.cheapest_fix(self, max_edits: Size, effort: Int, edit meter: Meter) -> List<Edit>?
    fails Obstacle {
  reserve = meter.left - effort
  var search = Search { max_edits }
  search.visit(self, [], 0, Place { branch: @root(), at: @error_at }, edit meter)
  while search.next_cost() is not none {
    if not search.try_move(self, reserve, edit meter) { return search.best?.edits }
  }

  search.best?.edits else fail search.obstacle()
}

fn Site.horizon_end(self) -> Int { min(@error_at + horizon, @input.size) }

// What the next move costs, or none if no move that's left could beat the best fix.
fn Search.next_cost(self) -> Int? {
  cost = try @moves.peek()?.cost
  if @is_too_dear(cost) { none } else { cost }
}

fn Search.is_too_dear(self, cost: Int) -> Bool { @best is some(best) and best.rank < cost }

// Why a search that has tried every move has found no fix.
fn Search.obstacle(self) -> Obstacle {
  if @nodes.any(node => node.edits.size + 1 >= @max_edits) { :out_of_edits } else { :dead_end }
}

// Tries the next move. Returns false if the meter fell to `reserve` first, which ends the search.
fn Search.try_move(edit self, site: Site, reserve: Int, edit meter: Meter) -> Bool fails Obstacle {
  move = @moves.pop((a, b) => comes_first(@nodes, a, b)) else panic("there's a next move")
  place = @nodes[move.node].places[move.place]
  if move.change.inserted is none {
    if meter.left <= reserve { return false }
    if place.at < site.input.size - 1 {
      edits = @nodes[move.node].edits + [move.change]
      @visit(site, edits, move.cost, Place { ..place, at: place.at + 1 }, edit meter)
    }

    return true
  }

  run = site.prices.runs[move.run]
  for token in run.start..run.end {
    if meter.left <= reserve { return false }
    branch = site.after(place.branch, token, edit meter) else continue
    edits = @nodes[move.node].edits + [Edit { at: place.at, inserted: token }]
    @visit(site, edits, move.cost, Place { branch, at: place.at }, edit meter)
  }

  @queue_run(site, move.node, move.place, move.run + 1)
  true
}

// Records edits as a fix if they are one. Otherwise the next edit can come at the place that they
// lead to, or after any of the few tokens that can be read from there.
fn Search.visit(
  edit self,
  site: Site,
  take edits: List<Edit>,
  cost: Int,
  take place: Place,
  edit meter: Meter,
) fails Obstacle {
  meter.spend(edits.size)
  if not @mark(place, edits.size) { return }
  if site.recovers(place.branch, place.at, edit meter) {
    reach = site.reach(place.branch, place.at, site.horizon_end(), edit meter)
    is_stuck_again = reach < site.horizon_end()
    rank = if is_stuck_again { cost + site.prices.usual } else { cost }

    // One more insertion here may get further. Deleting more to avoid a later error could lose a
    // token that its own fix would keep.
    if is_stuck_again {
      @add(site, Node { edits, cost, places: [place] }, may_delete: false)
    }

    if @best is some(best) and (best.rank, -best.reach) <= (rank, -reach) { return }
    @best = Fix { edits, rank, reach }
    return
  }

  var places = List<Place>()
  loop {
    places.push(place)
    place.branch = site.after(place.branch, site.input[place.at], edit meter) else break
    place.at += 1
    if not @mark(place, edits.size) { break }
  }

  @add(site, Node { edits, cost, places }, may_delete: true)
}

// Records a way to a place, or returns false if an earlier way makes it useless.
fn Search.mark(edit self, place: Place, edit_count: Size) -> Bool {
  edit fewest = @seen.get_or_insert(place, Size.largest())
  if fewest <= edit_count { return false }
  fewest = edit_count
  true
}

fn Search.add(edit self, site: Site, take added: Node, may_delete: Bool) {
  node = @nodes.size
  @nodes.push(added)
  if @nodes[node].edits.size == @max_edits { return }
  for place in 0..@nodes[node].places.size {
    @queue_run(site, node, place, 0)
    at = @nodes[node].places[place].at
    if may_delete and site.prices.deletion(at) is some(cost) {
      @queue(Move {
        cost: @nodes[node].cost + cost,
        node,
        place,
        change: Edit { at, inserted: none },
      })
    }
  }
}

// A place's runs are queued one at a time, since there can be one for every kind.
fn Search.queue_run(edit self, site: Site, node: Size, place: Size, run: Size) {
  tokens = site.prices.runs.get(run) else return
  change = Edit { at: @nodes[node].places[place].at, inserted: tokens.start }
  @queue(Move { cost: @nodes[node].cost + tokens.cost, node, place, change, run })
}

fn Search.queue(edit self, move: Move) {
  if not @is_too_dear(move.cost) { @moves.push(move, (a, b) => comes_first(@nodes, a, b)) }
}

// The cheaper move comes first. Otherwise the first edit that differs decides.
fn comes_first(nodes: [Node], a: Move, b: Move) -> Bool {
  if a.cost != b.cost { return a.cost < b.cost }
  if a.node == b.node { return tie_order(a.change) < tie_order(b.change) }

  // Nodes are made in this same order, which usually saves comparing their edits.
  if nodes[a.node].cost == nodes[b.node].cost { return a.node < b.node }

  before_a = nodes[a.node].edits
  before_b = nodes[b.node].edits
  var same = 0
  while same < min(before_a.size, before_b.size) and before_a[same] == before_b[same] { same += 1 }
  tie_order(before_a.get(same) else a.change) < tie_order(before_b.get(same) else b.change)
}

// Insertions come first, since they keep all that the user wrote.
fn tie_order(change: Edit) -> (Int, Int, Int) {
  if change.inserted is some(token) { (0, change.at, token) } else { (1, change.at, 0) }
}
