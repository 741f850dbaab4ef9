// Searches for the cheapest edits that get the parser past one syntax error.

import ./meter { Meter, Obstacle }
import ./numbered
import ./tables { Branch, State, Tables }

// Puts a token before `input[at]`, or deletes `input[at]` if `inserted` is none.
pub data Edit { at: Size, inserted: Int? }

// A fix has worked once the parser has read this many of the user's tokens after it.
const proof_of_recovery = 3

// Fixes are compared by how far the parser gets with them, up to this many tokens past the error.
const horizon = 50

// The parser is stuck with this stack at `input[error_at]`. The input ends with the end token.
pub data Site { tables: read Tables, stack: [State], input: [i32], error_at: Size }

pub fn Site.root(self) -> Branch { Branch { kept: @stack.size } }

// Returns the branch after a token, or none if that can't come next.
pub fn Site.after(self, branch: Branch, token: Int, edit meter: Meter) -> Branch? fails Obstacle {
  // The meter pays for the token, each state that's copied and each reduction.
  claim if succeeds {
    old meter.left - meter.left == 1 + branch.pushed.size + Tables.apply.calls.size
  }

  meter.spend(1 + branch.pushed.size)
  var next = copy branch
  if not @tables.feed(@stack, edit next, token, (_, _) => meter.spend(1)) { return none }
  @tables.settle(@stack, edit next, () => meter.spend(1))
  next
}

// Reads on from `input[at]` until it's stuck or at `limit`, and returns where that is.
fn Site.reach(self, branch: Branch, at: Int, limit: Int, edit meter: Meter) -> Int fails Obstacle {
  // The meter pays for each token and each reduction. The caller pays for the copy.
  claim if succeeds {
    old meter.left - meter.left >= result - at + Tables.apply.calls.size
  }

  var trial = copy branch, next = at
  while next < min(limit, @input.size) {
    meter.spend(1)
    if not @tables.feed(@stack, edit trial, @input[next], (_, _) => meter.spend(1)) { break }
    next += 1
  }

  next
}

// Whether the parser has recovered, if it goes on from `input[at]` with this branch. Reading the
// user's last token counts, and whatever is missing after it is then an error of its own. Deleting
// that token doesn't, or throwing away the rest of the input would pass for a cheap fix.
pub fn Site.recovers(self, branch: Branch, at: Int, edit meter: Meter) -> Bool fails Obstacle {
  end = @input.size - 1
  goal = if at == end { @input.size } else { min(at + proof_of_recovery, end) }
  @reach(branch, at, goal, edit meter) >= goal
}

// The parser has this stack, and `input[at]` comes next.
data Place { branch: Branch, at: Size }

// Some edits, and the places where one more could be made. `is_fix` means that they work already.
data Node { edits: List<Edit>, places: List<Place>, is_fix: Bool = false }

// `cost` counts the edits, and one more if the parser is stuck again before the horizon.
data Fix { edits: List<Edit>, cost: Int, reach: Int }

// The state of a breadth-first search, in which every node of `frontier` has as many edits.
type Search { seen: Set<Place> = Set(), frontier: List<Node> = [], best: Fix? = none }

// Tries every fix with one edit, then every one with two, and so on. Of equally good ones it takes
// the first, and insertions come first since they keep all that the user wrote. Returns none if it
// has found nothing by the time that it's spent `effort` steps.
pub fn Site.cheapest_fix(self, max_edits: Size, effort: Int, edit meter: Meter) -> List<Edit>?
    fails Obstacle {
  reserve = meter.left - effort
  var search = Search {}
  search.visit(self, [], Place { branch: @root(), at: @error_at }, edit meter)
  for cost in 1..=max_edits {
    if search.best is some(best) and (best.cost < cost or best.reach >= @horizon_end()) { break }
    if search.frontier.is_empty() and search.best is none { fail :dead_end }
    for node in replace(edit search.frontier, []) {
      for place in node.places {
        for token in numbered.first_kind..@tables.token_count {
          if meter.left <= reserve { return search.best?.edits }
          branch = @after(place.branch, token, edit meter) else continue
          edits = node.edits + [Edit { at: place.at, inserted: token }]
          search.visit(self, edits, Place { branch, at: place.at }, edit meter)
        }
      }

      // Deleting more to avoid a later error could lose a token that its own fix would keep.
      if node.is_fix { continue }
      for place in node.places {
        if meter.left <= reserve { return search.best?.edits }
        if place.at == @input.size - 1 { continue }
        edits = node.edits + [Edit { at: place.at, inserted: none }]
        search.visit(self, edits, Place { ..place, at: place.at + 1 }, edit meter)
      }
    }
  }

  search.best?.edits else fail :out_of_edits
}

fn Site.horizon_end(self) -> Int { min(@error_at + horizon, @input.size) }

// Records edits as a fix if they are one. Otherwise the next edit can come at the place that they
// lead to, or after any of the few tokens that can be read from there.
fn Search.visit(edit self, site: Site, take edits: List<Edit>, take place: Place, edit meter: Meter)
    fails Obstacle {
  meter.spend(edits.size)
  if @seen.has(place) { return }
  if site.recovers(place.branch, place.at, edit meter) {
    @seen.add(place)
    reach = site.reach(place.branch, place.at, site.horizon_end(), edit meter)
    cost = edits.size + Int(reach < site.horizon_end())

    // One more insertion here may get further.
    if reach < site.horizon_end() {
      @frontier.push(Node { edits, places: [place], is_fix: true })
    }

    if @best is some(best) and (best.cost, -best.reach) <= (cost, -reach) { return }
    @best = Fix { edits, cost, reach }
    return
  }

  var places = List<Place>()
  while @seen.add(place) {
    places.push(place)
    place.branch = site.after(place.branch, site.input[place.at], edit meter) else break
    place.at += 1
  }

  @frontier.push(Node { edits, places })
}
