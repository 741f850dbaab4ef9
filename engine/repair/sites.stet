// What the searches and the fallback have in common: the error that they work on, how they try
// tokens there and pay for that, and how their fixes are ranked.

import ../inputs { Input }
import ./meter { Meter, Obstacle }
import ./prices { Prices, Pricing }
import ./stacks { Branch, Stacks }
import ./tape { Tape }

// Puts a token before the one with index `at`, or deletes that one if `inserted` is none.
pub data Edit { at: Size, inserted: Int? }

// A fix has worked once the parser has read this many of the user's tokens after it.
const proof_of_recovery = 3

// A fix has at most this many tokens between one edit and the next.
pub const max_gap = proof_of_recovery - 1

// Fixes are compared by how far the parser gets with them, up to this many tokens past the error.
const horizon = 50

// One syntax error, and the terms on which it may be fixed. The tape is stuck at the error.
pub data Site { input: read Input, tape: read Tape, prices: read Prices, max_edits: Size }

pub inline fn Site.error_at(self) -> Size { @tape.at }

// The stack at the error.
pub fn Site.root(self) -> Branch { Branch { base: @tape.stack } }

// What trying a token changes. All the errors of one repair share it.
pub data Workspace { tree: Stacks, meter: Meter }

// Returns the branch after a token, or none if that can't come next as itself.
pub fn after(branch: Branch, token: Int, edit work: Workspace) -> Branch? fails Obstacle {
  // The meter pays for the token, each state that's copied and each reduction, except far down.
  claim if succeeds {
    old work.meter.left - work.meter.left >= 1 + branch.pushed.size
  }

  claim if succeeds and Stacks.unwind_far never called {
    old work.meter.left - work.meter.left == 1 + branch.pushed.size + Stacks.reduce.calls.size
  }

  work.meter.spend(1 + branch.pushed.size)

  // Most tokens are turned away at once, and needn't wait for a copy.
  if work.tree.tables.look_up(work.tree.top_of(branch), token) == 0 { return none }
  var next = copy branch
  if not work.tree.feed(edit next, token, () => work.meter.spend(1)) { return none }
  work.tree.settle(edit next, () => work.meter.spend(1))
  next
}

// What token `at` is read as, if it comes after this branch.
inline fn Site.reading_of(self, branch: Branch, at: Int, edit work: Workspace) -> Int
    fails Obstacle {
  @input.reading_of(at, keyword => {
    work.meter.spend(1 + branch.pushed.size)
    var trial = copy branch
    work.tree.feed(edit trial, keyword, () => work.meter.spend(1))
  })
}

// Returns the branch after token `at`, or none if that can't be read there.
pub fn Site.after_reading(self, branch: Branch, at: Int, edit work: Workspace) -> Branch?
    fails Obstacle {
  token = @reading_of(branch, at, edit work)
  after(branch, token, edit work)
}

// Reads on from token `at` until it's stuck or at `limit`, and returns where that is.
pub fn Site.reach(self, branch: Branch, at: Int, limit: Int, edit work: Workspace) -> Int
    fails Obstacle {
  // The meter pays for each token and each reduction, except far down. The caller pays for the
  // copy.
  claim if succeeds { old work.meter.left - work.meter.left >= result - at }
  claim if succeeds and Stacks.unwind_far never called {
    old work.meter.left - work.meter.left >= result - at + Stacks.reduce.calls.size
  }

  var trial = copy branch, next = at
  while next < min(limit, @input.tokens.size) {
    work.meter.spend(1)
    token = @reading_of(trial, next, edit work)
    if not work.tree.feed(edit trial, token, () => work.meter.spend(1)) { break }
    next += 1
  }

  next
}

// How far the parser has to read from token `at` to have recovered. Reading the user's last token
// counts, and whatever is missing after it is then an error of its own. Deleting that token
// doesn't, or throwing away the rest of the input would pass for a cheap fix.
pub fn Site.goal(self, at: Int) -> Int {
  end = @input.tokens.size - 1
  counted_from = max(at, @error_at())
  if counted_from == end { @input.tokens.size } else { min(counted_from + proof_of_recovery, end) }
}

// Whether the parser has recovered, if it goes on from token `at` with this branch.
pub fn Site.recovers(self, branch: Branch, at: Int, edit work: Workspace) -> Bool fails Obstacle {
  goal = @goal(at)
  @reach(branch, at, goal, edit work) >= goal
}

// The parser has this stack, and token `at` comes next.
pub data Place { branch: Branch, at: Size }

// Some edits, their cost, and the place that they lead to.
pub data Draft { edits: List<Edit>, cost: Int, place: Place }

// `shortfall` is how far before the horizon the parser is stuck again, and is negative if the edits
// themselves end beyond it. `rank` is their cost, plus the usual cost if it's stuck again.
pub data Fix { edits: List<Edit>, rank: Int, shortfall: Int }

// Ranks edits after which the parser recovers.
pub fn Site.judge(self, draft: Draft, edit work: Workspace) -> Fix fails Obstacle {
  horizon_end = min(@error_at() + horizon, @input.tokens.size)
  shortfall = horizon_end - @reach(draft.place.branch, draft.place.at, horizon_end, edit work)
  @rank(draft.edits, shortfall)
}

// Ranks edits at this site's prices, whichever they were found at.
pub fn Site.rank(self, edits: [Edit], shortfall: Int) -> Fix {
  cost = edits.sum(change => {
    price = if change.inserted is some(token) {
      @prices.insertions[token]
    } else {
      @prices.deletion(change.at)
    }

    Int(price else panic("every pricing forbids the same edits"))
  })

  Fix { edits, rank: if shortfall > 0 { cost + @prices.usual } else { cost }, shortfall }
}

// Orders fixes that begin at different tokens, best first.
pub fn Fix.standing(self) -> (Int, Int, Int) { (@rank, max(@shortfall, 0), -@edits[0].at) }

pub fn Fix.beats(self, rival: Fix?) -> Bool {
  other = rival else return true
  @standing() < other.standing()
}

pub type Method = search | cheapest_ending | shortest_ending

// How a fix was found.
pub data Finder { pricing: Pricing, method: Method }

// Of fixes that stand alike, one found at the caller's prices wins, and then the earlier method.
pub fn Finder.tie_order(self) -> (Int, Int) { (Int(@pricing), Int(@method)) }
