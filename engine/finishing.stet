// Repairs the errors that take too many edits for an exhaustive search, such as a deeply nested
// input that's cut off, or a long run of junk.
//
// This is Röhrich's method. It works out the cheapest way to finish the input from where the parser
// is stuck, and then inserts the start of that, and deletes tokens, until the two meet. Without
// conflicts or forbidden edits that always works, since at worst it deletes all the rest and
// inserts the whole ending.

import ./cores { Item }
import ./numbered { Lightest, Numbered }
import ./meter { Meter, Obstacle }
import ./prices { Prices }
import ./search { Draft, Edit, Site }
import ./stacks { Branch, Stack, Stacks }
import ./tables { State }

// `kernels` has the kernel items of each of the tables' states.
pub type Finisher { grammar: Numbered, kernels: List<List<Item>> }

pub fn Finisher.new(take grammar: Numbered, take kernels: List<List<Item>>) -> Finisher {
  Finisher { grammar, kernels }
}

// Each symbol's cheapest and shortest sentences, of those that may be inserted.
pub type Fillers { cheapest: Lightest, shortest: Lightest }

// With this added to each token's cost, the shorter of two endings is the lighter, and cost only
// breaks a tie. That holds up to four million tokens.
const weight_of_length = 1 << 32

// A token that may not be inserted is only part of an ending if every ending has one. What comes
// before it is still of use, since the user may have written that token further on.
const weight_of_forbidden = 1 << 60

// Returns none if every insertion has the usual cost, since the grammar's own shortest sentences
// will do.
pub fn Finisher.fillers(self, prices: Prices) -> Fillers? {
  if prices.insertions.all(cost => cost == prices.usual) { return none }
  Fillers { cheapest: @lightest(prices, 0), shortest: @lightest(prices, weight_of_length) }
}

fn Finisher.lightest(self, prices: Prices, extra: Int) -> Lightest {
  weights = prices.insertions.map(price => price.map(cost => cost + extra) else weight_of_forbidden)
  Lightest(@grammar.rules, weights, @grammar.symbol_count())
}

pub fn Finisher.rough_fix(
  self,
  site: Site,
  fillers: Fillers?,
  max_edits: Size,
  edit tree: Stacks,
  edit meter: Meter,
) -> Draft fails Obstacle {
  allowed = fillers else return @fix_with(@grammar.shortest, site, max_edits, edit tree, edit meter)
  @fix_with(allowed.cheapest, site, max_edits, edit tree, edit meter) catch obstacle {
    if obstacle == :out_of_steps { fail obstacle }

    // A dearer ending may fit the edits that are left.
    @fix_with(allowed.shortest, site, max_edits, edit tree, edit meter)
  }
}

// Inserts the start of an ending, and then deletes some tokens.
data Splice { inserted: Size, deleted: Size, cost: Int }

fn is_better(a: Splice, b: Splice) -> Bool {
  a.cost < b.cost or (a.cost == b.cost and a.inserted > b.inserted)
}

fn Finisher.fix_with(
  self,
  lightest: Lightest,
  site: Site,
  max_edits: Size,
  edit tree: Stacks,
  edit meter: Meter,
) -> Draft fails Obstacle {
  // This is one more token than could be paid for, so a cut-off ending never looks like a whole
  // one.
  symbols = @lightest_ending(lightest, site, tree, edit meter)
  ending = @spell(lightest, symbols, min(max_edits, meter.left) + 1, edit meter)

  // Each branch has read one more token of the ending. Precedence or the policy can forbid the
  // next.
  var branches: List<Branch> = [site.root()]
  for token in ending {
    if token == numbered.end_token or site.prices.insertions[token] is none { break }
    branches.push(
      search.after(branches[branches.size - 1], token, edit tree, edit meter) else break
    )
  }

  var splices = Heap<Splice>(), obstacle = Obstacle.dead_end
  splices.push(Splice { inserted: 0, deleted: 0, cost: 0 }, is_better)
  while splices.peek() is some(Splice { inserted, deleted, cost }) {
    resume_at = site.error_at + deleted
    if inserted + deleted > 0 {
      meter.spend(1 + branches[inserted].pushed.size)
      if site.recovers(branches[inserted], resume_at, edit tree, edit meter) {
        var edits = ending[..inserted].map(token => Edit { at: site.error_at, inserted: token })
        for at in site.error_at..resume_at { edits.push(Edit { at, inserted: none }) }
        place = search.Place { branch: branches[inserted], at: resume_at }
        return Draft { edits, cost, place }
      }
    }

    has_room = inserted + deleted < max_edits
    if not has_room { obstacle = :out_of_edits }
    if has_room
        and resume_at < site.input.size - 1
        and site.prices.deletion(resume_at) is some(price) {
      splices.replace_first(
        Splice { inserted, deleted: deleted + 1, cost: cost + price },
        is_better,
      )
    } else {
      splices.pop(is_better)
    }

    if has_room and deleted == 0 and inserted + 1 < branches.size {
      price = site.prices.insertions[ending[inserted]] else panic("a branch's token is allowed")
      splices.push(Splice { inserted: inserted + 1, deleted, cost: cost + price }, is_better)
    }
  }

  fail obstacle
}

fn Finisher.spell(
  self,
  lightest: Lightest,
  symbols: [Int],
  limit: Size,
  edit meter: Meter,
) -> List<Int> fails Obstacle {
  tokens = @grammar.spell(lightest, symbols, limit, size => meter.spend(size))
  meter.spend(tokens.size)
  tokens
}

// Some of the site's stack, and then `top`.
data Place { kept: Stack, top: State }

// The best known way to a place, which ends by finishing `item` in the one before.
data Way { weight: Int, previous: Place, item: Item }

// Returns the symbols that finish the input in the lightest tokens, whatever precedence says. This
// is Dijkstra's algorithm, where a move finishes one of the top state's kernel items and reduces
// it.
fn Finisher.lightest_ending(
  self,
  lightest: Lightest,
  site: Site,
  tree: Stacks,
  edit meter: Meter,
) -> List<Int> fails Obstacle {
  first = Place { kept: tree.below(site.stack, 1), top: tree.top(site.stack) }
  accepted = Place { kept: -2, top: 0 }
  var ways = Map<Place, Way>(), frontier = Heap<(Int, Int, State)>()
  frontier.push((0, first.kept, first.top), (a, b) => a < b)
  while frontier.pop((a, b) => a < b) is some((weight, kept, top)) {
    place = Place { kept, top }
    if place == accepted { return @symbols_to(accepted, ways) }
    if ways.get(place) is some(best) and best.weight < weight { continue }

    for item in @kernels[top] {
      further = weight.saturating_add(@weight_of_rest(lightest, item, edit meter) else continue)
      next = if item.rule == @grammar.goal_rule() {
        accepted
      } else {
        below = tree.below(kept, item.dot - 1)
        Place { kept: below, top: tree.tables.goto(tree.top(below), item.rule) }
      }

      if next == first or (ways.get(next) is some(best) and best.weight <= further) { continue }
      ways[next] = Way { weight: further, previous: place, item }
      frontier.push((further, next.kept, next.top), (a, b) => a < b)
    }
  }

  fail :dead_end
}

// Returns none if one of the symbols has no sentence.
fn Finisher.weight_of_rest(self, lightest: Lightest, item: Item, edit meter: Meter) -> Int?
    fails Obstacle {
  // The meter pays for each symbol, however long the rule is.
  claim if succeeds {
    old meter.left - meter.left == 1 + cores.rest(@grammar, item).size
  }

  symbols = cores.rest(@grammar, item)
  meter.spend(1 + symbols.size)
  var weight = 0
  for symbol in symbols { weight = weight.saturating_add(try lightest.weights[symbol]) }

  weight
}

fn Finisher.symbols_to(self, goal: Place, ways: Map<Place, Way>) -> List<Int> {
  var items = List<Item>(), place = goal
  while ways.get(place) is some(way) {
    items.push(way.item)
    place = way.previous
  }

  var symbols = List<Int>()
  for item in reverse items { symbols.extend(cores.rest(@grammar, item)) }
  symbols
}
