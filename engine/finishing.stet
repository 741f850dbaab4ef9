// Repairs the errors that take too many edits for an exhaustive search, such as a deeply nested
// input that's cut off, or a long run of junk.
//
// This is Röhrich's method. It works out the shortest way to finish the input from where the parser
// is stuck, and then inserts the start of that, and deletes tokens, until the two meet. Without
// conflicts that always works, since at worst it deletes all the rest and inserts the whole ending.

import ./cores { Item }
import ./numbered { Numbered }
import ./meter { Meter, Obstacle }
import ./search { Edit, Site }
import ./tables { Branch, State }

// `kernels` has the kernel items of each of the tables' states.
pub type Finisher { grammar: Numbered, kernels: List<List<Item>> }

pub fn Finisher.new(take grammar: Numbered, take kernels: List<List<Item>>) -> Finisher {
  Finisher { grammar, kernels }
}

pub fn Finisher.rough_fix(self, site: Site, max_edits: Size, edit meter: Meter) -> List<Edit>
    fails Obstacle {
  // This is one more token than could be paid for, so a cut-off ending never looks like a whole
  // one.
  symbols = @shortest_ending(site, edit meter)
  ending = @spell(symbols, min(max_edits, meter.left) + 1, edit meter)

  // Each branch has read one more token of the ending. Precedence can forbid the next.
  var branches: List<Branch> = [site.root()]
  for token in ending {
    if token == numbered.end_token { break }
    branches.push(site.after(branches[branches.size - 1], token, edit meter) else break)
  }

  unread = site.input.size - 1 - site.error_at
  for cost in 1..=max_edits {
    if cost > unread + branches.size - 1 { fail :dead_end }
    for inserted in reverse max(cost - unread, 0)..min(cost + 1, branches.size) {
      resume_at = site.error_at + cost - inserted
      meter.spend(1 + branches[inserted].pushed.size)
      if not site.recovers(branches[inserted], resume_at, edit meter) { continue }

      var edits = ending[..inserted].map(token => Edit { at: site.error_at, inserted: token })
      for at in site.error_at..resume_at { edits.push(Edit { at, inserted: none }) }
      return edits
    }
  }

  fail :out_of_edits
}

fn Finisher.spell(self, symbols: [Int], limit: Size, edit meter: Meter) -> List<Int>
    fails Obstacle {
  tokens = @grammar.spell(symbols, limit, size => meter.spend(size))
  meter.spend(tokens.size)
  tokens
}

// The first `kept` states of the site's stack, and then `top`.
data Place { kept: Int, top: State }

// The best known way to a place, which ends by finishing `item` in the one before.
data Way { size: Int, previous: Place, item: Item }

// Returns the symbols that finish the input in the fewest tokens, whatever precedence says. This is
// Dijkstra's algorithm, where a move finishes one of the top state's kernel items and reduces it.
fn Finisher.shortest_ending(self, site: Site, edit meter: Meter) -> List<Int> fails Obstacle {
  first = Place { kept: site.stack.size - 1, top: site.stack[site.stack.size - 1] }
  accepted = Place { kept: -1, top: 0 }
  var ways = Map<Place, Way>(), frontier = Heap<(Int, Int, State)>()
  frontier.push((0, first.kept, first.top), (a, b) => a < b)
  while frontier.pop((a, b) => a < b) is some((size, kept, top)) {
    place = Place { kept, top }
    if place == accepted { return @symbols_to(accepted, ways) }
    if ways.get(place) is some(best) and best.size < size { continue }

    for item in @kernels[top] {
      further = size.saturating_add(@shortest_rest(item, edit meter) else continue)
      next = if item.rule == @grammar.goal_rule() {
        accepted
      } else {
        Place {
          kept: kept + 1 - item.dot,
          top: site.tables.goto(site.stack[kept - item.dot], item.rule),
        }
      }

      if next == first or (ways.get(next) is some(best) and best.size <= further) { continue }
      ways[next] = Way { size: further, previous: place, item }
      frontier.push((further, next.kept, next.top), (a, b) => a < b)
    }
  }

  fail :dead_end
}

// Returns none only for the goal rule of a grammar that has no sentences.
fn Finisher.shortest_rest(self, item: Item, edit meter: Meter) -> Int? fails Obstacle {
  // The meter pays for each symbol, however long the rule is.
  claim if succeeds {
    old meter.left - meter.left == 1 + cores.rest(@grammar, item).size
  }

  symbols = cores.rest(@grammar, item)
  meter.spend(1 + symbols.size)
  var size = 0
  for symbol in symbols {
    size = size.saturating_add(try @grammar.shortest_size(symbol))
  }

  size
}

fn Finisher.symbols_to(self, goal: Place, ways: Map<Place, Way>) -> List<Int> {
  var items = List<Item>(), place = goal
  while ways.get(place) is some(way) {
    items.push(way.item)
    place = way.previous
  }

  var symbols = List<Int>()
  for item in reverse items { symbols.extend(cores.rest(@grammar, item)) }
  symbols
}
