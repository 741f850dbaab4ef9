// Finds the lightest tokens that finish the input from a stack.
//
// An ending finishes one of the top state's kernel items and reduces it, and then does the same for
// the state that this leads to. The best way on from each place is kept, so an error only has to
// measure the states that were pushed since the last one. That costs no steps, any more than
// reading them did.

import ./cores { Item }
import ./meter { Meter, Obstacle }
import ./numbered { Lightest, Numbered }
import ./stacks { Stack, Stacks }
import ./tables { State }

// `kernels` has the kernel items of each of the tables' states.
pub data Finisher { grammar: Numbered, kernels: List<List<Item>> }

// A stack with one more state on it.
data Place { below: Stack, top: State }

// The place after the end token. No stack has this index.
const accepted = Place { below: -2, top: 0 }

// Finishes an item, with tokens that weigh this much.
data Move { item: Item, weight: Int }

// The best way from a place to the end, which has `length` moves. `move` is the first that has any
// tokens, so spelling never walks down a long list. `next` is the position of the place after that.
data Way { weight: Int, length: Int, move: Move, next: Size }

// A move between the places at two positions. `order` is its index among those that `from` has.
data Link { from: Size, to: Size, move: Move, order: Size }

pub type Endings {
  finisher: read Finisher,
  lightest: Lightest,
  moves: Map<State, List<Move>>,
  // A place has no way if nothing can finish the input from there.
  ways: Map<Place, Way?>,
}

pub fn Endings.new(finisher: Finisher, take lightest: Lightest) -> Endings {
  nothing = Move { item: Item { rule: 0, dot: 0 }, weight: 0 }
  var ways = Map<Place, Way?>()
  ways[accepted] = Way { weight: 0, length: 0, move: nothing, next: 0 }
  Endings { finisher, lightest, moves: Map(), ways }
}

// What's left of an ending: `pending` from last to first, and then the way at this position.
pub type Ending { pending: List<Int>, way: Size }

// Returns none if nothing can finish the input.
pub fn Endings.of(edit self, stack: Stack, tree: Stacks) -> Ending? {
  known = @ways.size
  way = @ways.position_or_insert(Place { below: tree.below(stack, 1), top: tree.top(stack) }, none)
  @find_ways(@explore(known, tree), known)
  if @ways.value_at(way) is none { none } else { Ending { pending: [], way } }
}

// Takes the next token from an ending. The last is the end token.
pub fn Endings.next_token(self, edit ending: Ending, edit meter: Meter) -> Int fails Obstacle {
  loop {
    symbol = ending.pending.pop() else {
      way = @ways.value_at(ending.way) else panic("an ending only goes through places with ways")
      ending.pending = cores.rest(@finisher.grammar, way.move.item).reversed()
      ending.way = way.next
      continue
    }

    meter.spend(1)
    if @finisher.grammar.is_token(symbol) { return symbol }

    // An empty sentence is skipped whole, since its derivation can be exponentially large.
    if @lightest.weights[symbol] == 0 { continue }
    rule = @lightest.rules[symbol] else panic("only names that have a sentence are spelled")
    ending.pending.append(@finisher.grammar.rules[rule].symbols.reversed())
  }
}

// Adds every place that those after the first `known` lead to, and returns the moves from them all.
fn Endings.explore(edit self, known: Size, tree: Stacks) -> List<Link> {
  var links = List<Link>(), from = known
  while from < @ways.size {
    place = @ways.key_at(from)
    moves = @moves.get_or_insert_by(place.top, () => moves_of(@finisher, @lightest, place.top))
    for order, move in moves {
      next = if move.item.rule == @finisher.grammar.goal_rule() {
        accepted
      } else {
        below = tree.below(place.below, move.item.dot - 1)
        Place { below, top: tree.tables.goto(tree.top(below), move.item.rule) }
      }

      links.push(Link { from, to: @ways.position_or_insert(next, none), move, order })
    }

    from += 1
  }

  links
}

fn moves_of(finisher: Finisher, lightest: Lightest, state: State) -> List<Move> {
  finisher.kernels[state].filter_map(item => {
    var weight = 0
    for symbol in cores.rest(finisher.grammar, item) {
      weight = weight.saturating_add(try lightest.weights[symbol])
    }

    // Left recursion only leads back to the same place.
    rule = finisher.grammar.rules[item.rule]
    if item.dot == 1 and rule.symbols[0] == rule.name { none } else { Move { item, weight } }
  })
}

// This is Dijkstra's algorithm, run backward from the places that were known. A tie goes to the way
// with fewer moves and then to the earlier move, so it doesn't depend on which places those were.
fn Endings.find_ways(edit self, take links: List<Link>, known: Size) {
  links.sort_by_int(link => link.to)
  var ready = Heap<(Int, Int, Size, Size)>()
  @offer(links, 0, known, edit ready)
  while ready.pop((a, b) => a < b) is some((weight, length, _, index)) {
    link = links[index]
    if @ways.value_at(link.from) is not none { continue }
    rest = @ways.value_at(link.to) else panic("a link is offered once its end has a way")
    @ways.value_at(link.from) = if link.move.weight == 0 {
      Way { ..rest, length }
    } else {
      Way { weight, length, move: link.move, next: link.to }
    }

    @offer(links, link.from, link.from + 1, edit ready)
  }
}

// Queues the links to the places at `start..end`.
fn Endings.offer(
  self,
  links: [Link],
  start: Size,
  end: Size,
  edit ready: Heap<(Int, Int, Size, Size)>,
) {
  for index in links.partition_point(link => link.to < start)..links.size {
    link = links[index]
    if link.to >= end { break }
    rest = @ways.value_at(link.to) else continue
    weight = rest.weight.saturating_add(link.move.weight)
    ready.push((weight, rest.length + 1, link.order, index), (a, b) => a < b)
  }
}
