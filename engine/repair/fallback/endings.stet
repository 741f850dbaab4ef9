// Finds the lightest tokens that the parser would accept as the end of the input, from a stack.
//
// An ending finishes one of the top state's kernel items and reduces it, and then does the same for
// the state that this leads to. The best way on from each place is kept, so an error only has to
// measure the states that were pushed since the last one. That costs no steps, any more than
// reading them did.

import ../../numbered { Lightest }
import ../../tables { State }
import ../meter { Meter, Obstacle }
import ../stacks { Stack, Stacks }
import ./phrases { Ban, Finisher, Phrase, Phrasebook }

// A stack with one more state on it, and the tokens on which the parser wouldn't have got there.
data Place { below: Stack, top: State, ban: Ban = [] }

// The position of the place after the end token.
const accepted = 0

// The best way from a place to the end, which has `length` moves. `phrase` is the first that isn't
// empty, so spelling never walks down a long list. `next` is the position of the place after that.
data Way { weight: Int, length: Int, phrase: Phrase, next: Size }

// A move between the places at two positions. `order` is its index among those that `from` has.
data Link { from: Size, to: Size, phrase: Phrase, weight: Int, order: Size }

pub type Endings {
  book: Phrasebook,
  // A place has no way if nothing can finish the input from there.
  ways: Map<Place, Way?>,
}

pub fn Endings.new(finisher: Finisher, take lightest: Lightest) -> Endings {
  var ways = Map<Place, Way?>()
  ways[Place { below: -2, top: 0 }] = Way { weight: 0, length: 0, phrase: :empty, next: accepted }
  Endings { book: Phrasebook(finisher, lightest), ways }
}

// What's left of an ending: `pending` from last to first, and then the way at this position.
pub type Ending { pending: List<Phrase>, way: Size }

// Returns none if nothing can finish the input.
pub fn Endings.of(edit self, stack: Stack, tree: Stacks) -> Ending? {
  known = @ways.size
  way = @ways.position_or_insert(Place { below: tree.below(stack, 1), top: tree.top(stack) }, none)
  @find_ways(@explore(known, tree), known)
  if @ways.value_at(way) is none { none } else { Ending { pending: [], way } }
}

// Takes the next token from an ending. The last is the end token.
pub fn Endings.next_token(self, edit ending: Ending, edit meter: Meter) -> Int fails Obstacle {
  loop {
    meter.spend(1)
    match ending.pending.pop() else :empty {
      :token(token) => return token
      :pair(index) => ending.pending.extend([@book.pairs[index].1, @book.pairs[index].0])
      :empty => {
        way = @ways.value_at(ending.way) else panic("an ending only goes through places with ways")
        ending.pending.push(way.phrase)
        ending.way = way.next
      }
    }
  }
}

// Adds every place that those after the first `known` lead to, and returns the moves from them all.
fn Endings.explore(edit self, known: Size, tree: Stacks) -> List<Link> {
  var links = List<Link>(), from = known
  while from < @ways.size {
    place = copy @ways.key_at(from)
    for order, move in @book.moves(tree.tables, place.top, place.ban) {
      to = if move.is_last {
        accepted
      } else {
        below = tree.below(place.below, move.popped - 1)
        top = tree.tables.goto(tree.top(below), move.rule)
        @ways.position_or_insert(Place { below, top, ban: move.ban }, none)
      }

      links.push(Link { from, to, phrase: move.phrase, weight: move.weight, order })
    }

    from += 1
  }

  links
}

// This is Dijkstra's algorithm, run backward from the places that were known. A tie goes to the way
// with fewer moves and then to the earlier move, so it doesn't depend on which places those were.
fn Endings.find_ways(edit self, take links: List<Link>, known: Size) {
  links.sort_by_int(link => link.to)
  var ready = Heap<(Int, Int, Size, Size)>()
  @offer(links, 0, known, edit ready)
  while ready.pop((a, b) => a < b) is some((weight, length, _, index)) {
    link = links[index]
    if @ways.value_at(link.from) is not none { continue }
    rest = @ways.value_at(link.to) else panic("a link is offered once its end has a way")
    @ways.value_at(link.from) = if link.phrase == :empty {
      Way { ..rest, length }
    } else {
      Way { weight, length, phrase: link.phrase, next: link.to }
    }

    @offer(links, link.from, link.from + 1, edit ready)
  }
}

// Queues the links to the places at `start..end`.
fn Endings.offer(
  self,
  links: [Link],
  start: Size,
  end: Size,
  edit ready: Heap<(Int, Int, Size, Size)>,
) {
  for index in links.partition_point(link => link.to < start)..links.size {
    link = links[index]
    if link.to >= end { break }
    rest = @ways.value_at(link.to) else continue
    weight = rest.weight.saturating_add(link.weight)
    ready.push((weight, rest.length + 1, link.order, index), (a, b) => a < b)
  }
}
