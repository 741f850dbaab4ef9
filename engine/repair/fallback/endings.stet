// Finds the lightest tokens that the parser would accept as the end of the input, from a stack.
//
// An ending finishes one of the top state's kernel items and reduces it, and then does the same for
// the state that this leads to. The best way on from each stage is kept, so an error only has to
// measure the states that were pushed since the last one. That costs no steps, any more than
// reading them did.

import ../../numbered { Lightest }
import ../../tables { State }
import ../meter { Meter, Obstacle }
import ../stacks { Stack, Stacks }
import ./phrases { Ban, Blueprint, Phrase, Phrasebook }

// How far an ending has got: a stack with one more state on it, and the tokens on which the parser
// wouldn't have got there.
data Stage { below: Stack, top: State, ban: Ban = [] }

// The position of the stage after the end token.
const accepted = 0

// The best way from a stage to the end, which has `length` completions. `phrase` is the first that
// isn't empty, so spelling never walks down a long list. `next` is the position of the stage after
// that.
data Way { weight: Int, length: Int, phrase: Phrase, next: Size }

// A completion between the stages at two positions. `order` is its index among those that `from`
// has.
data Link { from: Size, to: Size, phrase: Phrase, weight: Int, order: Size }

pub type Endings {
  book: Phrasebook,
  // A stage has no way if nothing can finish the input from there.
  ways: Map<Stage, Way?>,
}

pub fn Endings.new(blueprint: Blueprint, take lightest: Lightest) -> Endings {
  var ways = Map<Stage, Way?>()
  ways[Stage { below: -2, top: 0 }] = Way { weight: 0, length: 0, phrase: :empty, next: accepted }
  Endings { book: Phrasebook(blueprint, lightest), ways }
}

// What's left of an ending: `pending` from last to first, and then the way at this position.
pub type Ending { pending: List<Phrase>, way: Size }

// Returns none if nothing can finish the input.
pub fn Endings.of(edit self, stack: Stack, tree: Stacks) -> Ending? {
  known = @ways.size
  way = @ways.position_or_insert(Stage { below: tree.below(stack, 1), top: tree.top(stack) }, none)
  @find_ways(@explore(known, tree), known)
  if @ways.value_at(way) is none { none } else { Ending { pending: [], way } }
}

// Takes the next token from an ending. The last is the end token.
pub fn Endings.next_token(self, edit ending: Ending, edit meter: Meter) -> Int fails Obstacle {
  loop {
    meter.spend(1)
    match ending.pending.pop() else :empty {
      :token(token) => return token
      :pair(index) => ending.pending.extend([@book.pairs[index].1, @book.pairs[index].0])
      :empty => {
        way = @ways.value_at(ending.way) else panic("an ending only goes through stages with ways")
        ending.pending.push(way.phrase)
        ending.way = way.next
      }
    }
  }
}

// Adds every stage that those after the first `known` lead to, and returns the completions from
// them all.
fn Endings.explore(edit self, known: Size, tree: Stacks) -> List<Link> {
  var links = List<Link>(), from = known
  while from < @ways.size {
    stage = copy @ways.key_at(from)
    for order, completion in @book.completions(tree.tables, stage.top, stage.ban) {
      to = if completion.is_last {
        accepted
      } else {
        below = tree.below(stage.below, completion.popped - 1)
        top = tree.tables.goto(tree.top(below), completion.rule)
        @ways.position_or_insert(Stage { below, top, ban: completion.ban }, none)
      }

      links.push(Link { from, to, phrase: completion.phrase, weight: completion.weight, order })
    }

    from += 1
  }

  links
}

// This is Dijkstra's algorithm, run backward from the stages that were known. A tie goes to the way
// with fewer completions and then to the earlier completion, so it doesn't depend on which stages
// those were.
fn Endings.find_ways(edit self, take links: List<Link>, known: Size) {
  links.sort_by_int(link => link.to)
  var ready = Heap<(Int, Int, Size, Size)>()
  @offer(links, 0, known, edit ready)
  while ready.pop((a, b) => a < b) is some((weight, length, _, index)) {
    link = links[index]
    if @ways.value_at(link.from) is not none { continue }
    rest = @ways.value_at(link.to) else panic("a link is offered once its end has a way")
    @ways.value_at(link.from) = if link.phrase == :empty {
      Way { ..rest, length }
    } else {
      Way { weight, length, phrase: link.phrase, next: link.to }
    }

    @offer(links, link.from, link.from + 1, edit ready)
  }
}

// Queues the links to the stages at `start..end`.
fn Endings.offer(
  self,
  links: [Link],
  start: Size,
  end: Size,
  edit ready: Heap<(Int, Int, Size, Size)>,
) {
  for index in links.partition_point(link => link.to < start)..links.size {
    link = links[index]
    if link.to >= end { break }
    rest = @ways.value_at(link.to) else continue
    weight = rest.weight.saturating_add(link.weight)
    ready.push((weight, rest.length + 1, link.order, index), (a, b) => a < b)
  }
}
