// Finds the shortest input that leads to each state.

import ./numbered { Numbered }
import ./states { Automaton }

// The last step of the shortest way to a state, and how many tokens the whole way takes. Like
// the weights of `Lightest`, sizes that don't fit in an Int are all the largest one.
data Arrival { size: Int, previous: Int, symbol: Int }

// `nearest_first` has every state that some tokens lead to.
pub type Routes { pub readonly nearest_first: List<Int>, arrivals: List<Arrival?> }

pub fn Routes.new(grammar: Numbered, automaton: Automaton) -> Routes {
  var arrivals = List<Arrival?>.filled(automaton.states.size, none)
  var nearest_first = List<Int>(), frontier = Heap<(Int, Int)>()
  frontier.push((0, 0), (a, b) => a < b)
  while frontier.pop((a, b) => a < b) is some((size, at)) {
    if arrivals[at] is some(best) and best.size < size { continue }
    nearest_first.push(at)
    state = automaton.states[at]
    for index, edge in automaton.cores[state.core].edges {
      further = size.saturating_add(grammar.shortest_size(edge.symbol) else continue)
      target = state.targets[index]
      if arrivals[target] is some(best) and best.size <= further { continue }
      arrivals[target] = Arrival { size: further, previous: at, symbol: edge.symbol }
      frontier.push((further, target), (a, b) => a < b)
    }
  }

  Routes { nearest_first, arrivals }
}

// How many tokens it takes to get to a state in `nearest_first`.
pub fn Routes.distance(self, state: Int) -> Int {
  if @arrivals[state] is some(arrival) { arrival.size } else { 0 }
}

// The symbols that are on the parser's stack when it gets there.
pub fn Routes.symbols_to(self, state: Int) -> List<Int> {
  var symbols = List<Int>(), at = state
  while @arrivals[at] is some(arrival) {
    symbols.push(arrival.symbol)
    at = arrival.previous
  }

  symbols.reversed()
}
