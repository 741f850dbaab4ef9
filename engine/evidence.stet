// Works out what each state of some tables must stand for, by running the grammar's items through
// them. Nothing here is proved, since an audit checks all of it.

import bitset { BitSet }
import ./cores
import ./numbered { Numbered }
import ./tables { Tables }

pub data Evidence {
  // Each state's items, as a rule and a dot, with their lookaheads.
  items: List<Map<(Int, Int), BitSet>>,
  // These are indexed by symbol.
  has_sentence: List<Bool>,
  can_be_empty: List<Bool>,
  firsts: List<BitSet>,
}

pub fn Evidence.new(grammar: Numbered, tables: Tables) -> Evidence {
  count = grammar.symbol_count()
  var evidence = Evidence {
    items: List.filled(tables.state_count(), Map<(Int, Int), BitSet>()),
    has_sentence: List.filled_by(count, symbol => grammar.shortest_size(symbol) is not none),
    can_be_empty: List.filled_by(count, symbol => grammar.can_be_empty(symbol)),
    firsts: cores.first_sets(grammar),
  }

  var due = Deque<(Int, (Int, Int))>()
  evidence.add(0, (grammar.goal_rule(), 0), BitSet.of([numbered.end_token]), edit due)
  while due.pop_front() is some((state, (rule, dot))) {
    symbols = grammar.rules[rule].symbols
    symbol = symbols.get(dot) else continue
    lookaheads = evidence.items[state][(rule, dot)]
    if grammar.is_token(symbol) {
      action = tables.look_up(i32(state), symbol)
      if action > 0 { evidence.add(action, (rule, dot + 1), lookaheads, edit due) }
      continue
    }

    next = evidence.next_tokens(symbols[dot + 1..], lookaheads)
    for inner in grammar.alternatives[symbol] {
      evidence.add(state, (inner, 0), next, edit due)
      evidence.add(tables.goto(i32(state), inner), (rule, dot + 1), lookaheads, edit due)
    }
  }

  evidence
}

fn Evidence.add(
  edit self,
  state: Int,
  item: (Int, Int),
  lookaheads: BitSet,
  edit due: Deque<(Int, (Int, Int))>,
) {
  if @items[state].get(item) is some(known) and known.has_all(lookaheads) { return }
  @items[state].get_or_insert(item, BitSet()).add_all(lookaheads)
  due.push_back((state, item))
}

// The tokens that can come first in these symbols followed by one of `lookaheads`.
pub fn Evidence.next_tokens(self, symbols: [Int], lookaheads: BitSet) -> BitSet {
  var tokens = BitSet()
  for symbol in symbols {
    tokens.add_all(@firsts[symbol])
    if not @can_be_empty[symbol] { return tokens }
  }

  tokens.add_all(lookaheads)
  tokens
}
