// Works out what each state of some tables must stand for, by running the grammar's items through
// them. An audit checks the result, so finding it needs no proof.

import bitset { BitSet }
import ./cores
import ./numbered { Numbered }
import ./tables { Tables }

pub data Evidence {
  // Each state's items, as a rule and a dot, with their lookaheads.
  items: List<Map<(Int, Int), BitSet>>,
  // These are indexed by symbol.
  has_sentence: List<Bool>,
  can_be_empty: List<Bool>,
  firsts: List<BitSet>,
}

pub fn Evidence.new(grammar: Numbered, tables: Tables) -> Evidence {
  count = grammar.symbol_count()
  var evidence = Evidence {
    items: List.filled(tables.state_count(), Map<(Int, Int), BitSet>()),
    has_sentence: List.filled_by(count, symbol => grammar.shortest_size(symbol) is not none),
    can_be_empty: List.filled_by(count, symbol => grammar.can_be_empty(symbol)),
    firsts: cores.first_sets(grammar),
  }

  var due = Deque<(Int, (Int, Int))>()
  evidence.add(0, (grammar.goal_rule(), 0), BitSet.of([numbered.end_token]), edit due)
  while due.pop_front() is some((state, (rule, dot))) {
    symbols = grammar.rules[rule].symbols
    symbol = symbols.get(dot) else continue
    lookaheads = evidence.items[state][(rule, dot)]
    if grammar.is_token(symbol) {
      action = tables.look_up(i32(state), symbol)
      if action > 0 { evidence.add(action, (rule, dot + 1), lookaheads, edit due) }
      continue
    }

    next = evidence.next_tokens(symbols[dot + 1..], lookaheads)
    for inner in grammar.alternatives[symbol] {
      evidence.add(state, (inner, 0), next, edit due)
      evidence.add(tables.goto(i32(state), inner), (rule, dot + 1), lookaheads, edit due)
    }
  }

  evidence
}

fn Evidence.add(
  edit self,
  state: Int,
  item: (Int, Int),
  lookaheads: BitSet,
  edit due: Deque<(Int, (Int, Int))>,
) {
  if @items[state].get(item) is some(known) and known.has_all(lookaheads) { return }
  @items[state].get_or_insert(item, BitSet()).add_all(lookaheads)
  due.push_back((state, item))
}

// The tokens that can come first in these symbols followed by one of `lookaheads`.
pub fn Evidence.next_tokens(self, symbols: [Int], lookaheads: BitSet) -> BitSet {
  claim every token: Int {
    if @can_begin(symbols, token) or (@all_vanish(symbols) and lookaheads.has(token)) {
      result.has(token)
    }
  }

  var tokens = BitSet()
  for at, symbol in symbols {
    invariant every token: Int {
      if @can_begin(symbols, token) { tokens.has(token) or @can_begin(symbols[at..], token) }
    }

    tokens.add_all(@firsts[symbol])
    if not @can_be_empty[symbol] { return tokens }
  }

  tokens.add_all(lookaheads)
  tokens
}

pub spec fn Evidence.vanishes(self, symbol: Int) -> Bool { @can_be_empty.get(symbol) == true }

pub spec fn Evidence.all_vanish(self, symbols: [Int]) -> Bool {
  every symbol in symbols { @vanishes(symbol) }
}

pub spec fn Evidence.begins(self, symbol: Int, token: Int) -> Bool {
  @firsts.get(symbol) is some(tokens) and 0 <= token <= Int.max_value() and tokens.has(token)
}

pub spec fn Evidence.can_begin(self, symbols: [Int], token: Int) -> Bool {
  first = symbols.first() else return false
  @begins(first, token) or (@vanishes(first) and @can_begin(symbols[1..], token))
}

// Whether `token` can come first in these symbols followed by `lookahead`.
pub spec fn Evidence.can_come_next(self, symbols: [Int], lookahead: Int, token: Int) -> Bool {
  @can_begin(symbols, token) or (@all_vanish(symbols) and token == lookahead)
}
