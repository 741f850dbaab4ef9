// A grammar whose symbols are numbers, with what can be worked out from its rules alone.
//
// Symbols below `token_count` are tokens, and the rest are names. The user's rules keep their
// indexes, and are followed by the goal rule, `goal -> start end_token`.

import graph { Graph }
import ./precedence { Rank }

pub const end_token = 0

// Stands for every kind that the grammar doesn't mention. No rule has it, so it's never shifted.
pub const unknown_token = 1

pub const first_kind = 2

pub data Production { name: Int, symbols: List<Int>, level: Int? = none }

// Each symbol's lightest sentence, when each token has a weight. Both lists are indexed by symbol.
pub type Lightest {
  // A symbol that has no sentence has no weight. Weights can be exponential in the number of rules,
  // so the largest Int stands for any that doesn't fit.
  pub readonly weights: List<Int?>,
  // The rule that a name's sentence begins with.
  pub readonly rules: List<Int?>,
}

pub type Numbered {
  // These two are indexed by token and by rule.
  pub readonly ranks: List<Rank?>,
  pub readonly rules: List<Production>,
  // This is indexed by symbol. A rule that can never be finished isn't an alternative.
  pub readonly alternatives: List<List<Int>>,
  // Here every token weighs 1.
  pub readonly shortest: Lightest,
}

pub fn Numbered.new(
  take ranks: List<Rank?>,
  name_count: Size,
  take rules: List<Production>,
  start: Int,
) -> Numbered {
  token_count = ranks.size
  goal = token_count + name_count
  rules.push(Production { name: goal, symbols: [start, end_token] })

  shortest = Lightest(rules, List.filled(token_count, 1), goal + 1)
  var alternatives = List.filled(goal + 1, List<Int>())
  for index, rule in rules {
    if rule.symbols.all(symbol => shortest.weights[symbol] is not none) {
      alternatives[rule.name].push(index)
    }
  }

  Numbered { ranks, rules, alternatives, shortest }
}

pub fn Numbered.token_count(self) -> Size { @ranks.size }
pub fn Numbered.symbol_count(self) -> Size { @alternatives.size }
pub fn Numbered.goal_rule(self) -> Int { @rules.size - 1 }
pub fn Numbered.is_token(self, symbol: Int) -> Bool { symbol < @ranks.size }

pub spec fn Numbered.level_of(self, rule: Int) -> Int? {
  if 0 <= rule < @rules.size { @rules[rule].level } else { none }
}

pub fn Numbered.can_be_empty(self, symbol: Int) -> Bool { @shortest.weights[symbol] == 0 }

pub fn Numbered.can_all_be_empty(self, symbols: [Int]) -> Bool {
  symbols.all(symbol => @can_be_empty(symbol))
}

// Returns the symbols that can come first, since all those before them can be empty.
pub fn Numbered.leading(self, symbols: [Int]) -> [Int] {
  from symbols

  solid = symbols.find_where(symbol => not @can_be_empty(symbol)) else return symbols
  symbols[..solid + 1]
}

// Returns none for a name that has no sentence.
pub fn Numbered.shortest_size(self, symbol: Int) -> Int? { @shortest.weights[symbol] }

// Returns the fewest tokens that match these symbols, which all have to have a sentence. It stops
// after `limit` of them.
pub fn Numbered.spell(self, symbols: [Int], limit: Size) -> List<Int> {
  var tokens = List<Int>(), pending = symbols.reversed()
  while tokens.size < limit and pending.pop() is some(symbol) {
    if @is_token(symbol) {
      tokens.push(symbol)
      continue
    }

    // An empty sentence is skipped whole, since its derivation can be exponentially large.
    rule = @shortest.rules[symbol] else panic("only names that have a sentence are spelled")
    if @can_be_empty(symbol) { continue }
    pending.append(@rules[rule].symbols.reversed())
  }

  tokens
}

// Says for each rule whether some sentence uses it.
pub fn Numbered.used_rules(self) -> List<Bool> {
  mentions = Graph.of(@alternatives, (edit edges, rules) => {
    for rule in rules { edges.add_all(@rules[rule].symbols) }
  })

  var is_used = List.filled(@rules.size, false)

  // allow(slow-guard): it checks a list of one node, once.
  for name in mentions.reachable([@rules[@goal_rule()].name]) {
    for rule in @alternatives[name] { is_used[rule] = true }
  }

  is_used
}

// This is Knuth's extension of Dijkstra's algorithm. A name is settled by a rule whose names were
// all settled earlier, so following the chosen rules always comes to an end.
pub fn Lightest.new(rules: [Production], token_weights: [Int], symbol_count: Size) -> Lightest {
  var weights = token_weights.map(weight => some(weight))
  weights.grow_to(symbol_count, none)

  var mentioned_in = List.filled(symbol_count, List<Int>())
  var totals = List.filled(rules.size, 0), unsettled = List.filled(rules.size, 0)
  var ready = Heap<(Int, Int)>()
  for index, rule in rules {
    for symbol in rule.symbols {
      mentioned_in[symbol].push(index)
      if weights[symbol] is some(weight) {
        totals[index] = totals[index].saturating_add(weight)
      } else {
        unsettled[index] += 1
      }
    }

    if unsettled[index] == 0 { ready.push((totals[index], index), (a, b) => a < b) }
  }

  var chosen = List<Int?>.filled(symbol_count, none)
  while ready.pop((a, b) => a < b) is some((weight, rule)) {
    name = rules[rule].name
    if weights[name] is not none { continue }
    weights[name] = weight
    chosen[name] = rule
    for user in mentioned_in[name] {
      totals[user] = totals[user].saturating_add(weight)
      unsettled[user] -= 1
      if unsettled[user] == 0 { ready.push((totals[user], user), (a, b) => a < b) }
    }
  }

  Lightest { weights, rules: chosen }
}
