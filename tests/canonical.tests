// Knuth's canonical LR(1) construction, as slow and plain as the textbook's. It's what the compact
// tables are compared with, so it calls none of the package's code.

import lrparse { Grammar, Resolution, Rule, Symbol }

pub const end = '$'

// The rule after the grammar's last is the goal, `start $`.
pub data Item { rule: Int, dot: Int, lookahead: Char }

pub data Canonical {
  grammar: Grammar<Char, Int>,
  rules: List<Rule<Char, Int>>,
  states: List<List<Item>>,
  moves: Map<(Int, Symbol<Char>), Int>,
}

// What a state can do on a token: go on with these (rule, dot) pairs, or reduce these rules.
pub data Offer { shifts: List<(Int, Int)>, reductions: List<Int> }

pub fn Offer.is_conflict(self) -> Bool { @reductions.size + min(@shifts.size, 1) > 1 }

pub fn Canonical.new(grammar: Grammar<Char, Int>) -> Canonical {
  goal = Rule<Char, Int> { name: "", symbols: [:rule(grammar.start), :token(end)], label: -1 }
  rules = grammar.rules + [goal]
  facts = Facts.of(rules)
  first = closure(rules, facts, [Item { rule: grammar.rules.size, dot: 0, lookahead: end }])
  var model = Canonical { grammar, rules, states: [first], moves: Map() }
  var numbers = Map<List<Item>, Int>(), done = 0
  while done < model.states.size {
    var kernels = Map<Symbol<Char>, List<Item>>()
    for item in model.states[done] {
      symbol = rules[item.rule].symbols.get(item.dot) else continue
      kernels.get_or_insert(symbol, []).push(Item { ..item, dot: item.dot + 1 })
    }

    for symbol, kernel in kernels {
      target = numbers.get_or_insert(kernel, model.states.size)
      if target == model.states.size { model.states.push(closure(rules, facts, kernel)) }
      model.moves[(done, symbol)] = target
    }

    done += 1
  }

  model
}

pub fn Canonical.offer(self, state: Int, token: Char) -> Offer {
  var offer = Offer { shifts: [], reductions: [] }
  for item in @states[state] {
    next = @rules[item.rule].symbols.get(item.dot)
    if next is some(:token(kind)) and kind == token {
      offer.shifts.push_unique((item.rule, item.dot))
    }

    if next is none and item.lookahead == token { offer.reductions.push(item.rule) }
  }

  offer
}

// Every token that the rules mention, and the end.
pub fn Canonical.tokens(self) -> List<Char> {
  var tokens = List<Char>()
  for rule in @rules {
    for symbol in rule.symbols {
      if symbol is :token(kind) { tokens.push_unique(kind) }
    }
  }

  tokens
}

// Parses with one state for each canonical state, no defaults in the tables, and yacc's answers to
// open conflicts. The result is written as `notation.outcome` writes it.
pub fn Canonical.outcome(self, input: [Char]) -> Text {
  var stack: List<(Int, Text)> = [(0, "")]
  for at, token in input + [end] {
    stack = @after(stack, token) else @after_standing_in(stack, token) else {
      expected = @tokens().filter(each => each != end and @after(stack, each) is not none)
      return "error at {at}: {expected}{if @after(stack, end) is none { "" } else { " or the end" }}"
    }
  }

  stack[1].1
}

// Reads a soft keyword as the kind that it stands for. The tree still has the keyword.
fn Canonical.after_standing_in(self, before: [(Int, Text)], token: Char) -> List<(Int, Text)>? {
  soft = try @grammar.soft_keywords.first_where(each => each.keyword == token)
  var stack = try @after(before, soft.stands_for)
  stack[stack.size - 1].1 = "{token}"
  stack
}

// Returns the stack of states and trees after a token is shifted.
fn Canonical.after(self, before: [(Int, Text)], token: Char) -> List<(Int, Text)>? {
  var stack = copy before
  loop {
    state = stack[stack.size - 1].0
    rule = match try @action(state, token) {
      :shift => return stack + [(@moves[(state, :token(token))], "{token}")]
      :reduce(index) => @rules[index]
      :reject => return none
    }

    children = stack.split_off(stack.size - rule.symbols.size)
    target = @moves[(stack[stack.size - 1].0, :rule(rule.name))]
    stack.push((target, "{rule.label}({children.map(child => child.1).join("")})"))
  }
}

// What a state does on a token, or none if the rules offer it nothing.
pub fn Canonical.action(self, state: Int, token: Char) -> Resolution? {
  offer = @offer(state, token)
  if offer.shifts.is_empty() and offer.reductions.is_empty() { return none }
  var can_shift = not offer.shifts.is_empty(), reductions = List<Int>()
  for rule in offer.reductions {
    winner = if offer.shifts.is_empty() { "open" } else { @winner(rule, token) }
    if winner == "rule" or winner == "neither" { can_shift = false }
    if winner == "rule" or winner == "open" { reductions.push(rule) }
  }

  if can_shift { return :shift }
  if reductions.first() is some(rule) { :reduce(rule) } else { :reject }
}

// How precedence settles a conflict, by the rule in NOTES.md: it has a shift, everything in it is
// ranked, and at most one rule wins.
pub fn Canonical.resolution(self, offer: Offer, token: Char) -> Resolution? {
  winners = offer.reductions.map(rule => @winner(rule, token))
  if offer.shifts.is_empty() or winners.has("open") { return none }
  match offer.reductions.filter(rule => @winner(rule, token) == "rule") {
    [] => if winners.has("neither") { :reject } else { :shift }
    [rule] => :reduce(rule)
    else => none
  }
}

fn Canonical.winner(self, rule: Int, token: Char) -> Str {
  levels = @grammar.precedence
  var of_rule: Int? = none
  for symbol in @rules[rule].symbols {
    if symbol is :token(kind) { of_rule = levels.find_where(level => level.tokens.has(kind)) }
  }

  if levels.find_where(level => level.labels.has(@rules[rule].label)) is some(own) { of_rule = own }
  rule_level = of_rule else return "open"
  token_level = levels.find_where(level => level.tokens.has(token)) else return "open"
  if rule_level > token_level { return "rule" }
  if rule_level < token_level { return "token" }
  match levels[token_level].associativity {
    :left => "rule"
    :right => "token"
    :nonassociative => "neither"
  }
}

// Which names have a sentence, which have an empty one, and what their sentences begin with.
data Facts { finite: Set<Text>, empty: Set<Text>, firsts: Set<(Text, Char)> }

fn Facts.of(rules: [Rule<Char, Int>]) -> Facts {
  var facts = Facts { finite: Set(), empty: Set(), firsts: Set() }
  loop {
    before = facts
    for rule in rules.filter(each => before.can_finish(each)) {
      facts.finite.add(rule.name)
      for token in before.first(rule.symbols, ' ') {
        if token == ' ' { facts.empty.add(rule.name) } else { facts.firsts.add((rule.name, token)) }
      }
    }

    if facts == before { return facts }
  }
}

fn Facts.can_finish(self, rule: Rule<Char, Int>) -> Bool {
  rule.symbols.all(symbol => match symbol {
    :token(_) => true
    :rule(name) => @finite.has(name)
  })
}

// The tokens that can come first in `symbols` followed by `then`.
fn Facts.first(self, symbols: [Symbol<Char>], then: Char) -> List<Char> {
  var tokens = List<Char>()
  for symbol in symbols {
    match symbol {
      :token(kind) => return tokens + [kind]
      :rule(name) => {
        for (owner, token) in @firsts {
          if owner == name { tokens.push(token) }
        }

        if not @empty.has(name) { return tokens }
      }
    }
  }

  tokens + [then]
}

fn closure(rules: [Rule<Char, Int>], facts: Facts, kernel: [Item]) -> List<Item> {
  var items = copy kernel, seen = Set.of(kernel), done = 0
  while done < items.size {
    item = items[done]
    done += 1
    symbols = rules[item.rule].symbols
    some(:rule(name)) = symbols.get(item.dot) else continue
    for lookahead in facts.first(symbols[item.dot + 1..], item.lookahead) {
      for index, rule in rules {
        predicted = Item { rule: index, dot: 0, lookahead }
        if rule.name == name and facts.can_finish(rule) and seen.add(predicted) {
          items.push(predicted)
        }
      }
    }
  }

  items.sorted_by(item => (item.rule, item.dot, Int(item.lookahead)))
}

test "the canonical model has the textbook's ten states for S = C C, and one for the end" {
  rules: List<Rule<Char, Int>> = [
    Rule { name: "S", symbols: [:rule("C"), :rule("C")], label: 0 },
    Rule { name: "C", symbols: [:token('c'), :rule("C")], label: 1 },
    Rule { name: "C", symbols: [:token('d')], label: 2 },
  ]

  expect Canonical(Grammar { start: "S", rules }).states.size == 11
}
