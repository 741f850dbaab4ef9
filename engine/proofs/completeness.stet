// Why tables that pass `Audit.is_complete` accept every sentence. A state that has an item reads
// any tree for the item's next symbol, and ends up in a state that has the item moved on by one.

part of audit

spec fn Audit.expects(self, state: Int, rule: Int, dot: Int, token: Int) -> Bool {
  @evidence.items.get(state) is some(items)
    and items.get((rule, dot)) is some(lookaheads)
    and is_an_int(token)
    and lookaheads.has(token)
}

spec fn Audit.is_live(self, symbol: Int) -> Bool { @evidence.has_sentence.get(symbol) == true }

spec fn Audit.rule_is_live(self, rule: Int) -> Bool {
  every symbol in body(@grammar, rule) { @is_live(symbol) }
}

spec fn Audit.rule_facts_hold(self, rule: Int) -> Bool {
  production = @grammar.rules.get(rule) else return false
  not @rule_is_live(rule)
    or (@is_live(production.name)
      and (@evidence.vanishes(production.name) or not @evidence.all_vanish(production.symbols))
      and every token: Int {
        if @evidence.can_begin(production.symbols, token) {
          @evidence.begins(production.name, token)
        }
      })
}

spec fn Audit.facts_hold(self) -> Bool {
  (every token in 0..@grammar.ranks.size { @is_live(token) and @evidence.begins(token, token) })
    and every rule in 0..@goal() { @rule_facts_hold(rule) }
}

// What an item needs of its state, if `token` is one of its lookaheads.
spec fn Audit.item_is_served(self, state: Int, rule: Int, dot: Int, token: Int) -> Bool {
  symbols = body(@grammar, rule)
  symbol = symbols.get(dot) else return rule == @goal() or @tables.action(state, token) == -1 - rule
  if symbol < @grammar.ranks.size {
    action = @tables.action(state, symbol)
    return action > 0 and @expects(action, rule, dot + 1, token)
  }

  every inner in 0..@goal() { @inner_is_served(state, rule, dot, token, inner) }
}

spec fn Audit.inner_is_served(
  self,
  state: Int,
  rule: Int,
  dot: Int,
  token: Int,
  inner: Int,
) -> Bool {
  symbols = body(@grammar, rule)
  symbol = symbols.get(dot) else return false
  production = @grammar.rules.get(inner) else return false
  if production.name != symbol or not @rule_is_live(inner) { return true }
  @expects(@tables.target(state, inner), rule, dot + 1, token) and every next: Int {
    if @evidence.can_come_next(symbols[dot + 1..], token, next) { @expects(state, inner, 0, next) }
  }
}

spec fn Audit.state_is_served(self, state: Int) -> Bool {
  items = @evidence.items.get(state) else return false
  every item, lookaheads in items {
    every token: Int {
      if lookaheads.has(token) { @item_is_served(state, item.0, item.1, token) }
    }
  }
}

spec fn Audit.is_served(self) -> Bool {
  opaque

  @sizes_agree()
    and @facts_hold()
    and every state in 0..@evidence.items.size { @state_is_served(state) }
}

// The evidence knows how every tree can begin.
proof fn tree_is_foreseen(audit: Audit, tree: Tree, symbol: Int) {
  require audit.facts_hold(), fits(audit.grammar, tree, symbol)
  decreases (weight(tree), 0)

  claim audit.is_live(symbol)
  claim if leaves(tree).first() is some(token) {
    audit.evidence.begins(symbol, token) and 0 <= token < audit.grammar.ranks.size
  } else {
    audit.evidence.vanishes(symbol)
  }

  if tree is :rule(rule, children) {
    trees_are_foreseen(audit, children, body(audit.grammar, rule))
  }
}

proof fn trees_are_foreseen(audit: Audit, trees: [Tree], symbols: [Int]) {
  require audit.facts_hold(), all_fit(audit.grammar, trees, symbols)
  decreases (total_weight(trees), 1)

  claim every symbol in symbols { audit.is_live(symbol) }
  claim if all_leaves(trees).first() is some(token) {
    audit.evidence.can_begin(symbols, token) and 0 <= token < audit.grammar.ranks.size
  } else {
    audit.evidence.all_vanish(symbols)
  }

  if trees.size > 0 {
    tree_is_foreseen(audit, trees[0], symbols[0])
    trees_are_foreseen(audit, trees[1..], symbols[1..])
  }
}

spec fn all_fit(grammar: Numbered, trees: [Tree], symbols: [Int]) -> Bool {
  trees.size == symbols.size and every at in 0..trees.size { fits(grammar, trees[at], symbols[at]) }
}

spec fn weight(tree: Tree) -> Int {
  claim result > 0

  match tree {
    :token(_) => 1
    :rule(_, children) => 1 + children.sum(child => weight(child))
  }
}

spec fn total_weight(trees: [Tree]) -> Int {
  claim result >= 0

  trees.sum(tree => weight(tree))
}

// The state that the parser is in once it has read a tree.
spec fn Audit.after(self, state: Int, tree: Tree) -> Int {
  match tree {
    :token(token) => @tables.action(state, token)
    :rule(rule, _) => @tables.target(state, rule)
  }
}

proof fn reads_a_tree(
  audit: Audit,
  stack: [Int],
  rule: Int,
  dot: Int,
  token: Int,
  tree: Tree,
  rest: [Int],
) {
  spec symbols = body(audit.grammar, rule)

  require audit.is_served(), stack.size > 0, audit.expects(stack[stack.size - 1], rule, dot, token)
  require 0 <= dot < symbols.size, fits(audit.grammar, tree, symbols[dot])
  require tree is :token(_)
    or (rest.size > 0
      and is_an_int(rest[0])
      and audit.evidence.can_come_next(symbols[dot + 1..], token, rest[0]))
  decreases (weight(tree), 0)

  spec next = audit.after(stack[stack.size - 1], tree)

  claim audit.expects(next, rule, dot + 1, token)
  claim will_accept(audit.tables, stack, leaves(tree) + rest)
    == will_accept(audit.tables, stack + [next], rest)

  if tree is :rule(inner, children) {
    trees_are_foreseen(audit, children, body(audit.grammar, inner))
    finishes_a_rule(audit, stack, inner, 0, children, rest)
  } else {
    machine.one_move(audit.tables, stack, leaves(tree) + rest)
  }
}

spec fn is_an_int(number: Int) -> Bool { Int.min_value() <= number <= Int.max_value() }

// `trees` are for the symbols after the dot.
proof fn finishes_a_rule(
  audit: Audit,
  stack: [Int],
  rule: Int,
  dot: Int,
  trees: [Tree],
  rest: [Int],
) {
  spec symbols = body(audit.grammar, rule)

  require audit.is_served(), 0 <= rule < audit.goal(), 0 <= dot <= symbols.size, dot < stack.size
  require rest.size > 0,
    is_an_int(rest[0]),
    audit.expects(stack[stack.size - 1], rule, dot, rest[0])
  require all_fit(audit.grammar, trees, symbols[dot..])
  decreases (total_weight(trees), 1)

  spec kept = stack.size - dot

  claim will_accept(audit.tables, stack, all_leaves(trees) + rest)
    == will_accept(audit.tables, stack[..kept] + [audit.tables.target(stack[kept - 1], rule)], rest)

  state = stack[stack.size - 1]
  if trees.size == 0 {
    machine.one_move(audit.tables, stack, rest)
  } else {
    later = all_leaves(trees[1..]) + rest
    trees_are_foreseen(audit, trees[1..], symbols[dot + 1..])
    reads_a_tree(audit, stack, rule, dot, rest[0], trees[0], later)
    taller = stack + [audit.after(state, trees[0])]
    finishes_a_rule(audit, taller, rule, dot + 1, trees[1..], rest)
  }
}

proof fn accepts_a_tree(audit: Audit, tree: Tree) {
  require audit.is_served(), audit.expects(0, audit.goal(), 0, end_token)
  require fits(audit.grammar, tree, sentences.start(audit.grammar))

  claim will_accept(audit.tables, [0], leaves(tree) + [end_token])

  end = Tree.token(end_token)
  reads_a_tree(audit, [0], audit.goal(), 0, end_token, tree, [end_token])
  stack = [0] + [audit.after(0, tree)]
  reads_a_tree(audit, stack, audit.goal(), 1, end_token, end, [])
}

proof fn accepts_every_sentence(audit: Audit) {
  require audit.is_served(), audit.expects(0, audit.goal(), 0, end_token)

  claim every input: Rest {
    if is_sentence(audit.grammar, input.tokens) {
      will_accept(audit.tables, [0], input.tokens + [end_token])
    }
  }

  prove every tree: Tree {
    if fits(audit.grammar, tree, sentences.start(audit.grammar)) {
      will_accept(audit.tables, [0], leaves(tree) + [end_token])
    }
  } by {
    accepts_a_tree(audit, tree)
  }
}
