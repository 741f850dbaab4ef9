// Why tables that pass `Audit.is_sound` accept only sentences. The stack is always a path of links,
// with a tree for each, so a reduction finds its rule's children on top.

part of audit

spec fn Audit.has(self, state: Int, rule: Int, dot: Int) -> Bool {
  @evidence.items.get(state) is some(items) and items.has((rule, dot))
}

spec fn Audit.is_used(self, state: Int) -> Bool {
  @evidence.items.get(state) is some(items) and items.size > 0
}

spec fn Audit.goal(self) -> Int { @grammar.rules.size - 1 }

spec fn Audit.sizes_agree(self) -> Bool {
  body(@grammar, @goal()).size == 2
    and body(@grammar, @goal())[1] == end_token
    and end_token < @grammar.ranks.size
    and every rule in 0..@grammar.rules.size {
      @tables.rule_size(rule) == body(@grammar, rule).size
    }
}

spec fn Audit.outline_is_safe(self) -> Bool {
  first = @evidence.items.first() else return false
  @sizes_agree()
    and @is_used(0)
    and (every item, _ in first { item.1 == 0 })
    and every state in 1..@evidence.items.size { not @has(state, @goal(), 0) }
}

spec fn Audit.is_link(self, state: Int, symbol: Int, target: Int) -> Bool {
  items = @evidence.items.get(target) else return false
  target > 0 and @is_used(target) and every item, _ in items {
    item.1 == 0
      or (body(@grammar, item.0).get(item.1 - 1) == symbol and @has(state, item.0, item.1 - 1))
  }
}

spec fn Audit.action_is_safe(self, state: Int, token: Int) -> Bool {
  action = @tables.action(state, token)
  if action > 0 {
    @is_link(state, token, action) and (token != end_token or @has(state, @goal(), 1))
  } else {
    action == 0
      or (-1 - action < @goal() and @has(state, -1 - action, body(@grammar, -1 - action).size))
  }
}

spec fn Audit.goto_is_safe(self, state: Int, rule: Int) -> Bool {
  production = @grammar.rules.get(rule) else return false
  not @has(state, rule, 0)
    or (production.name >= @grammar.ranks.size
      and @is_link(state, production.name, @tables.target(state, rule)))
}

spec fn Audit.state_is_safe(self, state: Int) -> Bool {
  not @is_used(state)
    or ((every token in 0..@grammar.ranks.size { @action_is_safe(state, token) })
      and every rule in 0..@goal() { @goto_is_safe(state, rule) })
}

spec fn Audit.is_safe(self) -> Bool {
  opaque

  @outline_is_safe() and every state in 0..@evidence.items.size { @state_is_safe(state) }
}

// `symbols` and `trees` have an item for each state but the first.
spec fn Audit.is_path(self, stack: [Int], symbols: [Int], trees: [Tree]) -> Bool {
  stack.size == symbols.size + 1
    and trees.size == symbols.size
    and stack[0] == 0
    and every at in 0..symbols.size {
      @is_link(stack[at], symbols[at], stack[at + 1]) and fits(@grammar, trees[at], symbols[at])
    }
}

spec fn all_leaves(trees: [Tree]) -> [Int] { trees.flat_map(tree => leaves(tree)) }

// An item that's partway through its rule has read the symbols just below it.
proof fn item_was_read(
  audit: Audit,
  stack: [Int],
  symbols: [Int],
  trees: [Tree],
  at: Int,
  rule: Int,
  dot: Int,
) {
  require audit.outline_is_safe(), audit.is_path(stack, symbols, trees)
  require 0 <= at < stack.size, dot >= 0, audit.has(stack[at], rule, dot)
  decreases dot

  claim dot <= at and audit.has(stack[at - dot], rule, 0)
  claim dot <= at and every back in 0..dot {
    body(audit.grammar, rule).get(back) == symbols[at - dot + back]
  }

  if dot > 0 {
    item_was_read(audit, stack, symbols, trees, at - 1, rule, dot - 1)
  }
}

proof fn reducing_keeps_a_path(
  audit: Audit,
  stack: [Int],
  symbols: [Int],
  trees: [Tree],
  rule: Int,
) {
  require audit.is_safe(), audit.is_path(stack, symbols, trees), 0 <= rule < audit.goal()
  require audit.has(stack[stack.size - 1], rule, body(audit.grammar, rule).size)

  spec kept = symbols.size - body(audit.grammar, rule).size

  claim kept >= 0
    and audit.is_path(
      machine.reduced(audit.tables, stack, rule),
      symbols[..kept] + [audit.grammar.rules[rule].name],
      trees[..kept] + [Tree.rule(rule, trees[kept..])],
    )

  item_was_read(audit, stack, symbols, trees, stack.size - 1, rule, body(audit.grammar, rule).size)
}

proof fn a_run_makes_a_sentence(
  audit: Audit,
  stack: [Int],
  symbols: [Int],
  trees: [Tree],
  input: [Int],
  moves: Moves,
) {
  require audit.is_safe(), audit.is_path(stack, symbols, trees), are_tokens(audit.grammar, input)
  require accepts_within(audit.tables, stack, input + [end_token], moves)
  decreases moves.count

  claim is_sentence(audit.grammar, all_leaves(trees) + input)

  token = input.first() else end_token
  state = stack[stack.size - 1]
  action = audit.tables.action(state, token)
  fewer = Moves { count: moves.count - 1 }
  if action < 0 {
    rule = -1 - action
    kept = symbols.size - body(audit.grammar, rule).size
    reducing_keeps_a_path(audit, stack, symbols, trees, rule)
    a_run_makes_a_sentence(
      audit,
      machine.reduced(audit.tables, stack, rule),
      symbols[..kept] + [audit.grammar.rules[rule].name],
      trees[..kept] + [Tree.rule(rule, trees[kept..])],
      input,
      fewer,
    )
  } else if input.size == 0 {
    // Only the goal rule shifts the end, and it starts at the bottom of the stack.
    item_was_read(audit, stack, symbols, trees, stack.size - 1, audit.goal(), 1)

    // So there's one tree left, which is the whole sentence's.
    prove trees.size == 1 and fits(audit.grammar, trees[0], sentences.start(audit.grammar))
  } else {
    a_run_makes_a_sentence(
      audit,
      stack + [action],
      symbols + [token],
      trees + [Tree.token(token)],
      input[1..],
      fewer,
    )
  }
}

proof fn accepts_only_sentences(audit: Audit) {
  require audit.outline_is_safe(),
    every state in 0..audit.evidence.items.size { audit.state_is_safe(state) }

  claim every input: Rest {
    if are_tokens(audit.grammar, input.tokens)
        and will_accept(audit.tables, [0], input.tokens + [end_token]) {
      is_sentence(audit.grammar, input.tokens)
    }
  } by {
    prove every moves: Moves {
      if accepts_within(audit.tables, [0], input.tokens + [end_token], moves) {
        is_sentence(audit.grammar, input.tokens)
      }
    } by {
      a_run_makes_a_sentence(audit, [0], [], [], input.tokens, moves)
    }
  }
}
