// Checks finished tables against their grammar, with a proof that tables which pass are right for
// inputs of every length. It trusts none of the code that built them.
//
// This is Jourdan, Pottier and Leroy's method, from "Validating LR(1) Parsers". An audit takes
// longer than a build, so only the tests and scripts run one.

part proofs/soundness, proofs/completeness

import bitset { BitSet }
import ./evidence { Evidence }
import ./machine { Moves, Rest, accepts_within, will_accept }
import ./numbered { Numbered, end_token }
import ./sentences { Tree, body, fits, is_sentence, leaves }
import ./tables { Tables }

// The evidence says which items each state has. If it's wrong, that can only fail the audit.
pub data Audit { grammar: read Numbered, tables: read Tables, evidence: read Evidence }

// Whether the tables accept nothing but sentences. Precedence never stops that from being so.
pub fn Audit.is_sound(self) -> Bool {
  claim if result {
    every input: Rest {
      if are_tokens(@grammar, input.tokens)
          and will_accept(@tables, [0], input.tokens + [end_token]) {
        is_sentence(@grammar, input.tokens)
      }
    }
  }

  if not @has_sound_outline() { return false }
  for state in 0..@evidence.items.size {
    if not @has_safe_state(state) { return false }
  }

  proof accepts_only_sentences(self)
  true
}

pub spec fn are_tokens(grammar: Numbered, input: [Int]) -> Bool {
  every token in input { 0 <= token < grammar.ranks.size }
}

// The tables know each rule's size, and the parser starts with the goal rule and nothing read.
fn Audit.has_sound_outline(self) -> Bool {
  claim if result { @outline_is_safe() }

  first = @evidence.items.first() else return false
  goal = @grammar.goal_rule()
  @has_rule_sizes()
    and first.has((goal, 0))
    and first.all((item, _) => item.1 == 0)
    and every state in 1..@evidence.items.size { not @evidence.items[state].has((goal, 0)) }
}

fn Audit.has_rule_sizes(self) -> Bool {
  claim if result { @sizes_agree() }

  goal = @grammar.rules.last() else return false
  goal.symbols.size == 2
    and goal.symbols[1] == end_token
    and end_token < @grammar.token_count()
    and every rule in 0..@grammar.rules.size {
      @tables.size_of(rule) == @grammar.rules[rule].symbols.size
    }
}

// Whatever a state does, it has the item that allows it.
fn Audit.has_safe_state(self, state: Int) -> Bool {
  claim if result { @state_is_safe(state) }

  items = @evidence.items[state]

  // Precedence can leave a state that nothing leads to.
  if items.is_empty() { return true }
  for token in 0..@grammar.token_count() {
    if not @has_safe_action(state, token) { return false }
  }

  items.all(
    (item, _) => item.1 != 0 or item.0 == @grammar.goal_rule() or @has_safe_goto(state, item.0)
  )
}

fn Audit.has_safe_goto(self, state: Int, rule: Int) -> Bool {
  claim if result { @goto_is_safe(state, rule) }

  name = @grammar.rules[rule].name
  not @grammar.is_token(name) and @has_link(state, name, @tables.goto(i32(state), rule))
}

fn Audit.has_safe_action(self, state: Int, token: Int) -> Bool {
  claim if result { @action_is_safe(state, token) }

  items = @evidence.items[state]
  action = @tables.look_up(i32(state), token)
  if action == 0 { return true }
  if action > 0 {
    return @has_link(state, token, action)
      and (token != end_token or items.has((@grammar.goal_rule(), 1)))
  }

  rule = -1 - Int(action)
  rule < @grammar.goal_rule() and items.has((rule, @grammar.rules[rule].symbols.size))
}

// Every item that `target` is partway through has just read `symbol`, in `state`.
fn Audit.has_link(self, state: Int, symbol: Int, target: Int) -> Bool {
  claim if result { @is_link(state, symbol, target) }

  items = @evidence.items.get(target) else return false
  target > 0 and not items.is_empty() and items.all((item, _) => {
    (rule, dot) = item
    dot == 0
      or (dot > 0
        and @grammar.rules[rule].symbols.get(dot - 1) == symbol
        and @evidence.items[state].has((rule, dot - 1)))
  })
}

// Whether the tables accept every sentence. That can only be so if the grammar has no conflicts.
pub fn Audit.is_complete(self) -> Bool {
  claim if result {
    every input: Rest {
      if is_sentence(@grammar, input.tokens) {
        will_accept(@tables, [0], input.tokens + [end_token])
      }
    }
  }

  if not @has_rule_sizes() or not @has_true_facts() { return false }
  if not @has_item(0, @grammar.goal_rule(), 0, BitSet.of([end_token])) { return false }
  for state, items in @evidence.items {
    if not items.all((item, lookaheads) => @serves(state, item.0, item.1, lookaheads)) {
      return false
    }
  }

  proof accepts_every_sentence(self)
  true
}

// The evidence leaves out no name that has a sentence or an empty one, and no first token.
fn Audit.has_true_facts(self) -> Bool {
  claim if result { @facts_hold() }

  for token in 0..@grammar.token_count() {
    if not @evidence.has_sentence[token] or not @evidence.firsts[token].has(token) { return false }
  }

  for index in 0..@grammar.goal_rule() {
    if not @can_finish(index) { continue }
    rule = @grammar.rules[index]
    can_be_empty = rule.symbols.all(symbol => @evidence.can_be_empty[symbol])
    if not @evidence.has_sentence[rule.name]
        or (can_be_empty and not @evidence.can_be_empty[rule.name])
        or not @evidence.firsts[rule.name].has_all(@evidence.next_tokens(rule.symbols, BitSet())) {
      return false
    }
  }

  true
}

fn Audit.can_finish(self, rule: Int) -> Bool {
  claim result == @rule_is_live(rule)

  @grammar.rules[rule].symbols.all(symbol => @evidence.has_sentence[symbol])
}

// Whether a state does what this item of it needs: reduce, shift, or predict the next name's rules.
fn Audit.serves(self, state: Int, rule: Int, dot: Int, lookaheads: BitSet) -> Bool {
  claim if result {
    every token: Int {
      if lookaheads.has(token) { @item_is_served(state, rule, dot, token) }
    }
  }

  symbols = @grammar.rules[rule].symbols
  symbol = symbols.get(dot) else return rule == @grammar.goal_rule()
    or lookaheads.list().all(token => @tables.look_up(i32(state), token) == -1 - rule)

  if @grammar.is_token(symbol) {
    action = @tables.look_up(i32(state), symbol)
    return action > 0 and @has_item(action, rule, dot + 1, lookaheads)
  }

  next = @evidence.next_tokens(symbols[dot + 1..], lookaheads)
  for inner in 0..@grammar.goal_rule() {
    invariant every token: Int {
      if lookaheads.has(token) {
        every earlier in 0..inner { @inner_is_served(state, rule, dot, token, earlier) }
      }
    }

    if @grammar.rules[inner].name != symbol or not @can_finish(inner) { continue }
    if not @has_item(state, inner, 0, next) { return false }
    if not @has_item(@tables.goto(i32(state), inner), rule, dot + 1, lookaheads) { return false }
  }

  true
}

fn Audit.has_item(self, state: Int, rule: Int, dot: Int, lookaheads: BitSet) -> Bool {
  claim if result {
    every token: Int {
      if lookaheads.has(token) { @expects(state, rule, dot, token) }
    }
  }

  items = @evidence.items.get(state) else return false
  items.get((rule, dot)) is some(known) and known.has_all(lookaheads)
}
