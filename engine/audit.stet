// Checks finished tables against their grammar, with a proof that tables which pass are right for
// inputs of every length. It trusts none of the code that built them.
//
// This is Jourdan, Pottier and Leroy's method, from "Validating LR(1) Parsers". An audit takes
// several times as long as a build, so only the tests and scripts run one.

part proofs/soundness

import ./evidence { Evidence }
import ./machine { Moves, Rest, accepts_within, will_accept }
import ./numbered { Numbered, end_token }
import ./sentences { Tree, body, fits, is_sentence, leaves }
import ./tables { Tables }

// The evidence says which items each state has. If it's wrong, that can only fail the audit.
pub data Audit { grammar: read Numbered, tables: read Tables, evidence: read Evidence }

// Whether the tables accept nothing but sentences. Precedence never stops that from being so.
pub fn Audit.is_sound(self) -> Bool {
  claim if result {
    every input: Rest {
      if are_tokens(@grammar, input.tokens)
          and will_accept(@tables, [0], input.tokens + [end_token]) {
        is_sentence(@grammar, input.tokens)
      }
    }
  }

  if not @has_sound_outline() { return false }
  for state in 0..@evidence.items.size {
    invariant every earlier in 0..state { @state_is_safe(earlier) }

    if not @has_safe_state(state) { return false }
  }

  proof accepts_only_sentences(self)
  true
}

pub spec fn are_tokens(grammar: Numbered, input: [Int]) -> Bool {
  every token in input { 0 <= token < grammar.ranks.size }
}

// The tables know each rule's size, and the parser starts with the goal rule and nothing read.
fn Audit.has_sound_outline(self) -> Bool {
  claim if result { @outline_is_safe() }

  first = @evidence.items.first() else return false
  goal = @grammar.goal_rule()
  @has_rule_sizes()
    and first.has((goal, 0))
    and first.all((item, _) => item.1 == 0)
    and every state in 1..@evidence.items.size { not @evidence.items[state].has((goal, 0)) }
}

fn Audit.has_rule_sizes(self) -> Bool {
  claim if result { @sizes_agree() }

  goal = @grammar.rules.last() else return false
  goal.symbols.size == 2
    and goal.symbols[1] == end_token
    and end_token < @grammar.token_count()
    and every rule in 0..@grammar.rules.size {
      @tables.size_of(rule) == @grammar.rules[rule].symbols.size
    }
}

// Whatever a state does, it has the item that allows it.
fn Audit.has_safe_state(self, state: Int) -> Bool {
  claim if result { @state_is_safe(state) }

  items = @evidence.items[state]

  // Precedence can leave a state that nothing leads to.
  if items.is_empty() { return true }
  for token in 0..@grammar.token_count() {
    invariant every earlier in 0..token { @action_is_safe(state, earlier) }

    if not @has_safe_action(state, token) { return false }
  }

  for rule in 0..@grammar.goal_rule() {
    invariant every earlier in 0..rule { @goto_is_safe(state, earlier) }

    if not items.has((rule, 0)) { continue }
    name = @grammar.rules[rule].name
    if @grammar.is_token(name) or not @has_link(state, name, @tables.goto(i32(state), rule)) {
      return false
    }
  }

  true
}

fn Audit.has_safe_action(self, state: Int, token: Int) -> Bool {
  claim if result { @action_is_safe(state, token) }

  items = @evidence.items[state]
  action = @tables.look_up(i32(state), token)
  if action == 0 { return true }
  if action > 0 {
    return @has_link(state, token, action)
      and (token != end_token or items.has((@grammar.goal_rule(), 1)))
  }

  rule = -1 - Int(action)
  rule < @grammar.goal_rule() and items.has((rule, @grammar.rules[rule].symbols.size))
}

// Every item that `target` is partway through has just read `symbol`, in `state`.
fn Audit.has_link(self, state: Int, symbol: Int, target: Int) -> Bool {
  claim if result { @is_link(state, symbol, target) }

  items = @evidence.items.get(target) else return false
  target > 0 and not items.is_empty() and items.all((item, _) => {
    (rule, dot) = item
    dot == 0
      or (dot > 0
        and @grammar.rules[rule].symbols.get(dot - 1) == symbol
        and @evidence.items[state].has((rule, dot - 1)))
  })
}
