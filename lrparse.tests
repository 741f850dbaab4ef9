// Compares the packed tables with the canonical automaton, state by state. If every pair of states
// that the two can be in together acts alike, then they parse inputs of every length alike.

import random
import ./tests/canonical { Canonical }
import ./tests/drawing { random_grammar }
import ./tests/larger

// A canonical state's items, without their lookaheads.
fn core_of(model: Canonical, state: Int) -> List<(Int, Int)> {
  var core = model.states[state].map(item => (item.rule, item.dot))
  core.dedup()
  core
}

fn expect_canonical_tables(grammar: Grammar<Char, Int>) {
  parser = grammar.compile(:shift_or_first_rule) catch EndlessRule(_) { return }
  model = Canonical(grammar)
  var reductions = Map<List<(Int, Int)>, Set<(Int, Char)>>()
  for state, items in model.states {
    finished = items.filter(item => item.dot == model.rules[item.rule].symbols.size)
    reductions.get_or_insert(core_of(model, state), Set())
      .extend(finished.map(item => (item.rule, item.lookahead)))
  }

  var due: List<(Int, i32)> = [(0, 0)], seen = Set<(Int, i32)>()
  while due.pop() is some((state, packed)) {
    if not seen.add((state, packed)) { continue }
    items = model.states[state]
    core = core_of(model, state)
    for kind in model.tokens() + ['?'] {
      token = if kind == canonical.end {
        numbered.end_token
      } else {
        parser.alphabet.token_number(kind)
      }

      action = parser.tables.look_up(packed, token)
      reduced = -1 - Int(action)
      match model.action(state, kind) {
        some(:shift) => {
          expect action > 0

          // Shifting the end accepts the input, so the state after it never acts.
          if kind != canonical.end { due.push((model.moves[(state, :token(kind))], action)) }
        }
        some(:reduce(rule)) => expect reduced == rule
        some(:reject) => expect action == 0

        // The token can't come next, so reducing would be wasted work. That's only allowed if the
        // same items reduce on it in another context, since the two may share a state.
        none => expect action == 0 or reductions[core].has((reduced, kind))
      }
    }

    for item in items.filter(each => each.dot == 0 and each.rule < grammar.rules.size) {
      name = grammar.rules[item.rule].name
      due.push((model.moves[(state, :rule(name))], parser.tables.goto(packed, item.rule)))
    }
  }
}

test "the tables of small grammars act as the canonical ones do, in every state" (seed: u32) {
  var rng = random.new(seed)
  for _ in 0..5 { expect_canonical_tables(random_grammar(edit rng)) }
}

test "the tables of larger grammars act as the canonical ones do, in every state" (seed: u32) {
  var rng = random.new(seed)
  expect_canonical_tables(larger.any_grammar(edit rng))
  expect_canonical_tables(larger.deterministic_grammar(edit rng))
}
