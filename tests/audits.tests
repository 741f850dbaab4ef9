// A parser that passes an audit is proved right for every input, so these tests only have to vary
// the grammar.

import random
import /lrparse { EndlessRule }
import ./drawing { random_grammar }
import ./larger
import ./notation { grammar, level }

test "whatever precedence does, a parser accepts nothing but sentences" (seed: u32) {
  var rng = random.new(seed)
  for rules in [random_grammar(edit rng), random_grammar(edit rng), larger.any_grammar(edit rng)] {
    parser = rules.compile(:shift_or_first_rule) catch EndlessRule(_) { continue }
    expect parser.is_sound(rules)
  }
}

test "a parser for another language isn't sound" {
  parser = grammar("S=aSb S=ab").compile()
  expect not parser.is_sound(grammar(each("S=aSb S=aa", "S=aSa S=ab", "S=aS S=ab", "S=abb S=ab")))
}

test "without conflicts, a parser accepts exactly the sentences" (seed: u32) {
  var rng = random.new(seed)
  var all_rules = List.filled_by(5, _ => random_grammar(edit rng))
  all_rules.retain(rules => rules.conflicts().is_empty())
  all_rules.push(larger.deterministic_grammar(edit rng))
  for rules in all_rules {
    parser = rules.compile()
    expect parser.is_sound(rules) and parser.is_complete(rules)
  }
}

test "a parser that loses a sentence isn't complete" {
  nonassociative = grammar("E=E<E E=n", [level(:nonassociative, "<")])
  expect not nonassociative.compile().is_complete(nonassociative)

  // yacc's defaults never reduce B here, and never reduce A before an a there.
  rules = grammar(each("S=Aab S=Bac A=x B=x", "S=Aab S=xac A=x"))
  expect not rules.compile(:shift_or_first_rule).is_complete(rules)
}
