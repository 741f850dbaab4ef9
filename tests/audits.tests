// A parser that passes an audit is proved right for every input, so these tests only have to vary
// the grammar.

import random
import /lrparse { EndlessRule }
import ./larger
import ./notation { grammar, random_grammar }

test "whatever precedence does, a parser accepts nothing but sentences" (seed: u32) {
  var rng = random.new(seed)
  for rules in [random_grammar(edit rng), random_grammar(edit rng), larger.any_grammar(edit rng)] {
    parser = rules.compile(:shift_or_first_rule) catch EndlessRule(_) { continue }
    expect parser.is_sound(rules)
  }
}

test "a parser for another language isn't sound" {
  parser = grammar("S=aSb S=ab").compile()
  expect not parser.is_sound(grammar(each("S=aSb S=aa", "S=aSa S=ab", "S=aS S=ab", "S=abb S=ab")))
}
