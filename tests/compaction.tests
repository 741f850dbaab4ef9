import lrparse { EndlessRule, Grammar }
import random
import ./canonical { Canonical }
import ./drawing { random_grammar }
import ./helpers { outcome }
import ./larger
import ./notation { grammar, level }

fn expect_canonical_parses(rules: Grammar<Char, Int>, max_size: Int) {
  parser = rules.compile(:shift_or_first_rule) catch EndlessRule(_) {
    expect not rules.conflicts().is_empty()
    return
  }

  model = Canonical(rules)
  expect parser.state_count() <= model.states.size

  // An input is only made longer while the parser can read all of it.
  var inputs: List<List<Char>> = [[]]
  while inputs.pop() is some(input) {
    found = outcome(parser, input)
    expect found == model.outcome(input)
    is_stuck = found.starts_with("error") and not found.starts_with("error at {input.size}:")
    if input.size < max_size and not is_stuck {
      for letter in "abc".chars { inputs.push(input + [letter]) }
    }
  }
}

test "trees and errors are those of the canonical parser" (seed: u32) {
  var rng = random.new(seed)
  for _ in 0..5 { expect_canonical_parses(random_grammar(edit rng), 5) }
}

test "long inputs in larger grammars get the canonical parser's trees and errors" (seed: u32) {
  var rng = random.new(seed)
  for rules in [larger.deterministic_grammar(edit rng), larger.any_grammar(edit rng)] {
    parser = rules.compile(:shift_or_first_rule) catch EndlessRule(_) { continue }
    model = Canonical(rules)
    for typos in [0, 0, 1, 1, 1, 2] {
      input = larger.damaged(edit rng, larger.sentence(edit rng, rules).tokens, typos)
      expect outcome(parser, input) == model.outcome(input)
    }
  }
}

// This is Denny and Malloy's example. LALR(1) and Pager's method both reject "baab".
test "a conflict that precedence settles in one context doesn't leak into another" {
  rules = grammar("S=aAa S=bAb A=a A=aa", [level(:left, "a")])
  expect outcome(rules.compile(), "baab".char_list()) == "1(b3(aa)b)"
  expect_canonical_parses(rules, 5)
}

test "a nonassociative error in one context doesn't leak into another" {
  rules = grammar("S=aAa S=bAb A=a A=aa", [level(:nonassociative, "a")])
  expect outcome(rules.compile(), "baab".char_list()) == "1(b3(aa)b)"
  expect_canonical_parses(rules, 5)
}

// Each is the number of LR(0) states, and one more for each that has to be split.
test "states are split only where a decision differs" {
  expect grammar("S=iS S=iSeS S=x").compile(:shift_or_first_rule).state_count() == 8
  expect grammar("S=aAa S=bAb A=a A=aa", [level(:right, "a")]).compile().state_count() == 11
  expect grammar("S=aAa S=bAb A=a A=aa", [level(:left, "a")]).compile().state_count() == 12
  expect grammar("S=aAc S=bBc S=aBd S=bAd A=e B=e").compile().state_count() == 15
  expect grammar("S=aAc S=bBc S=aBd S=bAd A=efg B=efg").compile().state_count() == 19
}

// Either of the first two contexts can share states with the third, but not both at once.
test "a merged state keeps the decisions of all its members" {
  expect_canonical_parses(grammar("S=aAa S=aBb S=bAb S=bBa S=cAc S=cB A=cc B=cc"), 5)
  expect_canonical_parses(grammar("S=aAc S=aB S=bAb S=bBa S=cAa S=cBb A=cc B=cc"), 5)
}
