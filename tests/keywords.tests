// Soft keywords. In `queries`, s is SELECT, f is FROM, o is ORDER, b is BY, k is KEY and n is a
// name.

import lrparse { Grammar }
import random
import ./notation { grammar, random_grammar, softened }

fn queries(keywords: Str = "o=n b=n k=n") -> Grammar<Char, Int> {
  softened(grammar("Q=sCfR Q=sCfRobn C=n C=C,n R=n R=nn"), keywords)
}

test "a keyword can't be listed twice, even for the same kind" {
  expect queries(each("k=n o=n k=n", "k=n o=n k=s")).compile() fails :soft_twice(0, 2)
  expect queries("o=n o=n").conflicts() fails :soft_twice(0, 1)
}

test "a soft keyword can't stand for one, whichever is listed first" {
  expect queries("o=n b=n k=b").compile() fails :stands_for_soft(2, 1)
  expect queries("k=b b=n").compile() fails :stands_for_soft(0, 1)
  expect queries("o=n k=?").compile() succeeds
  expect queries("o=k k=?").unused_rules() fails :stands_for_soft(0, 1)
  expect queries("n=n").compile() fails :stands_for_soft(0, 0)
}

test "conflicts are those of the rules as written" (seed: u32) {
  expect queries().conflicts() == []
  var rng = random.new(seed)
  rules = random_grammar(edit rng)
  expect softened(rules, "a=c ?=b").conflicts() == rules.conflicts()
}
