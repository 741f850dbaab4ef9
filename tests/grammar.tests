import lrparse { Grammar }
import ./notation { grammar, level }

test "a name that no rule has is refused" {
  expect grammar("S=aB").unused_rules() fails :undefined("B")
  expect Grammar { ..grammar("S=a"), start: "T" }.unused_rules() fails :undefined("T")
  expect Grammar<Char, Int> { start: "S", rules: [] }.unused_rules() fails :undefined("S")
}

test "a token or a label can't be on two levels" {
  tokens = grammar("S=a", [level(:left, "a"), level(:left, "b"), level(:right, "a")])
  expect tokens.unused_rules() fails :ranked_twice(0, 2)
  labels = grammar("S=a", [level(:left, "", [0]), level(:left, "", [0])])
  expect labels.unused_rules() fails :ranked_twice(0, 1)
}

test "what the rules don't use may be on two levels" {
  unused = each(level(:left, "b"), level(:left, "", [7]))
  expect grammar("S=a", [unused, unused]).compile().accepts(['a'], c => c)
  expect grammar("S=a", [level(:left, "a"), level(:left, "a")]).compile() fails :ranked_twice(0, 1)
}

test "rules that can't be reached or finished are unused" {
  expect grammar("S=aS S=").unused_rules() == []
  expect grammar("S=a T=b").unused_rules() == [1]
  expect grammar("S=a S=TU T=b U=cU").unused_rules() == [1, 2, 3]
  expect grammar("S=aS").unused_rules() == [0]
}
