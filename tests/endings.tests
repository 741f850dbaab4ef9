// Closing what's open, in grammars whose conflicts were settled.

import lrparse { Budget, Edit, FixedError }
import ./notation { grammar, level }

const hasty = Budget { exhaustive_steps: 0 }

// An s is SELECT, an f is FROM, an i is a name, a j is JOIN, an l is LEFT and an o is ON.
test "a left join gets its ON, though the join inside it takes the first" {
  levels = [level(:left, "jl"), level(:left, "o")]
  parser = grammar("Q=s*fS S=i S=(Q) S=SjS S=SjSoi S=SljSoi", levels).compile()
  edits = "oioi".char_list().map(kind => Edit<Char>.insert(9, kind))
  expect parser.repair("s*filjiji".char_list(), c => c, (kind, _) => kind, hasty).errors
    == [FixedError { at: 9, edits, cost: 4 }]
}
