fn rank(level: Int, associativity: Associativity) -> Rank? { Rank { level, associativity } }
fn settled(choice: Choice) -> Verdict { Verdict { choice, is_settled: true } }
fn unsettled(choice: Choice) -> Verdict { Verdict { choice, is_settled: false } }

test "a shift meets one reduction" {
  expect decide(true, rank(1, :left), [0]) == settled(:shift)
  expect decide(true, rank(1, :right), [2]) == settled(:reduce(0))
  expect decide(true, rank(1, :left), [1]) == settled(:reduce(0))
  expect decide(true, rank(1, :right), [1]) == settled(:shift)
  expect decide(true, rank(1, :nonassociative), [1]) == settled(:reject)
  expect decide(true, none, [1]) == unsettled(:shift)
  expect decide(true, rank(1, :left), [none]) == unsettled(:shift)
}

test "a shift meets several reductions" {
  expect decide(true, rank(2, :left), [0, 1]) == settled(:shift)
  expect decide(true, rank(1, :left), [0, 2]) == settled(:reduce(1))
  expect decide(true, rank(1, :nonassociative), [0, 1]) == settled(:reject)
  expect decide(true, rank(1, :nonassociative), [1, none]) == unsettled(:reduce(1))
}

test "precedence never chooses between two reductions" {
  expect decide(false, rank(1, :left), [0, 2]) == unsettled(:reduce(0))
  expect decide(true, rank(0, :left), [1, 2]) == unsettled(:reduce(0))
}
