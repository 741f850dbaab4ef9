import ./samples { sample }

test "a name that derives itself is a loop" {
  expect find(sample("S=S S=1")) == 'S'
  expect find(sample("S=1A A=BC B=A B=2 C=")) == 'A'
  expect find(sample("S=SS S=")) == 'S'
}

test "left recursion behind an empty name is a loop" {
  expect find(sample("S=AS1 S=2 A=")) == 'S'
  expect find(sample("S=T1 S=2 T=AS A= A=3")) == 'T'
}

test "neither ordinary recursion nor a rule that's never used is a loop" {
  expect find(sample("S=S1 S=")) is none
  expect find(sample("S=A1S S= A=")) is none
  expect find(sample("S=SS S=1")) is none
  expect find(sample("S=1 T=T T=2")) is none
}
