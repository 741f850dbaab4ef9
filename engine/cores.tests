import ./samples { sample }

// Each count is the textbook's, plus one for the state after the end of the input.
test "textbook grammars have their known number of LR(0) states" {
  expect build(sample("E=E+T E=T T=T*F T=F F=(E) F=1")).size == 13
  expect build(sample("S=L=R S=R L=*R L=1 R=L")).size == 11
}

test "first sets look past names that can be empty" {
  firsts = first_sets(sample("S=AB3 S=S4 A= A=1 B=A B=2"))
  expect firsts['S'].list() == ['1', '2', '3']
  expect firsts['B'].list() == ['1', '2']
}

test "a predicted item inherits lookaheads only if all that follows it can be empty" {
  cores = build(sample("S=1AB S=1C4 A= B= B=2 C="))
  core = cores[(try cores[0].edge_on('1')).target]
  lookaheads = core.lookaheads([BitSet.of(['8']), BitSet.of(['9'])])
  [a, c] = core.reductions else panic("A and C are reduced here")
  expect lookaheads[a.source].list() == ['2', '8']
  expect lookaheads[c.source].list() == ['4']
}
