import ./samples { sample }

fn extra_states(rules: Str) -> Int {
  automaton = build(sample(rules))
  automaton.states.size - automaton.cores.size
}

test "an LALR(1) grammar needs no more states than it has cores" {
  expect extra_states("E=E+T E=T T=T*F T=F F=(E) F=1") == 0
  expect extra_states("S=L=R S=R L=*R L=1 R=L") == 0
}

test "a conflict that's the same in every context needs no extra states" {
  expect extra_states("E=E+E E=E*E E=(E) E=1") == 0
}

test "contexts that reduce different rules on a token are kept apart, all the way from the fork" {
  expect extra_states("S=1A3 S=2B3 S=1B4 S=2A4 A=5 B=5") == 1
  expect extra_states("S=1A3 S=2B3 S=1B4 S=2A4 A=567 B=567") == 3

  automaton = build(sample("S=1A3 S=2B3 S=1B4 S=2A4 A=5 B=5"))
  offers = automaton.states.map(state => state.offers).filter(each => not each.is_empty())
  expect offers == [[[4], [5]], [[5], [4]]]
}
