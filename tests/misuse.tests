// A caller's mistake has to panic, and never give some other child or tokens that don't parse.

import lrparse { Children }
import sim
import tasks
import ./notation { grammar }

type Mistake = value_of_token | token_of_value | taken_twice | before_first | past_last

fn misread(mistake: Mistake, label: Int, edit children: Children<Char, Int>) -> Int {
  if label != 1 { return 0 }
  match mistake {
    :value_of_token => children.value(0)
    :token_of_value => Int(children.token(1))
    :taken_twice => children.value(1) + children.value(1)
    :before_first => children.value(-1)
    :past_last => children.value(2)
  }
}

test "asking for a child that isn't there panics" {
  sim.allow_panics(1)
  mistake = each(Mistake.all)
  parser = grammar("S=BA A=aB B=b").compile()
  expect tasks.isolated(() => {
    parser.parse(
      ['b', 'a', 'b'],
      c => c,
      (label: Int, edit children: Children<Char, Int>) => misread(mistake, label, edit children),
    )
  }) fails tasks.StopReport { .. }
}

test "inventing a token of the wrong kind panics" {
  sim.allow_panics(1)
  parser = grammar("S=ab S=ac").compile()

  // A c would parse, but the edit would say that it's a b.
  wrong = each('a', 'c')
  expect tasks.isolated(
    () => parser.repair(['a'], c => c, (_, _) => wrong)
  ) fails tasks.StopReport { .. }
}
