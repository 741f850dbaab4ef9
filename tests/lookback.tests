import lrparse { Budget, NotRepaired, Policy }
import ./helpers { fallback_only, fallback_with_room, repaired, report }
import ./notation { grammar, json, level }

fn back(look_back: Size) -> Policy<Char> { Policy(look_back: look_back) }

test "a missing first bracket is put back" {
  expect report(json, `s:n,s:n}`, Policy.plain()) == "at 1: -1 -2 -3 -4 -5 -6 -7 costs 7"
  expect report(json, `s:n,s:n}`, back(1)) == `at 1: +{0 costs 1`
}

test "looking back finds a fix even if there's none at the error" {
  expect report(json, `s:n,s:n}`, back(1), Budget { max_edits: 1 }) == `at 1: +{0 costs 1`
  expect report(json, `s:n,s:n}`, Policy(never_delete: [':'], look_back: 1)) == `at 1: +{0 costs 1`
  expect report(json, `s:n,s:n}`, back(1), Budget { max_edits: 0 }) == "out_of_edits at 1"
}

test "a fix begins no further back than the policy allows" {
  rules = "S=axxxb S=cxxxdddd"
  expect report(rules, "axxxdddd", back(each(4, Size.largest()))) == "at 4: +c0 -0 costs 2"
  expect report(rules, "axxxdddd", back(3)) == "at 4: +b4 -4 -5 -6 -7 costs 5"
}

test "a fix never begins before the end of the previous one" {
  expect report("S=axxxb S=cxxxdddd", "?axxxdddd", back(9))
    == "at 0: -0 costs 1; at 5: +c1 -1 costs 2"
  expect report("S=axxxb S=cxxxdddd", "a?xxxdddd", back(9))
    == "at 1: -1 costs 1; at 5: +b5 -5 -6 -7 -8 costs 5"
}

test "of equally good fixes, the one that looks back least is chosen" {
  expect report(json, "[n,]", back(5)) == "at 3: +s3 costs 1"
  expect report("S=xy S=axyzzz S=xbyzzz", "xyzzz", back(2)) == "at 2: +b1 costs 1"
}

test "a cheaper fix wins though it looks further back, and so does one that gets further" {
  policy = Policy<Char>(insert_costs: [('s', 3), ('n', 3)], look_back: 1)
  expect report(json, "[n,]", policy) == "at 3: -2 costs 1"
  expect report("S=xayyy S=bxyyyy", "xyyyy?", back(1)) == "at 1: +b0 costs 1; at 5: -5 costs 1"
}

// Inserting the a lets the xs be read too, but only the ys count.
test "the three tokens that show a fix has worked are counted from the stuck token" {
  expect report("S=xxx S=axxxyy", "xxxyy?", back(3)) == "at 3: -3 -4 -5 costs 3"
  expect report("S=xxx S=axxxyyy", "xxxyyy?", back(3)) == "at 3: +a0 costs 1; at 6: -6 costs 1"
}

test "a fix that looks back has its edits at most two tokens apart" {
  expect report("S=xx S=axxbyyy", "xxyyy", back(9)) == "at 2: +a0 +b2 costs 2"
  expect report("S=xxx S=axxxbyyy", "xxxyyy", back(9)) == "at 3: -3 -4 -5 costs 3"
}

// With few steps, the search at the error finds nothing, and the one before it finds the dear a.
test "the fallback's fix is kept unless looking back finds a better one" {
  rules = "S=xL; S=axM L= L=L(L) L=L[L] M=; M=yM"
  text = "x{"y".repeat(20)};"
  budget = Budget { exhaustive_steps: each(500, 5000) }
  expect report(
    rules,
    text,
    Policy(insert_costs: [('a', 19)], never_insert: ['x'], never_delete: ['x'], look_back: 1),
    budget,
  ) == "at 1: +a0 costs 19"
  expect report(
    rules,
    text,
    Policy(
      insert_costs: [('a', each(20, 21))],
      never_insert: ['x'],
      never_delete: ['x'],
      look_back: 1,
    ),
    budget,
  ) == report(rules, text, Policy.plain(), budget)
}

test "looking back is paid for in steps" {
  xs = "x".repeat(300)
  rules = "S={xs} S=a{xs}yyy"
  expect report(rules, "{xs}yyy", back(300)) == "at 300: +a0 costs 1"
  budget = each(Budget { max_steps: 300 }, Budget { exhaustive_steps: 300 })
  expect report(rules, "{xs}yyy", back(300), budget) == "at 300: -300 -301 -302 costs 3"
}

test "a nearby fix is found quickly, however far back repair may look" {
  list = each("L=LT", "L=TL")
  text = "{"(x);".repeat(10_000)}x);"
  expect report("{list} L= T=(x); T=xyyy", text, back(Size.largest()), Budget {
    max_steps: 100_000,
  }) == "at 40001: +(40000 costs 1"
}

test "a long right-recursive list that was closed too soon is opened again, in a few steps" {
  rules = "S=(L) L= " + "abcdefghijklmnop".char_list().map(name => "L={name}L").join(" ")
  text = "({"a".repeat(10_000)})aaa)"
  budget = each(Budget { exhaustive_steps: 1000 }, Budget { max_steps: 4000 })
  expect report(rules, text, back(5), budget) == "at 10002: -10001 costs 1"
}

test "a dangling operator is dropped, however many brackets are open" {
  levels = [level(:left, "+-"), level(:left, "*"), level(:right, "", [4])]
  parser = grammar("E=n E=E+E E=E-E E=E*E E=-E E=(E)", levels).compile()
  depth = each(5, 6, 8, 30)
  tokens = "{"(".repeat(depth)}n*".char_list()
  policy = Policy<Char>(never_insert: ['n'], look_back: 1)
  result = repaired(parser, tokens, policy: policy)
  expect result.tokens == "{"(".repeat(depth)}n{")".repeat(depth)}".char_list()
  expect result.errors.map(error => (error.at, error.cost)) == [(depth + 2, depth + 1)]

  expect repaired(parser, tokens, policy: Policy(never_insert: ['n'])) fails NotRepaired {
    obstacle: :dead_end,
    ..,
  }
}

// Statements that are products, with two kinds of bracket.
const products = "L=LE; L= E=E*T E=T T=n T=(E) T=[E]"

test "the fallback drops a dangling operator in the middle of the input" {
  policy = Policy<Char>(never_insert: ['n'], never_delete: [';'], look_back: 1)
  expect report(products, "((n*;n;n;", policy, fallback_with_room) == "at 4: -3 +)4 +)4 costs 3"
}

test "a token can be kept between those that are dropped" {
  policy = Policy<Char>(never_insert: ['n', ']'], never_delete: ['n'], look_back: 3)
  expect report(products, "(([n*", policy, fallback_with_room) == "at 5: -2 -4 +)5 +)5 +;5 costs 5"
}

test "the fallback drops a long run of tokens, if it can be looked back over" {
  text = "n*{"(".repeat(20)}"
  dropped = List.filled_by(21, at => "-{at + 1}").join(" ")
  expect report(products, text, Policy(never_insert: ['n'], look_back: 21), fallback_with_room)
    == "at 22: {dropped} +;22 costs 22"
  expect report(products, text, Policy(never_insert: ['n'], look_back: 20), fallback_with_room)
    == "dead_end at 22"
}

test "the fallback drops nothing if a fix from the stuck token is nearly as cheap" {
  expect report(products, "n;(((", back(3), fallback_with_room)
    == "at 5: +n5 +)5 +)5 +)5 +;5 costs 5"

  policy = Policy<Char>(insert_costs: [('n', 200)], look_back: 3)
  expect report(products, "n;(((", policy, fallback_with_room) == "at 5: -2 -3 -4 costs 3"
}

test "the fallback chooses what to drop among the last eight tokens, and no more" {
  policy = Policy<Char>(never_insert: ['n', ']'], never_delete: ['n'], look_back: 20)
  expect report(products, "[n*(((((", policy, fallback_only)
    == "at 8: -0 -2 -3 -4 -5 -6 -7 +;8 costs 8"
  expect report(products, "[n*((((((", policy, fallback_only) == "dead_end at 9"
}

test "a drop wins only if it saves over 100 times the usual cost" {
  expect report(products, "n;(((", Policy(insert_costs: [('n', 99)], look_back: 3), fallback_only)
    == "at 5: +n5 +)5 +)5 +)5 +;5 costs 103"
  expect report(products, "n;(((", Policy(insert_costs: [('n', 100)], look_back: 3), fallback_only)
    == "at 5: -2 -3 -4 costs 3"
}
