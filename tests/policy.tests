import lrparse { Budget, InvalidCost, Policy }
import ./helpers { fallback_only, repaired, report }
import ./notation { grammar, json }

test "a cost is from 1 to 1,000" {
  bad = each(0, -1, 1001, Int.max_value())
  expect Policy<Char>(usual_cost: bad) fails InvalidCost { .. }
  expect Policy<Char>(insert_costs: [('a', bad), ('a', 1)]) fails InvalidCost { .. }
  expect Policy<Char>(delete_costs: [('a', bad)], never_delete: ['a']) fails InvalidCost { .. }

  good = each(1, 1000)
  expect Policy<Char>(good, [('a', good)], [('a', good)]) succeeds
}

test "an edit's last cost counts, unless it's forbidden" {
  policy = Policy<Char>(insert_costs: [('a', 2), ('a', 3), ('b', 4)], never_insert: ['b'])
  expect policy.cost_to_insert('a') == 3 and policy.cost_to_insert('b') is none
  expect policy.cost_to_delete('a') == 1 and policy.cost_to_delete('b') == 1
}

test "the cheapest fix is chosen, of those that fit the edits left" {
  expect report(json, "[n,]", Policy()) == "at 3: +s3 costs 1"
  expect report(json, "[n,]", Policy(insert_costs: [('s', 3)])) == "at 3: +n3 costs 1"

  dear_values = Policy<Char>(insert_costs: [('s', 3), ('n', 3)])
  expect report(json, "[n,]", dear_values) == `at 3: +{3 +}3 costs 2`

  one_edit = Budget { max_edits: 1, exhaustive_steps: each(0, 100_000) }
  expect report(json, `{s:,s:n}`, dear_values) == `at 3: +{3 +}3 costs 2`
  expect report(json, `{s:,s:n}`, dear_values, one_edit) == "at 3: +s3 costs 3"
}

test "each error is fixed in turn, so a cheap fix can leave no edit for the next" {
  dear_values = Policy<Char>(insert_costs: [('s', 3), ('n', 3)])
  expect report(json, "[n,]", dear_values, Budget { max_edits: 1 })
    == "at 3: +[3 costs 1; out_of_edits at 4"
}

test "a fix that soon runs into another error ranks as dearer by the usual cost" {
  rules = "S=axxxb S=cxxxd"
  expect report(rules, "xxxd", Policy(5, [('a', 1), ('c', 6)])) == "at 0: +c0 costs 6"
  expect report(rules, "xxxd", Policy(5, [('a', 1), ('c', 7)]))
    == "at 0: +a0 costs 1; at 3: +b3 -3 costs 10"
}

test "kinds that the rules never mention have costs of their own" {
  policy = Policy<Char>(insert_costs: [('?', 2)], delete_costs: [('?', 7), ('!', 2)])
  expect report(json, "[nn,n,n?]", policy, Budget { max_edits: 2 })
    == "at 2: +,2 costs 1; at 7: -7 costs 7"
  expect report(json, "[n?!#]", policy) == "at 2: -2 -3 -4 costs 10"
}

test "junk that's dear to delete doesn't take a good record with it" {
  cost = each(20, 1000)
  expect report(json, `[n?{s:n,s:n},n]`, Policy(delete_costs: [('?', cost)]))
    == "at 2: +,2 -2 costs {cost + 1}"
}

test "repair fails if the only fix is forbidden, and lists what it had fixed" {
  policy = Policy<Char>(never_delete: ['?'])
  expect report(json, "[nn,n,n?]", policy) == "at 2: +,2 costs 1; dead_end at 7"
  expect report(json, "[nn,n,n?]", policy, Budget { max_edits: 2 })
    == "at 2: +,2 costs 1; out_of_edits at 7"
}

test "the fallback closes what's open by the cheapest ending that's allowed" {
  policy = Policy<Char>(insert_costs: [('{', 2)], never_insert: ['s', 'n'])
  closers = ` +}3000`.repeat(1000)
  expect report(json, `{s:`.repeat(1000), policy, Budget { max_edits: 2000, exhaustive_steps: 0 })
    == "at 3000: +[3000 +]3000{closers} costs 1002"
}

test "a rule or an ending may have any number of forbidden tokens" {
  policy = Policy<Char>(never_insert: ['s'])
  expect report("S=ssssssss S=a", "", policy, fallback_only) == "at 0: +a0 costs 1"
  expect report("S=ssssssss", "", policy, fallback_only) == "dead_end at 0"
  expect report("S=(Ss S=a", "(".repeat(20) + "s".repeat(20), policy, fallback_only)
    == "at 20: +a20 costs 1"
}

test "valid input needs no edit to be allowed" {
  kinds = `sn{}[]:,`.char_list()
  nothing = Budget { max_edits: 0, max_steps: 0, exhaustive_steps: 0 }
  policy = Policy<Char>(never_insert: kinds, never_delete: kinds)
  result = repaired(grammar(json).compile(), ['[', 'n', ']'], nothing, policy)
  expect result.tokens == ['[', 'n', ']'] and result.edits.is_empty() and result.errors.is_empty()
}
