// Soft keywords. In `queries`, s is SELECT, f is FROM, o is ORDER, b is BY, k is KEY and n is a
// name.

import lrparse {
  Budget, EndlessRule, FixedError, Grammar, NotRepaired, Policy, Repaired, SyntaxError,
}
import random
import ./canonical { Canonical }
import ./drawing { draw, random_grammar, random_input, randomly_softened }
import ./helpers { outcome, repaired }
import ./larger
import ./notation { grammar, level, softened }

fn queries(keywords: Str = "o=n b=n k=n") -> Grammar<Char, Int> {
  softened(grammar("Q=sCfR Q=sCfRobn C=n C=C,n R=n R=nn"), keywords)
}

test "a keyword can't be listed twice, even for the same kind" {
  expect queries(each("k=n o=n k=n", "k=n o=n k=s")).compile() fails :soft_twice(0, 2)
  expect queries("o=n o=n").conflicts() fails :soft_twice(0, 1)
}

test "a soft keyword can't stand for one, whichever is listed first" {
  expect queries("o=n b=n k=b").compile() fails :stands_for_soft(2, 1)
  expect queries("k=b b=n").compile() fails :stands_for_soft(0, 1)
  expect queries("o=n k=?").compile() succeeds
  expect queries("o=k k=?").unused_rules() fails :stands_for_soft(0, 1)
  expect queries("n=n").compile() fails :stands_for_soft(0, 0)
}

test "conflicts are those of the rules as written" (seed: u32) {
  expect queries().conflicts() == []
  var rng = random.new(seed)
  rules = random_grammar(edit rng)
  expect softened(rules, "a=c ?=b").conflicts() == rules.conflicts()
}

fn parsed(rules: Grammar<Char, Int>, text: Str) -> Text {
  outcome(rules.compile(), text.char_list())
}

fn query(text: Str) -> Text { parsed(queries(), text) }

test query {
  "so,bfk"  => "0(s3(2(o),b)f4(k))"
  "sn,nfn"  => "0(s3(2(n),n)f4(n))"
  "snfoobo" => "1(s2(n)f4(o)obo)"
  "snfnobn" => "1(s2(n)f4(n)obn)"
  "snfnb"   => "0(s2(n)f5(nb))"
  "snfno"   => "error at 5: ['b']"
  "snofn"   => "error at 2: ['f', ',']"
  "sfn"     => "error at 1: ['n']"
}

test "no keyword is soft unless it's listed" {
  expect parsed(queries(""), "so,bfk") == "error at 1: ['n']"
  expect parsed(queries("o=n"), "so,bfk") == "error at 3: ['n']"
}

test "a syntax error has the token's own kind" {
  parser = queries().compile()
  expect parser.check("snofn".char_list(), c => c) fails SyntaxError { at: 2, found: some('o'), .. }
  expect parser.check("snkfn".char_list(), c => c) fails SyntaxError { at: 2, found: some('k'), .. }
}

test "a keyword has the precedence of the kind that it's read as" {
  levels = [level(:left, "k"), level(:left, "+"), level(:left, "*")]
  rules = softened(grammar("E=E+E E=E*E E=n E=kE", levels), "k=*")
  expect parsed(rules, "n+nkn") == "0(2(n)+1(2(n)k2(n)))"
  expect parsed(rules, "kn+n") == "3(k0(2(n)+2(n)))"
}

test "a keyword stands for its kind where precedence makes it an error" {
  rules = grammar("E=E<E E=E+E E=n", [level(:nonassociative, "<"), level(:left, "+")])
  expect parsed(softened(rules, "<=+"), "n<n<n") == "0(2(n)<1(2(n)<2(n)))"
}

// The two contexts share the state after the x, which reduces A on a k.
test "reductions that were made for the keyword in vain are undone" {
  rules = softened(grammar("S=aAk S=bAc A=x A=xn"), "k=n")
  expect parsed(rules, "bxkc") == "1(b3(xk)c)"
  expect parsed(rules, "axk") == "0(a2(x)k)"
}

// Soft keywords are read as the model reads them, and the first changes no tree of an input that
// parses without it.
fn expect_canonical_reading(rules: Grammar<Char, Int>, inputs: [List<Char>]) {
  parser = rules.compile(:shift_or_first_rule) catch EndlessRule(_) { return }
  strict =
    Grammar { ..rules, soft_keywords: rules.soft_keywords[1..] }.compile(:shift_or_first_rule)
  model = Canonical(rules)
  for input in inputs {
    found = outcome(parser, input)
    expect found == model.outcome(input)
    expect parser.accepts(input, c => c) == not found.starts_with("error")
    if strict.accepts(input, c => c) { expect found == outcome(strict, input) }
  }
}

test "trees and errors are the canonical parser's, and one more keyword breaks nothing" (
  seed: u32,
) {
  var rng = random.new(seed)
  for _ in 0..5 {
    rules = randomly_softened(edit rng, random_grammar(edit rng))
    expect_canonical_reading(rules, List.filled_by(40, _ => random_input(edit rng)))
  }
}

test "soft keywords in long inputs of larger grammars are read as the canonical parser would" (
  seed: u32,
) {
  var rng = random.new(seed)
  for strict in [larger.deterministic_grammar(edit rng), larger.any_grammar(edit rng)] {
    rules = randomly_softened(edit rng, strict, "abcdefghijkl")
    inputs = List.filled_by(8, _ => {
      larger.sentence(edit rng, rules).tokens.map(kind => {
        keywords = rules.soft_keywords.filter(soft => soft.stands_for == kind)
        if rng.chance(0.3) { rng.choice(keywords)?.keyword else kind } else { kind }
      })
    })

    expect_canonical_reading(rules, inputs)
  }
}

fn repaired_query(
  text: Str,
  policy: Policy<Char> = Policy.plain(),
  budget: Budget = Budget {},
) -> Repaired<Char, Char> {
  repaired(queries().compile(), text.char_list(), budget, policy)
}

test "repair leaves keywords that stand for names alone" {
  result =
    repaired_query("sofb", budget: Budget { max_edits: 0, max_steps: 0, exhaustive_steps: 0 })
  expect result.tokens == "sofb".char_list() and result.errors == []
}

test "repair reads keywords before and after an error, and gives them back" {
  result = repaired_query("sobfn")
  expect result.errors == [FixedError<Char> { at: 2, edits: [:insert(2, ',')], cost: 1 }]
  expect result.tokens == "so,bfn".char_list()
}

test "repair doesn't insert a keyword as a cheap name" {
  budget = Budget { exhaustive_steps: each(0, 100_000) }
  expect repaired_query("snfnob", Policy(insert_costs: [('n', 5)]), budget).errors
    == [FixedError<Char> { at: 6, edits: [:insert(6, 'n')], cost: 5 }]
  expect repaired_query("snfnob", Policy(never_insert: ['n']), budget) fails NotRepaired {
    at: 6,
    ..,
  }
}

test "deleting a keyword is priced or forbidden by its own kind" {
  expect repaired_query(
    "snfnnk",
    each(Policy<Char>(delete_costs: [('n', 4)]), Policy<Char>(never_delete: ['n'])),
  ).errors == [FixedError<Char> { at: 5, edits: [:delete(5)], cost: 1 }]
  expect repaired_query(
    "snfnnk",
    each(Policy<Char>(delete_costs: [('k', 4)]), Policy<Char>(never_delete: ['k'])),
  ).errors == [FixedError<Char> { at: 5, edits: [:insert(5, 'o'), :insert(5, 'b')], cost: 2 }]
}

// The o was read as the keyword, and is a name once another ORDER BY is put before it.
test "looking back can change how a keyword is read" {
  policy = Policy<Char>(insert_costs: [('n', 9)], never_delete: ['o'], look_back: 1)
  expect repaired_query("snfno", policy).errors
    == [FixedError<Char> { at: 5, edits: [:insert(4, 'o'), :insert(4, 'b')], cost: 2 }]
}

// Whether a k can end a list depends on the bracket before it, which may be many blocks down.
const lists = "S=L L=IL L= I=n I=(Lk I=[L]"

test "keywords are read rightly as a deep stack grows and shrinks" (seed: u32) {
  var rng = random.new(seed)
  rules = softened(grammar(lists), "k=n")
  (parser, model) = (rules.compile(), Canonical(rules))
  var input = List<Char>()
  for _ in 0..4 {
    (open, close) = if rng.chance(0.5) { ("(", "k") } else { ("[", "]") }
    inner = "{"n".repeat(rng.below(40))}{draw(edit rng, if open == "(" { "n" } else { "nk" }, 4)}"
    input.extend("{open}{inner}{close}{draw(edit rng, "nk", rng.below(3))}".char_list())
  }

  expect outcome(parser, input) == model.outcome(input)

  // Repair panics if its tape reads a keyword otherwise than its search or a fresh parser does.
  broken = input + "]".char_list() + input
  policy = Policy<Char>(delete_costs: [(']', 2)], look_back: rng.below(80))
  result = repaired(parser, broken, policy: policy)
  expect result.errors[0].at == input.size
}
