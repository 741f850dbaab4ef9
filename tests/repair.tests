import lrparse { Budget, Edit, EndlessRule, FixedError, NotRepaired, Parser }
import random
import ./language
import ./larger
import ./notation { grammar, level, random_grammar }

const sums = "E=E+T E=T T=T*F T=F F=(E) F=n"

fn repaired(rules: Str, text: Str, budget: Budget = Budget {}) -> Text {
  result = grammar(rules).compile().repair(text.char_list(), c => c, (kind, _) => kind, budget)
  result.tokens.map(c => "{c}").join("")
}

fn repaired_sum(text: Str) -> Text { repaired(sums, text) }

test repaired_sum {
  ""             => "n"
  "n+"           => "n+n"
  "nn"           => "n+n"
  "n+*n"         => "n+n*n"
  "(n+n"         => "(n+n)"
  "n+n)*n"       => "n+n*n"
  "n?+n"         => "n+n"
  "n?n"          => "n+n"
  "n++n+n+n(n+n" => "n+n+n+n+n+n+n"
}

test "of equally short fixes, the one that gets furthest is chosen" {
  expect repaired("S=axxxxb S=cxxxxd", "xxxxd") == "cxxxxd"
}

test "two edits are made at once if one would only lead to another error" {
  expect repaired("S=axxxxb S=cdxxxxeee", "xxxxeee") == "cdxxxxeee"
}

// Inserting the a alone gets past the xs, but then all the ds would have to go.
test "that's so even if the first of them would have worked alone" {
  expect repaired("S=axxxb S=acxxxddd", "xxxddd") == "acxxxddd"
  expect repaired("S=axxxb S=acxxxddd", "xxxddd", Budget { max_edits: 2 }) == "acxxxddd"
}

// One insertion gets past the xs, and three get to the end.
test "a fix has worked once three more tokens can be read" {
  expect repaired("S=axxb S=cdfxxeee", "xxeee") == "cdfxxeee"
  expect repaired("S=axxxb S=cdfxxxeee", "xxxeee") == "axxxb"
}

test "or once the last token can be, but not by deleting it" {
  expect repaired("S=axbbb S=cdfx", "x") == "axbbb"
  expect repaired("S=bbb S=cdfx", "x") == "cdfx"
}

// Only the d shows that the input lacks a c, and not an a.
test "fixes are compared over 50 tokens" {
  (near, far) = ("x".repeat(49), "x".repeat(50))
  expect repaired("S=a{near}b S=c{near}d", "{near}d") == "c{near}d"
  expect repaired("S=a{far}b S=c{far}d", "{far}d") == "a{far}b"
}

test "a tie goes to an insertion, and to the kind that the rules mention first" {
  expect repaired("S=bxy S=axy S=y", "xy") == "bxy"
  expect repaired("S=axy S=bxy S=y", "xy") == "axy"
}

// Once the ? has gone, either deleting the a or inserting a b would do.
test "so does a tie between later edits, even if the deletion could be made sooner" {
  expect repaired("S=xc S=xabc", "?xac") == "xabc"
}

test "a fix that has worked doesn't delete more to avoid a later error" {
  expect repaired("L=Ln; L=", "?n") == "n;"
  expect repaired(sums, "?(n+n+n") == "(n+n+n)"
}

data Token { kind: Char, offset: Int }

test "edits give their places in the original input, and the user makes the new tokens" {
  tokens = List.filled_by(7, offset => Token { kind: Char("n?+n*+n"[offset]), offset })
  result = grammar(sums)
    .compile()
    .repair(tokens, token => token.kind, (kind, at) => Token { kind, offset: -at })
  expect result.edits == [:delete(1), :insert(5, 'n')]
  expect result.tokens.map(token => token.offset) == [0, 2, 3, 4, -5, 5, 6]
}

test "each error is listed with its own edits" {
  result = grammar(sums).compile().repair("n?n+n+(n".char_list(), c => c, (kind, _) => kind)
  expect result.errors == [
    FixedError<Char> { at: 1, edits: [:insert(1, '+'), :delete(1)], cost: 2 },
    FixedError<Char> { at: 8, edits: [:insert(8, ')')], cost: 1 },
  ]
}

test "valid input needs no budget" {
  expect repaired(sums, "(n+n)*n", Budget { max_edits: 0, max_steps: 0 }) == "(n+n)*n"
}

test "the largest budget is as good as none" {
  budget = Budget {
    max_edits: Size.largest(),
    max_steps: Size.largest(),
    exhaustive_steps: each(0, Size.largest()),
  }

  expect repaired(sums, "((n", budget) == "((n))"
}

test "repair says where it gave up, and why" {
  twice = "nn+n+n+nn"
  expect repaired(sums, twice, Budget { max_edits: 2 }) == "n+n+n+n+n+n"
  expect repaired(sums, twice, Budget { max_edits: 1 }) fails NotRepaired {
    at: 8,
    obstacle: :out_of_edits,
    errors: [FixedError { at: 1, edits: [:insert(1, '+')], cost: 1 }],
  }

  expect repaired(sums, twice, Budget { max_steps: 3 }) fails NotRepaired {
    at: 1,
    obstacle: :out_of_steps,
    errors: [],
  }

  expect repaired("S=aS", "a") fails NotRepaired { at: 0, obstacle: :dead_end, errors: [] }
  expect "{NotRepaired<Char> { at: 8, obstacle: :out_of_edits }}"
    == "can't repair the syntax error at token 8: no fix was found within max_edits"
}

test "all the errors in an input share max_steps" {
  typo = "nn+n+n+n+"
  budget = Budget { max_edits: 1000, max_steps: 1000, exhaustive_steps: each(0, 100_000) }
  expect repaired(sums, typo + "n", budget) succeeds
  expect repaired(sums, typo.repeat(500) + "n", budget) fails NotRepaired {
    obstacle: :out_of_steps,
    ..,
  }
}

// Only skipping can get past this junk, and the exhaustive search would use any number of steps.
test "the exhaustive search leaves half of the steps for the fallback" {
  text = "(n{"?".repeat(30)}+n)*n"
  needed = least_steps(text, 0)
  expect needed > 100
  expect 2 * needed - 100 <= least_steps(text, Size.largest()) <= 2 * needed + 100
}

test "it does so even if the grammar has no tokens to insert" {
  expect repaired("S=", "?".repeat(200), Budget { max_edits: 200, max_steps: 5000 }) == ""
}

// A binary search for the smallest max_steps that repairs a sum.
fn least_steps(text: Str, exhaustive_steps: Size) -> Int {
  var too_few = 0, enough = 10_000
  while enough - too_few > 1 {
    max_steps = (too_few + enough) / 2
    is_enough = (repaired(sums, text, Budget { max_steps, exhaustive_steps }) != "") catch _ {
      false
    }

    if is_enough { enough = max_steps } else { too_few = max_steps }
  }

  enough
}

// With right recursion, every statement so far is still on the parser's stack.
test "a typo late in a long list is fixed as well as an early one" {
  list = each("L=LT;", "L=T;L")
  names = "abcdefghijklmnop".char_list().map(name => "N={name}").join(" ")
  statements = "{list} L= T=(N) {names} T=xy"
  start = "(a);".repeat(each(1, 10_000))
  expect repaired(statements, start + "y;").strip_prefix(start) == "xy;"
}

test "a deeply nested input that's cut off is closed" {
  open = "n*(".repeat(2000)
  expect repaired(sums, open, Budget { max_edits: 2001 }) == open + "n" + ")".repeat(2000)
  expect repaired(sums, open, Budget { max_edits: 2000 }) fails NotRepaired {
    obstacle: :out_of_edits,
    ..,
  }
}

test "brackets are closed in the middle of the input too" {
  statements = "L=LE; L= {sums}"
  expect repaired(statements, "{"(".repeat(30)}n;n;n;") == "{"(".repeat(30)}n{")".repeat(30)};n;n;"
}

test "a long run of junk is skipped" {
  expect repaired(sums, "(n{"?".repeat(60)}+n)*n") == "(n+n)*n"
}

test "an ending that precedence forbids isn't used" {
  parser = grammar("S=Aa S=aab S=abbb A=a", [level(:nonassociative, "a")]).compile()
  expect parser.repair(['a'], c => c, (kind, _) => kind).tokens == "abbb".char_list()

  // Here the second a always goes to A, so S never gets one.
  stuck = grammar("S=Aa A=aA A=a", [level(:right, "a")]).compile()
  expect stuck.repair(['a'], c => c, (kind, _) => kind) fails NotRepaired {
    at: 1,
    obstacle: :out_of_edits,
    errors: [],
  }

  hasty = Budget { exhaustive_steps: 0 }
  expect stuck.repair(['a'], c => c, (kind, _) => kind, hasty) fails NotRepaired {
    at: 1,
    obstacle: :dead_end,
    errors: [],
  }
}

// Makes the edits from right to left, so that their indexes stay as they are.
pub fn edited(input: [Char], edits: [Edit<Char>]) -> List<Char> {
  var tokens = copy input
  for change in reverse edits {
    match change {
      :insert(at, kind) => tokens.insert(at, kind)
      :delete(at) => _ = tokens.remove(at)
    }
  }

  tokens
}

pub fn random_input(edit rng: random.Rng) -> List<Char> {
  List.filled_by(rng.below(9), _ => Char("aabbcc?"[rng.below(7)]))
}

test "a repair is the input with its edits made, and is a sentence" (seed: u32) {
  var rng = random.new(seed)
  for _ in 0..3 {
    rules = random_grammar(edit rng)
    parser = rules.compile(:shift_or_first_rule) catch EndlessRule(_) { continue }
    for _ in 0..5 {
      input = random_input(edit rng)
      budget = Budget { max_edits: rng.below(10), max_steps: rng.below(5000) }
      result = parser.repair(input, c => c, (kind, _) => kind, budget) catch _ {
        expect not parser.accepts(input, c => c)
        continue
      }

      expect result.tokens == edited(input, result.edits)
      expect result.edits.size <= budget.max_edits
      expect result.edits.is_empty() == parser.accepts(input, c => c)
      expect language.derives(rules, [:rule("S")], result.tokens)
    }
  }
}

test "without conflicts, any input can be repaired with no exhaustive search" (seed: u32) {
  var rng = random.new(seed)
  for _ in 0..10 {
    rules = random_grammar(edit rng)
    if not rules.conflicts().is_empty() or rules.unused_rules().size == rules.rules.size {
      continue
    }

    parser = rules.compile()
    for _ in 0..3 {
      input = random_input(edit rng)
      budget = Budget { max_edits: 1000, exhaustive_steps: 0 }
      result = parser.repair(input, c => c, (kind, _) => kind, budget)
      expect result.tokens == edited(input, result.edits) and parser.accepts(result.tokens, c => c)
    }
  }
}

test "the ending of a cut-off sentence is a shortest one" (seed: u32) {
  var rng = random.new(seed)
  for _ in 0..10 {
    rules = random_grammar(edit rng)
    if not rules.conflicts().is_empty() { continue }
    sentences = language.sentences(rules, 6).keys()
    whole = rng.choice(sentences) else continue
    start = whole[..rng.below(whole.size + 1)]
    budget = Budget { exhaustive_steps: 0 }
    result = rules.compile().repair(start.char_list(), c => c, (kind, _) => kind, budget)
    expect sentences.filter(each => each.starts_with(start)).map(each => each.size).min()
      == result.tokens.size
  }
}

test "a typo in a larger grammar takes one edit, if one at the error is enough" (seed: u32) {
  var rng = random.new(seed)
  rules = larger.deterministic_grammar(edit rng)
  parser = rules.compile()
  for _ in 0..10 {
    input = larger.damaged(edit rng, larger.sentence(edit rng, rules).tokens, 1)
    result = parser.repair(input, c => c, (kind, _) => kind, Budget { max_edits: 1000 })
    expect result.tokens == edited(input, result.edits)
    parser.check(input, c => c) catch error {
      var fixes = error.expected.map(kind => Edit<Char>.insert(error.at, kind))
      if error.at < input.size { fixes.push(:delete(error.at)) }
      is_in_view = input.size - error.at < 50
      if is_in_view and fixes.any(fix => parser.accepts(edited(input, [fix]), c => c)) {
        expect result.edits.size == 1
      }
    }
  }
}
