import lrparse { Budget, Edit, EndlessRule, FixedError, NotRepaired }
import random
import ./drawing { random_grammar, random_input }
import ./helpers { edited, fallback_only, fallback_with_room, repaired }
import ./language
import ./larger
import ./notation { grammar, level, sums }

fn repaired_text(rules: Str, text: Str, budget: Budget = Budget {}) -> Text {
  result = repaired(grammar(rules).compile(), text.char_list(), budget)
  result.tokens.map(c => "{c}").join("")
}

fn repaired_sum(text: Str) -> Text { repaired_text(sums, text) }

test repaired_sum {
  ""             => "n"
  "n+"           => "n+n"
  "nn"           => "n+n"
  "n+*n"         => "n+n*n"
  "(n+n"         => "(n+n)"
  "n+n)*n"       => "n+n*n"
  "n?+n"         => "n+n"
  "n?n"          => "n+n"
  "n++n+n+n(n+n" => "n+n+n+n+n+n+n"
}

test "of equally short fixes, the one that gets furthest is chosen" {
  expect repaired_text("S=axxxxb S=cxxxxd", "xxxxd") == "cxxxxd"
}

test "two edits are made at once if one would only lead to another error" {
  expect repaired_text("S=axxxxb S=cdxxxxeee", "xxxxeee") == "cdxxxxeee"
}

// Inserting the a alone gets past the xs, but then all the ds would have to go.
test "two edits are made at once to avoid another error, even if the first would work alone" {
  expect repaired_text("S=axxxb S=acxxxddd", "xxxddd") == "acxxxddd"
  expect repaired_text("S=axxxb S=acxxxddd", "xxxddd", Budget { max_edits: 2 }) == "acxxxddd"
}

// One insertion gets past the xs, and three get to the end.
test "a fix has worked once three more tokens can be read" {
  expect repaired_text("S=axxb S=cdfxxeee", "xxeee") == "cdfxxeee"
  expect repaired_text("S=axxxb S=cdfxxxeee", "xxxeee") == "axxxb"
}

test "a fix has worked once the last token can be read, but not by deleting it" {
  expect repaired_text("S=axbbb S=cdfx", "x") == "axbbb"
  expect repaired_text("S=bbb S=cdfx", "x") == "cdfx"
}

// Only the d shows that the input lacks a c, and not an a.
test "fixes are compared over 50 tokens" {
  (near, far) = ("x".repeat(49), "x".repeat(50))
  expect repaired_text("S=a{near}b S=c{near}d", "{near}d") == "c{near}d"
  expect repaired_text("S=a{far}b S=c{far}d", "{far}d") == "a{far}b"
}

test "a tie goes to an insertion, and to the kind that the rules mention first" {
  expect repaired_text("S=bxy S=axy S=y", "xy") == "bxy"
  expect repaired_text("S=axy S=bxy S=y", "xy") == "axy"
}

// Once the ? has gone, either deleting the a or inserting a b would do.
test "a tie between later edits goes to an insertion, even if the deletion could be made sooner" {
  expect repaired_text("S=xc S=xabc", "?xac") == "xabc"
}

test "a fix that has worked doesn't delete more to avoid a later error" {
  expect repaired_text("L=Ln; L=", "?n") == "n;"
  expect repaired_text(sums, "?(n+n+n") == "(n+n+n)"
}

data Token { kind: Char, offset: Int }

test "edits give their places in the original input, and the user makes the new tokens" {
  tokens = List.filled_by(7, offset => Token { kind: Char("n?+n*+n"[offset]), offset })
  result = grammar(sums)
    .compile()
    .repair(tokens, token => token.kind, (kind, at) => Token { kind, offset: -at })
  expect result.edits == [:delete(1), :insert(5, 'n')]
  expect result.tokens.map(token => token.offset) == [0, 2, 3, 4, -5, 5, 6]
}

test "each error is listed with its own edits" {
  result = repaired(grammar(sums).compile(), "n?n+n+(n".char_list())
  expect result.errors == [
    FixedError<Char> { at: 1, edits: [:insert(1, '+'), :delete(1)], cost: 2 },
    FixedError<Char> { at: 8, edits: [:insert(8, ')')], cost: 1 },
  ]
}

test "valid input needs no budget" {
  expect repaired_text(sums, "(n+n)*n", Budget { max_edits: 0, max_steps: 0 }) == "(n+n)*n"
}

test "the largest budget is as good as none" {
  budget = Budget {
    max_edits: Size.largest(),
    max_steps: Size.largest(),
    exhaustive_steps: each(0, Size.largest()),
  }

  expect repaired_text(sums, "((n", budget) == "((n))"
}

test "repair says where it gave up, and why" {
  twice = "nn+n+n+nn"
  expect repaired_text(sums, twice, Budget { max_edits: 2 }) == "n+n+n+n+n+n"
  expect repaired_text(sums, twice, Budget { max_edits: 1 }) fails NotRepaired {
    at: 8,
    obstacle: :out_of_edits,
    errors: [FixedError { at: 1, edits: [:insert(1, '+')], cost: 1 }],
  }

  expect repaired_text(sums, twice, Budget { max_steps: 3 }) fails NotRepaired {
    at: 1,
    obstacle: :out_of_steps,
    errors: [],
  }

  expect repaired_text("S=aS", "a") fails NotRepaired { at: 0, obstacle: :dead_end, errors: [] }
  expect "{NotRepaired<Char> { at: 8, obstacle: :out_of_edits }}"
    == "can't repair the syntax error at token 8: no fix was found within max_edits"
}

test "all the errors in an input share max_steps" {
  typo = "nn+n+n+n+"
  budget = Budget { max_edits: 1000, max_steps: 1000, exhaustive_steps: each(0, 100_000) }
  expect repaired_text(sums, typo + "n", budget) succeeds
  expect repaired_text(sums, typo.repeat(500) + "n", budget) fails NotRepaired {
    obstacle: :out_of_steps,
    ..,
  }
}

// Only skipping can get past this junk, and the exhaustive search would use any number of steps.
test "the exhaustive search leaves half of the steps for the fallback" {
  text = "(n{"?".repeat(30)}+n)*n"
  needed = least_steps(text, 0)
  expect needed > 100
  expect 2 * needed - 100 <= least_steps(text, Size.largest()) <= 2 * needed + 100
}

test "steps are left for the fallback even if the grammar has no tokens to insert" {
  expect repaired_text("S=", "?".repeat(200), Budget { max_edits: 200, max_steps: 5000 }) == ""
}

// A binary search for the smallest max_steps that repairs a sum.
fn least_steps(text: Str, exhaustive_steps: Size) -> Int {
  var too_few = 0, enough = 10_000
  while enough - too_few > 1 {
    max_steps = (too_few + enough) / 2
    is_enough = (repaired_text(sums, text, Budget { max_steps, exhaustive_steps }) != "") catch _ {
      false
    }

    if is_enough { enough = max_steps } else { too_few = max_steps }
  }

  enough
}

// With right recursion, every statement so far is still on the parser's stack.
test "a typo late in a long list is fixed as well as an early one" {
  list = each("L=LT;", "L=T;L")
  names = "abcdefghijklmnop".char_list().map(name => "N={name}").join(" ")
  rules = "{list} L= T=(N) {names} T=xy"
  start = "(a);".repeat(each(1, 10_000))
  expect repaired_text(rules, start + "y;").strip_prefix(start) == "xy;"
}

test "a deeply nested input that's cut off is closed" {
  open = "n*(".repeat(2000)
  expect repaired_text(sums, open, Budget { max_edits: 2001 }) == open + "n" + ")".repeat(2000)
  expect repaired_text(sums, open, Budget { max_edits: 2000 }) fails NotRepaired {
    obstacle: :out_of_edits,
    ..,
  }
}

test "brackets that are left open in the middle of the input are closed" {
  rules = "L=LE; L= {sums}"
  expect repaired_text(rules, "{"(".repeat(30)}n;n;n;") == "{"(".repeat(30)}n{")".repeat(30)};n;n;"
}

test "a long run of junk is skipped" {
  expect repaired_text(sums, "(n{"?".repeat(60)}+n)*n") == "(n+n)*n"
}

test "an ending that precedence forbids isn't used" {
  parser = grammar("S=Aa S=aab S=abbb A=a", [level(:nonassociative, "a")]).compile()
  expect repaired(parser, ['a']).tokens == "abbb".char_list()

  // Here the second a always goes to A, so S never gets one.
  stuck = grammar("S=Aa A=aA A=a", [level(:right, "a")]).compile()
  expect repaired(stuck, ['a']) fails NotRepaired { at: 1, obstacle: :out_of_edits, errors: [] }

  expect repaired(stuck, ['a'], fallback_only) fails NotRepaired {
    at: 1,
    obstacle: :dead_end,
    errors: [],
  }
}

test "a repair is the input with its edits made, and is a sentence" (seed: u32) {
  var rng = random.new(seed)
  for _ in 0..3 {
    rules = random_grammar(edit rng)
    parser = rules.compile(:shift_or_first_rule) catch EndlessRule(_) { continue }
    for _ in 0..5 {
      input = random_input(edit rng)
      budget = Budget { max_edits: rng.below(10), max_steps: rng.below(5000) }
      result = repaired(parser, input, budget) catch _ {
        expect not parser.accepts(input, c => c)
        continue
      }

      expect result.tokens == edited(input, result.edits)
      expect result.edits.size <= budget.max_edits
      expect result.edits.is_empty() == parser.accepts(input, c => c)
      expect language.derives(rules, [:rule("S")], result.tokens)
    }
  }
}

test "without conflicts, any input can be repaired with no exhaustive search" (seed: u32) {
  var rng = random.new(seed)
  for _ in 0..10 {
    rules = random_grammar(edit rng)
    if not rules.conflicts().is_empty() or rules.unused_rules().size == rules.rules.size {
      continue
    }

    parser = rules.compile()
    for _ in 0..3 {
      input = random_input(edit rng)
      result = repaired(parser, input, fallback_with_room)
      expect result.tokens == edited(input, result.edits) and parser.accepts(result.tokens, c => c)
    }
  }
}

test "a typo in a larger grammar takes one edit, if one at the error is enough" (seed: u32) {
  var rng = random.new(seed)
  rules = larger.deterministic_grammar(edit rng)
  parser = rules.compile()
  for _ in 0..10 {
    input = larger.damaged(edit rng, larger.sentence(edit rng, rules).tokens, 1)
    result = repaired(parser, input, Budget { max_edits: 1000 })
    expect result.tokens == edited(input, result.edits)
    parser.check(input, c => c) catch error {
      var fixes = error.expected.map(kind => Edit<Char>.insert(error.at, kind))
      if error.at < input.size { fixes.push(:delete(error.at)) }
      is_in_view = input.size - error.at < 50
      if is_in_view and fixes.any(fix => parser.accepts(edited(input, [fix]), c => c)) {
        expect result.edits.size == 1
      }
    }
  }
}
