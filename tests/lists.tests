// Repairs in long lists.

import lrparse { Budget, Parser, Policy }
import random
import ./drawing { draw }
import ./helpers { fixed_errors, report }
import ./notation { grammar, left_recursive, right_recursive, softened, statements }

fn good(count: Int) -> Text { "i=n;".repeat(count) }

test "a condition is kept after 100,000 statements" {
  text = good(100_000) + `(i){i=n;}` + good(20)
  expect report(each(left_recursive, right_recursive), text, Policy.plain())
    == "at 400000: +f400000 costs 1"
}

test "the default budget is enough for 100 typos in a long list" {
  unit = good(3000) + "=n;"
  expected = List.filled_by(100, index => {
    at = (index + 1) * unit.size - 3
    "at {at}: +i{at} costs 1"
  })

  expect report(each(left_recursive, right_recursive), unit.repeat(100), Policy.plain())
    == expected.join("; ")
}

// The edits that repair makes after this many good statements, indexed from the end of those.
fn edits_after(
  parser: Parser<Char, Int>,
  count: Int,
  text: Str,
  budget: Budget,
  policy: Policy<Char>,
) -> List<(Int, Char?)> {
  start = "\{{good(count)}"
  tokens = (start + text).char_list()
  errors = fixed_errors(parser, tokens, budget, policy)
  errors.flat_map(error => error.edits).map(change => match change {
    :insert(at, kind) => (at - start.size, some(kind))
    :delete(at) => (at - start.size, none)
  })
}

// A list can be ended by what follows it, or by an item of its own, and a soft keyword can try to.
test "the length of a list changes no fix, however few the exhaustive steps" (seed: u32) {
  var rng = random.new(seed)
  for list in ["L= L=LS", "L= L=SL", "L=S L=SL", "L=. L=SL", "L= L=SM M=L"] {
    parser = softened(grammar("P=L. P=L {list} {statements}"), ".=i").compile(:shift_or_first_rule)
    text = draw(edit rng, `i=n;{}f().?`, rng.below(6)) + good(rng.below(3)) + "}"
    budget = Budget { exhaustive_steps: rng.below(60).pow(2) }
    policy = Policy<Char>(look_back: rng.below(6))
    expect edits_after(parser, 1000, text, budget, policy)
      == edits_after(parser, 30, text, budget, policy)
  }
}

// The typo is fixed near where it is, so the blocks and statements before it are never reached.
test "neither the depth nor the length of the input changes what the fallback costs" {
  parser = grammar(each(left_recursive, right_recursive)).compile()
  before = each(`{`, `{i=n;`, "i=n;").repeat(each(20, 5000))
  tokens = (before + each("?", "=n;", "i=???", `f({`) + good(3)).char_list()
  budget = Budget { max_edits: 10, max_steps: 500, exhaustive_steps: 0 }
  expect not fixed_errors(parser, tokens, budget).is_empty()
}
