// Repairs long inputs by looking back, and checks that the time grows only with their length.

import /lrparse { Edit, FixedError, Parser, Policy }
import /tests/notation { grammar, json }
import ./support/letters { repaired, unlimited }
import ./support/timing

// Work that grows with the length would take a hundred times as long for each token.
const max_slowdown = 6

// Of 100,000 records, every thousandth lacks its first bracket.
fn mend_records(parser: Parser<Char, Int>) {
  thousand = `{s:n},`.repeat(999) + `s:n}`
  text = "[{List.filled(100, thousand).join(",")}]"
  expected = List.filled_by(100, index => {
    start = (index + 1) * (thousand.size + 1) - 4
    FixedError { at: start + 1, edits: [Edit<Char>.insert(start, '{')], cost: 1 }
  })

  if repaired(parser, text, policy: Policy(look_back: 20)).errors != expected {
    panic("the records' brackets weren't put back")
  }
}

// Without looking back, each error of `closed_early` would skip all the rest of the input.
type Shape = flat | deep | closed_early

fn broken(shape: Shape, errors: Int) -> Text {
  numbers = "n,".repeat(40)
  match shape {
    :flat => "[{(numbers + `s:n},`).repeat(errors)}n]"
    :deep => "{("[".repeat(60) + `n,s:n},`).repeat(errors)}n{"]".repeat(60 * errors)}"
    :closed_early => "[{(numbers + "n],").repeat(errors)}{numbers}n]"
  }
}

// Repairs 10,000 errors in all, in inputs that have this many each.
fn time(parser: Parser<Char, Int>, policy: Policy<Char>, shape: Shape, errors: Int) -> Duration {
  text = broken(shape, errors)
  timing.time(() => {
    for _ in 0..10_000 / errors {
      fixed = repaired(parser, text, unlimited, policy).errors
      if fixed.size != errors or fixed.any(error => error.cost != 1) {
        panic("an error took more than one edit")
      }
    }
  })
}

fn main() {
  parser = grammar(json).compile()
  mend_records(parser)
  for look_back in [20, Size.largest()] {
    policy = Policy<Char>(delete_costs: [('n', 2)], never_insert: ['s'], look_back: look_back)
    for shape in Shape.all {
      timing.expect_linear(
        "looking back {look_back} in {shape} input",
        max_slowdown,
        () => time(parser, policy, shape, 100),
        () => time(parser, policy, shape, 10_000),
      )
    }
  }
}
