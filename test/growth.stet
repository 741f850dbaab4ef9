// Repairs awkward inputs at two lengths, and checks that the time grows only with the length.

import random
import /lrparse { Budget, Edit, FixedError, Parser, Policy, Rule }
import /tests/notation { grammar, left_recursive, right_recursive, softened, statements }
import ./support/letters { repaired, unlimited }
import ./support/timing

// The long input is 16 times the short one, so quadratic work would take 16 times as long for each
// token.
const max_slowdown = 5

// After `start`, the input has `head` over and over, then `middle`, then `tail` as often, and then
// as many tokens of `junk`.
data Trial {
  parser: Parser<Char, Int>,
  start: Text = "",
  head: Text,
  middle: Text = "",
  tail: Text = "",
  junk: Text = "",
  policy: Policy<Char> = Policy.plain(),
  exhaustive_steps: Size = 100_000,
}

fn Trial.errors(self, count: Int) -> List<FixedError<Char>> {
  text = @start + @head.repeat(count) + @middle + @tail.repeat(count) + @junk.first_bytes(count)
  budget = Budget { ..unlimited, exhaustive_steps: @exhaustive_steps }
  repaired(@parser, text, budget, @policy).errors
}

fn Trial.time(self, count: Int, runs: Int) -> Duration {
  timing.time(() => {
    for _ in 0..runs {
      _ = @errors(count) catch e { e.errors }
    }
  })
}

fn Trial.expect_linear(self, count: Int) {
  input = "{@start} {@head.last_bytes(24)}... {@middle} {@tail}..."
  timing.expect_linear(input, max_slowdown, () => @time(count / 16, 16), () => @time(count, 1))
}

fn typos_in_a_right_recursive_list() {
  trial = Trial { parser: grammar(right_recursive).compile(), head: "i=n;".repeat(20) + "=n;" }
  trial.expect_linear(32_000)
  expected = List.filled_by(32_000, index => {
    at = (index + 1) * trial.head.size - 3
    FixedError<Char> { at, edits: [:insert(at, 'i')], cost: 1 }
  })

  if trial.errors(32_000) != expected { panic("the names weren't put back") }
}

// Steps can't show the work of reading the input, or of going back over it. In each of these, the
// input's own token unwinds the whole list: to be refused, to stand for a name, or to be taken
// back.
fn tokens_that_end_a_list() {
  for list in ["L= L=LS", "L= L=SL", "L=S L=SL"] {
    rules = grammar("{list} {statements} S=[L] S=(Lk")
    parser = softened(rules, "k=i").compile()
    Trial { parser, head: "i=n;i=n;]" }.expect_linear(16_000)
    Trial { parser, head: "i=n;k=;" }.expect_linear(16_000)

    policy = Policy<Char>(never_insert: ['['], look_back: 1)
    parser_of_one = grammar("P=[L] {list} {statements}").compile()
    Trial {
      parser: parser_of_one,
      start: "[",
      head: "i=n;".repeat(20) + "]",
      policy,
    }.expect_linear(8_000)
  }
}

fn stray_tokens_in_open_blocks() {
  trial = Trial {
    parser: grammar(left_recursive).compile(),
    head: `{i=n;?i=n;`,
    exhaustive_steps: 0,
  }

  trial.expect_linear(32_000)
  var expected = List.filled_by(32_000, index => {
    FixedError<Char> { at: 10 * index + 5, edits: [:delete(10 * index + 5)], cost: 1 }
  })

  closers = List.filled(32_000, Edit<Char>.insert(320_000, '}'))
  expected.push(FixedError { at: 320_000, edits: closers, cost: 32_000 })
  if trial.errors(32_000) != expected { panic("the blocks weren't cleaned and closed") }
}

fn open_blocks_and_then_junk() {
  trial = Trial { parser: grammar(left_recursive).compile(), head: `{`, middle: "i=n;", tail: "?" }
  trial.expect_linear(32_000)
  if trial.errors(32_000).map(error => error.cost) != [64_000] {
    panic("the junk wasn't swapped for closers")
  }
}

// Each of these letters needs a semicolon after it, so no three can be read, and few threes are
// alike.
fn open_blocks_and_then_varied_junk() {
  letters = "ABCDEFGHIJKLMNOPQRSTUV"
  var rules = grammar(left_recursive), rng = random.new(1)
  for letter in letters.chars {
    rules.rules.push(Rule("S", [:token(letter), :token(';')], 0))
  }

  junk = List.filled_by(16_000, _ => letters[rng.below(letters.size)]).utf8_lossy()
  Trial { parser: rules.compile(), head: `{`, junk }.expect_linear(16_000)
}

// Nothing works from the stuck token, but only the whole stack or the rest of the input could show
// it.
fn dangling_tokens() {
  rules = grammar(`L= L=LS S=E; S={L} E=n E=E*n E=(E) E=E*(E)`)
  for look_back in [1, Size.largest()] {
    policy = Policy<Char>(never_insert: ['n'], look_back: look_back)
    trial = Trial { parser: rules.compile(), head: "(n*", policy }
    trial.expect_linear(32_000)
    Trial { ..trial, head: `{(n*;`, tail: "}", exhaustive_steps: 0 }.expect_linear(8_000)
  }
}

fn draw(edit rng: random.Rng, count: Int) -> Text {
  pieces = `{ { f(i){ } i=n; i=n; ? ? = i= ; ( n`.words().list()
  List.filled_by(count, _ => pieces[rng.below(pieces.size)]).join("")
}

// Any few pieces over and over make a long list, a deep nest, a run of junk, or all three.
fn drawn_inputs() {
  parsers = [grammar(left_recursive).compile(), grammar(right_recursive).compile()]
  policies = [
    Policy<Char>.plain(),
    Policy<Char>(insert_costs: [('}', 2)], delete_costs: [('?', 5), ('{', 3)]),
    Policy<Char>(never_insert: ['n'], look_back: 2),
    Policy<Char>(never_insert: ['n', 'f'], never_delete: [';'], look_back: Size.largest()),
    Policy<Char>(usual_cost: 2, delete_costs: [('i', 1)], never_insert: ['}'], look_back: 4),
  ]

  var rng = random.new(1)
  for index in 0..100 {
    trial = Trial {
      parser: parsers[index % 2],
      head: draw(edit rng, rng.between(1, 4)),
      middle: draw(edit rng, rng.below(3)),
      tail: draw(edit rng, rng.below(3)),
      policy: policies[index % 5],
      exhaustive_steps: 100 * rng.below(2),
    }

    trial.expect_linear(3200)
  }
}

fn main() {
  typos_in_a_right_recursive_list()
  tokens_that_end_a_list()
  stray_tokens_in_open_blocks()
  open_blocks_and_then_junk()
  open_blocks_and_then_varied_junk()
  dangling_tokens()
  drawn_inputs()
}
