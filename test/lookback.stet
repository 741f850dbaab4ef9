// Repairs long inputs by looking back, and checks that the time grows only with their length.

import /lrparse { Budget, Edit, FixedError, Grammar, Parser, Policy, Rule, Symbol }

// Work that grows with the length would take a hundred times as long for each token.
const max_slowdown = 6

// An s is a string, an n is a number, and a capital letter is a name.
fn json() -> Grammar<Char, Int> {
  rules = `V=s V=n V={} V={M} V=[] V=[L] M=s:V M=M,s:V L=V L=L,V`.words().map(rule => {
    Rule<Char, Int>(rule[..1], rule[2..].char_list().map(symbol), 0)
  })

  Grammar { start: "V", rules }
}

fn symbol(letter: Char) -> Symbol<Char> {
  if letter is 'A'..='Z' { :rule("{letter}") } else { :token(letter) }
}

fn errors_in(
  parser: Parser<Char, Int>,
  text: Str,
  budget: Budget,
  policy: Policy<Char>,
) -> List<FixedError<Char>> {
  parser.repair(text.bytes, byte => Char(byte), (kind, _) => u8(Int(kind)), budget, policy).errors
}

// Of 100,000 records, every thousandth lacks its first bracket.
fn mend_records(parser: Parser<Char, Int>) {
  thousand = `{s:n},`.repeat(999) + `s:n}`
  text = "[{List.filled(100, thousand).join(",")}]"
  expected = List.filled_by(100, index => {
    start = (index + 1) * (thousand.size + 1) - 4
    FixedError { at: start + 1, edits: [Edit<Char>.insert(start, '{')], cost: 1 }
  })

  if errors_in(parser, text, Budget {}, Policy(look_back: 20)) != expected {
    panic("the records' brackets weren't put back")
  }
}

// Without looking back, each error of `closed_early` would skip all the rest of the input.
type Shape = flat | deep | closed_early

fn broken(shape: Shape, errors: Int) -> Text {
  numbers = "n,".repeat(40)
  match shape {
    :flat => "[{(numbers + `s:n},`).repeat(errors)}n]"
    :deep => "{("[".repeat(60) + `n,s:n},`).repeat(errors)}n{"]".repeat(60 * errors)}"
    :closed_early => "[{(numbers + "n],").repeat(errors)}{numbers}n]"
  }
}

// Repairs 10,000 errors in all, in inputs that have this many each.
fn time(parser: Parser<Char, Int>, policy: Policy<Char>, shape: Shape, errors: Int) -> Duration {
  text = broken(shape, errors)
  budget = Budget { max_edits: Size.largest(), max_steps: Size.largest() }
  start = Clock.monotonic()
  for _ in 0..10_000 / errors {
    fixed = errors_in(parser, text, budget, policy)
    if fixed.size != errors or fixed.any(error => error.cost != 1) {
      panic("an error took more than one edit")
    }
  }

  Clock.monotonic() - start
}

// A busy machine can slow any one run, so the two are timed side by side up to five times.
fn keeps_pace(parser: Parser<Char, Int>, policy: Policy<Char>, shape: Shape) -> Bool {
  for _ in 0..5 {
    usual = time(parser, policy, shape, 100)
    taken = time(parser, policy, shape, 10_000)
    Console.print("  {shape}: {taken.ms()} ms, against {usual.ms()} ms")
    if taken <= usual * max_slowdown { return true }
  }

  false
}

fn main() -> u8 {
  parser = json().compile()
  mend_records(parser)
  for look_back in [20, Size.largest()] {
    Console.print("looking back {look_back}")
    policy = Policy<Char>(delete_costs: [('n', 2)], never_insert: ['s'], look_back: look_back)
    for shape in Shape.all {
      if not keeps_pace(parser, policy, shape) {
        Log.line("repair isn't linear on {shape} input")
        return 1
      }
    }
  }

  0
}
