// A calculator that mends what it's given. With no arguments, it shows a few sums, and then what
// the grammar's conflicts look like once its precedence is taken away.

import lrparse { Children, Grammar, Level, Parser, Rule }

type Kind = number | plus | minus | times | open | close | other
type Label = literal | add | subtract | multiply | negate | group

data Token { kind: Kind, text: Str }
data TooLarge {}

TooLarge is Shown {
  fn text(self) -> Text { "a number is too large" }
}

const arithmetic = Grammar<Kind, Label> {
  start: "sum",
  rules: [
    Rule("sum", [:token(:number)], :literal),
    Rule("sum", [:rule("sum"), :token(:plus), :rule("sum")], :add),
    Rule("sum", [:rule("sum"), :token(:minus), :rule("sum")], :subtract),
    Rule("sum", [:rule("sum"), :token(:times), :rule("sum")], :multiply),
    Rule("sum", [:token(:minus), :rule("sum")], :negate),
    Rule("sum", [:token(:open), :rule("sum"), :token(:close)], :group),
  ],
  precedence: [
    Level { associativity: :left, tokens: [:plus, :minus] },
    Level { associativity: :left, tokens: [:times] },
    Level { associativity: :right, labels: [:negate] },
  ],
}

// The tables are built along with the program.
const calculator = build_calculator()

fn build_calculator() -> Parser<Kind, Label> {
  arithmetic.compile() catch _ { panic("the calculator's grammar has no open conflicts") }
}

fn evaluate(label: Label, edit children: Children<Token, Int>) -> Int {
  value = match label {
    :literal => children.token(0).text.to_int()
    :add => children.value(0).checked_add(children.value(2))
    :subtract => children.value(0).checked_sub(children.value(2))
    :multiply => children.value(0).checked_mul(children.value(2))
    :negate => children.value(1).checked_mul(-1)
    :group => some(children.value(1))
  }

  value else fail TooLarge {}
}

// How a token is written. A missing number is taken to be 1.
table spelling(kind: Kind) -> Str {
  :number => "1"
  :plus   => "+"
  :minus  => "-"
  :times  => "*"
  :open   => "("
  :close  => ")"
  :other  => "?"
}

const digits = ascii_set("0123456789")

fn scan(line: Str) -> List<Token> {
  var tokens = List<Token>(), rest = line.trim_start()
  while rest.chars.first() is some(first) {
    text = rest[..if first.is_digit() { rest.skip(0, digits) } else { first.utf8_size() }]
    kind = if first.is_digit() {
      Kind.number
    } else {
      Kind.all.first_where(each => spelling(each) == text) else :other
    }

    tokens.push(Token { kind, text })
    rest = rest[text.size..].trim_start()
  }

  tokens
}

fn answer(line: Str) {
  Console.print("> {line}")
  tokens = scan(line)
  calculator.check(tokens, token => token.kind) catch e { Console.print("  {e}") }

  repaired = calculator.repair(
    tokens,
    token => token.kind,
    (kind, _) => Token { kind, text: spelling(kind) },
  )
  for change in repaired.edits {
    Console.print(match change {
      :insert(at, kind) => "  inserted {spelling(kind)} at token {at}"
      :delete(at) => "  deleted {tokens[at].text} at token {at}"
    })
  }

  value = calculator.parse(repaired.tokens, token => token.kind, evaluate)
  Console.print("  {repaired.tokens.map(token => token.text).join(" ")} = {value}")
}

fn main() {
  lines = Env.args()
  for line in lines { answer(line.utf8_lossy()) }
  if not lines.is_empty() { return }

  for line in ["2 + 3 * -4", "2 * (3 + 4", "7 $ - * 2"] { answer(line) }

  careless = Grammar { ..arithmetic, precedence: [] }
  conflicts = careless.conflicts()
  Console.print("\nWithout precedence there are {conflicts.size} conflicts. The first is:")
  Console.print(careless.explain(conflicts[0]))
}
