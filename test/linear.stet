// Checks that a token takes about as long to read however deep it is, and however long the input.

import /lrparse { Parser }
import /tests/notation { grammar }
import ./support/letters { parses_whole, repaired }
import ./support/timing

// Every shape has about this many tokens in all.
const total = 1_000_000

// Deep stacks miss the cache, so they can take twice as long. Work that grows with the depth or
// the length takes hundreds of times as long.
const max_slowdown = 6

type Call = accepts | check | parse | repair

// A list of powers, whose atoms are numbers or powers in brackets.
const statements = "L= L=LP; P=A P=A^P A=n A=(P)"

// Brackets are closed one at a time, and powers are all reduced at once.
fn nested(depth: Int) -> Text {
  "{"(".repeat(depth)}n{")".repeat(depth)};{"n^".repeat(depth)}n;"
}

// `check` and `repair` get the text without its last token, so that they meet an error.
fn run(parser: Parser<Char, Int>, call: Call, text: Str) -> Bool {
  cut_off = text[..text.size - 1]
  match call {
    :accepts => parser.accepts(text.bytes, byte => Char(byte))
    :check => {
      parser.check(cut_off.bytes, byte => Char(byte)) catch e { return e.at == cut_off.size }
      false
    }
    :parse => parses_whole(parser, text)
    :repair => repaired(parser, cut_off).tokens == text.bytes
  }
}

fn time(parser: Parser<Char, Int>, call: Call, text: Str) -> Duration {
  timing.time(() => {
    for _ in 0..max(total / text.size, 1) {
      if not run(parser, call, text) { panic("a call gave the wrong answer") }
    }
  })
}

fn main() {
  rules = grammar(statements)
  parser = rules.compile()

  // This also gets the audit's claims proved for Char, which is the kind that the tests use.
  if not parser.is_sound(rules) or not parser.is_complete(rules) {
    panic("the tables failed their audit")
  }

  for depth in [4, 300, 3_000, 15_000, 60_000, 249_999] {
    text = nested(depth).repeat(total / nested(depth).size)
    for call in Call.all {
      timing.expect_linear(
        "{call} at depth {depth}",
        max_slowdown,
        () => time(parser, call, nested(4).repeat(100)),
        () => time(parser, call, text),
      )
    }
  }
}
