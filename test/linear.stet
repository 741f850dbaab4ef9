// Checks that a token takes about as long to read however deep it is, and however long the input.

import /lrparse { Children, Grammar, Parser, Rule }

// Every shape has about this many tokens in all.
const total = 1_000_000

// Deep stacks miss the cache, so they can take twice as long. Work that grows with the depth or
// the length takes hundreds of times as long.
const max_slowdown = 6

type Call = accepts | check | parse | repair

fn statements() -> Grammar<Char, Int> {
  Grammar {
    start: "list",
    rules: [
      Rule("list", [], 0),
      Rule("list", [:rule("list"), :rule("power"), :token(';')], 0),
      Rule("power", [:rule("atom")], 0),
      Rule("power", [:rule("atom"), :token('^'), :rule("power")], 0),
      Rule("atom", [:token('n')], 0),
      Rule("atom", [:token('('), :rule("power"), :token(')')], 0),
    ],
  }
}

// Brackets are closed one at a time, and powers are all reduced at once.
fn nested(depth: Int) -> Text {
  "{"(".repeat(depth)}n{")".repeat(depth)};{"n^".repeat(depth)}n;"
}

fn covered(_label: Int, edit children: Children<u8, Int>) -> Int { children.end - children.start }

// `check` and `repair` get the text without its last token, so that they meet an error.
fn run(parser: Parser<Char, Int>, call: Call, text: Str) -> Bool {
  cut_off = text.bytes[..text.size - 1]
  match call {
    :accepts => parser.accepts(text.bytes, byte => Char(byte))
    :check => {
      parser.check(cut_off, byte => Char(byte)) catch e { return e.at == cut_off.size }
      false
    }
    :parse => parser.parse(text.bytes, byte => Char(byte), covered) == text.size
    :repair =>
      parser.repair(cut_off, byte => Char(byte), (kind, _) => u8(Int(kind))).tokens == text.bytes
  }
}

fn time(parser: Parser<Char, Int>, call: Call, text: Str) -> Duration {
  start = Clock.monotonic()
  for _ in 0..max(total / text.size, 1) {
    if not run(parser, call, text) { panic("a call gave the wrong answer") }
  }

  Clock.monotonic() - start
}

// A busy machine can slow any one run, so the two are timed side by side up to five times.
fn keeps_pace(parser: Parser<Char, Int>, call: Call, text: Str) -> Bool {
  for _ in 0..5 {
    usual = time(parser, call, nested(4).repeat(100))
    taken = time(parser, call, text)
    Console.print("  {call}: {taken.ms()} ms, against {usual.ms()} ms")
    if taken <= usual * max_slowdown { return true }
  }

  false
}

fn main() -> u8 {
  parser = statements().compile()

  // This also gets the audit's claims proved for Char, which is the kind that the tests use.
  if not parser.is_sound(statements()) or not parser.is_complete(statements()) {
    panic("the tables failed their audit")
  }

  for depth in [4, 300, 3_000, 15_000, 60_000, 249_999] {
    Console.print("at depth {depth}")
    text = nested(depth).repeat(total / nested(depth).size)
    for call in Call.all {
      if not keeps_pace(parser, call, text) {
        Log.line("{call} isn't linear at depth {depth}")
        return 1
      }
    }
  }

  0
}
