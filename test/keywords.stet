// Checks that a soft keyword takes about as long to read however long the list that it's in.

import /lrparse { Children, Grammar, Parser, Policy, Rule, SoftKeyword }

// Unwinding the list for each keyword would take a thousand times as long.
const max_slowdown = 6

type Call = parse | repair | look_back

// A k ends a list after an a. After a b it's a name, but the two lists share their states.
fn lists() -> Grammar<Char, Int> {
  Grammar {
    start: "whole",
    rules: [
      Rule("whole", [:token('a'), :rule("list"), :token('k')], 0),
      Rule("whole", [:token('b'), :rule("list"), :token('c')], 0),
      Rule("list", [], 0),
      Rule("list", [:token('n'), :rule("list")], 0),
    ],
    soft_keywords: [SoftKeyword('k', stands_for: 'n')],
  }
}

fn covered(_label: Int, edit children: Children<u8, Int>) -> Int { children.end - children.start }

fn edit_count(parser: Parser<Char, Int>, text: Str, look_back: Size) -> Int {
  policy = Policy<Char>(look_back: look_back)
  parser.repair(
    text.bytes,
    byte => Char(byte),
    (kind, _) => u8(Int(kind)),
    policy: policy,
  ).edits.size
}

// Reads a million keywords in all, in lists of this size. Repair gets a typo in the middle of each.
fn time(parser: Parser<Char, Int>, call: Call, size: Int) -> Duration {
  half = "k".repeat(size / 2)
  (valid, broken) = ("b{half}{half}c", "b{half}?{half}c")
  start = Clock.monotonic()
  for _ in 0..1_000_000 / size {
    is_right = match call {
      :parse => parser.parse(valid.bytes, byte => Char(byte), covered) == valid.size
      :repair => edit_count(parser, broken, 0) == 1
      :look_back => edit_count(parser, broken, 20) == 1
    }

    if not is_right { panic("a call gave the wrong answer") }
  }

  Clock.monotonic() - start
}

// A busy machine can slow any one run, so the two are timed side by side up to five times.
fn keeps_pace(parser: Parser<Char, Int>, call: Call) -> Bool {
  for _ in 0..5 {
    usual = time(parser, call, 1000)
    taken = time(parser, call, 1_000_000)
    Console.print("{call}: {taken.ms()} ms, against {usual.ms()} ms")
    if taken <= usual * max_slowdown { return true }
  }

  false
}

fn main() -> u8 {
  parser = lists().compile()
  for call in Call.all {
    if not keeps_pace(parser, call) {
      Log.line("{call} isn't linear in a list of soft keywords")
      return 1
    }
  }

  0
}
