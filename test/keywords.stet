// Checks that a soft keyword takes about as long to read however long the list that it's in.

import /lrparse { Parser, Policy }
import /tests/notation { grammar, softened }
import ./support/letters { parses_whole, repaired }
import ./support/timing

// Unwinding the list for each keyword would take a thousand times as long.
const max_slowdown = 6

type Call = parse | repair | look_back

// A k ends a list after an a. After a b it's a name, but the two lists share their states.
const lists = "S=aLk S=bLc L= L=nL"

fn edit_count(parser: Parser<Char, Int>, text: Str, look_back: Size) -> Int {
  repaired(parser, text, policy: Policy(look_back: look_back)).edits.size
}

// Reads a million keywords in all, in lists of this size. Repair gets a typo in the middle of each.
fn time(parser: Parser<Char, Int>, call: Call, size: Int) -> Duration {
  half = "k".repeat(size / 2)
  (valid, broken) = ("b{half}{half}c", "b{half}?{half}c")
  timing.time(() => {
    for _ in 0..1_000_000 / size {
      is_right = match call {
        :parse => parses_whole(parser, valid)
        :repair => edit_count(parser, broken, 0) == 1
        :look_back => edit_count(parser, broken, 20) == 1
      }

      if not is_right { panic("a call gave the wrong answer") }
    }
  })
}

fn main() {
  parser = softened(grammar(lists), "k=n").compile()
  for call in Call.all {
    timing.expect_linear(
      "{call} in a list of soft keywords",
      max_slowdown,
      () => time(parser, call, 1000),
      () => time(parser, call, 1_000_000),
    )
  }
}
