import system { FakeStdout }

fn printed(line: Str) -> Text {
  var stdout = FakeStdout.new()
  with Console = edit stdout { answer(line) }
  stdout.out.utf8_lossy()
}

test "a sum is worked out by precedence" {
  expect printed("2 + 3 * -4 - 10") == "> 2 + 3 * -4 - 10\n  2 + 3 * - 4 - 10 = -20\n"
}

test "a broken sum is explained and mended" {
  expect printed("2*(3+é4").lines() == [
    "> 2*(3+é4",
    "  unexpected other at token 5: expected number or minus or open",
    "  deleted é at token 5",
    "  inserted ) at token 7",
    "  2 * ( 3 + 4 ) = 14",
  ]
}

test "an action's failure comes out of the parse" {
  expect printed("9000000000 * 9000000000") fails TooLarge {}
}
