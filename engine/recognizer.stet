// Runs the tables over tokens, and builds nothing.

import cost
import ./tables { Branch, State, Tables }

// The parser's stack between two tokens.
pub type Recognizer { pub readonly stack: List<State>, scratch: Branch }

pub fn Recognizer.new() -> Recognizer { Recognizer { stack: [0], scratch: Branch { kept: 1 } } }

// Reads a token, or returns false and leaves the stack as it was.
pub fn Recognizer.read(edit self, tables: Tables, token: Int) -> Bool {
  if not @can_read(tables, token) { return false }
  @stack.truncate(@scratch.kept)
  for state in @scratch.pushed { @stack.push(state) }
  true
}

pub fn Recognizer.can_read(edit self, tables: Tables, token: Int) -> Bool {
  @scratch.kept = @stack.size
  @scratch.pushed.clear()
  tables.feed(@stack, edit @scratch, token, (_, _) => {})
}

// Reads as much as it can of `input[start..]`, and returns the index where it stopped.
pub fn Recognizer.read_from(edit self, tables: Tables, input: [i32], start: Int) -> Int {
  // Each token and each reduction takes a fixed amount of work, however deep the stack is.
  claim if succeeds {
    cost.steps() <= 8 * (result - start + 1 + Tables.apply.calls.size)
  }

  var at = start
  while at < input.size and @read(tables, input[at]) { at += 1 }
  at
}
