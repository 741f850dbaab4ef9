// Runs the tables over tokens, and builds nothing.

import ./inputs { Input }
import ./machine { Rest, readings, will_accept }
import ./refusals { Refusals }
import ./tables { Overlay, State, Tables }

// The parser's stack between two tokens.
pub type Recognizer { pub readonly stack: List<State>, scratch: Overlay, refusals: Refusals }

pub fn Recognizer.new() -> Recognizer {
  Recognizer { stack: [0], scratch: Overlay { kept: 1 }, refusals: Refusals() }
}

pub spec fn Recognizer.remembers_truly(self, tables: Tables) -> Bool {
  @refusals.are_true(tables, @stack)
}

// Reads a token, or returns false and leaves the stack as it was.
pub fn Recognizer.read(edit self, tables: Tables, token: Int) -> Bool {
  claim result or @stack == old @stack
  claim if (old self).remembers_truly(tables) { @remembers_truly(tables) }
  claim every rest: Rest {
    will_accept(tables, old @stack, [token] + rest.tokens)
      == (result and will_accept(tables, @stack, rest.tokens))
  }

  if not @can_read(tables, token) { return false }
  @refusals.forget_above(@scratch.kept)
  @stack.truncate(@scratch.kept)
  for state in @scratch.pushed { @stack.push(state) }
  true
}

pub fn Recognizer.can_read(edit self, tables: Tables, token: Int) -> Bool {
  claim identical(@refusals, old @refusals)
  claim @stack == old @stack and 0 <= @scratch.kept <= @stack.size
  claim every rest: Rest {
    will_accept(tables, @stack, [token] + rest.tokens)
      == (result and will_accept(tables, @scratch.stack(@stack), rest.tokens))
  }

  @scratch.kept = @stack.size
  @scratch.pushed.clear()
  tables.feed(@stack, edit @scratch, token, (_, _) => {})
}

// What the token at this index is read as, if it comes next.
inline fn Recognizer.reading_of(edit self, tables: Tables, input: Input, at: Int) -> i32 {
  claim @stack == old @stack
  claim if (old self).remembers_truly(tables) {
    @remembers_truly(tables)
      and 0 <= at < input.tokens.size
      and result
        == if input.stand_ins.get(at) is some(some(other))
            and not will_accept(tables, @stack, [Int(input.tokens[at])]) {
              other
            } else {
              input.tokens[at]
            }
  }

  input.reading_of(at, keyword => {
    @scratch.kept = @stack.size
    @scratch.pushed.clear()
    @refusals.can_shift(tables, @stack, edit @scratch, keyword)
  })
}

// Reads as much as it can of the input, and returns the index where it stopped. Each token that it
// has read is replaced by what it was read as.
pub fn Recognizer.read_all(edit self, tables: Tables, edit input: Input) -> Int {
  proved require @stack == [0] and @remembers_truly(tables)

  spec size = (old input).tokens.size
  spec as_read = readings(tables, [0], old input, 0, size)

  claim input.tokens.size == size

  // It gets to the end exactly when the textbook parser would.
  claim (result == size) == will_accept(tables, [0], as_read)
  claim if result == size { input.tokens == as_read }

  for at in 0..input.tokens.size {
    invariant input.tokens[..at] == readings(tables, [0], old input, 0, at)
      and input.tokens[at..] == (old input).tokens[at..]
    invariant @remembers_truly(tables) and input.stand_ins == old input.stand_ins
    invariant every rest: Rest {
      will_accept(tables, [0], readings(tables, [0], old input, 0, at) + rest.tokens)
        == will_accept(tables, @stack, rest.tokens)
    }

    spec done = readings(tables, [0], old input, 0, at)
    spec own = Rest { tokens: [Int(input.tokens[at])] }
    prove input.tokens[at] == (old input).tokens[at]
    prove will_accept(tables, [0], done + own.tokens) == will_accept(tables, @stack, own.tokens)
    token = @reading_of(tables, input, at)
    spec next = readings(tables, [0], old input, 0, at + 1)
    prove next == done + [Int(token)]
    prove every rest: Rest {
      will_accept(tables, [0], next + rest.tokens)
        == will_accept(tables, @stack, [Int(token)] + rest.tokens)
    } by {
      longer = Rest { tokens: [Int(token)] + rest.tokens }
      prove next + rest.tokens == done + longer.tokens
    }

    input.tokens[at] = token
    if not @read(tables, token) {
      proof machine.readings_only_grow(tables, [0], old input, 0, at + 1, size)
      spec unread = Rest { tokens: as_read[at + 1..] }
      prove as_read == next + unread.tokens
      return at
    }
  }

  proof machine.accepts_at_the_end(tables, @stack)
  spec nothing = Rest { tokens: [] }
  prove as_read + nothing.tokens == as_read
  input.tokens.size
}
