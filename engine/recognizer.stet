// Runs the tables over tokens, and builds nothing.

import ./machine { Rest, readings, will_accept }
import ./refusals { Refusals }
import ./tables { Overlay, State, Tables }

// The parser's stack between two tokens.
pub type Recognizer { pub readonly stack: List<State>, scratch: Overlay, refusals: Refusals }

pub fn Recognizer.new() -> Recognizer {
  Recognizer { stack: [0], scratch: Overlay { kept: 1 }, refusals: Refusals() }
}

pub spec fn Recognizer.remembers_truly(self, tables: Tables) -> Bool {
  @refusals.are_true(tables, @stack)
}

// Reads a token, or returns false and leaves the stack as it was.
pub fn Recognizer.read(edit self, tables: Tables, token: Int) -> Bool {
  claim result or @stack == old @stack
  claim if (old self).remembers_truly(tables) { @remembers_truly(tables) }
  claim every rest: Rest {
    will_accept(tables, old @stack, [token] + rest.tokens)
      == (result and will_accept(tables, @stack, rest.tokens))
  }

  if not @can_read(tables, token) { return false }
  @refusals.forget_above(@scratch.kept)
  @stack.truncate(@scratch.kept)
  for state in @scratch.pushed { @stack.push(state) }
  true
}

pub fn Recognizer.can_read(edit self, tables: Tables, token: Int) -> Bool {
  claim identical(@refusals, old @refusals)
  claim @stack == old @stack and 0 <= @scratch.kept <= @stack.size
  claim every rest: Rest {
    will_accept(tables, @stack, [token] + rest.tokens)
      == (result and will_accept(tables, @scratch.stack(@stack), rest.tokens))
  }

  @scratch.kept = @stack.size
  @scratch.pushed.clear()
  tables.feed(@stack, edit @scratch, token, (_, _) => {})
}

// The token that `input[at]` is read as, if it comes next. `stand_ins` is indexed like the input,
// and has what each soft keyword stands for. It may stop short.
pub inline fn Recognizer.reading_of(
  edit self,
  tables: Tables,
  input: [i32],
  stand_ins: [i32?],
  at: Int,
) -> i32 {
  claim @stack == old @stack
  claim if (old self).remembers_truly(tables) {
    @remembers_truly(tables)
      and 0 <= at < input.size
      and result
        == if stand_ins.get(at) is some(some(other))
            and not will_accept(tables, @stack, [Int(input[at])]) {
              other
            } else {
              input[at]
            }
  }

  some(some(other)) = stand_ins.get(at) else return input[at]
  @scratch.kept = @stack.size
  @scratch.pushed.clear()
  is_itself = @refusals.can_shift(tables, @stack, edit @scratch, input[at])
  if is_itself { input[at] } else { other }
}

// Reads as much as it can of the input, and returns the index where it stopped. Each token that it
// has read is replaced by what it was read as.
pub fn Recognizer.read_all(edit self, tables: Tables, edit input: [i32], stand_ins: [i32?]) -> Int {
  proved require @stack == [0] and @remembers_truly(tables)

  spec as_read = readings(tables, [0], old input, stand_ins, 0, input.size)

  // It gets to the end exactly when the textbook parser would.
  claim (result == input.size) == will_accept(tables, [0], as_read)
  claim if result == input.size { input == as_read }

  for at in 0..input.size {
    invariant input[..at] == readings(tables, [0], old input, stand_ins, 0, at)
      and input[at..] == (old input)[at..]
    invariant @remembers_truly(tables)
    invariant every rest: Rest {
      will_accept(tables, [0], readings(tables, [0], old input, stand_ins, 0, at) + rest.tokens)
        == will_accept(tables, @stack, rest.tokens)
    }

    spec done = readings(tables, [0], old input, stand_ins, 0, at)
    spec own = Rest { tokens: [Int(input[at])] }
    prove input[at] == (old input)[at]
    prove will_accept(tables, [0], done + own.tokens) == will_accept(tables, @stack, own.tokens)
    token = @reading_of(tables, input, stand_ins, at)
    spec next = readings(tables, [0], old input, stand_ins, 0, at + 1)
    prove next == done + [Int(token)]
    prove every rest: Rest {
      will_accept(tables, [0], next + rest.tokens)
        == will_accept(tables, @stack, [Int(token)] + rest.tokens)
    } by {
      longer = Rest { tokens: [Int(token)] + rest.tokens }
      prove next + rest.tokens == done + longer.tokens
    }

    input[at] = token
    if not @read(tables, token) {
      proof machine.readings_only_grow(tables, [0], old input, stand_ins, 0, at + 1, input.size)
      spec unread = Rest { tokens: as_read[at + 1..] }
      prove as_read == next + unread.tokens
      return at
    }
  }

  proof machine.accepts_at_the_end(tables, @stack)
  spec nothing = Rest { tokens: [] }
  prove as_read + nothing.tokens == as_read
  input.size
}
