// Reads the input for repair, and remembers the stacks that it had at the last few tokens.

import ../inputs { Input }
import ../machine { Rest, readings, will_accept }
import ./stacks { Branch, Stack, Stacks }

pub type Tape {
  // The index of the input's next token, and the stack before it.
  pub readonly at: Size,
  pub readonly stack: Stack,
  memory: Size,
  // The last is the stack one token back.
  behind: Deque<Stack>,
}

// `memory` is how many tokens it may go back.
pub fn Tape.new(memory: Size) -> Tape {
  Tape { at: 0, stack: stacks.bottom, memory, behind: Deque() }
}

// The first index that it can go back to.
pub fn Tape.earliest(self) -> Int { @at - @behind.size }

// The stack that it had before the token at this index.
pub fn Tape.stack_at(self, index: Int) -> Stack {
  if index == @at { @stack } else { @behind[index - @earliest()] }
}

// Reads on until it's stuck, or has got to the token at `end`.
pub fn Tape.read_on(edit self, edit tree: Stacks, input: Input, end: Size) {
  require end <= input.tokens.size

  spec tables = old tree.tables
  spec first = (old tree).states(old @stack)
  spec as_read = readings(tables, first, input, old @at, end)

  // It gets to the end exactly when the textbook parser would, from the stack that it has.
  claim if old @at <= end { (@at == end) == will_accept(tables, first, as_read) }

  var scratch = Branch { base: @stack }
  while @at < end {
    invariant every rest: Rest {
      will_accept(tables, first, readings(tables, first, input, old @at, @at) + rest.tokens)
        == will_accept(tables, tree.states(@stack), rest.tokens)
    }

    spec done = readings(tables, first, input, old @at, @at)
    spec next = readings(tables, first, input, old @at, @at + 1)
    spec states = tree.states(@stack)
    spec token = readings(tables, states, input, @at, @at + 1)[0]
    prove next == done + [token]
    prove every rest: Rest {
      will_accept(tables, first, next + rest.tokens)
        == will_accept(tables, states, [token] + rest.tokens)
    } by {
      longer = Rest { tokens: [token] + rest.tokens }
      prove next + rest.tokens == done + longer.tokens
    }

    before = @stack
    @stack = stack_after(edit tree, edit scratch, before, input, @at) else {
      proof machine.readings_only_grow(tables, first, input, old @at, @at + 1, end)
      spec unread = Rest { tokens: as_read[next.size..] }
      prove as_read == next + unread.tokens
      return
    }

    if @memory > 0 {
      if @behind.size == @memory { @behind.pop_front() }
      @behind.push_back(before)
    }

    @at += 1
  }

  proof machine.accepts_at_the_end(tables, tree.states(@stack))
}

// Returns the stack after the token at this index. It doesn't ask `Input.reading_of`, which would
// unwind the stack twice for a keyword that's read as itself. A refused shift changes no stack, so
// here the try can be the reading.
inline fn stack_after(
  edit tree: Stacks,
  edit scratch: Branch,
  stack: Stack,
  input: Input,
  at: Size,
) -> Stack? {
  proved require at < input.tokens.size

  spec before = (old tree).states(stack)
  spec token = readings(old tree.tables, before, input, at, at + 1)[0]

  claim identical(tree.tables, old tree.tables)
  claim every rest: Rest {
    will_accept(tree.tables, before, [token] + rest.tokens)
      == (result is some(after) and will_accept(tree.tables, tree.states(after), rest.tokens))
  }

  if shift(edit tree, edit scratch, stack, input.tokens[at]) is some(after) {
    proof machine.accepts_at_the_end(tree.tables, tree.states(after))
    return after
  }

  shift(edit tree, edit scratch, stack, try input.stand_in(at))
}

// Returns the stack after a token, or none if that can't come next as itself.
inline fn shift(edit tree: Stacks, edit scratch: Branch, stack: Stack, token: Int) -> Stack? {
  claim identical(tree.tables, old tree.tables)
  claim if result is none { tree.states(stack) == (old tree).states(stack) }
  claim every rest: Rest {
    will_accept(tree.tables, (old tree).states(stack), [token] + rest.tokens)
      == (result is some(after) and will_accept(tree.tables, tree.states(after), rest.tokens))
  }

  scratch.base = stack
  scratch.pushed.clear()
  if not tree.feed(edit scratch, token, () => {}) { return none }
  tree.add(scratch)
}

// Goes back to where a fix begins.
pub fn Tape.go_back(edit self, to: Size) {
  while @at > to {
    @stack = @behind.pop_back() else panic("it goes back no further than `earliest`")
    @at -= 1
  }
}

// Inserts a token here, or deletes one if given none. There's no going back over an edit.
pub fn Tape.make_edit(edit self, edit tree: Stacks, inserted: Int?) {
  @behind.clear()
  if inserted is some(token) {
    var scratch = Branch { base: @stack }
    @stack =
      shift(edit tree, edit scratch, @stack, token) else panic("the search has read this token")
  } else {
    @at += 1
  }
}
