// Reads the input for repair, and remembers the stacks that it had at the last few tokens.

import ./stacks { Branch, Stack, Stacks }

pub type Tape {
  // The index of the input's next token, and the stack before it.
  pub readonly at: Size,
  pub readonly stack: Stack,
  memory: Size,
  // The last is the stack one token back.
  behind: Deque<Stack>,
}

// `memory` is how many tokens it may go back.
pub fn Tape.new(memory: Size) -> Tape {
  Tape { at: 0, stack: stacks.bottom, memory, behind: Deque() }
}

// The first index that it can go back to.
pub fn Tape.earliest(self) -> Int { @at - @behind.size }

// The stack that it had before `input[index]`.
pub fn Tape.stack_at(self, index: Int) -> Stack {
  if index == @at { @stack } else { @behind[index - @earliest()] }
}

// Reads as much more of the input as it can. `stand_ins` is indexed like the input, and has what
// each soft keyword stands for. It may stop short.
pub fn Tape.read_on(edit self, edit tree: Stacks, input: [i32], stand_ins: [i32?]) {
  var scratch = Branch { base: @stack }
  while @at < input.size {
    before = @stack
    if not @read(edit tree, edit scratch, input[@at]) {
      some(some(other)) = stand_ins.get(@at) else return
      if not @read(edit tree, edit scratch, other) { return }
    }

    if @memory > 0 {
      if @behind.size == @memory { @behind.pop_front() }
      @behind.push_back(before)
    }

    @at += 1
  }
}

// Puts a token on the stack, or returns false and leaves the stack as it was.
inline fn Tape.read(edit self, edit tree: Stacks, edit scratch: Branch, token: Int) -> Bool {
  scratch.base = @stack
  scratch.pushed.clear()
  if not tree.feed(edit scratch, token, () => {}) { return false }
  @stack = tree.add(scratch)
  true
}

// Goes back to where a fix begins.
pub fn Tape.go_back(edit self, to: Size) {
  while @at > to {
    @stack = @behind.pop_back() else panic("it goes back no further than `earliest`")
    @at -= 1
  }
}

// Inserts a token here, or deletes one if given none. There's no going back over an edit.
pub fn Tape.make_edit(edit self, edit tree: Stacks, inserted: Int?) {
  @behind.clear()
  if inserted is some(token) {
    var scratch = Branch { base: @stack }
    if not @read(edit tree, edit scratch, token) { panic("the search has read this token") }
  } else {
    @at += 1
  }
}
